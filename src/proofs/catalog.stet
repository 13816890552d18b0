// The terms behind the claims on which entry translates each message or fragment.
part of catalog

// Whether an entry is neither the heading, nor empty, nor fuzzy.
spec fn counts(entry: po.Entry) -> Bool {
  entry.translation != ""
    and not entry.is_fuzzy
    and (entry.context is not none or entry.source != "")
}

// Whether the entry counts, and has this msgid and these words.
spec fn gives(entry: po.Entry, msgid: Str, translation: Translation) -> Bool {
  pieces = wording_of(entry) catch _ { return false }
  counts(entry) and entry.source == msgid and translation.pieces == pieces
}

spec fn is_at(entry: po.Entry, address: Int) -> Bool {
  entry.context is some(digits) and digits.parse_digits(16) is some(own) and own == address
}

// Whether the entry has this address, or is general and no entry that counts has it.
spec fn applies_at(entry: po.Entry, address: Int, entries: [po.Entry]) -> Bool {
  is_at(entry, address)
    or (entry.context is none
      and every other in entries { not (counts(other) and is_at(other, address)) })
}

spec fn has_general(msgid: Str, entries: [po.Entry]) -> Bool {
  any entry in entries {
    counts(entry) and entry.context is none and entry.source == msgid
  }
}

spec fn has_one_at(address: Int, translated: [Translated], loaded: Loaded) -> Bool {
  any each in translated {
    loaded.addresses.get(each.message.index) is some(own) and own == address
  }
}

// Whether there's a translation at the entry's address.
spec fn is_used(entry: po.Entry, translated: [Translated], loaded: Loaded) -> Bool {
  any each in translated {
    loaded.addresses.get(each.message.index) is some(own) and is_at(entry, own)
  }
}
