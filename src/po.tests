import random { Rng }
import ./samples { pick }

test "an entry may have comments, split strings and Windows line endings" {
  expect parse("# note\r\nmsgctxt \"7\"\r\nmsgid \"\"\r\n\"a \"\r\n\"b\"\r\nmsgstr \"# c\"\r\n")
    == [Entry { offset: 8, context: "7", source: "a b", translation: "# c", is_fuzzy: false }]
}

test "a fuzzy flag belongs to the next entry alone" {
  entries = parse("""
    #, c-format, fuzzy
    msgid "a" msgstr ""
    msgid "b" msgstr ""
    #, fuzzy
    #~ msgid "obsolete"
    msgid "c" msgstr ""
    """)

  expect entries.map(entry => entry.is_fuzzy) == [true, false, false]
}

expect parse("#~ msgid \"a\" msgstr \"b\" #, fuzzy\nmsgid \"c\" msgstr \"d\"")[0].is_fuzzy

// Returns a comment's line, and whether gettext finds the fuzzy flag in it.
fn random_comment(edit rng: Rng) -> (Text, Bool) {
  start = pick(edit rng, ["#,", "#,", "#!", " #,", "#~ #,", "#", "#.", "#:", "# ,", "#~ #"])
  flags = List.filled_by(rng.below(4), _ => {
    pick(edit rng, ["fuzzy", "fuzzy", "c-format", "fuzzyish", "no-fuzzy", "Fuzzy", `"fuzzy"`])
  })

  var line = start + pick(edit rng, ["", " "])
  for flag in flags {
    line.add(flag + pick(edit rng, [",", ", ", " ", " , ", "\t", "\r", "\u{B}", "\u{C}"]))
  }

  has_flags = start.ends_with("#,") or start == "#!"
  (line + pick(edit rng, ["\n", "\r\n"]), has_flags and flags.has("fuzzy"))
}

test "an entry is fuzzy if a flag since the entry before it says so, and only then" {
  var rng = random.new(1), written = "", expected = List<Bool>()
  for _ in 0..2000 {
    var is_fuzzy = false
    for _ in 0..rng.below(4) {
      (line, has_flag) = random_comment(edit rng)
      written.add(line + pick(edit rng, ["", "", "\n", "#~\n"]))
      is_fuzzy = is_fuzzy or has_flag
    }

    is_obsolete = rng.below(4) == 0
    written.add(
      if is_obsolete { "#~ msgid \"a\"\n#~ msgstr \"b\"" } else { `msgid "a" msgstr "b"` }
    )
    written.add(pick(edit rng, ["\n", "\n\n"]))
    if not is_obsolete { expected.push(is_fuzzy) }
  }

  expect parse(written).map(entry => entry.is_fuzzy) == expected
}

test "a malformed entry is refused, with its line" {
  expect parse(
    each(
      "\nmsgstr \"a\"",
      "msgid \"a\"\nmsgid_plural \"b\"",
      "msgid \"a\"\nmsgstr b",
      "msgid \"a\"\nmsgstr \"b\nc\"",
      "msgid \"a\"\nmsgstr \"say \"b\"\"",
    )
  ) fails scan.ParseError { line: 2, .. }
}

const named_escapes = Map.of_pairs([
  (7, "a"),
  (8, "b"),
  (9, "t"),
  (10, "n"),
  (11, "v"),
  (12, "f"),
  (13, "r"),
  (34, `"`),
  (92, `\`),
])

// Writes a character in any of the ways that gettext reads. A string may end even between its
// bytes.
fn spelled(edit rng: Rng, code: Int) -> Text {
  char = Text.from_latin1([u8(code)])
  if rng.below(2) == 0 {
    return if named_escapes.get(code) is some(letter) { "\\{letter}" } else { char }
  }

  var text = ""
  for byte in char.bytes {
    (octal, hex) = (Int(byte).to_radix(8, 1), Int(byte).hex(1))
    escapes: List<Text> = [
      "\\{octal.pad_start(3, '0')}",
      "\\{octal}\"\n\"",
      "\\x{hex}\" \"",
      "\\x{hex.upper_ascii()}\"\"",
    ]
    text.add(pick(edit rng, escapes))
  }

  text
}

test "a string reads as it does to gettext, however it's spelled" (bytes: List<u8>, seed: u64) {
  var rng = random.new(seed), written = ""
  for byte in bytes { written.add(spelled(edit rng, byte)) }
  expect parse("msgid \"\" msgstr \"{written}\"")[0].translation == Text.from_latin1(bytes)
}

test "an escape that isn't a byte, or isn't UTF-8, is refused" {
  escape = each(`\q`, `\8`, `\400`, `\x`, `\x100`, `\361`, `\303`)
  expect parse("msgid \"\"\nmsgstr \"{escape}\"\n\n# next") fails scan.ParseError { line: 2, .. }
}
