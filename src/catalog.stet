// Checks a catalog that translators have filled in against the program's messages and fragments.
part proofs/catalog

import scan
import ./flow { Flow }
import ./fragments
import ./instruction { Instruction }
import ./machine { max_string_size }
import ./messages { Message, Obstacle }
import ./po
import ./program { Loaded, Program }
import ./quoted
import ./template { Piece, Translation }

// All the places that a general entry translates share one copy of its words.
pub type Translated { pub readonly message: Message, pub readonly translation: Frozen<Translation> }
  claim @message.obstacle is none and @translation.blank_count == @message.blanks().size

pub data Problem { line: Int, reason: Text }

// This has every entry's problem, so that they can all be mended at once.
pub data Rejected { problems: List<Problem> }

type Mismatch =
  | no_message
  | no_template
  | left_alone(Obstacle)
  | other_source
  | repeated
  | repeated_general
  | too_long

Mismatch is Shown {
  fn text(self) -> Text {
    match self {
      :no_message => "msgctxt isn't the address of one of the program's messages"
      :no_template => "msgid isn't the whole of any of the program's messages or fragments"
      :left_alone(:never_reached | :no_words) =>
        "this message can't be traced, so it can't be translated"
      :left_alone(:compared_or_saved) =>
        "this fragment may be compared or saved, or name a file, so it can't be translated"
      :other_source => "msgid isn't the message that the program has at this address"
      :repeated => "this message has already been translated"
      :repeated_general => "this msgid already has a general translation"
      :too_long => "the translation is longer than the machine's longest string"
    }
  }
}

// An empty translation keeps the original's words, so this stands for one that has none.
const no_words = `{}`

pub fn accept(text: Str, loaded: Loaded, found: [Message]) -> List<Translated> fails Rejected {
  claim if succeeds {
    every each in result { found.has(each.message) }
  }

  claim if succeeds { has_no_message_twice(result) }

  // Each translation has the words of an entry for just its template. That's an entry with its
  // address if there is one, and otherwise a general one.
  claim if succeeds {
    every each in result {
      loaded.addresses.get(each.message.index) is some(address) and any entry in po.parse(text) {
        gives(entry, msgid_of(each.message, loaded.program), each.translation)
          and applies_at(entry, address, po.parse(text))
      }
    }
  }

  // No entry with an address is lost.
  claim if succeeds {
    every entry in po.parse(text) {
      if counts(entry) and entry.context is not none { is_used(entry, result, loaded) }
    }
  }

  // A general entry misses no place that has its template, unless that's left alone.
  claim if succeeds {
    every message in found {
      if message.obstacle is none
          and has_general(msgid_of(message, loaded.program), po.parse(text)) {
        loaded.addresses.get(message.index) is some(address) and has_one_at(address, result, loaded)
      }
    }
  }

  entries = po.parse(text) catch e {
    fail Rejected { problems: [Problem { line: e.line, reason: e.message }] }
  }

  lines = scan.LineIndex.new(text)
  var waiting = messages_by_target(loaded, found), general = Map<Text, Frozen<Translation>>()
  var accepted = List<Translated>(), problems = List<Problem>()
  for at, entry in entries {
    invariant are_waiting(waiting, found, loaded) and has_no_message_twice(accepted)
    invariant every each in accepted {
      found.has(each.message)
        and loaded.addresses.get(each.message.index) is some(address)
        and waiting.get(:address(address)) is some(none)
    }

    invariant every each in accepted {
      any done in entries {
        gives(done, msgid_of(each.message, loaded.program), each.translation)
          and is_at(done, loaded.addresses[each.message.index])
      }
    }

    invariant every msgid, translation in general {
      any done in entries { gives(done, msgid, translation) and done.context is none }
    }

    invariant every done in entries[..at] {
      if counts(done) and problems.is_empty() {
        if done.context is none {
          general.has(done.source)
        } else {
          is_used(done, accepted, loaded)
        }
      }
    }

    is_heading = entry.context is none and entry.source.is_empty()
    if is_heading or entry.is_fuzzy or entry.translation.is_empty() { continue }
    {
      message = take_message(entry, edit waiting)
      translation = check(entry, message, loaded.program)
      if entry.context is none {
        general[entry.source] = translation
      } else {
        accepted.push(Translated { message, translation })
      }
    } catch e {
      problems.push(Problem { line: lines.line_at(entry.offset), reason: "{e}" })
    }
  }

  if not problems.is_empty() { fail Rejected { problems } }

  // The order decides how text is shared, so entries with addresses stay in the catalog's order.
  accepted + translate_the_rest(accepted, general, loaded, found)
}

pub spec fn has_no_message_twice(translated: [Translated]) -> Bool {
  every later in 0..translated.size {
    every earlier in 0..later {
      translated[earlier].message.index != translated[later].message.index
    }
  }
}

// Whether no translated fragment may be compared, be saved or name a file.
pub spec fn are_only_shown(translated: [Translated], code: [Instruction], traced: Flow) -> Bool {
  every each in translated {
    if each.message.kind == :fragment { fragments.is_only_shown(each.message.index, code, traced) }
  }
}

// What an entry is for. Only one entry may have each.
type Target = address(Int) | msgid(Text)

spec fn are_waiting(waiting: Map<Target, Message?>, found: [Message], loaded: Loaded) -> Bool {
  every target, slot in waiting {
    if target is :address(address) and slot is some(message) {
      found.has(message) and loaded.addresses.get(message.index) is some(own) and own == address
    }
  }
}

// Returns what to check an entry against. For a msgid that's any message or fragment that has it,
// and only one that's left alone if all of them are.
fn messages_by_target(loaded: Loaded, found: [Message]) -> Map<Target, Message?> {
  claim are_waiting(result, found, loaded)

  var by_target = Map<Target, Message?>()
  for message in found {
    invariant are_waiting(by_target, found, loaded)

    by_target[:address(loaded.addresses[message.index])] = message
    edit example = by_target.get_or_insert(:msgid(msgid_of(message, loaded.program)), none)
    if example is none or message.obstacle is none { example = message }
  }

  by_target
}

// `waiting` has the message for each target, until an entry takes it.
fn take_message(entry: po.Entry, edit waiting: Map<Target, Message?>) -> Message {
  (target, unknown, repeated) = if entry.context is some(digits) {
    address = digits.parse_digits(16) else fail Mismatch.no_message
    (Target.address(address), Mismatch.no_message, Mismatch.repeated)
  } else {
    (Target.msgid(entry.source), Mismatch.no_template, Mismatch.repeated_general)
  }

  edit slot = waiting.get(target) else fail unknown
  slot.take() else fail repeated
}

fn msgid_of(message: Message, source: Program) -> Text {
  Text.from_latin1(template.write(message.template(source)))
}

// Gives the general translations to the messages and fragments that have none of their own.
fn translate_the_rest(
  own: [Translated],
  general: Map<Text, Frozen<Translation>>,
  loaded: Loaded,
  found: [Message],
) -> List<Translated> {
  claim has_no_message_twice(result)
  claim every each in result {
    found.has(each.message)
      and loaded.addresses.get(each.message.index) is some(address)
      and not has_one_at(address, own, loaded)
      and general.get(msgid_of(each.message, loaded.program)) == each.translation
  }

  claim every message in found {
    if message.obstacle is none and general.has(msgid_of(message, loaded.program)) {
      loaded.addresses.get(message.index) is some(address)
        and has_one_at(address, own + result, loaded)
    }
  }

  var taken = Set.of(own.map(each => loaded.addresses[each.message.index]))
  var rest = List<Translated>()
  for message in found {
    invariant every address: Size {
      taken.has(address) == has_one_at(address, own + rest, loaded)
    }

    if message.obstacle is not none { continue }
    translation = general.get(msgid_of(message, loaded.program)) else continue
    if not taken.add(loaded.addresses[message.index]) { continue }
    if translation.blank_count != message.blanks().size { panic("a msgid shows all its blanks") }
    rest.push(Translated { message, translation })
  }

  rest
}

// Returns the entry's translation, if it suits this message.
fn check(entry: po.Entry, message: Message, source: Program) -> Frozen<Translation> {
  if message.obstacle is some(obstacle) { fail Mismatch.left_alone(obstacle) }
  if entry.source != msgid_of(message, source) { fail Mismatch.other_source }

  pieces = wording_of(entry)
  if template.size_of_words(pieces) > max_string_size { fail Mismatch.too_long }
  Frozen.of(Translation.of(pieces, message.blanks().size))
}

fn wording_of(entry: po.Entry) -> List<Piece> {
  wording = if entry.translation == no_words { "" } else { entry.translation[..] }
  template.parse(quoted.to_latin1(wording))
}
