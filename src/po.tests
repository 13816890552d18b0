import random { Rng }
import ./samples { pick }

test "an entry may have comments, split strings and Windows line endings" {
  expect parse("# note\r\nmsgctxt \"7\"\r\nmsgid \"\"\r\n\"a \"\r\n\"b\"\r\nmsgstr \"# c\"\r\n")
    == [Entry { offset: 8, context: "7", source: "a b", translation: "# c", is_fuzzy: false }]
}

test "a fuzzy flag belongs to the next entry alone" {
  entries = parse("""
    #, c-format, fuzzy
    msgid "a" msgstr ""
    msgid "b" msgstr ""
    #, fuzzy
    #~ msgid "obsolete"
    msgid "c" msgstr ""
    """)

  expect entries.map(entry => entry.is_fuzzy) == [true, false, false]
}

test "a malformed entry is refused, with its line" {
  expect parse(
    each(
      "\nmsgstr \"a\"",
      "msgid \"a\"\nmsgid_plural \"b\"",
      "msgid \"a\"\nmsgstr b",
      "msgid \"a\"\nmsgstr \"b\nc\"",
      "msgid \"a\"\nmsgstr \"say \"b\"\"",
    )
  ) fails scan.ParseError { line: 2, .. }
}

const named_escapes = Map.of_pairs([
  (7, "a"),
  (8, "b"),
  (9, "t"),
  (10, "n"),
  (11, "v"),
  (12, "f"),
  (13, "r"),
  (34, `"`),
  (92, `\`),
])

// Writes a character in any of the ways that gettext reads. A string may end even between its
// bytes.
fn spelled(edit rng: Rng, code: Int) -> Text {
  char = Text.from_latin1([u8(code)])
  if rng.below(2) == 0 {
    return if named_escapes.get(code) is some(letter) { "\\{letter}" } else { char }
  }

  var text = ""
  for byte in char.bytes {
    (octal, hex) = (Int(byte).to_radix(8, 1), Int(byte).hex(1))
    escapes: List<Text> = [
      "\\{octal.pad_start(3, '0')}",
      "\\{octal}\"\n\"",
      "\\x{hex}\" \"",
      "\\x{hex.upper_ascii()}\"\"",
    ]
    text.add(pick(edit rng, escapes))
  }

  text
}

test "a string reads as it does to gettext, however it's spelled" (bytes: List<u8>, seed: u64) {
  var rng = random.new(seed), written = ""
  for byte in bytes { written.add(spelled(edit rng, byte)) }
  expect parse("msgid \"\" msgstr \"{written}\"")[0].translation == Text.from_latin1(bytes)
}

test "an escape that isn't a byte, or isn't UTF-8, is refused" {
  escape = each(`\q`, `\8`, `\400`, `\x`, `\x100`, `\361`, `\303`)
  expect parse("msgid \"\"\nmsgstr \"{escape}\"\n\n# next") fails scan.ParseError { line: 2, .. }
}
