// Reads the entries of a gettext PO file, and writes its strings. Plural forms aren't needed, and
// are refused.
import scan { Scanner }
import ./quoted

pub data Entry {
  // Where its first keyword is in the file.
  offset: Size,
  context: Text?,
  source: Text,
  translation: Text,
  // An editor sets this flag on a guess that nobody has checked yet.
  is_fuzzy: Bool,
}

const keyword_bytes = ascii_set_where(c => c is 'a'..='z' | '_')
const flag_separators = ascii_set(", \t\r\u{B}\u{C}")
const octal_digits = ascii_set("01234567")
const hex_digits = ascii_set("0123456789abcdefABCDEF")

table Escape      | letter: Str | byte: u8 {
  bell            | "a"         | 7
  backspace       | "b"         | 8
  tab             | "t"         | 9
  line_feed       | "n"         | 10
  vertical_tab    | "v"         | 11
  form_feed       | "f"         | 12
  carriage_return | "r"         | 13
  quote           | `"`         | '"'
  backslash       | `\`         | '\\'
}

pub fn parse(text: Str) -> List<Entry> fails scan.ParseError {
  var scanner = scan.new(text), entries = List<Entry>(), is_fuzzy = false
  while scanner.skip_to_token() is some(first) {
    if first == '#' {
      var comment = scanner.eat_until('\n').trim_prefix("#~").trim_start()

      // An obsolete entry is commented out by #~, and takes the flags before it with it.
      if not comment.starts_with("#") and comment.cut_last('"').1 is some(after_entry) {
        is_fuzzy = false
        comment = after_entry.trim_start()
      }

      is_fuzzy = is_fuzzy or flags_in(comment).has("fuzzy")
      continue
    }

    offset = scanner.offset()
    context = eat_field(edit scanner, "msgctxt")
    source = eat_field(edit scanner, "msgid") else fail scanner.error("expected msgid")
    translation = eat_field(edit scanner, "msgstr") else fail scanner.error("expected msgstr")
    entries.push(Entry { offset, context, source, translation, is_fuzzy })
    is_fuzzy = false
  }

  entries
}

fn flags_in(comment: Str) -> List<Str> {
  flags = comment.strip_prefix("#,") else comment.strip_prefix("#!") else return []
  flags.split_in(flag_separators)
}

// A field's value may be split into several strings.
fn eat_field(edit scanner: Scanner, keyword: Str) -> Text? {
  if not scanner.eat_keyword(keyword, keyword_bytes) { return none }
  start = scanner.offset()
  var value = eat_string(edit scanner)
  while scanner.skip_to_token() == '"' { value.append(eat_string(edit scanner)) }
  text = value.into_text() else fail scanner.error_at(start, "the escapes aren't UTF-8")
  text
}

fn eat_string(edit scanner: Scanner) -> List<u8> {
  scanner.expect_token("\"")
  var bytes = List<u8>()
  loop {
    bytes.extend(scanner.eat_until_one_of(quoted.ends_a_run))
    if scanner.eat("\"") { return bytes }
    if not scanner.eat("\\") { fail scanner.error("the string has no closing quote") }
    bytes.push(eat_escape(edit scanner) else fail scanner.error("unknown escape"))
  }
}

// These are C's escapes. Unlike in assembly, each is one byte of the file's UTF-8.
fn eat_escape(edit scanner: Scanner) -> u8? {
  for escape in Escape.all {
    if scanner.eat(escape.letter) { return escape.byte }
  }

  if scanner.eat("x") {
    return u8.of(try scanner.eat_while(hex_digits).parse_digits(16))
  }

  digits = scanner.rest[..min(scanner.rest.skip(0, octal_digits), 3)]
  _ = scanner.eat(digits)
  u8.of(try digits.parse_digits(8))
}

// Returns the machine's Latin-1 text as a catalog's string.
pub fn quote(bytes: [u8]) -> Text {
  quoted.quote_with(bytes, control => Text.from_latin1([control]).into_bytes())
}
