// Reads the entries of a gettext PO file. Plural forms aren't needed, and are refused.
import scan { Scanner }
import ./quoted

pub data Entry {
  // Where its first keyword is in the file.
  offset: Size,
  context: Text?,
  source: Text,
  translation: Text,
  // An editor sets this flag on a guess that nobody has checked yet.
  is_fuzzy: Bool,
}

const keyword_bytes = ascii_set_where(c => c is 'a'..='z' | '_')

pub fn parse(text: Str) -> List<Entry> fails scan.ParseError {
  var scanner = scan.new(text), entries = List<Entry>(), is_fuzzy = false
  while scanner.skip_to_token() is some(first) {
    if first == '#' {
      comment = scanner.eat_until('\n')
      if comment.strip_prefix("#,") is some(flags) {
        is_fuzzy = is_fuzzy or flags.split(',').any(flag => flag.trim() == "fuzzy")
      }

      // An obsolete entry is commented out, but its flags aren't.
      if comment.starts_with("#~") { is_fuzzy = false }
      continue
    }

    offset = scanner.offset()
    context = eat_field(edit scanner, "msgctxt")
    source = eat_field(edit scanner, "msgid") else fail scanner.error("expected msgid")
    translation = eat_field(edit scanner, "msgstr") else fail scanner.error("expected msgstr")
    entries.push(Entry { offset, context, source, translation, is_fuzzy })
    is_fuzzy = false
  }

  entries
}

// A field's value may be split into several strings.
fn eat_field(edit scanner: Scanner, keyword: Str) -> Text? {
  if not scanner.eat_keyword(keyword, keyword_bytes) { return none }
  var value = quoted.eat(edit scanner)
  while scanner.skip_to_token() == '"' { value.add(quoted.eat(edit scanner)) }
  value
}
