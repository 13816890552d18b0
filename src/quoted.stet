// The machine's Latin-1 strings as people read and write them: in UTF-8, between double quotes.
import scan { Scanner }
import unicode

pub data NotLatin1 { char: Char }

NotLatin1 is Shown {
  fn text(self) -> Text {
    "the machine has no character {@char} (U+{Int(@char).hex(4).upper_ascii()})"
  }
}

// Some editors write ñ as an n and a combining tilde, so such pairs are composed first.
pub fn to_latin1(text: Str) -> List<u8> fails NotLatin1 {
  unicode.nfc(text).char_list().map(char => u8.of(Int(char)) else fail NotLatin1 { char })
}

pub fn is_control(byte: u8) -> Bool { byte is 0..=0x1F | 0x7F..=0x9F }

// Returns a string as assembly has it.
pub fn quote(bytes: [u8]) -> Text { quote_with(bytes, control => [control]) }

// `escaped_bytes` gives the bytes that are written in octal for a control character.
pub fn quote_with(bytes: [u8], escaped_bytes: fn(u8) -> List<u8>) -> Text {
  var text = "\""
  for byte in bytes {
    match byte {
      '"' => text.add(`\"`)
      '\\' => text.add(`\\`)
      '\n' => text.add(`\n`)
      '\t' => text.add(`\t`)
      _ if is_control(byte) => for each in escaped_bytes(byte) {
        text.add("\\{Int(each).to_radix(8, 3)}")
      }
      else => text.push_char(Char(byte))
    }
  }

  text + "\""
}

// Reads the string that comes next in assembly, and undoes its escapes.
pub fn eat(edit scanner: Scanner) -> Text fails scan.ParseError {
  scanner.expect_token("\"")
  var text = ""
  loop {
    text.add(scanner.eat_until_one_of(ends_a_run))
    if scanner.eat("\"") { return text }
    if not scanner.eat("\\") { fail scanner.error("the string has no closing quote") }
    text.push_char(eat_escape(edit scanner) else fail scanner.error("unknown escape"))
  }
}

pub const ends_a_run = ascii_set("\"\\\r\n")

fn eat_escape(edit scanner: Scanner) -> Char? {
  if scanner.eat("\"") { return '"' }
  if scanner.eat("\\") { return '\\' }
  if scanner.eat("n") { return '\n' }
  if scanner.eat("r") { return '\r' }
  if scanner.eat("t") { return '\t' }

  digits = scanner.rest.first_bytes(3)
  if digits.size < 3 { return none }
  byte = try u8.of(try digits.parse_digits(8))
  _ = scanner.eat(digits)
  Char(byte)
}
