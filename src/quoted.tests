fn unquote(text: Str) -> Text {
  var scanner = scan.new(text)
  eat(edit scanner)
}

expect quote([0xBF, 'S', 0xED, '"', '\n', 0x1B, '1']) == `"¿Sí\"\n\0331"`

expect unquote(`"\r\n\t\\"`) == "\r\n\t\\"

test "any bytes read back the same" (bytes: List<u8>) {
  expect to_latin1(unquote(quote(bytes))) == bytes
}

test "every byte reads back the same" {
  bytes = List.filled_by(256, byte => u8(byte))
  expect to_latin1(unquote(quote(bytes))) == bytes
}

test "a malformed string is refused" {
  expect unquote(each(`a`, `"a`, "\"a\nb\"", `"\q"`, `"\400"`, `"\12"`, `"\`)) fails _
}

test "an accent may be a character of its own" {
  expect to_latin1("an\u{303}o") == ['a', 0xF1, 'o']
  expect to_latin1("5 €") fails NotLatin1 { char: '€' }
}
