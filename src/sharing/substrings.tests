fn plain_longest_prefix(text: [u8], wanted: [u8]) -> Match {
  for size in reverse 1..wanted.size + 1 {
    if text.find_bytes(wanted[..size]) is some(offset) { return Match { offset, size } }
  }

  Match { offset: 0, size: 0 }
}

// With so few letters, most substrings repeat.
type Letter = u8 where 'a' <= it <= 'c'

test "it agrees with a plain search, as the text grows" (
  letters: List<Letter>,
  more: List<Letter>,
) {
  text = letters.map(letter => u8(letter))
  wanted = more.map(letter => u8(letter))
  var index = Index()
  for at, byte in text {
    index.push(byte)
    for query in [wanted[..], text, text[at / 2..]] {
      expect index.longest_prefix(query) == plain_longest_prefix(text[..at + 1], query)
    }
  }
}

test "every suffix of every short text is found at its first place" {
  for bits in 0..1 << 10 {
    text = List.filled_by(10, at => u8((bits >> at) & 1))
    var index = Index()
    for byte in text[..8] { index.push(byte) }
    for start in 0..10 {
      expect index.longest_prefix(text[start..]) == plain_longest_prefix(text[..8], text[start..])
    }
  }
}
