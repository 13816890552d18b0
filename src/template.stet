// A whole message, such as "You give {1} to {2}.": words, and blanks that are numbered from 1.

pub type Piece = words(List<u8>) | blank(Size)

// Keeps the pieces in one form, where words are never empty and never follow other words.
pub fn add_words(edit pieces: List<Piece>, words: [u8]) {
  if words.is_empty() { return }
  if edit pieces.last() is some(:words(before)) {
    before.extend(words)
  } else {
    pieces.push(:words(words))
  }
}

// A brace in the words is doubled, so that it can't be taken for a blank.
pub fn write(pieces: [Piece]) -> List<u8> {
  pieces.flat_map(piece => match piece {
    :words(words) => words.replace(`{`, `{{`).replace(`}`, `}}`)
    :blank(number) => "\{{number}}".into_bytes()
  })
}
