// A whole message, such as "You give {1} to {2}.": words, and blanks that are numbered from 1.
import ./meaning { characters, marks_of_pieces }

pub type Piece = words(List<u8>) | blank(Size)

// A template that may stand in for one with `blank_count` blanks.
pub type Translation { pub readonly pieces: List<Piece>, pub readonly blank_count: Size }
  claim has_each_blank_once(@pieces, @blank_count)

spec fn has_each_blank_once(pieces: [Piece], blank_count: Size) -> Bool {
  (every number in 1..=blank_count { pieces.count(piece => piece == :blank(number)) == 1 })
    and every piece in pieces {
      if piece is :blank(number) { 1 <= number <= blank_count }
    }
}

pub type Mistake = stray_brace | unknown_blank(Size) | repeated_blank(Size) | missing_blank(Size)

Mistake is Shown {
  fn text(self) -> Text {
    match self {
      :stray_brace => "a brace has to be doubled, unless it's part of a blank such as \{1}"
      :unknown_blank(number) => "the message has no blank \{{number}}"
      :repeated_blank(number) => "the blank \{{number}} is used more than once"
      :missing_blank(number) => "the blank \{{number}} is missing"
    }
  }
}

pub fn Translation.of(take pieces: List<Piece>, blank_count: Size) -> Translation fails Mistake {
  claim succeeds == has_each_blank_once(old pieces, blank_count)
  claim if succeeds {
    result.pieces == old pieces and result.blank_count == blank_count
  }

  var is_used = List.filled(blank_count + 1, false)
  for at, piece in pieces {
    invariant is_used.size == blank_count + 1
    invariant every number in 1..=blank_count {
      pieces[..at].count(done => done == :blank(number)) == Int(is_used[number])
    }

    invariant every done in pieces[..at] {
      if done is :blank(number) { 1 <= number <= blank_count }
    }

    :blank(number) = piece else continue
    if not 1 <= number <= blank_count { fail :unknown_blank(number) }
    if is_used[number] { fail :repeated_blank(number) }
    is_used[number] = true
  }

  for number in 1..is_used.size {
    if not is_used[number] { fail :missing_blank(number) }
  }

  Translation { pieces, blank_count }
}

// Keeps the pieces in one form, where words are never empty and never follow other words.
pub fn add_words(edit pieces: List<Piece>, words: [u8]) {
  claim marks_of_pieces(pieces) == marks_of_pieces(old pieces) + characters(words)

  if words.is_empty() { return }
  if edit pieces.last() is some(:words(before)) {
    before.extend(words)
  } else {
    pieces.push(:words(words))
  }
}

pub fn size_of_words(pieces: [Piece]) -> Int {
  pieces.sum(piece => if piece is :words(words) { words.size } else { 0 })
}

// A brace in the words is doubled, so that it can't be taken for a blank.
pub fn write(pieces: [Piece]) -> List<u8> {
  pieces.flat_map(piece => match piece {
    :words(words) => words.replace(`{`, `{{`).replace(`}`, `}}`)
    :blank(number) => "\{{number}}".into_bytes()
  })
}

const braces = ascii_set(`{}`)

pub fn parse(text: [u8]) -> List<Piece> fails Mistake {
  var pieces = List<Piece>(), rest = text
  while rest.find_in(braces) is some(at) {
    add_words(edit pieces, rest[..at])
    brace = rest[at]
    if rest.get(at + 1) == brace {
      add_words(edit pieces, [brace])
      rest = rest[at + 2..]
    } else {
      if brace == '}' { fail :stray_brace }
      (digits, some(after)) = rest[at + 1..].cut('}') else fail :stray_brace
      pieces.push(:blank(parse_number(digits) else fail :stray_brace))
      rest = after
    }
  }

  add_words(edit pieces, rest)
  pieces
}

fn parse_number(digits: [u8]) -> Size? { Size.of(try digits.parse_digits(10)) }
