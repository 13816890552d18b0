fn for_two_blanks(text: Str) -> Translation { Translation.of(parse(text), 2) }

test "blanks may come in any order, and beside braces" {
  expect for_two_blanks(`{{{2}}} y {1}`).pieces
    == [:words(`{`.bytes), :blank(2), :words(`} y `.bytes), :blank(1)]
  expect for_two_blanks(`{1}{2}`).pieces == [:blank(1), :blank(2)]
}

test "each blank has to be there exactly once" {
  expect for_two_blanks(`{1}`) fails :missing_blank(2)
  expect for_two_blanks(`{{1}} {2}`) fails :missing_blank(1)
  expect for_two_blanks(`{1} {2} {01}`) fails :repeated_blank(1)
  expect for_two_blanks(`{1} {2} {3}`) fails :unknown_blank(3)
  expect for_two_blanks(`{0} {1} {2}`) fails :unknown_blank(0)
}

test "a stray brace is refused" {
  expect parse(
    each(`{`, `}`, `}1}`, `{}`, `{1`, `{a}`, `{ 1}`, `{-1}`, `{99999999999999999999}`)
  ) fails :stray_brace
}

type Token = open | close | digit | blank(Size)

test "a template reads back the same" (tokens: List<Token>) {
  var pieces = List<Piece>()
  for token in tokens {
    match token {
      :open => add_words(edit pieces, `{`)
      :close => add_words(edit pieces, `}`)
      :digit => add_words(edit pieces, "1")
      :blank(number) => pieces.push(:blank(number))
    }
  }

  expect parse(write(pieces)) == pieces
}
