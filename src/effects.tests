import ./samples

// The unreached text puts "a" and "b" at the same offsets in each program.
fn effects_of(code: Str) -> List<Effect> {
  of_code(samples.load("jump start text \"a\" text \"b\" start: {code} halt").program.code)
}

test "it doesn't matter how a string was put together" {
  expect effects_of(`text "a" ask join text "b" join show`) == effects_of(
    each(
      `ask text "a" roll 1 text "b" join join show`,
      `text "b" text "a" ask roll 2 join join show`,
    )
  )
}

test "a target is the same if the code before it shrinks" {
  expect effects_of(`ask text "a" roll 1 join show  end: jump end`)
    == effects_of(`text "a" ask join show  end: jump end`)
}

test "any other change has another effect" {
  (before, after) = each(
    (`text "a" show`, `text "b" show`),
    (`text "a" ask join show`, `ask text "a" join show`),
    (`ask ask join show`, `ask ask roll 1 join show`),
    (`ask load 0 join show`, `load 0 ask roll 1 join show`),
    (`text "a" ask equal text "b" join show`, `text "b" ask equal text "a" join show`),
    (`join show`, `roll 1 join show`),
    (`a: ask show  b: jump a`, `a: ask show  b: jump b`),
    (
      `text "a" ask jump_unless b text "b"  b: show`,
      `ask jump_unless b text "a" text "b"  b: show`,
    ),
  )
  expect effects_of(before) != effects_of(after)
}
