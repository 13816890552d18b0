const words = Span { offset: 0, size: 2 }

test "values are joined in the order that's asked for" {
  expect code_for([:value(0)], 1) == []
  expect code_for([:value(0), :value(1)], 2) == [:plain(:join)]
  expect code_for([:value(1), :value(0)], 2) == [:roll(1), :plain(:join)]
  expect code_for([:text(words), :value(0), :value(1)], 2)
    == [:text(words), :roll(2), :plain(:join), :roll(1), :plain(:join)]
}

test "a value that isn't named is dropped" {
  expect code_for([:text(words)], 1) == [:text(words), :roll(1), :plain(:drop)]
}
