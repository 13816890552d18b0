fn padding(size: Size) -> List<Instruction> { List.filled(size, Instruction.plain(:halt)) }

fn code_size(code: [Instruction]) -> Size { addresses(code)[code.size] }

test "a jump is near for as long as it can reach" {
  expect code_size([Instruction.jump(128)] + padding(128)) == 2 + 128
  expect code_size([Instruction.jump(129)] + padding(129)) == 3 + 129
  expect code_size(padding(126) + [Instruction.jump_unless(0)]) == 126 + 2
  expect code_size(padding(127) + [Instruction.jump_unless(0)]) == 127 + 3
}

test "a jump that grows can push another out of reach" {
  // The first jump passes 127 bytes, as long as the second is near.
  near = [Instruction.jump(127), :jump(127)] + padding(300)
  expect addresses(near)[..3] == [0, 2, 4]

  grown = [Instruction.jump(127), :jump(300)] + padding(300)
  expect addresses(grown)[..3] == [0, 3, 6]
}
