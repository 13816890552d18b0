import random

fn padding(size: Size) -> List<Instruction> { List.filled(size, Instruction.plain(:halt)) }

fn code_size(code: [Instruction]) -> Size { addresses(code)[code.size] }

test "a jump is near for as long as it can reach" {
  expect code_size([Instruction.jump(128)] + padding(128)) == 2 + 128
  expect code_size([Instruction.jump(129)] + padding(129)) == 3 + 129
  expect code_size(padding(126) + [Instruction.jump_unless(0)]) == 126 + 2
  expect code_size(padding(127) + [Instruction.jump_unless(0)]) == 127 + 3
}

test "a jump that grows can push another out of reach" {
  // The first jump passes 127 bytes, as long as the second is near.
  near = [Instruction.jump(127), :jump(127)] + padding(300)
  expect addresses(near)[..3] == [0, 2, 4]

  grown = [Instruction.jump(127), :jump(300)] + padding(300)
  expect addresses(grown)[..3] == [0, 3, 6]
}

// So a program that's read and written again never grows, whichever jumps its file had as far.
test "no other choice of near and far jumps takes less room" (seed: u64) {
  var rng = random.new(seed)
  code = List.filled_by(200, _ => {
    if rng.below(25) == 0 { Instruction.jump(rng.below(200)) } else { :plain(:halt) }
  })

  jumps = List.filled_by(code.size, at => at).filter(at => code[at] is :jump(_))
  for _ in 0..50 {
    var is_far = List.filled(code.size, false)
    for at in jumps { is_far[at] = rng.below(2) == 0 }
    starts = addresses_with(code, is_far)
    if jumps.all(at => {
      is_far[at] or code[at] is :jump(target) and instruction.is_near(starts[at], starts[target])
    }) {
      expect code_size(code) <= starts[code.size]
    }
  }
}
