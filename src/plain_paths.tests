// Checks which code is reached, and which programs are refused, against a slow reading of the
// rules. These programs are small, and aren't built to keep the stack's rules.
import random { Rng }
import ./flow
import ./instruction { Instruction }
import ./machine { Machine }
import ./program { Program }
import ./samples { pick }
import ./tangled { pops_and_pushes }

fn random_code(edit rng: Rng) -> List<Instruction> {
  size = rng.between(1, 12)
  List.filled_by(size, _ => {
    target = Size(rng.below(size))
    pick(edit rng, [
      Instruction.plain(:halt),
      :plain(:ret),
      :plain(:ret),
      :plain(:drop),
      :number(0),
      :number(1),
      :number(1),
      :jump(target),
      :jump_unless(target),
      :call(target, 0),
      :call(target, 0),
      :call(target, 1),
    ])
  })
}

// Where a path goes on within its routine. `returning` has the routines that can come back.
fn next_steps(step: Instruction, index: Size, returning: Set<Size>) -> List<Size> {
  match step {
    :plain(:halt | :ret) => []
    :jump(target) => [target]
    :jump_unless(target) => [target, index + 1]
    :call(target, _) if not returning.has(target) => []
    else => [index + 1]
  }
}

fn has_path_to_ret(code: [Instruction], start: Size, returning: Set<Size>) -> Bool {
  var seen = Set<Size>(), pending: List<Size> = [start]
  while pending.pop() is some(index) {
    step = code.get(index) else continue
    if step == :plain(:ret) { return true }
    if seen.add(index) { pending.append(next_steps(step, index, returning)) }
  }

  false
}

fn returning_routines(code: [Instruction]) -> Set<Size> {
  var returning = Set<Size>()
  for _ in code {
    for start in 0..code.size {
      if has_path_to_ret(code, start, returning) { returning.add(start) }
    }
  }

  returning
}

// Returns whether each instruction is reached, or none if the program should be refused.
fn plain_reach(code: [Instruction]) -> List<Bool>? {
  returning = returning_routines(code)
  var depths = Map<Size, Int>(), pending: List<(Size, Int)> = [(0, 0)]
  while pending.pop() is some((index, depth)) {
    if depths.get(index) == depth { continue }
    step = try code.get(index)
    (pops, pushes) = pops_and_pushes(step)
    if depths.has(index) or pops > depth { return none }
    depths[index] = depth
    if step is :call(target, count) { pending.push((target, count)) }
    for next in next_steps(step, index, returning) { pending.push((next, depth - pops + pushes)) }
  }

  List.filled_by(code.size, index => depths.has(index))
}

fn traced_reach(code: [Instruction]) -> List<Bool>? {
  traced = flow.trace(code) catch _ { return none }
  traced.operands.map(operands => operands is not none)
}

type Outcome = refused | accepted | has_last_call | came_back

fn check_program(seed: u64) -> Outcome {
  var rng = random.new(seed)
  code = random_code(edit rng)
  expect traced_reach(code) == plain_reach(code)
  is_reached = traced_reach(code) else return :refused

  // Whatever the rules say, a run mustn't come to code that was taken to be out of reach.
  game = Program { memory: 0xFFFF, code, text: [] }
  var player = Machine(), has_come_back = false
  for _ in 0..100 {
    expect is_reached[player.next]
    step = code[player.next]
    if player.step(game) is some(:halts) { break }
    if step == :plain(:ret) { has_come_back = true }
  }

  if has_come_back { return :came_back }
  if code.last() is some(:call(_, _)) and is_reached.last() == true {
    :has_last_call
  } else {
    :accepted
  }
}

test "code is reached, and refused, just when the rules say so" (seed: u64) {
  _ = check_program(seed)
}

test "50,000 programs agree with the rules, and many have calls of each kind" {
  outcomes = List.filled_by(50_000, seed => check_program(u64(seed)))
  for kind in Outcome.all { expect outcomes.count(outcome => outcome == kind) >= 100 }
}
