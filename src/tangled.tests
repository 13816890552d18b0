// Draws programs for the other tests. They're tangled on purpose: any jump, call, roll or dup that
// keeps the machine's rules may fall in the middle of a message.
import random { Rng }
import ./instruction { Instruction, Op, Span }
import ./program { Program }
import ./samples { pick }

const short_text = `abab{ lamp } is here`
const long_text_size = 1000

// A deep program joins no more parts than this at once, so any translation of it fits the stack.
const max_parts = 60

// A deep program has no `jump` or `ret`, so the path that falls through it bounds its parts.
data Shape { is_deep: Bool, has_long_text: Bool, has_fragments: Bool }

// What the path that falls through has in one slot of the stack.
data Slot { is_number: Bool = false, part_count: Int = 1 }

fn random_text(edit rng: Rng, shape: Shape) -> Instruction {
  (offsets, sizes) = if shape.has_long_text { (long_text_size - 255, 256) } else { (12, 8) }
  :text(Span { offset: rng.below(offsets), size: u8(rng.below(sizes)) })
}

// These leave one more value on the stack at most.
fn steps_for_a_fragment(edit rng: Rng, depth: Size, shape: Shape) -> List<Instruction> {
  text = random_text(edit rng, shape)
  variable = u8(3 + rng.below(6))
  match rng.below(8) {
    0 => [text, :store(variable)]
    1 => [text, :plain(:dup), :store(variable)]
    2 => [text, :call(0, 1)]
    3 if depth > 0 => [text, :plain(:join), :store(variable)]
    4 => [:load(variable), text, :plain(:join), :plain(:show)]
    else => [:load(variable)]
  }
}

// Returns a few instructions that suit this stack. Their targets are chosen later. Variable 2 only
// holds numbers.
fn random_steps(edit rng: Rng, stack: [Slot], shape: Shape) -> List<Instruction> {
  depth = stack.size
  has_room = if shape.is_deep { stack.sum(slot => slot.part_count) < max_parts } else { depth < 7 }
  if shape.has_fragments and has_room and rng.below(5) == 0 {
    return steps_for_a_fragment(edit rng, depth, shape)
  }

  has_number = stack.last()?.is_number == true
  letter_a = Instruction.text(Span { offset: 0, size: 1 })
  arithmetic = Instruction.plain(pick(edit rng, [Op.add, :subtract, :multiply, :less]))
  number = Instruction.number(i16(rng.between(-300, 300)))
  loop {
    (needed, steps): (Int, List<Instruction>) = match rng.below(
      if shape.is_deep { 120 } else { 88 }
    ) {
      0..=11 if has_room => (0, [random_text(edit rng, shape)])
      12..=25 if has_room => (0, [:plain(:ask)])
      26..=29 if has_room => (0, [:load(u8(rng.below(2)))])
      30..=53 => (2, [:plain(:join)])
      54..=59 => (3, [:plain(:join), :plain(:join), :plain(:show)])
      60 => (1, [:plain(:show)])
      61..=69 if depth > 0 => (1, [:roll(u8(rng.below(depth)))])
      70..=71 if has_room or not shape.is_deep => (1, [:plain(:dup)])
      72 => (1, [pick(edit rng, [Instruction.store(0), :store(1), :plain(:drop)])])
      73 => (2, [:plain(pick(edit rng, [Op.equal, :write_file]))])
      74 => (1, [:plain(:read_file)])
      75..=77 => (0, [:plain(:ask), letter_a, :plain(:equal), :jump_unless(0)])
      78 if has_room or not shape.is_deep => (1, [:call(0, u8(rng.below(min(depth, 2) + 1)))])
      79 if not shape.is_deep => (1, [pick(edit rng, [Instruction.jump(0), :plain(:ret)])])
      80..=83 if has_room => (0, [:load(2), number, arithmetic, :plain(:dup), :store(2)])
      84..=87 if has_number => (1, [number, :roll(u8(rng.below(2))), arithmetic])
      88..=119 if has_room => (0, [pick(edit rng, [random_text(edit rng, shape), :plain(:ask)])])
      else => continue
    }

    if needed <= depth { return steps }
  }
}

// How many values an instruction takes from the stack, and how many it leaves there.
pub fn pops_and_pushes(step: Instruction) -> (Int, Int) {
  match step {
    :plain(op) => (op.pops, op.pushes)
    :number(_) | :text(_) | :load(_) => (0, 1)
    :store(_) | :jump_unless(_) => (1, 0)
    :roll(depth) => (Int(depth) + 1, Int(depth) + 1)
    :jump(_) => (0, 0)
    :call(_, count) => (Int(count), 1)
  }
}

// Changes a model of the stack, in which anything that the instruction makes is `made`.
pub fn apply<T: Plain>(step: Instruction, edit stack: List<T>, made: T) {
  from made

  (pops, pushes) = pops_and_pushes(step)
  taken = stack.split_off(stack.size - pops)
  match step {
    :plain(:dup) => stack.grow_by(2, taken[0])
    :roll(_) => stack.append(taken[1..] + taken[..1])
    else => stack.grow_by(pushes, made)
  }
}

// With `has_fragments`, much more of its text is stored, passed and copied.
pub fn random_program(edit rng: Rng, has_fragments: Bool = false) -> Program {
  shape = Shape { is_deep: rng.below(4) == 0, has_long_text: rng.below(4) == 0, has_fragments }
  var code = List<Instruction>(), depths: List<Int> = [0], starts = List<Size>()
  var stack = List<Slot>()
  for _ in 0..pick(edit rng, [30, 80, 200]) {
    starts.push(code.size)
    for step in random_steps(edit rng, stack, shape) {
      made = match step {
        :plain(:join) => Slot { part_count: stack.last_items(2).sum(slot => slot.part_count) }
        else => Slot { is_number: step is :plain(:add | :subtract | :multiply | :less | :equal) }
      }

      apply(step, edit stack, made)
      depths.push(stack.size)
      code.push(step)
    }
  }

  starts.push(code.size)
  code.push(:plain(:halt))
  for index in 0..code.size {
    if code[index].target() is none { continue }
    depth = if code[index] is :call(_, count) { Int(count) } else { depths[index + 1] }
    targets = starts.filter(start => depths[start] == depth)

    // A short hop forward often stays inside one message.
    nearby = targets.first_where(start => start > index + 1)
    target = if nearby is some(start) and rng.below(2) == 0 {
      start
    } else {
      pick(edit rng, targets)
    }

    code[index] = code[index].with_target(target)
  }

  var text = copy short_text.bytes
  if shape.has_long_text { text.append(rng.bytes(long_text_size - text.size)) }
  Program { memory: 0xFFFF, code, text }
}
