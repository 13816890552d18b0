// Writes the code that joins a message in a new order, from values that are already on the stack.
import ./instruction { Instruction, Span }
import ./machine { stack_size }

// A slot counts up from the deepest of the message's values.
pub type Item = text(Span) | value(slot: Size)

// The code replaces the top `value_count` values with the items, joined. It drops any value that
// no item names.
pub fn code_for(items: [Item], value_count: Size) -> List<Instruction> {
  require not items.is_empty(), value_count <= stack_size

  claim after_running(result, singly(range_list(0, value_count))) == [items]
  claim every each in result { only_arranges(each) }

  if value_count == 2 and items is [:value(0), :value(1)] { return [:plain(:join)] }

  // The stack has the waiting values, and above them all that's been joined so far.
  var code = List<Instruction>(), waiting = List.filled_by(value_count, slot => Size(slot))
  spec start = singly(range_list(0, value_count))
  for at, item in items {
    invariant after_running(code, start)
      == singly(waiting) + if at > 0 { [items[..at]] } else { [] }

    match item {
      :text(span) => code.push(:text(span))
      :value(slot) => {
        position = waiting.find(slot) else panic("each value is named at most once")
        depth = waiting.size - 1 - position + Int(at > 0)
        if depth > 0 { code.push(:roll(u8(depth))) }
        waiting.remove(position)
      }
    }

    prove after_running(code, start)
      == singly(waiting) + (if at > 0 { [items[..at]] } else { [] }) + [[item]]
    if at > 0 { code.push(:plain(:join)) }
  }

  while not waiting.is_empty() {
    invariant after_running(code, start) == singly(waiting) + [items]

    code.push(:roll(1))
    code.push(:plain(:drop))
    waiting.pop()
  }

  code
}

// The code moves `width` values, in their order, past the `passed` values that are above them.
pub fn code_to_roll(width: Size, passed: Size) -> List<Instruction> {
  require width + passed <= stack_size

  claim rolls(result, width, passed)
  claim every each in result { only_arranges(each) }

  if width == 0 or passed == 0 { return [] }
  proof each_roll_moves_one(width, width + passed)
  List.filled(width, Instruction.roll(u8(width + passed - 1)))
}

// The code puts each of these texts in place of one of the top values, and leaves a value that has
// none. It takes no more room on the stack.
pub fn code_to_replace(texts: [Span?]) -> List<Instruction> {
  require texts.size <= 2

  claim replaces(result, texts)
  claim every each in result { only_arranges(each) }

  match texts {
    [some(left), some(right)] => [:plain(:drop), :plain(:drop), :text(left), :text(right)]
    [some(left), none] => [:roll(1), :plain(:drop), :text(left), :roll(1)]
    [none, some(top)] | [some(top)] => [:plain(:drop), :text(top)]
    else => []
  }
}

pub spec fn replaces(code: [Instruction], texts: [Span?]) -> Bool {
  after_running(code, singly(range_list(0, texts.size))) is some(stack)
    and stack.size == texts.size
    and every slot, text in texts {
      stack[slot] == if text is some(span) { [Item.text(span)] } else { [Item.value(slot)] }
    }
}

pub spec fn rolls(code: [Instruction], width: Int, passed: Int) -> Bool {
  if width < 0 or passed < 0 or width + passed > stack_size { return false }
  stack = singly(range_list(0, width + passed))
  after_running(code, stack) == stack[width..] + stack[..width]
}

proof fn each_roll_moves_one(count: Size, depth: Size) {
  require count < depth <= stack_size
  claim rolls(List.filled(count, Instruction.roll(u8(depth - 1))), count, depth - count)

  if count > 0 { each_roll_moves_one(count - 1, depth) }
}

pub spec fn only_arranges(each: Instruction) -> Bool {
  each is :text(_) | :roll(_) | :plain(:join | :drop)
}

// In the model of the stack, each string is the list of items that were joined to make it.
pub spec fn singly(slots: [Size]) -> [[Item]] { slots.map(slot => [Item.value(slot)]) }

// This is none if the code reaches below the stack, or does anything but arrange strings.
pub spec fn after_running(code: [Instruction], stack: [[Item]]) -> [[Item]]? {
  last = code.last() else return stack
  after_step(last, try after_running(code[..code.size - 1], stack))
}

spec fn after_step(step: Instruction, stack: [[Item]]) -> [[Item]]? {
  top = stack.size - 1
  match step {
    :text(span) => stack + [[Item.text(span)]]
    :roll(depth) if depth <= top =>
      stack[..top - depth] + stack[top - depth + 1..] + [stack[top - depth]]
    :plain(:join) if top >= 1 => stack[..top - 1] + [stack[top - 1] + stack[top]]
    :plain(:drop) if top >= 0 => stack[..top]
    else => none
  }
}
