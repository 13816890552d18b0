// Sums up what code does, leaving out how it arranges its strings. Two versions of a program that
// have the same text and the same effects calculate, compare, save and show the same values.
import ./instruction { Instruction, Span }

// Each value on the stack is a list of these, which are joined.
pub type Atom =
  | text(Span)
  | result(Size)    // of the stretch's calculation with this number
  | incoming(Size)  // the value that was this deep in the stack when the stretch began

// What a straight stretch of code does. Anything but a `text`, a `roll` or a `join` counts as a
// calculation, and is listed with its operands.
pub data Effect {
  calculations: List<(Instruction, List<List<Atom>>)> = [],
  incoming_count: Size = 0,
  stack: List<List<Atom>> = [],
}

pub fn of_stretch(code: [Instruction]) -> Effect {
  var effect = Effect {}
  for each in code { effect.add(each) }
  effect
}

fn Effect.add(edit self, each: Instruction) {
  (pops, pushes) = each.pops_and_pushes()
  while @stack.size < pops {
    @stack.insert(0, [Atom.incoming(@incoming_count)])
    @incoming_count += 1
  }

  match each {
    :text(span) => @stack.push([Atom.text(span)])
    :roll(_) => @stack.last_items(pops).rotate_left(1)
    :plain(:join) => {
      right = @stack.remove(@stack.size - 1)
      @stack[@stack.size - 1].append(right)
    }
    else => {
      operands = @stack.split_off(@stack.size - pops)
      @stack.grow_by(pushes, [Atom.result(@calculations.size)])
      @calculations.push((each, operands))
    }
  }
}

// Returns the effect of each stretch. The target of a jump or a call is the number of a stretch.
pub fn of_code(code: [Instruction]) -> List<Effect> {
  is_start = starts_of_stretches(code)
  var numbers = List<Size>(), count: Size = 0
  for index in 0..code.size {
    count += Int(is_start[index])
    numbers.push(count - 1)
  }

  var effects = List.filled(count, Effect {})
  for index, each in code {
    effects[numbers[index]].add(
      if each.target() is some(target) { each.with_target(numbers[target]) } else { each }
    )
  }

  effects
}

// Returns whether a stretch starts at each index. Nothing jumps into the middle of one, or out.
pub fn starts_of_stretches(code: [Instruction]) -> List<Bool> {
  var is_start = List.filled_by(code.size + 1, index => index == 0)
  for index, each in code {
    if each.target() is some(target) { is_start[target] = true }
    if each is :jump(_) | :jump_unless(_) { is_start[index + 1] = true }
  }

  is_start
}
