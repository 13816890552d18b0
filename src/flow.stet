// Works out, without running a program, where each value on its stack comes from and where it goes.
import ./instruction { Instruction }
import ./machine { stack_size }
import ./returns

pub type Value =
  | made(Size)                  // by the instruction with this index
  | merged(Size, slot: Size)    // where paths meet at this index, with different values in a slot
  | argument(Size, slot: Size)  // by whoever called the routine at this index

pub table Flaw | message: Str {
  runs_off_end | "runs past the end"
  stack_empty  | "takes more values than its stack has"
  stack_full   | "needs more room than a stack has"
  uneven_paths | "is reached with stacks of different sizes"
}

// The instruction with this index breaks one of the machine's rules.
pub data Unsound { index: Size, flaw: Flaw }

pub type Flow {
  // The values that each instruction takes, copies or moves, deepest first. It's none for an
  // instruction that's never reached.
  pub readonly operands: List<List<Value>?>,
  // Each value that goes into a merged one, and that one.
  pub readonly merges: List<(Value, Value)>,
  // Whether a routine that starts at each instruction can come back.
  pub readonly can_return: List<Bool>,
  use_counts: Map<Value, Int>,
}

pub fn Flow.operands_of(self, index: Size) -> [Value] {
  @operands[index] else panic("this instruction is reached")
}

// An instruction that's never reached has none.
pub spec fn Flow.operands_at(self, index: Int) -> [Value] {
  if @operands.get(index) is some(some(values)) { values } else { [] }
}

// Whether more than one place takes the value, through a `dup` or on different paths.
pub fn Flow.is_shared(self, value: Value) -> Bool {
  @use_counts.get(value) is some(count) and count > 1
}

// The values that the instruction at this index uses or copies. A roll only moves its operands.
pub spec fn taken_at(index: Int, code: [Instruction], operands: [List<Value>?]) -> [Value] {
  if code.get(index) is some(:roll(_)) { return [] }
  if operands.get(index) is some(some(taken)) { taken } else { [] }
}

// Whether no other instruction takes the value, and no path merges it with another.
pub spec fn Flow.only_goes_to(self, code: [Instruction], taker: Int, value: Value) -> Bool {
  (every merge in @merges { merge.0 != value }) and every index in 0..code.size {
    if taken_at(index, code, @operands).has(value) { index == taker }
  }
}

// Whether each value that goes to more than one place is known to be shared.
pub spec fn Flow.knows_what_is_shared(self, code: [Instruction]) -> Bool {
  every index in 0..code.size {
    every value in taken_at(index, code, @operands) {
      @is_shared(value) or @only_goes_to(code, index, value)
    }
  }
}

type Tracer {
  code: [Instruction],
  is_target: List<Bool>,
  can_return: List<Bool>,
  operands: List<List<Value>?>,
  // The stack on reaching each target, over all the paths that have been followed.
  entries: Map<Size, List<Value>> = Map(),
  // The stack that goes from an instruction to a target.
  edges: Map<(Size, Size), List<Value>> = Map(),
  pending: List<Size> = [],
}

pub fn trace(code: [Instruction]) -> Flow fails Unsound {
  claim if succeeds { result.knows_what_is_shared(code) }

  var tracer = Tracer {
    code,
    is_target: List.filled(code.size, false),
    can_return: returns.find(code),
    operands: List.filled(code.size, none),
  }

  for each in code {
    if each.target() is some(target) { tracer.is_target[target] = true }
  }

  // A slot of an entry changes at most once, to `merged`, so this comes to an end. What a walk
  // records is replaced by the next walk from the same target, and the last one is right.
  if not code.is_empty() { tracer.arrive(0, []) }
  while tracer.pending.pop() is some(start) { tracer.walk(start) }

  merges = tracer.merges()
  var use_counts = Map<Value, Int>()
  uses = uses_in(code, tracer.operands, merges)
  for at, used in uses {
    invariant every value: Value {
      (use_counts.get(value) else 0) == uses[..at].count(done => done == value)
    }

    use_counts.increment(used)
  }

  Flow { operands: tracer.operands, merges, can_return: tracer.can_return, use_counts }
}

// Returns each value once for each place that it goes.
fn uses_in(code: [Instruction], operands: [List<Value>?], merges: [(Value, Value)]) -> List<Value> {
  claim has_uses_before(code.size, result, code, operands, merges)

  var uses = merges.map(merge => merge.0)
  for index, each in code {
    invariant has_uses_before(index, uses, code, operands, merges)

    if each is not :roll(_) and operands[index] is some(taken) { uses.extend(taken) }
  }

  uses
}

spec fn has_uses_before(
  end: Int,
  uses: [Value],
  code: [Instruction],
  operands: [List<Value>?],
  merges: [(Value, Value)],
) -> Bool {
  every index in 0..end {
    every value in taken_at(index, code, operands) {
      count = uses.count(used => used == value)
      count >= 1
        and if count == 1 {
          (every merge in merges { merge.0 != value }) and every other in 0..end {
            if taken_at(other, code, operands).has(value) { other == index }
          }
        } else {
          true
        }
    }
  }
}

fn Tracer.entry(self, target: Size) -> [Value] {
  @entries.get(target) else panic("a path has arrived at this target")
}

// Follows the code from `start` until it stops, jumps away or comes to another target.
fn Tracer.walk(edit self, start: Size) {
  var stack = copy @entry(start)
  for index in start..@code.size {
    current = @code[index]
    @operands[index] = apply(current, index, @can_return, edit stack)
    match current {
      :plain(:halt | :ret) => return
      :jump(target) => return @follow(index, target, stack)
      :jump_unless(target) => @follow(index, target, stack)
      :call(target, count) => {
        @arrive(target, List.filled_by(count, slot => Value.argument(target, slot)))
        if not @can_return[target] { return }
      }
      else => {}
    }

    if @is_target.get(index + 1) == true { return @follow(index, index + 1, stack) }
  }

  fail Unsound { index: @code.size - 1, flaw: :runs_off_end }
}

// Changes the stack as the instruction would, and returns its operands.
fn apply(
  current: Instruction,
  index: Size,
  can_return: [Bool],
  edit stack: List<Value>,
) -> List<Value> {
  (pops, results) = current.pops_and_pushes()
  pushes = if current is :call(target, _) and not can_return[target] { 0 } else { results }
  if pops > stack.size { fail Unsound { index, flaw: :stack_empty } }
  if stack.size - pops + pushes > stack_size { fail Unsound { index, flaw: :stack_full } }
  taken = stack.split_off(stack.size - pops)
  match current {
    :plain(:dup) => stack.grow_by(2, taken[0])
    :roll(_) => stack.append(taken[1..] + taken[..1])
    else => stack.grow_by(pushes, :made(index))
  }

  taken
}

fn Tracer.follow(edit self, from: Size, target: Size, stack: [Value]) {
  @edges[(from, target)] = stack
  @arrive(target, stack)
}

fn Tracer.arrive(edit self, target: Size, stack: [Value]) {
  edit known = @entries.get(target) else {
    @entries[target] = stack
    @pending.push(target)
    return
  }

  if known.size != stack.size { fail Unsound { index: target, flaw: :uneven_paths } }
  var has_changed = false
  for slot, value in stack {
    if known[slot] != value and known[slot] != :merged(target, slot) {
      known[slot] = :merged(target, slot)
      has_changed = true
    }
  }

  if has_changed { @pending.push(target) }
}

fn Tracer.merges(self) -> List<(Value, Value)> {
  var merges = List<(Value, Value)>()
  for (_, target), stack in @edges {
    for slot, entered in @entry(target) {
      if stack[slot] != entered { merges.push((stack[slot], entered)) }
    }
  }

  merges
}
