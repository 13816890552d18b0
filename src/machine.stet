// Runs a program, so that a translation can be tried. Its files are only kept in memory.
import ./instruction { Op }
import ./program { Program }

pub const stack_size = 64
pub const max_string_size = 0xFFFF
const max_call_depth = 256

pub type Value = number(i16) | string(List<u8>)

// What a step needs of the outside world. After `asks`, call `answer`.
pub type Event = shows(List<u8>) | asks | halts

pub table Fault   | message: Str {
  ran_off_end     | "ran past the end of its code"
  stack_empty     | "took a value from an empty stack"
  stack_full      | "overfilled its stack"
  calls_too_deep  | "nested its calls too deeply"
  not_a_number    | "used a string as a number"
  string_too_long | "made a string that's too long"
}

type Frame { return_to: Size, stack: List<Value> }

pub type Machine {
  pub readonly next: Size = 0,
  pub readonly variables: List<Value> = List.filled(256, Value.number(0)),
  pub readonly files: Map<List<u8>, Value> = Map(),
  pub readonly stack: List<Value> = [],
  callers: List<Frame> = [],
}

pub fn Machine.new() -> Machine { Machine {} }

fn as_string(take value: Value) -> List<u8> {
  match take value {
    :number(number) => "{number}".into_bytes()
    :string(bytes) => bytes
  }
}

// Runs one instruction.
pub fn Machine.step(edit self, program: Program) -> Event? fails Fault {
  current = program.code.get(@next) else fail :ran_off_end
  @next += 1
  match current {
    :plain(op) => return @perform(op)
    :number(number) => @push(:number(number))
    :text(span) => @push(:string(program.text_at(span)))
    :load(variable) => @push(@variables[variable])
    :store(variable) => @variables[variable] = @pop()
    :roll(depth) => {
      if depth >= @stack.size { fail :stack_empty }
      @stack.last_items(Int(depth) + 1).rotate_left(1)
    }
    :jump(target) => @next = target
    :jump_unless(target) => if @pop_number() == 0 { @next = target }
    :call(target, count) => {
      if count > @stack.size { fail :stack_empty }
      if @callers.size == max_call_depth { fail :calls_too_deep }
      arguments = @stack.split_off(@stack.size - count)
      @callers.push(Frame { return_to: @next, stack: replace(edit @stack, arguments) })
      @next = target
    }
  }

  none
}

pub fn Machine.answer(edit self, take line: List<u8>) fails Fault { @push(:string(line)) }

fn Machine.perform(edit self, op: Op) -> Event? {
  match op {
    :halt => return :halts
    :ret => {
      value = @pop()
      caller = @callers.pop() else return :halts
      @next = caller.return_to
      @stack = caller.stack
      @push(value)
    }
    :dup => {
      value = @pop()
      @push(value)
      @push(value)
    }
    :drop => _ = @pop()
    :add => @calculate((left, right) => left +% right)
    :subtract => @calculate((left, right) => left -% right)
    :multiply => @calculate((left, right) => left *% right)
    :less => @calculate((left, right) => if left < right { 1 } else { 0 })
    :equal => @push(:number(if @pop() == @pop() { 1 } else { 0 }))
    :join => {
      right = as_string(@pop())
      @push(:string(as_string(@pop()) + right))
    }
    :show => return :shows(as_string(@pop()))
    :ask => return :asks
    :read_file => {
      name = as_string(@pop())
      @push(@files.get(name) else :string([]))
    }
    :write_file => {
      contents = @pop()
      name = as_string(@pop())
      @files[name] = contents
    }
  }

  none
}

fn Machine.calculate(edit self, operation: fn(i16, i16) -> i16) {
  right = @pop_number()
  left = @pop_number()
  @push(:number(operation(left, right)))
}

fn Machine.push(edit self, take value: Value) {
  if @stack.size == stack_size { fail Fault.stack_full }
  if value is :string(bytes) and bytes.size > max_string_size { fail Fault.string_too_long }
  @stack.push(value)
}

fn Machine.pop(edit self) -> Value { @stack.pop() else fail Fault.stack_empty }

fn Machine.pop_number(edit self) -> i16 {
  :number(number) = @pop() else fail Fault.not_a_number
  number
}
