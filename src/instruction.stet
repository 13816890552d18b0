// The machine's instructions, and the bytes that stand for each one. MACHINE.md describes them.

must not panic

// The instructions that have no operand. An Op's position in this table is its opcode.
pub table Op | pops: Size | pushes: Size {
  halt       | 0          | 0
  ret        | 1          | 0
  dup        | 1          | 2
  drop       | 1          | 0
  add        | 2          | 1
  subtract   | 2          | 1
  multiply   | 2          | 1
  less       | 2          | 1
  equal      | 2          | 1
  join       | 2          | 1
  show       | 1          | 0
  ask        | 0          | 1
  read_file  | 1          | 1
  write_file | 2          | 0
}

// A part of the program's text. Spans may overlap.
pub data Span { offset: Size, size: u8 }

// This is none if the span doesn't lie within the text.
pub spec fn Span.bytes_in(self, text: [u8]) -> [u8]? {
  if @offset + @size <= text.size { text[@offset..@offset + @size] } else { none }
}

// In this module, the target of a jump or a call is an address. In a Program it's an index.
pub type Instruction =
  | plain(Op)
  | number(i16)
  | text(Span)
  | load(u8)
  | store(u8)
  | roll(u8)
  | jump(Size)
  | jump_unless(Size)
  | call(Size, u8)

pub table Damage | message: Str {
  unknown_opcode | "isn't an instruction"
  cut_short      | "is cut short by the end of the code"
  stray_target   | "leads to an address where no instruction starts"
  stray_text     | "names text that isn't in the program"
}

const number_opcode = 0x10
const text_opcode = 0x11
const load_opcode = 0x12
const store_opcode = 0x13
const roll_opcode = 0x14
const swap_opcode = 0x15
const near_jump_opcode = 0x20
const near_jump_unless_opcode = 0x21
const far_jump_opcode = 0x22
const far_jump_unless_opcode = 0x23
const call_opcode = 0x24

pub const max_address = 0xFFFF

pub fn Instruction.target(self) -> Size? {
  match self {
    :jump(target) | :jump_unless(target) | :call(target, _) => target
    :plain(_) | :number(_) | :text(_) | :load(_) | :store(_) | :roll(_) => none
  }
}

// An instruction that has no target is returned as it is.
pub fn Instruction.with_target(self, target: Size) -> Instruction {
  match self {
    :jump(_) => :jump(target)
    :jump_unless(_) => :jump_unless(target)
    :call(_, arguments) => :call(target, arguments)
    :plain(_) | :number(_) | :text(_) | :load(_) | :store(_) | :roll(_) => self
  }
}

// How many values it takes from the stack, and how many it leaves there.
pub fn Instruction.pops_and_pushes(self) -> (Size, Size) {
  match self {
    :plain(op) => (op.pops, op.pushes)
    :number(_) | :text(_) | :load(_) => (0, 1)
    :store(_) | :jump_unless(_) => (1, 0)
    :roll(depth) => (Int(depth) + 1, Int(depth) + 1)
    :jump(_) => (0, 0)
    :call(_, count) => (Int(count), 1)
  }
}

// How many bytes it takes. Only a jump has a near and a far form.
pub fn Instruction.width(self, is_far: Bool) -> Size {
  match self {
    :plain(_) => 1
    :roll(depth) => if depth == 1 { 1 } else { 2 }
    :load(_) | :store(_) => 2
    :jump(_) | :jump_unless(_) => if is_far { 3 } else { 2 }
    :number(_) => 3
    :text(_) | :call(_, _) => 4
  }
}

// Whether a near jump at this address can reach the target.
pub fn is_near(address: Size, target: Size) -> Bool { -128 <= target - (address + 2) <= 127 }

// Whether its operands fit the bytes that this form has for them.
pub fn Instruction.fits(self, address: Size, is_far: Bool) -> Bool {
  match self {
    :jump(target) | :jump_unless(target) =>
      target <= max_address and (is_far or is_near(address, target))
    :call(target, _) => target <= max_address
    :text(span) => span.offset <= max_address
    :plain(_) | :number(_) | :load(_) | :store(_) | :roll(_) => true
  }
}

// Returns the bytes of an instruction that will stand at this address.
pub fn encode(instruction: Instruction, address: Size, is_far: Bool) -> List<u8> {
  require instruction.fits(address, is_far)
  claim result.size == instruction.width(is_far)
  claim decode(result, address) == (instruction, result.size)

  match instruction {
    :plain(op) => [u8(Int(op))]
    :number(value) => with_word(number_opcode, u16.wrap(value))
    :text(span) => with_word(text_opcode, u16(span.offset)) + [span.size]
    :load(variable) => [load_opcode, variable]
    :store(variable) => [store_opcode, variable]
    :roll(1) => [swap_opcode]
    :roll(depth) => [roll_opcode, depth]
    :jump(target) if is_far => with_word(far_jump_opcode, u16(target))
    :jump(target) => [near_jump_opcode, u8.wrap(target - (address + 2))]
    :jump_unless(target) if is_far => with_word(far_jump_unless_opcode, u16(target))
    :jump_unless(target) => [near_jump_unless_opcode, u8.wrap(target - (address + 2))]
    :call(target, arguments) => with_word(call_opcode, u16(target)) + [arguments]
  }
}

fn with_word(opcode: u8, word: u16) -> List<u8> { [opcode, u8(word % 256), u8(word / 256)] }

// Reads the instruction at the start of `bytes`, which stand at this address, and gives its width.
pub fn decode(bytes: [u8], address: Size) -> (Instruction, Size) fails Damage {
  claim if succeeds { 1 <= result.1 <= bytes.size }

  match byte_at(bytes, 0) {
    instruction.number_opcode => (:number(i16.wrap(word_at(bytes, 1))), 3)
    instruction.text_opcode =>
      (:text(Span { offset: word_at(bytes, 1), size: byte_at(bytes, 3) }), 4)
    instruction.load_opcode => (:load(byte_at(bytes, 1)), 2)
    instruction.store_opcode => (:store(byte_at(bytes, 1)), 2)
    instruction.roll_opcode => (:roll(byte_at(bytes, 1)), 2)
    instruction.swap_opcode => (:roll(1), 1)
    instruction.near_jump_opcode => (:jump(near_target(bytes, address)), 2)
    instruction.near_jump_unless_opcode => (:jump_unless(near_target(bytes, address)), 2)
    instruction.far_jump_opcode => (:jump(word_at(bytes, 1)), 3)
    instruction.far_jump_unless_opcode => (:jump_unless(word_at(bytes, 1)), 3)
    instruction.call_opcode => (:call(word_at(bytes, 1), byte_at(bytes, 3)), 4)
    opcode => (:plain(Op.all.get(opcode) else fail :unknown_opcode), 1)
  }
}

fn byte_at(bytes: [u8], at: Size) -> u8 { bytes.get(at) else fail Damage.cut_short }

fn word_at(bytes: [u8], at: Size) -> u16 { bytes.le16(at) else fail Damage.cut_short }

fn near_target(bytes: [u8], address: Size) -> Size {
  Size.of(address + 2 + i8.wrap(byte_at(bytes, 1))) else fail Damage.stray_target
}
