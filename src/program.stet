// A whole program, and its file.
import ./instruction { Damage, Instruction, Span }
import ./layout

const magic = "TALE"
pub const header_size = 10

pub data Program { memory: u16, code: List<Instruction>, text: List<u8> }
  where layout.has_valid_targets(code), code.all(each => has_its_text(each, text.size))

// A program as it was read, with the address that each instruction had in the file.
pub data Loaded { program: Program, addresses: List<Size> }

pub type Unreadable = not_a_program | wrong_size | overfull | damaged(address: Size, Damage)

Unreadable is Shown {
  fn text(self) -> Text {
    match self {
      :not_a_program => "it isn't a Tale program"
      :wrong_size => "its size isn't the one that its header gives"
      :overfull => "it doesn't fit the memory that its header gives"
      :damaged(address, damage) => "the code at {address.hex(4)} {damage.message}"
    }
  }
}

pub data TooLarge { needed: Size, memory: u16 }

TooLarge is Shown {
  fn text(self) -> Text {
    "the program needs {@needed} bytes, which is {@needed - @memory} more than the machine has"
  }
}

fn has_its_text(each: Instruction, text_size: Size) -> Bool {
  if each is :text(span) { span.offset + span.size <= text_size } else { true }
}

pub fn Program.text_at(self, span: Span) -> [u8] { @text[span.offset..span.offset + span.size] }

// How much of the machine's memory it takes.
pub fn Program.size(self) -> Size { layout.addresses(@code)[@code.size] + @text.size }

// Whether this is the program's file, as MACHINE.md lays it out, with its code at these addresses.
spec fn is_file_of(file: [u8], program: Program, starts: [Size]) -> Bool {
  text_start = file.size - program.text.size
  text_start >= 10
    and file[..4] == "TALE".bytes
    and file.le16(4) == program.memory
    and file.le16(6) is some(code_size)
    and code_size == text_start - 10
    and file.le16(8) is some(text_size)
    and text_size == program.text.size
    and code_size + text_size <= program.memory
    and layout.holds_code(file[10..text_start], program.code, starts)
    and file[text_start..] == program.text
}

pub fn decode(file: [u8]) -> Loaded fails Unreadable {
  claim never panics

  // A program's file is never refused, or taken for another program's.
  claim every program: Program {
    every starts: List<Size> {
      if is_file_of(file, program, starts) { succeeds and result.program == program }
    }
  }

  if file.size < header_size or not file.starts_with(magic) { fail :not_a_program }
  memory = file.load_le16(4)
  code_size = Int(file.load_le16(6))
  text_size = Int(file.load_le16(8))
  if file.size != header_size + code_size + text_size { fail :wrong_size }
  if code_size + text_size > memory { fail :overfull }

  (placed, addresses) = decode_code(file[header_size..header_size + code_size])
  var code = List<Instruction>()
  for index, each in placed {
    invariant every done in code {
      if done.target() is some(target) { target < placed.size }
    }

    invariant every program: Program {
      every starts: List<Size> {
        if is_file_of(file, program, starts) { code == program.code[..index] }
      }
    }

    prove every program: Program {
      every starts: List<Size> {
        if is_file_of(file, program, starts) {
          has_its_text(each, text_size)
            and with_index_as_target(each, addresses) == program.code[index]
        }
      }
    }

    if not has_its_text(each, text_size) { fail :damaged(addresses[index], :stray_text) }
    code.push(
      with_index_as_target(each, addresses) else fail :damaged(addresses[index], :stray_target)
    )
  }

  Loaded { program: Program { memory, code, text: file[header_size + code_size..] }, addresses }
}

// Returns the instructions, whose targets are still addresses, and the address of each.
fn decode_code(bytes: [u8]) -> (List<Instruction>, List<Size>) {
  claim if succeeds { result.0.size == result.1.size and rises(result.1) }
  claim every written: List<Instruction> {
    every starts: List<Size> {
      if bytes.size <= 0xFFFF and layout.holds_code(bytes, written, starts) {
        succeeds
          and result.1 == starts[..written.size]
          and every index, each in result.0 { layout.is_placed(each, written[index], starts) }
      }
    }
  }

  var code = List<Instruction>(), addresses = List<Size>()
  var address: Size = 0
  while address < bytes.size {
    invariant code.size == addresses.size and rises(addresses)
    invariant every written: List<Instruction> {
      every starts: List<Size> {
        if bytes.size <= 0xFFFF and layout.holds_code(bytes, written, starts) {
          code.size <= written.size
            and address == starts[code.size]
            and addresses == starts[..code.size]
            and every index, each in code { layout.is_placed(each, written[index], starts) }
        }
      }
    }

    (each, width) = instruction.decode(bytes[address..], address) catch damage {
      fail Unreadable.damaged(address, damage)
    }

    code.push(each)
    addresses.push(address)
    address += width
  }

  (code, addresses)
}

spec fn rises(addresses: [Size]) -> Bool {
  every later in 0..addresses.size {
    every earlier in 0..later { addresses[earlier] < addresses[later] }
  }
}

fn with_index_as_target(each: Instruction, addresses: [Size]) -> Instruction? {
  claim every index in 0..addresses.size {
    if rises(addresses) and each.target() == addresses[index] { result == each.with_target(index) }
  }

  claim if each.target() is none { result == each }

  target = each.target() else return each
  index = addresses.partition_point(address => address < target)
  if addresses.get(index) == target { each.with_target(index) } else { none }
}

pub fn encode(program: Program) -> List<u8> fails TooLarge {
  claim if succeeds { header_size <= result.size <= header_size + program.memory }
  claim if succeeds {
    result.le16(4) == program.memory and result.ends_with(program.text)
  }

  claim fails
    == (layout.addresses(program.code)[program.code.size] + program.text.size > program.memory)

  claim if succeeds { result.size == header_size + program.size() }

  // The file reads back as the same program.
  claim if succeeds { decode(result).program == program }

  addresses = layout.addresses(program.code)
  code_size = addresses[program.code.size]
  needed = code_size + program.text.size
  if needed > program.memory { fail TooLarge { needed, memory: program.memory } }

  var file = copy magic.bytes
  file.put_le16(program.memory)
  file.put_le16(u16(code_size))
  file.put_le16(u16(program.text.size))
  file.append(layout.encode(program.code, addresses))
  file.extend(program.text)
  prove is_file_of(file, program, addresses)
  file
}
