// A whole program, and its file.
import ./instruction { Damage, Instruction, Span }
import ./layout

const magic = "TALE"
pub const header_size = 10

pub data Program { memory: u16, code: List<Instruction>, text: List<u8> }
  where layout.has_valid_targets(code), code.all(each => has_its_text(each, text.size))

// A program as it was read, with the address that each instruction had in the file.
pub data Loaded { program: Program, addresses: List<Size> }

pub type Unreadable = not_a_program | wrong_size | overfull | damaged(address: Size, Damage)

Unreadable is Shown {
  fn text(self) -> Text {
    match self {
      :not_a_program => "it isn't a Tale program"
      :wrong_size => "its size isn't the one that its header gives"
      :overfull => "it doesn't fit the memory that its header gives"
      :damaged(address, damage) => "the code at {address.hex(4)} {damage.message}"
    }
  }
}

pub data TooLarge { needed: Size, memory: u16 }

TooLarge is Shown {
  fn text(self) -> Text {
    "the program needs {@needed} bytes, which is {@needed - @memory} more than the machine has"
  }
}

fn has_its_text(each: Instruction, text_size: Size) -> Bool {
  if each is :text(span) { span.offset + span.size <= text_size } else { true }
}

pub fn Program.text_at(self, span: Span) -> [u8] { @text[span.offset..span.offset + span.size] }

pub fn decode(file: [u8]) -> Loaded fails Unreadable {
  claim never panics

  if file.size < header_size or not file.starts_with(magic) { fail :not_a_program }
  memory = file.load_le16(4)
  code_size = Int(file.load_le16(6))
  text_size = Int(file.load_le16(8))
  if file.size != header_size + code_size + text_size { fail :wrong_size }
  if code_size + text_size > memory { fail :overfull }

  (placed, addresses) = decode_code(file[header_size..header_size + code_size])
  var code = List<Instruction>()
  for index, each in placed {
    invariant every done in code {
      if done.target() is some(target) { target < placed.size }
    }

    if not has_its_text(each, text_size) { fail :damaged(addresses[index], :stray_text) }
    code.push(
      with_index_as_target(each, addresses) else fail :damaged(addresses[index], :stray_target)
    )
  }

  Loaded { program: Program { memory, code, text: file[header_size + code_size..] }, addresses }
}

// Returns the instructions, whose targets are still addresses, and the address of each.
fn decode_code(bytes: [u8]) -> (List<Instruction>, List<Size>) {
  claim if succeeds { result.0.size == result.1.size }

  var code = List<Instruction>(), addresses = List<Size>()
  var address: Size = 0
  while address < bytes.size {
    (each, width) = instruction.decode(bytes[address..], address) catch damage {
      fail Unreadable.damaged(address, damage)
    }

    code.push(each)
    addresses.push(address)
    address += width
  }

  (code, addresses)
}

fn with_index_as_target(each: Instruction, addresses: [Size]) -> Instruction? {
  target = each.target() else return each
  index = addresses.partition_point(address => address < target)
  if addresses.get(index) == target { each.with_target(index) } else { none }
}

pub fn encode(program: Program) -> List<u8> fails TooLarge {
  claim if succeeds { header_size <= result.size <= header_size + program.memory }
  claim if succeeds {
    result.le16(4) == program.memory and result.ends_with(program.text)
  }

  addresses = layout.addresses(program.code)
  code_size = addresses[program.code.size]
  needed = code_size + program.text.size
  if needed > program.memory { fail TooLarge { needed, memory: program.memory } }

  var file = copy magic.bytes
  file.put_le16(program.memory)
  file.put_le16(u16(code_size))
  file.put_le16(u16(program.text.size))
  file.append(layout.encode(program.code, addresses))
  file.extend(program.text)
  file
}
