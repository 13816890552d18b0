// text "Hi"; show; jump back to the start.
const sample: [u8] = "TALE".bytes + [64, 0, 7, 0, 2, 0, 0x11, 0, 0, 2, 0x0A, 0x20, 0xF9, 'H', 'i']

fn sample_with(position: Size, byte: u8) -> List<u8> {
  var file = copy sample
  file[position] = byte
  file
}

test "a file worked by hand" {
  loaded = decode(sample)
  expect loaded.program.code == [:text(Span { offset: 0, size: 2 }), :plain(:show), :jump(0)]
  expect loaded.addresses == [0, 4, 5]
  expect encode(loaded.program) == sample
}

test "a damaged file is refused, with the place" {
  expect decode(sample_with(0, 'X')) fails :not_a_program
  expect decode(sample[..sample.size - 1]) fails :wrong_size
  expect decode(sample_with(4, 8)) fails :overfull
  expect decode(sample_with(13, 3)) fails :damaged(0, :stray_text)
  expect decode(sample_with(14, 0x7F)) fails :damaged(4, :unknown_opcode)
  expect decode(sample_with(14, 0x24)) fails :damaged(4, :cut_short)
  expect decode(sample_with(16, 0xFA)) fails :damaged(5, :stray_target)
  expect decode(sample_with(16, 0)) fails :damaged(5, :stray_target)
}

test "a program may fill the memory, and no more" {
  program = decode(sample).program
  expect encode(Program { ..program, memory: 9 }) succeeds
  expect encode(Program { ..program, memory: 8 }) fails TooLarge { needed: 9, memory: 8 }
}

test "code or text may fill the largest memory" {
  code_size = each(1, 0xFFFF)
  code = List.filled(code_size, Instruction.plain(:halt))
  program = Program { memory: 0xFFFF, code, text: List.filled(0xFFFF - code_size, u8('a')) }
  expect decode(encode(program)).program == program
  expect encode(Program { ..program, code: code + [:plain(:halt)] }) fails TooLarge {
    needed: 0x10000,
    ..,
  }
}

// Each instruction is repeated, so that some jumps have far to go.
test "decoding undoes encoding" (runs: List<(Instruction, u8)>) {
  drawn = runs.first_items(60).flat_map(((each, count)) => List.filled(count % 40, each))
  code = drawn.map(each => match each {
    :text(span) => Instruction.text(Span { ..span, offset: span.offset % 256 })
    else => if each.target() is some(far) { each.with_target(far % drawn.size) } else { each }
  })

  program = Program { memory: 0xFFFF, code, text: List.filled_by(512, at => u8.wrap(at)) }
  expect decode(encode(program)).program == program
}
