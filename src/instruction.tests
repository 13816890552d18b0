// The bytes are worked out by hand from MACHINE.md.
test encode {
  :plain(:halt), 0, false                           => [0x00]
  :plain(:join), 0, false                           => [0x09]
  :plain(:write_file), 0, false                     => [0x0D]
  :number(-2), 0, false                             => [0x10, 0xFE, 0xFF]
  :text(Span { offset: 0x1234, size: 5 }), 0, false => [0x11, 0x34, 0x12, 5]
  :load(7), 0, false                                => [0x12, 7]
  :store(7), 0, false                               => [0x13, 7]
  :roll(2), 0, false                                => [0x14, 2]
  :roll(1), 0, false                                => [0x15]
  :jump(329), 200, false                            => [0x20, 0x7F]
  :jump_unless(74), 200, false                      => [0x21, 0x80]
  :jump(330), 200, true                             => [0x22, 0x4A, 0x01]
  :jump_unless(73), 200, true                       => [0x23, 73, 0]
  :call(0x0102, 3), 0, false                        => [0x24, 2, 1, 3]
}

// The assembler goes by name, so no other test would notice if two of these changed places.
test "each instruction without an operand has its opcode from MACHINE.md" {
  names = "halt ret dup drop add subtract multiply less equal join show ask read_file write_file"
  for opcode, name in names.split(' ').list() {
    expect decode([u8(opcode)], 0) is (:plain(op), 1) and op.name == name
  }
}

test "a near jump reaches 128 bytes back and 127 on" {
  expect is_near(200, 74) and is_near(200, 329)
  expect not is_near(200, 73) and not is_near(200, 330)
}

test "damaged instructions are refused" {
  expect decode([0x0E], 0) fails :unknown_opcode
  expect decode([0x11, 0, 0], 0) fails :cut_short
  expect decode([0x20, 0xFD], 0) fails :stray_target
}
