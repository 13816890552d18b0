// Gives each instruction its address, and turns the targets of jumps and calls into addresses.
import ./instruction { Instruction }

// A target is an index into the code, so instructions can change size without moving it.
pub fn has_valid_targets(code: [Instruction]) -> Bool {
  code.all(each => if each.target() is some(target) { target < code.size } else { true })
}

// Returns the address of each instruction, and then the size of the code. A jump is near wherever
// it can be. Making one far can push others out of reach, so this repeats until none changes.
pub fn addresses(code: [Instruction]) -> List<Size> {
  var is_far = List.filled(code.size, false)
  loop {
    starts = addresses_with(code, is_far)
    var has_grown = false
    for index, each in code {
      (:jump(target) | :jump_unless(target)) = each else continue
      if not is_far[index] and not instruction.is_near(starts[index], starts[target]) {
        is_far[index] = true
        has_grown = true
      }
    }

    if not has_grown { return starts }
  }
}

fn addresses_with(code: [Instruction], is_far: [Bool]) -> List<Size> {
  var starts: List<Size> = [0]
  for index, each in code { starts.push(starts[index] + each.width(is_far[index])) }
  starts
}

// Returns the code's bytes. `starts` comes from `addresses`.
pub fn encode(code: [Instruction], starts: [Size]) -> List<u8> {
  require starts.size == code.size + 1, starts[0] == 0

  claim holds_code(result, code, starts)

  var bytes = List<u8>()
  for index, each in code {
    invariant bytes.size == starts[index]
    invariant every done in 0..index { reads_back(bytes, code, starts, done) }

    placed = if each.target() is some(target) { each.with_target(starts[target]) } else { each }
    width = starts[index + 1] - starts[index]
    encoded = instruction.encode(placed, starts[index], is_far: width > each.width(false))
    if encoded.size != width {
      panic("the addresses leave just the room for each instruction")
    }

    bytes.append(encoded)
  }

  bytes
}

// Whether each instruction reads back from its own address, with the address of its target.
pub spec fn holds_code(bytes: [u8], code: [Instruction], starts: [Size]) -> Bool {
  starts.size == code.size + 1
    and starts[0] == 0
    and starts[code.size] == bytes.size
    and every index in 0..code.size { reads_back(bytes, code, starts, index) }
}

spec fn reads_back(bytes: [u8], code: [Instruction], starts: [Size], index: Int) -> Bool {
  (start, end) = (starts[index], starts[index + 1])
  start < end <= bytes.size and {
    (found, width) = instruction.decode(bytes[start..end], start) catch _ { return false }
    width == end - start and is_placed(found, code[index], starts)
  }
}

// Whether `found` is the same instruction, with an address as its target in place of an index.
pub spec fn is_placed(found: Instruction, each: Instruction, starts: [Size]) -> Bool {
  match each {
    :jump(target) => target < starts.size and found == :jump(starts[target])
    :jump_unless(target) => target < starts.size and found == :jump_unless(starts[target])
    :call(target, count) => target < starts.size and found == :call(starts[target], count)
    else => found == each
  }
}
