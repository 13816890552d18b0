// Works out which calls can come back.
import ./instruction { Instruction }

// Whether a path leads from this instruction to a `ret`, in at most this many steps. It goes both
// ways at a branch, and past a call only if that call's routine has such a path too.
pub spec fn leads_to_ret(index: Int, steps: Int, code: [Instruction]) -> Bool {
  if steps <= 0 { return false }
  each = code.get(index) else return false
  match each {
    :plain(:ret) => true
    :plain(:halt) => false
    :jump(target) => leads_to_ret(target, steps - 1, code)
    :jump_unless(target) =>
      leads_to_ret(target, steps - 1, code) or leads_to_ret(index + 1, steps - 1, code)
    :call(target, _) =>
      leads_to_ret(target, steps - 1, code) and leads_to_ret(index + 1, steps - 1, code)
    else => leads_to_ret(index + 1, steps - 1, code)
  }
}

// Returns whether a routine can come back, for each instruction that it might start at.
pub fn find(code: [Instruction]) -> List<Bool> {
  claim result.size == code.size

  // No routine with a path to a `ret` is taken for one that can't come back.
  claim every index in 0..code.size {
    every steps: Int {
      if leads_to_ret(index, steps, code) { result[index] }
    }
  }

  // And none without such a path is taken for one that can.
  claim every index in 0..code.size {
    if result[index] {
      any steps: Int { leads_to_ret(index, steps, code) }
    }
  }

  var sources = List.filled(code.size, List<Size>()), pending = List<Size>()
  for index, each in code {
    invariant sources.size == code.size and every done in 0..index {
      pending.has(done)
        and if code[done].target() is some(target) {
          target < code.size and sources[target].has(done)
        } else {
          true
        }
    }

    if each.target() is some(target) { sources[target].push(index) }
    pending.push(index)
  }

  // An instruction is looked at again whenever one that it leads to is found to return.
  var can_return = List.filled(code.size, false)
  spec var longest = 0
  while pending.pop() is some(index) {
    invariant can_return.size == code.size and longest == can_return.count(is_known => is_known)
    invariant every at, each in code {
      if returns_next(each, at, can_return) { can_return[at] or pending.has(at) }
    }

    invariant every at in 0..code.size {
      if can_return[at] { leads_to_ret(at, longest, code) }
    }

    if can_return[index] or not returns_next(code[index], index, can_return) { continue }
    prove every at in 0..code.size {
      if can_return[at] { leads_to_ret(at, longest + 1, code) }
    } by {
      more_steps_will_do(at, longest, code)
    }

    prove leads_to_ret(index, longest + 1, code)
    spec longest += 1
    can_return[index] = true
    pending.extend(sources[index])
    if index > 0 { pending.push(index - 1) }
  }

  prove every index in 0..code.size {
    every steps: Int {
      if leads_to_ret(index, steps, code) { can_return[index] }
    }
  } by {
    no_path_is_missed(can_return, index, steps, code)
  }

  can_return
}

// Whether the instruction is a `ret`, or goes on to code that's already known to return.
fn returns_next(each: Instruction, index: Size, can_return: [Bool]) -> Bool {
  does_next = can_return.get(index + 1) == true
  match each {
    :plain(:ret) => true
    :plain(:halt) => false
    :jump(target) => can_return.get(target) == true
    :jump_unless(target) => can_return.get(target) == true or does_next
    :call(target, _) => can_return.get(target) == true and does_next
    else => does_next
  }
}

proof fn more_steps_will_do(index: Int, steps: Int, code: [Instruction]) {
  claim if leads_to_ret(index, steps, code) { leads_to_ret(index, steps + 1, code) }
  decreases max(steps, 0)

  if steps <= 0 { return }
  each = code.get(index) else return
  more_steps_will_do(index + 1, steps - 1, code)
  if each.target() is some(target) { more_steps_will_do(target, steps - 1, code) }
}

proof fn no_path_is_missed(can_return: [Bool], index: Int, steps: Int, code: [Instruction]) {
  require can_return.size == code.size, code.size <= 1 << 48
  require every at, each in code {
    if returns_next(each, at, can_return) { can_return[at] }
  }

  claim if leads_to_ret(index, steps, code) { can_return.get(index) == true }
  decreases max(steps, 0)

  if steps <= 0 { return }
  each = code.get(index) else return
  no_path_is_missed(can_return, index + 1, steps - 1, code)
  if each.target() is some(target) { no_path_is_missed(can_return, target, steps - 1, code) }
}
