// Works out which calls can come back.
import ./instruction { Instruction }

// Whether a path leads from this instruction to a `ret`, in at most this many steps. It goes both
// ways at a branch, and past a call only if that call's routine has such a path too.
pub spec fn leads_to_ret(index: Int, steps: Int, code: [Instruction]) -> Bool {
  if steps <= 0 { return false }
  each = code.get(index) else return false
  match each {
    :plain(:ret) => true
    :plain(:halt) => false
    :jump(target) => leads_to_ret(target, steps - 1, code)
    :jump_unless(target) =>
      leads_to_ret(target, steps - 1, code) or leads_to_ret(index + 1, steps - 1, code)
    :call(target, _) =>
      leads_to_ret(target, steps - 1, code) and leads_to_ret(index + 1, steps - 1, code)
    else => leads_to_ret(index + 1, steps - 1, code)
  }
}

// Returns whether a routine can come back, for each instruction that it might start at.
pub fn find(code: [Instruction]) -> List<Bool> {
  var sources = List.filled(code.size, List<Size>()), pending = List<Size>()
  for index, each in code {
    if each.target() is some(target) { sources[target].push(index) }
    pending.push(index)
  }

  // An instruction is looked at again whenever one that it leads to is found to return.
  var can_return = List.filled(code.size, false)
  while pending.pop() is some(index) {
    if can_return[index] or not returns_next(code[index], index, can_return) { continue }
    can_return[index] = true
    pending.extend(sources[index])
    if index > 0 { pending.push(index - 1) }
  }

  can_return
}

// Whether the instruction is a `ret`, or goes on to code that's already known to return.
fn returns_next(each: Instruction, index: Size, can_return: [Bool]) -> Bool {
  does_next = can_return.get(index + 1) == true
  match each {
    :plain(:ret) => true
    :plain(:halt) => false
    :jump(target) => can_return[target]
    :jump_unless(target) => can_return[target] or does_next
    :call(target, _) => can_return[target] and does_next
    else => does_next
  }
}
