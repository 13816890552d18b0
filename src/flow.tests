import ./samples

fn flow_of(code: Str) -> Flow { trace(samples.load(code).program.code) }

test "a value is followed through a roll, which doesn't use it up" {
  flow = flow_of("ask  load 0  roll 1  join  show  halt")
  expect flow.operands[2] == [:made(0), :made(1)]
  expect flow.operands[3] == [:made(1), :made(0)]
  expect flow.operands[4] == [:made(3)]
  expect not flow.is_shared(:made(0))
}

test "a value waits on the stack across a branch, a loop and a call" {
  flow = flow_of("""
    ask
    again: call f 0  jump_unless done  jump again
    done: show  halt
    f: load 0  ret
    """)
  expect flow.operands[4] == [:made(0)] and not flow.is_shared(:made(0))
}

test "paths that bring different values merge them" {
  flow = flow_of("load 0  jump_unless b  ask  jump end  b: load 1  end: show  halt")
  expect flow.operands[5] == [:merged(5, 0)]
  expect flow.merges == [(:made(2), :merged(5, 0)), (:made(4), :merged(5, 0))]
}

test "a value that a loop replaces is merged after the loop too" {
  flow = flow_of("ask  again: load 0  jump_unless done  ask  join  jump again  done: show  halt")
  expect flow.operands[4] == [:merged(1, 0), :made(3)]
  expect flow.operands[6] is some([:merged(_, 0)])
}

test "a dup shares a value, and so do two paths that each take it" {
  expect flow_of("ask  dup  show  halt").is_shared(:made(0))
  expect flow_of("ask  load 0  jump_unless b  show  halt  b: drop  halt").is_shared(:made(0))
}

test "a routine starts with its arguments, and dead code has no operands" {
  flow = flow_of("ask  call f 1  halt  show  f: ret")
  expect flow.operands[4] == [:argument(4, 0)] and flow.operands[3] is none
}

test "code that breaks the machine's rules is refused" {
  expect flow_of("ask") fails Unsound { index: 0, flaw: :runs_off_end }
  expect flow_of("ask  join") fails Unsound { index: 1, flaw: :stack_empty }
  expect flow_of("a: ask  jump a") fails Unsound { index: 0, flaw: :uneven_paths }
  expect flow_of("ask ".repeat(64) + "halt") succeeds
  expect flow_of("ask ".repeat(65) + "halt") fails Unsound { index: 64, flaw: :stack_full }
}

test "no path goes on past a call that can't come back" {
  expect flow_of(`call main 0  main: text "Hello, " ask join show halt`) succeeds
  routine = each(
    "halt",
    "jump f",
    "call f 0  ret",
    "call g 0  ret  g: call f 0  ret",
    "call g 0  call h 0  ret  g: ask  ret  h: halt",
  )
  expect flow_of("call f 0  show  f: {routine}").operands[1] is none
}

test "a call comes back if any path through its routine does" {
  routine = each(
    "ask  jump_unless a  halt  a: ask  ret",
    "ask  jump_unless a  ask  ret  a: halt",
    "ask  jump_unless a  call f 0  ret  a: ask  ret",
    "call g 0  ret  g: ask  jump_unless a  call f 0  ret  a: ask  ret",
  )
  expect flow_of("call f 0  show  halt  f: {routine}").operands[1] == [:made(0)]
}

test "a call that can't come back needs no room for a result" {
  expect flow_of("ask ".repeat(64) + "call f 0  f: halt") succeeds
  expect flow_of("ask ".repeat(64) + "call f 0  halt  f: ask  ret") fails Unsound {
    index: 64,
    flaw: :stack_full,
  }
}
