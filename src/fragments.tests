import ./samples

// The template of each fragment that's listed, with a mark if it's left alone.
fn listed(code: Str) -> Text {
  game = samples.Game(code)
  game.found
    .filter(each => each.kind == :fragment)
    .map(fragment => {
      text = game.msgid(fragment)
      if fragment.obstacle is none { "<{text}>" } else { "left alone <{text}>" }
    })
    .join(" ")
}

test "a string is listed however it gets to a blank" {
  expect listed(
    each(
      `text "lamp" store 0  load 0 store 1  load 1 show halt`,
      `text "la" text "mp" join store 0  load 0 show halt`,
      `text "lamp" call say 1 halt  say: show halt`,
      `call noun 0 show halt  noun: jump on  on: text "lamp" ret`,
      `ask load 0 jump_unless b drop text "lamp"  b: show halt`,
      `text "lamp" call say 1  drop ask  say: dup show ret`,
      `text "la" text "mp" join dup show show halt`,
    )
  ) == "<lamp>"
}

test "a fragment may be empty, or have no words, or fill its own blank" {
  expect listed(`text "" store 0  load 0 ask join store 1  load 1 show halt`) == `<> <{1}{2}>`
  expect listed(`text "Hi" a: load 0 jump_unless b text "!" join jump a  b: show halt`)
    == `<Hi> <{1}!>`
}

test "a string that fills no blank isn't listed" {
  expect listed(
    each(
      `text "lamp" store 0  load 1 show halt`,
      `text "lamp" dup store 0 show halt`,
      `text "lamp" store 0  load 0 text "!" join store 1 halt`,
      `text "lamp" ask call say 2 halt  say: show halt`,
      `call f 0 drop  call g 0 show halt  f: text "lamp" ret  g: ask ret`,
      `load 0 show halt  text "lamp" store 0`,
    )
  ) == ""
}

test "a fragment is left alone if any copy may be compared, be saved or name a file" {
  use = each(
    "ask equal",
    "ask roll 1 equal",
    "read_file",
    "ask write_file",
    "ask roll 1 write_file",
  )
  route =
    each("load 0", `load 0 text "!" join`, "load 0 call f 1", "ask load 0 join store 1 load 1")
  expect listed("text \"lamp\" store 0  load 0 show  {route} {use} halt  f: ret")
    == "left alone <lamp>"
}

test "what's saved reaches every read, and the fragments in it are listed too" {
  saves = `text "lamp" store 0  text "a" text "Has " load 0 join write_file`
  expect listed("{saves}  text \"b\" read_file show halt")
    == `left alone <lamp> left alone <Has {1}>`
}

test "a fragment isn't left alone because one of its parts is compared" {
  expect listed(`text "No " text "lamp" dup ask equal drop join store 0  load 0 show halt`)
    == "<No lamp>"
  expect listed(`text "No " ask dup load 1 equal drop join store 0  load 0 show halt`) == `<No {1}>`
}
