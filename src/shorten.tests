import ./samples

// Shortens each message, and returns the instructions.
fn shortened_code(code: Str) -> Text {
  game = samples.load(code).program
  shows =
    List.filled_by(game.code.size, at => Size(at)).filter(at => game.code[at] == :plain(:show))
  samples.code_of(messages(game, Set.of(shows)))
}

test "words are pushed before a blank's whole calculation" {
  blank = each("ask", "load 0 number 1 add dup store 0", `ask text ".sav" join dup read_file drop`)
  expect shortened_code("{blank} text \"a\" roll 1 join show halt")
    == "text \"a\" {blank} join show halt"
}

test "jumps around a message, and to its start, land where they did" {
  expect shortened_code(`a: ask text "a" roll 1 join show ask jump_unless b jump a  b: halt`)
    == `text "a" ask join show ask jump_unless 000c jump 0000 halt`
}

test "a message stays as it is if a blank comes from outside the straight code before it" {
  code =
    each(`ask jump 0003`, `ask dup`, `ask call 0006 1 halt`) + ` text "a" roll 1 join show halt`
  expect shortened_code(code.replace(" text", " 0003: 0006: text")) == code
}

test "a program stays as it is if its stack has no room for the words" {
  code = "ask ".repeat(62) + `ask ask add text "a" roll 1 join show halt`
  expect shortened_code(code) == code
  expect shortened_code(code.trim_prefix("ask ")).ends_with(`text "a" ask ask add join show halt`)
}

test "five blanks are shown in any order" {
  for digits in 0..3125 {
    order = [1, 5, 25, 125, 625].map(place => digits / place % 5)
    if Set.of(order).size < 5 { continue }
    translation = order.map(at => "-\{{at + 1}}").join("") + "."
    game = samples.translated_with("text \"x\" {"ask join ".repeat(5)} show halt", [translation])
    expect samples.play(game, ["0", "1", "2", "3", "4"])
      == [order.map(at => "-{at}").join("") + "."]
  }
}
