import ./samples

// The template of each message, with the obstacle if there is one.
fn listed(code: Str) -> Text {
  source = samples.load(code).program
  find(source.code, flow.trace(source.code))
    .map(message => {
      text = Text.from_latin1(template.write(message.template(source)))
      if message.obstacle is some(obstacle) { "{obstacle.name}: {text}" } else { text }
    })
    .join("|")
}

test "scraps become one template, however they're joined" {
  expect listed(
    each(
      `text "Give " load 0 join text " to" join text " " join ask join show halt`,
      `text "Give " load 0 text " to " ask join join join show halt`,
      `ask load 0 text "Give " roll 1 join text " to " join roll 1 join show halt`,
    )
  ) == `Give {1} to {2}`
}

test "a blank may be any calculation, even one that shows a message" {
  expect listed(`text "Sum " load 0 call f 1 number 2 add join show halt  f: text "In" show ret`)
    == `Sum {1}|In`
  expect listed(`text "Top " load 0 jump_unless b load 1 jump c  b: load 2  c: join show halt`)
    == `Top {1}`
}

test "text that's also compared is part of the template" {
  expect listed(`text "No " text "lamp" dup ask equal drop join show halt`) == "No lamp"
}

test "a file's name that's joined is a blank" {
  expect listed(`text "Read " load 0 text ".sav" join dup read_file drop join show halt`)
    == `Read {1}`
}

test "a brace in the words is doubled" {
  expect listed(`text "{1}" ask join show halt`) == `{{1}}{1}`
}

test "a message is left alone if it isn't reached, or has no words and fewer than two blanks" {
  expect listed(`halt text "Hi" show`) == "never_reached: "
  expect listed(`text "Hi" store 0 load 0 text "" join show halt`) == `no_words: {1}`
  expect listed(`text "Hi" call f 1 halt  f: dup show ret`) == `no_words: {1}`
  expect listed(`text "" show halt`) == "no_words: "
  expect listed(`load 0 ask join show halt`) == `{1}{2}`
}

test "words that a branch chooses, or that other code shares, are a blank" {
  expect listed(`text "coin" load 0 jump_unless b text "s" jump c  b: text ""  c: join show halt`)
    == `coin{1}`
  expect listed(`text "Hi" a: load 0 jump_unless b ask join jump a  b: text "." join show halt`)
    == `{1}.`
  expect listed(`text "Hi " ask join dup store 0 text "!" join show halt`) == `{1}!`
}

test "they're a blank even if they're compared" {
  chosen = `load 0 jump_unless b text "open" jump c  b: text "shut"  c:`
  expect listed("text \"It's \" {chosen} dup load 1 equal drop join show halt") == `It's {1}`
  expect listed("text \"It's \" {chosen} dup read_file drop join show halt") == `It's {1}`
  expect listed(`text "I see " text "the rusty " ask join dup load 1 equal drop join show halt`)
    == `I see {1}`
}
