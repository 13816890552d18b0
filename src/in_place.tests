import ./assembly
import ./program
import ./samples

// Returns the translated program's instructions.
fn translated(code: Str, translations: [Str]) -> Text {
  game = samples.translated_with("{code} halt", translations)
  dumped = assembly.dump(program.decode(program.encode(game)))
  dumped.lines().filter_map(line => line.cut_text(": ").1).join(" ").trim_suffix(" halt")
}

const purse = `ask dup text " and " join text "then " join load 1 join text "." join show`

test "a scrap that gets no words is removed, with its join" {
  expect translated(purse, [`{1} y {2}`]) == `ask dup text " y " join load 1 join show`
}

test "words that have no scrap are joined on where they belong" {
  expect translated(purse, [`¡{1} y {2}!`])
    == `ask dup text " y " join load 1 join text "!" join text "¡" roll 1 join show`

  code = `ask dup load 1 join text "," join load 2 join text "," join load 3 join show`
  game = samples.translated_with("{code} halt", [`{1} a {2} b {3} c {4} d`])
  expect samples.play(game, ["x"]) == ["x a 0 b 0 c 0 d"]
}

test "a message whose blanks change places doesn't keep the others from staying in place" {
  expect translated("{purse} ask ask join show", [`{1} y {2}`, `{2}{1}`])
    == `ask dup text " y " join load 1 join show ask ask roll 1 join show`
}

test "a stack that has no room for the words in place still has it for them at the end" {
  code = "ask ".repeat(62) + `ask text "-" join roll 1 drop roll 1 drop roll 1 drop show halt`
  long = "ñ".repeat(300)
  expect samples.play(samples.translated_with(code, ["\{1}{long}"]), List.filled(63, "x"[..]))
    == ["x{long}"]
}

test "steps only add up to the translation that they came from" {
  loaded = samples.load("{purse} halt")
  (code, traced) = (loaded.program.code, flow.trace(loaded.program.code))
  accepted = [`{1} y {2}.`, `{1} o {2}.`, `{2} y {1}.`, `{1}{2} y .`].map(wording => {
    entry = `msgid "{1} and then {2}." msgstr "` + wording + `"`
    catalog.accept(entry, loaded, messages.find(code, traced))[0]
  })

  divided = divide(code, traced, accepted[..1]) else panic("its blanks keep their order")
  expect accepted.map(each => divided.adds_up_to(each)) == [true, false, false, false]
}
