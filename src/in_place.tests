import random { Rng }
import ./samples { Game, pick }

// Returns the translated program's instructions.
fn translated(code: Str, translations: [Str]) -> Text {
  samples.code_of(samples.translated_with("{code} halt", translations)).trim_suffix(" halt")
}

const purse = `ask dup text " and " join text "then " join load 1 join text "." join show`

test "a scrap that gets no words is removed, with its join" {
  expect translated(purse, [`{1} y {2}`]) == `ask dup text " y " join load 1 join show`
}

test "words that have no scrap are joined on where they belong" {
  expect translated(purse, [`¡{1} y {2}!`])
    == `ask dup text " y " join load 1 join text "!" join text "¡" roll 1 join show`

  code = `ask dup load 1 join text "," join load 2 join text "," join load 3 join show`
  game = samples.translated_with("{code} halt", [`{1} a {2} b {3} c {4} d`])
  expect samples.play(game, ["x"]) == ["x a 0 b 0 c 0 d"]
}

test "a message whose blanks change places doesn't keep the others from staying in place" {
  expect translated("{purse} ask ask join show", [`{1} y {2}`, `{2}{1}`])
    == `ask dup text " y " join load 1 join show ask ask roll 1 join show`
}

test "a stack that has no room for the words in place still has it for them at the end" {
  code = "ask ".repeat(62) + `ask text "-" join roll 1 drop roll 1 drop roll 1 drop show halt`
  long = "ñ".repeat(300)
  expect samples.play(samples.translated_with(code, ["\{1}{long}"]), List.filled(63, "x"[..]))
    == ["x{long}"]
}

test "a translation is only divided if its blanks keep their order" {
  (wording, step_count) =
    each((`{1} y {2}.`, 6), (`{1} y {2}`, 4), (`{1}{2}`, 2), (`{2} y {1}.`, 0))
  game = Game("{purse} halt")
  (code, traced) = (game.loaded.program.code, game.traced)
  accepted = game.accept([game.entry(game.found[0], wording)])
  divided = divide(accepted, code, traced, old_text.find(accepted, code, traced))
  expect (divided?.steps.by_index.size else 0) == step_count
}

const doors = `text "Open " dup text "door" join show text "box" join show`

test "an opening takes words that all of its messages start with" {
  expect translated(doors, ["Abres la puerta", "Abres un cofre"])
    == `text "Abres " dup text "la puerta" join show text "un cofre" join show`
  expect translated(doors, ["Abres", "Abres un cofre"])
    == `text "Abres" dup show text " un cofre" join show`
}

test "each message has its own words, whatever becomes of the opening" {
  (first, second) = (each("", `{}`, "Abres", "Abres la puerta"), each("", "Abres un cofre", "Nada"))
  lines = samples.play(samples.translated_with("{doors} halt", [first, second]))
  expect lines[0] == if first == "" { "Open door" } else { first.replace(`{}`, "") }
  expect lines[1] == if second == "" { "Open box" } else { second }
}

test "an opening keeps its words if it's also compared or stored" {
  (use, rest) = each(("ask equal store 0", ["1"]), ("store 0", ["Open "]))
  code = `text "Open " dup ` + use + ` dup text "door" join show text "box" join show`
  wordings = if use == "store 0" {
    ["", "Abres A", "Abres B", ""][..]
  } else {
    ["Abres A", "Abres B", ""][..]
  }

  game = samples.translated_with("{code} load 0 show halt", wordings)
  expect samples.play(game, ["Open "]) == ["Abres A", "Abres B", rest[0]]
}

// Returns code that shows a message, and how many blanks it has. Each blank holds its own number,
// and any part may be a copy of one of the scraps that are on the stack.
fn random_message(edit rng: Rng, shared_count: Size) -> (Text, Size) {
  var code = "roll {rng.below(shared_count)} dup ", blank_count: Size = 0
  if rng.below(3) == 0 { code = `text "own" ` }
  for _ in 0..rng.below(4) {
    match rng.below(3) {
      0 => code.add("roll {1 + rng.below(shared_count)} dup roll 2 roll 1 join ")
      1 => code.add(`text "own" join `)
      else => {
        blank_count += 1
        code.add("number {blank_count} join ")
      }
    }
  }

  (code + "show ", blank_count)
}

// With so few words, translations often start or end alike.
fn random_translation(edit rng: Rng, blank_count: Size) -> Text {
  var order = List.filled_by(blank_count, at => "\{{at + 1}}"), translation = ""
  if rng.below(4) == 0 { rng.shuffle(edit order) }
  for blank in order + [""] {
    for _ in 0..rng.below(4) {
      translation.add(pick(edit rng, ["Abres ", "Abres ", "la puerta "]))
    }

    translation.add(blank)
  }

  translation
}

test "messages that share scraps anywhere have exactly their own words and values" {
  set_time_limit(120s)
  for seed in 0..1500 {
    var rng = random.new(u64(seed))
    shared_count = rng.between(1, 3)
    drawn = List.filled_by(rng.between(1, 5), _ => random_message(edit rng, shared_count))
    code = `text "shared" `.repeat(shared_count) + drawn.map(each => copy each.0).join("") + "halt"
    translations = drawn.map(each => random_translation(edit rng, each.1))

    var expected = samples.play(samples.load(code).program)
    for at, translation in translations {
      if translation != "" { expected[at] = translation.replace(`{`, "").replace(`}`, "") }
    }

    expect samples.play(samples.translated_with(code, translations.map(each => each[..])))
      == expected
  }
}
