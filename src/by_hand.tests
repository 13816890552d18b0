// Draws a game's source, and assembles it twice: with English phrases, and *by hand*, with Spanish
// ones in their places. The English game is then translated to the other's messages. It has to play
// as that does, in at most 5% more memory.
import random { Rng }
import ./samples { Game, pick, random_stock, random_vocabulary }

// A line has the number of each phrase after an @, and a % in each label of its own.
fn source_of(lines: [Text], phrases: [Text]) -> Text {
  var source = "number 7\n"
  for at, line in lines {
    for word in line.replace("%", "{at}").words() {
      number = word.strip_prefix("@")?.to_int()
      source.add(if number is some(phrase) { "text \"{phrases[phrase]}\" " } else { "{word} " })
    }
  }

  source + "halt"
}

fn check(lines: [Text], spanish: [Text]) {
  game = Game(source_of(lines, spanish))
  (by_hand, translations) = (game.loaded.program, game.found.map(message => game.msgid(message)))
  english = List.filled_by(spanish.size, at => "Phrase {at}. ")
  translated =
    samples.translated_with(source_of(lines, english), translations.map(each => each[..]))

  answers = List.filled(lines.size, "Ana"[..])
  expect samples.play(translated, answers) == samples.play(by_hand, answers)
  expect translated.size() * 100 <= by_hand.size() * 105
}

test "messages of long sentences, each shown in many places" {
  set_time_limit(120s)
  for seed in 0..300 {
    var rng = random.new(u64(seed))
    (shortest, longest) = pick(edit rng, [(120, 140), (2, 255), (100, 255), (60, 200)])
    count = pick(edit rng, [3, 4, 8, 20])
    stock = random_stock(edit rng, random_vocabulary(edit rng), count, shortest, longest)
    messages = List.filled_by(pick(edit rng, [2, 3, 6, 20]), _ => {
      rest = List.filled_by(rng.between(1, 3), _ => "@{rng.below(count)} join")
      "@{rng.below(count)} {rest.join(" ")} show"
    })

    check(List.filled_by(rng.between(50, 150), _ => pick(edit rng, messages)), stock)
  }
}

test "a long sentence that's said three times over" {
  var rng = random.new(1)
  stock = random_stock(edit rng, random_vocabulary(edit rng), 1, 160, 160)
  check(List.filled(50, "@0 @0 join @0 join show"), stock)
}

// Each A in a shape is a phrase from one stock, and each B from another. Variable 0 changes now and
// then, so that the branches go both ways.
fn check_shapes(shapes: [Str], seed: u64) {
  var rng = random.new(seed)
  (a_count, b_count) = (pick(edit rng, [1, 2, 5, 20, 60]), pick(edit rng, [2, 5, 20, 60]))
  (shortest, longest) = pick(edit rng, [(4, 14), (6, 40), (25, 40)])
  stock = random_stock(edit rng, random_vocabulary(edit rng), a_count + b_count, shortest, longest)
  lines = List.filled_by(50, _ => {
    words = pick(edit rng, shapes).words().map(word => match word {
      "A" => "@{rng.below(a_count)}"
      "B" => "@{a_count + rng.below(b_count)}"
      else => copy word
    })

    words.join(" ") + if rng.below(20) == 0 { " load 0 number 0 equal store 0" } else { "" }
  })

  check(lines, stock)
}

fn check_each_and_all(shapes: [Str]) {
  for seed in 0..20 {
    for shape in shapes { check_shapes([shape], u64(seed)) }
    check_shapes(shapes, u64(seed))
  }
}

const blanks_in_order: List<Str> = [
  // A value that's kept on the stack comes first, or after words, or after another blank.
  "dup B join load 1 join B join load 2 join B join show",
  "dup A roll 1 join B join load 2 join B join show",
  "load 1 A join roll 1 dup roll 2 roll 1 join B join show",
  // A value is shown twice, or is stored afterwards.
  "load 1 dup B join roll 1 join B join show",
  "ask dup B join load 2 join B join show store 1",
  // A branch comes partway through a message, or chooses a blank.
  "A load 1 join load 0 jump_unless a% number 3 store 1 a%: B join load 2 join B join show",
  "A load 0 jump_unless a% B jump b% a%: B b%: join B join load 1 join B join show",
  // Two lines are built before either is shown.
  "A load 0 join B join load 1 join A load 2 join B join load 3 join roll 1 show show",
  // A fragment has blanks.
  "A load 0 join B join load 1 join B join store 5 A load 5 join B join show",
  "dup A join B join store 5 A A load 5 join join store 6 load 6 B join show",
]

test "messages whose blanks keep their order, wherever their values come from" {
  set_time_limit(120s)
  check_each_and_all(blanks_in_order)
}

test "one message whose calculation fills the stack makes no other larger" {
  sum = "load 0 ".repeat(63) + "add ".repeat(62)
  lines: List<Text> = List.filled(50, "@0 load 0 join @1 join load 2 join @2 join show")
  check(lines + ["{sum} @0 roll 1 join show"], ["Tienes ", " monedas y ", " llaves."])
}

const shared_scraps: List<Str> = [
  // A branch or a dup shares the opening words.
  "A load 0 jump_unless a% B join show jump b% a%: B join show b%:",
  "A load 0 jump_unless a% B join B join show jump b% a%: B join B join show b%:",
  "A load 0 jump_unless a% load 1 join B join show jump b% a%: B join show b%:",
  "A dup B join show B join show",
  "A dup B join show dup B join load 1 join B join show B join B join store 5 load 5 B join show",
  // The opening has a blank, or follows one.
  "A load 1 join A join load 0 jump_unless a% B join show jump b% a%: B join show b%:",
  "load 1 A load 0 jump_unless a% B join join show jump b% a%: B join join show b%:",
  // The closing words are shared.
  "A load 0 jump_unless a% B roll 1 join show jump b% a%: B roll 1 join show b%:",
]

test "messages that share their opening or their closing words" {
  set_time_limit(120s)
  check_each_and_all(shared_scraps)
}

test "games that mix all those shapes" {
  for seed in 0..40 { check_shapes(blanks_in_order + shared_scraps, u64(seed)) }
}

test "five verbs open messages that end in five nouns" {
  verbs: List<Text> = ["Abres ", "Cierras ", "Miras ", "Rompes ", "Empujas "]
  nouns: List<Text> = ["la puerta.", "el cofre.", "la caja.", "el cajón.", "la ventana."]
  lines = List.filled_by(50, at => {
    (one, other) = (5 + at / 5 % 5, 5 + (at / 5 + 1 + at / 25) % 5)
    "@{at % 5} load 0 jump_unless a% @{one} join show jump b% a%: @{other} join show b%:"
  })

  check(lines, verbs + nouns)
}
