// Draws games whose translations are made of recurring phrases, and compares the memory that each
// takes with the plain program's, which stores each phrase once and pushes it with one `text`.
import random { Rng }
import ./samples { pick, random_words, translated_with }

data Shape { message_count: Size, phrase_count: Size, most_blanks: Size }

fn short_phrases(edit rng: Rng, count: Size) -> List<Text> {
  words = samples.random_vocabulary(edit rng)
  (shortest, longest) = pick(edit rng, [(6, 40), (6, 40), (6, 14), (25, 40)])
  samples.random_stock(edit rng, words, count, shortest, longest, is_ragged: true)
}

// Low numbers are much the likeliest, as a language's common words are.
fn skewed_below(edit rng: Rng, count: Size) -> Int {
  F64(count).pow(rng.float()).to_int_clamped(1, count) - 1
}

type Usage = even | skewed | by_position

fn random_phrases(edit rng: Rng, stock: [Text], usage: Usage) -> List<Text> {
  List.filled_by(
    rng.between(2, 4),
    position => copy stock[
      match usage {
        :even => rng.below(stock.size)
        :skewed => skewed_below(edit rng, stock.size)
        :by_position => rng.below(stock.size / 4) * 4 + position
      }
    ],
  )
}

// A blank is numbered from 0, in the order that they're calculated.
type Part = words(Text) | blank(Size)

// Each adds one to a count, and gives it. So a message shows the order of its calculations.
const counters: List<Text> = ["call next 0", "load 0 number 1 add dup store 0"]
const ending = "halt  next: load 0 number 1 add dup store 0 ret"

fn with_blanks(edit rng: Rng, phrases: [Text], order: [Size]) -> List<Part> {
  var parts = phrases.map(phrase => Part.words(phrase))
  places = List.filled_by(order.size, _ => rng.below(phrases.size + 1)).sorted()
  for at, number in order { parts.insert(places[at] + at, :blank(number)) }
  parts
}

// Returns code that pushes each part where it stands.
fn code_to_show(parts: [Part], calculations: [Text]) -> Text {
  var code = ""
  for at, part in parts {
    match part {
      :words(words) => code.add("text \"{words}\" ")
      :blank(number) => code.add("{calculations[number]} ")
    }

    if at > 0 { code.add("join ") }
  }

  code + "show\n"
}

fn filled_in(parts: [Part], values: [Text]) -> Text {
  parts
    .map(part => match part {
      :words(words) => copy words
      :blank(number) => copy values[number]
    })
    .join("")
}

// Returns the memory that the translated game takes, and that the plain program does.
fn measure(shape: Shape, seed: u64) -> (Int, Int) {
  var rng = random.new(seed), original = "", plain = "", roll_count = 0, count = 0
  var translations = List<Text>(), lines = List<Text>()
  (scraps, stock) = (short_phrases(edit rng, 20), short_phrases(edit rng, shape.phrase_count))
  (usage, is_reordered) = (pick(edit rng, Usage.all), rng.below(2) == 0)
  for _ in 0..shape.message_count {
    calculations = List.filled_by(rng.below(shape.most_blanks + 1), _ => {
      if rng.below(4) == 0 { pick(edit rng, counters) } else { "load 0" }
    })

    var order = List.filled_by(calculations.size, at => Size(at))
    english = List.filled_by(rng.between(1, 2), _ => pick(edit rng, scraps))
    original.add(code_to_show(with_blanks(edit rng, english, order), calculations))

    if is_reordered { rng.shuffle(edit order) }
    parts = with_blanks(edit rng, random_phrases(edit rng, stock, usage), order)
    translations.push(filled_in(parts, List.filled_by(order.size, at => "\{{at + 1}}")))
    lines.push(filled_in(parts, calculations.map(code => {
      count += Int(counters.has(code))
      "{count}"
    })))

    // To keep the order of calculation, the plain program needs at least a one-byte roll wherever
    // a blank follows a later one.
    plain.add(code_to_show(parts, calculations))
    for at in 1..order.size { roll_count += Int(order[at] < order[at - 1]) }
  }

  translated = translated_with(original + ending, translations.map(each => each[..]))
  expect samples.play(translated) == lines
  (translated.size(), samples.load(plain + ending).program.size() + roll_count)
}

fn check(shape: Shape, seed: u64) {
  (translated, plain) = measure(shape, seed)
  expect translated * 100 <= plain * 105
}

test "recurring phrases take at most 5% more than the plain program" (seed: u64) {
  set_time_limit(120s)
  var rng = random.new(seed)
  check(
    Shape {
      message_count: rng.between(50, 200),
      phrase_count: rng.between(10, 300),
      most_blanks: rng.below(5),
    },
    rng.next(),
  )
}

test "so do those of games of every size" {
  set_time_limit(120s)
  shape = Shape {
    message_count: each(50, 300, 2000),
    phrase_count: each(10, 60, 300),
    most_blanks: each(0, 2, 3),
  }

  check(shape, u64(shape.message_count + shape.phrase_count + shape.most_blanks))
}

// The phrases of a row differ in a word or two, as "the brass key " and "the brass lamp " do.
fn random_row(edit rng: Rng, words: [Text]) -> List<Text> {
  size = rng.between(12, 33)
  choices = List.filled_by(12, _ => rng.sample(words, rng.between(1, 3)))
  List.filled_by(rng.between(3, 7), _ => {
    var phrase = ""
    for choice in choices {
      if phrase.size < size { phrase.add(pick(edit rng, choice)) }
    }

    phrase
  })
}

// Each message has a phrase from each of three rows, so longer stretches than phrases recur too.
fn measure_rows(seed: u64) -> (Int, Int) {
  var rng = random.new(seed)
  words = random_words(edit rng, pick(edit rng, [5, 15, 40]))
  rows = List.filled_by(3, _ => random_row(edit rng, words))
  drawn = List.filled_by(rng.between(50, 80), _ => rows.map(row => Part.words(pick(edit rng, row))))
  lines = drawn.map(parts => filled_in(parts, []))
  translated =
    translated_with(`text "x" show `.repeat(lines.size) + "halt", lines.map(line => line[..]))
  expect samples.play(translated) == lines

  plain = drawn.map(parts => code_to_show(parts, [])).join("") + "halt"
  (translated.size(), samples.load(plain).program.size())
}

test "so do games whose phrases are nearly alike" {
  set_time_limit(120s)
  for seed in 0..1000 {
    (translated, plain) = measure_rows(u64(seed))
    expect translated * 100 <= plain * 105
  }
}

fn memory_of_prose(seed: u64) -> Int {
  var rng = random.new(seed)
  words = random_words(edit rng, 3000)
  lines = List.filled_by(pick(edit rng, [20, 100, 400]), _ => {
    List.filled_by(rng.between(2, 20), _ => copy words[skewed_below(edit rng, words.size)]).join("")
  })

  code = `text "x" show `.repeat(lines.size) + "halt"
  translated_with(code, lines.map(line => line[..])).size()
}

// The limit is what these take if text is only shared as it comes.
test "prose with few repeats takes no more room for the search" {
  expect List.filled_by(10, seed => memory_of_prose(u64(seed))).sum() <= 99_160
}
