// Draws games whose translations are made of recurring phrases, and compares the memory that each
// takes with the plain program's, which stores each phrase once and pushes it with one `text`.
import random { Rng }
import ./program { Program, header_size }
import ./samples { pick, translated_with }

data Shape { message_count: Size, phrase_count: Size }

fn memory_of(game: Program) -> Int { program.encode(game).size - header_size }

fn random_words(edit rng: Rng, count: Size) -> List<Text> {
  List.filled_by(count, _ => {
    letters = List.filled_by(rng.between(2, 7), _ => pick(edit rng, "aeioulnrstdcmp".bytes))
    Text.from_latin1(letters) + " "
  })
}

// The fewer the words, the harder it is to tell where one phrase ends and the next begins.
fn random_stock(edit rng: Rng, count: Size) -> List<Text> {
  words = random_words(edit rng, pick(edit rng, [6, 20, 100]))
  (shortest, longest) = pick(edit rng, [(6, 40), (6, 40), (6, 14), (25, 40)])
  List.filled_by(count, _ => {
    size = rng.between(shortest, longest)
    var phrase = ""
    while phrase.size < size { phrase.add(pick(edit rng, words)) }
    copy phrase.first_bytes(if rng.below(4) == 0 { size } else { longest })
  })
}

// Low numbers are much the likeliest, as a language's common words are.
fn skewed_below(edit rng: Rng, count: Size) -> Int {
  F64(count).pow(rng.float()).to_int_clamped(1, count) - 1
}

type Usage = even | skewed | by_position

fn random_phrases(edit rng: Rng, stock: [Text], usage: Usage) -> List<Text> {
  List.filled_by(
    rng.between(2, 4),
    position => copy stock[
      match usage {
        :even => rng.below(stock.size)
        :skewed => skewed_below(edit rng, stock.size)
        :by_position => rng.below(stock.size / 4) * 4 + position
      }
    ],
  )
}

fn showing(parts: [Text]) -> Text {
  "{parts[0]} {parts[1..].map(part => "{part} join ").join("")}show\n"
}

fn pushing(words: Str) -> Text { "text \"{words}\"" }

// Returns the memory that the translated game takes, and that the plain program does.
fn measure(shape: Shape, seed: u64) -> (Int, Int) {
  var rng = random.new(seed), original = "", plain = "", translations = List<Text>()
  (scraps, stock) = (random_stock(edit rng, 20), random_stock(edit rng, shape.phrase_count))
  usage = pick(edit rng, Usage.all)
  for _ in 0..shape.message_count {
    phrases = random_phrases(edit rng, stock, usage)
    original.add(showing(List.filled_by(rng.between(1, 2), _ => pushing(pick(edit rng, scraps)))))
    plain.add(showing(phrases.map(phrase => pushing(phrase))))
    translations.push(phrases.join(""))
  }

  translated = translated_with("{original} halt", translations.map(each => each[..]))
  by_hand = samples.load("{plain} halt").program
  expect samples.play(translated) == samples.play(by_hand)
  (memory_of(translated), memory_of(by_hand))
}

fn check(shape: Shape, seed: u64) {
  (translated, plain) = measure(shape, seed)
  expect translated * 100 <= plain * 105
}

test "recurring phrases take at most 5% more than the plain program" (seed: u64) {
  set_time_limit(120s)
  var rng = random.new(seed)
  check(
    Shape { message_count: rng.between(50, 200), phrase_count: rng.between(10, 300) },
    rng.next(),
  )
}

test "so do those of games of every size" {
  set_time_limit(120s)
  shape = Shape { message_count: each(50, 300, 2000), phrase_count: each(10, 60, 300) }
  check(shape, u64(shape.message_count + shape.phrase_count + each(0..2)))
}

fn memory_of_prose(seed: u64) -> Int {
  var rng = random.new(seed)
  words = random_words(edit rng, 3000)
  lines = List.filled_by(pick(edit rng, [20, 100, 400]), _ => {
    List.filled_by(rng.between(2, 20), _ => copy words[skewed_below(edit rng, words.size)]).join("")
  })

  code = `text "x" show `.repeat(lines.size) + "halt"
  memory_of(translated_with(code, lines.map(line => line[..])))
}

// The limit is what these take if text is only shared as it comes.
test "prose with few repeats takes no more room for the search" {
  expect List.filled_by(10, seed => memory_of_prose(u64(seed))).sum() <= 99_160
}
