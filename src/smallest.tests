import random
import ./po { Entry }
import ./samples { Game }
import ./tangled { random_program }

// Returns how many messages and fragments were given their own words.
fn check_own_words(seed: u64, has_fragments: Bool = false) -> Int {
  var rng = random.new(seed)
  source = random_program(edit rng, has_fragments)
  game = Game.of(source)

  var entries = List<Entry>()
  chance = samples.pick(edit rng, [0.0, 0.5, 1.0, 1.0])
  for message in game.found {
    if message.obstacle is none and rng.chance(chance) {
      entries.push(game.entry(message, samples.msgstr_of(message.template(source))))
    }
  }

  expect program.encode(game.translate(entries)).size <= program.encode(source).size
  game.accept(entries).size
}

test "a catalog that changes no words never makes a program larger" (
  seed: u64,
  has_fragments: Bool,
) {
  _ = check_own_words(seed, has_fragments)
}

test "2,000 programs grow no larger, and many have their own words several times" {
  set_time_limit(120s)
  expect List.filled_by(2000, seed => check_own_words(u64(seed))).count(count => count > 1) >= 400
}

test "a message's own words don't make a catalog larger than leaving it out does" {
  code = `text "lamp" dup ask equal drop show  text "Hi" show  halt`
  expect samples.translated_with(code, ["lamp", "Hola"])
    == samples.translated_with(code, ["", "Hola"])
}

test "a message's own words are still shared, if that takes less room" {
  lines = ["The door is locked from the other side.", "The gate is locked from the other side."]
  code = "text \"{lines[0]}\" show  text \"{lines[1]}\" show  halt"
  expect samples.translated_with(code, lines).size() < samples.load(code).program.size()
}

test "a message may keep its own words, though it has too many blanks to be rewritten" {
  translation = "x" + List.filled_by(70, at => "\{{at + 1}}").join("")
  code = "text \"x\" {"load 0 join ".repeat(70)} show halt"
  expect samples.translated_with(code, [translation]) == samples.load(code).program
}
