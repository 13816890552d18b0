// Draws a game's source, and assembles it twice: with English phrases, and *by hand*, with Spanish
// ones in their places. The English game is then translated to the other's messages. It has to play
// as that does, in at most 5% more memory.
import random { Rng }
import ./flow
import ./fragments
import ./samples { pick }
import ./template

// The fewer the words, the harder it is to tell where one phrase ends and the next begins.
fn random_stock(edit rng: Rng, count: Size, shortest: Int, longest: Int) -> List<Text> {
  words = samples.random_words(edit rng, pick(edit rng, [6, 20, 100]))
  List.filled_by(count, _ => {
    size = rng.between(shortest, longest)
    var phrase = ""
    while phrase.size < size { phrase.add(pick(edit rng, words)) }
    copy phrase.first_bytes(longest)
  })
}

// A line has the number of each phrase after an @, and a % in each label of its own.
fn source_of(lines: [Text], phrases: [Text]) -> Text {
  var source = "number 7\n"
  for at, line in lines {
    for word in line.replace("%", "{at}").words() {
      number = word.strip_prefix("@")?.to_int()
      source.add(if number is some(phrase) { "text \"{phrases[phrase]}\" " } else { "{word} " })
    }
  }

  source + "halt"
}

fn check(lines: [Text], spanish: [Text]) {
  by_hand = samples.load(source_of(lines, spanish)).program
  translations = fragments.with_messages(by_hand.code, flow.trace(by_hand.code))
    .map(message => Text.from_latin1(template.write(message.template(by_hand))))
  english = List.filled_by(spanish.size, at => "Phrase {at}. ")
  translated =
    samples.translated_with(source_of(lines, english), translations.map(each => each[..]))

  answers = List.filled(lines.size, "Ana"[..])
  expect samples.play(translated, answers) == samples.play(by_hand, answers)
  expect translated.size() * 100 <= by_hand.size() * 105
}

test "messages of long sentences, each shown in many places" {
  set_time_limit(120s)
  for seed in 0..300 {
    var rng = random.new(u64(seed))
    (shortest, longest) = pick(edit rng, [(120, 140), (2, 255), (100, 255), (60, 200)])
    count = pick(edit rng, [3, 4, 8, 20])
    stock = random_stock(edit rng, count, shortest, longest)
    messages = List.filled_by(pick(edit rng, [2, 3, 6, 20]), _ => {
      rest = List.filled_by(rng.between(1, 3), _ => "@{rng.below(count)} join")
      "@{rng.below(count)} {rest.join(" ")} show"
    })

    check(List.filled_by(rng.between(50, 150), _ => pick(edit rng, messages)), stock)
  }
}

test "a long sentence that's said three times over" {
  var rng = random.new(1)
  stock = random_stock(edit rng, 1, 160, 160)
  check(List.filled(50, "@0 @0 join @0 join show"), stock)
}
