import random

fn spelled(pool: Pool, spans: [Span]) -> List<u8> {
  spans.flat_map(span => copy pool.bytes[span.offset..span.offset + span.size])
}

// The text and the spans' code, after spelling each of these for one place.
fn cost(strings: [Str]) -> (Text, Int) {
  var pool = Pool(), span_count = 0
  for words in strings { span_count += pool.spell(words, 1).size }
  (Text.from_latin1(pool.bytes), span_count)
}

test "a string that's inside another takes no more room" {
  expect cost(["No puedes ir.", "ir", "No puedes ir.", "."]) == ("No puedes ir.", 4)
}

test "a repeated phrase is shared only where that saves more than the code costs" {
  expect cost(["12345a", "12345b"]) == ("12345a12345b", 2)
  expect cost(["123456a", "123456b"]) == ("123456ab", 3)
  expect cost(["0123456789", "(0123456789)"]) == ("0123456789(0123456789)", 2)
  expect cost(["0123456789A", "(0123456789A)"]) == ("0123456789A()", 4)
}

test "a string that many places show isn't split to save a little" {
  var pool = Pool()
  _ = pool.spell("123456789a", 1)
  expect pool.spell("123456789b", 2).size == 1
}

test "a run repeats a part of itself that's long enough to pay" {
  expect cost(["=".repeat(80)]) == ("=".repeat(16), 5)
  expect cost(["-=".repeat(12_750)]).1 <= 101
}

test "a string may go on from the end of the text" {
  var pool = Pool()
  _ = pool.spell("la llave", 9)
  expect pool.spell("llave vieja", 9, may_overlap: true) == [Span { offset: 3, size: 11 }]
  expect pool.bytes == "la llave vieja".bytes
}

test "a long string takes several spans" {
  var rng = random.new(1), pool = Pool()
  words = List.filled_by(600, _ => u8(rng.below(256)))
  spans = pool.spell(words, 1)
  expect spans.map(span => span.size) == [255, 255, 90] and spelled(pool, spans) == words
}

test "text that's carried over loses its gaps and its copies, and keeps its overlaps" {
  var pool = Pool()
  (lamp, ample, again) =
    (Span { offset: 2, size: 4 }, Span { offset: 3, size: 5 }, Span { offset: 10, size: 4 })

  moved = pool.carry_over("..lample..lamp", [again, ample, lamp])
  expect pool.bytes == "lample".bytes
  expect moved.get(ample) == Span { offset: 1, size: 5 } and moved.get(again) == moved.get(lamp)
}

test "spans that are carried over have their original bytes, in no more room" (
  drawn: List<(u8, u8)>,
  seed: u8,
) {
  var rng = random.new(seed), pool = Pool()
  original = List.filled_by(50, _ => u8(rng.below(2)))
  spans = drawn.map(((offset, size)) => Span { offset: offset % 40, size: size % 11 })
  moved = pool.carry_over(original, spans)
  for span in spans {
    expect moved.get(span) is some(now)
      and spelled(pool, [now]) == original[span.offset..span.offset + span.size]
  }

  expect pool.bytes.size <= original.size
}

test "spans that overlap in a long run are carried over with their bytes" (seed: u64) {
  var rng = random.new(seed), pool = Pool()
  original = List.filled_by(2000, _ => u8(rng.below(256)))
  spans = List.filled_by(40, _ => Span { offset: rng.below(1700), size: u8(rng.below(256)) })
  moved = pool.carry_over(original, spans)
  for span in spans {
    expect moved.get(span) is some(now)
      and spelled(pool, [now]) == original[span.offset..span.offset + span.size]
  }

  expect pool.bytes.size <= original.size
}

table Phrase | text: Str {
  short      | "no "
  other      | "ya "
  long       | "pesa demasiado para ti "
}

test "sharing never takes more room than writing each string out" (strings: List<List<Phrase>>) {
  var pool = Pool()
  for phrases in strings {
    words = phrases.first_items(11).map(phrase => phrase.text).join("")
    before = pool.bytes.size
    spans = pool.spell(words, 1)
    expect spelled(pool, spans) == words.bytes
    expect pool.bytes.size - before + 5 * spans.size <= words.size + 5
  }
}
