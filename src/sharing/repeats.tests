import random

// The size and the count of each repeat that starts at this position, longest first.
fn Repeats.chain(self, position: Size) -> List<(Size, Size)> {
  var chain = List<(Size, Size)>(), next = @longest_at[position]
  while next != empty {
    chain.push((@all[next].size, @all[next].count))
    next = @all[next].shorter
  }

  chain
}

fn plain_chain(suffix: [u8], suffixes: [List<u8>]) -> List<(Size, Size)> {
  var chain = List<(Size, Size)>(), longer_count = 1
  for size in reverse 1..suffix.size + 1 {
    count = suffixes.count(other => other.starts_with(suffix[..size]))
    if count > longer_count { chain.push((size, count)) }
    longer_count = count
  }

  chain
}

test "it agrees with a plain count" (seed: u64) {
  // With so few letters, most substrings repeat.
  var rng = random.new(seed)
  strings = List.filled_by(rng.below(6), _ => List.filled_by(rng.below(20), _ => u8(rng.below(3))))
  suffixes = strings.flat_map(words => List.filled_by(words.size, at => copy words[at..]))
  found = find(strings)
  for position, suffix in suffixes {
    expect found.chain(position) == plain_chain(suffix, suffixes)
  }
}

test "no repeat is longer than a span" {
  expect find([List.filled(300, u8('='))]).chain(0)[..2] == [(255, 46), (254, 47)]
}
