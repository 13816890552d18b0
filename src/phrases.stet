// Cuts a catalog's words into the phrases that they seem to be made of. It's only an estimate of
// what's worth storing, so a poor cut can cost memory, but can't change what a message shows.
import ./instruction { max_address }
import ./pool { bytes_per_split, max_span_size }
import ./repeats

// A search settles near where it starts, and any one start sometimes misses, so there are several.
pub data Search {
  // Words that could end one phrase or start the next go to the first, or backward to the second.
  is_backward: Bool = false,
  // The first round takes a split to cost half as much, so that it doesn't settle on pairs.
  starts_finer: Bool = false,
}

// More rounds than this gain very little.
const round_count = 3

// No machine has the room to push more, since each span takes a four-byte instruction.
const max_total_size = max_address / 4 * max_span_size

// Takes strings, and returns phrases, each with the number of places in the code that push it.
pub fn cut(use_counts: Map<List<u8>, Int>, search: Search) -> Map<List<u8>, Int> {
  if use_counts.keys().sum(words => words.size) > max_total_size { return use_counts }
  if search.is_backward {
    mirrored(cut_forward(mirrored(use_counts), search.starts_finer))
  } else {
    cut_forward(use_counts, search.starts_finer)
  }
}

fn mirrored(use_counts: Map<List<u8>, Int>) -> Map<List<u8>, Int> {
  Map.of_pairs(use_counts.map((words, count) => (words.reversed(), count)))
}

// A repeat is stored once, so each string that uses it is charged a share of its bytes. At first
// it's shared among all the places that have it. Each round moves that number halfway to how many
// chose it.
fn cut_forward(use_counts: Map<List<u8>, Int>, starts_finer: Bool) -> Map<List<u8>, Int> {
  found = repeats.find(use_counts.keys())
  var sharers = found.all.map(repeat => F64(repeat.count)), phrases = Map<List<u8>, Int>()
  for round in 0..round_count {
    split_cost = F64(bytes_per_split) / if starts_finer and round == 0 { 2.0 } else { 1.0 }
    var chosen = List.filled(found.all.size, 0), start: Size = 0
    prices = List.filled_by(found.all.size, at => Price {
      size: u8(found.all[at].size),
      shorter: u32(found.all[at].shorter),
      share: F64(found.all[at].size) / sharers[at],
    })

    phrases.clear()
    for words, use_count in use_counts {
      longest_at = found.longest_at[start..start + words.size]
      cuts = cheapest_cuts(longest_at, prices, split_cost * F64(use_count))
      var at: Size = 0
      while at < words.size {
        phrases.get_or_insert(words[at..cuts[at].end], 0) += use_count
        if cuts[at].repeat is some(repeat) { chosen[repeat] += 1 }
        at = cuts[at].end
      }

      start += words.size
    }

    for repeat, count in chosen { sharers[repeat] = (sharers[repeat] + F64(count)) / 2.0 }
  }

  phrases
}

// A repeat, and the share of its bytes that each use is charged. It's small, since reading these is
// most of a search's work.
type Price { size: u8, shorter: u32, share: F64 }

// The start of the cheapest way found to spell the rest of a string. It has no repeat if it's
// stored for this string alone.
type Cut { cost: F64, end: Size, repeat: Size? = none }

// Returns a Cut for each position in a string, which has these longest repeats.
fn cheapest_cuts(longest_at: [Size], prices: [Price], split_cost: F64) -> List<Cut> {
  size = longest_at.size
  var cuts = List.filled(size + 1, Cut { cost: 0.0, end: size })
  var unshared = Cut { cost: split_cost, end: size }
  for at in reverse 0..size {
    cost_if_split = cuts[at + 1].cost + split_cost
    if cost_if_split <= unshared.cost { unshared = Cut { cost: cost_if_split, end: at + 1 } }
    unshared.cost += 1.0
    cuts[at] = unshared

    var repeat = longest_at[at]
    while repeat != repeats.empty {
      price = prices[repeat]
      end = at + price.size
      cost = split_cost + price.share + cuts[end].cost
      if cost < cuts[at].cost { cuts[at] = Cut { cost, end, repeat } }
      repeat = price.shorter
    }
  }

  cuts
}
