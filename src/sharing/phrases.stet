// Cuts a catalog's words into the phrases that they seem to be made of. It's only an estimate of
// what's worth storing, so a poor cut can cost memory, but can't change what a message shows.
import ../instruction { max_address }
import ./pool { bytes_per_split, max_span_size }
import ./repeats { Repeat, Repeats }

// A search settles near where it starts, and any one start sometimes misses, so there are several.
pub data Search {
  // Words that could end one phrase or start the next go to the first, or backward to the second.
  is_backward: Bool = false,
  // The first round takes a split to cost half as much, so that it doesn't settle on pairs.
  starts_finer: Bool = false,
  // No phrase is longer than a span, so a string that has to be split anyway is split at a repeat.
  fits_spans: Bool = false,
  // A phrase may overlap the one that's stored before it, as the halves of such a string can.
  may_overlap: Bool = false,
}

// More rounds than this gain very little.
const round_count = 3

// With `fits_spans`, a long string's splits are charged for no more places than this. If they cost
// more than a sentence, the search cuts it in the fewest spans, and never finds its sentences.
const max_places_of_long = 10

// No machine has the room to push more, since each span takes a four-byte instruction.
pub const max_total_size = max_address / 4 * max_span_size

// What a search found. Each phrase has the number of places in the code that push it.
pub data Phrases { search: Search, use_counts: Map<List<u8>, Int> }

// Takes strings with their use counts, and returns what each search makes of them. Finding the
// repeats is half the work, so the forward searches share that.
pub fn cut(use_counts: Map<List<u8>, Int>, searches: [Search]) -> List<Phrases> {
  if use_counts.keys().sum(words => words.size) > max_total_size {
    return searches.map(search => Phrases { search, use_counts })
  }

  forward =
    repeats.find(if searches.all(search => search.is_backward) { [] } else { use_counts.keys() })
  searches.map(search => {
    if not search.is_backward {
      return Phrases { search, use_counts: cut_forward(use_counts, forward, search) }
    }

    backward = mirrored(use_counts)
    Phrases {
      search,
      use_counts: mirrored(cut_forward(backward, repeats.find(backward.keys()), search)),
    }
  })
}

// Returns what each string would cost each place that pushes it, if it were cut at each position.
pub fn costs_of_cuts(use_counts: Map<List<u8>, Int>) -> Map<List<u8>, List<F64>> {
  (before, after) = (costs_of_ends(mirrored(use_counts)), costs_of_ends(use_counts))
  var costs = Map<List<u8>, List<F64>>()
  for at, words in use_counts.keys() {
    costs[words] =
      List.filled_by(words.size + 1, cut => before[at][words.size - cut] + after[at][cut])
  }

  costs
}

// Returns the cost of each string from each position on, in the order of the strings.
fn costs_of_ends(use_counts: Map<List<u8>, Int>) -> List<List<F64>> {
  found = repeats.find(use_counts.keys())
  var costs = List<List<F64>>()
  cut_each(
    use_counts,
    found,
    all_sharers(found),
    fits_spans: true,
    split_cost: (_, use_count) => F64(bytes_per_split * use_count),
    visit: (_, use_count, cuts) => costs.push(cuts.map(each => each.cost / F64(use_count))),
  )

  costs
}

fn mirrored(use_counts: Map<List<u8>, Int>) -> Map<List<u8>, Int> {
  Map.of_pairs(use_counts.map((words, count) => (words.reversed(), count)))
}

// A repeat is stored once, so each string that uses it is charged a share of its bytes. At first
// it's shared among all the places that have it. Each round moves that number halfway to how many
// chose it.
fn cut_forward(
  use_counts: Map<List<u8>, Int>,
  found: Repeats,
  search: Search,
) -> Map<List<u8>, Int> {
  var sharers = all_sharers(found), phrases = Map<List<u8>, Int>()
  for round in 0..round_count {
    per_place = F64(bytes_per_split) / if search.starts_finer and round == 0 { 2.0 } else { 1.0 }
    var chosen = List.filled(found.all.size, 0)
    phrases.clear()
    cut_each(
      use_counts,
      found,
      sharers,
      search.fits_spans,
      split_cost: (words, use_count) => per_place * F64(search.places_charged(words, use_count)),
      visit: (words, use_count, cuts) => {
        var at: Size = 0
        while at < words.size {
          phrases.get_or_insert(words[at..cuts[at].end], 0) += use_count
          if cuts[at].repeat is some(repeat) { chosen[repeat] += 1 }
          at = cuts[at].end
        }
      },
    )

    for repeat, count in chosen { sharers[repeat] = (sharers[repeat] + F64(count)) / 2.0 }
  }

  phrases
}

fn Search.places_charged(self, words: [u8], use_count: Int) -> Int {
  is_long = @fits_spans and words.size > max_span_size
  if is_long { min(use_count, max_places_of_long) } else { use_count }
}

// How many places share each repeat, if all that have it do.
fn all_sharers(found: Repeats) -> List<F64> { found.all.map(repeat => F64(repeat.count)) }

// Visits each string in turn, with its use count and its cheapest Cuts. `split_cost` says what one
// more span of a string costs, in all the places that push it.
fn cut_each(
  use_counts: Map<List<u8>, Int>,
  found: Repeats,
  sharers: [F64],
  fits_spans: Bool,
  split_cost: fn([u8], Int) -> F64,
  visit: fn([u8], Int, [Cut]),
) {
  prices = prices_of(found.all, sharers)
  var start: Size = 0
  for words, use_count in use_counts {
    longest_at = found.longest_at[start..start + words.size]
    cuts = cheapest_cuts(longest_at, prices, split_cost(words, use_count), fits_spans)
    visit(words, use_count, cuts)
    start += words.size
  }
}

// A repeat, and the share of its bytes that each use is charged. It's small, since reading these is
// most of a search's work.
type Price { size: u8, shorter: u32, share: F64 }

fn prices_of(found: [Repeat], sharers: [F64]) -> List<Price> {
  List.filled_by(found.size, at => Price {
    size: u8(found[at].size),
    shorter: u32(found[at].shorter),
    share: F64(found[at].size) / sharers[at],
  })
}

// The start of the cheapest way found to spell the rest of a string. It has no repeat if it's
// stored for this string alone.
type Cut { cost: F64, end: Size, repeat: Size? = none }

// Returns a Cut for each position in a string, which has these longest repeats. With `fits_spans`,
// no Cut is longer than a span.
fn cheapest_cuts(
  longest_at: [Size],
  prices: [Price],
  split_cost: F64,
  fits_spans: Bool,
) -> List<Cut> {
  size = longest_at.size
  var cuts = List.filled(size + 1, Cut { cost: 0.0, end: size })
  var unshared = Cut { cost: split_cost, end: size }
  for at in reverse 0..size {
    cost_if_split = cuts[at + 1].cost + split_cost
    if cost_if_split <= unshared.cost { unshared = Cut { cost: cost_if_split, end: at + 1 } }
    unshared.cost += 1.0
    if fits_spans and unshared.end - at > max_span_size {
      unshared = cheapest_span(at, cuts, split_cost)
    }

    cuts[at] = unshared

    var repeat = longest_at[at]
    while repeat != repeats.empty {
      price = prices[repeat]
      end = at + price.size
      cost = split_cost + price.share + cuts[end].cost
      if cost < cuts[at].cost { cuts[at] = Cut { cost, end, repeat } }
      repeat = price.shorter
    }
  }

  cuts
}

// Returns the cheapest Cut that stores one span for this string alone, given all the later Cuts.
fn cheapest_span(at: Size, cuts: [Cut], split_cost: F64) -> Cut {
  var best = Cut { cost: F64.infinity(), end: at }
  for size in 1..=max_span_size {
    cost = split_cost + F64(size) + cuts[at + size].cost
    if cost < best.cost { best = Cut { cost, end: at + size } }
  }

  best
}
