// Cuts a catalog's words into the phrases that they seem to be made of. It's only an estimate of
// what's worth storing, so a poor cut can cost memory, but can't change what a message shows.
import ./instruction { max_address }
import ./pool { bytes_per_split, max_span_size }
import ./repeats { Repeat }

// Each further round gains less than a thousandth.
const round_count = 2

// No machine has the room to push more, since each span takes a four-byte instruction.
const max_total_size = max_address / 4 * max_span_size

// The start of the cheapest way found to spell the rest of a string. It has no repeat if it's
// stored for this string alone.
type Cut { cost: F64, end: Size, repeat: Size? = none }

// Takes strings, and returns phrases, each with the number of places in the code that push it.
//
// A repeat is stored once, so each string that uses it is charged a share of its bytes. At first
// it's shared among all the places that have it, and then among those that the last round chose.
pub fn cut(use_counts: Map<List<u8>, Int>) -> Map<List<u8>, Int> {
  strings = use_counts.keys()
  if strings.sum(words => words.size) > max_total_size { return use_counts }

  var found = repeats.find(strings), phrases = Map<List<u8>, Int>()
  for _ in 0..round_count {
    var chosen = List.filled(found.all.size, Size(0)), start: Size = 0
    phrases.clear()
    for words, use_count in use_counts {
      cuts = cheapest_cuts(found.longest_at[start..start + words.size], found.all, use_count)
      var at: Size = 0
      while at < words.size {
        phrases.get_or_insert(words[at..cuts[at].end], 0) += use_count
        if cuts[at].repeat is some(repeat) { chosen[repeat] += 1 }
        at = cuts[at].end
      }

      start += words.size
    }

    for repeat, count in chosen { found.all[repeat].count = count }
  }

  phrases
}

// Returns a Cut for each position in a string, which has these longest repeats.
fn cheapest_cuts(longest_at: [Size], all: [Repeat], use_count: Int) -> List<Cut> {
  size = longest_at.size
  split_cost = F64(bytes_per_split * use_count)
  var cuts = List.filled(size + 1, Cut { cost: 0.0, end: size })
  var unshared = Cut { cost: split_cost, end: size }
  for at in reverse 0..size {
    cost_if_split = cuts[at + 1].cost + split_cost
    if cost_if_split <= unshared.cost { unshared = Cut { cost: cost_if_split, end: at + 1 } }
    unshared.cost += 1.0
    cuts[at] = unshared

    var next = longest_at[at]
    while next != repeats.empty {
      repeat = all[next]
      if repeat.count > 1 {
        end = at + repeat.size
        cost = split_cost + F64(repeat.size) / F64(repeat.count) + cuts[end].cost
        if cost < cuts[at].cost { cuts[at] = Cut { cost, end, repeat: next } }
      }

      next = repeat.shorter
    }
  }

  cuts
}
