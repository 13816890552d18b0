// Chooses new words for the scraps that several messages share, such as "You open " before a
// branch. A scrap that starts each of its gaps takes words that they all start with, and likewise
// one that ends them. A poor choice can cost memory, but can't change what a message shows.
import ./messages { Part }
import ./phrases
import ./pool { bytes_per_split, max_span_size }

// The scraps between two of a message's blanks, or at one end, and the words that they come to.
pub data Gap {
  words: List<u8> = [],
  scraps: List<Part> = [],
  openings: Settled = Settled {},
  closings: Settled = Settled {},
}

// How many shared scraps at one side of a gap have been given words, and the size of those.
pub data Settled { count: Size = 0, size: Size = 0 }

type Side = opening | closing

// The words that no shared scrap has taken.
pub fn Gap.rest(self) -> [u8] { @words[@openings.size..@words.size - @closings.size] }

fn Gap.outermost_words(self, size: Size, side: Side) -> [u8] {
  if side == :opening { @rest().first_items(size) } else { @rest().last_items(size) }
}

// Whether the scrap at this index is the next at this side, and comes nowhere else in the gap.
fn Gap.is_next(self, index: Size, side: Side) -> Bool {
  left = @scraps[@openings.count..@scraps.size - @closings.count]
  next = if side == :opening { left.first() } else { left.last() }
  next is some(:shared_scrap(at, _)) and at == index and left.count(part => part == next) == 1
}

// Returns the words of each shared scrap by its index, and takes them from its gaps. One that's in
// the middle of a gap gets none.
pub fn choose(edit gaps: [Gap]) -> Map<Size, List<u8>> {
  var gaps_with = Map<Size, List<Size>>(), use_counts = Map<List<u8>, Int>()
  for at, gap in gaps {
    if gap.scraps.any(part => part is :shared_scrap(_, _)) { use_counts.increment(gap.words) }
    for part in gap.scraps {
      if part is :shared_scrap(index, _) { gaps_with.get_or_insert(index, []).push(at) }
    }
  }

  costs = phrases.costs_of_cuts(use_counts)
  var chosen = Map.of(gaps_with.keys(), index => (index, List<u8>()))
  for side in Side.all {
    for index, places in gaps_with {
      if not places.all(at => gaps[at].is_next(index, side)) { continue }
      size = cheapest_size(gaps, places, side, costs)
      chosen[index] = gaps[places[0]].outermost_words(size, side)
      for at in places {
        edit settled = if side == :opening { gaps[at].openings } else { gaps[at].closings }
        settled = Settled { count: settled.count + 1, size: settled.size + size }
      }
    }
  }

  chosen
}

// Returns how many bytes a scrap should take from these gaps. It's not always all that they have in
// common, since "Abres la " and "puerta" may both have to be stored beside "Abres " and "la
// puerta".
fn cheapest_size(gaps: [Gap], places: [Size], side: Side, costs: Map<List<u8>, List<F64>>) -> Size {
  common = gaps[places[0]].outermost_words(max_span_size, side)
  var totals = List.filled(common.size + 1, 0.0)
  for at in places {
    gap = gaps[at]
    own = gap.outermost_words(max_span_size, side)
    in_common = if side == :opening { own.common_prefix(common) } else { own.common_suffix(common) }
    totals.truncate(in_common.size + 1)

    cost_at = costs.get(gap.words) else panic("all these gaps have costs")
    for size in 0..totals.size {
      cut = if side == :opening {
        gap.openings.size + size
      } else {
        gap.words.size - gap.closings.size - size
      }

      // The scrap is pushed and joined whatever its words are, so they need no split of their own.
      totals[size] += cost_at[cut] - if size > 0 { F64(bytes_per_split) } else { 0.0 }
    }
  }

  totals.find_min_by(total => total) else panic("it can always take none")
}
