// Chooses new words for the scraps that several messages share, such as "You open " before a
// branch. A scrap that opens each of its gaps takes words that they all start with, and one that
// closes them takes words that they all end with. A poor choice can cost memory, but can't change
// what a message shows.
part proofs/shared_scraps

import ./flow { Value }
import ./messages { Part }
import ./sharing/phrases
import ./sharing/pool { bytes_per_split, max_span_size }

// The scraps between two of a message's blanks, or at one end, and the translator's words for them.
// `blank` is the one that follows it, if any does.
pub data Gap { words: List<u8>, scraps: [Part], blank: Value? = none }

// The words that a shared scrap takes from each of its gaps. One in the middle takes none.
pub data Share { side: Side = :middle, words: List<u8> = [] }

pub type Side = opening | middle | closing

// The words of a gap that no shared scrap has taken. They belong just before the scrap at `at`.
pub data Rest { at: Size, words: [u8] }

// They go to the gap's first scrap of its own, or if it has none, after those that open it.
pub fn Gap.rest(self, shares: Map<Size, Share>) -> Rest {
  proved require @can_give(shares)
  claim result.at <= @scraps.size
  claim @words
    == words_of(@scraps[..result.at], shares)
      + result.words
      + words_of(@scraps[result.at..], shares)

  at = @scraps.find_where(part => part is :scrap(_, _))
    else @scraps.find_where(part => side_of(part, shares) != :opening)
    else @scraps.size
  (start, end) = @untaken(shares)
  proof sides_part_at(@scraps, at, shares)
  Rest { at, words: @words[start..end] }
}

// The new words of the shared scraps among these, in order.
pub spec fn words_of(scraps: [Part], shares: Map<Size, Share>) -> [u8] {
  scraps.flat_map(part => words_for(part, shares))
}

pub spec fn words_for(part: Part, shares: Map<Size, Share>) -> [u8] {
  if part is :shared_scrap(index, _) and shares.get(index) is some(share) {
    share.words
  } else {
    []
  }
}

// Whether its scraps' sides come in order, and each side has the words that they take from it.
pub spec fn Gap.can_give(self, shares: Map<Size, Share>) -> Bool {
  (opening, closing) = (taken_by(@scraps, :opening, shares), taken_by(@scraps, :closing, shares))
  are_in_order(@scraps, shares)
    and opening.size + closing.size <= @words.size
    and @words[..opening.size] == opening
    and @words[@words.size - closing.size..] == closing
}

// Returns the share of each shared scrap by its index, in the order that the gaps first have them.
pub fn share_out(gaps: [Gap]) -> Map<Size, Share> {
  claim every gap in gaps { gap.can_give(result) }
  claim every index, _ in result {
    any gap in gaps { gap.has(index) }
  }

  claim every gap in gaps {
    every part in gap.scraps {
      if part is :shared_scrap(index, _) { result.has(index) }
    }
  }

  var use_counts = Map<List<u8>, Int>()
  for gap in gaps {
    if gap.scraps.any(part => part is :shared_scrap(_, _)) { use_counts.increment(gap.words) }
  }

  costs = phrases.costs_of_cuts(use_counts)
  gaps_with = gaps_by_scrap(gaps)
  var shares = Map.of(gaps_with.keys(), index => (index, Share {}))
  prove every gap in gaps { gap.can_give(shares) } by { nothing_is_taken_yet(gap, shares) }
  for side in [Side.opening, :closing] {
    invariant every gap in gaps { gap.can_give(shares) }
    invariant every index: Size { shares.has(index) == gaps_with.has(index) }

    for index, places in gaps_with {
      invariant every gap in gaps { gap.can_give(shares) }
      invariant every other: Size { shares.has(other) == gaps_with.has(other) }

      if not places.all(at => gaps[at].has_next(index, side, shares)) { continue }
      share = Share { side, words: cheapest_words(gaps, places, side, shares, costs) }
      spec (before, chosen) = (shares, share)
      shares[index] = share
      prove every at, gap in gaps { gap.can_give(shares) } by {
        if gap.has(index) {
          prove places.has(at)
          next_may_take(gap, index, chosen, before, shares)
        } else {
          same_shares_take_the_same(gap.scraps, before, shares)
        }
      }
    }
  }

  shares
}

// Returns the positions of the gaps that have each shared scrap, by its index.
fn gaps_by_scrap(gaps: [Gap]) -> Map<Size, List<Size>> {
  claim lists_gaps(result, gaps)

  var gaps_with = Map<Size, List<Size>>()
  for at, gap in gaps {
    for done, part in gap.scraps {
      invariant lists_gaps_until(gaps_with, gaps[..at], gap.scraps[..done])

      if part is :shared_scrap(index, _) { gaps_with.get_or_insert(index, []).push(at) }
    }
  }

  gaps_with
}

fn side_of(part: Part, shares: Map<Size, Share>) -> Side {
  claim result == side_in(part, shares)

  if part is :shared_scrap(index, _) and shares.get(index) is some(share) {
    share.side
  } else {
    :middle
  }
}

// Returns where the words that no shared scrap has taken start and end.
fn Gap.untaken(self, shares: Map<Size, Share>) -> (Size, Size) {
  claim result.0 == taken_by(@scraps, :opening, shares).size
  claim result.1 == @words.size - taken_by(@scraps, :closing, shares).size

  var start: Size = 0, end: Size = @words.size
  for part in @scraps {
    if part is :shared_scrap(index, _) and shares.get(index) is some(share) {
      if share.side == :opening { start += share.words.size }
      if share.side == :closing { end -= share.words.size }
    }
  }

  (start, end)
}

// Whether the scrap at this index is the next at this side, and comes nowhere else in the gap.
fn Gap.has_next(self, index: Size, side: Side, shares: Map<Size, Share>) -> Bool {
  claim if result {
    any at in 0..@scraps.size { is_next_at(at, @scraps, index, side, shares) }
  }

  at = @scraps.find_where(part => part is :shared_scrap(own, _) and own == index) else return false
  outer = if side == :opening { @scraps[..at] } else { @scraps[at + 1..] }
  side_of(@scraps[at], shares) == :middle
    and outer.all(part => side_of(part, shares) == side)
    and not @scraps[at + 1..].any(part => part is :shared_scrap(own, _) and own == index)
}

// Returns the words that a scrap should take from this side of these gaps. They're not always all
// that the gaps have in common, since "Abres la " and "puerta" may both have to be stored beside
// "Abres " and "la puerta".
fn cheapest_words(
  gaps: [Gap],
  places: [Size],
  side: Side,
  shares: Map<Size, Share>,
  costs: Map<List<u8>, List<F64>>,
) -> [u8] {
  claim every at in places { gaps[at].has_left(result, side, shares) }

  var common = gaps[places[0]].outermost_words(side, shares)
  var totals = List.filled(common.size + 1, 0.0)
  for done, at in places {
    invariant every earlier in places[..done] { gaps[earlier].has_left(common, side, shares) }

    gap = gaps[at]
    own = gap.outermost_words(side, shares)
    common = if side == :opening { common.common_prefix(own) } else { common.common_suffix(own) }
    totals.truncate(common.size + 1)

    (start, end) = gap.untaken(shares)
    cost_at = costs.get(gap.words) else panic("all these gaps have costs")
    for size in 0..totals.size {
      cut = if side == :opening { start + size } else { end - size }

      // The scrap is pushed and joined whatever its words are, so they need no split of their own.
      totals[size] += cost_at[cut] - if size > 0 { F64(bytes_per_split) } else { 0.0 }
    }
  }

  best = totals.find_min_by(total => total) else panic("it can always take none")
  outermost(common, best, side)
}

// Returns as many of the untaken words at this side as one scrap could push.
fn Gap.outermost_words(self, side: Side, shares: Map<Size, Share>) -> [u8] {
  claim @has_left(result, side, shares)

  (start, end) = @untaken(shares)
  outermost(@words[start..end], max_span_size, side)
}

fn outermost(words: [u8], size: Size, side: Side) -> [u8] {
  if side == :opening { words.first_items(size) } else { words.last_items(size) }
}
