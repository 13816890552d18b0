// The terms and lemmas behind the claims on what shared scraps take from their gaps.
part of shared_scraps

spec fn is_scrap_at(part: Part, index: Size) -> Bool {
  part is :shared_scrap(own, _) and own == index
}

spec fn has_scrap(scraps: [Part], index: Size) -> Bool {
  any part in scraps { is_scrap_at(part, index) }
}

pub spec fn Gap.has(self, index: Size) -> Bool { has_scrap(@scraps, index) }

spec fn is_listed(gaps_with: Map<Size, List<Size>>, index: Size, at: Int) -> Bool {
  gaps_with.get(index) is some(places) and any place in places { place == at }
}

spec fn lists_gaps(gaps_with: Map<Size, List<Size>>, gaps: [Gap]) -> Bool {
  every index: Size {
    (gaps_with.has(index) == any gap in gaps { gap.has(index) }) and every at in 0..gaps.size {
      if gaps[at].has(index) { is_listed(gaps_with, index, at) }
    }
  }
}

// The same, partway through the next gap.
spec fn lists_gaps_until(gaps_with: Map<Size, List<Size>>, gaps: [Gap], scraps: [Part]) -> Bool {
  every index: Size {
    (gaps_with.has(index) == (has_scrap(scraps, index) or any gap in gaps { gap.has(index) }))
      and (not has_scrap(scraps, index) or is_listed(gaps_with, index, gaps.size))
      and every at in 0..gaps.size {
        if gaps[at].has(index) { is_listed(gaps_with, index, at) }
      }
  }
}

spec fn side_in(part: Part, shares: Map<Size, Share>) -> Side {
  if part is :shared_scrap(index, _) and shares.get(index) is some(share) {
    share.side
  } else {
    :middle
  }
}

spec fn taken_at(part: Part, side: Side, shares: Map<Size, Share>) -> [u8] {
  if side_in(part, shares) == side { words_for(part, shares) } else { [] }
}

spec fn taken_by(scraps: [Part], side: Side, shares: Map<Size, Share>) -> [u8] {
  scraps.flat_map(part => taken_at(part, side, shares))
}

// Whether the scraps that open come first and those that close come last, and the rest take
// nothing.
spec fn are_in_order(scraps: [Part], shares: Map<Size, Share>) -> Bool {
  (every part in scraps { taken_at(part, :middle, shares).is_empty() })
    and every later in 0..scraps.size {
      every earlier in 0..later {
        (side_in(scraps[later], shares) != :opening or side_in(scraps[earlier], shares) == :opening)
          and (side_in(scraps[earlier], shares) != :closing
            or side_in(scraps[later], shares) == :closing)
      }
    }
}

spec fn is_next_at(
  at: Int,
  scraps: [Part],
  index: Size,
  side: Side,
  shares: Map<Size, Share>,
) -> Bool {
  0 <= at < scraps.size
    and side_in(scraps[at], shares) == :middle
    and every other in 0..scraps.size {
      is_outer = if side == :opening { other < at } else { other > at }
      is_scrap_at(scraps[other], index) == (other == at)
        and (not is_outer or side_in(scraps[other], shares) == side)
    }
}

// Whether the words that no shared scrap has taken have these at this side.
spec fn Gap.has_left(self, words: [u8], side: Side, shares: Map<Size, Share>) -> Bool {
  start = taken_by(@scraps, :opening, shares).size
  end = @words.size - taken_by(@scraps, :closing, shares).size
  start + words.size <= end
    and words
      == if side == :opening {
        @words[start..start + words.size]
      } else {
        @words[end - words.size..end]
      }
}

proof fn none_take(scraps: [Part], side: Side, shares: Map<Size, Share>) {
  require every part in scraps { side_in(part, shares) != side }
  claim taken_by(scraps, side, shares).is_empty()
}

proof fn nothing_is_taken_yet(gap: Gap, shares: Map<Size, Share>) {
  require every _, share in shares { share.side == :middle and share.words.is_empty() }
  claim gap.can_give(shares)
}

proof fn same_shares_take_the_same(
  scraps: [Part],
  before: Map<Size, Share>,
  after: Map<Size, Share>,
) {
  require every part in scraps {
    if part is :shared_scrap(index, _) { after.get(index) == before.get(index) }
  }

  claim taken_by(scraps, :opening, after) == taken_by(scraps, :opening, before)
  claim taken_by(scraps, :closing, after) == taken_by(scraps, :closing, before)
  claim are_in_order(scraps, after) == are_in_order(scraps, before)
}

proof fn taken_around(scraps: [Part], at: Int, side: Side, shares: Map<Size, Share>) {
  require 0 <= at < scraps.size
  claim taken_by(scraps, side, shares)
    == taken_by(scraps[..at], side, shares)
      + taken_at(scraps[at], side, shares)
      + taken_by(scraps[at + 1..], side, shares)
}

proof fn next_may_take(
  gap: Gap,
  index: Size,
  share: Share,
  before: Map<Size, Share>,
  after: Map<Size, Share>,
) {
  require gap.can_give(before), share.side != :middle, gap.has_left(share.words, share.side, before)
  require any at in 0..gap.scraps.size { is_next_at(at, gap.scraps, index, share.side, before) }
  require after.get(index) == share,
    every other: Size { other == index or after.get(other) == before.get(other) }
  claim gap.can_give(after)

  scraps = gap.scraps
  at = scraps.find_where(part => is_scrap_at(part, index)) else return
  prove are_in_order(scraps, after)
  same_shares_take_the_same(scraps[..at], before, after)
  same_shares_take_the_same(scraps[at + 1..], before, after)
  none_take(scraps[..at], :closing, before)
  none_take(scraps[at + 1..], :opening, before)
  taken_around(scraps, at, :opening, before)
  taken_around(scraps, at, :opening, after)
  taken_around(scraps, at, :closing, after)
}

proof fn one_side_takes_all(scraps: [Part], side: Side, shares: Map<Size, Share>) {
  require every part in scraps { taken_at(part, side, shares) == words_for(part, shares) }
  claim taken_by(scraps, side, shares) == words_of(scraps, shares)
}

proof fn sides_part_at(scraps: [Part], at: Size, shares: Map<Size, Share>) {
  require are_in_order(scraps, shares), at <= scraps.size
  require every part in scraps[..at] { side_in(part, shares) != :closing }
  require every part in scraps[at..] { side_in(part, shares) != :opening }
  claim taken_by(scraps, :opening, shares) == words_of(scraps[..at], shares)
  claim taken_by(scraps, :closing, shares) == words_of(scraps[at..], shares)

  none_take(scraps[..at], :closing, shares)
  none_take(scraps[at..], :opening, shares)
  one_side_takes_all(scraps[..at], :opening, shares)
  one_side_takes_all(scraps[at..], :closing, shares)
}
