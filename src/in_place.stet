// Puts translated words where the original's scraps were, as they would be by hand.
//
// A whole rewrite leaves a message's blanks waiting, and rolls each into place at the end. If they
// stay in their order, the original's own joins can do that work, whatever code lies between them.
// So this divides the translation into steps: one for each scrap that gets words, one for each join
// that still has two values to join, and a last one for any words that are left.
part segments, proofs/in_place

import ./catalog { Translated }
import ./flow { Flow, Value }
import ./instruction { Instruction }
import ./meaning { Mark, characters }
import ./messages { Message, Part }
import ./shared_scraps { Gap, Share }
import ./sharing/old_text { OldText }
import ./sharing/phrases
import ./sharing/sharing { Strings }
import ./steps { Step, Steps }
import ./template { Piece, Translation }

pub data Divided {
  steps: Steps,
  strings: Strings,
  // Whether shared scraps may have taken words, which splits the translators' strings.
  has_shared_scraps: Bool,
}

// This is none if no translation can be divided. Those that can't have one step each.
pub fn divide(
  translated: [Translated],
  code: [Instruction],
  traced: Flow,
  old_words: OldText,
) -> Divided? {
  proved require traced.knows_what_is_shared(code), old_words.is_for(translated, code, traced)
  proved require every each in translated { each.message.is_traced_in(code, traced) }

  // The steps add up to each translation, with its own value in each blank.
  claim if result is some(divided) {
    divided.steps.are_for(translated, code, traced) and divided.steps.are_complete()
  }

  if translated.sum(each => template.size_of_words(each.translation.pieces))
      > phrases.max_total_size {
    return none
  }

  gaps_of_each = translated.map(each => gaps_of(each, old_words.spent))
  if gaps_of_each.all(gaps => gaps.is_empty()) { return none }
  shares = shared_scraps.share_out(gaps_of_each.flat_map(gaps => copy gaps))

  var planned = Steps(translated, code, traced)
  prove every index, _ in shares { is_spent_scrap(index, planned) } by {
    prove any gaps in gaps_of_each {
      any gap in gaps { gap.has(index) }
    }

    scrap_is_spent(index, planned, old_words)
  }

  add_shares(shares, edit planned)
  for at, each in translated {
    invariant planned.are_for(translated, code, traced) and has_shares(planned, shares)

    // Later steps never disturb a translation that has all of its own.
    invariant every done in translated[..at] { planned.carry_out(done) }

    spec before = planned
    if gaps_of_each[at].is_empty() {
      planned.add_whole(each)
    } else {
      add_in_place(each, gaps_of_each[at], shares, edit planned)
    }

    proof steps.translations_stay(before, planned)
    proof shares_stay(shares, before, planned)
  }

  strings = strings_of(planned, shares.keys())
  Divided { steps: planned, strings, has_shared_scraps: not shares.is_empty() }
}

// The order decides how text is shared. The last steps come first, then the shared scraps, and then
// each message's own scraps and joins.
fn strings_of(planned: Steps, shared: [Size]) -> Strings {
  var order = planned.translated.map(each => each.message.index) + shared
  for each in planned.translated { order.append(each.message.own_indexes()) }

  var strings = Map<List<u8>, Int>()
  for index in order {
    if planned.by_index.get(index) is some(step) {
      sharing.count_strings(edit strings, step.wording)
    }
  }

  strings
}

// Returns what lies before, between and after the blanks, or nothing if it can't be divided.
fn gaps_of(translated: Translated, spent: Set<Value>) -> List<Gap> {
  claim result.is_empty() or are_gaps_of(result, translated)
  claim every gap in result { has_only_spent(gap.scraps, spent) }
  claim every gap in result {
    every part in gap.scraps { translated.message.parts.has(part) }
  }

  // Words alone take no rolls, and a scrap that other code needs can't be given new words.
  parts = translated.message.parts
  if parts.all(part => part is :scrap(_, _)) { return [] }
  if parts.any(part => part is :shared_scrap(index, _) and not spent.has(:made(index))) {
    return []
  }

  var gaps = List<Gap>(), words = List<u8>(), rest = parts[..]
  spec blanks = meaning.blanks_among(parts)
  for done, piece in translated.translation.pieces {
    invariant parts_of_gaps(gaps) + rest == parts and have_only_scraps(gaps)
    invariant gaps.size <= blanks.size and meaning.blanks_among(rest) == blanks[gaps.size..]
    invariant marks_of_gaps(gaps) + characters(words)
      == meaning.filled_in(translated.translation.pieces[..done], blanks)
    invariant every earlier in translated.translation.pieces[..done] {
      if earlier is :blank(number) { number <= gaps.size }
    }

    match piece {
      :words(more) => words.extend(more)
      :blank(number) => {
        if number != gaps.size + 1 { return [] }
        at = rest.find_where(part => part is :blank(_)) else panic("the message has each blank")
        proof first_blank_is_next(rest, at)
        gaps.push(Gap {
          words: replace(edit words, []),
          scraps: rest[..at],
          blank: rest[at].value(),
        })

        rest = rest[at + 1..]
      }
    }
  }

  proof no_blank_is_left(translated, gaps.size, rest)
  prove marks_of_gaps(gaps) + characters(words) == meaning.marks_of_translation(translated)
  gaps.push(Gap { words, scraps: rest })
  prove parts_of_gaps(gaps) == parts
  prove marks_of_gaps(gaps) == meaning.marks_of_translation(translated)
  gaps
}

// Makes each shared scrap a step that pushes its share of the words.
fn add_shares(shares: Map<Size, Share>, edit planned: Steps) {
  proved require every index, _ in shares { is_spent_scrap(index, planned) }
  claim planned.go_on_from(old planned) and has_shares(planned, shares)

  for index, share in shares {
    invariant planned.go_on_from(old planned)
    invariant every done, given in shares {
      _rest.has(done)
        or (planned.by_index.has(done)
          and planned.contents.of(:made(done)) == characters(given.words))
    }

    proof words_are_themselves(share.words, planned)
    planned.add_inner(index, step_for(words_if_any(share.words)))
  }
}

// Each part starts as a segment of its own, and the joins put those together from the inside out.
fn add_in_place(each: Translated, gaps: [Gap], shares: Map<Size, Share>, edit planned: Steps) {
  proved require planned.translated.has(each), are_gaps_of(gaps, each)
  proved require are_shared_out(gaps, shares), has_shares(planned, shares)
  claim planned.go_on_from(old planned) and planned.carry_out(each)

  var row = Row {}
  prove can_place(each.message.parts, shares, planned)
  for at, gap in gaps {
    invariant planned.go_on_from(old planned) and row.is_right(planned)
    invariant originals(row.segments) == parts_of_gaps(gaps[..at]).map(part => part.value())
    invariant row.marks(planned) == marks_of_gaps(gaps[..at])

    prove every part in parts_of_gap(gap) { each.message.parts.has(part) }
    proof shares_stay(shares, old planned, planned)
    row.add_gap(gap, shares, edit planned)
  }

  closing = words_if_any(row.loose)
  spec loose = row.loose
  proof row_is_whole(row, gaps, each, planned)
  operands = place_joins(each.message, row.segments, closing.size, edit planned)
  proof segments_are_last_step(operands, loose, closing, planned)
  last = step_for(tokens_of(operands) + closing)
  spec (marks, before) = (meaning.marks_of_step(last), planned)
  prove planned.contents.spell_out(marks) == meaning.marks_of_translation(each)
  prove every value: Value {
    if each.message.owns(value) { planned.have_changed(value) }
  }

  planned.add_last(each.message.index, last)
  proof steps.final_marks_stay(marks, before, planned)
}
