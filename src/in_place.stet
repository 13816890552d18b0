// Puts translated words where the original's scraps were, as they would be by hand.
//
// A whole rewrite leaves a message's blanks waiting, and rolls each into place at the end. If they
// stay in their order, the original's own joins can do that work, whatever code lies between them.
// So this divides the translation into steps: one for each scrap that gets words, one for each join
// that still has two values to join, and a last one for any words that are left.
part proofs/in_place

import ./catalog { Translated }
import ./flow { Flow, Value }
import ./instruction { Instruction }
import ./meaning { Mark, characters }
import ./messages { Message, Part }
import ./shared_scraps { Gap, Share }
import ./sharing/old_text { OldText }
import ./sharing/phrases
import ./sharing/sharing { Strings }
import ./steps { Step, Steps }
import ./template { Piece, Translation }

pub data Divided {
  steps: Steps,
  strings: Strings,
  // Whether shared scraps may have taken words, which splits the translators' strings.
  has_shared_scraps: Bool,
}

// This is none if no translation can be divided. Those that can't have one step each.
pub fn divide(
  translated: [Translated],
  code: [Instruction],
  traced: Flow,
  old_words: OldText,
) -> Divided? {
  proved require traced.knows_what_is_shared(code), old_words.is_for(translated, code, traced)
  proved require every each in translated { each.message.is_traced_in(code, traced) }

  // The steps add up to each translation, with its own value in each blank.
  claim if result is some(divided) {
    divided.steps.are_for(translated, code, traced) and divided.steps.are_complete()
  }

  if translated.sum(each => template.size_of_words(each.translation.pieces))
      > phrases.max_total_size {
    return none
  }

  gaps_of_each = translated.map(each => gaps_of(each, old_words.spent))
  if gaps_of_each.all(gaps => gaps.is_empty()) { return none }
  shares = shared_scraps.share_out(gaps_of_each.flat_map(gaps => copy gaps))

  var planned = Steps(translated, code, traced)
  prove every index, _ in shares {
    planned.may_be_inner(index) and code.get(index) is some(:text(_))
  } by {
    prove any gaps in gaps_of_each {
      any gap in gaps { gap.has(index) }
    }

    prove any each in translated {
      any part in each.message.parts {
        part is :shared_scrap(own, _) and own == index and old_words.spent.has(:made(index))
      }
    }
  }

  add_shares(shares, edit planned)
  for at, each in translated {
    invariant planned.are_for(translated, code, traced) and has_shares(planned, shares)
    invariant every done in translated[..at] { planned.carry_out(done) }

    spec before = planned
    if gaps_of_each[at].is_empty() {
      planned.add_whole(each)
    } else {
      add_in_place(each, gaps_of_each[at], shares, edit planned)
    }

    proof steps.translations_stay(before, planned)
    proof shares_stay(shares, before, planned)
  }

  strings = strings_of(planned, shares.keys())
  Divided { steps: planned, strings, has_shared_scraps: not shares.is_empty() }
}

// The order decides how text is shared. The last steps come first, then the shared scraps, and then
// each message's own scraps and joins.
fn strings_of(planned: Steps, shared: [Size]) -> Strings {
  var order = planned.translated.map(each => each.message.index) + shared
  for each in planned.translated { order.append(each.message.own_indexes()) }

  var strings = Map<List<u8>, Int>()
  for index in order {
    if planned.by_index.get(index) is some(step) {
      sharing.count_strings(edit strings, step.wording)
    }
  }

  strings
}

// Returns what lies before, between and after the blanks, or nothing if it can't be divided.
fn gaps_of(translated: Translated, spent: Set<Value>) -> List<Gap> {
  claim result.is_empty() or are_gaps_of(result, translated)
  claim every gap in result { has_only_spent(gap.scraps, spent) }
  claim every gap in result {
    every part in gap.scraps { translated.message.parts.has(part) }
  }

  // Words alone take no rolls, and a scrap that other code needs can't be given new words.
  parts = translated.message.parts
  if parts.all(part => part is :scrap(_, _)) { return [] }
  if parts.any(part => part is :shared_scrap(index, _) and not spent.has(:made(index))) {
    return []
  }

  var gaps = List<Gap>(), words = List<u8>(), rest = parts[..]
  spec blanks = meaning.blanks_among(parts)
  for done, piece in translated.translation.pieces {
    invariant parts_of_gaps(gaps) + rest == parts and have_only_scraps(gaps)
    invariant gaps.size <= blanks.size and meaning.blanks_among(rest) == blanks[gaps.size..]
    invariant marks_of_gaps(gaps) + characters(words)
      == meaning.filled_in(translated.translation.pieces[..done], blanks)
    invariant every earlier in translated.translation.pieces[..done] {
      if earlier is :blank(number) { number <= gaps.size }
    }

    match piece {
      :words(more) => words.extend(more)
      :blank(number) => {
        if number != gaps.size + 1 { return [] }
        at = rest.find_where(part => part is :blank(_)) else panic("the message has each blank")
        proof first_blank_is_next(rest, at)
        gaps.push(Gap {
          words: replace(edit words, []),
          scraps: rest[..at],
          blank: rest[at].value(),
        })

        rest = rest[at + 1..]
      }
    }
  }

  proof no_blank_is_left(translated, gaps.size, rest)
  prove marks_of_gaps(gaps) + characters(words) == meaning.marks_of_translation(translated)
  gaps.push(Gap { words, scraps: rest })
  prove parts_of_gaps(gaps) == parts
  prove marks_of_gaps(gaps) == meaning.marks_of_translation(translated)
  gaps
}

// A stretch of a translation is a list of these. Its values are on the stack, and its words are
// *loose*, as no step has pushed them yet.
type Token = words(List<u8>) | value(Value)

// The stretch of a translation that takes the place of one of the original's values.
type Stretch { of: Value, tokens: List<Token> }

fn words_if_any(words: [u8]) -> List<Token> {
  claim marks_of(result) == characters(words) and values_in(result).is_empty()

  if words.is_empty() { [] } else { [:words(words)] }
}

// Makes each shared scrap a step that pushes its share of the words.
fn add_shares(shares: Map<Size, Share>, edit planned: Steps) {
  proved require every index, _ in shares {
    planned.may_be_inner(index) and planned.code.get(index) is some(:text(_))
  }

  claim planned.go_on_from(old planned) and has_shares(planned, shares)

  for index, share in shares {
    invariant planned.go_on_from(old planned)
    invariant every done, given in shares {
      _rest.has(done)
        or (planned.by_index.has(done)
          and planned.contents.of(:made(done)) == characters(given.words))
    }

    proof words_are_themselves(share.words, planned)
    planned.add_inner(index, step_for(words_if_any(share.words)))
  }
}

// Each part starts as a stretch of its own, and the joins put those together from the inside out.
fn add_in_place(each: Translated, gaps: [Gap], shares: Map<Size, Share>, edit planned: Steps) {
  proved require planned.translated.has(each), are_gaps_of(gaps, each)
  proved require are_shared_out(gaps, shares), has_shares(planned, shares)
  claim planned.go_on_from(old planned) and planned.carry_out(each)

  var row = Row {}
  prove can_place(each.message.parts, shares, planned)
  for at, gap in gaps {
    invariant planned.go_on_from(old planned) and row.is_right(planned)
    invariant originals(row.stretches) == parts_of_gaps(gaps[..at]).map(part => part.value())
    invariant row.marks(planned) == marks_of_gaps(gaps[..at])

    prove every part in parts_of_gap(gap) { each.message.parts.has(part) }
    proof shares_stay(shares, old planned, planned)
    row.add_gap(gap, shares, edit planned)
  }

  closing = words_if_any(row.loose)
  spec (with_parts, loose) = (planned, row.loose)
  prove row.marks(planned) == meaning.marks_of_translation(each)
  prove originals(row.stretches) == each.message.parts.map(part => part.value())
  prove every part in each.message.parts { planned.is_settled(part.value()) }
  operands = place_joins(each.message, row.stretches, closing.size, edit planned)
  prove every value: Value {
    if each.message.owns(value) { planned.have_changed(value) }
  }

  proof stretches_stand_in(operands, planned)
  proof words_are_themselves(loose, planned)
  proof tokens_add_up(all_tokens(operands), closing, planned)
  last = step_for(tokens_of(operands) + closing)
  spec (with_joins, marks) = (planned, meaning.marks_of_step(last))
  prove planned.contents.spell_out(marks) == meaning.marks_of_translation(each)
  planned.add_last(each.message.index, last)
  proof steps.final_marks_stay(marks, with_joins, planned)
}

// The stretches of a message's first parts, and any words after those.
type Row { stretches: List<Stretch> = [], loose: List<u8> = [] }

fn Row.add_gap(edit self, gap: Gap, shares: Map<Size, Share>, edit planned: Steps) {
  proved require @is_right(planned), has_shares(planned, shares), gap.can_give(shares)
  proved require can_place(parts_of_gap(gap), shares, planned), have_only_scraps([gap])
  claim planned.go_on_from(old planned) and @is_right(planned)
  claim originals(@stretches)
    == originals(old @stretches) + parts_of_gap(gap).map(part => part.value())
  claim @marks(planned) == (old self).marks(old planned) + marks_of_gap(gap)

  rest = gap.rest(shares)
  @add_scraps(gap.scraps[..rest.at], proof_only(shares), edit planned)
  @loose.extend(rest.words)
  @add_scraps(gap.scraps[rest.at..], proof_only(shares), edit planned)
  if gap.blank is some(value) {
    proof steps.blank_is_itself(planned, value)
    @add_value(value, proof_only(planned))
  }
}

// A message's own scrap pushes the words that are loose, or is removed if there are none.
fn Row.add_scraps(
  edit self,
  scraps: [Part],
  shares: ProofOnly<Map<Size, Share>>,
  edit planned: Steps,
) {
  proved require @is_right(planned), has_shares(planned, shares)
  proved require can_place(scraps, shares, planned), every part in scraps { part is not :blank(_) }
  claim planned.go_on_from(old planned) and @is_right(planned)
  claim originals(@stretches) == originals(old @stretches) + scraps.map(part => part.value())
  claim @marks(planned)
    == (old self).marks(old planned) + characters(shared_scraps.words_of(scraps, shares))

  for at, part in scraps {
    invariant planned.go_on_from(old planned) and @is_right(planned)
    invariant originals(@stretches)
      == originals(old @stretches) + scraps[..at].map(done => done.value())
    invariant @marks(planned)
      == (old self).marks(old planned) + characters(shared_scraps.words_of(scraps[..at], shares))

    if part is :scrap(index, _) {
      @add_own_scrap(index, edit planned)
    } else {
      proof shares_stay(shares, old planned, planned)
      @add_value(part.value(), proof_only(planned))
    }
  }
}

fn Row.add_own_scrap(edit self, index: Size, edit planned: Steps) {
  proved require @is_right(planned), planned.is_owned(:made(index))
  proved require planned.code.get(index) is some(:text(_))
  claim planned.go_on_from(old planned) and @is_right(planned)
  claim originals(@stretches) == originals(old @stretches) + [Value.made(index)]
  claim @marks(planned) == (old self).marks(old planned)

  proof words_are_themselves(@loose, planned)
  tokens = words_if_any(replace(edit @loose, []))
  stretch = place(index, tokens, 0, tokens.size, edit planned)
  proof stretches_stay(@stretches, old planned, planned)
  proof stretches_add_up(@stretches, [stretch], planned)
  @stretches.push(stretch)
}

fn Row.add_value(edit self, value: Value, planned: ProofOnly<Steps>) {
  proved require @is_right(planned), planned.is_final(value)
  proved require not planned.widths.stand_ins.is_removed(value)
  claim @is_right(planned) and originals(@stretches) == originals(old @stretches) + [value]
  claim @marks(planned) == (old self).marks(planned) + planned.contents.of(value)

  proof words_are_themselves(@loose, planned)
  words = words_if_any(replace(edit @loose, []))
  proof tokens_add_up(words, [Token.value(value)], planned)
  prove spelled([Token.value(value)], planned) == planned.contents.of(value)
  stretch = Stretch { of: value, tokens: words + [Token.value(value)] }
  proof stretches_add_up(@stretches, [stretch], planned)
  prove all_tokens([stretch]) == stretch.tokens
  @stretches.push(stretch)
}

// Takes the stretches of a message's parts, and returns those of its last step's operands. A join
// that has two values joins them with the words between. `closing_count` tokens follow the parts.
fn place_joins(
  message: Message,
  take stretches: List<Stretch>,
  closing_count: Size,
  edit planned: Steps,
) -> List<Stretch> {
  spec marks = spelled(all_tokens(old stretches), old planned)
  spec taken = (old planned).traced.operands_at(message.index)

  proved require messages.unjoined(
    planned.traced.operands_at(message.index),
    message.joins,
    planned.traced,
  ) == originals(stretches)
  proved require messages.go_left_to_right(message.joins),
    every join in message.joins {
      planned.is_owned(:made(join.index)) and planned.code.get(join.index) == :plain(:join)
    }

  proved require every stretch in stretches { stretch.is_right(planned) }
  claim planned.go_on_from(old planned) and make_up(result, taken, marks, planned)
  claim every join in message.joins { planned.have_changed(:made(join.index)) }

  var token_count = stretches.sum(stretch => stretch.tokens.size) + closing_count

  // The joins are taken from right to left, so `later` has the stretches from there on, last first.
  var earlier = stretches, later = List<Stretch>()
  for at, join in reverse message.joins {
    invariant planned.go_on_from(old planned)
    invariant every done in message.joins[at..] { planned.have_changed(:made(done.index)) }
    invariant messages.unjoined(taken, message.joins[..at], planned.traced) is some(values)
      and make_up(earlier + later.reversed(), values, marks, planned)

    spec (row, before) = (earlier + later.reversed(), planned)
    while earlier.size > join.first_part {
      invariant earlier + later.reversed() == row and earlier.size >= join.first_part

      later.push(earlier.remove(earlier.size - 1))
    }

    operands = later.split_off(later.size - planned.traced.operands_of(join.index).size).reversed()
    spec right = later.reversed()
    prove row == earlier + operands + right
    proof one_join_is_undone(
      taken,
      message.joins[..at + 1],
      originals(earlier),
      originals(operands),
      originals(right),
      planned.traced,
    )
    proof stretches_stand_in(operands, planned)
    tokens = tokens_of(operands)
    (start, end) = between_values(tokens)

    // A fragment that's a bare blank takes five bytes to make a string, so its last step takes over
    // a join that would leave it nothing else to do.
    is_left_to_last = message.kind == :fragment and end - start == token_count
    stretch =
      place(join.index, tokens, start, if is_left_to_last { start } else { end }, edit planned)
    proof stretches_may_be_joined(earlier, operands, right, stretch, before, planned)
    token_count -= tokens.size - stretch.tokens.size
    spec joined = stretch
    later.push(stretch)
    prove earlier + later.reversed() == earlier + [joined] + right
  }

  earlier + later.reversed()
}

fn tokens_of(stretches: [Stretch]) -> List<Token> {
  claim result == all_tokens(stretches)

  stretches.flat_map(stretch => copy stretch.tokens)
}

// Returns where the tokens from the first value to the last start and end. There are none unless
// there are two values.
fn between_values(tokens: [Token]) -> (Size, Size) {
  claim has_all_values(tokens, result.0, result.1)

  first = tokens.find_where(token => token is :value(_)) else return (0, 0)
  last = tokens.find_last_where(token => token is :value(_)) else return (0, 0)
  if first < last { (first, last + 1) } else { (0, 0) }
}

// Makes the scrap or the join at this index a step that pushes the tokens from `start` to `end` as
// one value, or removes it if there are none.
fn place(index: Size, tokens: [Token], start: Size, end: Size, edit planned: Steps) -> Stretch {
  proved require planned.is_owned(:made(index)), has_all_values(tokens, start, end)
  proved require stand_in_for(
    tokens,
    meaning.joined_at(index, planned.code, planned.traced),
    planned,
  )
  claim planned.go_on_from(old planned) and planned.have_changed(:made(index))
  claim result.of == :made(index) and result.is_right(planned)
  claim spelled(result.tokens, planned) == spelled(tokens, old planned)

  if start == end {
    planned.remove(index)
    return Stretch { of: :made(index), tokens }
  }

  proof steps.only_serves_its_owner(planned, :made(index))
  proof tokens_in_three(tokens[..start], tokens[start..end], tokens[end..], planned)
  planned.add_inner(index, step_for(tokens[start..end]))
  proof step_takes_their_place(
    tokens[..start],
    tokens[start..end],
    tokens[end..],
    index,
    old planned,
    planned,
  )
  Stretch {
    of: :made(index),
    tokens: tokens[..start] + [Token.value(:made(index))] + tokens[end..],
  }
}

fn step_for(tokens: [Token]) -> Step {
  claim meaning.marks_of_step(result) == marks_of(tokens)
  claim result.waiting.map(part => part.value()) == values_in(tokens)

  var pieces = List<Piece>(), waiting = List<Part>()
  for at, token in tokens {
    invariant waiting.map(part => part.value()) == values_in(tokens[..at])
    invariant meaning.blanks_among(waiting) == values_in(tokens[..at])
    invariant meaning.filled_in(pieces, values_in(tokens)) == marks_of(tokens[..at])

    match token {
      :words(words) => template.add_words(edit pieces, words)
      :value(value) => {
        prove tokens == tokens[..at] + [token] + tokens[at + 1..]
        waiting.push(:blank(value))
        pieces.push(:blank(waiting.size))
      }
    }
  }

  wording = Translation.of(pieces, waiting.size) catch _ { panic("each value has one blank") }
  Step { waiting, wording: Frozen.of(wording) }
}
