// The terms and lemmas behind the claim that steps add up to their translations.
part of in_place

spec fn parts_of_gap(gap: Gap) -> [Part] {
  gap.scraps + if gap.blank is some(value) { [Part.blank(value)] } else { [] }
}

spec fn marks_of_gap(gap: Gap) -> [Mark] {
  characters(gap.words) + if gap.blank is some(value) { [Mark.value(value)] } else { [] }
}

spec fn parts_of_gaps(gaps: [Gap]) -> [Part] { gaps.flat_map(gap => parts_of_gap(gap)) }

spec fn marks_of_gaps(gaps: [Gap]) -> [Mark] { gaps.flat_map(gap => marks_of_gap(gap)) }

spec fn have_only_scraps(gaps: [Gap]) -> Bool {
  every gap in gaps {
    every part in gap.scraps { part is not :blank(_) }
  }
}

// Whether the gaps have just the message's parts, and just its translation's words and values.
spec fn are_gaps_of(gaps: [Gap], each: Translated) -> Bool {
  parts_of_gaps(gaps) == each.message.parts
    and marks_of_gaps(gaps) == meaning.marks_of_translation(each)
    and have_only_scraps(gaps)
}

spec fn has_only_spent(parts: [Part], spent: Set<Value>) -> Bool {
  every part in parts {
    if part is :shared_scrap(index, _) { spent.has(:made(index)) }
  }
}

spec fn marks_of(tokens: [Token]) -> [Mark] {
  tokens.flat_map(token => match token {
    :words(words) => characters(words)
    :value(value) => [Mark.value(value)]
  })
}

spec fn values_in(tokens: [Token]) -> [Value] {
  tokens.flat_map(token => if token is :value(value) { [value] } else { [] })
}

spec fn all_tokens(stretches: [Stretch]) -> [Token] {
  stretches.flat_map(stretch => stretch.tokens)
}

spec fn originals(stretches: [Stretch]) -> [Value] { stretches.map(stretch => stretch.of) }

// The words and the original's values that the tokens come to.
spec fn spelled(tokens: [Token], planned: Steps) -> [Mark] {
  planned.contents.spell_out(marks_of(tokens))
}

// Whether the tokens' values are just what stands in for these, and always will be.
spec fn stand_in_for(tokens: [Token], values: [Value], planned: Steps) -> Bool {
  planned.are_settled(values)
    and planned.widths.stand_ins.of_all(values) == values_in(tokens)
    and planned.are_final(marks_of(tokens))
}

spec fn Stretch.is_right(self, planned: Steps) -> Bool {
  planned.is_settled(@of)
    and planned.widths.stand_ins.of(@of) == values_in(@tokens)
    and planned.are_final(marks_of(@tokens))
}

// Whether the stretches take the places of these values, and come to these marks.
spec fn make_up(stretches: [Stretch], values: [Value], marks: [Mark], planned: Steps) -> Bool {
  originals(stretches) == values
    and spelled(all_tokens(stretches), planned) == marks
    and every stretch in stretches { stretch.is_right(planned) }
}

spec fn Row.marks(self, planned: Steps) -> [Mark] {
  spelled(all_tokens(@stretches), planned) + characters(@loose)
}

spec fn Row.is_right(self, planned: Steps) -> Bool {
  every stretch in @stretches { stretch.is_right(planned) }
}

// Whether each shared scrap is a step that pushes its share of the words.
spec fn has_shares(planned: Steps, shares: Map<Size, Share>) -> Bool {
  every index, share in shares {
    planned.by_index.has(index) and planned.contents.of(:made(index)) == characters(share.words)
  }
}

// Whether each of these is a part of a translated message, and has its share if it's shared.
spec fn can_place(parts: [Part], shares: Map<Size, Share>, planned: Steps) -> Bool {
  every part in parts {
    part.is_right(planned.code, planned.traced) and match part {
      :scrap(index, _) => planned.is_owned(:made(index))
      :shared_scrap(index, _) => shares.has(index)
      :blank(_) => true
    }
  }
}

spec fn are_shared_out(gaps: [Gap], shares: Map<Size, Share>) -> Bool {
  every gap in gaps {
    gap.can_give(shares) and every part in gap.scraps {
      if part is :shared_scrap(index, _) { shares.has(index) }
    }
  }
}

proof fn first_blank_is_next(parts: [Part], at: Size) {
  require parts.get(at) is some(:blank(_)), every part in parts[..at] { part is not :blank(_) }
  claim parts == parts[..at] + [parts[at]] + parts[at + 1..]
  claim meaning.blanks_among(parts) == [parts[at].value()] + meaning.blanks_among(parts[at + 1..])

  prove parts[..at].filter(part => part is :blank(_)).is_empty()
}

// A translation has its message's last blank, so once it's all been read, no blank is left.
proof fn no_blank_is_left(each: Translated, count: Size, rest: [Part]) {
  spec blanks = meaning.blanks_among(each.message.parts)

  require count <= blanks.size, meaning.blanks_among(rest) == blanks[count..]
  require every piece in each.translation.pieces {
    if piece is :blank(number) { number <= count }
  }

  claim every part in rest { part is not :blank(_) }

  last = each.translation.blank_count
  prove last == blanks.size
  prove last == 0 or each.translation.pieces.count(piece => piece == :blank(last)) == 1
  prove count == last
}

proof fn shares_stay(shares: Map<Size, Share>, before: Steps, after: Steps) {
  require has_shares(before, shares), after.go_on_from(before)
  claim has_shares(after, shares)
}

proof fn words_are_themselves(words: [u8], planned: Steps) {
  claim planned.contents.spell_out(characters(words)) == characters(words)
  claim planned.are_final(characters(words))

  if not words.is_empty() { words_are_themselves(words[..words.size - 1], planned) }
}

proof fn tokens_add_up(left: [Token], right: [Token], planned: Steps) {
  claim marks_of(left + right) == marks_of(left) + marks_of(right)
  claim values_in(left + right) == values_in(left) + values_in(right)
  claim spelled(left + right, planned) == spelled(left, planned) + spelled(right, planned)
}

proof fn stretches_add_up(left: [Stretch], right: [Stretch], planned: Steps) {
  claim spelled(all_tokens(left + right), planned)
    == spelled(all_tokens(left), planned) + spelled(all_tokens(right), planned)
}

proof fn stretches_stand_in(stretches: [Stretch], planned: Steps) {
  require every stretch in stretches { stretch.is_right(planned) }
  claim stand_in_for(all_tokens(stretches), originals(stretches), planned)

  last = stretches.last() else return
  earlier = stretches[..stretches.size - 1]
  stretches_stand_in(earlier, planned)
  prove all_tokens(stretches) == all_tokens(earlier) + last.tokens
  prove originals(stretches) == originals(earlier) + [last.of]
  tokens_add_up(all_tokens(earlier), last.tokens, planned)
}

proof fn stretches_stay(stretches: [Stretch], before: Steps, after: Steps) {
  require after.go_on_from(before), every stretch in stretches { stretch.is_right(before) }
  claim every stretch in stretches { stretch.is_right(after) }
  claim spelled(all_tokens(stretches), after) == spelled(all_tokens(stretches), before)

  stretches_stand_in(stretches, before)
  steps.final_marks_stay(marks_of(all_tokens(stretches)), before, after)
}

// A stretch may take the place of others that came to the same.
proof fn stretches_may_be_joined(
  left: [Stretch],
  operands: [Stretch],
  right: [Stretch],
  joined: Stretch,
  before: Steps,
  after: Steps,
) {
  require every stretch in left + operands + right { stretch.is_right(before) }
  require after.go_on_from(before), joined.is_right(after)
  require spelled(joined.tokens, after) == spelled(all_tokens(operands), before)
  claim every stretch in left + [joined] + right { stretch.is_right(after) }
  claim spelled(all_tokens(left + [joined] + right), after)
    == spelled(all_tokens(left + operands + right), before)

  stretches_stay(left, before, after)
  stretches_stay(right, before, after)
  stretches_add_up(left + operands, right, before)
}

// Whether there are no tokens from `start` to `end`, or no values outside them.
spec fn has_all_values(tokens: [Token], start: Size, end: Size) -> Bool {
  start <= end <= tokens.size
    and (start == end
      or (values_in(tokens[..start]).is_empty() and values_in(tokens[end..]).is_empty()))
}

proof fn tokens_in_three(left: [Token], middle: [Token], right: [Token], planned: Steps) {
  claim marks_of(left + middle + right) == marks_of(left) + marks_of(middle) + marks_of(right)
  claim values_in(left + middle + right) == values_in(left) + values_in(middle) + values_in(right)
  claim spelled(left + middle + right, planned)
    == spelled(left, planned) + spelled(middle, planned) + spelled(right, planned)
}

proof fn step_takes_their_place(
  left: [Token],
  middle: [Token],
  right: [Token],
  index: Size,
  before: Steps,
  after: Steps,
) {
  spec tokens = left + [Token.value(:made(index))] + right

  require values_in(left).is_empty(), values_in(right).is_empty()
  require before.are_final(marks_of(left)), before.are_final(marks_of(right))
  require after.go_on_from(before), after.by_index.has(index)
  require after.contents.of(:made(index)) == spelled(middle, before)

  claim after.widths.stand_ins.of(:made(index)) == values_in(tokens)
  claim after.are_final(marks_of(tokens))
  claim spelled(tokens, after) == spelled(left + middle + right, before)

  tokens_in_three(left, middle, right, before)
  tokens_in_three(left, [Token.value(:made(index))], right, after)
  steps.final_marks_stay(marks_of(left), before, after)
  steps.final_marks_stay(marks_of(right), before, after)
  prove marks_of([Token.value(:made(index))]) == [Mark.value(:made(index))]
}

// The values at a join's first part are its operands, and its own value takes their place.
proof fn one_join_is_undone(
  taken: [Value],
  joins: [messages.Join],
  left: [Value],
  operands: [Value],
  right: [Value],
  traced: Flow,
) {
  require not joins.is_empty(), messages.unjoined(taken, joins, traced) == left + operands + right
  require left.size == joins[joins.size - 1].first_part
  require operands.size == traced.operands_at(joins[joins.size - 1].index).size
  claim operands == traced.operands_at(joins[joins.size - 1].index)
  claim messages.unjoined(taken, joins[..joins.size - 1], traced)
    == left + [Value.made(joins[joins.size - 1].index)] + right
}
