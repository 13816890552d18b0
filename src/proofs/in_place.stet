// The terms and lemmas behind the claim that steps add up to their translations.
part of in_place

spec fn parts_of_gap(gap: Gap) -> [Part] {
  gap.scraps + if gap.blank is some(value) { [Part.blank(value)] } else { [] }
}

spec fn marks_of_gap(gap: Gap) -> [Mark] {
  characters(gap.words) + if gap.blank is some(value) { [Mark.value(value)] } else { [] }
}

spec fn parts_of_gaps(gaps: [Gap]) -> [Part] { gaps.flat_map(gap => parts_of_gap(gap)) }

spec fn marks_of_gaps(gaps: [Gap]) -> [Mark] { gaps.flat_map(gap => marks_of_gap(gap)) }

spec fn have_only_scraps(gaps: [Gap]) -> Bool {
  every gap in gaps {
    every part in gap.scraps { part is not :blank(_) }
  }
}

// Whether the gaps have just the message's parts, and just its translation's words and values.
spec fn are_gaps_of(gaps: [Gap], each: Translated) -> Bool {
  parts_of_gaps(gaps) == each.message.parts
    and marks_of_gaps(gaps) == meaning.marks_of_translation(each)
    and have_only_scraps(gaps)
}

spec fn has_only_spent(parts: [Part], spent: Set<Value>) -> Bool {
  every part in parts {
    if part is :shared_scrap(index, _) { spent.has(:made(index)) }
  }
}

spec fn marks_of(tokens: [Token]) -> [Mark] {
  tokens.flat_map(token => match token {
    :words(words) => characters(words)
    :value(value) => [Mark.value(value)]
  })
}

spec fn values_in(tokens: [Token]) -> [Value] {
  tokens.flat_map(token => if token is :value(value) { [value] } else { [] })
}

spec fn all_tokens(segments: [Segment]) -> [Token] { segments.flat_map(segment => segment.tokens) }

spec fn originals(segments: [Segment]) -> [Value] { segments.map(segment => segment.of) }

// The words and the original's values that the tokens come to.
spec fn spelled(tokens: [Token], planned: Steps) -> [Mark] {
  planned.contents.spell_out(marks_of(tokens))
}

// Whether the tokens' values are just what stands in for these, and always will be.
spec fn stand_in_for(tokens: [Token], values: [Value], planned: Steps) -> Bool {
  planned.are_settled(values)
    and planned.widths.stand_ins.of_all(values) == values_in(tokens)
    and planned.are_final(marks_of(tokens))
}

spec fn Segment.is_right(self, planned: Steps) -> Bool {
  planned.is_settled(@of)
    and planned.widths.stand_ins.of(@of) == values_in(@tokens)
    and planned.are_final(marks_of(@tokens))
}

// Whether the segments take the places of these values, and come to these marks.
spec fn make_up(segments: [Segment], values: [Value], marks: [Mark], planned: Steps) -> Bool {
  originals(segments) == values
    and spelled(all_tokens(segments), planned) == marks
    and every segment in segments { segment.is_right(planned) }
}

spec fn Row.marks(self, planned: Steps) -> [Mark] {
  spelled(all_tokens(@segments), planned) + characters(@loose)
}

spec fn Row.is_right(self, planned: Steps) -> Bool {
  every segment in @segments { segment.is_right(planned) }
}

// Whether each shared scrap is a step that pushes its share of the words.
spec fn has_shares(planned: Steps, shares: Map<Size, Share>) -> Bool {
  every index, share in shares {
    planned.by_index.has(index) and planned.contents.of(:made(index)) == characters(share.words)
  }
}

// Whether each of these is a part of a translated message, and has its share if it's shared.
spec fn can_place(parts: [Part], shares: Map<Size, Share>, planned: Steps) -> Bool {
  every part in parts {
    part.is_right(planned.code, planned.traced) and match part {
      :scrap(index, _) => planned.is_owned(:made(index))
      :shared_scrap(index, _) => shares.has(index)
      :blank(_) => true
    }
  }
}

spec fn are_shared_out(gaps: [Gap], shares: Map<Size, Share>) -> Bool {
  every gap in gaps {
    gap.can_give(shares) and every part in gap.scraps {
      if part is :shared_scrap(index, _) { shares.has(index) }
    }
  }
}

proof fn first_blank_is_next(parts: [Part], at: Size) {
  require parts.get(at) is some(:blank(_)), every part in parts[..at] { part is not :blank(_) }
  claim parts == parts[..at] + [parts[at]] + parts[at + 1..]
  claim meaning.blanks_among(parts) == [parts[at].value()] + meaning.blanks_among(parts[at + 1..])

  prove parts[..at].filter(part => part is :blank(_)).is_empty()
}

// A translation has its message's last blank, so once it's all been read, no blank is left.
proof fn no_blank_is_left(each: Translated, count: Size, rest: [Part]) {
  spec blanks = meaning.blanks_among(each.message.parts)

  require count <= blanks.size, meaning.blanks_among(rest) == blanks[count..]
  require every piece in each.translation.pieces {
    if piece is :blank(number) { number <= count }
  }

  claim every part in rest { part is not :blank(_) }

  last = each.translation.blank_count
  prove last == blanks.size
  prove last == 0 or each.translation.pieces.count(piece => piece == :blank(last)) == 1
  prove count == last
}

spec fn is_spent_scrap(index: Size, planned: Steps) -> Bool {
  planned.may_be_inner(index) and planned.code.get(index) is some(:text(_))
}

proof fn scrap_is_spent(index: Size, planned: Steps, old_words: OldText) {
  require old_words.is_for(planned.translated, planned.code, planned.traced)
  require old_words.spent.has(:made(index)),
    any each in planned.translated {
      any part in each.message.parts { part is :shared_scrap(own, _) and own == index }
    }

  claim is_spent_scrap(index, planned)
}

proof fn row_is_whole(row: Row, gaps: [Gap], each: Translated, planned: Steps) {
  require are_gaps_of(gaps, each), row.is_right(planned), row.marks(planned) == marks_of_gaps(gaps)
  require originals(row.segments) == parts_of_gaps(gaps).map(part => part.value())
  claim row.marks(planned) == meaning.marks_of_translation(each)
  claim originals(row.segments) == each.message.parts.map(part => part.value())
  claim every part in each.message.parts { planned.is_settled(part.value()) }
}

proof fn segments_are_last_step(
  operands: [Segment],
  loose: [u8],
  closing: [Token],
  planned: Steps,
) {
  require every segment in operands { segment.is_right(planned) }
  require marks_of(closing) == characters(loose), values_in(closing).is_empty()
  claim stand_in_for(all_tokens(operands) + closing, originals(operands), planned)
  claim spelled(all_tokens(operands) + closing, planned)
    == spelled(all_tokens(operands), planned) + characters(loose)

  segments_stand_in(operands, planned)
}

proof fn shares_stay(shares: Map<Size, Share>, before: Steps, after: Steps) {
  require has_shares(before, shares), after.go_on_from(before)
  claim has_shares(after, shares)
}

proof fn words_are_themselves(words: [u8], planned: Steps) {
  claim planned.contents.spell_out(characters(words)) == characters(words)
  claim planned.are_final(characters(words))

  if not words.is_empty() { words_are_themselves(words[..words.size - 1], planned) }
}

proof fn tokens_add_up(left: [Token], right: [Token], planned: Steps) {
  claim marks_of(left + right) == marks_of(left) + marks_of(right)
  claim values_in(left + right) == values_in(left) + values_in(right)
  claim spelled(left + right, planned) == spelled(left, planned) + spelled(right, planned)
}

proof fn segments_add_up(left: [Segment], right: [Segment], planned: Steps) {
  claim spelled(all_tokens(left + right), planned)
    == spelled(all_tokens(left), planned) + spelled(all_tokens(right), planned)
}

proof fn segments_stand_in(segments: [Segment], planned: Steps) {
  require every segment in segments { segment.is_right(planned) }
  claim stand_in_for(all_tokens(segments), originals(segments), planned)

  last = segments.last() else return
  earlier = segments[..segments.size - 1]
  segments_stand_in(earlier, planned)
  prove all_tokens(segments) == all_tokens(earlier) + last.tokens
  prove originals(segments) == originals(earlier) + [last.of]
  tokens_add_up(all_tokens(earlier), last.tokens, planned)
}

proof fn segments_stay(segments: [Segment], before: Steps, after: Steps) {
  require after.go_on_from(before), every segment in segments { segment.is_right(before) }
  claim every segment in segments { segment.is_right(after) }
  claim spelled(all_tokens(segments), after) == spelled(all_tokens(segments), before)

  segments_stand_in(segments, before)
  steps.final_marks_stay(marks_of(all_tokens(segments)), before, after)
}

// A segment may take the place of others that came to the same.
proof fn segments_may_be_joined(
  left: [Segment],
  operands: [Segment],
  right: [Segment],
  joined: Segment,
  before: Steps,
  after: Steps,
) {
  require every segment in left + operands + right { segment.is_right(before) }
  require after.go_on_from(before), joined.is_right(after)
  require spelled(joined.tokens, after) == spelled(all_tokens(operands), before)
  claim every segment in left + [joined] + right { segment.is_right(after) }
  claim spelled(all_tokens(left + [joined] + right), after)
    == spelled(all_tokens(left + operands + right), before)

  segments_stay(left, before, after)
  segments_stay(right, before, after)
  segments_add_up(left + operands, right, before)
}

// Whether there are no tokens from `start` to `end`, or no values outside them.
spec fn has_all_values(tokens: [Token], start: Size, end: Size) -> Bool {
  start <= end <= tokens.size
    and (start == end
      or (values_in(tokens[..start]).is_empty() and values_in(tokens[end..]).is_empty()))
}

proof fn tokens_in_three(left: [Token], middle: [Token], right: [Token], planned: Steps) {
  claim marks_of(left + middle + right) == marks_of(left) + marks_of(middle) + marks_of(right)
  claim values_in(left + middle + right) == values_in(left) + values_in(middle) + values_in(right)
  claim spelled(left + middle + right, planned)
    == spelled(left, planned) + spelled(middle, planned) + spelled(right, planned)
}

proof fn step_takes_their_place(
  left: [Token],
  middle: [Token],
  right: [Token],
  index: Size,
  before: Steps,
  after: Steps,
) {
  spec tokens = left + [Token.value(:made(index))] + right

  require values_in(left).is_empty(), values_in(right).is_empty()
  require before.are_final(marks_of(left)), before.are_final(marks_of(right))
  require after.go_on_from(before), after.by_index.has(index)
  require after.contents.of(:made(index)) == spelled(middle, before)

  claim after.widths.stand_ins.of(:made(index)) == values_in(tokens)
  claim after.are_final(marks_of(tokens))
  claim spelled(tokens, after) == spelled(left + middle + right, before)

  tokens_in_three(left, middle, right, before)
  tokens_in_three(left, [Token.value(:made(index))], right, after)
  steps.final_marks_stay(marks_of(left), before, after)
  steps.final_marks_stay(marks_of(right), before, after)
  prove marks_of([Token.value(:made(index))]) == [Mark.value(:made(index))]
}

// The values at a join's first part are its operands, and its own value takes their place.
proof fn one_join_is_undone(
  taken: [Value],
  joins: [messages.Join],
  left: [Value],
  operands: [Value],
  right: [Value],
  traced: Flow,
) {
  require not joins.is_empty(), messages.unjoined(taken, joins, traced) == left + operands + right
  require left.size == joins[joins.size - 1].first_part
  require operands.size == traced.operands_at(joins[joins.size - 1].index).size
  claim operands == traced.operands_at(joins[joins.size - 1].index)
  claim messages.unjoined(taken, joins[..joins.size - 1], traced)
    == left + [Value.made(joins[joins.size - 1].index)] + right
}
