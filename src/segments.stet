// Places one translation's words among its message's scraps and joins.
//
// Each of the original's values has a *segment* of the translation. With "¡{1} y {2}!" for
// `ask text " and " join ask join show`, the parts have "¡{1}", " y " and "{2}". The scrap becomes
// a step that pushes " y ", and each join a step that joins its two values. No scrap could take "¡"
// or "!", so they stay loose until the last step.
part of in_place

// A segment's values are on the stack, and its words are *loose*, as no step has pushed them yet.
type Token = words(List<u8>) | value(Value)

// What takes the place of one of the original's values.
type Segment { of: Value, tokens: List<Token> }

fn words_if_any(words: [u8]) -> List<Token> {
  claim marks_of(result) == characters(words) and values_in(result).is_empty()

  if words.is_empty() { [] } else { [:words(words)] }
}

// The segments of a message's first parts, and any words after those.
type Row { segments: List<Segment> = [], loose: List<u8> = [] }

fn Row.add_gap(edit self, gap: Gap, shares: Map<Size, Share>, edit planned: Steps) {
  proved require @is_right(planned), has_shares(planned, shares), gap.can_give(shares)
  proved require can_place(parts_of_gap(gap), shares, planned), have_only_scraps([gap])
  claim planned.go_on_from(old planned) and @is_right(planned)
  claim originals(@segments)
    == originals(old @segments) + parts_of_gap(gap).map(part => part.value())
  claim @marks(planned) == (old self).marks(old planned) + marks_of_gap(gap)

  rest = gap.rest(shares)
  @add_scraps(gap.scraps[..rest.at], proof_only(shares), edit planned)
  @loose.extend(rest.words)
  @add_scraps(gap.scraps[rest.at..], proof_only(shares), edit planned)
  if gap.blank is some(value) {
    proof steps.blank_is_itself(planned, value)
    @add_value(value, proof_only(planned))
  }
}

// A message's own scrap pushes the words that are loose, or is removed if there are none.
fn Row.add_scraps(
  edit self,
  scraps: [Part],
  shares: ProofOnly<Map<Size, Share>>,
  edit planned: Steps,
) {
  proved require @is_right(planned), has_shares(planned, shares)
  proved require can_place(scraps, shares, planned), every part in scraps { part is not :blank(_) }
  claim planned.go_on_from(old planned) and @is_right(planned)
  claim originals(@segments) == originals(old @segments) + scraps.map(part => part.value())
  claim @marks(planned)
    == (old self).marks(old planned) + characters(shared_scraps.words_of(scraps, shares))

  for at, part in scraps {
    invariant planned.go_on_from(old planned) and @is_right(planned)
    invariant originals(@segments)
      == originals(old @segments) + scraps[..at].map(done => done.value())
    invariant @marks(planned)
      == (old self).marks(old planned) + characters(shared_scraps.words_of(scraps[..at], shares))

    if part is :scrap(index, _) {
      @add_own_scrap(index, edit planned)
    } else {
      proof shares_stay(shares, old planned, planned)
      @add_value(part.value(), proof_only(planned))
    }
  }
}

fn Row.add_own_scrap(edit self, index: Size, edit planned: Steps) {
  proved require @is_right(planned), planned.is_owned(:made(index))
  proved require planned.code.get(index) is some(:text(_))
  claim planned.go_on_from(old planned) and @is_right(planned)
  claim originals(@segments) == originals(old @segments) + [Value.made(index)]
  claim @marks(planned) == (old self).marks(old planned)

  proof words_are_themselves(@loose, planned)
  tokens = words_if_any(replace(edit @loose, []))
  segment = place(index, tokens, 0, tokens.size, edit planned)
  proof segments_stay(@segments, old planned, planned)
  proof segments_add_up(@segments, [segment], planned)
  @segments.push(segment)
}

fn Row.add_value(edit self, value: Value, planned: ProofOnly<Steps>) {
  proved require @is_right(planned), planned.is_final(value)
  proved require not planned.widths.stand_ins.is_removed(value)
  claim @is_right(planned) and originals(@segments) == originals(old @segments) + [value]
  claim @marks(planned) == (old self).marks(planned) + planned.contents.of(value)

  proof words_are_themselves(@loose, planned)
  words = words_if_any(replace(edit @loose, []))
  proof tokens_add_up(words, [Token.value(value)], planned)
  prove spelled([Token.value(value)], planned) == planned.contents.of(value)
  segment = Segment { of: value, tokens: words + [Token.value(value)] }
  proof segments_add_up(@segments, [segment], planned)
  prove all_tokens([segment]) == segment.tokens
  @segments.push(segment)
}

// Takes the segments of a message's parts, and returns those of its last step's operands. A join
// that has two values joins them with the words between. `closing_count` tokens follow the parts.
fn place_joins(
  message: Message,
  take segments: List<Segment>,
  closing_count: Size,
  edit planned: Steps,
) -> List<Segment> {
  spec marks = spelled(all_tokens(old segments), old planned)
  spec taken = (old planned).traced.operands_at(message.index)

  proved require messages.unjoined(
    planned.traced.operands_at(message.index),
    message.joins,
    planned.traced,
  ) == originals(segments)
  proved require messages.go_left_to_right(message.joins),
    every join in message.joins {
      planned.is_owned(:made(join.index)) and planned.code.get(join.index) == :plain(:join)
    }

  proved require every segment in segments { segment.is_right(planned) }
  claim planned.go_on_from(old planned) and make_up(result, taken, marks, planned)
  claim every join in message.joins { planned.have_changed(:made(join.index)) }

  var token_count = segments.sum(segment => segment.tokens.size) + closing_count

  // The joins are taken from right to left, so `later` has the segments from there on, last first.
  var earlier = segments, later = List<Segment>()
  for at, join in reverse message.joins {
    invariant planned.go_on_from(old planned)
    invariant every done in message.joins[at..] { planned.have_changed(:made(done.index)) }
    invariant messages.unjoined(taken, message.joins[..at], planned.traced) is some(values)
      and make_up(earlier + later.reversed(), values, marks, planned)

    spec (row, before) = (earlier + later.reversed(), planned)
    while earlier.size > join.first_part {
      invariant earlier + later.reversed() == row and earlier.size >= join.first_part

      later.push(earlier.remove(earlier.size - 1))
    }

    operands = later.split_off(later.size - planned.traced.operands_of(join.index).size).reversed()
    spec right = later.reversed()
    prove row == earlier + operands + right
    proof one_join_is_undone(
      taken,
      message.joins[..at + 1],
      originals(earlier),
      originals(operands),
      originals(right),
      planned.traced,
    )
    proof segments_stand_in(operands, planned)
    tokens = tokens_of(operands)
    (start, end) = between_values(tokens)

    // A fragment that's a bare blank takes five bytes to make a string, so its last step takes over
    // a join that would leave it nothing else to do.
    is_left_to_last = message.kind == :fragment and end - start == token_count
    segment =
      place(join.index, tokens, start, if is_left_to_last { start } else { end }, edit planned)
    proof segments_may_be_joined(earlier, operands, right, segment, before, planned)
    token_count -= tokens.size - segment.tokens.size
    spec joined = segment
    later.push(segment)
    prove earlier + later.reversed() == earlier + [joined] + right
  }

  earlier + later.reversed()
}

fn tokens_of(segments: [Segment]) -> List<Token> {
  claim result == all_tokens(segments)

  segments.flat_map(segment => copy segment.tokens)
}

// Returns where the tokens from the first value to the last start and end. There are none unless
// there are two values.
fn between_values(tokens: [Token]) -> (Size, Size) {
  claim has_all_values(tokens, result.0, result.1)

  first = tokens.find_where(token => token is :value(_)) else return (0, 0)
  last = tokens.find_last_where(token => token is :value(_)) else return (0, 0)
  if first < last { (first, last + 1) } else { (0, 0) }
}

// Makes the scrap or the join at this index a step that pushes the tokens from `start` to `end` as
// one value, or removes it if there are none.
fn place(index: Size, tokens: [Token], start: Size, end: Size, edit planned: Steps) -> Segment {
  proved require planned.is_owned(:made(index)), has_all_values(tokens, start, end)
  proved require stand_in_for(
    tokens,
    meaning.joined_at(index, planned.code, planned.traced),
    planned,
  )
  claim planned.go_on_from(old planned) and planned.have_changed(:made(index))
  claim result.of == :made(index) and result.is_right(planned)
  claim spelled(result.tokens, planned) == spelled(tokens, old planned)

  if start == end {
    planned.remove(index)
    return Segment { of: :made(index), tokens }
  }

  proof steps.only_serves_its_owner(planned, :made(index))
  proof tokens_in_three(tokens[..start], tokens[start..end], tokens[end..], planned)
  planned.add_inner(index, step_for(tokens[start..end]))
  proof step_takes_their_place(
    tokens[..start],
    tokens[start..end],
    tokens[end..],
    index,
    old planned,
    planned,
  )
  Segment {
    of: :made(index),
    tokens: tokens[..start] + [Token.value(:made(index))] + tokens[end..],
  }
}

fn step_for(tokens: [Token]) -> Step {
  claim meaning.marks_of_step(result) == marks_of(tokens)
  claim result.waiting.map(part => part.value()) == values_in(tokens)

  var pieces = List<Piece>(), waiting = List<Part>()
  for at, token in tokens {
    invariant waiting.map(part => part.value()) == values_in(tokens[..at])
    invariant meaning.blanks_among(waiting) == values_in(tokens[..at])
    invariant meaning.filled_in(pieces, values_in(tokens)) == marks_of(tokens[..at])

    match token {
      :words(words) => template.add_words(edit pieces, words)
      :value(value) => {
        prove tokens == tokens[..at] + [token] + tokens[at + 1..]
        waiting.push(:blank(value))
        pieces.push(:blank(waiting.size))
      }
    }
  }

  wording = Translation.of(pieces, waiting.size) catch _ { panic("each value has one blank") }
  Step { waiting, wording: Frozen.of(wording) }
}
