// Puts translated words where the original's scraps were, as they would be by hand.
//
// A whole rewrite leaves a message's blanks waiting, and rolls each into place at the end. If they
// stay in their order, the original's own joins can do that work, whatever code lies between them.
// So this divides the translation into steps: one for each scrap that gets words, one for each join
// that still has two values to join, and a last one for any words that are left.
import ./catalog { Translated }
import ./flow { Flow, Value }
import ./instruction { Instruction }
import ./messages { Message, Part }
import ./shared_scraps { Gap, Share }
import ./sharing/old_text { OldText }
import ./sharing/phrases
import ./sharing/sharing { Strings }
import ./steps { Step, Steps }
import ./template { Piece, Translation }

pub data Divided {
  steps: Steps,
  strings: Strings,
  // Whether shared scraps may have taken words, which splits the translators' strings.
  has_shared_scraps: Bool,
}

// This is none if no translation can be divided. Those that can't have one step each.
pub fn divide(
  translated: [Translated],
  code: [Instruction],
  traced: Flow,
  old_words: OldText,
) -> Divided? {
  proved require traced.knows_what_is_shared(code), old_words.is_for(translated, code, traced)
  proved require every each in translated { each.message.is_traced_in(code, traced) }

  // The steps add up to each translation, with its own value in each blank.
  claim if result is some(divided) {
    divided.steps.are_for(translated, code, traced) and divided.steps.are_complete()
  }

  if translated.sum(each => template.size_of_words(each.translation.pieces))
      > phrases.max_total_size {
    return none
  }

  gaps_of_each = translated.map(each => gaps_of(each, old_words.spent))
  if gaps_of_each.all(gaps => gaps.is_empty()) { return none }
  shares = shared_scraps.share_out(gaps_of_each.flat_map(gaps => copy gaps))

  var planned = Steps(translated, code, traced)
  for index, share in shares {
    planned.add_inner(index, step_for(words_if_any(share.words)))
  }

  for at, each in translated {
    if gaps_of_each[at].is_empty() {
      planned.add_whole(each)
    } else {
      add_in_place(each, gaps_of_each[at], shares, edit planned)
    }
  }

  strings = strings_of(planned, shares.keys())
  Divided { steps: planned, strings, has_shared_scraps: not shares.is_empty() }
}

// The order decides how text is shared. The last steps come first, then the shared scraps, and then
// each message's own scraps and joins.
fn strings_of(planned: Steps, shared: [Size]) -> Strings {
  var order = planned.translated.map(each => each.message.index) + shared
  for each in planned.translated { order.append(each.message.own_indexes()) }

  var strings = Map<List<u8>, Int>()
  for index in order {
    if planned.by_index.get(index) is some(step) {
      sharing.count_strings(edit strings, step.wording)
    }
  }

  strings
}

// Returns what lies before, between and after the blanks, or nothing if it can't be divided.
fn gaps_of(translated: Translated, spent: Set<Value>) -> List<Gap> {
  // Words alone take no rolls, and a scrap that other code needs can't be given new words.
  parts = translated.message.parts
  if parts.all(part => part is :scrap(_, _)) { return [] }
  if parts.any(part => part is :shared_scrap(index, _) and not spent.has(:made(index))) {
    return []
  }

  var gaps = List<Gap>(), words = List<u8>(), rest = parts[..]
  for piece in translated.translation.pieces {
    match piece {
      :words(more) => words.extend(more)
      :blank(number) => {
        if number != gaps.size + 1 { return [] }
        at = rest.find_where(part => part is :blank(_)) else panic("the message has each blank")
        gaps.push(Gap {
          words: replace(edit words, []),
          scraps: rest[..at],
          blank: rest[at].value(),
        })

        rest = rest[at + 1..]
      }
    }
  }

  gaps.push(Gap { words, scraps: rest })
  gaps
}

// A stretch of a translation is a list of these. Its values are on the stack, and its words are
// *loose*, as no step has pushed them yet.
type Token = words(List<u8>) | value(Value)

// The stretch of a translation that takes the place of one of the original's values.
type Stretch { of: Value, tokens: List<Token> }

fn words_if_any(words: [u8]) -> List<Token> {
  if words.is_empty() { [] } else { [:words(words)] }
}

// Each part starts as a stretch of its own, and the joins put those together from the inside out.
fn add_in_place(each: Translated, gaps: [Gap], shares: Map<Size, Share>, edit planned: Steps) {
  (stretches, closing) = place_parts(gaps, shares, edit planned)
  operands = place_joins(each.message, stretches, closing.size, edit planned)
  planned.add_last(each.message.index, step_for(tokens_of(operands) + closing))
}

// The stretches of a message's first parts, and any words after those.
type Row { stretches: List<Stretch> = [], loose: List<u8> = [] }

// Returns a stretch for each part, and any words that come after the last.
fn place_parts(
  gaps: [Gap],
  shares: Map<Size, Share>,
  edit planned: Steps,
) -> (List<Stretch>, List<Token>) {
  var row = Row {}
  for gap in gaps {
    rest = gap.rest(shares)
    row.add_scraps(gap.scraps[..rest.at], edit planned)
    row.loose.extend(rest.words)
    row.add_scraps(gap.scraps[rest.at..], edit planned)
    if gap.blank is some(value) { row.add_value(value) }
  }

  (row.stretches, words_if_any(row.loose))
}

// A message's own scrap pushes the words that are loose, or is removed if there are none.
fn Row.add_scraps(edit self, scraps: [Part], edit planned: Steps) {
  for part in scraps {
    if part is :scrap(index, _) {
      tokens = words_if_any(replace(edit @loose, []))
      @stretches.push(place(index, tokens, 0, tokens.size, edit planned))
    } else {
      @add_value(part.value())
    }
  }
}

fn Row.add_value(edit self, value: Value) {
  tokens = words_if_any(replace(edit @loose, [])) + [Token.value(value)]
  @stretches.push(Stretch { of: value, tokens })
}

// Takes the stretches of a message's parts, and returns those of its last step's operands. A join
// that has two values joins them with the words between. `closing_count` tokens follow the parts.
fn place_joins(
  message: Message,
  take stretches: List<Stretch>,
  closing_count: Size,
  edit planned: Steps,
) -> List<Stretch> {
  var token_count = stretches.sum(stretch => stretch.tokens.size) + closing_count

  // The joins are taken from right to left, so `later` has the stretches from there on, last first.
  var earlier = stretches, later = List<Stretch>()
  for join in reverse message.joins {
    while earlier.size > join.first_part { later.push(earlier.remove(earlier.size - 1)) }
    operands = later.split_off(later.size - planned.traced.operands_of(join.index).size)
    tokens = tokens_of(operands.reversed())
    (start, end) = between_values(tokens)

    // A fragment that's a bare blank takes five bytes to make a string, so its last step takes over
    // a join that would leave it nothing else to do.
    is_left_to_last = message.kind == :fragment and end - start == token_count
    stretch =
      place(join.index, tokens, start, if is_left_to_last { start } else { end }, edit planned)
    token_count -= tokens.size - stretch.tokens.size
    later.push(stretch)
  }

  earlier + later.reversed()
}

fn tokens_of(stretches: [Stretch]) -> List<Token> {
  stretches.flat_map(stretch => copy stretch.tokens)
}

// Returns where the tokens from the first value to the last start and end. There are none unless
// there are two values.
fn between_values(tokens: [Token]) -> (Size, Size) {
  first = tokens.find_where(token => token is :value(_)) else return (0, 0)
  last = tokens.find_last_where(token => token is :value(_)) else return (0, 0)
  if first < last { (first, last + 1) } else { (0, 0) }
}

// Makes the scrap or the join at this index a step that pushes the tokens from `start` to `end` as
// one value, or removes it if there are none.
fn place(index: Size, tokens: [Token], start: Size, end: Size, edit planned: Steps) -> Stretch {
  if start == end {
    planned.remove(index)
    return Stretch { of: :made(index), tokens }
  }

  planned.add_inner(index, step_for(tokens[start..end]))
  Stretch {
    of: :made(index),
    tokens: tokens[..start] + [Token.value(:made(index))] + tokens[end..],
  }
}

fn step_for(tokens: [Token]) -> Step {
  var pieces = List<Piece>(), waiting = List<Part>()
  for token in tokens {
    match token {
      :words(words) => template.add_words(edit pieces, words)
      :value(value) => {
        waiting.push(:blank(value))
        pieces.push(:blank(waiting.size))
      }
    }
  }

  wording = Translation.of(pieces, waiting.size) catch _ { panic("each value has one blank") }
  Step { waiting, wording: Frozen.of(wording) }
}
