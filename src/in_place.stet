// Puts translated words where the original's scraps were, as they would be by hand.
//
// A rewrite leaves a message's blanks waiting, and rolls each into place at the end. If they stay
// in their order, the original's own joins can do that work, whatever code lies between them. So
// this divides the translation into *steps*, which are rewritten as fragments are: one for each
// scrap that gets words, and one for each join that still has two values to join.
part proofs/in_place

import ./catalog { Translated }
import ./flow { Flow, Value }
import ./instruction { Instruction }
import ./meaning
import ./messages { Kind, Message, Part }
import ./shared_scraps { Gap, Share }
import ./sharing/phrases
import ./sharing/old_text
import ./template { Piece, Translation }

pub data Divided {
  // This has each step's value pinned, so that the next step takes it as a blank.
  traced: Flow,
  // What to rewrite, by its index. A message or a fragment is its own last step.
  steps: Map<Size, Translated>,
  // The indexes of the other steps.
  inner: Set<Size>,
  // Whether any words may have gone to a scrap that's shared.
  has_shared_scraps: Bool,
}

// This is none if no translation can be divided.
pub fn divide(code: [Instruction], traced: Flow, translated: [Translated]) -> Divided? {
  proved require traced.knows_what_is_shared(code), meaning.changes_no_key(translated, code, traced)
  proved require every each in translated { each.message.is_traced_in(code, traced) }
  claim if result is some(divided) {
    divided.traced.is_like(traced) and divided.can_be_rewritten(code)
  }

  // The steps add up to each translation, with its own value in each blank.
  claim if result is some(divided) {
    every each in translated { divided.adds_up_to(each) }
  }

  // Any other step is text or a join that goes nowhere but to these translations.
  claim if result is some(divided) {
    every index, _ in divided.steps {
      meaning.is_translated(index, translated)
        or meaning.is_only_dropped(:made(index), translated, code, traced)
    }
  }

  if translated.sum(each => size_of(each.translation)) > phrases.max_total_size { return none }
  spent = old_text.find(translated, code, traced).spent
  (wordings, has_shared_scraps) = wordings_of(translated, spent, traced)
  if wordings.is_empty() { return none }

  own = Set.of(translated.map(each => each.message.index))
  inner = Set.of(wordings.keys().filter(index => not own.has(index)))
  pinned = traced.with_pinned(own.union(inner))
  var steps = Map<Size, Translated>()
  for each in translated {
    invariant are_steps(steps, code, pinned)
    invariant every index, _ in steps { own.has(index) }

    (index, kind) = (each.message.index, each.message.kind)
    steps[index] = if wordings.get(index) is some(pieces) {
      step(index, kind, pieces, code, pinned)
    } else {
      Translated.of(messages.trace(index, kind, code, pinned), each.translation)
    }
  }

  for index, pieces in wordings {
    invariant are_steps(steps, code, pinned)

    if own.has(index) { continue }
    if code[index] is not :text(_) | :plain(:join) {
      panic("a step only makes a part of a translation")
    }

    prove not meaning.is_key(:made(index), code, traced)
    steps[index] = step(index, :fragment, pieces, code, pinned)
  }

  proof steps_can_be_rewritten(steps, code, pinned)
  divided = Divided { traced: pinned, steps, inner, has_shared_scraps }
  if not translated.all(each => divided.adds_up_to(each)) { panic("dividing changes no words") }
  divided
}

fn size_of(translation: Translation) -> Int {
  translation.pieces.sum(piece => if piece is :words(words) { words.size } else { 0 })
}

// A step's shared scraps are other steps, so they're blanks to it.
fn step(index: Size, kind: Kind, pieces: [Piece], code: [Instruction], pinned: Flow) -> Translated {
  proved require kind.is_at(index, code, pinned)
  claim result.message.is_traced_in(code, pinned)
  claim result.message.index == index and result.message.kind == kind

  message = messages.trace(index, kind, code, pinned)
  parts = message.parts.map(part => {
    if part is :shared_scrap(maker, _) { Part.blank(:made(maker)) } else { part }
  })

  with_blanks = Message { ..message, parts }
  translation = Translation.of(pieces, with_blanks.blanks().size) catch _ {
    panic("a step has a blank for each value that it takes")
  }

  Translated.of(with_blanks, Frozen.of(translation))
}

// Returns each step's wording by its index, and whether any is a shared scrap's.
fn wordings_of(
  translated: [Translated],
  spent: Set<Value>,
  traced: Flow,
) -> (Map<Size, List<Piece>>, Bool) {
  var chosen = List<read Message>(), gaps = List<Gap>()
  for each in translated {
    // Words alone take no rolls, and a scrap that other code needs can't be given new words.
    parts = each.message.parts
    if parts.all(part => part is :scrap(_, _)) { continue }
    if parts.any(part => part is :shared_scrap(index, _) and not spent.has(:made(index))) {
      continue
    }

    gaps.append(gaps_of(each) else continue)
    chosen.push(each.message)
  }

  shares = shared_scraps.share_out(gaps)
  var wordings = Map.of_pairs(shares.map((index, share) => (index, around_blanks([share.words]))))
  var start: Size = 0
  for message in chosen {
    end = start + message.blanks().size + 1
    add_wordings(message, gaps[start..end], shares, traced, edit wordings)
    start = end
  }

  (wordings, not shares.is_empty())
}

// Returns what lies before, between and after the blanks, if the translation keeps their order.
fn gaps_of(translated: Translated) -> List<Gap>? {
  var gaps = List<Gap>(), words = List<u8>(), rest = translated.message.parts[..]
  for piece in translated.translation.pieces {
    match piece {
      :words(more) => words.extend(more)
      :blank(number) if number == gaps.size + 1 => {
        at = rest.find_where(part => part is :blank(_)) else panic("the message has each blank")
        gaps.push(Gap { words: replace(edit words, []), scraps: rest[..at] })
        rest = rest[at + 1..]
      }
      :blank(_) => return none
    }
  }

  gaps.push(Gap { words, scraps: rest })
  gaps
}

// Returns these words, with a blank between each two.
fn around_blanks(words: [List<u8>]) -> List<Piece> {
  var pieces = List<Piece>()
  for at, each in words {
    if at > 0 { pieces.push(:blank(at)) }
    template.add_words(edit pieces, each)
  }

  pieces
}

// The first of a gap's own scraps takes its words, and the others are removed. If it has none, the
// words are *loose*, and go to the join that closes the gap, or else to the last step.
fn add_wordings(
  message: Message,
  gaps: [Gap],
  shares: Map<Size, Share>,
  traced: Flow,
  edit wordings: Map<Size, List<Piece>>,
) {
  // `loose` has the words before each part that's still pushed, and then those after the last.
  // `counts` says how many of those parts are in each value, where that may not be one.
  var loose = List<List<u8>>(), counts = Map<Value, Size>()
  for gap in gaps {
    untaken = gap.rest(shares)
    var rest = copy untaken.words
    after_openings = loose.size + untaken.at
    for part in gap.scraps {
      if part is :scrap(index, _) {
        if rest.is_empty() {
          counts[:made(index)] = 0
          continue
        }

        wordings[index] = [:words(replace(edit rest, []))]
      }

      loose.push([])
    }

    loose.insert(after_openings, rest)
  }

  for join in reverse message.joins {
    counts[:made(join.index)] =
      traced.operands_of(join.index).sum(value => counts.get(value) else 1)
  }

  var firsts = Map<Value, Size>()
  for index in [message.index] + message.joins.map(join => join.index) {
    var next = firsts.get(:made(index)) else 0, before = List<List<u8>>()
    for value in traced.operands_of(index) {
      count = counts.get(value) else 1
      if count > 0 { before.push(loose[next]) }
      firsts[value] = next
      next += count
    }

    if index == message.index {
      wordings[index] = around_blanks(before + [loose[next]])
    } else if before is [_, between] {
      // A fragment that's a bare blank takes five bytes to make a string, so it takes this join
      // over.
      is_bare = message.kind == :fragment and wordings.get(message.index) is some([:blank(_)])
      wordings[if is_bare { message.index } else { index }] = around_blanks([[], between, []])
    }
  }
}

// A translation, and the value in each of its blanks, which are numbered as they come.
data Whole { pieces: List<Piece> = [], values: List<Value> = [] }

// Whether its steps put together just this translation's words and values, in its order.
pub fn Divided.adds_up_to(self, translated: Translated) -> Bool {
  last = @steps.get(translated.message.index) else return false
  var built = Whole {}, wanted = Whole {}
  @put_together(last, @inner, edit built)
  @put_together(translated, Set(), edit wanted)
  last.message.kind == translated.message.kind and built == wanted
}

// A blank that one of these steps makes is replaced by that step's wording.
fn Divided.put_together(self, translated: Translated, inner: Set<Size>, edit whole: Whole) {
  values = translated.message.blanks()
  for piece in translated.translation.pieces {
    match piece {
      :words(words) => template.add_words(edit whole.pieces, words)
      :blank(number) if values[number - 1] is :made(index) and inner.has(index) =>
        @put_together(@steps.get(index) else panic("it's a step"), inner, edit whole)
      :blank(number) => {
        whole.values.push(values[number - 1])
        whole.pieces.push(:blank(whole.values.size))
      }
    }
  }
}
