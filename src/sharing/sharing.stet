// Builds a translated program's text, in which repeated text is stored once.
//
// This folder has all of that job. old_text.stet says which of the original's text survives, and
// that's stored first. phrases.stet then guesses which phrases recur in the translators' strings,
// from the repeats that repeats.stet finds. pool.stet stores those, and spells each string as spans
// of the text, which it looks up in substrings.stet's index.
import ../instruction { Span, max_address }
import ../template { Translation }
import ./old_text { OldText }
import ./phrases { Phrases, Search }
import ./pool { Pool, max_span_size }

// The translators' strings, each with the number of places in the code that push it. Strings of
// one size are stored in this order.
pub type Strings = Map<List<u8>, Int>

pub fn count_strings(edit strings: Strings, wording: Translation) {
  for piece in wording.pieces {
    if piece is :words(words) { strings.increment(words) }
  }
}

// How to find the text that's stored once. No one way is always the best.
pub type Way =
  | as_it_comes          // each string reuses what it can of those before it
  | by_phrases(Phrases)  // the phrases that recur are stored first

// Returns every way that's worth trying for these strings.
pub fn ways_for(strings: Strings) -> List<Way> {
  claim not result.is_empty()

  var searches: List<Search> = [
    Search {},
    Search { starts_finer: true },
    Search { is_backward: true },
  ]
  if strings.any((words, _) => words.size > max_span_size) {
    searches.push(Search { fits_spans: true, may_overlap: true })
  }

  [Way.as_it_comes] + phrases.cut(strings, searches).map(found => Way.by_phrases(found))
}

// Makes this way's search, or the plainest if it has none, for other strings.
pub fn Way.searched_again(self, strings: Strings) -> Way {
  search = if self is :by_phrases(found) { found.search } else { Search {} }
  :by_phrases(phrases.cut(strings, [search])[0])
}

pub data SharedText {
  bytes: List<u8>,
  // Where each surviving span of the original's text has gone.
  moved: Map<Span, Span>,
  // The spans that make each of the translators' strings when they're joined.
  spellings: Map<List<u8>, List<Span>>,
}

// Whether each moved span has the original's bytes, and each string is spelled exactly.
pub spec fn SharedText.is_right(self, original: [u8]) -> Bool {
  pool.has_moved(@moved, original, @bytes) and are_spelled(@spellings, @bytes)
}

pub spec fn are_spelled(spellings: Map<List<u8>, List<Span>>, text: [u8]) -> Bool {
  every words, spans in spellings { pool.spells(spans, text, words) }
}

// This is none if the text would take more than twice the memory that any machine has.
pub fn store(original: [u8], old_words: OldText, strings: Strings, way: Way) -> SharedText? {
  claim if result is some(text) { text.is_right(original) }

  var text = Pool()
  moved = text.carry_over(original, old_words.surviving)
  spellings = match way {
    :as_it_comes => try spell_each(strings, edit text)
    :by_phrases(found) => {
      _ = try spell_each(found.use_counts, edit text, found.search.may_overlap)

      // All the text is there now, so each string takes the fewest spans, however short they are.
      try spell_each(Map.of(strings.keys(), words => (words, 0)), edit text)
    }
  }

  SharedText { bytes: text.bytes, moved, spellings }
}

// The longest words go first, so that shorter ones can be found inside them.
fn spell_each(
  strings: Strings,
  edit text: Pool,
  may_overlap: Bool = false,
) -> Map<List<u8>, List<Span>>? {
  claim text.bytes.starts_with(old text.bytes)
  claim if result is some(spellings) { are_spelled(spellings, text.bytes) }

  var spellings = Map<List<u8>, List<Span>>()
  for entry in strings.entry_list().sorted_by(entry => -entry.key.size) {
    invariant text.bytes.starts_with(old text.bytes) and are_spelled(spellings, text.bytes)

    spec before = text.bytes
    spelled = text.spell(entry.key, entry.value, may_overlap)
    prove every words, spans in spellings { pool.spells(spans, text.bytes, words) } by {
      pool.more_text_spells_the_same(spans, before, words, text.bytes[before.size..])
    }

    spellings[entry.key] = spelled

    // A near miss is worth measuring, but the pool's index would grow huge for a huge catalog.
    if text.bytes.size > 2 * max_address { return none }
  }

  spellings
}
