// Builds the text of a translated program, in which repeated text is stored once.
import ../instruction { Span }
import ./substrings { Match }

pub const max_span_size = 255

// Each further span of a string takes a `text` and a `join`.
pub const bytes_per_split = 5

pub type Pool { pub readonly bytes: List<u8> = [], index: substrings.Index = substrings.Index() }

pub fn Pool.new() -> Pool { Pool {} }

// The index only proposes a match. It's compared here, so the proofs needn't trust the index.
fn Pool.longest_prefix(self, wanted: [u8]) -> Match {
  claim result.size <= wanted.size and result.offset + result.size <= @bytes.size
  claim @bytes[result.offset..result.offset + result.size] == wanted[..result.size]

  found = @index.longest_prefix(wanted)
  if @bytes[found.offset..found.offset + found.size] != wanted[..found.size] {
    panic("the index has the same text as the pool")
  }

  found
}

fn Pool.extend(edit self, more: [u8]) {
  claim @bytes == old @bytes + more

  @bytes.extend(more)
  for byte in more { @index.push(byte) }
}

// Returns where the bytes are, after adding them if they aren't there yet.
fn Pool.store_whole(edit self, wanted: [u8]) -> Size {
  claim @bytes.starts_with(old @bytes)
  claim result + wanted.size <= @bytes.size and @bytes[result..result + wanted.size] == wanted

  found = @longest_prefix(wanted)
  if found.size == wanted.size { return found.offset }
  @extend(wanted)
  @bytes.size - wanted.size
}

// A stretch of the original text, and the spans in it.
type Run { start: Size, end: Size, spans: List<Span> }
  claim every span in @spans { @start <= span.offset and span.offset + span.size <= @end }

// Spans that overlap are moved together, so that they never take more room than they did.
fn runs_of(spans: [Span]) -> List<Run> {
  claim every span in spans {
    any run in result { run.spans.has(span) }
  }

  var runs = List<Run>()
  for span in spans.sorted_by(span => span.offset) {
    end = span.offset + span.size
    if edit runs.last() is some(run) and span.offset < run.end {
      run.end = max(run.end, end)
      run.spans.push(span)
    } else {
      runs.push(Run { start: span.offset, end, spans: [span] })
    }
  }

  runs
}

// Copies these spans of the original text, and returns where each one is now.
pub fn Pool.carry_over(edit self, original: [u8], spans: [Span]) -> Map<Span, Span> {
  claim every span in spans { result.has(span) }
  claim has_moved(result, original, @bytes)

  var moved = Map<Span, Span>()
  runs = runs_of(spans).sorted_by(run => run.start - run.end)
  for at, run in runs {
    offset = @store_whole(original[run.start..run.end])
    for span in run.spans {
      invariant has_moved(moved, original, @bytes)
      invariant every done in runs[..at] {
        every each in done.spans { moved.has(each) }
      }

      moved[span] = Span { ..span, offset: offset + (span.offset - run.start) }
    }
  }

  moved
}

// Whether each span of the original has the same bytes where it now is in the text.
pub spec fn has_moved(moved: Map<Span, Span>, original: [u8], text: [u8]) -> Bool {
  every span, now in moved {
    now.bytes_in(text) is some(bytes) and span.bytes_in(original) == bytes
  }
}

// Returns spans that spell the words when they're joined. `use_count` places in the code will
// each push those spans, so a repeat is only shared if it saves more than splitting costs them.
// With `may_overlap`, words that start with the pool's last bytes go on from those.
pub fn Pool.spell(
  edit self,
  words: [u8],
  use_count: Size,
  may_overlap: Bool = false,
) -> List<Span> {
  claim @bytes.starts_with(old @bytes)
  claim spells(result, @bytes, words)

  var spans = List<Span>(), at: Size = 0
  while at < words.size {
    invariant spells(spans, @bytes, words[..at])

    found = @longest_prefix(words[at..].first_items(max_span_size))
    can_grow = spans.last() is some(last)
      and last.offset + last.size == @bytes.size
      and last.size < max_span_size

    is_at_end = found.offset + found.size == @bytes.size
    overlaps = may_overlap and at == 0 and is_at_end and found.size > 0
    if overlaps or is_worth_sharing(words[at..], found.size, use_count, can_grow, is_at_end) {
      spans.push(Span { offset: found.offset, size: u8(found.size) })
      at += found.size
    } else {
      if not can_grow { spans.push(Span { offset: @bytes.size, size: 0 }) }
      spans[spans.size - 1].size += 1
      proof more_text_spells_the_same(
        spans[..spans.size - 1],
        @bytes,
        words[..at + 1 - spans[spans.size - 1].size],
        words[at..at + 1],
      )
      @extend(words[at..at + 1])
      at += 1
    }
  }

  spans
}

// Whether to share the first `size` bytes of `rest`, which the pool has, or to add a new byte to
// it. `can_grow` says that the span before them could take that byte, and `is_at_end` that they're
// the last bytes of the pool.
fn is_worth_sharing(
  rest: [u8],
  size: Size,
  use_count: Size,
  can_grow: Bool,
  is_at_end: Bool,
) -> Bool {
  claim if result { size > 0 }

  split_cost = bytes_per_split * use_count

  // A run such as "======" repeats the bytes that were just added. It's cheaper to add more of them
  // until they take as much room as the spans that repeat them.
  if can_grow and is_at_end and size < max_span_size {
    more_of_run = rest[size..].common_prefix(rest).size
    if size * size < split_cost * more_of_run { return false }
  }

  size > split_cost * (Int(can_grow) + Int(size < rest.size))
}

pub spec fn spells(spans: [Span], text: [u8], words: [u8]) -> Bool {
  last = spans.last() else return words.is_empty()
  last.size <= words.size
    and last.offset + last.size <= text.size
    and text[last.offset..last.offset + last.size] == words[words.size - last.size..]
    and spells(spans[..spans.size - 1], text, words[..words.size - last.size])
}

pub proof fn more_text_spells_the_same(spans: [Span], text: [u8], words: [u8], more: [u8]) {
  require spells(spans, text, words)
  claim spells(spans, text + more, words)

  last = spans.last() else return
  more_text_spells_the_same(spans[..spans.size - 1], text, words[..words.size - last.size], more)
}
