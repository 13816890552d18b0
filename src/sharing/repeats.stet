// Finds all the text that occurs more than once in some strings, by sorting their suffixes.
import ./pool { max_span_size }

// Text that occurs at `count` places, and doesn't go on the same way at all of them. `shorter` is
// the longest repeat that it starts with.
pub data Repeat { size: Size, count: Size = 0, shorter: Size = empty }

// This repeat has no bytes, and ends each chain of shorter ones.
pub const empty = 0

// `longest_at` has the longest repeat that starts at each byte, through all the strings in turn.
pub data Repeats { all: List<Repeat>, longest_at: List<Size> }

// A repeat that the sorted suffixes have started with since the one with this rank.
type Open { repeat: Size, first_rank: Size }

// No repeat is longer than a span, or goes past the end of a string.
pub fn find(strings: [List<u8>]) -> Repeats {
  var suffixes = List<([u8], Size)>()
  for words in strings {
    for at in 0..words.size {
      suffixes.push((words[at..].first_items(max_span_size), suffixes.size))
    }
  }

  suffixes.sort_by(suffix => suffix.0)

  var all: List<Repeat> = [Repeat { size: 0 }], longest_at = List.filled(suffixes.size, Size(empty))
  var open = Open { repeat: empty, first_rank: 0 }, outer = List<Open>()
  for rank, (suffix, position) in suffixes {
    in_common = if suffixes.get(rank + 1) is some((next, _)) {
      suffix.common_prefix(next).size
    } else {
      0
    }

    if in_common > all[open.repeat].size {
      outer.push(replace(edit open, Open { repeat: all.size, first_rank: rank }))
      all.push(Repeat { size: in_common })
    }

    longest_at[position] = open.repeat
    while all[open.repeat].size > in_common {
      closed = replace(edit open, outer.pop() else panic("the empty repeat is never closed"))
      if in_common > all[open.repeat].size {
        outer.push(replace(edit open, Open { ..closed, repeat: all.size }))
        all.push(Repeat { size: in_common })
      }

      all[closed.repeat].count = rank + 1 - closed.first_rank
      all[closed.repeat].shorter = open.repeat
    }
  }

  Repeats { all, longest_at }
}
