// Finds where a string, or as much of its start as possible, occurs in a text that keeps growing.
// It's a suffix automaton, so a search takes time only for the bytes that match.

type Edge { byte: u8, to: Size }

// A state stands for all the substrings that end at the same set of places in the text.
type State {
  // The size of the longest of them.
  size: Size,
  // Where they first end.
  first_end: Size,
  // The state of their longest suffix that ends at more places. Only the root has none.
  suffix: Size?,
  edges: List<Edge> = [],
}

const root = 0

// `whole` is the state of the whole text.
pub type Index { states: List<State>, whole: Size }

pub data Match { offset: Size, size: Size }

pub fn Index.new() -> Index {
  Index { states: [State { size: 0, first_end: 0, suffix: none }], whole: root }
}

// Returns the first place that has the longest prefix of `wanted`, which may be empty.
pub fn Index.longest_prefix(self, wanted: [u8]) -> Match {
  var state: Size = root, size: Size = 0
  for byte in wanted {
    state = @edge(state, byte)?.to else break
    size += 1
  }

  Match { offset: @states[state].first_end - size, size }
}

fn Index.edge(self, from: Size, byte: u8) -> edit Edge? {
  @states[from].edges.first_where(edge => edge.byte == byte)
}

// Adds a byte to the end of the text.
pub fn Index.push(edit self, byte: u8) {
  added = @states.size
  size = @states[@whole].size + 1
  @states.push(State { size, first_end: size, suffix: root })

  var next: Size? = replace(edit @whole, added)
  while next is some(state) {
    if @edge(state, byte) is some(edge) {
      suffix = @split_if_needed(state, edge)
      @states[added].suffix = suffix
      return
    }

    @states[state].edges.push(Edge { byte, to: added })
    next = @states[state].suffix
  }
}

// The strings that come by this edge now end at one more place. If its state has longer strings
// too, which don't, they can't share it any more. Returns the state that the edge then leads to.
fn Index.split_if_needed(edit self, from: Size, edge: Edge) -> Size {
  size = @states[from].size + 1
  if @states[edge.to].size == size { return edge.to }

  shorter = @states.size
  @states.push(State { ..@states[edge.to], size })
  @states[edge.to].suffix = shorter

  var next: Size? = from
  while next is some(state) {
    edit old_edge = @edge(state, edge.byte) else break
    if old_edge.to != edge.to { break }
    old_edge.to = shorter
    next = @states[state].suffix
  }

  shorter
}
