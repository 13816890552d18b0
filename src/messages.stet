// Traces the joins that lead to each display call.
import ./flow { Flow, Value }
import ./instruction { Instruction, Span }
import ./program { Program }
import ./template { Piece }

// One of the values that are joined to make a message.
pub type Part =
  // text that the instruction at this index pushes for this message alone
  | scrap(index: Size, Span)
  | shared_scrap(Span)  // text that other code takes too, so it still has to be pushed
  | blank(Value)

// Why a message can't be traced.
pub table Obstacle | message: Str {
  never_reached    | "no path leads to it"
  no_words         | "it only shows values that come from elsewhere"
  chosen_words     | "some of its words depend on a branch or a loop"
  shared_join      | "some of its words are joined for other code too"
}

pub data Message {
  // The index of its display call.
  index: Size,
  // These are in the order that they're shown.
  parts: List<Part> = [],
  // The indexes of the joins that only serve this message. Each comes before those that feed it.
  joins: List<Size> = [],
  obstacle: Obstacle? = none,
}

pub fn Message.blanks(self) -> List<Value> {
  @parts.filter_map(part => if part is :blank(value) { value } else { none })
}

pub fn Message.template(self, source: Program) -> List<Piece> {
  var pieces = List<Piece>(), blank_count: Size = 0
  for part in @parts {
    match part {
      :scrap(_, span) | :shared_scrap(span) => template.add_words(edit pieces, source.text_at(span))
      :blank(_) => {
        blank_count += 1
        pieces.push(:blank(blank_count))
      }
    }
  }

  pieces
}

// Returns a Message for each display call, in the order of the code.
pub fn find(code: [Instruction], traced: Flow) -> List<Message> {
  // No display call is left out.
  claim every index, each in code {
    if each == :plain(:show) {
      any message in result { message.index == index }
    }
  }

  hidden = hidden_words(code, traced)
  var messages = List<Message>()
  for index, each in code {
    if each == :plain(:show) { messages.push(message_at(index, code, traced, hidden)) }
  }

  messages
}

fn message_at(index: Size, code: [Instruction], traced: Flow, hidden: Set<Value>) -> Message {
  claim result.index == index

  // A chain of joins can be thousands long, so this keeps its own stack.
  var pending = copy traced.operands[index] else return Message { index, obstacle: :never_reached }
  var parts = List<Part>(), joins = List<Size>()
  while pending.pop() is some(value) {
    :made(maker) = value else {
      parts.push(:blank(value))
      continue
    }

    is_shared = traced.is_shared(value)
    match code[maker] {
      :text(span) => parts.push(if is_shared { :shared_scrap(span) } else { :scrap(maker, span) })
      :plain(:join) if not is_shared => {
        joins.push(maker)
        pending.append(traced.operands_of(maker).reversed())
      }
      else => parts.push(:blank(value))
    }
  }

  Message { index, obstacle: obstacle_in(parts, hidden), parts, joins }
}

fn obstacle_in(parts: [Part], hidden: Set<Value>) -> Obstacle? {
  var has_words = false
  for part in parts {
    match part {
      :scrap(_, span) | :shared_scrap(span) => has_words = has_words or span.size > 0
      :blank(value) => if hidden.has(value) {
        return if value is :merged(_, _) { :chosen_words } else { :shared_join }
      }
    }
  }

  if has_words { none } else { :no_words }
}

// Returns the values that would hide words from the translator if they were blanks. A value that's
// compared or names a file isn't among them, since it's right to show that as it is.
fn hidden_words(code: [Instruction], traced: Flow) -> Set<Value> {
  var goes_into = Map<Value, List<Value>>(), pending = List<Value>()
  for (value, merged) in traced.merges { goes_into.get_or_insert(value, []).push(merged) }
  for index, each in code {
    operands = traced.operands[index] else continue
    if each is :text(span) and span.size > 0 { pending.push(:made(index)) }
    if each == :plain(:join) {
      for value in operands { goes_into.get_or_insert(value, []).push(:made(index)) }
    }
  }

  var has_words = Set<Value>()
  while pending.pop() is some(value) {
    if has_words.add(value) and goes_into.get(value) is some(larger) { pending.extend(larger) }
  }

  has_words.difference(keys(code, traced))
}

// Returns the values that are compared, or that name a file.
pub fn keys(code: [Instruction], traced: Flow) -> Set<Value> {
  var found = Set<Value>()
  for index, each in code {
    operands = traced.operands[index] else continue
    if each == :plain(:equal) { found.extend(operands) }
    if each is :plain(:read_file | :write_file) { found.add(operands[0]) }
  }

  found
}
