// Traces the joins that lead to each display call, or to a fragment.
import ./flow { Flow, Value }
import ./instruction { Instruction, Span }
import ./meaning
import ./program { Program }
import ./template { Piece }

// One of the values that are joined to make a message.
pub type Part =
  // text that the instruction at this index pushes for this message alone
  | scrap(index: Size, Span)
  // text that other code takes too, so it still has to be pushed
  | shared_scrap(index: Size, Span)
  | blank(Value)

// Why a message or a fragment is left alone.
pub table Obstacle | message: Str {
  never_reached    | "no path leads to it"
  no_words         | "it only shows values that come from elsewhere"
  chosen_words     | "some of its words depend on a branch or a loop"
  shared_join      | "some of its words are joined for other code too"
  kept             | "it may be compared or saved, or name a file"
}

pub table Kind | heading: Str {
  message      | "Messages"
  fragment     | "Fragments"
}

// A fragment is traced, listed and translated as a message is, so this stands for either.
pub data Message {
  // The index of its display call, or of the `text` or the `join` that makes a fragment.
  index: Size,
  kind: Kind = :message,
  // These are in the order that they're shown. A fragment that one `text` makes has none.
  parts: List<Part> = [],
  // The indexes of the joins that only serve this message. Each comes before those that feed it.
  joins: List<Size> = [],
  obstacle: Obstacle? = none,
  // The lowest indexes of the messages and fragments whose blanks a fragment may be. There's one
  // more than the catalog names, if there are others.
  fills: List<Size> = [],
}

pub fn Message.blanks(self) -> List<Value> {
  @parts.filter_map(part => if part is :blank(value) { value } else { none })
}

pub fn Message.template(self, source: Program) -> List<Piece> {
  claim meaning.marks_of_pieces(result) == meaning.marks_of_message(self, source)

  var pieces = List<Piece>(), blank_count: Size = 0
  if source.code[@index] is :text(span) { template.add_words(edit pieces, source.text_at(span)) }
  for at, part in @parts {
    invariant blank_count == @parts[..at].count(done => done is :blank(_))

    match part {
      :scrap(_, span) | :shared_scrap(_, span) =>
        template.add_words(edit pieces, source.text_at(span))
      :blank(_) => {
        blank_count += 1
        pieces.push(:blank(blank_count))
      }
    }
  }

  pieces
}

pub spec fn Part.value(self) -> Value {
  match self {
    :scrap(index, _) | :shared_scrap(index, _) => :made(index)
    :blank(value) => value
  }
}

// Whether it's text or a join that only one place takes, so a message that has it may remove it.
pub spec fn is_removable(value: Value, code: [Instruction], traced: Flow) -> Bool {
  value is :made(maker)
    and code.get(maker) is some(:text(_) | :plain(:join))
    and not traced.is_shared(value)
}

spec fn Part.is_right(self, code: [Instruction], traced: Flow) -> Bool {
  match self {
    :scrap(index, span) => code.get(index) == :text(span) and not traced.is_shared(:made(index))
    :shared_scrap(index, span) => code.get(index) == :text(span) and traced.is_shared(:made(index))
    :blank(value) => not is_removable(value, code, traced)
      and not (value is :made(maker) and code.get(maker) is some(:text(_)))
  }
}

// Puts the operands of each of these joins, in turn, in place of its value.
pub spec fn unjoined(values: [Value], joins: [Size], traced: Flow) -> [Value] {
  last = joins.last() else return values
  before = unjoined(values, joins[..joins.size - 1], traced)
  at = before.find(:made(last)) else return before
  before[..at] + traced.operands_at(last) + before[at + 1..]
}

// Whether the display call shows just these parts, in this order, put together by these joins.
pub spec fn Message.is_traced_in(self, code: [Instruction], traced: Flow) -> Bool {
  code.get(@index) == :plain(:show)
    and @parts.map(part => part.value()) == unjoined(traced.operands_at(@index), @joins, traced)
    and (every part in @parts { part.is_right(code, traced) })
    and (every index in @joins {
      code.get(index) == :plain(:join) and not traced.is_shared(:made(index))
    })
    and (every part in @parts { is_taken(part.value(), @index, @joins, traced) })
    and (every index in @joins { is_taken(:made(index), @index, @joins, traced) })
    and (every value in traced.operands_at(@index) { is_among(value, @parts, @joins) })
    and every at, index in @joins {
      every value in traced.operands_at(index) { is_among(value, @parts, @joins[at + 1..]) }
    }
}

// Whether the display call or one of these joins takes the value.
pub spec fn is_taken(value: Value, display_call: Size, joins: [Size], traced: Flow) -> Bool {
  traced.operands_at(display_call).has(value)
    or any index in joins { traced.operands_at(index).has(value) }
}

pub spec fn is_among(value: Value, parts: [Part], joins: [Size]) -> Bool {
  (any part in parts { part.value() == value }) or (value is :made(index) and joins.has(index))
}

// Whether it's only left alone for a reason that NOTES.md gives.
spec fn Message.has_fair_obstacle(self, code: [Instruction], traced: Flow) -> Bool {
  match @obstacle {
    none => any part in @parts { part.has_words() }
    some(:never_reached) => traced.operands.get(@index) is some(none)
    some(:no_words) => every part in @parts { not part.has_words() }
    some(:kept) => false
    some(:chosen_words | :shared_join) => any part in @parts {
      part is :blank(value) and is_joined_or_merged(value, code, traced)
    }
  }
}

spec fn Part.has_words(self) -> Bool {
  self is :scrap(_, span) | :shared_scrap(_, span) and span.size > 0
}

spec fn is_joined_or_merged(value: Value, code: [Instruction], traced: Flow) -> Bool {
  (value is :made(maker) and code.get(maker) == :plain(:join))
    or any merge in traced.merges { merge.1 == value }
}

// Whether any of the program's words go into the value, through this many joins and merges.
spec fn holds_words(value: Value, steps: Int, code: [Instruction], traced: Flow) -> Bool {
  if steps <= 0 { return is_words(value, code, traced) }
  any smaller: Value {
    goes_into(smaller, value, code, traced) and holds_words(smaller, steps - 1, code, traced)
  }
}

spec fn is_words(value: Value, code: [Instruction], traced: Flow) -> Bool {
  value is :made(maker)
    and traced.operands.get(maker) is some(some(_))
    and code.get(maker) is some(:text(span))
    and span.size > 0
}

spec fn goes_into(value: Value, larger: Value, code: [Instruction], traced: Flow) -> Bool {
  traced.merges.has((value, larger))
    or (larger is :made(maker) and meaning.joined_at(maker, code, traced).has(value))
}

spec fn is_joined_file_name(value: Value, code: [Instruction], traced: Flow) -> Bool {
  value is :made(maker) and code.get(maker) == :plain(:join) and any index, each in code {
    each is :plain(:read_file | :write_file) and traced.operands_at(index).first() == value
  }
}

// Returns a Message for each display call, in the order of the code.
pub fn find(code: [Instruction], traced: Flow) -> List<Message> {
  // No display call is left out.
  claim every index, each in code {
    if each == :plain(:show) {
      any message in result { message.index == index }
    }
  }

  claim every message in result {
    message.obstacle == :never_reached or message.is_traced_in(code, traced)
  }

  claim every message in result { message.has_fair_obstacle(code, traced) }

  // No join or branch hides words in a blank, where they'd leave a translation half in English.
  claim every message in result {
    every part in message.parts {
      every steps: Int {
        if message.obstacle is none
            and part is :blank(value)
            and holds_words(value, steps, code, traced) {
          is_joined_file_name(value, code, traced)
        }
      }
    }
  }

  hidden = hidden_words(code, traced)
  var messages = List<Message>()
  for index, each in code {
    if each == :plain(:show) { messages.push(message_at(index, code, traced, hidden)) }
  }

  messages
}

fn message_at(index: Size, code: [Instruction], traced: Flow, hidden: Set<Value>) -> Message {
  require code[index] == :plain(:show)
  proved require every value in hidden { may_hold_words(value, code, traced) }
  claim if result.obstacle is none {
    every part in result.parts {
      if part is :blank(value) { not hidden.has(value) }
    }
  }

  claim result.index == index and result.has_fair_obstacle(code, traced)
  claim result.obstacle == :never_reached or result.is_traced_in(code, traced)

  if traced.operands[index] is none { return Message { index, obstacle: :never_reached } }
  message = trace(index, :message, code, traced)
  Message { ..message, obstacle: obstacle_in(message.parts, hidden) }
}

// Takes apart what the instruction at this index shows or joins.
pub fn trace(index: Size, kind: Kind, code: [Instruction], traced: Flow) -> Message {
  // A chain of joins can be thousands long, so this keeps its own stack.
  var pending = traced.operands_of(index).reversed(), parts = List<Part>(), joins = List<Size>()
  while pending.pop() is some(value) {
    invariant parts.map(part => part.value()) + pending.reversed()
      == unjoined(traced.operands_at(index), joins, traced)
    invariant every part in parts { part.is_right(code, traced) }
    invariant every join in joins {
      code.get(join) == :plain(:join) and not traced.is_shared(:made(join))
    }

    invariant every part in parts { is_taken(part.value(), index, joins, traced) }
    invariant every join in joins { is_taken(:made(join), index, joins, traced) }
    invariant every next in pending { is_taken(next, index, joins, traced) }
    invariant every shown in traced.operands_at(index) {
      pending.has(shown) or is_among(shown, parts, joins)
    }

    invariant every at, join in joins {
      every operand in traced.operands_at(join) {
        pending.has(operand) or is_among(operand, parts, joins[at + 1..])
      }
    }

    :made(maker) = value else {
      parts.push(:blank(value))
      continue
    }

    is_shared = traced.is_shared(value)
    match code[maker] {
      :text(span) =>
        parts.push(if is_shared { :shared_scrap(maker, span) } else { :scrap(maker, span) })
      :plain(:join) if not is_shared => {
        joins.push(maker)
        pending.append(traced.operands_of(maker).reversed())
      }
      else => parts.push(:blank(value))
    }
  }

  Message { index, kind, parts, joins }
}

fn obstacle_in(parts: [Part], hidden: Set<Value>) -> Obstacle? {
  claim match result {
    none => (any part in parts { part.has_words() }) and every part in parts {
      if part is :blank(value) { not hidden.has(value) }
    }
    some(:never_reached | :kept) => false
    some(:no_words) => every part in parts { not part.has_words() }
    some(:chosen_words | :shared_join) => any part in parts {
      part is :blank(value) and hidden.has(value)
    }
  }

  var has_words = false
  for part in parts {
    match part {
      :scrap(_, span) | :shared_scrap(_, span) => has_words = has_words or span.size > 0
      :blank(value) => if hidden.has(value) {
        return if value is :merged(_, _) { :chosen_words } else { :shared_join }
      }
    }
  }

  if has_words { none } else { :no_words }
}

// Returns the values that would hide words from the translator if they were blanks. A file's name
// that's joined isn't among them, since it's right to show that as it is.
fn hidden_words(code: [Instruction], traced: Flow) -> Set<Value> {
  claim every value in result { may_hold_words(value, code, traced) }
  claim has_all_that_hide_words(result, code, traced)

  var hidden = values_with_words(code, traced)
  for index, each in code {
    if each is :plain(:read_file | :write_file)
        and traced.operands[index] is some([:made(maker), ..])
        and code[maker] == :plain(:join) {
      hidden.swap_remove(:made(maker))
    }
  }

  hidden
}

spec fn has_all_that_hide_words(hidden: Set<Value>, code: [Instruction], traced: Flow) -> Bool {
  every value: Value {
    every steps: Int {
      if holds_words(value, steps, code, traced) {
        hidden.has(value) or is_joined_file_name(value, code, traced)
      }
    }
  }
}

// Returns the program's words, and all that they're joined or merged into.
fn values_with_words(code: [Instruction], traced: Flow) -> Set<Value> {
  claim every value in result { may_hold_words(value, code, traced) }
  claim every value: Value {
    every steps: Int {
      if holds_words(value, steps, code, traced) { result.has(value) }
    }
  }

  var pending = List<Value>()
  for index, each in code {
    invariant every next in pending { may_hold_words(next, code, traced) }
    invariant every done in 0..index {
      if is_words(:made(done), code, traced) { pending.has(:made(done)) }
    }

    if traced.operands[index] is not none and each is :text(span) and span.size > 0 {
      pending.push(:made(index))
    }
  }

  larger_values = larger_values_of(code, traced)
  var found = Set<Value>()
  while pending.pop() is some(value) {
    invariant every next in pending { may_hold_words(next, code, traced) }
    invariant every seen in found { may_hold_words(seen, code, traced) }
    invariant every words: Value {
      if is_words(words, code, traced) { found.has(words) or pending.has(words) }
    }

    invariant every seen in found {
      every larger: Value {
        if goes_into(seen, larger, code, traced) { found.has(larger) or pending.has(larger) }
      }
    }

    if found.add(value) and larger_values.get(value) is some(larger) { pending.extend(larger) }
  }

  prove every value: Value {
    every steps: Int {
      if holds_words(value, steps, code, traced) { found.has(value) }
    }
  } by {
    words_stay_within(found, value, steps, code, traced)
  }

  found
}

proof fn words_stay_within(
  found: Set<Value>,
  value: Value,
  steps: Int,
  code: [Instruction],
  traced: Flow,
) {
  require every words: Value {
    if is_words(words, code, traced) { found.has(words) }
  }

  require every seen in found {
    every larger: Value {
      if goes_into(seen, larger, code, traced) { found.has(larger) }
    }
  }

  claim if holds_words(value, steps, code, traced) { found.has(value) }
  decreases max(steps, 0)

  if steps > 0 {
    prove every smaller: Value {
      if holds_words(smaller, steps - 1, code, traced) { found.has(smaller) }
    } by {
      words_stay_within(found, smaller, steps - 1, code, traced)
    }
  }
}

// Returns the values that each value is joined or merged into.
fn larger_values_of(code: [Instruction], traced: Flow) -> Map<Value, List<Value>> {
  claim every _, larger in result {
    every next in larger { may_hold_words(next, code, traced) }
  }

  claim every value: Value {
    every larger: Value {
      if goes_into(value, larger, code, traced) { is_listed(result, value, larger) }
    }
  }

  var larger_values = Map<Value, List<Value>>()
  for at, merge in traced.merges {
    invariant every _, larger in larger_values {
      every next in larger { may_hold_words(next, code, traced) }
    }

    invariant every done in traced.merges[..at] { is_listed(larger_values, done.0, done.1) }

    larger_values.get_or_insert(merge.0, []).push(merge.1)
  }

  for index, each in code {
    invariant every _, larger in larger_values {
      every next in larger { may_hold_words(next, code, traced) }
    }

    invariant every done in traced.merges { is_listed(larger_values, done.0, done.1) }
    invariant every done in 0..index {
      every value in meaning.joined_at(done, code, traced) {
        is_listed(larger_values, value, :made(done))
      }
    }

    if each != :plain(:join) { continue }
    operands = traced.operands[index] else continue
    for at, value in operands {
      invariant every _, larger in larger_values {
        every next in larger { may_hold_words(next, code, traced) }
      }

      invariant every done in traced.merges { is_listed(larger_values, done.0, done.1) }
      invariant every done in 0..index {
        every operand in meaning.joined_at(done, code, traced) {
          is_listed(larger_values, operand, :made(done))
        }
      }

      invariant every done in operands[..at] { is_listed(larger_values, done, :made(index)) }

      larger_values.get_or_insert(value, []).push(:made(index))
    }
  }

  larger_values
}

spec fn is_listed(larger_values: Map<Value, List<Value>>, value: Value, larger: Value) -> Bool {
  larger_values.get(value) is some(listed) and listed.has(larger)
}

spec fn may_hold_words(value: Value, code: [Instruction], traced: Flow) -> Bool {
  (value is :made(maker) and code.get(maker) is some(:text(_)))
    or is_joined_or_merged(value, code, traced)
}
