// Traces the joins that lead to each display call, or to a fragment.
import ./flow { Flow, Value }
import ./fragments
import ./instruction { Instruction, Span }
import ./meaning
import ./program { Program }
import ./template { Piece }

// One of the values that are joined to make a message.
pub type Part =
  // text that the instruction at this index pushes for this message alone
  | scrap(index: Size, Span)
  // text that other code takes too, so it still has to be pushed
  | shared_scrap(index: Size, Span)
  | blank(Value)

// The `join` at this index puts together a run of a message's parts, which starts at `first_part`.
pub data Join { index: Size, first_part: Size }

// Why a message or a fragment is left alone.
pub table Obstacle  | message: Str {
  never_reached     | "no path leads to it"
  no_words          | "it only shows values that come from elsewhere"
  compared_or_saved | "it may be compared or saved, or name a file"
}

pub table Kind | heading: Str {
  message      | "Messages"
  fragment     | "Fragments"
}

// A fragment is traced, listed and translated as a message is, so this stands for either.
pub data Message {
  // The index of its display call, or of the `text` or the `join` that makes a fragment.
  index: Size,
  kind: Kind = :message,
  // These are in the order that they're shown. A fragment that one `text` makes has none.
  parts: List<Part> = [],
  // The joins that only serve this message. Each comes before those that feed it.
  joins: List<Join> = [],
  obstacle: Obstacle? = none,
  // The lowest indexes of the messages and fragments whose blanks a fragment may be. There's one
  // more than the catalog names, if there are others.
  fills: List<Size> = [],
}

pub fn Message.blanks(self) -> List<Value> {
  @parts.filter_map(part => if part is :blank(value) { value } else { none })
}

// Returns the indexes of the scraps and then the joins that only serve this message.
pub fn Message.own_indexes(self) -> List<Size> {
  claim every index in result { @owns(:made(index)) }

  scraps = @parts.filter_map(part => if part is :scrap(index, _) { index } else { none })
  scraps + @joins.map(join => join.index)
}

pub fn Message.template(self, source: Program) -> List<Piece> {
  claim meaning.marks_of_pieces(result) == meaning.marks_of_message(self, source)

  var pieces = List<Piece>(), blank_count: Size = 0
  if source.code[@index] is :text(span) { template.add_words(edit pieces, source.text_at(span)) }
  for at, part in @parts {
    invariant blank_count == @parts[..at].count(done => done is :blank(_))

    match part {
      :scrap(_, span) | :shared_scrap(_, span) =>
        template.add_words(edit pieces, source.text_at(span))
      :blank(_) => {
        blank_count += 1
        pieces.push(:blank(blank_count))
      }
    }
  }

  pieces
}

pub fn Part.value(self) -> Value {
  match self {
    :scrap(index, _) | :shared_scrap(index, _) => :made(index)
    :blank(value) => value
  }
}

// Whether the value is made by one of the scraps or the joins that only serve this message.
pub spec fn Message.owns(self, value: Value) -> Bool {
  has_scrap(@parts, value) or has_join(@joins, value)
}

pub spec fn has_scrap(parts: [Part], value: Value) -> Bool {
  any part in parts { part is :scrap(index, _) and value == :made(index) }
}

pub spec fn has_join(joins: [Join], value: Value) -> Bool {
  any join in joins { value == :made(join.index) }
}

// Whether it's text or a join that only one place takes, so a message that has it may remove it.
pub spec fn is_removable(value: Value, code: [Instruction], traced: Flow) -> Bool {
  value is :made(maker)
    and code.get(maker) is some(:text(_) | :plain(:join))
    and not traced.is_shared(value)
}

// Text is always part of a template, and a join that only one place takes is taken apart.
pub spec fn may_be_blank(value: Value, code: [Instruction], traced: Flow) -> Bool {
  not is_removable(value, code, traced)
    and not (value is :made(maker) and code.get(maker) is some(:text(_)))
}

pub spec fn Part.is_right(self, code: [Instruction], traced: Flow) -> Bool {
  match self {
    :scrap(index, span) => code.get(index) == :text(span) and not traced.is_shared(:made(index))
    :shared_scrap(index, span) => code.get(index) == :text(span) and traced.is_shared(:made(index))
    :blank(value) => may_be_blank(value, code, traced)
  }
}

// Puts the operands of each of these joins, in turn, in place of its value. This is none if a value
// isn't where its join says.
pub spec fn unjoined(values: [Value], joins: [Join], traced: Flow) -> [Value]? {
  last = joins.last() else return values
  before = try unjoined(values, joins[..joins.size - 1], traced)
  at = last.first_part
  if before.get(at) != :made(last.index) { return none }
  before[..at] + traced.operands_at(last.index) + before[at + 1..]
}

pub spec fn go_left_to_right(joins: [Join]) -> Bool {
  every at in 1..joins.size { joins[at - 1].first_part <= joins[at].first_part }
}

// Whether the instruction at this index is a display call, or makes a fragment.
pub spec fn Kind.is_at(self, index: Size, code: [Instruction], traced: Flow) -> Bool {
  match self {
    :message => code.get(index) == :plain(:show)
    :fragment => fragments.is_made_at(index, code, traced)
  }
}

// Whether its instruction takes just these parts, in this order, put together by these joins.
pub spec fn Message.is_traced_in(self, code: [Instruction], traced: Flow) -> Bool {
  @kind.is_at(@index, code, traced)
    and unjoined(traced.operands_at(@index), @joins, traced) == @parts.map(part => part.value())
    and (every part in @parts { part.is_right(code, traced) })
    and go_left_to_right(@joins)
    and (every join in @joins {
      code.get(join.index) == :plain(:join) and not traced.is_shared(:made(join.index))
    })
    and (every part in @parts { is_taken(part.value(), @index, @joins, traced) })
    and (every join in @joins { is_taken(:made(join.index), @index, @joins, traced) })
    and (every value in traced.operands_at(@index) { is_among(value, @parts, @joins) })
    and every at, join in @joins {
      every value in traced.operands_at(join.index) { is_among(value, @parts, @joins[at + 1..]) }
    }
}

// Whether the instruction at `last`, or one of these joins, takes the value.
pub spec fn is_taken(value: Value, last: Size, joins: [Join], traced: Flow) -> Bool {
  traced.operands_at(last).has(value)
    or any join in joins { traced.operands_at(join.index).has(value) }
}

pub spec fn is_among(value: Value, parts: [Part], joins: [Join]) -> Bool {
  (any part in parts { part.value() == value }) or any join in joins { value == :made(join.index) }
}

// Whether a display call's message is left alone just when NOTES.md says that it is.
pub spec fn Message.has_fair_obstacle(self, traced: Flow) -> Bool {
  is_worth_an_entry =
    (any part in @parts { part.has_words() }) or @parts.count(part => part is :blank(_)) >= 2
  match @obstacle {
    none => is_worth_an_entry
    some(:never_reached) => traced.operands.get(@index) is some(none) and @parts.is_empty()
    some(:no_words) => not is_worth_an_entry
    some(:compared_or_saved) => false
  }
}

spec fn Part.has_words(self) -> Bool {
  self is :scrap(_, span) | :shared_scrap(_, span) and span.size > 0
}

// Returns a Message for each display call, in the order of the code.
pub fn find(code: [Instruction], traced: Flow) -> List<Message> {
  // No display call is left out.
  claim every index, each in code {
    if each == :plain(:show) {
      any message in result { message.index == index }
    }
  }

  claim every message in result {
    message.obstacle == :never_reached or message.is_traced_in(code, traced)
  }

  claim every message in result {
    message.kind == :message and message.has_fair_obstacle(traced)
  }

  var messages = List<Message>()
  for index, each in code {
    if each == :plain(:show) { messages.push(message_at(index, code, traced)) }
  }

  messages
}

fn message_at(index: Size, code: [Instruction], traced: Flow) -> Message {
  require code[index] == :plain(:show)
  claim result.index == index and result.kind == :message and result.has_fair_obstacle(traced)
  claim result.obstacle == :never_reached or result.is_traced_in(code, traced)

  if traced.operands[index] is none { return Message { index, obstacle: :never_reached } }
  message = trace(index, :message, code, traced)
  has_words =
    message.parts.any(part => part is :scrap(_, span) | :shared_scrap(_, span) and span.size > 0)

  // Two blanks are worth an entry by themselves, since they may have to change places.
  if has_words or message.blanks().size >= 2 {
    message
  } else {
    Message { ..message, obstacle: :no_words }
  }
}

// Takes apart what the instruction at this index shows or joins.
pub fn trace(index: Size, kind: Kind, code: [Instruction], traced: Flow) -> Message {
  proved require kind.is_at(index, code, traced)
  claim result.index == index and result.kind == kind and result.obstacle is none
  claim result.is_traced_in(code, traced)

  // A chain of joins can be thousands long, so this keeps its own stack.
  var pending = traced.operands_of(index).reversed(), parts = List<Part>(), joins = List<Join>()
  while pending.pop() is some(value) {
    invariant unjoined(traced.operands_at(index), joins, traced)
      == parts.map(part => part.value()) + pending.reversed()
    invariant go_left_to_right(joins) and every join in joins { join.first_part <= parts.size }
    invariant every part in parts { part.is_right(code, traced) }
    invariant every join in joins {
      code.get(join.index) == :plain(:join) and not traced.is_shared(:made(join.index))
    }

    invariant every part in parts { is_taken(part.value(), index, joins, traced) }
    invariant every join in joins { is_taken(:made(join.index), index, joins, traced) }
    invariant every next in pending { is_taken(next, index, joins, traced) }
    invariant every shown in traced.operands_at(index) {
      pending.has(shown) or is_among(shown, parts, joins)
    }

    invariant every at, join in joins {
      every operand in traced.operands_at(join.index) {
        pending.has(operand) or is_among(operand, parts, joins[at + 1..])
      }
    }

    :made(maker) = value else {
      parts.push(:blank(value))
      continue
    }

    is_shared = traced.is_shared(value)
    match code[maker] {
      :text(span) =>
        parts.push(if is_shared { :shared_scrap(maker, span) } else { :scrap(maker, span) })
      :plain(:join) if not is_shared => {
        joins.push(Join { index: maker, first_part: parts.size })
        pending.append(traced.operands_of(maker).reversed())
      }
      else => parts.push(:blank(value))
    }
  }

  Message { index, kind, parts, joins }
}
