// What it means for rewritten code to be right. Only claims use this module.
import ./arrange { Item }
import ./catalog { Translated }
import ./flow { Flow, Value }
import ./instruction { Instruction }
import ./messages { Message, Part }
import ./template { Piece }

// Says which values are on the rewritten program's stack in place of each of the original's. One
// that isn't removed stands for itself.
pub spec data StandIns { of_removed: SpecMap<Value, Values> }

pub spec data Values { list: List<Value> }

pub spec fn StandIns.is_removed(self, value: Value) -> Bool { @of_removed.has(value) }

pub spec fn StandIns.of(self, value: Value) -> [Value] {
  if @of_removed.get(value) is some(values) { values.list } else { [value] }
}

pub spec fn StandIns.of_all(self, values: [Value]) -> [Value] {
  values.flat_map(value => @of(value))
}

// The values that the instruction at this index joins, if it's a join.
pub spec fn joined_at(index: Size, code: [Instruction], traced: Flow) -> [Value] {
  if code.get(index) == :plain(:join) { traced.operands_at(index) } else { [] }
}

pub spec fn is_translated(index: Int, translated: [Translated]) -> Bool {
  any each in translated { each.message.index == index }
}

// Whether a value that's removed only goes to a join that's removed, or a translated display call.
// So nothing that's compared, names a file, is stored or is shown by another message is removed.
pub spec fn leaves_the_rest(
  stand_ins: StandIns,
  translated: [Translated],
  code: [Instruction],
  traced: Flow,
) -> Bool {
  (every merge in traced.merges { not stand_ins.is_removed(merge.0) })
    and every index in 0..code.size {
      stand_ins.is_removed(:made(index))
        or is_translated(index, translated)
        or every value in flow.taken_at(index, code, traced.operands) {
          not stand_ins.is_removed(value)
        }
    }
}

// A message is spelled out one character or blank at a time. Blanks are numbered from 1.
pub spec type Mark = character(u8) | blank(Int) | stray

pub spec fn characters(words: [u8]) -> [Mark] { words.map(byte => Mark.character(byte)) }

pub spec fn marks_of_piece(piece: Piece) -> [Mark] {
  match piece {
    :words(words) => characters(words)
    :blank(number) => [Mark.blank(number)]
  }
}

// The parts that are still pushed once their message is translated, and wait for its display call.
pub spec fn waiting(parts: [Part]) -> [Part] { parts.filter(part => part is not :scrap(_, _)) }

// Whether those parts are just what's on the stack in place of the string that it used to show.
pub spec fn has_its_parts_waiting(message: Message, stand_ins: StandIns, traced: Flow) -> Bool {
  stand_ins.of_all(traced.operands_at(message.index))
    == waiting(message.parts).map(part => part.value())
}

// `stack` has the part that's in each slot.
pub spec fn marks_of_item(item: Item, stack: [Part], text: [u8]) -> [Mark] {
  match item {
    :text(span) if span.bytes_in(text) is some(words) => characters(words)
    :value(slot) if stack.get(slot) is some(:blank(_)) => [
      Mark.blank(stack[..slot].count(part => part is :blank(_)) + 1),
    ]
    else => [Mark.stray]
  }
}

// Whether the code turns a message's waiting parts into one string, which has the translator's
// words, and each blank's own value where the translator put its number.
pub spec fn joins_translation(code: [Instruction], translated: Translated, text: [u8]) -> Bool {
  stack = waiting(translated.message.parts)
  arrange.after_running(code, arrange.singly(range_list(0, stack.size))) is some([items])
    and items.flat_map(item => marks_of_item(item, stack, text))
      == translated.translation.pieces.flat_map(piece => marks_of_piece(piece))
}
