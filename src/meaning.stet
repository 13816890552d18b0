// What it means for a template, and for rewritten code, to be right. Only claims use this module.
import ./arrange { Item }
import ./catalog { Translated }
import ./flow { Flow, Value }
import ./instruction { Instruction, Span }
import ./machine { stack_size }
import ./messages { Message, Part }
import ./program { Program }
import ./steps { Step }
import ./template { Piece }

// The code that took the place of the original's instruction at an index runs from the start with
// that index to the next.
pub spec data Changes {
  starts: List<Size>,
  steps: Map<Size, Step>,
  stand_ins: StandIns,
  contents: Contents,
}

pub spec fn Changes.at(self, index: Int, rewritten: Program) -> [Instruction] {
  if not 0 <= index < @starts.size - 1 { return [] }
  (start, end) = (@starts[index], @starts[index + 1])
  if start <= end <= rewritten.code.size { rewritten.code[start..end] } else { [] }
}

// Whether the new code at a message's or a fragment's instruction makes a string of just the
// translator's words, with each blank's own value where its number stands. Inner steps may have
// made some of that string already. A message is then shown, and a fragment goes wherever the
// original went.
pub spec fn Changes.show_translation(
  self,
  translated: Translated,
  traced: Flow,
  rewritten: Program,
) -> Bool {
  index = translated.message.index
  step = @steps.get(index) else return false
  code = @at(index, rewritten)
  has_its_parts_waiting(step, traced.operands_at(index), @stand_ins)
    and @contents.spell_out(marks_of_step(step)) == marks_of_translation(translated)
    and not @stand_ins.is_removed(:made(index))
    and not @contents.is_inner(:made(index))
    and match translated.message.kind {
      :message => code.last() == :plain(:show)
        and joins_wording(code[..code.size - 1], step, is_shown: true, text: rewritten.text)
      :fragment => joins_wording(code, step, is_shown: false, text: rewritten.text)
    }
}

// Whether the new code has nothing but the replacements, and all that aren't translated
// do what their instructions did.
pub spec fn Changes.keep_the_rest(
  self,
  source: Program,
  traced: Flow,
  translated: [Translated],
  rewritten: Program,
) -> Bool {
  are_starts_in(@starts, rewritten.code, source.code.size)
    and (every value: Value {
      if @stand_ins.is_removed(value) or @contents.is_inner(value) {
        value is :made(index) and index < source.code.size
      }
    })
    and (every value: Value {
      if @stand_ins.is_removed(value) { only_serves(value, translated, source.code, traced) }
    })
    and every index in 0..source.code.size {
      @keep_instruction(index, source, traced, translated, rewritten)
    }
}

pub spec fn Changes.keep_instruction(
  self,
  index: Size,
  source: Program,
  traced: Flow,
  translated: [Translated],
  rewritten: Program,
) -> Bool {
  original = source.code.get(index) else return false
  code = @at(index, rewritten)
  if @stand_ins.is_removed(:made(index)) {
    // Its operands stay on the stack, and are all that stands in for its value.
    return original is :text(_) | :plain(:join)
      and code.is_empty()
      and @stand_ins.of(:made(index)) == @stand_ins.of_all(joined_at(index, source.code, traced))
  }

  if @contents.is_inner(:made(index)) {
    // Its string has new contents, but goes nowhere but to translations, which allow for that.
    return original is :text(_) | :plain(:join)
      and is_only_dropped(:made(index), translated, source.code, traced)
      and @steps.get(index) is some(step)
      and has_its_parts_waiting(step, joined_at(index, source.code, traced), @stand_ins)
      and joins_wording(code, step, is_shown: false, text: rewritten.text)
      and @contents.spell_out(marks_of_step(step)) == @contents.of(:made(index))
  }

  match original {
    :text(_) | :plain(:join | :show) if is_translated(index, translated) => true
    _ if serves(index, translated) => false
    :text(span) => pushes_the_same(code, span, source, rewritten)
      or (code is [:text(_)] and is_only_dropped(:made(index), translated, source.code, traced))
    :plain(:join | :show) => code.last() == original
      and restores_words(
        code[..code.size - 1],
        traced.operands_at(index),
        translated,
        source,
        rewritten,
      )
    :roll(_) if traced.operands.get(index) is some(some(values)) =>
      rolls_stand_ins(code, values, @stand_ins)
    else => code == [retargeted(original, @starts)]
  }
}

// Whether the value goes nowhere but to translations, which have words of their own in its place.
pub spec fn is_only_dropped(
  value: Value,
  translated: [Translated],
  code: [Instruction],
  traced: Flow,
) -> Bool {
  (every merge in traced.merges { merge.0 != value }) and every index in 0..code.size {
    if flow.taken_at(index, code, traced.operands).has(value) {
      code[index] is :plain(:dup | :drop) or serves(index, translated)
    }
  }
}

// The original's text, if the value is a translated fragment that one `text` makes.
pub spec fn reworded_span(value: Value, translated: [Translated], code: [Instruction]) -> Span? {
  if value is :made(index)
      and is_translated(index, translated)
      and code.get(index) is some(:text(span)) {
    span
  } else {
    none
  }
}

// Whether the code gives each such fragment among these top values its original words back, and
// leaves the others.
pub spec fn restores_words(
  code: [Instruction],
  values: [Value],
  translated: [Translated],
  source: Program,
  rewritten: Program,
) -> Bool {
  arrange.after_running(code, arrange.singly(range_list(0, values.size))) is some(stack)
    and stack.size == values.size
    and every slot, value in values {
      if reworded_span(value, translated, source.code) is some(span) {
        stack[slot] is [:text(now)] and pushes_the_same([:text(now)], span, source, rewritten)
      } else {
        stack[slot] == [Item.value(slot)]
      }
    }
}

// Whether these are the starts of this many stretches, which cover all of the code.
pub spec fn are_starts_in(starts: [Size], code: [Instruction], count: Int) -> Bool {
  starts.size == count + 1
    and starts.first() == 0
    and starts.last() is some(last)
    and last == code.size
    and every index in 0..count { starts[index] <= starts[index + 1] <= code.size }
}

// Whether the code pushes the bytes that this span of the original's text has.
pub spec fn pushes_the_same(
  code: [Instruction],
  span: Span,
  source: Program,
  rewritten: Program,
) -> Bool {
  code is [:text(now)]
    and now.bytes_in(rewritten.text) is some(bytes)
    and span.bytes_in(source.text) == bytes
}

// Whether the code moves what stands in for the first value past what stands in for the others.
pub spec fn rolls_stand_ins(code: [Instruction], values: [Value], stand_ins: StandIns) -> Bool {
  first = values.first() else return false
  (width, passed) = (stand_ins.of(first).size, stand_ins.of_all(values[1..]).size)
  width + passed <= stack_size and arrange.rolls(code, width, passed)
}

pub spec fn retargeted(each: Instruction, starts: [Size]) -> Instruction {
  match each {
    :jump(target) if target < starts.size => :jump(starts[target])
    :jump_unless(target) if target < starts.size => :jump_unless(starts[target])
    :call(target, count) if target < starts.size => :call(starts[target], count)
    else => each
  }
}

// Whether a comparison or a file's instruction takes the value.
pub spec fn is_key(value: Value, code: [Instruction], traced: Flow) -> Bool {
  any index, each in code {
    each is :plain(:equal | :read_file | :write_file) and traced.operands_at(index).has(value)
  }
}

// Says which values are on the rewritten program's stack in place of each of the original's. One
// that isn't removed stands for itself.
pub spec data StandIns { of_removed: SpecMap<Value, Values> }

pub spec data Values { list: List<Value> }

pub spec fn StandIns.is_removed(self, value: Value) -> Bool { @of_removed.has(value) }

pub spec fn StandIns.of(self, value: Value) -> [Value] {
  if @of_removed.get(value) is some(values) { values.list } else { [value] }
}

pub spec fn StandIns.of_all(self, values: [Value]) -> [Value] {
  values.flat_map(value => @of(value))
}

// The values that the instruction at this index joins, if it's a join.
pub spec fn joined_at(index: Size, code: [Instruction], traced: Flow) -> [Value] {
  if code.get(index) == :plain(:join) { traced.operands_at(index) } else { [] }
}

pub spec fn is_translated(index: Int, translated: [Translated]) -> Bool {
  any each in translated { each.message.index == index }
}

// Whether the instruction at this index is translated, or is a scrap or a join of one that is.
pub spec fn serves(index: Size, translated: [Translated]) -> Bool {
  any each in translated {
    each.message.index == index or each.message.owns(:made(index))
  }
}

// Whether the value goes nowhere but to translations and their joins. So it isn't compared, a
// file's name, stored, or shown by another message, and may be removed.
pub spec fn only_serves(
  value: Value,
  translated: [Translated],
  code: [Instruction],
  traced: Flow,
) -> Bool {
  (every merge in traced.merges { merge.0 != value }) and every index in 0..code.size {
    if flow.taken_at(index, code, traced.operands).has(value) { serves(index, translated) }
  }
}

// A message is spelled out one character or blank at a time. A blank is marked by its number, from
// 1, or by the value that fills it.
pub spec type Mark = character(u8) | blank(Int) | value(Value) | stray

pub spec fn characters(words: [u8]) -> [Mark] { words.map(byte => Mark.character(byte)) }

pub spec fn marks_of_pieces(pieces: [Piece]) -> [Mark] {
  pieces.flat_map(piece => match piece {
    :words(words) => characters(words)
    :blank(number) => [Mark.blank(number)]
  })
}

// What the original shows or makes, with its blanks numbered in that order.
pub spec fn marks_of_message(message: Message, source: Program) -> [Mark] {
  pushed = if source.code.get(message.index) is some(:text(span)) {
    marks_of_span(span, source.text)
  } else {
    []
  }

  pushed + marks_of_parts(message.parts, source.text)
}

spec fn marks_of_span(span: Span, text: [u8]) -> [Mark] {
  if span.bytes_in(text) is some(words) { characters(words) } else { [Mark.stray] }
}

pub spec fn marks_of_parts(parts: [Part], text: [u8]) -> [Mark] {
  last = parts.last() else return []
  marks_of_parts(parts[..parts.size - 1], text) + match last {
    :scrap(_, span) | :shared_scrap(_, span) => marks_of_span(span, text)
    :blank(_) => [Mark.blank(parts.count(part => part is :blank(_)))]
  }
}

// The parts that are still pushed once their message is translated, and wait for its display call.
pub spec fn waiting(parts: [Part]) -> [Part] { parts.filter(part => part is not :scrap(_, _)) }

// Whether the step's parts are just what's on the stack in place of these operands.
pub spec fn has_its_parts_waiting(step: Step, operands: [Value], stand_ins: StandIns) -> Bool {
  stand_ins.of_all(operands) == step.waiting.map(part => part.value())
}

// `stack` has the part that's in each slot.
pub spec fn marks_of_item(item: Item, stack: [Part], text: [u8]) -> [Mark] {
  match item {
    :text(span) if span.bytes_in(text) is some(words) => characters(words)
    :value(slot) if stack.get(slot) is some(:blank(_)) => [
      Mark.blank(stack[..slot].count(part => part is :blank(_)) + 1),
    ]
    else => [Mark.stray]
  }
}

// Whether the code turns a step's waiting parts into one string, which has the step's words, and
// each blank's own value where its number stands. Only a string that's shown at once may be a bare
// blank, which might be a number.
pub spec fn joins_wording(code: [Instruction], step: Step, is_shown: Bool, text: [u8]) -> Bool {
  arrange.after_running(code, arrange.singly(range_list(0, step.waiting.size))) is some([items])
    and items.flat_map(item => marks_of_item(item, step.waiting, text))
      == marks_of_pieces(step.wording.pieces)
    and (is_shown or items is not [:value(_)])
}

pub spec fn blanks_among(parts: [Part]) -> [Value] {
  parts.filter(part => part is :blank(_)).map(part => part.value())
}

// Marks each blank by its value, in place of its number.
pub spec fn filled_in(pieces: [Piece], blanks: [Value]) -> [Mark] {
  marks_of_pieces(pieces).map(mark => with_value(mark, blanks))
}

pub spec fn with_value(mark: Mark, blanks: [Value]) -> Mark {
  :blank(number) = mark else return mark
  if blanks.get(number - 1) is some(value) { :value(value) } else { :stray }
}

pub spec fn marks_of_translation(translated: Translated) -> [Mark] {
  filled_in(translated.translation.pieces, blanks_among(translated.message.parts))
}

pub spec fn marks_of_step(step: Step) -> [Mark] {
  filled_in(step.wording.pieces, blanks_among(step.waiting))
}

// Says what's in the string that each inner step makes. Any other value is just itself.
pub spec data Contents { of_inner: SpecMap<Value, Marks> }

pub spec data Marks { list: List<Mark> }

pub spec fn Contents.is_inner(self, value: Value) -> Bool { @of_inner.has(value) }

pub spec fn Contents.of(self, value: Value) -> [Mark] {
  if @of_inner.get(value) is some(marks) { marks.list } else { [Mark.value(value)] }
}

// Puts each value's contents in its place.
pub spec fn Contents.spell_out(self, marks: [Mark]) -> [Mark] {
  marks.flat_map(mark => if mark is :value(value) { @of(value) } else { [mark] })
}
