// Rewrites a program's code to take the steps that show its translations.
//
// No calculation is moved. The scraps and joins that aren't steps are removed, which leaves their
// values waiting on the stack. Each step's `text` or `join` is replaced by code that joins those
// with new words, and a display call gets that code just before it. meaning.stet says what it takes
// for that to be right.
part proofs/rewrite

import ./arrange { Item }
import ./catalog { Translated }
import ./flow { Flow, Value }
import ./instruction { Instruction, Span }
import ./machine { stack_size }
import ./meaning { Changes, retargeted }
import ./messages { Part }
import ./program { Program }
import ./sharing/old_text { OldText }
import ./sharing/pool
import ./sharing/sharing { SharedText, are_spelled }
import ./steps { Step, Steps }

const empty_text = Span { offset: 0, size: 0 }

pub type NoRoom =
  | on_stack(index: Size)  // at this instruction of the original
  | for_text

// `addresses` are the original's.
pub fn NoRoom.describe(self, addresses: [Size]) -> Text {
  match self {
    :on_stack(index) => "at {addresses[index].hex(4)}, more blanks would wait than the stack holds"
    :for_text => "the text alone needs more than twice the memory that any machine has"
  }
}

// `display_calls` has the new index of each one that's translated. `changes` lets claims say what
// took the place of each of the original's instructions.
pub data Rewritten { program: Program, display_calls: Set<Size>, changes: ProofOnly<Changes> }

pub fn translate(source: Program, steps: Steps, old_words: OldText, text: SharedText) -> Rewritten
    fails NoRoom {
  spec translated = steps.translated
  spec traced = steps.traced

  proved require steps.code == source.code, steps.are_complete()
  proved require catalog.are_only_shown(translated, source.code, traced)
  proved require old_words.is_for(translated, source.code, traced), text.is_right(source.text)
  claim if succeeds { result.program.memory == source.memory }

  // No calculation, call, jump, input or output is added, lost or moved past another, and each jump
  // and call lands between the same two of them.
  claim if succeeds { outline(result.program.code) == outline(source.code) }

  // Text that's compared, or names a file, is still pushed there with its original bytes.
  claim if succeeds {
    every index, each in source.code {
      if each is :text(span) and meaning.is_key(:made(index), source.code, traced) {
        replacement = result.changes.at(index, result.program)
        meaning.pushes_the_same(replacement, span, source, result.program)
      }
    }
  }

  // The claims below are about the steps that were given.
  claim if succeeds { result.changes.steps == steps.by_index }

  // A translated message or fragment has the translator's words, with its own value in each blank.
  claim if succeeds {
    every each in translated {
      result.changes.show_translation(each, traced, result.program)
    }
  }

  // Every other instruction does what it did, to the same values.
  claim if succeeds {
    result.changes.keep_the_rest(source, traced, translated, result.program)
  }

  endings = endings_of(steps, text)
  plan = Plan { steps, old_words, moved: text.moved, endings }
  (replaced, starts) = plan.replace_all(source.code)
  code = repair_targets(replaced, starts)
  proof outline_is_kept(source.code, replaced, starts, code)

  // Blanks now wait on the stack for longer, so it may not hold them.
  _ = flow.trace(code) catch e {
    if e.flaw != :stack_full { panic("a rewrite keeps the stack's sizes in step") }
    fail :on_stack(starts.partition_point(start => start <= e.index) - 1)
  }

  program = Program { memory: source.memory, code, text: text.bytes }
  spec changes = changes_of(steps, starts)
  proof plan_is_faithful(plan, source, replaced, starts, program)
  proof keys_are_kept(changes, source, traced, translated, program)
  shown = steps.translated.filter(each => each.message.kind == :message)
  display_calls = Set.of(shown.map(each => Size(starts[each.message.index + 1] - 1)))
  Rewritten { program, display_calls, changes: proof_only(changes) }
}

spec fn calculations(code: [Instruction]) -> [Instruction] {
  code.filter(each => not arrange.only_arranges(each))
}

// Each calculation without its target, and how many calculations come before that target.
spec fn outline(code: [Instruction]) -> [(Instruction, Int)] {
  calculations(code).map(each => outlined(each, code))
}

spec fn outlined(each: Instruction, code: [Instruction]) -> (Instruction, Int) {
  match each {
    :jump(target) => (:jump(0), count_before(target, code))
    :jump_unless(target) => (:jump_unless(0), count_before(target, code))
    :call(target, count) => (:call(0, count), count_before(target, code))
    else => (each, 0)
  }
}

spec fn count_before(index: Size, code: [Instruction]) -> Int {
  calculations(code[..min(index, code.size)]).size
}

// Returns the ending of each step, by its index.
fn endings_of(steps: Steps, text: SharedText) -> Map<Size, List<Instruction>> {
  proved require are_spelled(text.spellings, text.bytes)
  claim if succeeds { are_endings(result, steps, text.bytes) }

  var endings = Map<Size, List<Instruction>>()
  for index, step in steps.by_index {
    invariant every done, code in endings {
      steps.by_index.get(done) is some(own) and is_ending(code, done, own, steps.code, text.bytes)
    }

    is_shown = steps.code[index] == :plain(:show)
    endings[index] = ending(step, is_shown, text) else fail NoRoom.on_stack(index)
  }

  endings
}

// Returns the code that joins a step's string, or none if its parts wouldn't fit on the stack.
fn ending(step: Step, is_shown: Bool, text: SharedText) -> List<Instruction>? {
  proved require are_spelled(text.spellings, text.bytes)
  claim (result is none) == (step.waiting.size > stack_size)
  claim if result is some(code) {
    meaning.joins_wording(code, step, is_shown, text.bytes)
      and every each in code { arrange.only_arranges(each) }
  }

  if step.waiting.size > stack_size { return none }

  // A shared scrap is on the stack among the blanks. No item names it, so it's dropped.
  var blank_slots = List<Size>()
  for slot, part in step.waiting {
    invariant are_blank_slots(blank_slots, step.waiting[..slot])

    if part is :blank(_) { blank_slots.push(slot) }
  }

  var items = List<Item>()
  for at, piece in step.wording.pieces {
    invariant items.flat_map(item => meaning.marks_of_item(item, step.waiting, text.bytes))
      == meaning.marks_of_pieces(step.wording.pieces[..at])

    match piece {
      :blank(number) => items.push(:value(blank_slots[number - 1]))
      :words(words) => {
        spans = text.spellings.get(words) else panic("all words are spelled")
        proof spans_have_the_marks(spans, words, step.waiting, text.bytes)
        items.append(spans.map(span => Item.text(span)))
      }
    }
  }

  // A fragment has to be a string, even if it's only a blank that holds a number.
  if items.is_empty() or (not is_shown and items is [:value(_)]) { items.push(:text(empty_text)) }

  arrange.code_for(items, step.waiting.size)
}

type Plan {
  steps: read Steps,
  old_words: read OldText,
  moved: read Map<Span, Span>,
  endings: Map<Size, List<Instruction>>,
}
  claim every _, code in @endings {
    every each in code { arrange.only_arranges(each) }
  }

// Returns the code that takes the place of the original's instruction at this index.
fn Plan.replace(self, original: Instruction, index: Size) -> List<Instruction> {
  claim if succeeds { calculations(result) == calculations([original]) }
  claim if succeeds { @replaces(original, index, result) }

  // It only refuses a roll whose values wouldn't fit on the stack.
  claim if fails {
    original is :roll(_)
      and @steps.traced.operands_at(index).sum(value => @steps.widths.of(value)) > stack_size
  }

  match original {
    :text(_) | :plain(:join) if @steps.widths.is_removed(index) => []
    :text(_) | :plain(:join) if @endings.get(index) is some(code) => code
    :text(_) if @old_words.spent.has(:made(index)) => [:text(empty_text)]
    :text(span) => [:text(@surviving(span))]
    :roll(_) if @steps.traced.operands[index] is some(values) => {
      (width, passed) = (@steps.widths.of(values[0]), @steps.widths.total(values[1..]))
      if width + passed > stack_size { fail NoRoom.on_stack(index) }
      arrange.code_to_roll(width, passed)
    }
    :plain(:show) if @endings.get(index) is some(before) => before + [original]

    // A fragment's translation only fills blanks, so whatever has it as its own words gets them
    // back.
    :plain(:join | :show) if @steps.traced.operands[index] is some(values) => {
      texts = values.map(value => @old_words.reworded.get(value).map(span => @surviving(span)))
      arrange.code_to_replace(texts) + [original]
    }
    else => [original]
  }
}

fn Plan.surviving(self, span: Span) -> Span {
  @moved.get(span) else panic("all text that's still pushed survives")
}

// Returns the new code, and the index in it at which each of the original's replacements starts,
// followed by its size.
fn Plan.replace_all(self, original: [Instruction]) -> (List<Instruction>, List<Size>) {
  claim if succeeds { calculations(result.0) == calculations(original) }

  // Each start comes after just the calculations that its instruction came after.
  claim if succeeds {
    result.1.size == original.size + 1 and every index, start in result.1 {
      start <= result.0.size and calculations(result.0[..start]) == calculations(original[..index])
    }
  }

  claim if succeeds { @replaces_all(original, result.0, result.1) }

  var code = List<Instruction>(), starts: List<Size> = [0]
  for index, each in original {
    invariant @replaces_all(original[..index], code, starts)

    code.append(@replace(each, index))
    starts.push(code.size)
  }

  (code, starts)
}

// A jump or a call now leads to the start of its target's replacement, or if that's empty, to
// whatever comes next.
fn repair_targets(replaced: [Instruction], starts: [Size]) -> List<Instruction> {
  claim result == replaced.map(each => retargeted(each, starts))
  claim calculations(result) == calculations(replaced).map(each => retargeted(each, starts))
  claim every end in 0..=result.size { count_before(end, result) == count_before(end, replaced) }

  var code = List<Instruction>()
  for at, each in replaced {
    invariant calculations(code)
      == calculations(replaced[..at]).map(done => retargeted(done, starts))

    code.push(if each.target() is some(target) { each.with_target(starts[target]) } else { each })
  }

  code
}
