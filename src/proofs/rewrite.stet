// The terms and lemmas behind the claims on a rewrite.
part of rewrite

spec fn changes_of(steps: Steps, starts: [Size]) -> Changes {
  Changes {
    starts,
    steps: steps.by_index,
    stand_ins: steps.widths.stand_ins,
    contents: steps.contents,
  }
}

spec fn are_endings(endings: Map<Size, List<Instruction>>, steps: Steps, text: [u8]) -> Bool {
  (every index, _ in steps.by_index { endings.has(index) }) and every index, code in endings {
    steps.by_index.get(index) is some(step) and is_ending(code, index, step, steps.code, text)
  }
}

spec fn is_ending(
  code: [Instruction],
  index: Size,
  step: Step,
  original: [Instruction],
  text: [u8],
) -> Bool {
  meaning.joins_wording(code, step, original.get(index) == :plain(:show), text)
    and every each in code { arrange.only_arranges(each) }
}

spec fn are_blank_slots(slots: [Size], stack: [Part]) -> Bool {
  slots.size == stack.count(part => part is :blank(_)) and every at, slot in slots {
    stack.get(slot) is some(:blank(_)) and stack[..slot].count(part => part is :blank(_)) == at
  }
}

proof fn spans_have_the_marks(spans: [Span], words: [u8], stack: [Part], text: [u8]) {
  require pool.spells(spans, text, words)
  claim spans
      .map(span => Item.text(span))
      .flat_map(item => meaning.marks_of_item(item, stack, text))
    == meaning.characters(words)

  last = spans.last() else return
  spans_have_the_marks(spans[..spans.size - 1], words[..words.size - last.size], stack, text)
}

// Whether the plan allows this code in place of the original's instruction.
spec fn Plan.replaces(self, original: Instruction, index: Size, code: [Instruction]) -> Bool {
  match original {
    :text(_) | :plain(:join) if @steps.widths.stand_ins.is_removed(:made(index)) => code.is_empty()
    :text(_) | :plain(:join) if @endings.get(index) is some(ending) => code == ending
    :text(_) if @old_words.spent.has(:made(index)) => code is [:text(_)]
    :text(span) => @moved.get(span) is some(now) and code == [Instruction.text(now)]
    :roll(_) if @steps.traced.operands.get(index) is some(some(values)) => {
      meaning.rolls_stand_ins(code, values, @steps.widths.stand_ins)
        and every each in code { arrange.only_arranges(each) }
    }
    :plain(:show) if @endings.get(index) is some(before) => code == before + [original]
    :plain(:join | :show) =>
      code.last() == original and @restores(code[..code.size - 1], @steps.traced.operands_at(index))
    else => code == [original]
  }
}

spec fn Plan.restores(self, code: [Instruction], values: [Value]) -> Bool {
  (every each in code { arrange.only_arranges(each) })
    and arrange.after_running(code, arrange.singly(range_list(0, values.size))) is some(stack)
    and stack.size == values.size
    and every slot, value in values {
      if @old_words.reworded.get(value) is some(span) {
        @moved.get(span) is some(now) and stack[slot] == [Item.text(now)]
      } else {
        stack[slot] == [Item.value(slot)]
      }
    }
}

spec fn Plan.replaces_all(
  self,
  original: [Instruction],
  code: [Instruction],
  starts: [Size],
) -> Bool {
  meaning.are_starts_in(starts, code, original.size) and every index, each in original {
    @replaces(each, index, code[starts[index]..starts[index + 1]])
  }
}

proof fn outline_is_kept(
  original: [Instruction],
  replaced: [Instruction],
  starts: [Size],
  code: [Instruction],
) {
  require calculations(replaced) == calculations(original), starts.size == original.size + 1
  require every index, start in starts {
    start <= replaced.size and calculations(replaced[..start]) == calculations(original[..index])
  }

  require calculations(code) == calculations(replaced).map(each => retargeted(each, starts))
  require code.size == replaced.size,
    every end in 0..=code.size { count_before(end, code) == count_before(end, replaced) }
  require every each in original {
    if each.target() is some(target) { target < original.size }
  }

  claim outline(code) == outline(original)

  prove every each in calculations(original) {
    outlined(retargeted(each, starts), code) == outlined(each, original)
  } by {
    if each.target() is some(target) {
      // A target's replacement starts after as many calculations as the target did.
      prove count_before(starts[target], code) == count_before(target, original)
    }
  }
}

proof fn plan_is_faithful(
  plan: Plan,
  source: Program,
  replaced: [Instruction],
  starts: [Size],
  rewritten: Program,
) {
  spec changes = changes_of(plan.steps, starts)
  spec translated = plan.steps.translated
  spec traced = plan.steps.traced

  require plan.replaces_all(source.code, replaced, starts)
  require rewritten.code == replaced.map(each => retargeted(each, starts))
  require pool.has_moved(plan.moved, source.text, rewritten.text)
  require are_endings(plan.endings, plan.steps, rewritten.text)
  require plan.steps.code == source.code, plan.steps.are_complete()
  require plan.old_words.is_for(translated, source.code, traced)

  claim every index in 0..source.code.size {
    changes.keep_instruction(index, source, traced, translated, rewritten)
  }

  claim every value: Value {
    if changes.stand_ins.is_removed(value) {
      meaning.only_serves(value, translated, source.code, traced)
    }
  } by {
    steps.only_serves_its_owner(plan.steps, value)
  }

  claim every value: Value {
    if changes.stand_ins.is_removed(value) or changes.contents.is_inner(value) {
      value is :made(index) and index < source.code.size
    }
  } by {
    if changes.stand_ins.is_removed(value) { steps.only_serves_its_owner(plan.steps, value) }
  }

  claim every each in translated { changes.show_translation(each, traced, rewritten) }

  prove every index, each in source.code {
    changes.keep_instruction(index, source, traced, translated, rewritten)
  } by {
    planned = replaced[starts[index]..starts[index + 1]]
    prove plan.replaces(each, index, planned)
    instruction_is_kept(plan, source, index, planned, starts, rewritten)
  }

  prove every each in translated { changes.show_translation(each, traced, rewritten) } by {
    index = each.message.index
    planned = replaced[starts[index]..starts[index + 1]]
    translation_is_shown(plan, each, planned, starts, rewritten)
  }
}

proof fn arranging_has_no_targets(code: [Instruction], starts: [Size]) {
  require every each in code { arrange.only_arranges(each) or each == :plain(:show) }
  claim code.map(each => retargeted(each, starts)) == code
}

proof fn instruction_is_kept(
  plan: Plan,
  source: Program,
  index: Size,
  planned: [Instruction],
  starts: [Size],
  rewritten: Program,
) {
  spec changes = changes_of(plan.steps, starts)
  spec translated = plan.steps.translated
  spec traced = plan.steps.traced

  require index < source.code.size, plan.replaces(source.code[index], index, planned)
  require changes.at(index, rewritten) == planned.map(step => retargeted(step, starts))
  require pool.has_moved(plan.moved, source.text, rewritten.text)
  require are_endings(plan.endings, plan.steps, rewritten.text)
  require plan.steps.code == source.code, plan.steps.are_complete()
  require plan.old_words.is_for(translated, source.code, traced)

  claim changes.keep_instruction(index, source, traced, translated, rewritten)

  value = Value.made(index)
  if changes.stand_ins.is_removed(value) {
    prove plan.steps.may_have_removed(value)
    steps.only_serves_its_owner(plan.steps, value)
    prove planned.is_empty()
  } else if plan.steps.by_index.get(index) is some(step) {
    prove plan.steps.may_have(index, step)
    prove source.code[index] is :text(_) | :plain(:join | :show)
    if changes.contents.is_inner(value) {
      prove plan.endings.get(index) == planned
      prove is_ending(planned, index, step, source.code, rewritten.text)
      arranging_has_no_targets(planned, starts)
    }
  } else {
    prove not meaning.serves(index, translated)
    prove not changes.contents.is_inner(value) and not plan.endings.has(index)
    if source.code[index] is :plain(:join | :show) {
      prove planned == planned[..planned.size - 1] + [source.code[index]]
      arranging_has_no_targets(planned, starts)
    }
  }
}

proof fn translation_is_shown(
  plan: Plan,
  each: Translated,
  planned: [Instruction],
  starts: [Size],
  rewritten: Program,
) {
  spec changes = changes_of(plan.steps, starts)
  spec index = each.message.index

  require each.message.kind.is_at(index, plan.steps.code, plan.steps.traced)
  require plan.replaces(plan.steps.code[index], index, planned)
  require changes.at(index, rewritten) == planned.map(step => retargeted(step, starts))
  require are_endings(plan.endings, plan.steps, rewritten.text), plan.steps.carry_out(each)

  claim changes.show_translation(each, plan.steps.traced, rewritten)

  step = plan.steps.by_index.get(index) else return
  ending = plan.endings.get(index) else return
  prove plan.steps.may_have(index, step) and not changes.stand_ins.is_removed(:made(index))
  prove is_ending(ending, index, step, plan.steps.code, rewritten.text)
  prove planned
    == if each.message.kind == :message { ending + [Instruction.plain(:show)] } else { ending }
}

// A comparison or a file's instruction is never removed or translated, so nor is what it takes.
proof fn keys_are_kept(
  changes: Changes,
  source: Program,
  traced: Flow,
  translated: [Translated],
  rewritten: Program,
) {
  require changes.keep_the_rest(source, traced, translated, rewritten)
  require every each in translated { each.message.is_traced_in(source.code, traced) }

  require catalog.are_only_shown(translated, source.code, traced)
  claim every index, each in source.code {
    if each is :text(span) and meaning.is_key(:made(index), source.code, traced) {
      meaning.pushes_the_same(changes.at(index, rewritten), span, source, rewritten)
    }
  }
}
