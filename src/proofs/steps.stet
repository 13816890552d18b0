// The terms and lemmas behind the claims on steps.
part of steps

// Whether the instruction that makes the value has been removed, or made a step.
pub spec fn Steps.have_changed(self, value: Value) -> Bool {
  @widths.stand_ins.is_removed(value) or (value is :made(index) and @by_index.has(index))
}

// Whether none of them could be removed later, which would change what stands in for it.
pub spec fn Steps.are_settled(self, values: [Value]) -> Bool {
  every value in values { @is_settled(value) }
}

pub spec fn Steps.is_settled(self, value: Value) -> Bool {
  @have_changed(value) or not messages.is_removable(value, @code, @traced)
}

// Whether it couldn't become an inner step later, which would change its contents.
pub spec fn Steps.is_final(self, value: Value) -> Bool {
  @have_changed(value) or messages.may_be_blank(value, @code, @traced)
}

pub spec fn Steps.are_final(self, marks: [Mark]) -> Bool {
  every mark in marks {
    if mark is :value(value) { @is_final(value) }
  }
}

pub spec fn Steps.is_owned(self, value: Value) -> Bool {
  any each in @translated { each.message.owns(value) }
}

pub spec fn Steps.may_be_inner(self, index: Size) -> Bool {
  not messages.may_be_blank(:made(index), @code, @traced)
    and meaning.is_only_dropped(:made(index), @translated, @code, @traced)
}

// Whether what waits for the step is just what stands in for these operands, and always will be.
pub spec fn Steps.can_take(self, step: Step, operands: [Value]) -> Bool {
  @are_settled(operands)
    and @widths.stand_ins.of_all(operands) == step.waiting.map(part => part.value())
    and @are_final(meaning.marks_of_step(step))
}

pub spec fn Steps.are_sound(self) -> Bool {
  (every value: Value {
    if @widths.stand_ins.is_removed(value) { @may_have_removed(value) }
  })
    and (every value: Value {
      if @contents.is_inner(value) { value is :made(index) and @by_index.has(index) }
    })
    and every index, step in @by_index { @may_have(index, step) }
}

pub spec fn Steps.may_have_removed(self, value: Value) -> Bool {
  :made(index) = value else return false
  operands = meaning.joined_at(index, @code, @traced)
  @is_owned(value)
    and not @by_index.has(index)
    and @are_settled(operands)
    and @widths.stand_ins.of(value) == @widths.stand_ins.of_all(operands)
}

pub spec fn Steps.may_have(self, index: Size, step: Step) -> Bool {
  if @contents.is_inner(:made(index)) {
    @may_be_inner(index)
      and @can_take(step, meaning.joined_at(index, @code, @traced))
      and @contents.of(:made(index)) == @contents.spell_out(meaning.marks_of_step(step))
  } else {
    meaning.is_translated(index, @translated) and @can_take(step, @traced.operands_at(index))
  }
}

// Whether these only add to the earlier ones.
pub spec fn Steps.go_on_from(self, earlier: Steps) -> Bool {
  @are_for(earlier.translated, earlier.code, earlier.traced)
    and (every index, step in earlier.by_index { @by_index.get(index) == step })
    and every value: Value {
      (not earlier.widths.stand_ins.is_removed(value) or @widths.stand_ins.is_removed(value))
        and (not earlier.is_settled(value)
          or @widths.stand_ins.of(value) == earlier.widths.stand_ins.of(value))
        and (not earlier.is_final(value)
          or (@contents.of(value) == earlier.contents.of(value)
            and @contents.is_inner(value) == earlier.contents.is_inner(value)))
    }
}

spec fn with_inner(index: Size, step: Step, before: Contents) -> Contents {
  Contents {
    of_inner: before.of_inner.with_entry(:made(index), meaning.Marks {
      list: before.spell_out(meaning.marks_of_step(step)),
    }),
  }
}

proof fn stand_ins_stay(before: StandIns, after: StandIns, steps: Steps) {
  require every value: Value {
    if steps.is_settled(value) { after.of(value) == before.of(value) }
  }

  claim every values: List<Value> {
    if steps.are_settled(values) { after.of_all(values) == before.of_all(values) }
  }
}

proof fn contents_stay(before: Contents, after: Contents, steps: Steps) {
  require every value: Value {
    if steps.is_final(value) { after.of(value) == before.of(value) }
  }

  claim every step: Step {
    marks = meaning.marks_of_step(step)
    if steps.are_final(marks) { after.spell_out(marks) == before.spell_out(marks) }
  }
}

pub proof fn final_marks_stay(marks: [Mark], before: Steps, after: Steps) {
  require after.go_on_from(before), before.are_final(marks)
  claim after.contents.spell_out(marks) == before.contents.spell_out(marks)
}

pub proof fn translations_stay(before: Steps, after: Steps) {
  require after.go_on_from(before)
  claim every each: Translated {
    if before.carry_out(each) { after.carry_out(each) }
  }

  prove every each: Translated {
    if before.carry_out(each) { after.carry_out(each) }
  } by {
    if before.by_index.get(each.message.index) is some(last) {
      final_marks_stay(meaning.marks_of_step(last), before, after)
    }
  }
}

// A message's own scrap or join goes nowhere but to that message.
pub proof fn only_serves_its_owner(steps: Steps, value: Value) {
  require steps.is_owned(value)
  claim messages.is_removable(value, steps.code, steps.traced)
  claim meaning.only_serves(value, steps.translated, steps.code, steps.traced)

  if steps.translated.first_where(each => each.message.owns(value)) is some(each) {
    taken_once(value, each.message, steps.code, steps.traced)
  }
}

proof fn taken_once(value: Value, message: Message, code: [Instruction], traced: Flow) {
  require traced.knows_what_is_shared(code), message.is_traced_in(code, traced), message.owns(value)
  claim every merge in traced.merges { merge.0 != value }
  claim every index in 0..code.size {
    if flow.taken_at(index, code, traced.operands).has(value) {
      index == message.index or messages.has_join(message.joins, :made(index))
    }
  }

  prove messages.is_taken(value, message.index, message.joins, traced)
  prove not traced.is_shared(value)
}

proof fn one_step_is_the_translation(steps: Steps, each: Translated, step: Step) {
  require steps.translated.has(each)
  require step.waiting == meaning.waiting(each.message.parts), step.wording == each.translation
  claim steps.are_final(meaning.marks_of_step(step))
  claim steps.contents.spell_out(meaning.marks_of_step(step)) == meaning.marks_of_translation(each)

  blanks_all_wait(each.message.parts)
  prove every value in meaning.blanks_among(each.message.parts) {
    messages.may_be_blank(value, steps.code, steps.traced)
  }

  prove every mark in meaning.marks_of_step(step) {
    if mark is :value(value) { messages.may_be_blank(value, steps.code, steps.traced) }
  }

  no_inner_step_no_change(meaning.marks_of_step(step), steps.contents)
}

pub proof fn blank_is_itself(steps: Steps, value: Value) {
  require messages.may_be_blank(value, steps.code, steps.traced)
  claim not steps.widths.stand_ins.is_removed(value) and not steps.contents.is_inner(value)
}

proof fn blanks_all_wait(parts: [Part]) {
  claim meaning.blanks_among(meaning.waiting(parts)) == meaning.blanks_among(parts)

  if not parts.is_empty() { blanks_all_wait(parts[..parts.size - 1]) }
}

// A join takes parts, and joins that come after it in its message's list.
proof fn operands_are_settled(steps: Steps, message: Message, at: Size) {
  require message.is_traced_in(steps.code, steps.traced), at < message.joins.size
  require every value: Value {
    if messages.has_scrap(message.parts, value)
        or messages.has_join(message.joins[at + 1..], value) {
      steps.widths.stand_ins.is_removed(value)
    }
  }

  claim steps.are_settled(meaning.joined_at(message.joins[at].index, steps.code, steps.traced))

  prove every value in steps.traced.operands_at(message.joins[at].index) {
    messages.is_among(value, message.parts, message.joins[at + 1..])
  }
}

proof fn no_inner_step_no_change(marks: [Mark], contents: Contents) {
  require every mark in marks {
    if mark is :value(value) { not contents.is_inner(value) }
  }

  claim contents.spell_out(marks) == marks

  if not marks.is_empty() { no_inner_step_no_change(marks[..marks.size - 1], contents) }
}

proof fn parts_are_waiting(steps: Steps, message: Message) {
  spec stand_ins = steps.widths.stand_ins

  require message.is_traced_in(steps.code, steps.traced)
  require every value: Value {
    if message.owns(value) { stand_ins.is_removed(value) }
  }

  claim stand_ins.of_all(steps.traced.operands_at(message.index))
    == meaning.waiting(message.parts).map(part => part.value())
  claim steps.are_settled(steps.traced.operands_at(message.index))

  prove every value: Value {
    if stand_ins.is_removed(value) { messages.is_removable(value, steps.code, steps.traced) }
  } by {
    only_serves_its_owner(steps, value)
  }

  unjoining_changes_nothing(
    steps.traced.operands_at(message.index),
    message.joins,
    stand_ins,
    steps.code,
    steps.traced,
  )
  only_scraps_vanish(message.parts, stand_ins)
}

proof fn unjoining_changes_nothing(
  values: [Value],
  joins: [messages.Join],
  stand_ins: StandIns,
  code: [Instruction],
  traced: Flow,
) {
  require every join in joins {
    stand_ins.of(:made(join.index)) == stand_ins.of_all(traced.operands_at(join.index))
  }

  claim if messages.unjoined(values, joins, traced) is some(parts) {
    stand_ins.of_all(parts) == stand_ins.of_all(values)
  }

  last = joins.last() else return
  unjoining_changes_nothing(values, joins[..joins.size - 1], stand_ins, code, traced)
  before = messages.unjoined(values, joins[..joins.size - 1], traced) else return
  at = last.first_part
  if before.get(at) == :made(last.index) {
    prove before == before[..at] + [Value.made(last.index)] + before[at + 1..]
  }
}

proof fn only_scraps_vanish(parts: [Part], stand_ins: StandIns) {
  require every part in parts {
    stand_ins.of(part.value()) == if part is :scrap(_, _) { [] } else { [part.value()] }
  }

  claim stand_ins.of_all(parts.map(part => part.value()))
    == meaning.waiting(parts).map(part => part.value())

  if not parts.is_empty() { only_scraps_vanish(parts[..parts.size - 1], stand_ins) }
}
