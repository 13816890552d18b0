// Says what becomes of each instruction that serves a translation. It's either removed, or made a
// *step*, which joins new words with the values that wait for it on the stack.
//
// A message's or a fragment's own instruction is its *last* step. In a whole rewrite that's the
// only one. in_place.stet also makes *inner* steps, of scraps and joins, whose strings go on to
// fill the blanks of later steps.
part proofs/steps

import ./catalog { Translated }
import ./flow { Flow, Value }
import ./instruction { Instruction }
import ./meaning { Contents, Mark, StandIns }
import ./messages { Message, Part }
import ./template { Translation }
import ./widths { Widths }

// `waiting` has what's on the stack for it, deepest first. The blanks among those fill the
// wording's, and any shared scrap is dropped.
pub data Step { waiting: List<Part>, wording: Frozen<Translation> }

pub type Steps {
  pub readonly translated: [Translated],
  pub readonly code: [Instruction],
  pub readonly traced: read Flow,
  pub readonly by_index: Map<Size, Step> = Map(),
  pub readonly widths: Widths = Widths(),
  pub readonly contents: ProofOnly<Contents> = proof_only(Contents { of_inner: SpecMap() }),
}
  claim @traced.knows_what_is_shared(@code)
  claim every each in @translated { each.message.is_traced_in(@code, @traced) }
  claim @are_sound()

// Starts with no instruction changed.
pub fn Steps.new(translated: [Translated], code: [Instruction], traced: Flow) -> Steps {
  proved require traced.knows_what_is_shared(code)
  proved require every each in translated { each.message.is_traced_in(code, traced) }
  claim result.are_for(translated, code, traced)

  Steps { translated, code, traced }
}

pub spec fn Steps.are_for(
  self,
  translated: [Translated],
  code: [Instruction],
  traced: Flow,
) -> Bool {
  @translated == translated and @code == code and identical(@traced, traced)
}

// Whether every translation has its steps, which add up to just its words and values.
pub spec fn Steps.are_complete(self) -> Bool {
  every each in @translated { @carry_out(each) }
}

pub spec fn Steps.carry_out(self, each: Translated) -> Bool {
  @by_index.get(each.message.index) is some(last)
    and not @contents.is_inner(:made(each.message.index))
    and @contents.spell_out(meaning.marks_of_step(last)) == meaning.marks_of_translation(each)
    and every value: Value {
      if each.message.owns(value) { @have_changed(value) }
    }
}

// Gives each translation one step.
pub fn whole(translated: [Translated], code: [Instruction], traced: Flow) -> Steps {
  proved require traced.knows_what_is_shared(code)
  proved require every each in translated { each.message.is_traced_in(code, traced) }
  claim result.are_for(translated, code, traced) and result.are_complete()

  var steps = Steps(translated, code, traced)
  for at, each in translated {
    invariant every done in translated[..at] { steps.carry_out(done) }

    spec before = steps
    steps.add_whole(each)
    proof translations_stay(before, steps)
  }

  steps
}

// Removes all of a message's own scraps and joins, so that its other parts wait for one step.
pub fn Steps.add_whole(edit self, each: Translated) {
  proved require @translated.has(each)
  claim @go_on_from(old self) and @carry_out(each)
  claim @by_index.get(each.message.index) is some(step)
    and step.waiting == meaning.waiting(each.message.parts)
    and step.wording == each.translation

  message = each.message
  for at, part in message.parts {
    invariant every value: Value {
      if messages.has_scrap(message.parts[..at], value) { @widths.stand_ins.is_removed(value) }
    }

    if part is :scrap(index, _) { @remove(index) }
  }

  for at, join in reverse message.joins {
    proof operands_are_settled(self, message, at)
    @remove(join.index)
  }

  step = Step {
    waiting: message.parts.filter(part => part is not :scrap(_, _)),
    wording: each.translation,
  }

  spec added = step
  proof parts_are_waiting(self, message)
  proof one_step_is_the_translation(self, each, added)
  @add_last(message.index, step)
}

// No instruction is changed twice, since only one place takes a message's own scrap or join.
fn Steps.is_changed(self, index: Size) -> Bool { @widths.is_removed(index) or @by_index.has(index) }

// Removes a scrap or a join. A join's operands stay on the stack in place of its value.
pub fn Steps.remove(edit self, index: Size) {
  require not @is_changed(index)
  proved require @is_owned(:made(index)), @are_settled(meaning.joined_at(index, @code, @traced))
  claim @go_on_from(old self) and @widths.stand_ins.is_removed(:made(index))
  claim @widths.stand_ins.of(:made(index))
    == (old self).widths.stand_ins.of_all(meaning.joined_at(index, @code, @traced))

  spec before = self
  @widths.remove(index, if @code[index] == :plain(:join) { @traced.operands_of(index) } else { [] })
  proof stand_ins_stay(before.widths.stand_ins, @widths.stand_ins, before)
}

// Makes a step of a scrap or a join.
pub fn Steps.add_inner(edit self, index: Size, take step: Step) {
  require not @is_changed(index)
  proved require @may_be_inner(index), @can_take(step, meaning.joined_at(index, @code, @traced))
  claim @go_on_from(old self) and @by_index.has(index)
  claim @contents.of(:made(index)) == (old self).contents.spell_out(meaning.marks_of_step(old step))

  spec before = self
  @contents = proof_only(with_inner(index, step, @contents))
  @by_index[index] = step
  proof contents_stay(before.contents, @contents, before)
}

// Makes a step of a translated message's or fragment's own instruction.
pub fn Steps.add_last(edit self, index: Size, take step: Step) {
  require not @is_changed(index)
  proved require meaning.is_translated(index, @translated),
    @can_take(step, @traced.operands_at(index))
  claim @go_on_from(old self) and @by_index.get(index) == old step
  claim not @contents.is_inner(:made(index))

  @by_index[index] = step
}
