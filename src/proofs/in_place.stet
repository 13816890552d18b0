// The terms and lemmas behind the claims on steps.
part of in_place

spec fn Divided.can_be_rewritten(self, code: [Instruction]) -> Bool {
  @traced.knows_what_is_shared(code)
    and catalog.has_no_message_twice(@steps.values())
    and meaning.changes_no_key(@steps.values(), code, @traced)
    and every each in @steps.values() { each.message.is_traced_in(code, @traced) }
}

spec fn are_steps(steps: Map<Size, Translated>, code: [Instruction], pinned: Flow) -> Bool {
  every index, each in steps {
    each.message.index == index
      and each.message.is_traced_in(code, pinned)
      and (each.message.kind == :message or not meaning.is_key(:made(index), code, pinned))
  }
}

proof fn steps_can_be_rewritten(steps: Map<Size, Translated>, code: [Instruction], pinned: Flow) {
  require are_steps(steps, code, pinned)
  claim catalog.has_no_message_twice(steps.values())
  claim meaning.changes_no_key(steps.values(), code, pinned)
  claim every each in steps.values() { each.message.is_traced_in(code, pinned) }
}
