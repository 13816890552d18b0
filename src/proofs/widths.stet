// The lemmas behind the claims on widths.
part of widths

spec fn after_removing(index: Size, operands: [Value], before: StandIns) -> StandIns {
  StandIns {
    of_removed: before.of_removed.with_entry(:made(index), meaning.Values {
      list: before.of_all(operands),
    }),
  }
}

proof fn removing_keeps_the_sums(index: Size, before: StandIns, code: [Instruction], traced: Flow) {
  require add_up(before, code, traced), messages.is_removable(:made(index), code, traced)
  require are_settled(meaning.joined_at(index, code, traced), before, code, traced)
  claim add_up(after_removing(index, meaning.joined_at(index, code, traced), before), code, traced)

  after = after_removing(index, meaning.joined_at(index, code, traced), before)

  prove every join: Size {
    if after.is_removed(:made(join)) {
      after.of_all(meaning.joined_at(join, code, traced))
        == before.of_all(meaning.joined_at(join, code, traced))
    }
  }
}

spec fn only_serves_a_translation(
  value: Value,
  stand_ins: StandIns,
  translated: [Translated],
  code: [Instruction],
  traced: Flow,
) -> Bool {
  (every merge in traced.merges { merge.0 != value }) and every index in 0..code.size {
    if flow.taken_at(index, code, traced.operands).has(value) {
      stand_ins.is_removed(:made(index)) or meaning.is_translated(index, translated)
    }
  }
}

proof fn taken_once(value: Value, message: Message, code: [Instruction], traced: Flow) {
  require traced.knows_what_is_shared(code), message.is_traced_in(code, traced), message.owns(value)
  claim every merge in traced.merges { merge.0 != value }
  claim every index in 0..code.size {
    if flow.taken_at(index, code, traced.operands).has(value) {
      index == message.index or has_join(message.joins, :made(index))
    }
  }
}

// A fragment goes somewhere besides a join or a display call, or is shared, so it's no one's scrap.
proof fn never_removed(message: Message, other: Message, code: [Instruction], traced: Flow) {
  require traced.knows_what_is_shared(code),
    message.kind.is_at(message.index, code, traced),
    other.is_traced_in(code, traced)
  claim not other.owns(:made(message.index))

  if other.owns(:made(message.index)) { taken_once(:made(message.index), other, code, traced) }
}

proof fn parts_are_waiting(
  message: Message,
  stand_ins: StandIns,
  code: [Instruction],
  traced: Flow,
) {
  require message.is_traced_in(code, traced), add_up(stand_ins, code, traced)
  require every value: Value {
    if message.owns(value) { stand_ins.is_removed(value) }
  }

  claim meaning.has_its_parts_waiting(message, stand_ins, traced)

  unjoining_changes_nothing(
    traced.operands_at(message.index),
    message.joins,
    stand_ins,
    code,
    traced,
  )
  only_scraps_vanish(message.parts, stand_ins)
}

proof fn unjoining_changes_nothing(
  values: [Value],
  joins: [messages.Join],
  stand_ins: StandIns,
  code: [Instruction],
  traced: Flow,
) {
  require every join in joins {
    stand_ins.of(:made(join.index)) == stand_ins.of_all(traced.operands_at(join.index))
  }

  claim if messages.unjoined(values, joins, traced) is some(parts) {
    stand_ins.of_all(parts) == stand_ins.of_all(values)
  }

  last = joins.last() else return
  unjoining_changes_nothing(values, joins[..joins.size - 1], stand_ins, code, traced)
  before = messages.unjoined(values, joins[..joins.size - 1], traced) else return
  at = last.first_part
  if before.get(at) == :made(last.index) {
    prove before == before[..at] + [Value.made(last.index)] + before[at + 1..]
  }
}

proof fn only_scraps_vanish(parts: [messages.Part], stand_ins: StandIns) {
  require every part in parts {
    stand_ins.of(part.value()) == if part is :scrap(_, _) { [] } else { [part.value()] }
  }

  claim stand_ins.of_all(parts.map(part => part.value()))
    == meaning.waiting(parts).map(part => part.value())

  if not parts.is_empty() { only_scraps_vanish(parts[..parts.size - 1], stand_ins) }
}
