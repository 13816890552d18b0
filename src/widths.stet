// A translated message's scraps and joins are removed, which leaves its blanks waiting on the
// stack. So what was one value there may now be none, or several, which is its *width*.
part proofs/widths

import ./catalog { Translated }
import ./flow { Flow, Value }
import ./instruction { Instruction }
import ./meaning { StandIns }
import ./messages { Message, has_join, has_scrap }
import ./places

// Has an entry for the value of each scrap and join that's removed.
pub type Widths {
  of_removed: Map<Value, Size> = Map(),
  pub readonly stand_ins: ProofOnly<StandIns> = proof_only(StandIns { of_removed: SpecMap() }),
}
  claim every value: Value {
    @of_removed.has(value) == @stand_ins.is_removed(value)
      and (@of_removed.get(value) else 1) == @stand_ins.of(value).size
  }

pub fn Widths.of(self, value: Value) -> Size {
  claim result == @stand_ins.of(value).size

  @of_removed.get(value) else 1
}

pub fn Widths.total(self, values: [Value]) -> Size {
  claim result == @stand_ins.of_all(values).size

  var total: Size = 0
  for value in values { total += @of(value) }

  total
}

pub fn Widths.is_removed(self, index: Size) -> Bool {
  claim result == @stand_ins.is_removed(:made(index))

  @of_removed.has(:made(index))
}

pub fn after_translating(translated: [Translated], code: [Instruction], traced: Flow) -> Widths {
  proved require traced.knows_what_is_shared(code)
  proved require every each in translated { each.message.is_traced_in(code, traced) }
  claim add_up(result.stand_ins, code, traced)
  claim every value: Value {
    result.stand_ins.is_removed(value) == any each in translated { each.message.owns(value) }
  }

  claim every each in translated {
    meaning.has_its_parts_waiting(each.message, result.stand_ins, traced)
  }

  claim every each in translated { not result.stand_ins.is_removed(:made(each.message.index)) }
  claim meaning.leaves_the_rest(result.stand_ins, translated, code, traced)

  var widths = Widths {}
  for at, each in translated {
    invariant every value: Value {
      widths.stand_ins.is_removed(value)
        == any done in translated[..at] { done.message.owns(value) }
    }

    widths.remove_all(each.message, code, traced)
  }

  prove every each in translated {
    meaning.has_its_parts_waiting(each.message, widths.stand_ins, traced)
  } by {
    parts_are_waiting(each.message, widths.stand_ins, code, traced)
  }

  prove every value: Value {
    if widths.stand_ins.is_removed(value) {
      only_serves_a_translation(value, widths.stand_ins, translated, code, traced)
    }
  } by {
    if translated.first_where(each => each.message.owns(value)) is some(each) {
      taken_once(value, each.message, code, traced)
    }
  }

  prove every each in translated { not widths.stand_ins.is_removed(:made(each.message.index)) } by {
    if translated.first_where(other => other.message.owns(:made(each.message.index)))
        is some(other) {
      never_removed(each.message, other.message, code, traced)
    }
  }

  widths
}

fn Widths.remove_all(edit self, message: Message, code: [Instruction], traced: Flow) {
  proved require message.is_traced_in(code, traced), add_up(@stand_ins, code, traced)
  claim add_up(@stand_ins, code, traced)
  claim every value: Value {
    @stand_ins.is_removed(value) == ((old @stand_ins).is_removed(value) or message.owns(value))
  }

  for at, part in message.parts {
    invariant every value: Value {
      @stand_ins.is_removed(value)
        == ((old @stand_ins).is_removed(value) or has_scrap(message.parts[..at], value))
    }

    if part is :scrap(index, _) { @remove(index, [], code, traced) }
  }

  for at, join in reverse message.joins {
    invariant add_up(@stand_ins, code, traced)
    invariant every value: Value {
      @stand_ins.is_removed(value)
        == ((old @stand_ins).is_removed(value)
          or has_scrap(message.parts, value)
          or has_join(message.joins[at..], value))
    }

    @remove(join.index, traced.operands_of(join.index), code, traced)
  }
}

// Notes that the instruction at this index is removed, so that its operands stand in for its value.
fn Widths.remove(edit self, index: Size, operands: [Value], code: [Instruction], traced: Flow) {
  proved require add_up(@stand_ins, code, traced), messages.is_removable(:made(index), code, traced)
  proved require operands == meaning.joined_at(index, code, traced),
    are_settled(operands, @stand_ins, code, traced)
  claim add_up(@stand_ins, code, traced)
  claim every value: Value {
    @stand_ins.is_removed(value) == ((old @stand_ins).is_removed(value) or value == :made(index))
  }

  width = @total(operands)
  @of_removed[:made(index)] = width
  @stand_ins = proof_only(after_removing(index, operands, @stand_ins))
  proof removing_keeps_the_sums(index, old @stand_ins, code, traced)
}

// Whether none of them could be removed later, which would change what stands in for it.
spec fn are_settled(
  values: [Value],
  stand_ins: StandIns,
  code: [Instruction],
  traced: Flow,
) -> Bool {
  every value in values {
    stand_ins.is_removed(value) or not messages.is_removable(value, code, traced)
  }
}

// Whether only text and joins are removed, and what stands in for a join is what does for its
// operands.
pub spec fn add_up(stand_ins: StandIns, code: [Instruction], traced: Flow) -> Bool {
  every value: Value {
    if stand_ins.is_removed(value) {
      messages.is_removable(value, code, traced)
        and value is :made(index)
        and are_settled(meaning.joined_at(index, code, traced), stand_ins, code, traced)
        and stand_ins.of(value) == stand_ins.of_all(meaning.joined_at(index, code, traced))
    }
  }
}
