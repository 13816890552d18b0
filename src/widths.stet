// A translated message's scraps and joins may be removed, which leaves its blanks waiting on the
// stack. So what was one value there may now be none, or several, which is its *width*.
import ./flow { Value }
import ./meaning { StandIns }

// Has an entry for the value of each scrap and join that's removed.
pub type Widths {
  of_removed: Map<Value, Size> = Map(),
  pub readonly stand_ins: ProofOnly<StandIns> = proof_only(StandIns { of_removed: SpecMap() }),
}
  claim every value: Value {
    @of_removed.has(value) == @stand_ins.is_removed(value)
      and (@of_removed.get(value) else 1) == @stand_ins.of(value).size
  }

pub fn Widths.new() -> Widths {
  claim every value: Value { not result.stand_ins.is_removed(value) }

  Widths {}
}

pub fn Widths.of(self, value: Value) -> Size {
  claim result == @stand_ins.of(value).size

  @of_removed.get(value) else 1
}

pub fn Widths.total(self, values: [Value]) -> Size {
  claim result == @stand_ins.of_all(values).size

  var total: Size = 0
  for value in values { total += @of(value) }

  total
}

pub fn Widths.is_removed(self, index: Size) -> Bool {
  claim result == @stand_ins.is_removed(:made(index))

  @of_removed.has(:made(index))
}

// Notes that the instruction at this index is removed, so that its operands stand in for its value.
pub fn Widths.remove(edit self, index: Size, operands: [Value]) {
  claim @stand_ins.is_removed(:made(index))
  claim @stand_ins.of(:made(index)) == (old @stand_ins).of_all(operands)
  claim every value: Value {
    if value != :made(index) {
      @stand_ins.is_removed(value) == (old @stand_ins).is_removed(value)
        and @stand_ins.of(value) == (old @stand_ins).of(value)
    }
  }

  width = @total(operands)
  @of_removed[:made(index)] = width
  @stand_ins = proof_only(after_removing(index, operands, @stand_ins))
}

spec fn after_removing(index: Size, operands: [Value], before: StandIns) -> StandIns {
  StandIns {
    of_removed: before.of_removed.with_entry(:made(index), meaning.Values {
      list: before.of_all(operands),
    }),
  }
}
