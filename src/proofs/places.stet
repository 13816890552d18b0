// The terms and lemmas behind the claims on where a string may go.
part of places

// Whether a whole string may go from one place to the other in one step.
pub spec fn leads_to(from: Place, to: Place, code: [Instruction], traced: Flow) -> Bool {
  (from is :value(value) and to is :value(merged) and traced.merges.has((value, merged)))
    or any index in 0..code.size { leads_at(index, from, to, code[index], traced) }
}

spec fn leads_at(index: Size, from: Place, to: Place, each: Instruction, traced: Flow) -> Bool {
  some(some(taken)) = traced.operands.get(index) else return false
  is_moved = match each {
    :store(variable) => is_operand(from, taken, 0) and to == :variable(variable)
    :load(variable) => from == :variable(variable) and to == :value(:made(index))
    :plain(:write_file) => is_operand(from, taken, 1) and to == :any_file
    :plain(:read_file) => from == :any_file and to == :value(:made(index))
    :call(target, _) => (from == :result(target) and to == :value(:made(index)))
      or (to is :value(:argument(routine, slot) | :merged(routine, slot))
        and routine == target
        and is_operand(from, taken, slot))
    else => false
  }

  is_moved
    or (to == :result(index) and match each {
      :plain(:ret) => is_operand(from, taken, 0)
      :plain(:halt) => false
      :jump(target) => from == :result(target)
      :jump_unless(target) => from is :result(next) and (next == target or next == index + 1)
      :call(target, _) =>
        traced.can_return.get(target) == true and from is :result(next) and next == index + 1
      else => from is :result(next) and next == index + 1
    })
}

spec fn is_operand(place: Place, taken: [Value], slot: Int) -> Bool {
  place is :value(value) and taken.get(slot) == value
}

// Whether a string in one place may come to the other in this many steps. With `has_joins`, it may
// be inside another string by then.
pub spec fn may_reach(
  from: Place,
  to: Place,
  steps: Int,
  has_joins: Bool,
  code: [Instruction],
  traced: Flow,
) -> Bool {
  if steps <= 0 { return from == to }
  any next: Place {
    is_step(from, next, has_joins, code, traced)
      and may_reach(next, to, steps - 1, has_joins, code, traced)
  }
}

pub spec fn is_step(
  from: Place,
  to: Place,
  has_joins: Bool,
  code: [Instruction],
  traced: Flow,
) -> Bool {
  leads_to(from, to, code, traced)
    or (has_joins
      and from is :value(value)
      and to is :value(:made(index))
      and meaning.joined_at(index, code, traced).has(value))
}

// Whether the set has each place that's one step before any of its own.
pub spec fn has_its_sources(
  set: Set<Place>,
  has_joins: Bool,
  code: [Instruction],
  traced: Flow,
) -> Bool {
  every to in set {
    every from: Place {
      if is_step(from, to, has_joins, code, traced) { set.has(from) }
    }
  }
}

pub proof fn no_route_is_missed(
  set: Set<Place>,
  from: Place,
  to: Place,
  steps: Int,
  has_joins: Bool,
  code: [Instruction],
  traced: Flow,
) {
  require has_its_sources(set, has_joins, code, traced), set.has(to)
  claim if may_reach(from, to, steps, has_joins, code, traced) { set.has(from) }
  decreases max(steps, 0)

  if steps > 0 {
    prove every next: Place {
      if may_reach(next, to, steps - 1, has_joins, code, traced) { set.has(next) }
    } by {
      no_route_is_missed(set, next, to, steps - 1, has_joins, code, traced)
    }
  }
}

pub spec fn Routes.has(self, from: Place, to: Place) -> Bool {
  @sources.get(to) is some(sources) and sources.has(from)
}

pub spec fn Routes.are_of(self, code: [Instruction], traced: Flow) -> Bool {
  every from: Place {
    every to: Place { @has(from, to) == leads_to(from, to, code, traced) }
  }
}
