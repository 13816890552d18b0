// Works out where a string may go, through branches, variables, routines and files. Anything that's
// stored in a variable is taken to reach each place that loads it, so no run need take every route.
import ./flow { Flow, Value }
import ./instruction { Instruction }
import ./meaning

// Somewhere that a string can be.
pub type Place =
  | value(Value)
  | variable(u8)
  | any_file
  | result(Size)  // what a routine returns, once it has come to the instruction at this index

// Whether a whole string may go from one place to the other in one step.
pub spec fn leads_to(from: Place, to: Place, code: [Instruction], traced: Flow) -> Bool {
  (from is :value(value) and to is :value(merged) and traced.merges.has((value, merged)))
    or any index in 0..code.size { leads_at(index, from, to, code[index], traced) }
}

spec fn leads_at(index: Size, from: Place, to: Place, each: Instruction, traced: Flow) -> Bool {
  some(some(taken)) = traced.operands.get(index) else return false
  is_moved = match each {
    :store(variable) => is_operand(from, taken, 0) and to == :variable(variable)
    :load(variable) => from == :variable(variable) and to == :value(:made(index))
    :plain(:write_file) => is_operand(from, taken, 1) and to == :any_file
    :plain(:read_file) => from == :any_file and to == :value(:made(index))
    :call(target, _) => (from == :result(target) and to == :value(:made(index)))
      or (to is :value(:argument(routine, slot) | :merged(routine, slot))
        and routine == target
        and is_operand(from, taken, slot))
    else => false
  }

  is_moved
    or (to == :result(index) and match each {
      :plain(:ret) => is_operand(from, taken, 0)
      :plain(:halt) => false
      :jump(target) => from == :result(target)
      :jump_unless(target) => from is :result(next) and (next == target or next == index + 1)
      :call(target, _) =>
        traced.can_return.get(target) == true and from is :result(next) and next == index + 1
      else => from is :result(next) and next == index + 1
    })
}

spec fn is_operand(place: Place, taken: [Value], slot: Int) -> Bool {
  place is :value(value) and taken.get(slot) == value
}

// Whether a string in one place may come to the other in this many steps. With `has_joins`, it may
// be inside another string by then.
pub spec fn may_reach(
  from: Place,
  to: Place,
  steps: Int,
  has_joins: Bool,
  code: [Instruction],
  traced: Flow,
) -> Bool {
  if steps <= 0 { return from == to }
  any next: Place {
    is_step(from, next, has_joins, code, traced)
      and may_reach(next, to, steps - 1, has_joins, code, traced)
  }
}

pub spec fn is_step(
  from: Place,
  to: Place,
  has_joins: Bool,
  code: [Instruction],
  traced: Flow,
) -> Bool {
  leads_to(from, to, code, traced)
    or (has_joins
      and from is :value(value)
      and to is :value(:made(index))
      and meaning.joined_at(index, code, traced).has(value))
}

// Whether the set has each place that's one step before any of its own.
pub spec fn has_its_sources(
  set: Set<Place>,
  has_joins: Bool,
  code: [Instruction],
  traced: Flow,
) -> Bool {
  every to in set {
    every from: Place {
      if is_step(from, to, has_joins, code, traced) { set.has(from) }
    }
  }
}

pub proof fn no_route_is_missed(
  set: Set<Place>,
  from: Place,
  to: Place,
  steps: Int,
  has_joins: Bool,
  code: [Instruction],
  traced: Flow,
) {
  require has_its_sources(set, has_joins, code, traced), set.has(to)
  claim if may_reach(from, to, steps, has_joins, code, traced) { set.has(from) }
  decreases max(steps, 0)

  if steps > 0 {
    prove every next: Place {
      if may_reach(next, to, steps - 1, has_joins, code, traced) { set.has(next) }
    } by {
      no_route_is_missed(set, next, to, steps - 1, has_joins, code, traced)
    }
  }
}

pub type Routes { sources: Map<Place, List<Place>> = Map() }

pub spec fn Routes.has(self, from: Place, to: Place) -> Bool {
  @sources.get(to) is some(sources) and sources.has(from)
}

pub spec fn Routes.are_of(self, code: [Instruction], traced: Flow) -> Bool {
  every from: Place {
    every to: Place { @has(from, to) == leads_to(from, to, code, traced) }
  }
}

pub fn Routes.new(code: [Instruction], traced: Flow) -> Routes {
  claim result.are_of(code, traced)

  var routes = Routes {}
  routes.add(traced.merges.map(merge => (Place.value(merge.0), Place.value(merge.1))))
  for index, each in code { routes.add(steps_at(index, each, traced)) }

  routes
}

fn Routes.add(edit self, steps: [(Place, Place)]) {
  claim every from: Place {
    every to: Place {
      @has(from, to) == ((old self).has(from, to) or steps.has((from, to)))
    }
  }

  for at, step in steps {
    invariant every from: Place {
      every to: Place {
        @has(from, to) == ((old self).has(from, to) or steps[..at].has((from, to)))
      }
    }

    @sources.get_or_insert(step.1, []).push(step.0)
  }
}

// The places from which a whole string comes straight to this one.
pub fn Routes.sources_of(self, place: Place) -> [Place] {
  claim every from: Place { result.has(from) == @has(from, place) }

  if @sources.get(place) is some(sources) { sources } else { [] }
}

// Returns each place whose string may become one of these values, or be inside one.
pub fn Routes.feeding(self, ends: [Value], code: [Instruction], traced: Flow) -> Set<Place> {
  proved require @are_of(code, traced)
  claim every end in ends { result.has(:value(end)) }
  claim has_its_sources(result, true, code, traced)

  var pending = ends.map(value => Place.value(value)), reached = Set<Place>()
  while pending.pop() is some(place) {
    invariant every end in ends { reached.has(:value(end)) or pending.has(:value(end)) }
    invariant every to in reached {
      every from: Place {
        if is_step(from, to, true, code, traced) { reached.has(from) or pending.has(from) }
      }
    }

    if not reached.add(place) { continue }
    pending.extend(@sources_of(place))
    if place is :value(:made(index)) and code[index] == :plain(:join) {
      pending.append(traced.operands_of(index).map(value => Place.value(value)))
    }
  }

  reached
}

fn steps_at(index: Size, each: Instruction, traced: Flow) -> List<(Place, Place)> {
  claim every from: Place {
    every to: Place {
      result.has((from, to)) == leads_at(index, from, to, each, traced)
    }
  }

  operands = traced.operands[index] else return []
  taken = operands.map(value => Place.value(value))
  moves(each, index, taken)
    + results_after(each, index, taken, traced).map(from => (from, Place.result(index)))
}

// Returns each place that the instruction takes a whole value from, with the place that it puts it.
fn moves(each: Instruction, index: Size, taken: [Place]) -> List<(Place, Place)> {
  made = Place.value(:made(index))
  match each {
    :store(variable) => [(taken[0], :variable(variable))]
    :load(variable) => [(:variable(variable), made)]
    :plain(:write_file) => [(taken[1], :any_file)]
    :plain(:read_file) => [(:any_file, made)]
    :call(target, _) => {
      var passed: List<(Place, Place)> = [(:result(target), made)]
      for slot, argument in taken {
        invariant every from: Place {
          every to: Place {
            passed.has((from, to))
              == ((from == :result(target) and to == made)
                or (to is :value(:argument(routine, at) | :merged(routine, at))
                  and routine == target
                  and at < slot
                  and taken[at] == from))
          }
        }

        // It's merged if a jump brings something else to the routine's start.
        passed.push((argument, :value(:argument(target, slot))))
        passed.push((argument, :value(:merged(target, slot))))
      }

      passed
    }
    else => []
  }
}

// Returns where a routine's result comes from, once it has come to this instruction.
fn results_after(each: Instruction, index: Size, taken: [Place], traced: Flow) -> List<Place> {
  match each {
    :plain(:ret) => [taken[0]]
    :plain(:halt) => []
    :call(target, _) if not traced.can_return[target] => []
    :jump(target) => [:result(target)]
    :jump_unless(target) => [:result(target), :result(index + 1)]
    else => [:result(index + 1)]
  }
}
