// Works out where a string may go, through branches, variables, routines and files. Anything that's
// stored in a variable is taken to reach each place that loads it, so no run need take every route.
part proofs/places

import ./flow { Flow, Value }
import ./instruction { Instruction }
import ./meaning

// Somewhere that a string can be.
pub type Place =
  | value(Value)
  | variable(u8)
  | any_file
  | result(Size)  // what a routine returns, once it has come to the instruction at this index

pub type Routes { sources: Map<Place, List<Place>> = Map() }

pub fn Routes.new(code: [Instruction], traced: Flow) -> Routes {
  claim result.are_of(code, traced)

  var routes = Routes {}
  routes.add(traced.merges.map(merge => (Place.value(merge.0), Place.value(merge.1))))
  for index, each in code { routes.add(steps_at(index, each, traced)) }

  routes
}

fn Routes.add(edit self, steps: [(Place, Place)]) {
  claim every from: Place {
    every to: Place {
      @has(from, to) == ((old self).has(from, to) or steps.has((from, to)))
    }
  }

  for at, step in steps {
    invariant every from: Place {
      every to: Place {
        @has(from, to) == ((old self).has(from, to) or steps[..at].has((from, to)))
      }
    }

    @sources.get_or_insert(step.1, []).push(step.0)
  }
}

// The places from which a whole string comes straight to this one.
pub fn Routes.sources_of(self, place: Place) -> [Place] {
  claim every from: Place { result.has(from) == @has(from, place) }

  if @sources.get(place) is some(sources) { sources } else { [] }
}

// Returns each place whose string may become one of these values, or be inside one.
pub fn Routes.feeding(self, ends: [Value], code: [Instruction], traced: Flow) -> Set<Place> {
  proved require @are_of(code, traced)
  claim every end in ends { result.has(:value(end)) }
  claim has_its_sources(result, true, code, traced)

  var pending = ends.map(value => Place.value(value)), reached = Set<Place>()
  while pending.pop() is some(place) {
    invariant every end in ends { reached.has(:value(end)) or pending.has(:value(end)) }
    invariant every to in reached {
      every from: Place {
        if is_step(from, to, true, code, traced) { reached.has(from) or pending.has(from) }
      }
    }

    if not reached.add(place) { continue }
    pending.extend(@sources_of(place))
    if place is :value(:made(index)) and code[index] == :plain(:join) {
      pending.append(traced.operands_of(index).map(value => Place.value(value)))
    }
  }

  reached
}

fn steps_at(index: Size, each: Instruction, traced: Flow) -> List<(Place, Place)> {
  claim every from: Place {
    every to: Place {
      result.has((from, to)) == leads_at(index, from, to, each, traced)
    }
  }

  operands = traced.operands[index] else return []
  taken = operands.map(value => Place.value(value))
  moves(each, index, taken)
    + results_after(each, index, taken, traced).map(from => (from, Place.result(index)))
}

// Returns each place that the instruction takes a whole value from, with the place that it puts it.
fn moves(each: Instruction, index: Size, taken: [Place]) -> List<(Place, Place)> {
  made = Place.value(:made(index))
  match each {
    :store(variable) => [(taken[0], :variable(variable))]
    :load(variable) => [(:variable(variable), made)]
    :plain(:write_file) => [(taken[1], :any_file)]
    :plain(:read_file) => [(:any_file, made)]
    :call(target, _) => {
      var passed: List<(Place, Place)> = [(:result(target), made)]
      for slot, argument in taken {
        invariant every from: Place {
          every to: Place {
            passed.has((from, to))
              == ((from == :result(target) and to == made)
                or (to is :value(:argument(routine, at) | :merged(routine, at))
                  and routine == target
                  and at < slot
                  and taken[at] == from))
          }
        }

        // It's merged if a jump brings something else to the routine's start.
        passed.push((argument, :value(:argument(target, slot))))
        passed.push((argument, :value(:merged(target, slot))))
      }

      passed
    }
    else => []
  }
}

// Returns where a routine's result comes from, once it has come to this instruction.
fn results_after(each: Instruction, index: Size, taken: [Place], traced: Flow) -> List<Place> {
  match each {
    :plain(:ret) => [taken[0]]
    :plain(:halt) => []
    :call(target, _) if not traced.can_return[target] => []
    :jump(target) => [:result(target)]
    :jump_unless(target) => [:result(target), :result(index + 1)]
    else => [:result(index + 1)]
  }
}
