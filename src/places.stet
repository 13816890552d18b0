// Works out where a string may go, through branches, variables, routines and files. Anything that's
// stored in a variable is taken to reach each place that loads it, so no run need take every route.
import ./flow { Flow, Value }
import ./instruction { Instruction }

// Somewhere that a string can be.
pub type Place =
  | value(Value)
  | variable(u8)
  | any_file
  | result(Size)  // what a routine returns, once it has come to the instruction at this index

pub type Routes { sources: Map<Place, List<Place>> = Map() }

pub fn Routes.new(code: [Instruction], traced: Flow) -> Routes {
  var routes = Routes {}
  for (value, merged) in traced.merges { routes.add(:value(value), :value(merged)) }

  for index, each in code {
    operands = traced.operands[index] else continue
    taken = operands.map(value => Place.value(value))
    for (from, to) in moves(each, index, taken) { routes.add(from, to) }
    for from in results_after(each, index, taken, traced) { routes.add(from, :result(index)) }
  }

  routes
}

fn Routes.add(edit self, from: Place, to: Place) { @sources.get_or_insert(to, []).push(from) }

// The places from which a whole string comes straight to this one.
pub fn Routes.sources_of(self, place: Place) -> [Place] {
  if @sources.get(place) is some(sources) { sources } else { [] }
}

// Returns each place whose string may become one of these values, or be inside one.
pub fn Routes.feeding(self, ends: [Value], code: [Instruction], traced: Flow) -> Set<Place> {
  var pending = ends.map(value => Place.value(value)), reached = Set<Place>()
  while pending.pop() is some(place) {
    if not reached.add(place) { continue }
    pending.extend(@sources_of(place))
    if place is :value(:made(index)) and code[index] == :plain(:join) {
      pending.append(traced.operands_of(index).map(value => Place.value(value)))
    }
  }

  reached
}

// Returns each place that the instruction takes a whole value from, with the place that it puts it.
fn moves(each: Instruction, index: Size, taken: [Place]) -> List<(Place, Place)> {
  made = Place.value(:made(index))
  match each {
    :store(variable) => [(taken[0], :variable(variable))]
    :load(variable) => [(:variable(variable), made)]
    :plain(:write_file) => [(taken[1], :any_file)]
    :plain(:read_file) => [(:any_file, made)]
    :call(target, _) => {
      var passed: List<(Place, Place)> = [(:result(target), made)]
      for slot, argument in taken {
        // It's merged if a jump brings something else to the routine's start.
        passed.push((argument, :value(:argument(target, slot))))
        passed.push((argument, :value(:merged(target, slot))))
      }

      passed
    }
    else => []
  }
}

// Returns where a routine's result comes from, once it has come to this instruction.
fn results_after(each: Instruction, index: Size, taken: [Place], traced: Flow) -> List<Place> {
  match each {
    :plain(:ret) => [taken[0]]
    :plain(:halt) => []
    :call(target, _) if not traced.can_return[target] => []
    :jump(target) => [:result(target)]
    :jump_unless(target) => [:result(target), :result(index + 1)]
    else => [:result(index + 1)]
  }
}
