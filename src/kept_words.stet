// Finds the text that a program may compare, or name a file with. The catalog lists it, so that a
// translator doesn't tell the player to type a word that won't be understood.
import ./flow { Flow, Value }
import ./instruction { Instruction, Span }

// Somewhere that text can be on its way there.
type Place =
  | value(Value)
  | variable(u8)
  | any_file
  | result(Size)  // what a routine returns, once it has come to the instruction at this index

// The spans are in the order of the code. Anything that's stored in a variable is taken to reach
// each place that loads it, so there may be more than any run compares.
pub fn find(code: [Instruction], traced: Flow) -> List<Span> {
  var sources = Map<Place, List<Place>>(), pending = List<Place>()
  for (value, merged) in traced.merges {
    sources.get_or_insert(:value(merged), []).push(:value(value))
  }

  for index, each in code {
    operands = traced.operands[index] else continue
    taken = operands.map(value => Place.value(value))
    for (from, to) in moves(each, index, taken) { sources.get_or_insert(to, []).push(from) }
    sources[:result(index)] = results_after(each, index, taken, traced)
    if each == :plain(:equal) { pending.extend(taken) }
    if each is :plain(:read_file | :write_file) { pending.push(taken[0]) }
  }

  var reached = Set<Place>()
  while pending.pop() is some(place) {
    if reached.add(place) and sources.get(place) is some(earlier) { pending.extend(earlier) }
  }

  var spans = List<Span>()
  for index, each in code {
    if each is :text(span) and span.size > 0 and reached.has(:value(:made(index))) {
      spans.push(span)
    }
  }

  spans
}

// Returns each place that the instruction takes text from, with the place that it puts it.
fn moves(each: Instruction, index: Size, taken: [Place]) -> List<(Place, Place)> {
  made = Place.value(:made(index))
  match each {
    :plain(:join) => [(taken[0], made), (taken[1], made)]
    :store(variable) => [(taken[0], :variable(variable))]
    :load(variable) => [(:variable(variable), made)]
    :plain(:write_file) => [(taken[1], :any_file)]
    :plain(:read_file) => [(:any_file, made)]
    :call(target, _) => {
      var passed: List<(Place, Place)> = [(:result(target), made)]
      for slot, argument in taken {
        // It's merged if a jump brings something else to the routine's start.
        passed.push((argument, :value(:argument(target, slot))))
        passed.push((argument, :value(:merged(target, slot))))
      }

      passed
    }
    else => []
  }
}

// Returns where a routine's result comes from, once it has come to this instruction.
fn results_after(each: Instruction, index: Size, taken: [Place], traced: Flow) -> List<Place> {
  match each {
    :plain(:ret) => [taken[0]]
    :plain(:halt) => []
    :call(target, _) if not traced.can_return[target] => []
    :jump(target) => [:result(target)]
    :jump_unless(target) => [:result(target), :result(index + 1)]
    else => [:result(index + 1)]
  }
}
