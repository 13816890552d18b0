// Checks which messages of tangled programs are left alone, against a slow reading of the rules in
// NOTES.md. It takes the tracer's word for each instruction's operands.
import random
import ./flow { Flow, Value }
import ./instruction { Instruction }
import ./messages { Obstacle }
import ./tangled { random_program }

type Model { code: [Instruction], traced: read Flow }

fn Model.maker(self, value: Value) -> Instruction? {
  if value is :made(index) { @code[index] } else { none }
}

// How many places the value goes to.
fn Model.place_count(self, value: Value) -> Int {
  var count = @traced.merges.count(merge => merge.0 == value)
  for index, each in @code {
    if each is not :roll(_) and @traced.operands[index] is some(operands) {
      count += operands.count(operand => operand == value)
    }
  }

  count
}

// What's left of a value once each join that serves nothing else is taken apart.
fn Model.parts(self, value: Value) -> List<Value> {
  if value is :made(index) and @code[index] == :plain(:join) and @place_count(value) == 1 {
    return @traced.operands_of(index).flat_map(operand => @parts(operand))
  }

  [value]
}

fn Model.obstacle(self, index: Size) -> Obstacle? {
  operands = @traced.operands[index] else return :never_reached
  parts = @parts(operands[0])
  blank_count = parts.count(part => @maker(part) is not some(:text(_)))
  if blank_count >= 2 or parts.any(part => @maker(part) is some(:text(span)) and span.size > 0) {
    none
  } else {
    :no_words
  }
}

// Returns the obstacle of each message.
fn check_program(seed: u64) -> List<Obstacle?> {
  var rng = random.new(seed)
  code = random_program(edit rng).code
  traced = flow.trace(code)
  model = Model { code, traced }
  found = messages.find(code, traced)
  for message in found { expect message.obstacle == model.obstacle(message.index) }
  found.map(message => message.obstacle)
}

test "a message is left alone just when the rules say so" (seed: u64) { _ = check_program(seed) }

test "3,000 programs agree with the rules, and have every kind of obstacle" {
  obstacles = List.filled_by(3000, seed => u64(seed)).flat_map(seed => check_program(seed))
  for kind in Obstacle.all {
    // Only a fragment is kept.
    if kind != :kept { expect obstacles.count(obstacle => obstacle == kind) >= 100 }
  }
}
