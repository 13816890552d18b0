// Checks which messages and fragments of tangled programs are listed or left alone, against a slow
// reading of the rules in NOTES.md. It takes the tracer's word for each instruction's operands.
import random
import ./flow { Flow, Value }
import ./fragments
import ./instruction { Instruction }
import ./messages { Obstacle }
import ./tangled { random_program }

type Model { code: [Instruction], traced: read Flow }

fn Model.maker(self, value: Value) -> Instruction? {
  if value is :made(index) { @code[index] } else { none }
}

// How many places the value goes to.
fn Model.place_count(self, value: Value) -> Int {
  var count = @traced.merges.count(merge => merge.0 == value)
  for index, each in @code {
    if each is not :roll(_) and @traced.operands[index] is some(operands) {
      count += operands.count(operand => operand == value)
    }
  }

  count
}

// What's left of a value once each join that serves nothing else is taken apart.
fn Model.parts(self, value: Value) -> List<Value> {
  if value is :made(index) and @code[index] == :plain(:join) and @place_count(value) == 1 {
    return @traced.operands_of(index).flat_map(operand => @parts(operand))
  }

  [value]
}

fn Model.obstacle(self, index: Size) -> Obstacle? {
  operands = @traced.operands[index] else return :never_reached
  parts = @parts(operands[0])
  blank_count = parts.count(part => @maker(part) is not some(:text(_)))
  if blank_count >= 2 or parts.any(part => @maker(part) is some(:text(span)) and span.size > 0) {
    none
  } else {
    :no_words
  }
}

// Returns the obstacle of each message.
fn check_program(seed: u64) -> List<Obstacle?> {
  var rng = random.new(seed)
  code = random_program(edit rng).code
  traced = flow.trace(code)
  model = Model { code, traced }
  found = messages.find(code, traced)
  for message in found { expect message.obstacle == model.obstacle(message.index) }
  found.map(message => message.obstacle)
}

test "a message is left alone just when the rules say so" (seed: u64) { _ = check_program(seed) }

test "3,000 programs agree with the rules, and have every kind of obstacle" {
  obstacles = List.filled_by(3000, seed => u64(seed)).flat_map(seed => check_program(seed))
  for kind in Obstacle.all {
    // Only a fragment is left alone for that.
    if kind != :compared_or_saved { expect obstacles.count(obstacle => obstacle == kind) >= 100 }
  }
}

// The indexes of the reachable instructions that pass a test.
fn Model.reached(self, is_wanted: fn(Instruction) -> Bool) -> List<Size> {
  List
    .filled_by(@code.size, index => Size(index))
    .filter(index => @traced.operands[index] is not none and is_wanted(@code[index]))
}

fn Model.is_fragment(self, index: Size) -> Bool {
  value = Value.made(index)
  @traced.merges.any(merge => merge.0 == value)
    or (@code[index] == :plain(:join) and @place_count(value) > 1)
    or @reached(each => each is :store(_) | :call(_, _) | :plain(:ret))
      .any(taker => @traced.operands_of(taker).has(value))
    or @reached(each => each == :plain(:write_file))
      .any(taker => @traced.operands_of(taker)[1] == value)
}

// The instructions that a routine may run, apart from those of the routines that it calls.
fn Model.body(self, start: Size) -> Set<Size> {
  var body = Set<Size>(), pending: List<Size> = [start]
  while pending.pop() is some(index) {
    if not body.add(index) { continue }
    match @code[index] {
      :plain(:ret | :halt) => {}
      :jump(target) => pending.push(target)
      :jump_unless(target) => pending.extend([target, index + 1])
      :call(target, _) if not @traced.can_return[target] => {}
      else => pending.push(index + 1)
    }
  }

  body
}

// The values that a value may become in one step, or with `has_joins` be joined into.
fn Model.next_values(self, value: Value, has_joins: Bool) -> List<Value> {
  var next = @traced.merges.filter(merge => merge.0 == value).map(merge => merge.1)
  for index, each in @code {
    operands = @traced.operands[index] else continue
    if not operands.has(value) { continue }
    makers: List<Size> = match each {
      :plain(:join) if has_joins => [index]
      :store(variable) => @reached(other => other == :load(variable))
      :plain(:write_file) if operands[1] == value => @reached(other => other == :plain(:read_file))
      :plain(:ret) => @reached(other => other is :call(target, _) and @body(target).has(index))
      else => []
    }

    next.append(makers.map(maker => Value.made(maker)))
    for slot, operand in operands {
      if each is :call(target, _) and operand == value {
        next.extend([Value.argument(target, slot), :merged(target, slot)])
      }
    }
  }

  next
}

fn Model.copies(self, index: Size, has_joins: Bool) -> Set<Value> {
  var copies = Set<Value>(), pending: List<Value> = [:made(index)]
  while pending.pop() is some(value) {
    if copies.add(value) { pending.append(@next_values(value, has_joins)) }
  }

  copies
}

fn Model.blanks(self, index: Size) -> List<Value> {
  @traced.operands_of(index)
    .flat_map(operand => @parts(operand))
    .filter(part => @maker(part) is not some(:text(_)))
}

data Fragment { index: Size, fills: List<Size>, is_left_alone: Bool }

fn Model.listed_fragments(self) -> List<Fragment> {
  copies = @reached(each => each is :text(_) | :plain(:join))
    .filter(index => @is_fragment(index))
    .map(index => (index, @copies(index, has_joins: false)))

  // Each in turn adds the fragments that may fill its blanks.
  var listed = @reached(each => each == :plain(:show)), fills = Map<Size, List<Size>>(), done = 0
  while done < listed.size {
    blanks = @blanks(listed[done])
    for (index, values) in copies {
      if not blanks.any(blank => values.has(blank)) { continue }
      fills.get_or_insert(index, []).push(listed[done])
      listed.push_unique(index)
    }

    done += 1
  }

  compared_or_saved = @reached(each => each is :plain(:equal | :read_file | :write_file))
    .flat_map(taker => copy @traced.operands_of(taker))
  fills
    .map((index, filled) => Fragment {
      index,
      fills: filled.sorted().first_items(6),
      is_left_alone: @copies(index, has_joins: true).has_any(Set.of(compared_or_saved)),
    })
    .sorted_by(fragment => fragment.index)
}

fn check_fragments(seed: u64, has_fragments: Bool) -> List<Fragment> {
  var rng = random.new(seed)
  code = random_program(edit rng, has_fragments).code
  traced = flow.trace(code)
  found = fragments.with_messages(code, traced)
  expect found.map(each => each.index).is_sorted()
  expect found.filter(each => each.kind == :message) == messages.find(code, traced)

  expected = Model { code, traced }.listed_fragments()
  expect expected == found.filter(each => each.kind == :fragment).map(each => Fragment {
    index: each.index,
    fills: each.fills,
    is_left_alone: each.obstacle is not none,
  })

  expected
}

test "a fragment is listed, and left alone, just when the rules say so" (
  seed: u64,
  has_fragments: Bool,
) {
  _ = check_fragments(seed, has_fragments)
}

test "1,500 programs agree with the rules, and have every kind of fragment" {
  set_time_limit(120s)
  found =
    List.filled_by(1500, seed => u64(seed)).flat_map(seed => check_fragments(seed, seed % 3 != 0))
  expect found.count(each => each.is_left_alone) >= 100
    and found.count(each => not each.is_left_alone) >= 100
  expect found.count(each => each.fills.size > 5) >= 20
  expect found.count(each => each.fills.has(each.index)) >= 100
}
