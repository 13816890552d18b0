// Saves the rolls that a rewrite spends on blanks.
//
// A whole rewrite calculates all of a message's blanks, and then rolls each one into place. Where
// they are calculated in the straight code that leads to the display call, the words can be pushed
// between them instead, as they would be by hand. smallest.stet says why steps don't do this job.
import ./arrange { Item }
import ./effects { Atom }
import ./flow
import ./instruction { Instruction }
import ./program { Program }

// Only the code that leads to the display calls with these indexes changes.
pub fn messages(game: Program, display_calls: Set<Size>) -> Program {
  claim does_the_same(result, game)

  is_start = effects.starts_of_stretches(game.code)
  var code = List<Instruction>(), starts = List<Size>(), stretch_start: Size = 0
  for index, each in game.code {
    if is_start[index] { stretch_start = code.size }
    starts.push(code.size)
    if display_calls.has(index) and start_of_value(code[stretch_start..]) is some(offset) {
      code.append(shortened(code.split_off(stretch_start + offset)))
    }

    code.push(each)
  }

  for edit each in code {
    if each.target() is some(target) { each = each.with_target(starts[target]) }
  }

  if code == game.code { return game }
  if effects.of_code(code) != effects.of_code(game.code) { panic("shortening changes no effect") }

  // Words now wait under a blank while it's calculated, which a full stack has no room for.
  _ = flow.trace(code) catch e {
    if e.flaw != :stack_full { panic("shortening keeps the stack's sizes in step") }
    return game
  }

  Program { ..game, code }
}

pub spec fn does_the_same(one: Program, other: Program) -> Bool {
  one.memory == other.memory
    and one.text == other.text
    and effects.of_code(one.code) == effects.of_code(other.code)
}

// Returns the start of the last part of this straight code that pushes just the value on top, and
// touches nothing below it.
fn start_of_value(code: [Instruction]) -> Size? {
  var needed = 1
  for at, each in reverse code {
    (pops, pushes) = each.pops_and_pushes()
    if pushes > needed { return none }
    needed += pops - pushes
    if needed == 0 { return at }
  }

  none
}

// The code pushes one message, and touches nothing below it.
fn shortened(code: [Instruction]) -> List<Instruction> {
  // In the outline, an `ask` stands for the whole calculation of a blank.
  var outline = List<Instruction>(), blanks = List<[Instruction]>(), rest = code
  while rest.last() is some(last) {
    if last is :text(_) | :roll(_) | :plain(:join) {
      outline.push(last)
      rest = rest[..rest.size - 1]
    } else {
      start = start_of_value(rest) else return code
      outline.push(:plain(:ask))
      blanks.push(rest[start..])
      rest = rest[..start]
    }
  }

  if blanks.is_empty() { return code }
  woven = weave(effects.of_stretch(outline.reversed()).stack[0], blanks.reversed())
  if size_of(woven) < size_of(code) { woven } else { code }
}

fn size_of(code: [Instruction]) -> Int { code.sum(each => each.width(is_far: false)) }

// The atoms of a message from `start` to `end`, which have been joined into one value.
type Joined { start: Size, end: Size }

// Returns code that runs each blank's calculation in turn, and joins these atoms. Each blank is
// joined to the words before it at once, and then to any of its neighbors that are just below it.
fn weave(atoms: [Atom], blanks: [[Instruction]]) -> List<Instruction> {
  var code = List<Instruction>(), stack = List<Joined>()
  for group in groups_of(atoms, blanks.size) {
    for at, atom in atoms[group.start..group.end] {
      match atom {
        :text(span) => code.push(:text(span))
        :result(number) => code.extend(blanks[number])
        :incoming(_) => panic("a message's code touches nothing below it")
      }

      if at > 0 { code.push(:plain(:join)) }
    }

    var top = group
    while stack.last() is some(below) and (below.end == top.start or top.end == below.start) {
      if below.start > top.start { code.push(:roll(1)) }
      code.push(:plain(:join))
      top = Joined { start: min(below.start, top.start), end: max(below.end, top.end) }
      stack.pop()
    }

    stack.push(top)
  }

  // An order such as 2, 4, 1, 3 leaves several values that aren't neighbors.
  slots = List.filled_by(stack.size, slot => Size(slot)).sorted_by(slot => stack[slot].start)
  code + arrange.code_for(slots.map(slot => Item.value(slot)), stack.size)
}

// Returns each blank with the words before it. The one that's shown last has those after it too.
fn groups_of(atoms: [Atom], blank_count: Size) -> List<Joined> {
  var groups = List.filled(blank_count, Joined { start: 0, end: 0 })
  var start: Size = 0
  var last: Size = 0
  for at, atom in atoms {
    :result(number) = atom else continue
    groups[number] = Joined { start, end: at + 1 }
    (start, last) = (at + 1, number)
  }

  groups[last].end = atoms.size
  groups
}
