// Runs tangled programs with a note of the text that each value was made from. The catalog has to
// list all the text that's really compared, or names a file, and all that's really shown.
import random
import ./machine { Machine }
import ./po
import ./program { Program }
import ./samples { Game, as_string }
import ./tangled { pops_and_pushes, random_program }

// Wherever the machine has a value, this has the quoted text that went into it.
type Shadow {
  stack: List<Set<Text>> = [],
  callers: List<List<Set<Text>>> = [],
  variables: List<Set<Text>> = List.filled(256, Set<Text>()),
  files: Map<List<u8>, Set<Text>> = Map(),
  keys: Set<Text> = Set(),
  shown: Set<Text> = Set(),
}

// Follows the instruction that the player is about to run.
fn Shadow.step(edit self, step: Instruction, player: Machine, source: Program) {
  (pops, pushes) = pops_and_pushes(step)
  operands = player.stack.last_items(pops)
  taken = @stack.split_off(@stack.size - pops)
  if step == :plain(:equal) { @keys.add_all(taken[1]) }
  if step is :plain(:equal | :read_file | :write_file) { @keys.add_all(taken[0]) }
  if step == :plain(:show) { @shown.add_all(taken[0]) }
  match step {
    :text(span) if span.size > 0 => @stack.push(Set.of([po.quote(source.text_at(span))]))
    :plain(:join) => @stack.push(taken[0].union(taken[1]))
    :plain(:dup) => @stack.grow_by(2, taken[0])
    :roll(_) => @stack.append(taken[1..] + taken[..1])
    :load(variable) => @stack.push(@variables[variable])
    :store(variable) => @variables[variable] = taken[0]
    :plain(:read_file) => @stack.push(@files.get(as_string(operands[0])) else Set())
    :plain(:write_file) => @files[as_string(operands[0])] = taken[1]
    :call(_, _) => @callers.push(replace(edit @stack, taken))
    :plain(:ret) => if @callers.pop() is some(caller) { @stack = caller + taken }
    else => @stack.grow_by(pushes, Set())
  }
}

// Returns how many words were compared or named a file.
fn check_program(seed: u64, has_fragments: Bool = false) -> Int {
  var rng = random.new(seed)
  game = Game.of(random_program(edit rng, has_fragments))
  source = game.loaded.program
  var player = Machine(), shadow = Shadow {}
  for _ in 0..250 {
    shadow.step(source.code[player.next], player, source)
    event = player.step(source) catch :not_a_number | :string_too_long { break }
    if event is some(:halts) { break }
    if event is some(:asks) { player.answer(['a' + u8(rng.below(2))]) }
  }

  // gettext's tools drop the comments that close a catalog, and keep those on its heading.
  (on_heading, some(rest)) = game.listed().cut_text("\nmsgid \"\"\n") else panic("it has a heading")
  expect on_heading.lines().all(line => line.starts_with("# "))
  listed = (on_heading.cut_text("\n# These stay as they are").1 else "") + "\n"
  for word in shadow.keys { expect listed.contains("\n#   {word}\n") }

  templates = rest.lines().filter(line => line.starts_with("msgid ") or line.starts_with(`#   "`))
  for word in shadow.shown {
    written = word[1..word.size - 1].replace(`{`, `{{`).replace(`}`, `}}`)
    expect templates.any(line => line.contains(written))
  }

  shadow.keys.size
}

test "the catalog lists all text that a run compares, or names a file with" (seed: u64) {
  _ = check_program(seed)
}

test "3,000 programs have their words listed, and many have several" {
  expect List.filled_by(3000, seed => check_program(u64(seed))).count(count => count > 2) >= 400
}

test "the catalog has all the words that 2,000 programs of fragments show" {
  set_time_limit(120s)
  for seed in 0..2000 { _ = check_program(u64(seed), has_fragments: true) }
}
