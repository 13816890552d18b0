// Translates random programs, and runs each beside its original.
//
// The programs are tangled on purpose: any jump, call, roll or dup that keeps the machine's rules
// may fall in the middle of a message. Each translation puts its blanks between bars, so the values
// that it showed can be read back and put in the original's template. That has to give just what
// the original showed.
import random { Rng }
import ./catalog
import ./flow
import ./instruction { Instruction, Span }
import ./machine { Event, Machine }
import ./messages
import ./program { Program }
import ./quoted
import ./rewrite
import ./samples { pick }
import ./template { Piece }

const original_text = `abab{ lamp } is here`

fn random_text(edit rng: Rng) -> Instruction {
  :text(Span { offset: rng.below(12), size: u8(rng.below(8)) })
}

// Returns a few instructions that suit a stack of this depth. Their targets are chosen later.
fn random_steps(edit rng: Rng, depth: Int) -> List<Instruction> {
  letter_a = Instruction.text(Span { offset: 0, size: 1 })
  loop {
    (needed, steps): (Int, List<Instruction>) = match rng.below(80) {
      0..=11 if depth < 7 => (0, [random_text(edit rng)])
      12..=25 if depth < 7 => (0, [:plain(:ask)])
      26..=29 if depth < 7 => (0, [:load(u8(rng.below(2)))])
      30..=53 => (2, [:plain(:join)])
      54..=59 => (3, [:plain(:join), :plain(:join), :plain(:show)])
      60 => (1, [:plain(:show)])
      61..=69 if depth > 0 => (1, [:roll(u8(rng.below(depth)))])
      70..=71 => (1, [:plain(:dup)])
      72 => (1, [pick(edit rng, [Instruction.store(0), :store(1), :plain(:drop)])])
      73 => (2, [:plain(pick(edit rng, [instruction.Op.equal, :write_file]))])
      74 => (1, [:plain(:read_file)])
      75..=77 => (0, [:plain(:ask), letter_a, :plain(:equal), :jump_unless(0)])
      78 => (1, [:call(0, u8(rng.below(2)))])
      79 => (1, [pick(edit rng, [Instruction.jump(0), :plain(:ret)])])
      else => continue
    }

    if needed <= depth { return steps }
  }
}

fn change_in_depth(step: Instruction) -> Int {
  match step {
    :plain(op) => op.pushes - op.pops
    :number(_) | :text(_) | :load(_) => 1
    :store(_) | :jump_unless(_) => -1
    :roll(_) | :jump(_) => 0
    :call(_, count) => 1 - Int(count)
  }
}

fn random_program(edit rng: Rng) -> Program {
  var code = List<Instruction>(), depths: List<Int> = [0], starts = List<Size>()
  for _ in 0..pick(edit rng, [30, 80, 200]) {
    starts.push(code.size)
    for step in random_steps(edit rng, depths[code.size]) {
      depths.push(depths[code.size] + change_in_depth(step))
      code.push(step)
    }
  }

  starts.push(code.size)
  code.push(:plain(:halt))
  for index in 0..code.size {
    if code[index].target() is none { continue }
    depth = if code[index] is :call(_, count) { Int(count) } else { depths[index + 1] }
    targets = starts.filter(start => depths[start] == depth)

    // A short hop forward often stays inside one message.
    nearby = targets.first_where(start => start > index + 1)
    target = if nearby is some(start) and rng.below(2) == 0 {
      start
    } else {
      pick(edit rng, targets)
    }

    code[index] = code[index].with_target(target)
  }

  Program { memory: 0xFFFF, code, text: original_text.bytes }
}

// The blanks in their new order, with words before each and after the last.
type Rewording { source: List<Piece>, order: List<Size>, words: List<Text> }

fn random_rewording(edit rng: Rng, take source: List<Piece>) -> Rewording {
  var order = source.filter_map(piece => if piece is :blank(number) { number } else { none })
  rng.shuffle(edit order)
  phrases: List<Text> = ["¡", "el farol ", "pesa demasiado para ti", "ñ".repeat(200)]
  words = List.filled_by(order.size + 1, _ => pick(edit rng, phrases) + pick(edit rng, phrases))
  Rewording { source, order, words }
}

fn Rewording.entry(self, address: Size) -> Text {
  var translation = @words[0]
  for at, number in @order { translation.add("|\{{number}}|{@words[at + 1]}") }
  source = quoted.quote(template.write(@source))
  "msgctxt \"{address.hex(4)}\" msgid {source} msgstr \"{translation}\"\n"
}

// Returns what the original would show for the same values, or none if the words are wrong.
fn Rewording.undo(self, shown: [u8]) -> List<u8>? {
  fields = shown.split('|').list()
  if fields.size != 2 * @order.size + 1 { return none }
  for at, words in @words {
    if Text.from_latin1(fields[2 * at]) != words { return none }
  }

  var original = List<u8>()
  for piece in @source {
    match piece {
      :words(words) => original.extend(words)
      :blank(number) => original.extend(fields[2 * (try @order.find(number)) + 1])
    }
  }

  original
}

fn next_event(edit player: Machine, game: Program) -> Event {
  loop {
    if player.step(game) is some(event) { return event }
  }
}

// A translated string's length differs, so it wouldn't reach the machine's limit at the same time.
fn is_near_a_limit(player: Machine) -> Bool {
  player.stack.any(value => value is :string(bytes) and bytes.size > 1000)
}

// Returns how many translated messages with reordered blanks were shown, or none at a difference.
fn compare(seed: u64) -> Int? {
  var rng = random.new(seed)
  loaded = program.decode(program.encode(random_program(edit rng)))
  source = loaded.program
  traced = flow.trace(source.code)
  found = messages.find(source.code, traced)

  var rewordings = Map<Size, Rewording>(), entries = ""
  for message in found {
    if message.obstacle is not none or rng.below(5) == 0 { continue }
    rewording = random_rewording(edit rng, message.template(source))
    entries.add(rewording.entry(loaded.addresses[message.index]))
    rewordings[message.index] = rewording
  }

  rewritten = rewrite.translate(source, traced, catalog.accept(entries, loaded, found))
  translated = program.decode(program.encode(rewritten)).program

  // So few steps can't nest calls too deeply.
  var before = Machine(), after = Machine(), reordered = 0
  for _ in 0..250 {
    if is_near_a_limit(before) { break }
    index = before.next
    expected = before.step(source) else continue
    actual = next_event(edit after, translated)
    if before.variables != after.variables or before.files != after.files { return none }
    if rewordings.get(index) is some(rewording) {
      :shows(shown) = actual else return none
      if expected != :shows(try rewording.undo(shown)) { return none }
      reordered += Int(not rewording.order.is_sorted())
    } else if actual != expected {
      return none
    }

    if expected is :halts { break }
    if expected is :asks {
      line = if rng.below(2) == 0 { "a" } else { "<{rng.below(1000)}>" }
      before.answer(line.bytes)
      after.answer(line.bytes)
    }
  }

  reordered
}

test "a translated program does what its original does, in other words" (seed: u64) {
  expect compare(seed) is not none
}

test "2,000 programs agree, and many of them show reordered blanks" {
  counts = List.filled_by(2000, seed => compare(u64(seed)))
  expect not counts.has(none)
  expect counts.count(count => count != 0) >= 400
}
