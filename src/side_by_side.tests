// Translates tangled random programs, and runs each beside its original.
//
// The two have to make the same calculations on the same operands. At a translated message, the
// values that fill the original's template to give what it shows have to fill the translation to
// give what the other shows. And each operand has to come from where the tracer said that it would.
import random { Rng }
import ./catalog
import ./flow { Flow }
import ./instruction { Instruction }
import ./machine { Machine }
import ./messages { Message }
import ./po
import ./program
import ./quoted
import ./smallest
import ./samples { pick }
import ./tangled { apply, pops_and_pushes, random_program }
import ./template { Piece }

// Blanks may come first, last and side by side.
fn random_translation(edit rng: Rng, blank_count: Size) -> List<Piece> {
  var order = List.filled_by(blank_count, at => Size(at + 1)), pieces = List<Piece>()
  rng.shuffle(edit order)
  phrases: List<Text> = ["¡", "el farol ", "pesa demasiado para ti", "ñ".repeat(200)]
  for at in 0..=blank_count {
    if blank_count == 0 or rng.below(2) == 0 {
      pieces.push(:words(quoted.to_latin1(pick(edit rng, phrases) + pick(edit rng, phrases))))
    }

    if at < blank_count { pieces.push(:blank(order[at])) }
  }

  pieces
}

fn is_reordered(pieces: [Piece]) -> Bool {
  not pieces.filter_map(piece => if piece is :blank(number) { number } else { none }).is_sorted()
}

fn as_shown(value: machine.Value) -> List<u8> {
  match value {
    :number(number) => "{number}".into_bytes()
    :string(bytes) => bytes
  }
}

fn filled_in(pieces: [Piece], values: [List<u8>]) -> List<u8> {
  pieces.flat_map(piece => match piece {
    :words(words) => copy words
    :blank(number) => copy values[number - 1]
  })
}

// What has been seen of one call of a routine, as the original runs.
type Frame {
  // Where each value on its stack really came from.
  origins: List<flow.Value> = [],
  // The operands that each instruction last had.
  taken: Map<Size, List<machine.Value>> = Map(),
}

// Returns the values of the blanks that went into a message's display call or one of its joins.
fn Frame.blanks(self, index: Size, message: Message, traced: Flow) -> List<List<u8>> {
  var values = List<List<u8>>()
  for position, operand in traced.operands_of(index) {
    if operand is :made(maker) and message.joins.has(maker) {
      values.append(@blanks(maker, message, traced))
    } else if message.parts.has(:blank(operand)) {
      values.push(as_shown((@taken.get(index) else panic("it has run"))[position]))
    }
  }

  values
}

// Whether the tracer allows that a value which came from `origin` is the one that it calls `named`.
fn may_be(origin: flow.Value, named: flow.Value, traced: Flow) -> Bool {
  // A call brings an argument to a routine's start, and other paths may lead there too.
  if origin is :argument(routine, slot) and may_be(:merged(routine, slot), named, traced) {
    return true
  }

  var seen = Set<flow.Value>(), pending: List<flow.Value> = [origin]
  while pending.pop() is some(value) {
    if value == named { return true }
    if not seen.add(value) { continue }
    for (from, merged) in traced.merges {
      if from == value { pending.push(merged) }
    }
  }

  false
}

// Notes the instruction that the original is about to run, and checks what the tracer says of it.
fn Frame.watch(edit self, step: Instruction, player: Machine, traced: Flow) {
  named = traced.operands_of(player.next)
  expect named.size == pops_and_pushes(step).0 and @origins.size == player.stack.size
  for position, origin in @origins.last_items(named.size) {
    expect may_be(origin, named[position], traced)
  }

  @taken[player.next] = player.stack.last_items(named.size)
  apply(step, edit @origins, :made(player.next))
}

fn only_arranges(step: Instruction) -> Bool { step is :text(_) | :roll(_) | :plain(:join | :drop) }

// A translated string's length differs, so it wouldn't reach the machine's limit at the same time.
fn is_near_a_limit(player: Machine) -> Bool {
  player.stack.any(value => value is :string(bytes) and bytes.size > 10_000)
}

// Returns how many translated messages with reordered blanks were shown.
fn compare(seed: u64) -> Int {
  var rng = random.new(seed)
  loaded = program.decode(program.encode(random_program(edit rng)))
  source = loaded.program
  traced = flow.trace(source.code)
  found = messages.find(source.code, traced)

  var translations = Map<Size, (Message, List<Piece>)>(), entries = ""
  for message in found {
    if message.obstacle is not none or rng.below(5) == 0 { continue }
    pieces = random_translation(edit rng, message.blanks().size)
    entries.add("msgctxt \"{loaded.addresses[message.index].hex(4)}\" ")
    entries.add("msgid {po.quote(template.write(message.template(source)))} ")
    entries.add("msgstr {po.quote(template.write(pieces))}\n")
    translations[message.index] = (message, pieces)
  }

  rewritten = smallest.translate(source, traced, catalog.accept(entries, loaded, found))
  translated = program.decode(program.encode(rewritten)).program

  // So few steps can't nest calls too deeply.
  var before = Machine(), after = Machine(), frames: List<Frame> = [Frame {}], reordered = 0
  for _ in 0..250 {
    if is_near_a_limit(before) { break }
    index = before.next
    step = source.code[index]
    frames[frames.size - 1].watch(step, before, traced)
    if only_arranges(step) {
      _ = before.step(source)
      continue
    }

    while only_arranges(translated.code[after.next]) { _ = after.step(translated) }
    expect translated.code[after.next].with_target(0) == step.with_target(0)
    if translations.get(index) is some((message, pieces)) {
      values = frames[frames.size - 1].blanks(index, message, traced)
      expect before.step(source) == :shows(filled_in(message.template(source), values))
      expect after.step(translated) == :shows(filled_in(pieces, values))
      reordered += Int(is_reordered(pieces))
      continue
    }

    (operand_count, _) = pops_and_pushes(step)
    expect after.stack.last_items(operand_count) == before.stack.last_items(operand_count)

    // A jump may bring a string to where the path that falls through has a number.
    event = before.step(source) catch :not_a_number { break }
    expect after.step(translated) == event
    expect before.variables == after.variables and before.files == after.files
    if event is some(:halts) { break }
    if event is some(:asks) {
      line = if rng.below(2) == 0 { "a" } else { "<{rng.below(1000)}>" }
      before.answer(line.bytes)
      after.answer(line.bytes)
    }

    if step is :call(target, count) {
      frames.push(Frame {
        origins: List.filled_by(count, slot => flow.Value.argument(target, slot)),
      })
    }

    if step is :plain(:ret) { frames.pop() }
  }

  reordered
}

test "a translated program does what its original does, in other words" (seed: u64) {
  _ = compare(seed)
}

test "3,000 programs agree, and many of them show reordered blanks" {
  set_time_limit(120s)
  counts = List.filled_by(3000, seed => compare(u64(seed)))
  expect counts.count(count => count != 0) >= 600
}
