// Translates tangled random programs, and runs each beside its original.
//
// The two have to make the same calculations, comparisons and branches on the same operands, and
// keep the same files. As the original runs, each value is also worked out in the translator's
// words, and that's what the other has to show, store, pass and return. And each operand has to
// come from where the tracer said that it would.
import random { Rng }
import ./flow { Flow }
import ./instruction { Instruction }
import ./machine { Machine }
import ./messages { Message }
import ./po { Entry }
import ./program { Program }
import ./quoted
import ./samples { Game, as_string, pick }
import ./tangled { apply, pops_and_pushes, random_program }
import ./template { Piece }

// Blanks may come first, last and side by side.
fn random_translation(edit rng: Rng, blank_count: Size) -> List<Piece> {
  if blank_count == 0 and rng.below(8) == 0 { return [] }
  var order = List.filled_by(blank_count, at => Size(at + 1)), pieces = List<Piece>()
  rng.shuffle(edit order)
  phrases: List<Text> = ["¡", "el farol ", "pesa demasiado para ti", "ñ".repeat(200)]
  for at in 0..=blank_count {
    if blank_count == 0 or rng.below(2) == 0 {
      pieces.push(:words(quoted.to_latin1(pick(edit rng, phrases) + pick(edit rng, phrases))))
    }

    if at < blank_count { pieces.push(:blank(order[at])) }
  }

  pieces
}

fn is_reordered(pieces: [Piece]) -> Bool {
  not pieces.filter_map(piece => if piece is :blank(number) { number } else { none }).is_sorted()
}

fn has_words(pieces: [Piece], wanted: [u8]) -> Bool {
  pieces.any(piece => piece is :words(words) and words.contains(wanted))
}

fn filled_in(pieces: [Piece], values: [List<u8>]) -> List<u8> {
  pieces.flat_map(piece => match piece {
    :words(words) => copy words
    :blank(number) => copy values[number - 1]
  })
}

fn is_text(value: flow.Value, source: Program) -> Bool {
  value is :made(maker) and source.code[maker] is :text(_)
}

// A value in the original's words, and in the translator's.
data Twin { original: machine.Value, translated: machine.Value }

// What has been seen of one call of a routine, as the original runs.
type Frame {
  // Where each value on its stack really came from.
  origins: List<flow.Value> = [],
  // Each value on its stack, in the translator's words.
  translated: List<machine.Value> = [],
  // The operands that each instruction last had.
  taken: Map<Size, List<Twin>> = Map(),
}

fn Frame.operands(self, index: Size) -> [Twin] { @taken.get(index) else panic("it has run") }

// Returns the values of the blanks that went into a message or a fragment at this instruction.
fn Frame.blanks(self, index: Size, message: Message, traced: Flow) -> List<Twin> {
  var values = List<Twin>()
  for position, operand in traced.operands_of(index) {
    if operand is :made(maker) and message.joins.any(join => join.index == maker) {
      values.append(@blanks(maker, message, traced))
    } else if message.parts.has(:blank(operand)) {
      values.push(@operands(index)[position])
    }
  }

  values
}

// Returns what a `text`, a `join` or a `show` should give, in the translator's words.
fn Frame.reworded(
  self,
  index: Size,
  source: Program,
  traced: Flow,
  translations: Map<Size, (Message, List<Piece>)>,
) -> List<u8> {
  pushed = if source.code[index] is :text(span) { copy source.text_at(span) } else { [] }
  if translations.get(index) is some((message, pieces)) {
    blanks = @blanks(index, message, traced)
    expect filled_in(message.template(source), blanks.map(blank => as_string(blank.original)))
      == pushed + @operands(index).flat_map(operand => as_string(operand.original))
    return filled_in(pieces, blanks.map(blank => as_string(blank.translated)))
  }

  // Its own words stay, even if they're a translated fragment too.
  var words = pushed
  for position, operand in @operands(index) {
    is_own = is_text(traced.operands_of(index)[position], source)
    words.append(as_string(if is_own { operand.original } else { operand.translated }))
  }

  words
}

// Whether the tracer allows that a value which came from `origin` is the one that it calls `named`.
fn may_be(origin: flow.Value, named: flow.Value, traced: Flow) -> Bool {
  // A call brings an argument to a routine's start, and other paths may lead there too.
  if origin is :argument(routine, slot) and may_be(:merged(routine, slot), named, traced) {
    return true
  }

  var seen = Set<flow.Value>(), pending: List<flow.Value> = [origin]
  while pending.pop() is some(value) {
    if value == named { return true }
    if not seen.add(value) { continue }
    for (from, merged) in traced.merges {
      if from == value { pending.push(merged) }
    }
  }

  false
}

// Notes the instruction that the original is about to run, and checks what the tracer says of it.
fn Frame.watch(edit self, step: Instruction, player: Machine, traced: Flow) {
  named = traced.operands_of(player.next)
  expect named.size == pops_and_pushes(step).0 and @origins.size == player.stack.size
  for position, origin in @origins.last_items(named.size) {
    expect may_be(origin, named[position], traced)
  }

  (originals, translated) =
    (player.stack.last_items(named.size), @translated.last_items(named.size))
  @taken[player.next] =
    List.filled_by(named.size, at => Twin { original: originals[at], translated: translated[at] })
  apply(step, edit @origins, :made(player.next))
}

fn only_arranges(step: Instruction) -> Bool { step is :text(_) | :roll(_) | :plain(:join | :drop) }

// A translated string's length differs, so it wouldn't reach the machine's limit at the same time.
fn is_near_a_limit(stack: [machine.Value]) -> Bool {
  stack.sum(value => if value is :string(bytes) { bytes.size } else { 0 }) > 30_000
}

// How often a run came to each thing that's hard to get right.
data Tally { reordered: Int = 0, fragments_shown: Int = 0, own_words_restored: Int = 0 }

fn compare(seed: u64, has_fragments: Bool) -> Tally {
  var rng = random.new(seed)
  game = Game.of(random_program(edit rng, has_fragments))
  (source, traced) = (game.loaded.program, game.traced)

  var translations = Map<Size, (Message, List<Piece>)>(), entries = List<Entry>()
  for message in game.found {
    if message.obstacle is not none or rng.below(5) == 0 { continue }
    pieces = random_translation(edit rng, message.blanks().size)
    entries.push(game.entry(message, samples.msgstr_of(pieces)))
    translations[message.index] = (message, pieces)
  }

  translated = game.translate(entries)

  // So few steps can't nest calls too deeply.
  var before = Machine(), after = Machine(), frames: List<Frame> = [Frame {}], tally = Tally {}
  var variables = copy before.variables
  for _ in 0..250 {
    index = before.next
    step = source.code[index]
    edit frame = frames[frames.size - 1]
    if is_near_a_limit(before.stack) or is_near_a_limit(frame.translated) { break }
    frame.watch(step, before, traced)
    operands = frame.translated.split_off(frame.translated.size - pops_and_pushes(step).0)
    if step is :plain(:join | :show) and not translations.has(index) {
      tally.own_words_restored += traced.operands_of(index).count(value => {
        value is :made(maker) and source.code[maker] is :text(_) and translations.has(maker)
      })
    }

    if only_arranges(step) {
      _ = before.step(source)
      if step is :roll(_) { frame.translated.append(operands[1..] + operands[..1]) }
      if step is :text(_) | :plain(:join) {
        frame.translated.push(:string(frame.reworded(index, source, traced, translations)))
      }

      continue
    }

    while only_arranges(translated.code[after.next]) { _ = after.step(translated) }
    expect translated.code[after.next].with_target(0) == step.with_target(0)
    if step == :plain(:show) {
      expect after.step(translated) == :shows(frame.reworded(index, source, traced, translations))
      _ = before.step(source)
      if translations.get(index) is some((message, pieces)) {
        tally.reordered += Int(is_reordered(pieces))
        tally.fragments_shown += frame.blanks(index, message, traced)
          .count(blank => blank.translated != blank.original)
      }

      continue
    }

    // Text that only goes to translations has some of their words, or none. Any other is compared
    // where it's used.
    is_spent = step == :plain(:dup)
      and is_text(traced.operands_of(index)[0], source)
      and after.stack.last() is some(:string(now))
      and (now.is_empty() or translations.any((_, each) => has_words(each.1, now)))
    expect is_spent or after.stack.last_items(operands.size) == operands

    // A jump may bring a string to where the path that falls through has a number.
    originals = copy before.stack.last_items(operands.size)
    event = before.step(source) catch :not_a_number {
      expect after.step(translated) fails :not_a_number
      break
    }

    if step is not :store(_) | :call(_, _) | :plain(:dup | :ret) { expect operands == originals }
    expect after.step(translated) == event
    if step is :store(variable) { variables[variable] = operands[0] }
    expect after.variables == variables and before.files == after.files
    if event is some(:halts) { break }
    if event is some(:asks) {
      line = if rng.below(2) == 0 { "a" } else { "<{rng.below(1000)}>" }
      before.answer(line.bytes)
      after.answer(line.bytes)
    }

    match step {
      :load(variable) => frame.translated.push(variables[variable])
      :plain(:dup) => frame.translated.grow_by(2, operands[0])
      :call(target, count) => frames.push(Frame {
        origins: List.filled_by(count, slot => flow.Value.argument(target, slot)),
        translated: operands,
      })
      :plain(:ret) => {
        frames.pop()
        frames[frames.size - 1].translated.append(operands)
      }
      else => frame.translated.extend(before.stack.last_items(pops_and_pushes(step).1))
    }
  }

  tally
}

test "a translated program does what its original does, in other words" (
  seed: u64,
  has_fragments: Bool,
) {
  _ = compare(seed, has_fragments)
}

test "3,000 programs agree, and many of them show reordered blanks" {
  set_time_limit(120s)
  tallies = List.filled_by(3000, seed => compare(u64(seed), has_fragments: false))
  expect tallies.count(tally => tally.reordered != 0) >= 600
}

test "2,000 programs of fragments agree, and many show them, or keep them as their own words" {
  set_time_limit(120s)
  tallies = List.filled_by(2000, seed => compare(u64(seed), has_fragments: true))
  expect tallies.count(tally => tally.fragments_shown != 0) >= 400
  expect tallies.count(tally => tally.own_words_restored != 0) >= 200
}
