// Draws messages, and then writes a program that shows them. So each template, and each blank's
// value, is known without the tracer.
//
// The parts are pushed in any order, and rolled together to be joined, with several messages on
// the stack at once.
import random { Rng }
import ./messages
import ./po { Entry }
import ./samples { Game, pick }

// With two more values for a calculation, this many parts just fill the stack.
const max_parts = 62

// `value` is what it shows.
type Part { kind: Kind, value: Text = "" }

table Kind        | is_words: Bool {
  scrap           | true
  compared        | true
  typed           | false
  counted         | false
  calculated      | false
  branched        | false
  stored          | false
  file_name       | false
  chosen_words    | false
  shared_join     | false
  compared_choice | false
  compared_join   | false
}

// The parts from `start` to `end` of a message, which have been joined into one value.
type Joined { message: Size, start: Size, end: Size }

type Writer {
  rng: Rng,
  drawn: List<List<Part>>,
  stack: List<Joined> = [],
  code: Text = "",
  // What the player has to type.
  answers: List<Text> = [],
  // What the routine `next` last returned.
  count: Int = 0,
  // The messages in the order that they're shown.
  shown: List<List<Part>> = [],
}

fn random_words(edit rng: Rng) -> Text {
  pick(edit rng, ["", "", " ", "1", `{1}`, "}", "\"\\", "You see ", "señal ".repeat(40)])
}

fn random_kind(edit rng: Rng) -> Kind {
  match rng.below(40) {
    0 => pick(edit rng, Kind.all[8..])
    1..=15 => :scrap
    else => pick(edit rng, Kind.all[..8])
  }
}

fn in_quotes(text: Str) -> Text { "\"{text.replace(`\`, `\\`).replace(`"`, `\"`)}\"" }

fn with_braces_doubled(text: Str) -> Text { text.replace(`{`, `{{`).replace(`}`, `}}`) }

// Writes the code that pushes a part, and returns the part's value.
fn Writer.push(edit self, kind: Kind) -> Text {
  words = random_words(edit @rng)
  typed = "<{@answers.size}>"
  (a, b) = ("a{@code.size}", "b{@code.size}")
  if kind is :counted | :calculated { @count += 1 }
  if kind is :typed | :branched | :file_name | :shared_join | :compared_join {
    @answers.push(typed)
  }

  if kind is :compared { @answers.push(words) }

  text = "text {in_quotes(words)}"
  choice = "number 0 jump_unless {a} load 0 jump {b}  {a}: text \"s\"  {b}:"
  (code, value): (Text, Text) = match kind {
    :scrap => (text, words)
    :compared => ("{text} dup ask equal jump_unless {a} jump {b}  {a}: halt  {b}:", words)
    :typed => ("ask", typed)
    :counted => ("call next 0", "{@count}")
    :calculated => ("call next 0 number -3 multiply number 1 subtract", "{-3 * @count - 1}")
    :branched => ("number 1 jump_unless {a} ask jump {b}  {a}: load 0  {b}:", typed)
    :stored => ("{text} store 1 load 1", words)
    :file_name => (`ask text ".sav" join dup read_file drop`, "{typed}.sav")
    :chosen_words => (choice, "s")
    :shared_join => (`text "the " ask join dup store 1`, "the {typed}")
    :compared_choice => ("{choice} dup load 1 equal drop", "s")
    :compared_join => (`text "the " ask join dup load 1 equal drop`, "the {typed}")
  }

  @code.add("{code}\n")
  value
}

fn Writer.roll_to_top(edit self, position: Size) {
  depth = @stack.size - 1 - position
  if depth > 0 { @code.add("roll {depth}\n") }
  @stack.push(@stack.remove(position))
}

fn Writer.find_next(self, left: Joined) -> Size? {
  @stack.find_where(right => right.message == left.message and right.start == left.end)
}

// Shows a value if it's a whole message, or else joins the next part to it if that's there.
fn Writer.advance(edit self, position: Size) {
  left = @stack[position]
  if left.end - left.start == @drawn[left.message].size {
    @roll_to_top(position)
    @code.add("show\n")
    @stack.pop()
    @shown.push(@drawn[left.message])
  } else if @find_next(left) is not none {
    @roll_to_top(position)
    @roll_to_top(@find_next(left) else panic("it's still on the stack"))
    @code.add("join\n")
    right = @stack.remove(@stack.size - 1)
    @stack[@stack.size - 1].end = right.end
  }
}

fn random_writer(seed: u64) -> Writer {
  var rng = random.new(seed), drawn = List<List<Part>>(), unpushed = List<Joined>()
  mean_size = pick(edit rng, [2, 5, max_parts])
  for _ in 0..pick(edit rng, [4, 12, max_parts]) {
    if drawn.is_empty() or rng.below(mean_size) == 0 { drawn.push([]) }
    edit parts = drawn[drawn.size - 1]
    parts.push(Part { kind: random_kind(edit rng) })
  }

  for message, parts in drawn {
    for start in 0..parts.size { unpushed.push(Joined { message, start, end: start + 1 }) }
  }

  rng.shuffle(edit unpushed)
  eagerness = pick(edit rng, [1, 5, 9])
  var writer = Writer { rng, drawn }
  while not (unpushed.is_empty() and writer.stack.is_empty()) {
    if not writer.stack.is_empty() and writer.rng.below(10) < eagerness {
      writer.advance(writer.rng.below(writer.stack.size))
    } else if unpushed.pop() is some(next) {
      value = writer.push(writer.drawn[next.message][next.start].kind)
      writer.drawn[next.message][next.start].value = value
      writer.stack.push(next)
    }
  }

  writer.code.add("halt  next: load 0 number 1 add dup store 0 ret")
  writer
}

// Why the catalog should say that the message is left alone.
fn reason_to_leave(parts: [Part]) -> Str? {
  if parts.count(part => not part.kind.is_words) >= 2 { return none }
  if parts.any(part => part.kind.is_words and part.value != "") { return none }
  "it only shows values that come from elsewhere."
}

fn template_of(parts: [Part]) -> Text {
  var template = "", blank_count = 0
  for part in parts {
    blank_count += Int(not part.kind.is_words)
    template.add(
      if part.kind.is_words { with_braces_doubled(part.value) } else { "\{{blank_count}}" }
    )
  }

  template
}

fn original_line(parts: [Part]) -> Text { parts.map(part => copy part.value).join("") }

// Returns a translation, and what it should show. Any of its words may be empty.
fn random_translation(edit rng: Rng, parts: [Part]) -> (Text, Text) {
  blanks = parts.filter(part => not part.kind.is_words)
  var order = List.filled_by(blanks.size, at => at)
  rng.shuffle(edit order)

  var line = random_words(edit rng)
  var translation = with_braces_doubled(line)
  for at in order {
    words = random_words(edit rng)
    translation.add("\{{at + 1}}{with_braces_doubled(words)}")
    line.add(blanks[at].value + words)
  }

  if translation == "" or rng.below(8) == 0 {
    ("", original_line(parts))
  } else {
    (translation, line)
  }
}

fn check_program(seed: u64) {
  var writer = random_writer(seed)
  answers = writer.answers.map(answer => answer[..])
  var game = Game(writer.code)
  expect samples.play(game.loaded.program, answers)
    == writer.shown.map(parts => original_line(parts))

  // Only the messages were drawn, so the fragments are left out.
  game.found = messages.find(game.loaded.program.code, game.traced)
  printed = game.listed()
  var entries = po.parse(printed).filter(entry => entry.context is not none)
  expect entries.map(entry => copy entry.source)
    == writer.shown.filter(parts => reason_to_leave(parts) is none).map(parts => template_of(parts))
  expect printed.lines().filter_map(line => line.cut_text(" is left alone, as ").1)
    == writer.shown.filter_map(parts => reason_to_leave(parts))

  var filled_in = List<Entry>(), expected = List<Text>()
  for parts in writer.shown {
    if reason_to_leave(parts) is not none {
      expected.push(original_line(parts))
      continue
    }

    entry = entries.remove(0)
    (translation, line) = random_translation(edit writer.rng, parts)
    filled_in.push(Entry { ..entry, translation })
    expected.push(line)
  }

  expect samples.play(game.translate(filled_in), answers) == expected
}

test "drawn messages are listed as they were drawn, and shown as they're translated" (seed: u64) {
  check_program(seed)
}

test "500 programs of drawn messages are listed and translated" {
  set_time_limit(120s)
  for seed in 0..500 { check_program(u64(seed)) }
}
