// A program as text, which MACHINE.md describes.
import scan { Scanner }
import ./instruction { Instruction, Op, Span }
import ./program { Loaded, Program }
import ./quoted

const name_bytes = ascii_set_where(c => c is 'a'..='z' | 'A'..='Z' | '0'..='9' | '_' | '-')

// A label that the instruction at `index` names, at this offset in the source.
type Reference { index: Size, label: Str, offset: Size }

type Assembler {
  scanner: Scanner,
  code: List<Instruction> = [],
  text: List<u8> = [],
  spans: Map<List<u8>, Span> = Map(),
  labels: Map<Text, Size> = Map(),
  references: List<Reference> = [],
}

pub fn parse(source: Str) -> Program fails scan.ParseError {
  var assembler = Assembler { scanner: scan.new(source, scan.Comments { line: ";" }) }
  assembler.scanner.expect_token("memory")
  memory = u16(assembler.eat_number(0, 0xFFFF))
  while assembler.scanner.skip_to_token() is not none { assembler.eat_statement() }

  assembler.resolve_labels()
  Program { memory, code: assembler.code, text: assembler.text }
}

fn Assembler.eat_statement(edit self) {
  start = @scanner.offset()
  name = @scanner.eat_word(name_bytes)
  if not name.is_empty() and @scanner.eat(":") {
    if @labels.has(name) {
      fail @scanner.error_at(start, "there's already a label {name}")
    }

    @labels[name] = @code.size
    return
  }

  next: Instruction = match name {
    "number" => :number(i16(@eat_number(-0x8000, 0x7FFF)))
    "text" => :text(@eat_text())
    "load" => :load(@eat_byte())
    "store" => :store(@eat_byte())
    "roll" => :roll(@eat_byte())
    "jump" => :jump(@eat_label())
    "jump_unless" => :jump_unless(@eat_label())
    "call" => :call(@eat_label(), @eat_byte())
    else => :plain(Op.from_name(name) else fail @scanner.error_at(start, "expected an instruction"))
  }

  @code.push(next)
}

fn Assembler.eat_number(edit self, low: Int, high: Int) -> Int {
  if @scanner.eat_word(name_bytes).to_int() is some(number) and low <= number <= high {
    return number
  }

  fail @scanner.error("expected a number from {low} to {high}")
}

fn Assembler.eat_byte(edit self) -> u8 { u8(@eat_number(0, 255)) }

// A string that comes twice is stored once.
fn Assembler.eat_text(edit self) -> Span {
  bytes = quoted.to_latin1(quoted.eat(edit @scanner)) catch quoted.NotLatin1(e) {
    fail @scanner.error("{e}")
  }

  if @spans.get(bytes) is some(span) { return span }
  size = u8.of(bytes.size) else fail @scanner.error("a text has at most 255 characters")
  span = Span { offset: @text.size, size }
  @text.extend(bytes)
  @spans[bytes] = span
  span
}

// Returns a placeholder, which `resolve_labels` replaces.
fn Assembler.eat_label(edit self) -> Size {
  label = @scanner.eat_word(name_bytes)
  @references.push(Reference { index: @code.size, label, offset: @scanner.offset() })
  0
}

fn Assembler.resolve_labels(edit self) {
  for reference in @references {
    if @labels.get(reference.label) is some(target) and target < @code.size {
      @code[reference.index] = @code[reference.index].with_target(target)
    } else {
      fail @scanner.error_at(reference.offset, "no instruction has the label {reference.label}")
    }
  }
}

// Each instruction has its address as a label, so the result can be assembled again. Text that
// overlaps is written out in full, and then takes more room.
pub fn dump(loaded: Loaded) -> Text {
  var source = "memory {loaded.program.memory}\n"
  for index, each in loaded.program.code {
    source.add("{loaded.addresses[index].hex(4)}: {describe(each, loaded)}\n")
  }

  source
}

fn describe(each: Instruction, loaded: Loaded) -> Text {
  match each {
    :plain(op) => op.name
    :number(value) => "number {value}"
    :text(span) => "text {quoted.quote(loaded.program.text_at(span))}"
    :load(variable) => "load {variable}"
    :store(variable) => "store {variable}"
    :roll(depth) => "roll {depth}"
    :jump(target) => "jump {loaded.addresses[target].hex(4)}"
    :jump_unless(target) => "jump_unless {loaded.addresses[target].hex(4)}"
    :call(target, count) => "call {loaded.addresses[target].hex(4)} {count}"
  }
}
