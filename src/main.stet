// The command line. Only this module touches files and the terminal.
import cli
import io
import printf
import system
import ./assembly
import ./catalog
import ./flow { Flow }
import ./fragments
import ./listing
import ./machine { Machine }
import ./messages { Kind, Message }
import ./program { Loaded }
import ./quoted
import ./smallest

// No file is written but by `save_program`, which spares the inputs.
claim never uses files except [files.read, save_program]

// Recovers whole messages from a Tale program, and rewrites it to show their translations.
type Command =
  | list(program: cli.File)  // print a catalog of the program's messages
  | translate(program: cli.File, catalog: cli.File, Output)  // write a translated program
  | run(program: cli.File)  // play a program, with its files kept in memory
  | dump(program: cli.File)  // print the program's instructions
  | assemble(source: cli.File, Output)  // make a program from assembly

data Output {
  out: cli.File,  // where to write the program
}

Command is cli.Cli
Output is cli.Cli { out as "-o --out FILE" }

// A file was read, and what it holds can't be used.
data Refusal { message: Text }

fn refusal(file: cli.File, reason: Str) -> Refusal {
  Refusal { message: "{file.text()}: {reason}" }
}

fn refusal_at(file: cli.File, line: Int, reason: Str) -> Refusal {
  Refusal { message: "{file.text()}:{line}: {reason}" }
}

fn report(refused: Refusal) { Log.line("reword: {system.unquoted_line(refused.message)}") }

fn read_program(file: cli.File) -> Loaded {
  claim if succeeds {
    any io.read(path, _) returned bytes { path == file.path() and program.decode(bytes) == result }
  }

  program.decode(io.read(file.path())) catch program.Unreadable(e) { fail refusal(file, "{e}") }
}

fn read_text(file: cli.File) -> Text {
  bytes = io.read(file.path())
  text = bytes.utf8() else {
    at = bytes.find_invalid_utf8() else panic("they aren't UTF-8")
    fail refusal_at(file, bytes[..at].count(byte => byte == '\n') + 1, "the file isn't UTF-8")
  }

  // Some editors begin a file with a byte-order mark.
  text.trim_prefix("\u{FEFF}")
}

fn save_program(out: Path, bytes: [u8], inputs: [Path]) {
  claim never uses files except [io.is_same_file, io.save]
  claim before io.save(path, _, _) {
    every input in inputs { io.is_same_file(path, input) returned false }
  }

  for input in inputs {
    if io.is_same_file(out, input) {
      fail Refusal { message: "the output would overwrite an input, so nothing was written" }
    }
  }

  io.save(out, bytes)
}

fn trace_values(file: cli.File, loaded: Loaded) -> Flow {
  flow.trace(loaded.program.code) catch e {
    fail refusal(file, "the code at {loaded.addresses[e.index].hex(4)} {e.flaw.message}")
  }
}

fn list(file: cli.File) {
  // Every display call in the file is in the catalog that's printed.
  claim if succeeds {
    any io.read(path, _) returned bytes {
      path == file.path()
        and io.printed() is some(printed)
        and listing.lists_every_display_call(printed, program.decode(bytes))
    }
  }

  loaded = read_program(file)
  traced = trace_values(file, loaded)
  found = fragments.with_messages(loaded.program.code, traced)
  io.write_stdout(listing.write(loaded, traced, found))
  io.print_error(summary(found, (_, entry_count) => "{entry_count} traced"))
}

// Returns a line that counts the messages, and one for the fragments if any are listed.
fn summary(found: [Message], describe_entries: fn(Kind, Int) -> Text) -> Text {
  var lines = List<Text>()
  for kind in Kind.all {
    count = found.count(each => each.kind == kind)
    if kind == :fragment and count == 0 { continue }
    left_alone = found.count(each => each.kind == kind and each.obstacle is not none)
    entries = describe_entries(kind, count - left_alone)
    lines.push("{kind.heading}: {entries}, {left_alone} left alone.")
  }

  lines.join("\n")
}

fn translate(file: cli.File, catalog_file: cli.File, out: Path) {
  claim before io.save(path, _, _) {
    io.is_same_file(path, file.path()) returned false
      and io.is_same_file(path, catalog_file.path()) returned false
  }

  // It rewrites the program that was read, with all that was accepted from the catalog.
  claim before smallest.translate(source, _, translated) {
    (any read_program(from) returned original { from == file and original.program == source })
      and any catalog.accept(_, _, _) returned accepted { accepted == translated }
  }

  // What's saved reads back as the rewritten program, and fits the memory of the one that was read.
  claim if succeeds { io.save returned _ }
  claim before io.save(path, bytes, _) {
    path == out
      and (any smallest.translate(_, _, _) returned rewritten {
        program.decode(bytes).program == rewritten
      })
      and any read_program(from) returned original {
        from == file and bytes.size - program.header_size <= original.program.memory
      }
  }

  loaded = read_program(file)
  traced = trace_values(file, loaded)
  found = fragments.with_messages(loaded.program.code, traced)
  text = read_text(catalog_file)
  translated = catalog.accept(text, loaded, found) catch rejected {
    for problem in rejected.problems {
      report(refusal_at(catalog_file, problem.line, problem.reason))
    }

    fail Refusal { message: "the catalog has mistakes, so nothing was written" }
  }

  rewritten = smallest.translate(loaded.program, traced, translated) catch no_room {
    fail refusal(catalog_file, no_room.describe(loaded.addresses))
  }

  bytes = program.encode(rewritten) catch e { fail refusal(catalog_file, "{e}") }
  save_program(out, bytes, inputs: [file.path(), catalog_file.path()])

  counts = summary(found, (kind, entry_count) => {
    done = translated.count(each => each.message.kind == kind)
    "{done} translated, {entry_count - done} still to do"
  })

  io.print_error(
    "{counts}\nMemory: {bytes.size - program.header_size} of {rewritten.memory} bytes."
  )
}

fn run(file: cli.File) {
  loaded = read_program(file)
  play(loaded.program) catch machine.Fault(fault) {
    fail refusal(file, "the program {fault.message}")
  }
}

// The end of the input ends the game.
fn play(game: program.Program) {
  var player = Machine(), keyboard = io.stdin()
  loop {
    match player.step(game) else continue {
      :shows(message) => io.write_stdout(for_the_terminal(message))
      :asks => player.answer(typed_in_latin1(keyboard.read_line() else return))
      :halts => return
    }
  }
}

fn for_the_terminal(message: [u8]) -> Text {
  text = Text.from_latin1(message).replace("\t", " ")
  text.split('\n').map(line => "{printf.replace_control_chars(line)}\n").join("")
}

fn typed_in_latin1(line: [u8]) -> List<u8> {
  text = line.utf8() else fail Refusal { message: "the input isn't UTF-8" }
  quoted.to_latin1(text) catch e { fail Refusal { message: "{e}" } }
}

fn assemble(source: cli.File, out: Path) {
  text = read_text(source)
  parsed = assembly.parse(text) catch e { fail refusal_at(source, e.line, e.message) }
  bytes = program.encode(parsed) catch e { fail refusal(source, "{e}") }
  save_program(out, bytes, inputs: [source.path()])
}

fn perform(command: Command) {
  match command {
    :list(file) => list(file)
    :translate(file, catalog_file, output) => translate(file, catalog_file, output.out.path())
    :run(file) => run(file)
    :dump(file) => io.write_stdout(assembly.dump(read_program(file)))
    :assemble(source, output) => assemble(source, output.out.path())
  }
}

fn main() -> u8 {
  command = cli.read<Command>("reword") catch e { return cli.report(e) }
  perform(command) catch e {
    return match e {
      Refusal(refused) => {
        report(refused)
        1
      }
      io.Error(reason) => io.report(2, "reword: {reason}")
    }
  }

  0
}
