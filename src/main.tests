// These tests run the real main on a simulated machine. Those of `list` and `translate` are in
// commands/, and use the helpers here.
import server/scenarios { CommandResult, read_file, read_file_bytes, run_command, write_file }
import ./commands/games { hello, key }

// Starts with game.tasm, game.tale that's assembled from it, and es.po that has these entries.
pub fn with_game(source: Str, entries: Str, scene: fn()) {
  scenarios.run(main, autostart: false, () => {
    write_file("game.tasm", source)
    write_file("es.po", entries)
    expect run_command("assemble game.tasm -o game.tale") == CommandResult {}
    scene()
  })
}

pub const translate_game = "translate game.tale es.po -o es.tale"

// Returns what the translated game shows, which has to be all that `run` prints.
pub fn played(input: Str = "") -> Text {
  outcome = run_command("run es.tale", input: input)
  expect outcome.exit_code == 0 and outcome.stderr == ""
  outcome.stdout
}

pub fn refused(message: Str) -> CommandResult {
  CommandResult { exit_code: 1, stderr: "reword: {message}\n" }
}

// A catalog was refused for this problem, which starts with its line's number.
pub fn refused_at(problem: Str) -> CommandResult {
  refused("es.po:{problem}\nreword: the catalog has mistakes, so nothing was written")
}

test "a program is assembled and dumped" with scenarios {
  with_game(hello, "", () => {
    expect run_command("dump game.tale").stdout
      == "memory 40\n0000: text \"Hello, \"\n0004: ask\n0005: join\n0006: show\n0007: halt\n"
  })
}

const key_dump = """
  memory 80
  0000: text "key"
  0004: store 0
  0006: text "key"
  000a: store 1
  000c: text "\{"
  0010: load 0
  0012: join
  0013: text "} for "
  0017: join
  0018: ask
  0019: join
  001a: show
  001b: text "Say "
  001f: load 1
  0021: join
  0022: show
  0023: ask
  0024: load 1
  0026: equal
  0027: jump_unless 000c
  0029: halt

  """

test "a dump has each instruction's address and operands" with scenarios {
  with_game(key, "", () => {
    expect run_command("dump game.tale") == CommandResult { stdout: key_dump }
  })
}

test "assemble writes nothing if the program doesn't fit" with scenarios {
  with_game(hello, "", () => {
    write_file("big.tasm", hello.replace("40", "14"))
    expect run_command("assemble big.tasm -o big.tale")
      == refused("big.tasm: the program needs 15 bytes, which is 1 more than the machine has")
    expect read_file_bytes("big.tale") is none
  })
}

test "assemble doesn't overwrite its source" with scenarios {
  with_game(hello, "", () => {
    expect run_command("assemble game.tasm -o ./game.tasm")
      == refused("the output would overwrite an input, so nothing was written")
    expect read_file("game.tasm") == hello
  })
}

test "run plays a program in UTF-8, until the input ends" with scenarios {
  with_game(hello, "", () => {
    expect run_command("run game.tale", input: "Iñigo\n")
      == CommandResult { stdout: "Hello, Iñigo\n" }
    expect run_command("run game.tale") == CommandResult {}
    expect run_command("run game.tale", input: "€\n")
      == refused("the machine has no character € (U+20AC)")
  })
}

test "run reports a fault, and keeps control codes from the terminal" with scenarios {
  with_game(`memory 99  text "a\nb\033c"  show  show`, "", () => {
    expect run_command("run game.tale") == CommandResult {
      ..refused("game.tale: the program took a value from an empty stack"),
      stdout: "a\nb\u{FFFD}c\n",
    }
  })
}

test "run shows a tab as a space" with scenarios {
  with_game(hello, "", () => {
    expect run_command("run game.tale", input: "a\tb\n").stdout == "Hello, a b\n"
  })
}

test "a file that can't be used is named" with scenarios {
  with_game(hello, "", () => {
    write_file("bad.tasm", "memory 9\nleap")
    expect run_command("assemble bad.tasm -o bad.tale")
      == refused("bad.tasm:2: expected an instruction")
    expect read_file_bytes("bad.tale") is none
    expect run_command("dump game.tasm") == refused("game.tasm: it isn't a Tale program")
    expect run_command("dump x")
      == CommandResult { exit_code: 2, stderr: "reword: \"x\": no such file or folder\n" }
  })
}

test "whatever a file holds, it isn't called unreadable" (contents: List<u8>) with scenarios {
  with_game(hello, "", () => {
    write_file("x", contents)
    for command in ["list x", "dump x", "run x", "assemble x -o y", "translate game.tale x -o y"] {
      expect run_command(command).exit_code is 0 | 1
    }
  })
}
