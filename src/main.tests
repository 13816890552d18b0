// These tests run the real main on a simulated machine.
import server/scenarios { CommandResult, read_file, read_file_bytes, run_command, write_file }

const hello = `memory 40  text "Hello, "  ask  join  show  halt`

// Starts with hello.tasm, and hello.tale that's assembled from it.
fn with_tool(scene: fn()) {
  scenarios.run(main, autostart: false, files: [("hello.tasm", hello)], () => {
    expect run_command("assemble hello.tasm -o hello.tale") == CommandResult {}
    scene()
  })
}

fn refused(message: Str) -> CommandResult {
  CommandResult { exit_code: 1, stderr: "reword: {message}\n" }
}

test "a program is assembled and dumped" with scenarios {
  with_tool(() => {
    expect run_command("dump hello.tale").stdout
      == "memory 40\n0000: text \"Hello, \"\n0004: ask\n0005: join\n0006: show\n0007: halt\n"
  })
}

test "a file that can't be used is named" with scenarios {
  with_tool(() => {
    write_file("bad.tasm", "memory 9\nleap")
    expect run_command("assemble bad.tasm -o bad.tale")
      == refused("bad.tasm:2: expected an instruction")
    expect read_file_bytes("bad.tale") is none
    expect run_command("dump hello.tasm") == refused("hello.tasm: it isn't a Tale program")
    expect run_command("dump x")
      == CommandResult { exit_code: 2, stderr: "reword: \"x\": no such file or folder\n" }
  })
}

test "assemble doesn't overwrite its source" with scenarios {
  with_tool(() => {
    expect run_command("assemble hello.tasm -o ./hello.tasm")
      == refused("the output would overwrite an input, so nothing was written")
    expect read_file("hello.tasm") == hello
  })
}

test "run plays a program in UTF-8, until the input ends" with scenarios {
  with_tool(() => {
    expect run_command("run hello.tale", input: "Iñigo\n")
      == CommandResult { stdout: "Hello, Iñigo\n" }
    expect run_command("run hello.tale") == CommandResult {}
    expect run_command("run hello.tale", input: "€\n")
      == refused("the machine has no character € (U+20AC)")
  })
}

test "run reports a fault, and keeps control codes from the terminal" with scenarios {
  with_tool(() => {
    write_file("bad.tasm", `memory 99  text "a\nb\033c"  show  show`)
    expect run_command("assemble bad.tasm -o bad.tale") == CommandResult {}
    expect run_command("run bad.tale") == CommandResult {
      ..refused("bad.tale: the program took a value from an empty stack"),
      stdout: "a\nb\u{FFFD}c\n",
    }
  })
}

test "list prints a catalog" with scenarios {
  with_tool(() => {
    listed = run_command("list hello.tale")
    expect listed.stdout.ends_with("msgctxt \"0006\"\nmsgid \"Hello, \{1}\"\nmsgstr \"\"\n")
    expect listed.exit_code == 0 and listed.stderr == "Messages: 1 traced, 0 left alone.\n"
  })
}

test "list refuses a program that breaks the machine's rules" with scenarios {
  with_tool(() => {
    write_file("bad.tasm", "memory 9  load 0  join")
    expect run_command("assemble bad.tasm -o bad.tale") == CommandResult {}
    expect run_command("list bad.tale")
      == refused("bad.tale: the code at 0002 takes more values than its stack has")
  })
}
