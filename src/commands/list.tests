// Runs `list`.
import server/scenarios { CommandResult, run_command }
import ../main { refused, with_game }
import ./games { cellar, cliff, door, hello }

fn list() -> CommandResult { run_command("list game.tale") }

test "list prints a catalog" with scenarios {
  with_game(hello, "", () => {
    listed = list()
    expect listed.stdout.ends_with("msgctxt \"0006\"\nmsgid \"Hello, \{1}\"\nmsgstr \"\"\n")
    expect listed.exit_code == 0 and listed.stderr == "Messages: 1 traced, 0 left alone.\n"
  })
}

test "list counts the fragments, if it has any" with scenarios {
  with_game(`memory 40  text "Ana" store 0  text "Hi " load 0 join show  halt`, "", () => {
    expect list().stderr
      == "Messages: 1 traced, 0 left alone.\nFragments: 1 traced, 0 left alone.\n"
  })
}

test "list refuses a program that breaks the machine's rules" with scenarios {
  with_game("memory 9  load 0  join", "", () => {
    expect list() == refused("game.tale: the code at 0002 takes more values than its stack has")
  })
}

test "a program that runs past its end once a call has come back is refused" with scenarios {
  with_game("memory 100  jump main  f: number 0  ret  main: call f 0", "", () => {
    expect list() == refused("game.tale: the code at 0006 runs past the end")
  })
}

test "the demo's commands are listed at the heading, where gettext's tools keep them"
    with scenarios {
  with_game(cellar(), "", () => {
    listed = list().stdout
    expect listed.lines()[2..10] == [
      `# Write {} for a translation that has no words at all.`,
      "# These stay as they are wherever they're compared or name a file:",
      `#   "take"`,
      `#   "open"`,
      `#   "save"`,
      `#   "game"`,
      `#   "quit"`,
      `msgid ""`,
    ]

    expect listed.ends_with("msgstr \"\"\n")
  })
}

const cliff_listing = """
  # Write each translation after msgstr, or leave it empty to keep the original.
  # Use each blank, such as \{1}, exactly once and in any order. Write a brace twice.
  # Write \{} for a translation that has no words at all.
  # These stay as they are wherever they're compared or name a file:
  #   "yes"
  msgid ""
  msgstr "Content-Type: text/plain; charset=UTF-8\\n"

  #. \{1} is an argument of this routine
  msgctxt "000a"
  msgid "You died, \{1}"
  msgstr ""

  msgctxt "0010"
  msgid "Jump?"
  msgstr ""

  msgctxt "001d"
  msgid "Your name?"
  msgstr ""

  msgctxt "0027"
  msgid "You walk home."
  msgstr ""

  # The message at 0030 is left alone, as no path leads to it.

  """

test "a game whose calls never come back is listed" with scenarios {
  with_game(cliff, "", () => { expect list().stdout == cliff_listing })
}

const door_listing = """
  # Write each translation after msgstr, or leave it empty to keep the original.
  # Use each blank, such as \{1}, exactly once and in any order. Write a brace twice.
  # Write \{} for a translation that has no words at all.
  # These stay as they are wherever they're compared or name a file:
  #   "plugh"
  #   "diary"
  msgid ""
  msgstr "Content-Type: text/plain; charset=UTF-8\\n"

  #. A fragment for 0025, 00a5
  msgctxt "0000"
  msgid "lamp"
  msgstr ""

  #. A fragment for 00a9
  msgctxt "000c"
  msgid "It is dark."
  msgstr ""

  #. A fragment for 00a9
  #. \{1} is the result of the routine at 00ae
  #. \{2} is variable 0
  msgctxt "0025"
  msgid "You see the \{1}\{2}."
  msgstr ""

  #. A fragment for 0057
  msgctxt "0047"
  msgid ""
  msgstr ""

  #. A fragment for 0057
  msgctxt "004d"
  msgid "s"
  msgstr ""

  #. \{1} is variable 1
  #. \{2} is one of several values
  msgctxt "0057"
  msgid "You knock \{1} time\{2}."
  msgstr ""

  #. \{1} is variable 2
  msgctxt "0064"
  msgid "Say \{1}."
  msgstr ""

  #. A fragment for 0077, 0090
  #. \{1} is variable 1
  msgctxt "006b"
  msgid "The door, at knock \{1}"
  msgstr ""

  #. \{1} is the string that's joined at 006b
  msgctxt "0077"
  msgid "\{1}, opens."
  msgstr ""

  #. \{1} is the string that's joined at 006b
  msgctxt "0090"
  msgid "\{1}, stays shut."
  msgstr ""

  #. A fragment for 0025, 00a5
  msgctxt "0091"
  msgid "key"
  msgstr ""

  msgctxt "009d"
  msgid "key found!"
  msgstr ""

  #. \{1} is the result of the routine at 00ae
  #. \{2} is variable 0
  msgctxt "00a5"
  msgid "\{1}\{2}"
  msgstr ""

  #. A fragment for 0025, 00a5
  msgctxt "00ae"
  msgid "red "
  msgstr ""

  # The fragment at 0006 is left alone, as it may be compared or saved, or name a file.
  #   "plugh"

  # The fragment at 0082 is left alone, as it may be compared or saved, or name a file.
  #   "Knocks: \{1}"
  #   \{1} is variable 1

  # The message at 0089 is left alone, as it only shows values that come from elsewhere.
  #   "\{1}"
  #   \{1} is what a file holds

  # The message at 00a9 is left alone, as it only shows values that come from elsewhere.
  #   "\{1}"
  #   \{1} is an argument of this routine

  """

test "a game's fragments are listed among its messages" with scenarios {
  with_game(door, "", () => {
    expect list() == CommandResult {
      stdout: door_listing,
      stderr: "Messages: 6 traced, 2 left alone.\nFragments: 8 traced, 2 left alone.\n",
    }
  })
}
