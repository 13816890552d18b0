// These tests run the real main on a simulated machine.
import server/scenarios {
  CommandResult, check_all_or_nothing, read_file, read_file_bytes, run_command, write_file,
}

const hello = `memory 40  text "Hello, "  ask  join  show  halt`

// Starts with hello.tasm, and hello.tale that's assembled from it.
fn with_tool(scene: fn()) {
  scenarios.run(main, autostart: false, files: [("hello.tasm", hello)], () => {
    expect run_command("assemble hello.tasm -o hello.tale") == CommandResult {}
    scene()
  })
}

fn refused(message: Str) -> CommandResult {
  CommandResult { exit_code: 1, stderr: "reword: {message}\n" }
}

test "a program is assembled and dumped" with scenarios {
  with_tool(() => {
    expect run_command("dump hello.tale").stdout
      == "memory 40\n0000: text \"Hello, \"\n0004: ask\n0005: join\n0006: show\n0007: halt\n"
  })
}

test "a file that can't be used is named" with scenarios {
  with_tool(() => {
    write_file("bad.tasm", "memory 9\nleap")
    expect run_command("assemble bad.tasm -o bad.tale")
      == refused("bad.tasm:2: expected an instruction")
    expect read_file_bytes("bad.tale") is none
    expect run_command("dump hello.tasm") == refused("hello.tasm: it isn't a Tale program")
    expect run_command("dump x")
      == CommandResult { exit_code: 2, stderr: "reword: \"x\": no such file or folder\n" }
  })
}

test "assemble writes nothing if the program doesn't fit" with scenarios {
  with_tool(() => {
    write_file("big.tasm", hello.replace("40", "14"))
    expect run_command("assemble big.tasm -o big.tale")
      == refused("big.tasm: the program needs 15 bytes, which is 1 more than the machine has")
    expect read_file_bytes("big.tale") is none
  })
}

test "assemble doesn't overwrite its source" with scenarios {
  with_tool(() => {
    expect run_command("assemble hello.tasm -o ./hello.tasm")
      == refused("the output would overwrite an input, so nothing was written")
    expect read_file("hello.tasm") == hello
  })
}

test "run plays a program in UTF-8, until the input ends" with scenarios {
  with_tool(() => {
    expect run_command("run hello.tale", input: "Iñigo\n")
      == CommandResult { stdout: "Hello, Iñigo\n" }
    expect run_command("run hello.tale") == CommandResult {}
    expect run_command("run hello.tale", input: "€\n")
      == refused("the machine has no character € (U+20AC)")
  })
}

test "run reports a fault, and keeps control codes from the terminal" with scenarios {
  with_tool(() => {
    write_file("bad.tasm", `memory 99  text "a\nb\033c"  show  show`)
    expect run_command("assemble bad.tasm -o bad.tale") == CommandResult {}
    expect run_command("run bad.tale") == CommandResult {
      ..refused("bad.tale: the program took a value from an empty stack"),
      stdout: "a\nb\u{FFFD}c\n",
    }
  })
}

test "run shows a tab as a space" with scenarios {
  with_tool(() => {
    expect run_command("run hello.tale", input: "a\tb\n").stdout == "Hello, a b\n"
  })
}

test "list prints a catalog" with scenarios {
  with_tool(() => {
    listed = run_command("list hello.tale")
    expect listed.stdout.ends_with("msgctxt \"0006\"\nmsgid \"Hello, \{1}\"\nmsgstr \"\"\n")
    expect listed.exit_code == 0 and listed.stderr == "Messages: 1 traced, 0 left alone.\n"
  })
}

test "list counts the fragments, if it has any" with scenarios {
  with_tool(() => {
    write_file("hello.tasm", `memory 40  text "Ana" store 0  text "Hi " load 0 join show  halt`)
    expect run_command("assemble hello.tasm -o hello.tale") == CommandResult {}
    expect run_command("list hello.tale").stderr
      == "Messages: 1 traced, 0 left alone.\nFragments: 1 traced, 0 left alone.\n"
  })
}

test "list refuses a program that breaks the machine's rules" with scenarios {
  with_tool(() => {
    write_file("bad.tasm", "memory 9  load 0  join")
    expect run_command("assemble bad.tasm -o bad.tale") == CommandResult {}
    expect run_command("list bad.tale")
      == refused("bad.tale: the code at 0002 takes more values than its stack has")
  })
}

const translate_hello = "translate hello.tale es.po -o es.tale"

// Fills in the catalog that `list` prints, as a translator would.
fn write_catalog(translation: Str) {
  listed = run_command("list hello.tale").stdout
  write_file("es.po", "\u{FEFF}" + listed.replace(`msgstr ""`, "msgstr \"{translation}\""))
}

test "a program is listed, translated and run" with scenarios {
  with_tool(() => {
    write_catalog(`¡{1}, qué tal!`)
    expect run_command(translate_hello) == CommandResult {
      stderr: "Messages: 1 translated, 0 still to do, 0 left alone.\nMemory: 24 of 40 bytes.\n",
    }

    expect run_command("run es.tale", input: "Ana\n").stdout == "¡Ana, qué tal!\n"
    expect run_command("list es.tale").stdout.contains(`msgid "¡{1}, qué tal!"`)
  })
}

test "a catalog that's still empty changes nothing" with scenarios {
  with_tool(() => {
    write_catalog("")
    expect run_command(translate_hello).stderr.contains("0 translated, 1 still to do")
    expect read_file_bytes("es.tale") == read_file_bytes("hello.tale")
  })
}

test "nothing is written if a translation is wrong or doesn't fit" with scenarios {
  with_tool(() => {
    write_file("es.tale", "earlier")
    write_catalog("Hola")
    expect run_command(translate_hello) == refused(
      "es.po:8: the blank \{1} is missing\nreword: the catalog has mistakes, so nothing was written"
    )

    write_catalog(`{1}, bienvenido de nuevo a esta casa`)
    expect run_command(translate_hello)
      == refused("es.po: the program needs 41 bytes, which is 1 more than the machine has")
    expect read_file("es.tale") == "earlier"

    write_catalog(`{1}, bienvenido de nuevo a mi hogar`)
    expect run_command(translate_hello).stderr.ends_with("Memory: 40 of 40 bytes.\n")
  })
}

test "nothing is written if the blanks would overfill the stack" with scenarios {
  with_tool(() => {
    write_file("hello.tasm", "memory 999  text \"x\" {"ask join ".repeat(65)} show halt")
    expect run_command("assemble hello.tasm -o hello.tale") == CommandResult {}
    write_catalog(List.filled_by(65, at => "\{{at + 1}}").join(""))
    expect run_command(translate_hello)
      == refused("es.po: at 0086, more blanks would wait than the stack holds")
    expect read_file_bytes("es.tale") is none
  })
}

test "translate overwrites neither of its inputs" with scenarios {
  with_tool(() => {
    write_catalog(`Hola, {1}`)
    input = each("hello.tale", "es.po")
    before = read_file_bytes(input)
    expect run_command("translate hello.tale es.po -o ./{input}")
      == refused("the output would overwrite an input, so nothing was written")
    expect read_file_bytes(input) == before
  })
}

test "whatever fails, the output is the old file or the whole new one" with scenarios {
  with_tool(() => {
    write_catalog(`Hola, {1}`)
    write_file("es.tale", "earlier")
    check_all_or_nothing(translate_hello)
  })
}

const cellar_source: [u8] = embed "../demo/cellar.tasm"
const cellar_catalog: [u8] = embed "../demo/es.po"

test "the demo plays in Spanish, with its English commands" with scenarios {
  with_tool(() => {
    write_file("cellar.tasm", cellar_source)
    write_file("es.po", cellar_catalog)
    expect run_command("assemble cellar.tasm -o cellar.tale") == CommandResult {}
    expect run_command("translate cellar.tale es.po -o es.tale").stderr
      == "Messages: 9 translated, 0 still to do, 0 left alone.\n"
        + "Fragments: 2 translated, 0 still to do, 0 left alone.\nMemory: 478 of 512 bytes.\n"

    played = run_command("run es.tale", input: "Inés\ntake\ntake\nopen\nsave\ncoger\nquit\n")
    expect played.stdout.lines().filter(line => not line.starts_with("Escribe take")) == [
      "¿Cómo te llamas?",
      "Estás en el sótano de Inés.",
      "Inés tiene 3 monedas de oro en el turno 1.",
      "Inés tiene 6 monedas de oro en el turno 2.",
      "La puerta de roble está cerrada con llave por el otro lado.",
      "La trampilla de hierro está cerrada con llave por el otro lado.",
      "Partida guardada.",
      "Inés, no entiendo «coger».",
      "2 turnos",
    ]
  })
}

test "the demo's commands are listed at the heading, where gettext's tools keep them"
    with scenarios {
  with_tool(() => {
    write_file("cellar.tasm", cellar_source)
    expect run_command("assemble cellar.tasm -o cellar.tale") == CommandResult {}
    listed = run_command("list cellar.tale").stdout
    expect listed.lines()[2..10] == [
      `# Write {} for a translation that has no words at all.`,
      "# These stay as they are wherever they're compared or name a file:",
      `#   "take"`,
      `#   "open"`,
      `#   "save"`,
      `#   "game"`,
      `#   "quit"`,
      `msgid ""`,
    ]

    expect listed.ends_with("msgstr \"\"\n")
  })
}

test "a catalog that was saved in Latin-1 is refused, with the line" with scenarios {
  with_tool(() => {
    write_file("es.po", concat([
      `msgctxt "0006"`,
      "\n",
      `msgid "Hello, {1}" msgstr "`,
      [0xA1],
      `{1}"`,
    ]))
    expect run_command(translate_hello) == refused("es.po:2: the file isn't UTF-8")
  })
}

test "whatever a file holds, it isn't called unreadable" (contents: List<u8>) with scenarios {
  with_tool(() => {
    write_file("x", contents)
    for command in ["list x", "dump x", "run x", "assemble x -o y", "translate hello.tale x -o y"] {
      expect run_command(command).exit_code is 0 | 1
    }
  })
}

const cliff = """
  memory 200
    call main 0
  die:
    text "You died, "  roll 1  join  show  halt
  main:
    text "Jump?"  show
    ask  text "yes"  equal  jump_unless safe
    text "Your name?"  show
    ask  call die 1
  safe:
    text "You walk home."  show
    call quit 0
    text "Never shown."  show
  quit:
    halt
  """

const cliff_listing = """
  # Write each translation after msgstr, or leave it empty to keep the original.
  # Use each blank, such as \{1}, exactly once and in any order. Write a brace twice.
  # Write \{} for a translation that has no words at all.
  # These stay as they are wherever they're compared or name a file:
  #   "yes"
  msgid ""
  msgstr "Content-Type: text/plain; charset=UTF-8\\n"

  #. \{1} is an argument of this routine
  msgctxt "000a"
  msgid "You died, \{1}"
  msgstr ""

  msgctxt "0010"
  msgid "Jump?"
  msgstr ""

  msgctxt "001d"
  msgid "Your name?"
  msgstr ""

  msgctxt "0027"
  msgid "You walk home."
  msgstr ""

  # The message at 0030 is left alone, as no path leads to it.

  """

const cliff_catalog = """
  msgctxt "000a" msgid "You died, \{1}" msgstr "\{1}, has muerto."
  msgctxt "0010" msgid "Jump?" msgstr "¿Saltas?"
  msgctxt "001d" msgid "Your name?" msgstr "¿Tu nombre?"
  msgctxt "0027" msgid "You walk home." msgstr "Vuelves a casa."

  """

test "a game whose calls never come back is listed, translated and run" with scenarios {
  with_tool(() => {
    write_file("cliff.tasm", cliff)
    write_file("es.po", cliff_catalog)
    expect run_command("assemble cliff.tasm -o cliff.tale") == CommandResult {}
    expect run_command("list cliff.tale").stdout == cliff_listing
    expect run_command("translate cliff.tale es.po -o risco.tale").exit_code == 0
    expect run_command("run risco.tale", input: "yes\nInés\n")
      == CommandResult { stdout: "¿Saltas?\n¿Tu nombre?\nInés, has muerto.\n" }
  })
}

test "an entry for a message after a call that never comes back is refused" with scenarios {
  with_tool(() => {
    write_file("cliff.tasm", cliff)
    write_file("es.po", cliff_catalog + `msgctxt "0030" msgid "Never shown." msgstr "Nunca."`)
    expect run_command("assemble cliff.tasm -o cliff.tale") == CommandResult {}
    expect run_command("translate cliff.tale es.po -o risco.tale") == refused(
      "es.po:5: this message can't be traced, so it can't be translated\n"
        + "reword: the catalog has mistakes, so nothing was written"
    )
  })
}

test "a program that runs past its end once a call has come back is refused" with scenarios {
  with_tool(() => {
    write_file("bad.tasm", "memory 100  jump main  f: number 0  ret  main: call f 0")
    expect run_command("assemble bad.tasm -o bad.tale") == CommandResult {}
    expect run_command("list bad.tale") == refused("bad.tale: the code at 0006 runs past the end")
  })
}

// Each message of this game has one scrap from each row.
const things_in_english: List<List<Text>> = [
  ["You can see ", "You can't see ", "You can't reach "],
  ["the brass lamp ", "the brass key ", "the silver key ", "the silver cup "],
  [
    "under the old bridge.",
    "under the kitchen table.",
    "beside the old bridge.",
    "beside the kitchen table.",
  ],
]

const things_in_spanish: List<List<Text>> = [
  ["Puedes ver ", "No puedes ver ", "No puedes alcanzar "],
  ["la lámpara de latón ", "la llave de latón ", "la llave de plata ", "la copa de plata "],
  [
    "debajo del puente viejo.",
    "debajo de la mesa de la cocina.",
    "al lado del puente viejo.",
    "al lado de la mesa de la cocina.",
  ],
]

fn scraps_of_messages(rows: [List<Text>]) -> List<List<Text>> {
  var found = List<List<Text>>()
  for verb in rows[0] {
    for thing in rows[1] {
      for place in rows[2] { found.push([verb, thing, place]) }
    }
  }

  found
}

// Translates the game, which takes 914 bytes, for a machine with this much memory, and plays it.
fn check_things(memory: Int, phrases: [List<Text>]) {
  lines = scraps_of_messages(phrases).map(scraps => scraps.join(""))
  var source = "memory {memory}\n", entries = ""
  for at, scraps in scraps_of_messages(things_in_english) {
    source.add("text \"{scraps[0]}\" text \"{scraps[1]}\" join text \"{scraps[2]}\" join show\n")
    entries.add("msgctxt \"{(15 * at + 14).hex(4)}\" msgid \"{scraps.join("")}\" ")
    entries.add("msgstr \"{lines[at]}\"\n")
  }

  write_file("things.tasm", source + "halt")
  write_file("es.po", entries)
  expect run_command("assemble things.tasm -o things.tale") == CommandResult {}
  expect run_command("translate things.tale es.po -o cosas.tale").stderr
    .starts_with("Messages: 48 translated")
  expect run_command("run cosas.tale") == CommandResult { stdout: lines.join("\n") + "\n" }
}

test "a game of scraps fits where its phrases would, if they were put in by hand" with scenarios {
  with_tool(() => check_things(997, things_in_spanish))
}

test "a game of scraps still fills no more memory in its own words" with scenarios {
  with_tool(() => check_things(914, things_in_english))
}

test "a message that's translated to its own words still fits a full memory" with scenarios {
  with_tool(() => {
    write_file("full.tasm", `memory 14  text "lamp" dup ask equal drop show halt`)
    write_file("en.po", `msgctxt "0008" msgid "lamp" msgstr "lamp"`)
    expect run_command("assemble full.tasm -o full.tale") == CommandResult {}
    expect run_command("translate full.tale en.po -o en.tale").stderr
      == "Messages: 1 translated, 0 still to do, 0 left alone.\nMemory: 14 of 14 bytes.\n"
  })
}

const door = """
  memory 600
  ; Variables: 0 the thing, 1 the knocks, 2 the password.
    text "lamp"  store 0
    text "plugh"  store 2
    text "It is dark."  call say 1  drop
  turn:
    text "You see the "  call color 0  join  load 0  join  text "."  join  call say 1  drop
    load 1  number 1  add  store 1
    text "You knock "  load 1  join  text " time"  join
    load 1  number 1  equal  jump_unless many  text ""  jump counted
  many:
    text "s"
  counted:
    join  text "."  join  show
    text "Say "  load 2  join  text "."  join  show
    text "The door, at knock "  load 1  join
    ask  load 2  equal  jump_unless shut
    text ", opens."  join  show
    text "diary"  text "Knocks: "  load 1  join  write_file
    text "diary"  read_file  show
    halt
  shut:
    text ", stays shut."  join  show
    text "key"  dup  store 0  text " found!"  join  show
    call color 0  load 0  join  show
    jump turn
  say:
    show  number 0  ret
  color:
    text "red "  ret
  """

const door_listing = """
  # Write each translation after msgstr, or leave it empty to keep the original.
  # Use each blank, such as \{1}, exactly once and in any order. Write a brace twice.
  # Write \{} for a translation that has no words at all.
  # These stay as they are wherever they're compared or name a file:
  #   "plugh"
  #   "diary"
  msgid ""
  msgstr "Content-Type: text/plain; charset=UTF-8\\n"

  #. A fragment for 0025, 00a5
  msgctxt "0000"
  msgid "lamp"
  msgstr ""

  #. A fragment for 00a9
  msgctxt "000c"
  msgid "It is dark."
  msgstr ""

  #. A fragment for 00a9
  #. \{1} is the result of the routine at 00ae
  #. \{2} is variable 0
  msgctxt "0025"
  msgid "You see the \{1}\{2}."
  msgstr ""

  #. A fragment for 0057
  msgctxt "0047"
  msgid ""
  msgstr ""

  #. A fragment for 0057
  msgctxt "004d"
  msgid "s"
  msgstr ""

  #. \{1} is variable 1
  #. \{2} is one of several values
  msgctxt "0057"
  msgid "You knock \{1} time\{2}."
  msgstr ""

  #. \{1} is variable 2
  msgctxt "0064"
  msgid "Say \{1}."
  msgstr ""

  #. A fragment for 0077, 0090
  #. \{1} is variable 1
  msgctxt "006b"
  msgid "The door, at knock \{1}"
  msgstr ""

  #. \{1} is the string that's joined at 006b
  msgctxt "0077"
  msgid "\{1}, opens."
  msgstr ""

  #. \{1} is the string that's joined at 006b
  msgctxt "0090"
  msgid "\{1}, stays shut."
  msgstr ""

  #. A fragment for 0025, 00a5
  msgctxt "0091"
  msgid "key"
  msgstr ""

  msgctxt "009d"
  msgid "key found!"
  msgstr ""

  #. \{1} is the result of the routine at 00ae
  #. \{2} is variable 0
  msgctxt "00a5"
  msgid "\{1}\{2}"
  msgstr ""

  #. A fragment for 0025, 00a5
  msgctxt "00ae"
  msgid "red "
  msgstr ""

  # The fragment at 0006 is left alone, as it may be compared or saved, or name a file.
  #   "plugh"

  # The fragment at 0082 is left alone, as it may be compared or saved, or name a file.
  #   "Knocks: \{1}"
  #   \{1} is variable 1

  # The message at 0089 is left alone, as it only shows values that come from elsewhere.
  #   "\{1}"
  #   \{1} is what a file holds

  # The message at 00a9 is left alone, as it only shows values that come from elsewhere.
  #   "\{1}"
  #   \{1} is an argument of this routine

  """

const door_catalog = """
  msgctxt "0000" msgid "lamp" msgstr "lámpara"
  msgctxt "000c" msgid "It is dark." msgstr "Está oscuro."
  msgctxt "0025" msgid "You see the \{1}\{2}." msgstr "Ves la \{2}\{1}."
  msgctxt "0047" msgid "" msgstr "vez"
  msgctxt "004d" msgid "s" msgstr "veces"
  msgctxt "0057" msgid "You knock \{1} time\{2}." msgstr "Llamas \{1} \{2}."
  msgctxt "0064" msgid "Say \{1}." msgstr "Di \{1}."
  msgctxt "006b" msgid "The door, at knock \{1}" msgstr "Tras el golpe \{1}, la puerta"
  msgctxt "0077" msgid "\{1}, opens." msgstr "¡\{1} se abre!"
  msgctxt "0090" msgid "\{1}, stays shut." msgstr "\{1} sigue cerrada."
  msgctxt "0091" msgid "key" msgstr "llave"
  msgctxt "009d" msgid "key found!" msgstr "¡Has encontrado una llave!"
  msgctxt "00a5" msgid "\{1}\{2}" msgstr "\{2}\{1}"
  msgctxt "00ae" msgid "red " msgstr " roja"
  """

// Starts with door.tale, and es.po that has this catalog.
fn with_door(entries: Str, scene: fn()) {
  with_tool(() => {
    write_file("door.tasm", door)
    write_file("es.po", entries)
    expect run_command("assemble door.tasm -o door.tale") == CommandResult {}
    scene()
  })
}

const translate_door = "translate door.tale es.po -o es.tale"

test "a game's fragments are listed among its messages" with scenarios {
  with_door("", () => {
    expect run_command("list door.tale") == CommandResult {
      stdout: door_listing,
      stderr: "Messages: 6 traced, 2 left alone.\nFragments: 8 traced, 2 left alone.\n",
    }
  })
}

test "a game plays with its fragments translated, but for its password and its diary"
    with scenarios {
  with_door(door_catalog, () => {
    expect run_command(translate_door).stderr.starts_with(
      "Messages: 6 translated, 0 still to do, 2 left alone.\n"
        + "Fragments: 8 translated, 0 still to do, 2 left alone.\nMemory: "
    )

    expect run_command("run es.tale", input: "no\nplugh\n").stdout.lines() == [
      "Está oscuro.",
      "Ves la lámpara roja.",
      "Llamas 1 vez.",
      "Di plugh.",
      "Tras el golpe 1, la puerta sigue cerrada.",
      "¡Has encontrado una llave!",
      "llave roja",
      "Ves la llave roja.",
      "Llamas 2 veces.",
      "Di plugh.",
      "¡Tras el golpe 2, la puerta se abre!",
      "Knocks: 2",
    ]
  })
}

test "a catalog from before there were fragments plays as it did" with scenarios {
  with_door(`msgctxt "009d" msgid "key found!" msgstr "¡Una llave!"`, () => {
    expect run_command(translate_door).exit_code == 0
    expect run_command("run es.tale", input: "no\nplugh\n").stdout
      == run_command("run door.tale", input: "no\nplugh\n").stdout
        .replace("key found!", "¡Una llave!")
  })
}

const some_of_door = """
  msgctxt "004d" msgid "s" msgstr "\{}"
  msgctxt "0091" msgid "key" msgstr "llave"
  msgctxt "00ae" msgid "red " msgstr "\{}"
  """

test "a game plays with only some of its fragments translated" with scenarios {
  with_door(some_of_door, () => {
    expect run_command(translate_door).stderr
      .contains("\nFragments: 3 translated, 5 still to do, 2 left alone.\n")
    expect run_command("run es.tale", input: "no\nplugh\n").stdout.lines() == [
      "It is dark.",
      "You see the lamp.",
      "You knock 1 time.",
      "Say plugh.",
      "The door, at knock 1, stays shut.",
      "key found!",
      "llave",
      "You see the llave.",
      "You knock 2 time.",
      "Say plugh.",
      "The door, at knock 2, opens.",
      "Knocks: 2",
    ]
  })
}

test "a fragment's entry is refused if it's left alone, or as a message's would be" with scenarios {
  (entry, reason) = each(
    (
      `msgctxt "0006" msgid "plugh" msgstr "ábrete"`,
      "this fragment may be compared or saved, or name a file, so it can't be translated",
    ),
    (`msgctxt "006b" msgid "The door, at knock {1}" msgstr "{}"`, `the blank {1} is missing`),
    (
      `msgctxt "0047" msgid "s" msgstr "vez"`,
      "msgid isn't the message that the program has at this address",
    ),
  )
  with_door(entry, () => {
    expect run_command(translate_door)
      == refused("es.po:1: {reason}\nreword: the catalog has mistakes, so nothing was written")
    expect read_file_bytes("es.tale") is none
  })
}

const hall = """
  memory 500
  ; Variables: 0 the thing, 1 the turns.
    text "lamp"  store 0
  turn:
    load 1  number 1  add  store 1
    text "You see the "  load 0  join  text "."  join  show
    text "You see "  text "the "  join  call door 0  join  text "."  join  show
    text "You see the "  load 0  join  text "!"  join  call say 1  drop
    text "Nothing happens."  show
    text "Nothing happens."  call say 1  drop
    text "Nothing happens."  show
    text "nothing happens."  show
    load 1  text " coin"  join
    load 1  number 1  equal  jump_unless coins  text ""  jump coin
  coins:
    text "s"
  coin:
    join  show
    load 1  text " key"  join
    load 1  number 1  equal  jump_unless keys  text ""  jump key
  keys:
    text "s"
  key:
    join  show
    text "door"  store 0
    ask  text "quit"  equal  jump_unless turn
    halt
  say:
    show  number 0  ret
  door:
    text "door"  ret
  """

const hall_catalog = """
  msgid ""
  msgstr "Content-Type: text/plain; charset=UTF-8\\n"

  msgctxt "006d"
  msgid "s"
  msgstr "s"

  msgid "You see the \{1}."
  msgstr "Ves \{1}."

  msgid "Nothing happens."
  msgstr "No pasa nada."

  msgid "door"
  msgstr "la puerta"

  msgid "lamp"
  msgstr "la lámpara"

  msgid "s"
  msgstr "\{}"

  msgid "\{1} coin\{2}"
  msgstr "Moneda\{2}: \{1}"

  msgid "\{1} key\{2}"
  msgstr ""

  #, fuzzy
  msgid "You see the \{1}!"
  msgstr "¡Ves \{1}!"

  msgctxt "001a"
  msgid "You see the \{1}."
  msgstr ""

  #, fuzzy
  msgctxt "0044"
  msgid "Nothing happens."
  msgstr "Nada sucede."

  msgctxt "0052"
  msgid "Nothing happens."
  msgstr "Sigue sin pasar nada."
  """

// Starts with hall.tale, and es.po that has this catalog.
fn with_hall(entries: Str, scene: fn()) {
  with_tool(() => {
    write_file("hall.tasm", hall)
    write_file("es.po", entries)
    expect run_command("assemble hall.tasm -o hall.tale") == CommandResult {}
    scene()
  })
}

const translate_hall = "translate hall.tale es.po -o es.tale"

test "general entries translate each place that has no translation of its own" with scenarios {
  with_hall(hall_catalog, () => {
    expect run_command(translate_hall).stderr
      .starts_with("Messages: 5 translated, 2 still to do, 1 left alone.\n")
    expect run_command("run es.tale", input: "look\nquit\n").stdout.lines() == [
      "Ves la lámpara.",
      "Ves la puerta.",
      "You see the la lámpara!",
      "No pasa nada.",
      "No pasa nada.",
      "Sigue sin pasar nada.",
      "nothing happens.",
      "Moneda: 1",
      "1 key",
      "Ves la puerta.",
      "Ves la puerta.",
      "You see the la puerta!",
      "No pasa nada.",
      "No pasa nada.",
      "Sigue sin pasar nada.",
      "nothing happens.",
      "Monedas: 2",
      "2 key",
    ]
  })
}

test "a general entry is counted for each place that it translates" with scenarios {
  with_hall(`msgid "door" msgstr "la puerta"`, () => {
    expect run_command(translate_hall).stderr
      .contains("\nFragments: 2 translated, 7 still to do, 0 left alone.\n")
  })
}

test "a general entry's mistake is reported once, at its line" with scenarios {
  lamp = "msgid \"lamp\"\nmsgstr \"la lámpara\"\n\n"
  (entries, problem) = each(
    (lamp + `msgid "You see the {1}." msgstr "Ves algo."`, `4: the blank {1} is missing`),
    (
      lamp + `msgid "Nothing happens" msgstr "No pasa nada"`,
      "4: msgid isn't the whole of any of the program's messages or fragments",
    ),
    (
      "msgid \"door\"\nmsgstr \"la puerta\"\n\n" + lamp + `msgid "door" msgstr "el portal"`,
      "7: this msgid already has a general translation",
    ),
    (
      "msgctxt \"0000\"\n" + lamp + `msgid "lamp" msgstr "la lámpara {1}"`,
      `5: the message has no blank {1}`,
    ),
  )
  with_hall(entries, () => {
    expect run_command(translate_hall)
      == refused("es.po:{problem}\nreword: the catalog has mistakes, so nothing was written")
    expect read_file_bytes("es.tale") is none
  })
}

const ways = """
  memory 100
  text "North." show  text "South." show  text "East." show  text "West." show  halt
  """

const ways_catalog = """
  #, fuzzy c-format
  msgid "North."
  msgstr "Sur."

  #! fuzzy
  msgid "South."
  msgstr "Norte."

  #, c-format fuzzy
  msgid "East."
  msgstr "Oeste."

  # fuzzy
  #, fuzzyish
  msgid "West."
  msgstr "Oeste."
  """

test "an entry that gettext takes as fuzzy keeps its original words" with scenarios {
  with_tool(() => {
    write_file("ways.tasm", ways)
    write_file("es.po", ways_catalog)
    expect run_command("assemble ways.tasm -o ways.tale") == CommandResult {}
    expect run_command("translate ways.tale es.po -o es.tale").stderr
      .starts_with("Messages: 1 translated, 3 still to do")
    expect run_command("run es.tale").stdout == "North.\nSouth.\nEast.\nOeste.\n"
  })
}

// Translates a game of 50 rounds of this code, for a machine with this much memory, and plays it.
// Each round has its own number in place of a %.
fn played_in(memory: Int, start: Str, round: Str, entries: Str) -> Text {
  rounds = List.filled_by(50, at => round.replace("%", "{at}")).join("\n")
  write_file("game.tasm", "memory {memory}\n{start}\n{rounds}\nhalt")
  write_file("es.po", entries)
  expect run_command("assemble game.tasm -o game.tale") == CommandResult {}
  expect run_command("translate game.tale es.po -o es.tale").stderr.starts_with("Messages: ")
  run_command("run es.tale").stdout
}

test "long descriptions of recurring sentences fit in 5% more than by hand" with scenarios {
  room = "You are in a damp, dark hall cut from the living rock, "
    + "where water drips without end from a roof too high to see. "
  way = "A narrow passage leads north, "
    + "and a worn spiral stair goes down to the dungeons of the castle."
  noise = "Far away you hear chains dragged over the stone floor, "
    + "and a cold draft makes your torch flicker."
  sala = "Estás en una sala húmeda y oscura, excavada en la roca viva, "
    + "donde el agua gotea sin cesar desde un techo que no alcanzas a ver. "
  paso = "Un pasadizo estrecho se aleja hacia el norte, "
    + "y una escalera de caracol con los peldaños gastados baja a las mazmorras del castillo."
  ruido = "Oyes a lo lejos el ruido de unas cadenas que se arrastran por el suelo de piedra, "
    + "y una corriente de aire frío agita tu antorcha."
  round = "text \"{room}\" text \"{way}\" join show  text \"{room}\" text \"{noise}\" join show"
  entries = "msgid \"{room}{way}\" msgstr \"{sala}{paso}\"\n"
    + "msgid \"{room}{noise}\" msgstr \"{sala}{ruido}\""

  with_tool(() => {
    expect played_in(1460, "", round, entries) == "{sala}{paso}\n{sala}{ruido}\n".repeat(50)
  })
}

test "messages that show a value from the stack fit in 5% more than by hand" with scenarios {
  round = `dup text " coins, " join load 1 join text " gems and " join load 2 join `
    + `text " keys." join show`
  entries =
    `msgid "{1} coins, {2} gems and {3} keys." msgstr "{1} monedas, {2} gemas y {3} llaves."`

  with_tool(() => {
    expect played_in(1240, "number 7", round, entries)
      == "7 monedas, 0 gemas y 0 llaves.\n".repeat(50)
  })
}

test "messages that share their opening words fit in 5% more than by hand" with scenarios {
  (start, line) = each(("", "Abres el cofre.\n"), ("number 1 store 0", "Abres la puerta.\n"))
  round = `text "You open " load 0 jump_unless a% text "the door." join show jump b% `
    + `a%: text "the chest." join show b%:`
  entries = `msgid "You open the door." msgstr "Abres la puerta." `
    + `msgid "You open the chest." msgstr "Abres el cofre."`

  with_tool(() => {
    expect played_in(1182, start, round, entries) == line.repeat(50)
  })
}
