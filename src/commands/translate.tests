// Runs `translate`, and looks at what it writes and how that plays.
import server/scenarios {
  CommandResult, check_all_or_nothing, read_file, read_file_bytes, run_command, write_file,
}
import ../main { played, refused, refused_at, translate_game, with_game }
import ./games { cellar, cliff, door, hello, key }

// Fills in the catalog that `list` prints, as a translator would.
fn write_catalog(translation: Str) {
  listed = run_command("list game.tale").stdout
  write_file("es.po", "\u{FEFF}" + listed.replace(`msgstr ""`, "msgstr \"{translation}\""))
}

test "a program is listed, translated and run" with scenarios {
  with_game(hello, "", () => {
    write_catalog(`¡{1}, qué tal!`)
    expect run_command(translate_game) == CommandResult {
      stderr: "Messages: 1 translated, 0 still to do, 0 left alone.\nMemory: 24 of 40 bytes.\n",
    }

    expect played("Ana\n") == "¡Ana, qué tal!\n"
    expect run_command("list es.tale").stdout.contains(`msgid "¡{1}, qué tal!"`)
  })
}

test "a catalog that's still empty changes nothing" with scenarios {
  with_game(hello, "", () => {
    write_catalog("")
    expect run_command(translate_game).stderr.contains("0 translated, 1 still to do")
    expect read_file_bytes("es.tale") == read_file_bytes("game.tale")
  })
}

test "nothing is written if a translation is wrong or doesn't fit" with scenarios {
  with_game(hello, "", () => {
    write_file("es.tale", "earlier")
    write_catalog("Hola")
    expect run_command(translate_game) == refused_at(`8: the blank {1} is missing`)

    write_catalog(`{1}, bienvenido de nuevo a esta casa`)
    expect run_command(translate_game)
      == refused("es.po: the program needs 41 bytes, which is 1 more than the machine has")
    expect read_file("es.tale") == "earlier"

    write_catalog(`{1}, bienvenido de nuevo a mi hogar`)
    expect run_command(translate_game).stderr.ends_with("Memory: 40 of 40 bytes.\n")
  })
}

test "nothing is written if the blanks would overfill the stack" with scenarios {
  with_game("memory 999  text \"x\" {"ask join ".repeat(65)} show halt", "", () => {
    write_catalog(List.filled_by(65, at => "\{{at + 1}}").join(""))
    expect run_command(translate_game)
      == refused("es.po: at 0086, more blanks would wait than the stack holds")
    expect read_file_bytes("es.tale") is none
  })
}

test "words that take two spans need two places on the stack" with scenarios {
  source = "memory 999 {"number 0 ".repeat(63)} text \"x\" show halt"
  words = List.filled_by(100, at => at.zero_pad(3)).join("")
  with_game(source, "msgid \"x\" msgstr \"{words}\"", () => {
    expect run_command(translate_game)
      == refused("es.po: at 00c1, more blanks would wait than the stack holds")
    write_file("es.po", "msgid \"x\" msgstr \"{words[..255]}\"")
    expect run_command(translate_game).exit_code == 0
    expect played() == "{words[..255]}\n"
  })
}

test "translate overwrites neither of its inputs" with scenarios {
  with_game(hello, "", () => {
    write_catalog(`Hola, {1}`)
    input = each("game.tale", "es.po")
    before = read_file_bytes(input)
    expect run_command("translate game.tale es.po -o ./{input}")
      == refused("the output would overwrite an input, so nothing was written")
    expect read_file_bytes(input) == before
  })
}

test "whatever fails, the output is the old file or the whole new one" with scenarios {
  with_game(hello, "", () => {
    write_catalog(`Hola, {1}`)
    write_file("es.tale", "earlier")
    check_all_or_nothing(translate_game)
  })
}

const cellar_catalog: [u8] = embed "../../demo/es.po"

test "the demo plays in Spanish, with its English commands" with scenarios {
  with_game(cellar(), cellar_catalog.utf8_lossy(), () => {
    expect run_command(translate_game).stderr
      == "Messages: 9 translated, 0 still to do, 0 left alone.\n"
        + "Fragments: 2 translated, 0 still to do, 0 left alone.\nMemory: 478 of 512 bytes.\n"

    shown = played("Inés\ntake\ntake\nopen\nsave\ncoger\nquit\n")
    expect shown.lines().filter(line => not line.starts_with("Escribe take")) == [
      "¿Cómo te llamas?",
      "Estás en el sótano de Inés.",
      "Inés tiene 3 monedas de oro en el turno 1.",
      "Inés tiene 6 monedas de oro en el turno 2.",
      "La puerta de roble está cerrada con llave por el otro lado.",
      "La trampilla de hierro está cerrada con llave por el otro lado.",
      "Partida guardada.",
      "Inés, no entiendo «coger».",
      "2 turnos",
    ]
  })
}

const cliff_catalog = """
  msgctxt "000a" msgid "You died, \{1}" msgstr "\{1}, has muerto."
  msgctxt "0010" msgid "Jump?" msgstr "¿Saltas?"
  msgctxt "001d" msgid "Your name?" msgstr "¿Tu nombre?"
  msgctxt "0027" msgid "You walk home." msgstr "Vuelves a casa."

  """

test "a game whose calls never come back is translated and run" with scenarios {
  with_game(cliff, cliff_catalog, () => {
    expect run_command(translate_game).exit_code == 0
    expect played("yes\nInés\n") == "¿Saltas?\n¿Tu nombre?\nInés, has muerto.\n"
  })
}

test "an entry for a message after a call that never comes back is refused" with scenarios {
  with_game(cliff, cliff_catalog + `msgctxt "0030" msgid "Never shown." msgstr "Nunca."`, () => {
    expect run_command(translate_game)
      == refused_at("5: this message can't be traced, so it can't be translated")
  })
}

const door_catalog = """
  msgctxt "0000" msgid "lamp" msgstr "lámpara"
  msgctxt "000c" msgid "It is dark." msgstr "Está oscuro."
  msgctxt "0025" msgid "You see the \{1}\{2}." msgstr "Ves la \{2}\{1}."
  msgctxt "0047" msgid "" msgstr "vez"
  msgctxt "004d" msgid "s" msgstr "veces"
  msgctxt "0057" msgid "You knock \{1} time\{2}." msgstr "Llamas \{1} \{2}."
  msgctxt "0064" msgid "Say \{1}." msgstr "Di \{1}."
  msgctxt "006b" msgid "The door, at knock \{1}" msgstr "Tras el golpe \{1}, la puerta"
  msgctxt "0077" msgid "\{1}, opens." msgstr "¡\{1} se abre!"
  msgctxt "0090" msgid "\{1}, stays shut." msgstr "\{1} sigue cerrada."
  msgctxt "0091" msgid "key" msgstr "llave"
  msgctxt "009d" msgid "key found!" msgstr "¡Has encontrado una llave!"
  msgctxt "00a5" msgid "\{1}\{2}" msgstr "\{2}\{1}"
  msgctxt "00ae" msgid "red " msgstr " roja"
  """

test "a game plays with its fragments translated, but for its password and its diary"
    with scenarios {
  with_game(door, door_catalog, () => {
    expect run_command(translate_game).stderr.starts_with(
      "Messages: 6 translated, 0 still to do, 2 left alone.\n"
        + "Fragments: 8 translated, 0 still to do, 2 left alone.\nMemory: "
    )

    expect played("no\nplugh\n").lines() == [
      "Está oscuro.",
      "Ves la lámpara roja.",
      "Llamas 1 vez.",
      "Di plugh.",
      "Tras el golpe 1, la puerta sigue cerrada.",
      "¡Has encontrado una llave!",
      "llave roja",
      "Ves la llave roja.",
      "Llamas 2 veces.",
      "Di plugh.",
      "¡Tras el golpe 2, la puerta se abre!",
      "Knocks: 2",
    ]
  })
}

test "a message is translated apart from the fragment that shares its words" with scenarios {
  with_game(door, `msgctxt "009d" msgid "key found!" msgstr "¡Una llave!"`, () => {
    expect run_command(translate_game).exit_code == 0
    expect played("no\nplugh\n")
      == run_command("run game.tale", input: "no\nplugh\n").stdout
        .replace("key found!", "¡Una llave!")
  })
}

const some_of_door = """
  msgctxt "004d" msgid "s" msgstr "\{}"
  msgctxt "0091" msgid "key" msgstr "llave"
  msgctxt "00ae" msgid "red " msgstr "\{}"
  """

test "a game plays with only some of its fragments translated" with scenarios {
  with_game(door, some_of_door, () => {
    expect run_command(translate_game).stderr
      .contains("\nFragments: 3 translated, 5 still to do, 2 left alone.\n")
    expect played("no\nplugh\n").lines() == [
      "It is dark.",
      "You see the lamp.",
      "You knock 1 time.",
      "Say plugh.",
      "The door, at knock 1, stays shut.",
      "key found!",
      "llave",
      "You see the llave.",
      "You knock 2 time.",
      "Say plugh.",
      "The door, at knock 2, opens.",
      "Knocks: 2",
    ]
  })
}

const key_catalog = """
  msgid "key"
  msgstr "llave"

  msgid "\{\{\{1}}} for \{2}"
  msgstr "\{2}: \{\{\{1}}} pequeña"

  msgid "Say \{1}"
  msgstr "\\302\\241Di "
  "\{1}!"
  """

test "general entries with braces and escapes translate a thing, but not a password"
    with scenarios {
  with_game(key, key_catalog, () => {
    outcome = run_command(translate_game)
    expect outcome.exit_code == 0 and outcome.stdout == ""
    expect outcome.stderr.contains("\nFragments: 1 translated, 0 still to do, 1 left alone.\n")
    expect played("Ana\nllave\nLuis\nkey\n")
      == "Ana: \{llave} pequeña\n¡Di key!\nLuis: \{llave} pequeña\n¡Di key!\n"
  })
}

test "a refused catalog, or a refused output, leaves no game and changes none" with scenarios {
  (entries, out, outcome) = each(
    (
      "msgid \"key\"\nmsgstr \"llave\"\n\nmsgid \"Say \{1}\"\nmsgstr \"Di “\{1}”\"\n",
      "es.tale",
      refused_at("4: the machine has no character “ (U+201C)"),
    ),
    (
      "msgid \"Say \{1}\"\nmsgstr \"Pronuncia ya, con voz firme: \{1}\"\n",
      "es.tale",
      refused("es.po: the program needs 81 bytes, which is 1 more than the machine has"),
    ),
    (
      key_catalog,
      "./game.tale",
      refused("the output would overwrite an input, so nothing was written"),
    ),
  )
  with_game(key, entries, () => {
    before = read_file_bytes("game.tale")
    expect run_command("translate game.tale es.po -o {out}") == outcome
    expect read_file_bytes("game.tale") == before
    expect run_command("run es.tale")
      == CommandResult { exit_code: 2, stderr: "reword: \"es.tale\": no such file or folder\n" }
  })
}
