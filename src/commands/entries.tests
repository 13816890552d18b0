// Runs `translate`, and looks at which of a catalog's entries it uses, ignores or refuses.
import server/scenarios { read_file_bytes, run_command, write_file }
import ../main { played, refused, refused_at, translate_game, with_game }
import ./games { door, hello }

test "a catalog that was saved in Latin-1 is refused, with the line" with scenarios {
  with_game(hello, "", () => {
    write_file("es.po", concat([
      `msgctxt "0006"`,
      "\n",
      `msgid "Hello, {1}" msgstr "`,
      [0xA1],
      `{1}"`,
    ]))
    expect run_command(translate_game) == refused("es.po:2: the file isn't UTF-8")
  })
}

test "a fragment's entry is refused if it's left alone, or as a message's would be" with scenarios {
  (entry, reason) = each(
    (
      `msgctxt "0006" msgid "plugh" msgstr "ábrete"`,
      "this fragment may be compared or saved, or name a file, so it can't be translated",
    ),
    (`msgctxt "006b" msgid "The door, at knock {1}" msgstr "{}"`, `the blank {1} is missing`),
    (
      `msgctxt "0047" msgid "s" msgstr "vez"`,
      "msgid isn't the message that the program has at this address",
    ),
  )
  with_game(door, entry, () => {
    expect run_command(translate_game) == refused_at("1: {reason}")
    expect read_file_bytes("es.tale") is none
  })
}

const hall = """
  memory 500
  ; Variables: 0 the thing, 1 the turns.
    text "lamp"  store 0
  turn:
    load 1  number 1  add  store 1
    text "You see the "  load 0  join  text "."  join  show
    text "You see "  text "the "  join  call door 0  join  text "."  join  show
    text "You see the "  load 0  join  text "!"  join  call say 1  drop
    text "Nothing happens."  show
    text "Nothing happens."  call say 1  drop
    text "Nothing happens."  show
    text "nothing happens."  show
    load 1  text " coin"  join
    load 1  number 1  equal  jump_unless coins  text ""  jump coin
  coins:
    text "s"
  coin:
    join  show
    load 1  text " key"  join
    load 1  number 1  equal  jump_unless keys  text ""  jump key
  keys:
    text "s"
  key:
    join  show
    text "door"  store 0
    ask  text "quit"  equal  jump_unless turn
    halt
  say:
    show  number 0  ret
  door:
    text "door"  ret
  """

const hall_catalog = """
  msgid ""
  msgstr "Content-Type: text/plain; charset=UTF-8\\n"

  msgctxt "006d"
  msgid "s"
  msgstr "s"

  msgid "You see the \{1}."
  msgstr "Ves \{1}."

  msgid "Nothing happens."
  msgstr "No pasa nada."

  msgid "door"
  msgstr "la puerta"

  msgid "lamp"
  msgstr "la lámpara"

  msgid "s"
  msgstr "\{}"

  msgid "\{1} coin\{2}"
  msgstr "Moneda\{2}: \{1}"

  msgid "\{1} key\{2}"
  msgstr ""

  #, fuzzy
  msgid "You see the \{1}!"
  msgstr "¡Ves \{1}!"

  msgctxt "001a"
  msgid "You see the \{1}."
  msgstr ""

  #, fuzzy
  msgctxt "0044"
  msgid "Nothing happens."
  msgstr "Nada sucede."

  msgctxt "0052"
  msgid "Nothing happens."
  msgstr "Sigue sin pasar nada."
  """

test "general entries translate each place that has no translation of its own" with scenarios {
  with_game(hall, hall_catalog, () => {
    expect run_command(translate_game).stderr
      .starts_with("Messages: 5 translated, 2 still to do, 1 left alone.\n")
    expect played("look\nquit\n").lines() == [
      "Ves la lámpara.",
      "Ves la puerta.",
      "You see the la lámpara!",
      "No pasa nada.",
      "No pasa nada.",
      "Sigue sin pasar nada.",
      "nothing happens.",
      "Moneda: 1",
      "1 key",
      "Ves la puerta.",
      "Ves la puerta.",
      "You see the la puerta!",
      "No pasa nada.",
      "No pasa nada.",
      "Sigue sin pasar nada.",
      "nothing happens.",
      "Monedas: 2",
      "2 key",
    ]
  })
}

test "a general entry is counted for each place that it translates" with scenarios {
  with_game(hall, `msgid "door" msgstr "la puerta"`, () => {
    expect run_command(translate_game).stderr
      .contains("\nFragments: 2 translated, 7 still to do, 0 left alone.\n")
  })
}

test "a general entry's mistake is reported once, at its line" with scenarios {
  lamp = "msgid \"lamp\"\nmsgstr \"la lámpara\"\n\n"
  (entries, problem) = each(
    (lamp + `msgid "You see the {1}." msgstr "Ves algo."`, `4: the blank {1} is missing`),
    (
      lamp + `msgid "Nothing happens" msgstr "No pasa nada"`,
      "4: msgid isn't the whole of any of the program's messages or fragments",
    ),
    (
      "msgid \"door\"\nmsgstr \"la puerta\"\n\n" + lamp + `msgid "door" msgstr "el portal"`,
      "7: this msgid already has a general translation",
    ),
    (
      "msgctxt \"0000\"\n" + lamp + `msgid "lamp" msgstr "la lámpara {1}"`,
      `5: the message has no blank {1}`,
    ),
  )
  with_game(hall, entries, () => {
    expect run_command(translate_game) == refused_at(problem)
    expect read_file_bytes("es.tale") is none
  })
}

const ways = """
  memory 100
  text "North." show  text "South." show  text "East." show  text "West." show  halt
  """

const ways_catalog = """
  #, fuzzy c-format
  msgid "North."
  msgstr "Sur."

  #! fuzzy
  msgid "South."
  msgstr "Norte."

  #, c-format fuzzy
  msgid "East."
  msgstr "Oeste."

  # fuzzy
  #, fuzzyish
  msgid "West."
  msgstr "Oeste."
  """

test "an entry that's marked fuzzy keeps its original words" with scenarios {
  with_game(ways, ways_catalog, () => {
    expect run_command(translate_game).stderr.starts_with("Messages: 1 translated, 3 still to do")
    expect played() == "North.\nSouth.\nEast.\nOeste.\n"
  })
}
