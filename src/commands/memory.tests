// Runs `translate` for machines that have little memory to spare.
import server/scenarios { run_command }
import ../main { played, translate_game, with_game }

// The game has to fit its memory once it's translated, and to show just this.
fn check_fit(source: Str, entries: Str, summary: Str, shown: Str) {
  with_game(source, entries, () => {
    expect run_command(translate_game).stderr.starts_with(summary)
    expect played() == shown
  })
}

test "a message that's translated to its own words still fits a full memory" with scenarios {
  source = `memory 14  text "lamp" dup ask equal drop show halt`
  with_game(source, `msgctxt "0008" msgid "lamp" msgstr "lamp"`, () => {
    expect run_command(translate_game).stderr
      == "Messages: 1 translated, 0 still to do, 0 left alone.\nMemory: 14 of 14 bytes.\n"
  })
}

// Each message of this game has one scrap from each row.
const things_in_english: List<List<Text>> = [
  ["You can see ", "You can't see ", "You can't reach "],
  ["the brass lamp ", "the brass key ", "the silver key ", "the silver cup "],
  [
    "under the old bridge.",
    "under the kitchen table.",
    "beside the old bridge.",
    "beside the kitchen table.",
  ],
]

const things_in_spanish: List<List<Text>> = [
  ["Puedes ver ", "No puedes ver ", "No puedes alcanzar "],
  ["la lámpara de latón ", "la llave de latón ", "la llave de plata ", "la copa de plata "],
  [
    "debajo del puente viejo.",
    "debajo de la mesa de la cocina.",
    "al lado del puente viejo.",
    "al lado de la mesa de la cocina.",
  ],
]

fn scraps_of_messages(rows: [List<Text>]) -> List<List<Text>> {
  var found = List<List<Text>>()
  for verb in rows[0] {
    for thing in rows[1] {
      for place in rows[2] { found.push([verb, thing, place]) }
    }
  }

  found
}

// Returns a game that takes 914 bytes, for a machine with this much memory.
fn things(memory: Int) -> Text {
  lines = scraps_of_messages(things_in_english).map(scraps => {
    "text \"{scraps[0]}\" text \"{scraps[1]}\" join text \"{scraps[2]}\" join show\n"
  })

  "memory {memory}\n{lines.join("")}halt"
}

test "a game of scraps fits where its phrases would, in Spanish or in its own words"
    with scenarios {
  (memory, phrases) = each((997, things_in_spanish), (914, things_in_english))
  lines = scraps_of_messages(phrases).map(scraps => scraps.join(""))
  var entries = ""
  for at, scraps in scraps_of_messages(things_in_english) {
    entries.add("msgctxt \"{(15 * at + 14).hex(4)}\" msgid \"{scraps.join("")}\" ")
    entries.add("msgstr \"{lines[at]}\"\n")
  }

  check_fit(things(memory), entries, "Messages: 48 translated", lines.join("\n") + "\n")
}

// Returns a game of 50 rounds of this code, each of which has its own number in place of a %.
fn rounds(memory: Int, start: Str, round: Str) -> Text {
  code = List.filled_by(50, at => round.replace("%", "{at}")).join("\n")
  "memory {memory}\n{start}\n{code}\nhalt"
}

test "long descriptions of recurring sentences fit in 5% more than by hand" with scenarios {
  room = "You are in a damp, dark hall cut from the living rock, "
    + "where water drips without end from a roof too high to see. "
  way = "A narrow passage leads north, "
    + "and a worn spiral stair goes down to the dungeons of the castle."
  noise = "Far away you hear chains dragged over the stone floor, "
    + "and a cold draft makes your torch flicker."
  sala = "Estás en una sala húmeda y oscura, excavada en la roca viva, "
    + "donde el agua gotea sin cesar desde un techo que no alcanzas a ver. "
  paso = "Un pasadizo estrecho se aleja hacia el norte, "
    + "y una escalera de caracol con los peldaños gastados baja a las mazmorras del castillo."
  ruido = "Oyes a lo lejos el ruido de unas cadenas que se arrastran por el suelo de piedra, "
    + "y una corriente de aire frío agita tu antorcha."
  round = "text \"{room}\" text \"{way}\" join show  text \"{room}\" text \"{noise}\" join show"
  entries = "msgid \"{room}{way}\" msgstr \"{sala}{paso}\"\n"
    + "msgid \"{room}{noise}\" msgstr \"{sala}{ruido}\""

  check_fit(
    rounds(1460, "", round),
    entries,
    "Messages: ",
    "{sala}{paso}\n{sala}{ruido}\n".repeat(50),
  )
}

test "messages that show a value from the stack fit in 5% more than by hand" with scenarios {
  round = `dup text " coins, " join load 1 join text " gems and " join load 2 join `
    + `text " keys." join show`
  entries =
    `msgid "{1} coins, {2} gems and {3} keys." msgstr "{1} monedas, {2} gemas y {3} llaves."`

  check_fit(
    rounds(1240, "number 7", round),
    entries,
    "Messages: ",
    "7 monedas, 0 gemas y 0 llaves.\n".repeat(50),
  )
}

test "messages that share their opening words fit in 5% more than by hand" with scenarios {
  (start, line) = each(("", "Abres el cofre.\n"), ("number 1 store 0", "Abres la puerta.\n"))
  round = `text "You open " load 0 jump_unless a% text "the door." join show jump b% `
    + `a%: text "the chest." join show b%:`
  entries = `msgid "You open the door." msgstr "Abres la puerta." `
    + `msgid "You open the chest." msgstr "Abres el cofre."`

  check_fit(rounds(1182, start, round), entries, "Messages: ", line.repeat(50))
}
