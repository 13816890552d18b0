import random
import ./assembly
import ./machine
import ./quoted
import ./samples { translated_with }

fn shown(code: Str, translations: [Str], answers: [Str] = []) -> Text {
  samples.play(translated_with(code, translations), answers).join("|")
}

test "blanks change places, and are still calculated in the original order" {
  code = `text "The " ask join text " " join ask join show halt`
  expect shown(code, [`El {2} {1}`], ["rojo", "coche"]) == "El coche rojo"
  expect assembly.dump(program.decode(program.encode(translated_with(code, [`{2}{1}`]))))
    == "memory 65535\n0000: ask\n0001: ask\n0002: roll 1\n0003: join\n0004: show\n0005: halt\n"
}

test "a message inside another's blank is translated too" {
  code = `text "Sum " call f 0 join text "!" join show halt  f: text "Adding" show number 4 ret`
  expect shown(code, [`¡{1} en total!`, "Sumando"]) == "Sumando|¡4 en total!"
}

test "a roll that moves or passes a message's parts still works" {
  code = """
    number 9  text "<" ask join ask join  text ">"  roll 2  number 8  roll 3  roll 3  join
    show show show halt
    """
  expect shown(code, ["", "", ""], ["a", "b"]) == "<ab>|8|9"
  expect shown(code, [`{2}-{1}`, "", ""], ["a", "b"]) == "b-a|8|9"
}

test "a jump to a scrap that's removed lands on what follows it" {
  code = `again: text "Hi " ask join show jump again`
  expect shown(code, [`{1}, hola`], ["Ana", "Luis"]) == "Ana, hola|Luis, hola"
}

test "a jump over a message that grows becomes far" {
  code =
    `ask text "n" equal jump_unless end  text "x" {blanks} show  end: text "End" show halt`.replace(
      `{blanks}`,
      "load 0 join ".repeat(30),
    )
  numbered = List.filled_by(30, at => "\{{30 - at}},").join("")
  expect shown(code, [numbered, "Fin"], ["y"]) == "Fin"
  expect shown(code, [numbered, "Fin"], ["n"]) == "0,".repeat(30) + "|Fin"
}

test "text that's compared keeps its bytes there, whether it's pushed again or copied" {
  expect shown(
    each(
      `ask text "lamp" equal show  text "lamp" show halt`,
      `text "lamp" dup ask equal show  show halt`,
      `text "lamp" dup ask equal dup show jump_unless no  show halt  no: drop halt`,
    ),
    ["", "farol"],
    ["lamp"],
  ) == "1|farol"
}

test "text that names a file keeps its bytes there" {
  code = """
    text "Saved " text "game" dup number 7 write_file join show
    text "game" read_file show halt
    """
  expect shown(code, ["Partida guardada", ""]) == "Partida guardada|7"
}

test "a scrap that two paths show is translated for each" {
  code = """
    text "You " ask text "w" equal jump_unless b  text "win" join show halt
    b: text "lose" join show halt
    """
  expect shown(code, ["Ganas", ""], ["w"]) == "Ganas"
  expect shown(code, ["Ganas", ""], ["l"]) == "You lose"
}

test "words that a branch chooses fill their blank" {
  code = """
    text "coin" load 0 jump_unless b text "" jump c  b: text "s"  c: join show
    text "coin" show halt
    """
  expect shown(code, ["", "", "", "moneda"]) == "coins|moneda"
  expect shown(code, ["", "", `{1}, pieza`, ""]) == "s, pieza|coin"
}

test "a translation may have no words at all" {
  code = `text "Hi" show  text "lamp" dup ask equal drop show  text "Bye" show halt`
  expect shown(code, [`{}`, `{}`, `{{}}`], ["lamp"]) == `||{}`
  expect translated_with(`text "Hi" show halt`, [`{}`]).text.is_empty()
}

test "the original's words are dropped, and a repeated phrase is stored once" {
  code = `text "The door is locked" show  text "The chest is locked" show halt`
  expect translated_with(code, ["El portón está cerrado", "El cofre está cerrado"]).text
    == quoted.to_latin1("El portón está cerradoEl cofre")
}

fn with_blanks(count: Size) -> Text {
  code = "text \"x\" {"load 0 join ".repeat(count)} show halt"
  shown(code, ["y" + List.filled_by(count, at => "\{{at + 1}}").join("")])
}

test "a translation that would overfill the stack is refused" {
  expect with_blanks(63) == "y" + "0".repeat(63)
  expect with_blanks(64) fails NoRoom.on_stack(129)
  expect with_blanks(300) fails NoRoom.on_stack(601)
}

// Two messages of this many blanks change places on the stack.
fn with_roll_of(first: Size, second: Size) -> Text {
  code = "text \"x\" {"load 0 join ".repeat(first)} text \"y\" {"number 1 join ".repeat(second)}"
  translations = [first, second].map(count => List.filled_by(count, at => "\{{at + 1}}").join(""))
  shown("{code} roll 1 show show halt", [translations[0], translations[1]])
}

test "a roll may move as many blanks as the stack holds, and no more" {
  expect with_roll_of(40, 24) == "0".repeat(40) + "|" + "1".repeat(24)
  expect with_roll_of(40, 25) fails NoRoom.on_stack(132)
}

test "a translation may have nearly as much text as the largest memory" {
  var rng = random.new(1)
  long = Text.from_latin1(List.filled_by(64_000, _ => 'a' + u8(rng.below(26))))
  expect shown(`text "x" show halt`, [long]) == long
}

test "words that several messages show aren't split to save a little" {
  code = `text "x" show  text "y" show  text "z" show halt`
  expect translated_with(code, ["123456789ab", "123456789c", "123456789c"]).text
    == "123456789ab123456789c".bytes
}

test "text that no machine could hold is refused early" {
  var rng = random.new(1)
  long =
    List.filled_by(3, _ => Text.from_latin1(List.filled_by(50_000, _ => 'a' + u8(rng.below(26)))))
  expect translated_with(`text "x" dup show dup show show halt`, [
    long[0],
    long[1],
    long[2],
  ]) fails NoRoom.for_text
}

expect NoRoom.on_stack(1).describe([0, 0x1A])
  == "at 001a, more blanks would wait than the stack holds"

test "blanks take no more code than they would by hand" {
  code = `ask ask join text " left" join show halt`
  (translation, by_hand) = each(
    (`Quedan {1} de {2}.`, `text "Quedan " ask join text " de " join ask join text "." join`),
    (`De {2} quedan {1}`, `text " quedan " ask join text "De " ask join roll 1 join`),
  )
  expect translated_with(code, [translation]).size()
    == samples.load("{by_hand} show halt").program.size()
}

test "a translated fragment fills its blanks, even in a message that isn't translated" {
  code = `text "lamp" store 0  text "A " load 0 join call say 1 drop halt  say: dup show ret`
  expect shown(code, ["farol", "", ""]) == "A farol"
  expect shown(code, ["farol", `¡Un {1}!`, ""]) == "¡Un farol!"
  expect shown(code, [`{}`, `Un{1}`, ""]) == "Un"
}

test "a fragment's blanks change places, and are still calculated in the original order" {
  code = `ask text " " join ask join store 0  load 0 show halt`
  expect shown(code, [`{2} {1}`, ""], ["rojo", "coche"]) == "coche rojo"
}

test "text that's a fragment and another entry's own words follows each entry" {
  (use, own_words) = each(
    ("", "key"),
    (`text "!" join`, "key!"),
    (`text "A " roll 1 join`, "A key"),
    ("dup join", "keykey"),
  )
  code = "text \"key\" dup store 0 {use} show  load 0 show halt"
  expect shown(code, ["llave", "", ""]) == "{own_words}|llave"
  expect shown(code, ["", "clave", ""]) == "clave|key"
  expect shown(code, ["llave", "clave", ""]) == "clave|llave"
}

test "a fragment's own words stay too, and so do a message's that has none" {
  code = `text "key" dup store 0 text "s" join store 1  load 1 show  load 0 show halt`
  expect shown(code, ["llave", "", "", ""]) == "keys|llave"
  expect shown(`text "" dup store 0 show  load 0 show halt`, ["vez", "", ""]) == "|vez"
}

test "a message that isn't translated needs no more of the stack, whatever its words are" {
  code = `text "key" dup store 1 ` + "load 0 join ".repeat(70) + "show  load 1 show halt"
  expect shown(code, ["llave", "", ""]) == "key" + "0".repeat(70) + "|llave"
}

test "a fragment is still a string, if it's only a blank that holds a number" {
  code = `number 7 text " coins" join store 0  load 0 show  load 0 number 1 add halt`
  expect shown(code, [`{1}`, ""]) fails machine.Fault.not_a_number
}

test "fragments share text with messages, and their original words are dropped" {
  code = `text "the rusty key" dup store 0 text " is here" join show  load 0 show halt`
  expect translated_with(code, ["la llave oxidada", "Ves la llave oxidada", ""]).text
    == "Ves la llave oxidada".bytes
}

test "shared words are dropped once every place that they go to is translated" {
  code = """
    text "You " ask text "w" equal jump_unless b  text "win" join show halt
    b: text "lose" join call say 1 halt  say: show halt
    """
  game = translated_with(code, ["Ganas", "Pierdes", ""])
  expect samples.play(game, ["w"]) + samples.play(game, ["l"]) == ["Ganas", "Pierdes"]
  expect not game.text.contains("You")
  expect shown(code, ["", "Pierdes", ""], ["w"]) == "You win"
}
