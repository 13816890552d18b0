// Helpers for the other tests.
import random { Rng }
import ./assembly
import ./catalog
import ./flow
import ./fragments
import ./machine { Machine }
import ./po
import ./program { Loaded, Program }
import ./quoted
import ./smallest
import ./template

// Assembles the code for a machine with the largest memory, and reads it back from its file.
pub fn load(code: Str) -> Loaded {
  program.decode(program.encode(assembly.parse("memory 65535 {code}")))
}

// Gives the messages and fragments these translations, in order. An empty one changes nothing.
pub fn translated_with(code: Str, translations: [Str]) -> Program {
  loaded = load(code)
  traced = flow.trace(loaded.program.code)
  found = fragments.with_messages(loaded.program.code, traced)
  var entries = ""
  for position, message in found {
    entries.add("msgctxt \"{loaded.addresses[message.index].hex(4)}\" ")
    entries.add("msgid {po.quote(template.write(message.template(loaded.program)))} ")
    entries.add("msgstr \"{translations[position]}\"\n")
  }

  rewritten = smallest.translate(loaded.program, traced, catalog.accept(entries, loaded, found))
  program.decode(program.encode(rewritten)).program
}

// Runs a program until it halts or the answers run out, and returns the lines that it showed.
pub fn play(game: Program, answers: [Str] = []) -> List<Text> {
  var player = Machine(), shown = List<Text>(), answered = 0
  loop {
    match player.step(game) else continue {
      :shows(line) => shown.push(Text.from_latin1(line))
      :asks => {
        player.answer(quoted.to_latin1(answers.get(answered) else return shown))
        answered += 1
      }
      :halts => return shown
    }
  }
}

pub fn pick<T: Copy>(edit rng: Rng, choices: [T]) -> T { choices[rng.below(choices.size)] }

pub fn random_words(edit rng: Rng, count: Size) -> List<Text> {
  List.filled_by(count, _ => {
    letters = List.filled_by(rng.between(2, 7), _ => pick(edit rng, "aeioulnrstdcmp".bytes))
    Text.from_latin1(letters) + " "
  })
}
