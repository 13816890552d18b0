// Helpers for the other tests.
import random { Rng }
import ./assembly
import ./machine { Machine }
import ./program { Loaded, Program }
import ./quoted

// Assembles the code for a machine with the largest memory, and reads it back from its file.
pub fn load(code: Str) -> Loaded {
  program.decode(program.encode(assembly.parse("memory 65535 {code}")))
}

// Runs a program until it halts or the answers run out, and returns the lines that it showed.
pub fn play(game: Program, answers: [Str] = []) -> List<Text> {
  var player = Machine(), shown = List<Text>(), answered = 0
  loop {
    match player.step(game) else continue {
      :shows(line) => shown.push(Text.from_latin1(line))
      :asks => {
        player.answer(quoted.to_latin1(answers.get(answered) else return shown))
        answered += 1
      }
      :halts => return shown
    }
  }
}

pub fn pick<T: Copy>(edit rng: Rng, choices: [T]) -> T { choices[rng.below(choices.size)] }
