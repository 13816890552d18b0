// Helpers for the other tests.
import random { Rng }
import ./assembly
import ./catalog { Translated }
import ./flow { Flow }
import ./fragments
import ./listing
import ./machine { Machine }
import ./messages { Message }
import ./po { Entry }
import ./program { Loaded, Program }
import ./quoted
import ./smallest
import ./template { Piece }

// Writes the program's file, and reads it back.
fn reloaded(source: Program) -> Loaded { program.decode(program.encode(source)) }

// Assembles the code for a machine with the largest memory.
fn assembled(code: Str) -> Program { assembly.parse("memory 65535 {code}") }

pub fn load(code: Str) -> Loaded { reloaded(assembled(code)) }

// Returns the program's instructions on one line, as they'd be written in assembly.
pub fn code_of(source: Program) -> Text {
  assembly.dump(reloaded(source)).lines().filter_map(line => line.cut_text(": ").1).join(" ")
}

// A program as `list` and `translate` have it, with its messages and fragments.
pub data Game { loaded: Loaded, traced: Flow, found: List<Message> }

pub fn Game.new(code: Str) -> Game { Game.of(assembled(code)) }

pub fn Game.of(source: Program) -> Game {
  loaded = reloaded(source)
  traced = flow.trace(loaded.program.code)
  Game { found: fragments.with_messages(loaded.program.code, traced), loaded, traced }
}

pub fn Game.listed(self) -> Text { listing.write(@loaded, @traced, @found) }

pub fn Game.msgid(self, message: Message) -> Text {
  Text.from_latin1(template.write(message.template(@loaded.program)))
}

pub fn Game.entry(self, message: Message, translation: Str) -> Entry {
  Entry {
    offset: 0,
    context: @loaded.addresses[message.index].hex(4),
    source: @msgid(message),
    translation,
    is_fuzzy: false,
  }
}

pub fn Game.accept(self, entries: [Entry]) -> List<Translated> {
  catalog.accept(catalog_of(entries), @loaded, @found)
}

pub fn Game.translate(self, entries: [Entry]) -> Program {
  reloaded(smallest.translate(@loaded.program, @traced, @accept(entries))).program
}

fn catalog_of(entries: [Entry]) -> Text {
  var text = ""
  for entry in entries {
    if entry.is_fuzzy { text.add("#, fuzzy\n") }
    if entry.context is some(address) { text.add("msgctxt \"{address}\"\n") }
    text.add("msgid {po.quote(quoted.to_latin1(entry.source))}\n")
    text.add("msgstr {po.quote(quoted.to_latin1(entry.translation))}\n")
  }

  text
}

// Returns what a translator would write for these pieces.
pub fn msgstr_of(pieces: [Piece]) -> Text {
  if pieces.is_empty() { `{}` } else { Text.from_latin1(template.write(pieces)) }
}

// Gives the messages and fragments these translations, in order. An empty one changes nothing.
pub fn translated_with(code: Str, translations: [Str]) -> Program {
  game = Game(code)
  game.translate(
    List.filled_by(game.found.size, at => game.entry(game.found[at], translations[at]))
  )
}

// Runs a program until it halts or the answers run out, and returns the lines that it showed.
pub fn play(game: Program, answers: [Str] = []) -> List<Text> {
  var player = Machine(), shown = List<Text>(), answered = 0
  loop {
    match player.step(game) else continue {
      :shows(line) => shown.push(Text.from_latin1(line))
      :asks => {
        player.answer(quoted.to_latin1(answers.get(answered) else return shown))
        answered += 1
      }
      :halts => return shown
    }
  }
}

// What a value comes to when it's shown or joined, or names a file.
pub fn as_string(value: machine.Value) -> List<u8> {
  match value {
    :number(number) => "{number}".into_bytes()
    :string(bytes) => bytes
  }
}

pub fn pick<T: Copy>(edit rng: Rng, choices: [T]) -> T { choices[rng.below(choices.size)] }

pub fn random_words(edit rng: Rng, count: Size) -> List<Text> {
  List.filled_by(count, _ => {
    letters = List.filled_by(rng.between(2, 7), _ => pick(edit rng, "aeioulnrstdcmp".bytes))
    Text.from_latin1(letters) + " "
  })
}

// The fewer the words, the harder it is to tell where one phrase ends and the next begins.
pub fn random_vocabulary(edit rng: Rng) -> List<Text> {
  random_words(edit rng, pick(edit rng, [6, 20, 100]))
}

// Returns phrases of these words. With `is_ragged`, a quarter of them may end inside a word.
pub fn random_stock(
  edit rng: Rng,
  words: [Text],
  count: Size,
  shortest: Int,
  longest: Int,
  is_ragged: Bool = false,
) -> List<Text> {
  List.filled_by(count, _ => {
    size = rng.between(shortest, longest)
    var phrase = ""
    while phrase.size < size { phrase.add(pick(edit rng, words)) }
    copy phrase.first_bytes(if is_ragged and rng.below(4) == 0 { size } else { longest })
  })
}
