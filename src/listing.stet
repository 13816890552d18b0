// Writes the catalog that translators fill in. It's a gettext PO file, so their editors can open
// it.
import ./flow { Flow, Value }
import ./messages { Message }
import ./program { Loaded }
import ./quoted
import ./template

const header = """
  # Write each translation after msgstr, or leave it empty to keep the original.
  # Use each blank, such as \{1}, exactly once and in any order. Write a brace twice.
  msgid ""
  msgstr "Content-Type: text/plain; charset=UTF-8\\n"

  """

pub fn write(loaded: Loaded, traced: Flow, found: [Message]) -> Text {
  var entries = copy header, untraced = ""
  for message in found {
    address = loaded.addresses[message.index].hex(4)
    wording = quoted.quote(template.write(message.template(loaded.program)))
    if message.obstacle is some(obstacle) {
      untraced.add("\n# The message at {address} is left alone, as {obstacle.message}.\n")
      if not message.parts.is_empty() { untraced.add("#   {wording}\n") }
      for note in blank_notes(message, loaded) { untraced.add("#   {note}\n") }
    } else {
      entries.add("\n")
      for note in blank_notes(message, loaded) { entries.add("#. {note}\n") }
      entries.add("msgctxt \"{address}\"\nmsgid {wording}\nmsgstr \"\"\n")
    }
  }

  entries + untraced + kept_words(loaded, traced)
}

fn blank_notes(message: Message, loaded: Loaded) -> List<Text> {
  var notes = List<Text>()
  for position, value in message.blanks() {
    notes.push("\{{position + 1}} is {describe(value, loaded)}")
  }

  notes
}

fn describe(value: Value, loaded: Loaded) -> Text {
  match value {
    :argument => "an argument of this routine"
    :merged(_, _) => "one of several values"
    :made(index) => match loaded.program.code[index] {
      :load(variable) => "variable {variable}"
      :call(target, _) => "the result of the routine at {loaded.addresses[target].hex(4)}"
      :plain(:ask) => "a line that the player types"
      :plain(:read_file) => "what a file holds"
      :plain(:join) => "the string that's joined at {loaded.addresses[index].hex(4)}"
      else => "a number"
    }
  }
}

// A translator needs these, so as not to tell the player to type a word that won't be understood.
fn kept_words(loaded: Loaded, traced: Flow) -> Text {
  var words = Set<Text>()
  for value in messages.keys(loaded.program.code, traced) {
    if value is :made(index) and loaded.program.code[index] is :text(span) and span.size > 0 {
      _ = words.add(quoted.quote(loaded.program.text_at(span)))
    }
  }

  if words.is_empty() { return "" }
  var comment = "\n# These stay as they are wherever they're compared or name a file:\n"
  for word in words { comment.add("#   {word}\n") }
  comment
}
