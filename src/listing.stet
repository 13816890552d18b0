// Writes the catalog that translators fill in. It's a gettext PO file, so their editors can open
// it.
import ./flow { Flow, Value }
import ./fragments { max_named }
import ./staying_words
import ./messages { Kind, Message }
import ./po
import ./program { Loaded }
import ./template

const advice = """
  # Write each translation after msgstr, or leave it empty to keep the original.
  # Use each blank, such as \{1}, exactly once and in any order. Write a brace twice.
  # Write \{} for a translation that has no words at all.

  """

const heading = """
  msgid ""
  msgstr "Content-Type: text/plain; charset=UTF-8\\n"

  """

pub fn write(loaded: Loaded, traced: Flow, found: [Message]) -> Text {
  claim every message in found {
    lists(result, message.kind, loaded.addresses[message.index], message.obstacle is none)
  }

  claim if every index, each in loaded.program.code {
    if each == :plain(:show) { fragments.has(found, :message, index) }
  } {
    lists_every_display_call(result, loaded)
  }

  // gettext's tools keep the comments on the heading, and drop those that close a catalog.
  var entries = advice + comment_on_staying_words(loaded, traced) + heading, left_alone = ""
  for at, message in found {
    invariant every done in found[..at] {
      if done.obstacle is none {
        lists(entries, done.kind, loaded.addresses[done.index], true)
      } else {
        lists(left_alone, done.kind, loaded.addresses[done.index], false)
      }
    }

    if message.obstacle is some(obstacle) {
      left_alone.add(comment_on(message, obstacle, loaded))
    } else {
      entries.add(entry_for(message, loaded))
    }
  }

  entries + left_alone
}

// Whether the catalog has an entry for the message or the fragment at this address, or else
// says that it's left alone.
pub spec fn lists(catalog: [u8], kind: Kind, address: Size, has_entry: Bool) -> Bool {
  catalog.contains(
    if has_entry {
      "msgctxt \"{address.hex(4)}\"\nmsgid "
    } else {
      "\n# The {kind.name} at {address.hex(4)} is left alone"
    }
  )
}

pub spec fn lists_every_display_call(catalog: [u8], loaded: Loaded) -> Bool {
  every index, each in loaded.program.code {
    if each == :plain(:show) {
      loaded.addresses.get(index) is some(address)
        and (lists(catalog, :message, address, true) or lists(catalog, :message, address, false))
    }
  }
}

fn entry_for(message: Message, loaded: Loaded) -> Text {
  claim lists(result, message.kind, loaded.addresses[message.index], true)

  address = loaded.addresses[message.index].hex(4)
  var entry = "\n"
  if message.kind == :fragment {
    entry.add("#. A fragment for {filled_by(message, loaded)}\n")
  }

  for note in blank_notes(message, loaded) { entry.add("#. {note}\n") }
  entry + "msgctxt \"{address}\"\nmsgid {wording(message, loaded)}\nmsgstr \"\"\n"
}

fn comment_on(message: Message, obstacle: messages.Obstacle, loaded: Loaded) -> Text {
  claim lists(result, message.kind, loaded.addresses[message.index], false)

  address = loaded.addresses[message.index].hex(4)
  var details = ""
  if obstacle != :never_reached { details.add("#   {wording(message, loaded)}\n") }
  for note in blank_notes(message, loaded) { details.add("#   {note}\n") }
  "\n# The {message.kind.name} at {address} is left alone, as {obstacle.message}.\n{details}"
}

fn filled_by(fragment: Message, loaded: Loaded) -> Text {
  named = fragment.fills.first_items(max_named).map(index => loaded.addresses[index].hex(4))
  named.join(", ") + if fragment.fills.size > max_named { " and others" } else { "" }
}

fn wording(message: Message, loaded: Loaded) -> Text {
  po.quote(template.write(message.template(loaded.program)))
}

fn blank_notes(message: Message, loaded: Loaded) -> List<Text> {
  var notes = List<Text>()
  for position, value in message.blanks() {
    notes.push("\{{position + 1}} is {describe(value, loaded)}")
  }

  notes
}

fn describe(value: Value, loaded: Loaded) -> Text {
  match value {
    :argument(_, _) => "an argument of this routine"
    :merged(_, _) => "one of several values"
    :made(index) => match loaded.program.code[index] {
      :load(variable) => "variable {variable}"
      :call(target, _) => "the result of the routine at {loaded.addresses[target].hex(4)}"
      :plain(:ask) => "a line that the player types"
      :plain(:read_file) => "what a file holds"
      :plain(:join) => "the string that's joined at {loaded.addresses[index].hex(4)}"
      else => "a number"
    }
  }
}

fn comment_on_staying_words(loaded: Loaded, traced: Flow) -> Text {
  spans = staying_words.find(loaded.program.code, traced)
  words = Set.of(spans.map(span => po.quote(loaded.program.text_at(span))))
  if words.is_empty() { return "" }
  var comment = "# These stay as they are wherever they're compared or name a file:\n"
  for word in words { comment.add("#   {word}\n") }
  comment
}
