// Finds the *fragments*: the strings that fill a message's blanks by way of a variable, a routine,
// a file or a branch, and those that are joined once for several places.
import ./flow { Flow, Value }
import ./instruction { Instruction }
import ./messages { Message }
import ./places { Place, Routes }

// The catalog names this many of the messages and fragments that a fragment is for.
pub const max_named = 5

// Returns the program's messages, and the fragments that may fill their blanks or each other's, in
// the order of the code.
pub fn with_messages(code: [Instruction], traced: Flow) -> List<Message> {
  routes = Routes(code, traced)
  kept = routes.feeding(kept_values(code, traced), code, traced)
  var found = messages.find(code, traced)
  var pending = found.flat_map(message => blank_places(message)), seen = Set<Place>()
  while pending.pop() is some(place) {
    if not seen.add(place) { continue }
    pending.extend(routes.sources_of(place))
    if place is :value(:made(index)) and code[index] is :text(_) | :plain(:join) {
      fragment = messages.trace(index, :fragment, code, traced)
      pending.append(blank_places(fragment))
      found.push(Message { ..fragment, obstacle: if kept.has(place) { :kept } else { none } })
    }
  }

  found.sort_by_int(message => message.index)
  fills = blanks_filled(found, routes)
  for edit each in found {
    if fills.get(:value(:made(each.index))) is some(indexes) { each.fills = indexes }
  }

  found
}

fn blank_places(message: Message) -> List<Place> {
  message.blanks().map(value => Place.value(value))
}

// Returns the values that are compared, are saved or name a file.
fn kept_values(code: [Instruction], traced: Flow) -> List<Value> {
  var values = List<Value>()
  for index, each in code {
    operands = traced.operands[index] else continue
    if each is :plain(:equal | :read_file | :write_file) { values.extend(operands) }
  }

  values
}

// Returns, for each place, the indexes of the first few of these that may have its string as a
// blank. Once a place has enough, so do all that lead to it, so each is visited only a few times.
fn blanks_filled(found: [Message], routes: Routes) -> Map<Place, List<Size>> {
  var fills = Map<Place, List<Size>>()
  for message in found {
    var pending = blank_places(message)
    while pending.pop() is some(place) {
      edit indexes = fills.get_or_insert(place, [])
      if indexes.size > max_named or indexes.last() == message.index { continue }
      indexes.push(message.index)
      pending.extend(routes.sources_of(place))
    }
  }

  fills
}
