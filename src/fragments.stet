// Finds the *fragments*: the strings that fill a message's blanks by way of a variable, a routine,
// a file or a branch, and those that are joined once for several places.
part proofs/fragments

import ./flow { Flow, Value }
import ./instruction { Instruction }
import ./meaning
import ./messages { Kind, Message }
import ./places { Place, Routes }

// The catalog names this many of the messages and fragments that a fragment is for.
pub const max_named = 5

// Returns the program's messages, and the fragments that may fill their blanks or each other's, in
// the order of the code.
pub fn with_messages(code: [Instruction], traced: Flow) -> List<Message> {
  claim every index, each in code {
    if each == :plain(:show) { has(result, :message, index) }
  }

  // A fragment only has an entry if it can't be compared, be saved or name a file.
  claim every each in result { is_right(each, code, traced) }

  // No blank hides words from the translator.
  claim every each in result {
    every part in each.parts {
      if part is :blank(value) { has_all_that_fill(result, value, code, traced) }
    }
  }

  routes = Routes(code, traced)
  unsorted = find_all(routes, code, traced)
  spec found = unsorted
  sorted = unsorted.sorted_by(each => each.index)
  fills = blanks_filled(sorted, routes)
  listed =
    sorted.map(each => Message { ..each, fills: fills.get(:value(:made(each.index))) else [] })
  prove every each in found { has(listed, each.kind, each.index) }
  prove every each in listed {
    any other in found { other.parts == each.parts }
  }

  prove every value: Value {
    if has_all_that_fill(found, value, code, traced) {
      has_all_that_fill(listed, value, code, traced)
    }
  }

  listed
}

fn find_all(routes: Routes, code: [Instruction], traced: Flow) -> List<Message> {
  proved require routes.are_of(code, traced)
  claim every index, each in code {
    if each == :plain(:show) { has(result, :message, index) }
  }

  claim every each in result { is_right(each, code, traced) }
  claim every each in result {
    every part in each.parts {
      if part is :blank(value) { has_all_that_fill(result, value, code, traced) }
    }
  }

  left_alone = compared_or_saved_places(routes, code, traced)
  var found = messages.find(code, traced)
  var pending = found.flat_map(message => blank_places(message)), seen = Set<Place>()
  prove every each in found {
    every part in each.parts { part.is_right(code, traced) }
  }

  while pending.pop() is some(place) {
    invariant every index, each in code {
      if each == :plain(:show) { has(found, :message, index) }
    }

    invariant every each in found { is_right(each, code, traced) }
    invariant every each in found {
      every part in each.parts {
        if part is :blank(value) { seen.has(:value(value)) or pending.has(:value(value)) }
      }
    }

    invariant every to in seen {
      every from: Place {
        if routes.has(from, to) { seen.has(from) or pending.has(from) }
      }
    }

    invariant every next in pending { is_no_scrap(next, code, traced) }
    invariant every done in seen {
      if done is :value(:made(index)) and is_text_or_join(index, code) {
        has(found, :fragment, index)
      }
    }

    if not seen.add(place) { continue }
    prove every from: Place {
      if routes.has(from, place) { is_no_scrap(from, code, traced) }
    } by {
      is_passed_on_if_it_leads(from, place, code, traced)
    }

    pending.extend(routes.sources_of(place))
    if place is :value(:made(index)) and code[index] is :text(_) | :plain(:join) {
      fragment = messages.trace(index, :fragment, code, traced)
      prove every part in fragment.parts {
        if part is :blank(value) { is_no_scrap(:value(value), code, traced) }
      }

      pending.append(blank_places(fragment))
      found.push(Message {
        ..fragment,
        obstacle: if left_alone.has(place) { :compared_or_saved } else { none },
      })
    }
  }

  prove every value: Value {
    every index: Size {
      every steps: Int {
        if seen.has(:value(value))
            and places.may_reach(:value(:made(index)), :value(value), steps, false, code, traced) {
          seen.has(:value(:made(index)))
        }
      }
    }
  } by {
    places.no_route_is_missed(seen, :value(:made(index)), :value(value), steps, false, code, traced)
  }

  found
}

fn blank_places(message: Message) -> List<Place> {
  claim every place in result { place is :value(value) and message.parts.has(:blank(value)) }
  claim every part in message.parts {
    if part is :blank(value) { result.has(:value(value)) }
  }

  message.blanks().map(value => Place.value(value))
}

// Returns each place whose string may be compared, be saved or name a file. A saved value counts,
// so that saved games pass between languages, though it doesn't in staying_words.stet.
fn compared_or_saved_places(routes: Routes, code: [Instruction], traced: Flow) -> Set<Place> {
  proved require routes.are_of(code, traced)
  claim every index: Size {
    result.has(:value(:made(index))) or is_only_shown(index, code, traced)
  }

  var keys = List<Value>()
  for index, each in code {
    invariant every done in 0..index {
      every value in traced.operands_at(done) {
        if code[done] is :plain(:equal | :read_file | :write_file) { keys.has(value) }
      }
    }

    operands = traced.operands[index] else continue
    if each is :plain(:equal | :read_file | :write_file) { keys.extend(operands) }
  }

  reached = routes.feeding(keys, code, traced)
  prove every index: Size {
    every key: Value {
      every steps: Int {
        if keys.has(key)
            and places.may_reach(:value(:made(index)), :value(key), steps, true, code, traced) {
          reached.has(:value(:made(index)))
        }
      }
    }
  } by {
    places.no_route_is_missed(reached, :value(:made(index)), :value(key), steps, true, code, traced)
  }

  reached
}

// Returns, for each place, the indexes of the first few of these that may have its string as a
// blank. Once a place has enough, so do all that lead to it, so each is visited only a few times.
fn blanks_filled(found: [Message], routes: Routes) -> Map<Place, List<Size>> {
  var fills = Map<Place, List<Size>>()
  for message in found {
    var pending = blank_places(message)
    while pending.pop() is some(place) {
      edit indexes = fills.get_or_insert(place, [])
      if indexes.size > max_named or indexes.last() == message.index { continue }
      indexes.push(message.index)
      pending.extend(routes.sources_of(place))
    }
  }

  fills
}
