// Finds the *fragments*: the strings that fill a message's blanks by way of a variable, a routine,
// a file or a branch, and those that are joined once for several places.
import ./flow { Flow, Value }
import ./instruction { Instruction }
import ./meaning
import ./messages { Kind, Message }
import ./places { Place, Routes }

// The catalog names this many of the messages and fragments that a fragment is for.
pub const max_named = 5

pub spec fn is_made_at(index: Size, code: [Instruction], traced: Flow) -> Bool {
  is_text_or_join(index, code) and is_passed_on(:made(index), code, traced)
}

spec fn is_text_or_join(index: Size, code: [Instruction]) -> Bool {
  code.get(index) is some(:text(_) | :plain(:join))
}

// Whether it's stored, passed, returned, saved or chosen, or is joined for several places.
spec fn is_passed_on(value: Value, code: [Instruction], traced: Flow) -> Bool {
  (value is :made(index) and code.get(index) == :plain(:join) and traced.is_shared(value))
    or any to: Place { places.leads_to(:value(value), to, code, traced) }
}

// Whether no copy of what's made at this index, alone or inside another string, may be compared,
// be saved or name a file.
pub spec fn is_only_shown(index: Size, code: [Instruction], traced: Flow) -> Bool {
  every key: Value {
    every steps: Int {
      if meaning.is_key(key, code, traced) {
        not places.may_reach(:value(:made(index)), :value(key), steps, true, code, traced)
      }
    }
  }
}

// Whether these include each `text` and `join` whose string may be this value.
spec fn has_all_that_fill(
  found: [Message],
  value: Value,
  code: [Instruction],
  traced: Flow,
) -> Bool {
  every index: Size {
    every steps: Int {
      if is_text_or_join(index, code)
          and places.may_reach(:value(:made(index)), :value(value), steps, false, code, traced) {
        has(found, :fragment, index)
      }
    }
  }
}

pub spec fn has(found: [Message], kind: Kind, index: Size) -> Bool {
  any each in found { each.kind == kind and each.index == index }
}

spec fn is_right(each: Message, code: [Instruction], traced: Flow) -> Bool {
  match each.kind {
    :message => each.has_fair_obstacle(traced)
      and (each.obstacle == :never_reached or each.is_traced_in(code, traced))
    :fragment => each.is_traced_in(code, traced)
      and (each.obstacle == :kept or is_only_shown(each.index, code, traced))
  }
}

// Returns the program's messages, and the fragments that may fill their blanks or each other's, in
// the order of the code.
pub fn with_messages(code: [Instruction], traced: Flow) -> List<Message> {
  claim every index, each in code {
    if each == :plain(:show) { has(result, :message, index) }
  }

  claim every each in result { is_right(each, code, traced) }

  // No blank hides words from the translator.
  claim every each in result {
    every part in each.parts {
      if part is :blank(value) { has_all_that_fill(result, value, code, traced) }
    }
  }

  routes = Routes(code, traced)
  unsorted = find_all(routes, code, traced)
  spec found = unsorted
  sorted = unsorted.sorted_by(each => each.index)
  fills = blanks_filled(sorted, routes)
  listed =
    sorted.map(each => Message { ..each, fills: fills.get(:value(:made(each.index))) else [] })
  prove every each in found { has(listed, each.kind, each.index) }
  prove every each in listed {
    any other in found { other.parts == each.parts }
  }

  prove every value: Value {
    if has_all_that_fill(found, value, code, traced) {
      has_all_that_fill(listed, value, code, traced)
    }
  }

  listed
}

fn find_all(routes: Routes, code: [Instruction], traced: Flow) -> List<Message> {
  proved require routes.are_of(code, traced)
  claim every index, each in code {
    if each == :plain(:show) { has(result, :message, index) }
  }

  claim every each in result { is_right(each, code, traced) }
  claim every each in result {
    every part in each.parts {
      if part is :blank(value) { has_all_that_fill(result, value, code, traced) }
    }
  }

  kept = kept_places(routes, code, traced)
  var found = messages.find(code, traced)
  var pending = found.flat_map(message => blank_places(message)), seen = Set<Place>()
  prove every each in found {
    every part in each.parts { part.is_right(code, traced) }
  }

  while pending.pop() is some(place) {
    invariant every index, each in code {
      if each == :plain(:show) { has(found, :message, index) }
    }

    invariant every each in found { is_right(each, code, traced) }
    invariant every each in found {
      every part in each.parts {
        if part is :blank(value) { seen.has(:value(value)) or pending.has(:value(value)) }
      }
    }

    invariant every to in seen {
      every from: Place {
        if routes.has(from, to) { seen.has(from) or pending.has(from) }
      }
    }

    invariant every next in pending { is_no_scrap(next, code, traced) }
    invariant every done in seen {
      if done is :value(:made(index)) and is_text_or_join(index, code) {
        has(found, :fragment, index)
      }
    }

    if not seen.add(place) { continue }
    prove every from: Place {
      if routes.has(from, place) { is_no_scrap(from, code, traced) }
    } by {
      is_passed_on_if_it_leads(from, place, code, traced)
    }

    pending.extend(routes.sources_of(place))
    if place is :value(:made(index)) and code[index] is :text(_) | :plain(:join) {
      fragment = messages.trace(index, :fragment, code, traced)
      prove every part in fragment.parts {
        if part is :blank(value) { is_no_scrap(:value(value), code, traced) }
      }

      pending.append(blank_places(fragment))
      found.push(Message { ..fragment, obstacle: if kept.has(place) { :kept } else { none } })
    }
  }

  prove every value: Value {
    every index: Size {
      every steps: Int {
        if seen.has(:value(value))
            and places.may_reach(:value(:made(index)), :value(value), steps, false, code, traced) {
          seen.has(:value(:made(index)))
        }
      }
    }
  } by {
    places.no_route_is_missed(seen, :value(:made(index)), :value(value), steps, false, code, traced)
  }

  found
}

// Whether it's a fragment, if a `text` or a `join` makes it.
spec fn is_no_scrap(place: Place, code: [Instruction], traced: Flow) -> Bool {
  if place is :value(:made(index)) and is_text_or_join(index, code) {
    is_made_at(index, code, traced)
  } else {
    true
  }
}

proof fn is_passed_on_if_it_leads(from: Place, to: Place, code: [Instruction], traced: Flow) {
  require places.leads_to(from, to, code, traced)
  claim is_no_scrap(from, code, traced)
}

fn blank_places(message: Message) -> List<Place> {
  claim every place in result { place is :value(value) and message.parts.has(:blank(value)) }
  claim every part in message.parts {
    if part is :blank(value) { result.has(:value(value)) }
  }

  message.blanks().map(value => Place.value(value))
}

// Returns each place whose string may be compared, be saved or name a file.
fn kept_places(routes: Routes, code: [Instruction], traced: Flow) -> Set<Place> {
  proved require routes.are_of(code, traced)
  claim every index: Size {
    result.has(:value(:made(index))) or is_only_shown(index, code, traced)
  }

  var keys = List<Value>()
  for index, each in code {
    invariant every done in 0..index {
      every value in traced.operands_at(done) {
        if code[done] is :plain(:equal | :read_file | :write_file) { keys.has(value) }
      }
    }

    operands = traced.operands[index] else continue
    if each is :plain(:equal | :read_file | :write_file) { keys.extend(operands) }
  }

  kept = routes.feeding(keys, code, traced)
  prove every index: Size {
    every key: Value {
      every steps: Int {
        if keys.has(key)
            and places.may_reach(:value(:made(index)), :value(key), steps, true, code, traced) {
          kept.has(:value(:made(index)))
        }
      }
    }
  } by {
    places.no_route_is_missed(kept, :value(:made(index)), :value(key), steps, true, code, traced)
  }

  kept
}

// Returns, for each place, the indexes of the first few of these that may have its string as a
// blank. Once a place has enough, so do all that lead to it, so each is visited only a few times.
fn blanks_filled(found: [Message], routes: Routes) -> Map<Place, List<Size>> {
  var fills = Map<Place, List<Size>>()
  for message in found {
    var pending = blank_places(message)
    while pending.pop() is some(place) {
      edit indexes = fills.get_or_insert(place, [])
      if indexes.size > max_named or indexes.last() == message.index { continue }
      indexes.push(message.index)
      pending.extend(routes.sources_of(place))
    }
  }

  fills
}
