// Works out which of the original's text a translated program still needs.
import ../catalog { Translated }
import ../flow { Flow, Value }
import ../instruction { Instruction, Span }
import ../meaning

pub data OldText {
  // The original text of each translated fragment that one `text` makes.
  reworded: Map<Value, Span>,
  // The shared scraps that only go to translations. They still have to be pushed, but they needn't
  // have their own words.
  spent: Set<Value>,
  // The spans that the new code still pushes.
  surviving: List<Span>,
}

pub spec fn OldText.is_for(
  self,
  translated: [Translated],
  code: [Instruction],
  traced: Flow,
) -> Bool {
  (every value: Value {
    @reworded.get(value) == meaning.reworded_span(value, translated, code)
  }) and every value in @spent { meaning.is_only_dropped(value, translated, code, traced) }
}

pub fn find(translated: [Translated], code: [Instruction], traced: Flow) -> OldText {
  claim result.is_for(translated, code, traced)

  serving = serving_indexes(translated)
  reworded = reworded_text(translated, code)
  spent = spent_text(translated, needed_values(serving, code, traced))

  var surviving = List<Span>()
  for index, each in code {
    if serving.has(index) { continue }
    if each is :text(span) and not spent.has(:made(index)) { surviving.push(span) }
    if each is :plain(:join | :show) and traced.operands[index] is some(values) {
      surviving.append(values.filter_map(value => reworded.get(value)))
    }
  }

  OldText { reworded, spent, surviving }
}

// Returns the index of each message or fragment, and those of its own scraps and joins.
fn serving_indexes(translated: [Translated]) -> Set<Size> {
  claim every index in result { meaning.serves(index, translated) }

  var serving = Set<Size>()
  for each in translated {
    serving.add(each.message.index)
    serving.extend(each.message.own_indexes())
  }

  serving
}

fn reworded_text(translated: [Translated], code: [Instruction]) -> Map<Value, Span> {
  claim every value: Value {
    result.get(value) == meaning.reworded_span(value, translated, code)
  }

  var reworded = Map<Value, Span>()
  for each in translated {
    if code[each.message.index] is :text(span) { reworded[:made(each.message.index)] = span }
  }

  reworded
}

// Returns the values that go anywhere but to these instructions, a `dup` or a `drop`.
fn needed_values(serving: Set<Size>, code: [Instruction], traced: Flow) -> Set<Value> {
  claim every merge in traced.merges { result.has(merge.0) }
  claim every index in 0..code.size {
    every value in flow.taken_at(index, code, traced.operands) {
      result.has(value) or code[index] is :plain(:dup | :drop) or serving.has(index)
    }
  }

  var needed = Set.of(traced.merges.map(merge => merge.0))
  for index, each in code {
    if each is :roll(_) | :plain(:dup | :drop) or serving.has(index) { continue }
    if traced.operands[index] is some(operands) { needed.extend(operands) }
  }

  needed
}

fn spent_text(translated: [Translated], needed: Set<Value>) -> Set<Value> {
  claim every value in result { not needed.has(value) }

  var spent = Set<Value>()
  for each in translated {
    for part in each.message.parts {
      if part is :shared_scrap(index, _) and not needed.has(:made(index)) {
        spent.add(:made(index))
      }
    }
  }

  spent
}
