// The terms and lemmas behind the claims on fragments.
part of fragments

// Whether the instruction at this index makes a fragment.
pub spec fn is_made_at(index: Size, code: [Instruction], traced: Flow) -> Bool {
  is_text_or_join(index, code) and is_passed_on(:made(index), code, traced)
}

spec fn is_text_or_join(index: Size, code: [Instruction]) -> Bool {
  code.get(index) is some(:text(_) | :plain(:join))
}

// Whether it's stored, passed, returned, saved or chosen, or is joined for several places.
spec fn is_passed_on(value: Value, code: [Instruction], traced: Flow) -> Bool {
  (value is :made(index) and code.get(index) == :plain(:join) and traced.is_shared(value))
    or any to: Place { places.leads_to(:value(value), to, code, traced) }
}

// Whether no copy of what's made at this index, alone or inside another string, may be compared,
// be saved or name a file.
pub spec fn is_only_shown(index: Size, code: [Instruction], traced: Flow) -> Bool {
  every key: Value {
    every steps: Int {
      if meaning.is_key(key, code, traced) {
        not places.may_reach(:value(:made(index)), :value(key), steps, true, code, traced)
      }
    }
  }
}

// Whether these include each `text` and `join` whose string may be this value.
spec fn has_all_that_fill(
  found: [Message],
  value: Value,
  code: [Instruction],
  traced: Flow,
) -> Bool {
  every index: Size {
    every steps: Int {
      if is_text_or_join(index, code)
          and places.may_reach(:value(:made(index)), :value(value), steps, false, code, traced) {
        has(found, :fragment, index)
      }
    }
  }
}

pub spec fn has(found: [Message], kind: Kind, index: Size) -> Bool {
  any each in found { each.kind == kind and each.index == index }
}

spec fn is_right(each: Message, code: [Instruction], traced: Flow) -> Bool {
  match each.kind {
    :message => each.has_fair_obstacle(traced)
      and (each.obstacle == :never_reached or each.is_traced_in(code, traced))
    :fragment => each.is_traced_in(code, traced)
      and (each.obstacle == :compared_or_saved or is_only_shown(each.index, code, traced))
  }
}

// Whether it's a fragment, if a `text` or a `join` makes it.
spec fn is_no_scrap(place: Place, code: [Instruction], traced: Flow) -> Bool {
  if place is :value(:made(index)) and is_text_or_join(index, code) {
    is_made_at(index, code, traced)
  } else {
    true
  }
}

proof fn is_passed_on_if_it_leads(from: Place, to: Place, code: [Instruction], traced: Flow) {
  require places.leads_to(from, to, code, traced)
  claim is_no_scrap(from, code, traced)
}
