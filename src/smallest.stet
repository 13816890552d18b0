// Tries each way to write a translated program, and picks the one that takes the least memory.
import ./catalog { Translated }
import ./flow { Flow }
import ./in_place { Divided }
import ./meaning
import ./program { Program }
import ./rewrite { NoRoom }
import ./sharing/old_text { OldText }
import ./sharing/sharing { Strings, Way }
import ./shorten
import ./steps { Steps }

fn strings_of(translated: [Translated]) -> Strings {
  var strings = Map<List<u8>, Int>()
  for each in translated { sharing.count_strings(edit strings, each.translation) }
  strings
}

// The steps have the same strings as their translations, so the way that was best for those still
// is. But where shared scraps have split them, they're searched once more.
fn ways_for_steps(divided: Divided, best: Way) -> List<Way> {
  if not divided.has_shared_scraps { return [best] }
  [best, best.searched_again(divided.strings)]
}

pub fn translate(source: Program, traced: Flow, translated: [Translated]) -> Program fails NoRoom {
  proved require traced.knows_what_is_shared(source.code), catalog.has_no_message_twice(translated)
  proved require every each in translated { each.message.is_traced_in(source.code, traced) }
  proved require catalog.are_only_shown(translated, source.code, traced)
  claim if succeeds { result.memory == source.memory }

  // A catalog that changes no message's words is never refused, and never makes a program larger.
  claim if every each in translated { keeps_its_words(each, source) } {
    succeeds and result.size() <= source.size()
  }

  // Each rewrite that's tried has all the translations, apart from any that change no words.
  claim before rewrite.translate(from, planned, _, _) {
    from == source
      and identical(planned.traced, traced)
      and has_all_changes(planned.translated, translated, source)
  }

  // The result does what one of them does, unless it's the original and no words change.
  claim if succeeds {
    (result == source and every each in translated { keeps_its_words(each, source) })
      or any rewrite.translate(_, _, _, _) returned rewritten {
        shorten.does_the_same(result, rewritten.program)
      }
  }

  // A message that keeps its own words may be smaller as it was, or as it's rewritten.
  changed = translated.filter(each => not keeps_its_words(each, source))
  var choices: List<[Translated]> = [translated]
  if changed.size < translated.size { choices.push(changed) }

  var best: Program? = if changed.is_empty() { source } else { none }, refusal: NoRoom? = none
  for chosen in choices {
    (old_words, strings) = (old_text.find(chosen, source.code, traced), strings_of(chosen))
    whole = steps.whole(chosen, source.code, traced)
    (game, way) = smallest_of(
      source,
      whole,
      old_words,
      strings,
      sharing.ways_for(strings),
    ) catch no_room {
      refusal = no_room
      continue
    }

    best = smaller(best, game)

    // Words in place only save bytes where there are rolls. They're tried second, so that it's
    // always the plain rewrite that says whether the stack has room.
    if not game.code.any(each => each is :roll(_)) { continue }
    divided = in_place.divide(chosen, source.code, traced, old_words) else continue
    again = ways_for_steps(divided, way)
    (in_place_game, _) = smallest_of(
      source, divided.steps, old_words, divided.strings, again,
    ) catch _ {
      continue
    }

    best = smaller(best, in_place_game)
  }

  best else fail refusal else panic("each way gave a program or a refusal")
}

fn smaller(take best: Program?, take game: Program) -> Program {
  claim result == old game or old best == result
  claim if old best is some(so_far) { result.size() <= so_far.size() }

  if best is some(so_far) and so_far.size() <= game.size() { so_far } else { game }
}

// Returns the smallest program that any of these ways gives, and that way.
fn smallest_of(
  source: Program,
  planned: Steps,
  old_words: OldText,
  strings: Strings,
  ways: [Way],
) -> (Program, Way) fails NoRoom {
  proved require planned.code == source.code, planned.are_complete()
  proved require catalog.are_only_shown(planned.translated, source.code, planned.traced)
  proved require old_words.is_for(planned.translated, source.code, planned.traced)
  claim if succeeds { result.0.memory == source.memory }
  claim if succeeds {
    any rewrite.translate(_, _, _, _) returned rewritten {
      shorten.does_the_same(result.0, rewritten.program)
    }
  }

  var best: (Program, Way)? = none, refusal: NoRoom? = none
  for way in ways {
    text = sharing.store(source.text, old_words, strings, way) else {
      refusal = NoRoom.for_text
      continue
    }

    rewritten = rewrite.translate(source, planned, old_words, text) catch no_room {
      refusal = no_room
      continue
    }

    game = shorten.messages(rewritten.program, rewritten.display_calls)
    if best is not some((so_far, _)) or game.size() < so_far.size() { best = (game, way) }
  }

  best else fail refusal else panic("each way gave a program or a refusal")
}

spec fn has_all_changes(chosen: [Translated], translated: [Translated], source: Program) -> Bool {
  (every each in chosen { translated.has(each) })
    and every each in translated { chosen.has(each) or keeps_its_words(each, source) }
}

fn keeps_its_words(translated: Translated, source: Program) -> Bool {
  claim if result {
    meaning.marks_of_pieces(translated.translation.pieces)
      == meaning.marks_of_message(translated.message, source)
  }

  translated.translation.pieces == translated.message.template(source)
}
