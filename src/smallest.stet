// Tries each way to write a translated program, and picks the one that takes the least memory. In a
// tie, the first that was tried wins.
//
// 1. Each translation is rewritten whole, once for each of sharing.stet's ways to share text: as it
//    comes, and then by the phrases that each search finds.
// 2. If the best of those has any rolls, the translations are divided into steps in place, and
//    rewritten with the way that won. If shared scraps take words, that way's search is also made
//    again, for the strings that they leave.
// 3. If some translations keep their own words, both are repeated without those.
// 4. If they all do, the original itself wins, unless one of those is smaller.
//
// Every rewrite then goes through shorten.stet. That and in_place.stet both save rolls, and neither
// can do the other's job. Steps use the original's own joins, so they work wherever a blank's value
// comes from, but only if the blanks keep their order. Shortening works in any order, but only for
// a message whose blanks are all calculated in the straight code before its display call.
import ./catalog { Translated }
import ./flow { Flow }
import ./in_place
import ./meaning
import ./program { Program }
import ./rewrite { NoRoom }
import ./sharing/old_text { OldText }
import ./sharing/sharing { Strings, Way }
import ./shorten
import ./steps { Steps }

// What came of one attempt, or of the best of several.
type Outcome = written(Program, Way) | refused(NoRoom)

pub fn translate(source: Program, traced: Flow, translated: [Translated]) -> Program fails NoRoom {
  proved require traced.knows_what_is_shared(source.code), catalog.has_no_message_twice(translated)
  proved require every each in translated { each.message.is_traced_in(source.code, traced) }
  proved require catalog.are_only_shown(translated, source.code, traced)
  claim if succeeds { result.memory == source.memory }

  // A catalog that changes no message's words is never refused, and never makes a program larger.
  claim if every each in translated { keeps_its_words(each, source) } {
    succeeds and result.size() <= source.size()
  }

  // Each rewrite that's tried has all the translations, apart from any that change no words.
  claim before rewrite.translate(from, planned, _, _) {
    from == source
      and identical(planned.traced, traced)
      and has_all_changes(planned.translated, translated, source)
  }

  // The result does what one of them does, unless it's the original and no words change.
  claim if succeeds {
    (result == source and every each in translated { keeps_its_words(each, source) })
      or any rewrite.translate(_, _, _, _) returned rewritten {
        shorten.does_the_same(result, rewritten.program)
      }
  }

  // A message that keeps its own words may be smaller as it was, or as it's rewritten.
  changed = translated.filter(each => not keeps_its_words(each, source))
  var best = best_for(source, traced, translated)
  if changed.size < translated.size { best = better(best, best_for(source, traced, changed)) }
  if changed.is_empty() and not best.is_smaller_than(source) { return source }

  match take best {
    :written(game, _) => game
    :refused(no_room) => fail no_room
  }
}

fn Outcome.is_smaller_than(self, other: Program) -> Bool {
  self is :written(game, _) and game.size() < other.size()
}

// Any program is better than a refusal, and of two refusals the later is reported.
fn better(take earlier: Outcome, take later: Outcome) -> Outcome {
  claim identical(result, old earlier) or identical(result, old later)

  if earlier is :written(game, _) and not later.is_smaller_than(game) { earlier } else { later }
}

// Tries these translations whole, and then in place.
fn best_for(source: Program, traced: Flow, chosen: [Translated]) -> Outcome {
  proved require traced.knows_what_is_shared(source.code)
  proved require every each in chosen { each.message.is_traced_in(source.code, traced) }
  proved require catalog.are_only_shown(chosen, source.code, traced)
  claim if result is :written(game, _) {
    game.memory == source.memory and any rewrite.translate(_, _, _, _) returned rewritten {
      shorten.does_the_same(game, rewritten.program)
    }
  }

  old_words = old_text.find(chosen, source.code, traced)
  var strings = Map<List<u8>, Int>()
  for each in chosen { sharing.count_strings(edit strings, each.translation) }
  planned = steps.whole(chosen, source.code, traced)
  whole = best_of(sharing.ways_for(strings), source, planned, old_words, strings)

  // Steps never rescue a refusal, so it's always a whole rewrite that says if the stack has room.
  :written(whole_game, way) = whole else return whole
  if not whole_game.code.any(each => each is :roll(_)) { return whole }
  divided = in_place.divide(chosen, source.code, traced, old_words) else return whole

  // The steps have the same strings as their translations, unless shared scraps have split them.
  var ways: List<Way> = [way]
  if divided.has_shared_scraps { ways.push(way.searched_again(divided.strings)) }
  better(whole, best_of(ways, source, divided.steps, old_words, divided.strings))
}

// Rewrites the program once for each way to share its text.
fn best_of(
  ways: [Way],
  source: Program,
  planned: Steps,
  old_words: OldText,
  strings: Strings,
) -> Outcome {
  proved require planned.code == source.code, planned.are_complete()
  proved require catalog.are_only_shown(planned.translated, source.code, planned.traced)
  proved require old_words.is_for(planned.translated, source.code, planned.traced)
  claim if result is :written(game, _) {
    game.memory == source.memory and any rewrite.translate(_, _, _, _) returned rewritten {
      shorten.does_the_same(game, rewritten.program)
    }
  }

  var best: Outcome? = none
  for way in ways {
    outcome = {
      text = sharing.store(source.text, old_words, strings, way) else fail NoRoom.for_text
      rewritten = rewrite.translate(source, planned, old_words, text)
      Outcome.written(shorten.messages(rewritten.program, rewritten.display_calls), way)
    } catch no_room {
      Outcome.refused(no_room)
    }

    best = if take best is some(so_far) { better(so_far, outcome) } else { outcome }
  }

  best else panic("there's always a way to try")
}

spec fn has_all_changes(chosen: [Translated], translated: [Translated], source: Program) -> Bool {
  (every each in chosen { translated.has(each) })
    and every each in translated { chosen.has(each) or keeps_its_words(each, source) }
}

fn keeps_its_words(translated: Translated, source: Program) -> Bool {
  claim if result {
    meaning.marks_of_pieces(translated.translation.pieces)
      == meaning.marks_of_message(translated.message, source)
  }

  translated.translation.pieces == translated.message.template(source)
}
