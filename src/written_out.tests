// Adds general entries to what `list` prints for tangled random programs. Each catalog has to give
// the translations that it does once its general entries are written out at their addresses.
import random { Rng }
import ./catalog { Translated }
import ./po { Entry }
import ./quoted
import ./samples { Game, pick }
import ./tangled { random_program }
import ./template

// It may be empty or fuzzy. Otherwise its blanks are shuffled, and its words are likely its own.
fn filled_in(edit rng: Rng, entry: Entry) -> Entry {
  var parts = template.parse(quoted.to_latin1(entry.source))
    .filter_map(piece => if piece is :blank(number) { "\{{number}}" } else { none })
  if rng.below(6) != 0 { parts.push("año {rng.below(1000)}") }
  rng.shuffle(edit parts)
  wording: Text = if parts.is_empty() { `{}` } else { parts.join("") }
  Entry {
    ..entry,
    translation: pick(edit rng, ["", wording, wording]),
    is_fuzzy: rng.below(4) == 0,
  }
}

fn counts(entry: Entry) -> Bool { not entry.is_fuzzy and entry.translation != "" }

fn written_out(entry: Entry, general: [Entry]) -> Entry {
  if counts(entry) or entry.source == "" { return entry }
  shared =
    general.first_where(each => counts(each) and each.source == entry.source) else return entry
  Entry { ..shared, context: entry.context }
}

fn by_address(accepted: [Translated]) -> List<Translated> {
  accepted.sorted_by(each => each.message.index)
}

// Whether a general entry translated several places, lost one to an entry with an address, or had
// the template of one that's left alone.
data Seen { repeated: Bool, overruled: Bool, passed_over: Bool }

fn compare(seed: u64) -> Seen {
  var rng = random.new(seed)
  game = Game.of(random_program(edit rng, has_fragments: true))

  var own = List<Entry>(), general = List<Entry>()
  for listed in po.parse(game.listed())[1..] {
    own.push(filled_in(edit rng, listed))
    if not general.any(each => counts(each) and each.source == listed.source) {
      general.push(filled_in(edit rng, Entry { ..listed, context: none }))
    }
  }

  var mixed = own + general
  rng.shuffle(edit mixed)
  by_hand = own.map(entry => written_out(entry, general))
  expect by_address(game.accept(mixed)) == game.accept(by_hand)

  msgids = general.filter(each => counts(each) and each.source != "").map(each => copy each.source)
  Seen {
    repeated: msgids.any(msgid => own.count(each => each.source == msgid and not counts(each)) > 1),
    overruled: own.any(each => counts(each) and msgids.has(each.source)),
    passed_over: game.found.any(each => each.obstacle is not none and msgids.has(game.msgid(each))),
  }
}

test "general entries translate as if they were written out" (seed: u64) { _ = compare(seed) }

test "2,000 catalogs agree, and many repeat, overrule or pass over a general entry" {
  set_time_limit(120s)
  seen = List.filled_by(2000, seed => compare(u64(seed)))
  expect seen.count(each => each.repeated) >= 100
  expect seen.count(each => each.overruled) >= 600
  expect seen.count(each => each.passed_over) >= 40
}
