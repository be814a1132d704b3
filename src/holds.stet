// Which drawings are waiting for approval, and whether a sweep holds them.
import ./catalog { Catalog }
import ./glyphs { Quarantined }
import ./moves

// How many drawings may be waiting before they're all held.
pub type Limit = Int where it >= 0, "can't be negative"

// One drawing's time in quarantine.
pub data Stay { name: Text, since: Moment }

fn is_waiting(catalog: Catalog, name: Str, held: Quarantined) -> Bool {
  not catalog.wanted.has(name) and moves.is_sweepable(held.drawing)
}

fn waiting(catalog: Catalog) -> List<Stay> {
  var stays = List<Stay>()
  for name, glyph in catalog.glyphs {
    for held in glyph.quarantined {
      if is_waiting(catalog, name, held) { stays.push(Stay { name, since: held.since }) }
    }
  }

  stays
}

// Returns how many drawings a sweep would hold, which is all that are waiting or none of them.
pub fn count_held(catalog: Catalog, hold_over: Limit?) -> Int {
  limit = hold_over else return 0
  count = waiting(catalog).size
  if count > limit { count } else { 0 }
}

pub fn notice(count: Int) -> LogLine { "held: {count} waiting for approval" }
