// Which drawings are waiting for approval, and whether a sweep holds them.
import codec
import sha256
import ./catalog { Catalog }
import ./glyphs { Quarantined }
import ./moves
import ./places { Place }

const id_bytes = 12

// How many drawings may be waiting before they're all held.
pub type Limit = Int where it >= 0, "can't be negative"

// One drawing's time in quarantine.
pub data Stay { name: Text, since: Moment, bytes: Int }

pub fn Stay.path(self) -> Text { Place.quarantined(@name, @since).path() }

fn is_waiting(catalog: Catalog, name: Str, held: Quarantined) -> Bool {
  not catalog.wanted.has(name)
    and moves.is_sweepable(held.drawing)
    and not catalog.is_approved(name, held.since)
}

pub spec fn count_waiting(catalog: Catalog) -> Int {
  catalog.glyphs.entry_list().sum(entry => entry.value.quarantined.count(held => {
    not catalog.wanted.has(entry.key)
      and not catalog.is_approved(entry.key, held.since)
      and moves.is_sweepable(held.drawing)
  }))
}

fn waiting(catalog: Catalog) -> List<Stay> {
  claim result.size == count_waiting(catalog)

  var stays = List<Stay>()
  for name, glyph in catalog.glyphs {
    for held in glyph.quarantined {
      if is_waiting(catalog, name, held) {
        stays.push(Stay { name, since: held.since, bytes: held.drawing.bytes })
      }
    }
  }

  stays
}

// Returns the waiting drawings by name, and then oldest first.
pub fn to_review(catalog: Catalog) -> List<Stay> {
  waiting(catalog).sorted_by(stay => (stay.name[..], stay.since))
}

pub fn list_id(stays: [Stay]) -> Text {
  codec.hex(sha256.sha256(stays.map(stay => stay.path()).join("\n"))[..id_bytes])
}

// Returns how many drawings a sweep would hold, which is all that are waiting or none of them.
pub fn count_held(catalog: Catalog, hold_over: Limit?) -> Int {
  claim if hold_over is some(most) and count_waiting(catalog) > most {
    result == count_waiting(catalog)
  } else {
    result == 0
  }

  limit = hold_over else return 0
  count = waiting(catalog).size
  if count > limit { count } else { 0 }
}

pub fn notice(count: Int) -> LogLine { "held: {count} waiting for approval" }
