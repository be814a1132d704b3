// Which drawings are waiting for approval, and whether a sweep holds them.
import codec
import sha256
import ./catalog { Catalog }
import ./glyphs { Stay }
import ./moves
import ./places { Place }

const id_bytes = 12

// How many drawings may be waiting before they're all held.
pub type Limit = Int where it >= 0, "can't be negative"

// A drawing that's waiting for approval, as `review` lists it.
pub data Waiting { name: Text, since: Moment, bytes: Int }

pub fn Waiting.path(self) -> Text { Place.quarantined(@name, @since).path() }

fn is_waiting(catalog: Catalog, name: Str, stay: Stay) -> Bool {
  not catalog.marks.wanted.has(name)
    and moves.is_sweepable(stay.drawing)
    and not catalog.is_approved(name, stay.since)
}

pub spec fn count_waiting(catalog: Catalog) -> Int {
  catalog.glyphs.entry_list().sum(entry => entry.value.quarantined.count(stay => {
    not catalog.marks.wanted.has(entry.key)
      and not catalog.is_approved(entry.key, stay.since)
      and moves.is_sweepable(stay.drawing)
  }))
}

fn waiting(catalog: Catalog) -> List<Waiting> {
  claim result.size == count_waiting(catalog)

  var list = List<Waiting>()
  for name, glyph in catalog.glyphs {
    for stay in glyph.quarantined {
      if is_waiting(catalog, name, stay) {
        list.push(Waiting { name, since: stay.since, bytes: stay.drawing.bytes })
      }
    }
  }

  list
}

// Returns the waiting drawings by name, and then oldest first.
pub fn to_review(catalog: Catalog) -> List<Waiting> {
  waiting(catalog).sorted_by(drawing => (drawing.name[..], drawing.since))
}

pub fn list_id(list: [Waiting]) -> Text {
  codec.hex(sha256.sha256(list.map(drawing => drawing.path()).join("\n"))[..id_bytes])
}

// Returns how many drawings a sweep would hold, which is all that are waiting or none of them.
pub fn count_held(catalog: Catalog, hold_over: Limit?) -> Int {
  claim if hold_over is some(most) and count_waiting(catalog) > most {
    result == count_waiting(catalog)
  } else {
    result == 0
  }

  limit = hold_over else return 0
  count = waiting(catalog).size
  if count > limit { count } else { 0 }
}

pub fn notice(count: Int) -> LogLine { "held: {count} waiting for approval" }
