// The files that have just gone.
//
// Many editors move a file aside, or remove it, before they write its next version. So for a moment
// a manifest, drawing or record that's gone counts as flawed, and not as missing. That holds up a
// sweep that depends on it, and keeps a rescue from taking its name.
import unix
import ./glyphs { Reading }
import ./places { Place }

// The longest that a save is expected to leave a file away.
pub const max_gap = 1s

data Gap { until: MonotonicTime, move_id: Int }

pub type Gaps { open: Map<Place, Gap> = Map() }

pub fn Gaps.new() -> Gaps { Gaps {} }

// If this change took a live drawing into quarantine, it closes that gap and returns its place,
// which has to be read again.
pub fn Gaps.note(edit self, place: Place, change: unix.Change, now: MonotonicTime) -> Place? {
  if change.kind is :moved_away | :removed and may_be_in_a_save(place, change.is_folder) {
    @open[place] = Gap { until: now + max_gap, move_id: change.move_id }
  }

  // A drawing that went into quarantine isn't being saved, so it can be rescued at once.
  :quarantined(name, _) = place else return none
  live = Place.live(name)
  if change.kind is not :moved_here or @open.get(live)?.move_id != change.move_id { return none }
  _ = @open.swap_remove(live)
  live
}

fn may_be_in_a_save(place: Place, is_folder: Bool) -> Bool {
  match place {
    :font(path) => is_folder or places.is_manifest(path)
    :live(_) | :record(_) => true
    :quarantined(_, _) => false
  }
}

// Returns the places whose time is up, which have to be read again.
pub fn Gaps.close_expired(edit self, now: MonotonicTime) -> List<Place> {
  expired = @open.filter_map((place, gap) => if now >= gap.until { copy place } else { none })
  for place in expired { _ = @open.swap_remove(place) }
  expired
}

pub fn Gaps.has(self, place: Place) -> Bool { @open.has(place) }

// Returns what to record for a place, given what was `found` there.
pub fn Gaps.fill(self, place: Place, take found: Reading?) -> Reading? {
  claim if old found is none and @open.has(place) {
    result is some(reading) and reading.flaw is not none
  } else {
    result == old found
  }

  if found is not none or not @open.has(place) { return found }
  Reading { flaw: :just_gone, modified: Moment.epoch() }
}
