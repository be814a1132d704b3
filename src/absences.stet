// What a missing file holds up, and from when.
//
// Many editors move a file aside, or remove it, before they write its next version. So a file that
// goes has a second to return. That second is timed twice, for two purposes:
//
// - Its place is *reserved*, from when the watch reports that it went. This is for a manifest, a
//   folder of them, a record or a live drawing. The catalog has a flaw there, which suspends a
//   sweep that depends on the file, and keeps a rescue or a restore from taking its name.
// - What it used is *protected* from deletion, from when a read finds it missing, since a rescan
//   can find that before the watch reports it. This is for any drawing, even an unused one or one
//   in quarantine. If what it used isn't known, a sweep waits.
import unix
import ./glyphs { Flaw, Reading }
import ./places { Place }

// The longest that a save is expected to leave a file away.
pub const max_time_away = 1s

data Reservation { until: MonotonicTime, move_id: Int }

// `targets` is none if the drawing's last version was never read whole.
data Protection { until: MonotonicTime, targets: List<Text>? }

// Why the catalog's reading of a drawing may not be what an editor took away.
type News =
  | changed       // It has been saved since that reading.
  | swept         // A sweep has moved it, so nobody is saving it.
  | already_gone  // That reading found it missing, and its second began then.

pub type Absences {
  reservations: Map<Place, Reservation> = Map(),
  protections: Map<Place, Protection> = Map(),
  // Each lasts until its place is next read.
  news: Map<Place, News> = Map(),
}

pub fn Absences.new() -> Absences { Absences {} }

// When each second begins and ends

// If this change took a live drawing into quarantine, it ends that reservation and returns its
// place, which has to be read again.
pub fn Absences.note_change(
  edit self,
  place: Place,
  change: unix.Change,
  now: MonotonicTime,
) -> Place? {
  if change.kind is not :moved_away | :removed {
    if place.is_drawing() { @news[place] = :changed }
  } else if can_be_reserved(place, change.is_folder) {
    @reservations[place] = Reservation { until: now + max_time_away, move_id: change.move_id }
  }

  // A drawing that went into quarantine isn't being saved, so it can be rescued at once.
  :quarantined(name, _) = place else return none
  live = Place.live(name)
  if change.kind is not :moved_here or @reservations.get(live)?.move_id != change.move_id {
    return none
  }

  _ = @reservations.swap_remove(live)
  live
}

fn can_be_reserved(place: Place, is_folder: Bool) -> Bool {
  match place {
    :font(path) => is_folder or places.is_manifest(path)
    :live(_) | :record(_) => true
    :quarantined(_, _) => false
  }
}

pub fn Absences.note_swept(edit self, place: Place) { @news[place] = :swept }

pub fn Absences.note_found(edit self, place: Place) {
  _ = @news.swap_remove(place)
  _ = @protections.swap_remove(place)
}

// A read has found no drawing at `place`. `earlier` is what the catalog has there.
pub fn Absences.note_missing(
  edit self,
  place: Place,
  earlier: read Reading?,
  may_have_missed_changes: Bool,
  now: MonotonicTime,
) {
  until = now + max_time_away
  match @news.swap_remove(place) {
    some(:swept) => {}
    some(:changed) => @protections[place] = Protection { until, targets: none }
    _ if @protections.has(place) => {}
    _ if may_have_missed_changes => @protections[place] = Protection { until, targets: none }
    some(:already_gone) => {}
    none => @protections[place] = Protection { until, targets: known_targets(earlier) }
  }

  // A reserved place is read again when its reservation ends, and that mustn't begin a new second.
  if @reservations.has(place) { @news[place] = :already_gone }
}

fn known_targets(reading: read Reading?) -> List<Text>? {
  drawing = try reading
  if drawing.flaw is none | some(:hard_linked) { drawing.targets() } else { none }
}

// Ends each second that's over. Returns the places that were reserved, which have to be read again.
pub fn Absences.expire(edit self, now: MonotonicTime) -> List<Place> {
  @protections.retain((_, protection) => now < protection.until)
  freed = @reservations.filter_map((place, reservation) => {
    if now >= reservation.until { copy place } else { none }
  })

  for place in freed { _ = @reservations.swap_remove(place) }
  freed
}

// What a reservation holds up

// Returns the flaw to record at a place that has no file.
pub fn Absences.flaw_at(self, place: Place) -> Flaw? {
  if @reservations.has(place) { :just_gone } else { none }
}

// Returns what to record for a manifest or a drawing, given what was `found` at its place.
pub fn Absences.fill(self, place: Place, take found: Reading?) -> Reading? {
  claim if old found is none and @reservations.has(place) {
    result is some(reading) and reading.flaw is not none
  } else {
    result == old found
  }

  if found is not none { return found }
  Reading { flaw: try @flaw_at(place), modified: Moment.epoch() }
}

// What a protection holds up

// Whether it's known what each missing drawing used.
pub fn Absences.are_all_known(self) -> Bool {
  @protections.all((_, protection) => protection.targets is not none)
}

// Returns the glyphs that the missing drawings are known to have used.
pub fn Absences.targets(self) -> List<Text> {
  @protections.values().flat_map(protection => copy protection.targets else [])
}

pub fn Absences.targets_of(self, place: Place) -> List<Text> {
  copy @protections.get(place)?.targets else []
}

pub fn Absences.may_use(self, name: Text) -> Bool {
  @protections.any((_, protection) => protection.targets?.has(name) else true)
}
