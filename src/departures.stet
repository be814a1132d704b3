// What the drawings that have just gone referred to.
//
// An editor may be saving such a drawing, so what it used mustn't be deleted yet. A departure
// begins when its file is found missing, since a rescan can find that before the watch reports it.
import unix
import ./gaps { max_gap }
import ./glyphs { Reading }
import ./places { Place }

// `targets` is none if the drawing's last version was never read whole.
data Departure { until: MonotonicTime, targets: List<Text>? }

// What has happened at a place since it was last read.
type News = changed | swept

pub type Departures { away: Map<Place, Departure> = Map(), news: Map<Place, News> = Map() }

pub fn Departures.new() -> Departures { Departures {} }

pub fn Departures.note(edit self, place: Place, change: unix.Change) {
  if place.is_drawing() and change.kind is not :moved_away | :removed { @news[place] = :changed }
}

// Nobody is saving a drawing that a sweep has just moved.
pub fn Departures.note_swept(edit self, place: Place) { @news[place] = :swept }

pub fn Departures.note_found(edit self, place: Place) {
  _ = @news.swap_remove(place)
  _ = @away.swap_remove(place)
}

// `earlier` is what was last read there.
pub fn Departures.note_missing(edit self, place: Place, earlier: Reading?, now: MonotonicTime) {
  until = now + max_gap
  match @news.swap_remove(place) {
    some(:swept) => {}
    some(:changed) => @away[place] = Departure { until, targets: none }
    none if @away.has(place) or earlier?.flaw is some(:just_gone) => {}
    none => @away[place] = Departure { until, targets: known_targets(earlier) }
  }
}

fn known_targets(reading: Reading?) -> List<Text>? {
  drawing = try reading
  if drawing.flaw is none | some(:hard_linked) { drawing.targets() } else { none }
}

pub fn Departures.forget_expired(edit self, now: MonotonicTime) {
  @away.retain((_, departure) => now < departure.until)
}

pub fn Departures.are_all_known(self) -> Bool {
  @away.all((_, departure) => departure.targets is not none)
}

pub fn Departures.targets(self) -> List<Text> {
  @away.values().flat_map(departure => copy departure.targets else [])
}

pub fn Departures.targets_of(self, place: Place) -> List<Text> {
  copy @away.get(place)?.targets else []
}

pub fn Departures.may_use(self, name: Text) -> Bool {
  @away.any((_, departure) => departure.targets?.has(name) else true)
}
