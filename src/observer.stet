// Keeps a catalog in step with the disk, by watching the store and by rescanning it.
import error
import file_watch
import io
import system
import tasks
import unix
import ./absences { Absences }
import ./arrivals { Arrivals }
import ./catalog { Catalog }
import ./glyphs { DraftCutoff, Flaw, Glyph, Reading, Stay }
import ./places { Place, Record, fonts_folder, glyphs_folder, own_folder, quarantine_folder }
import ./records { Listing }
import ./store { Store }

// A rescan reads this many files at a time, so that rescues and questions don't wait for all of it.
const files_per_step = 500

// How many times `catch_up` reads new changes, in search of an instant when there are none.
const max_passes = 8

const marker_prefix = "marker."
const marker_timeout = 30s
const watched_folders: [Str] = [fonts_folder, glyphs_folder, quarantine_folder, own_folder]

// The store's folder was moved or removed.
pub data StoreGone {}

pub type Observer {
  pub readonly catalog: Catalog,
  pub readonly absences: Absences = Absences.new(),
  // It's true at the start and after lost events, until a whole rescan has finished.
  pub readonly may_have_missed_changes: Bool = true,
  watch: file_watch.TreeWatch,
  marker: u32,
  changed: Set<Place> = Set(),
  arrivals: Arrivals = Arrivals.new(),
  // By path, when each manifest with a hard link had last changed, as of the last retry.
  linked_fonts: Map<Text, system.FileTime> = Map(),
  // Whether an approved drawing may have left quarantine.
  must_check_approvals: Bool = false,
  must_list_fonts: Bool = false,
  must_list_store: Bool = true,
  left_to_rescan: List<Place> = [],
}

// The watch begins before the first listing, so that no change can fall between the two.
pub fn Observer.start(store: Store, drafts_since: DraftCutoff) -> Observer {
  marker = find_marker(store)
  watch = file_watch.watch_tree_filtered(store.path, [], is_unwatched)
  Observer { catalog: Catalog.new(drafts_since), watch, marker }
}

fn is_unwatched(raw_path: [u8], _is_folder: Bool) -> Bool {
  path = system.decode_file_name(raw_path)
  (folder, rest) = path.cut('/')
  below = rest else return not watched_folders.has(folder)
  if folder == fonts_folder { places.is_hidden(below) } else { below.contains("/") }
}

// Waits until something changes, or the task is canceled.
pub fn Observer.wait(edit self) { _ = @note_next_changes() }

// Returns none if the task is canceled or its time runs out first.
fn Observer.note_next_changes(edit self) -> List<unix.Change>? {
  claim if old @may_have_missed_changes { @may_have_missed_changes }
  claim if succeeds {
    last file_watch.TreeWatch.next_skipping returned changes
      and result == changes
      and every reported in changes else [] { Observer.note(change: reported) returned _ }
  }

  next = try @watch.next_skipping(is_unwatched)
  for change in next { @note(change) }
  next
}

fn Observer.note(edit self, change: unix.Change) {
  claim if old @may_have_missed_changes or change.kind is :events_lost { @may_have_missed_changes }
  claim if old @must_list_store or change.kind is :events_lost { @must_list_store }
  claim every place in old @changed { @changed.has(place) }
  claim if succeeds and places.place_of(system.decode_file_name(change.name)) is some(place) {
    @changed.has(place) or @may_have_missed_changes
  }

  path = system.decode_file_name(change.name)
  if change.kind is :watch_ended { fail StoreGone {} }
  if change.kind is :events_lost or watched_folders.has(path) {
    if not @may_have_missed_changes { Log.line("changes may have been missed, so rescanning") }
    (@may_have_missed_changes, @must_list_store) = (true, true)
    @arrivals.forget_own_moves()
  } else if places.place_of(path) is some(place) {
    // One event stands for all that's in a folder.
    if place is :font(_) and change.is_folder { @must_list_fonts = true }
    now = Clock.monotonic()
    @arrivals.note(place, change, now)
    if @absences.note_change(place, change, now) is some(origin) {
      @arrivals.follow(origin, place)
      @changed.add(origin)
    }

    @changed.add(place)
  }
}

// Keeps the daemon's own move of this drawing into glyphs/ from counting as an arrival.
pub fn Observer.discount_arrival(edit self, name: Str, since: Moment) {
  drawing = @catalog.quarantined(name, since) else panic("the drawing came from quarantine")
  @arrivals.note_own_move(name, since, drawing.inode)
}

// Keeps the move that a sweep has just made from counting as part of a save.
pub fn Observer.note_swept(edit self, place: Place) { @absences.note_swept(place) }

// Counts a drawing as having just arrived, even if the event that says so is lost.
pub fn Observer.note_arrival(edit self, name: Str) { @arrivals.add(name, Clock.monotonic()) }

// Reads what has changed. Returns true if the catalog is then the whole store as it was at one
// instant during this call. Files that are read at different times aren't enough, since a glyph
// that's moving from one font to another could be seen in neither.
pub fn Observer.catch_up(edit self, store: Store) -> Bool {
  claim if succeeds and result { not @may_have_missed_changes and @changed.is_empty() }

  // The watch was drained after the last file was read, so a save during the reading isn't missed.
  claim if succeeds and result {
    last Observer.drain_events(drained, _) returned _
      and drained.changed.is_empty()
      and after Observer.read returned _ { Observer.drain_events returned _ }
  }

  // Only a rescan settles lost events.
  claim if old @may_have_missed_changes { @may_have_missed_changes }

  for _ in 0..max_passes {
    @drain_events(store)
    if @changed.is_empty() { return not @may_have_missed_changes }
    @read_changed(store)
  }

  false
}

// Whether a sweep has to wait, going by what was last read. It waits during a suspension, and also
// for the second of a drawing that went before it could be read, since that may use anything.
pub fn Observer.is_in_doubt(self) -> Bool {
  @catalog.is_suspended() or not @absences.are_all_known()
}

pub type Look = clear | in_doubt

// Reads all that has been saved so far, as a sweep does before each of its steps.
pub fn Observer.look_again(edit self, store: Store) -> Look {
  if @catch_up(store) and not @is_in_doubt() { :clear } else { :in_doubt }
}

fn Observer.read_changed(edit self, store: Store) {
  // No change is dropped without reading its file.
  claim if succeeds {
    every reported in old @changed { Observer.read(place: reported) returned _ }
  }

  if replace(edit @must_list_fonts, false) { @changed.extend(@fonts_to_read(store)) }
  for place in replace(edit @changed, Set()) { @read(store, place) }
}

// Events arrive in order, so once our own rename of the marker has been reported, every earlier
// change has been too. A timeout couldn't show that, least of all at a low priority. A rename needs
// no free space, so this works on a full disk.
fn Observer.drain_events(edit self, store: Store) {
  claim if old @may_have_missed_changes { @may_have_missed_changes }
  claim if succeeds {
    last io.Folder.rename_new(_, _, renamed_to) returned _
      and last Observer.note_next_changes returned some(reported)
      and any change in reported {
        change.kind is :events_lost or change.name == renamed_to.bytes
      }
  }

  target = @move_marker(store)
  loop {
    changes = tasks.limit_waits(marker_timeout, () => @note_next_changes())
      else fail error.other("the watch has stopped reporting changes")
    if changes.any(change => change.kind is :events_lost or change.name == target.bytes) { return }
  }
}

// Returns its new path.
fn Observer.move_marker(edit self, store: Store) -> Text {
  claim before io.Folder.rename_new(_, source, _) { source.starts_with(".sweeper/") }
  claim never uses files except [io.Folder.rename_new]

  next = @marker +% 1
  target = marker_path(next)
  store.top.rename_new(marker_path(@marker), target, durable: false)
  @marker = next
  target
}

fn marker_path(number: u32) -> Text { "{own_folder}/{marker_prefix}{number}" }

fn find_marker(store: Store) -> u32 {
  names = store.top.list_names(own_folder)
  numbers = names.filter_map(name => u32.of(try (try name.strip_prefix(marker_prefix)).to_int()))
  if numbers.max() is some(number) { return number }
  store.top.create_new(marker_path(0), replacing: none).close()
  0
}

// Begins a sweep's fresh check, which trusts nothing that was read before.
pub fn Observer.start_afresh(edit self, drafts_since: DraftCutoff) {
  @catalog.mark_afresh(drafts_since)
  @arrivals.forget_until(drafts_since.time)
  @must_list_store = true
}

pub fn Observer.is_rescanning(self) -> Bool { @must_list_store or not @left_to_rescan.is_empty() }

pub fn Observer.continue_rescan(edit self, store: Store) {
  // Lost events are settled only when the store has been listed again, and nothing is left to read.
  claim if old @may_have_missed_changes and not @may_have_missed_changes { not @is_rescanning() }
  claim if old @must_list_store and not @must_list_store { Observer.everything_to_read returned _ }

  if @must_list_store {
    @left_to_rescan = @everything_to_read(store)
    @must_list_store = false
  }

  for _ in 0..files_per_step { @read(store, @left_to_rescan.pop() else break) }
  if @left_to_rescan.is_empty() { @may_have_missed_changes = false }
}

// These include the files that we know of, in order to find those that are gone.
fn Observer.fonts_to_read(self, store: Store) -> List<Place> {
  store.list_fonts() + @catalog.fonts.map((path, _) => Place.font(path))
}

fn Observer.everything_to_read(self, store: Store) -> List<Place> {
  var all = Set.of(@fonts_to_read(store))
  all.extend(store.list_drawings(glyphs_folder))
  all.extend(store.list_drawings(quarantine_folder))
  all.extend(Record.all.map(record => Place.record(record)))
  for name, glyph in @catalog.glyphs {
    if glyph.live is not none { all.add(:live(name)) }
    for stay in glyph.quarantined { all.add(:quarantined(name, stay.since)) }
  }

  all.keys()
}

// Has `catch_up` read again the files whose flaws may pass with no event. Linux reports a close
// just before the file stops counting as open, for one. A glyph whose live drawing has a hard link
// waits for the next sweep, but a draft in quarantine that has one is retried like any other.
pub fn Observer.retry_flawed(edit self, store: Store) {
  earlier = replace(edit @linked_fonts, Map())
  for path in @catalog.flawed_fonts {
    flaw = @catalog.fonts.get(path)?.flaw

    // A snapshot links every manifest, and reading them all each time would leave no rest.
    if flaw is some(:hard_linked) and store.last_change(path) is some(time) {
      @linked_fonts[path] = time
      if earlier.get(path) == time { continue }
    }

    if may_pass(flaw) { @changed.add(:font(path)) }
  }

  for name in @catalog.marks.unready {
    for (place, flaw) in @catalog.flaws(name) {
      if may_pass(flaw) { @changed.add(place) }
    }
  }

  for record in Record.all {
    if may_pass(@catalog.listing(record).flaw) { @changed.add(:record(record)) }
  }
}

// Stops waiting for the files that have been gone for too long to be in a save.
pub fn Observer.expire_absences(edit self, now: MonotonicTime) {
  @changed.extend(@absences.expire(now))
}

// Whether an approval may have been spent since this was last called.
pub fn Observer.take_approval_check(edit self) -> Bool {
  replace(edit @must_check_approvals, false)
}

fn may_pass(flaw: Flaw?) -> Bool {
  flaw is some(:open_for_writing | :hard_linked | :unreadable(_))
}

fn Observer.read(edit self, store: Store, place: Place) {
  // The catalog then has what was read, or a flaw if the file has only just gone.
  claim if place is :record(record) {
    last Store.read_record(_, asked) returned found
      and asked == record
      and if found is some(listing) { identical(@catalog.listing(record), listing) }
  } else {
    last Store.read(_, asked) returned found
      and asked == place
      and @has_recorded(place, @arrivals.stamp(place, @absences.fill(place, found)))
  }

  match place {
    :font(path) => {
      reading = @look_at(store, place)
      @catalog.set_font(path, reading)
    }
    :live(name) => {
      reading = @look_at(store, place)
      @catalog.set_glyph(name, Glyph { ..@glyph(name), live: reading })
    }
    :quarantined(name, since) => {
      reading = @look_at(store, place)
      if reading is none and @catalog.is_approved(name, since) { @must_check_approvals = true }
      var glyph = @glyph(name)
      glyph.set_quarantined(since, reading)
      @catalog.set_glyph(name, glyph)
    }
    :record(record) => {
      if record is :approved { @must_check_approvals = true }
      absent = Listing { flaw: @absences.flaw_at(place) }
      @catalog.set_listing(record, store.read_record(record) else absent)
    }
  }
}

fn Observer.look_at(edit self, store: Store, place: Place) -> Reading? {
  on_disk = store.read(place)
  now = Clock.monotonic()
  if on_disk is not none {
    @absences.note_found(place)
  } else if place.is_drawing() {
    @absences.note_missing(place, @catalog.drawing_at(place), @may_have_missed_changes, now)
  }

  @arrivals.confirm_own_move(place, on_disk, now)
  @arrivals.stamp(place, @absences.fill(place, on_disk))
}

spec fn Observer.has_recorded(self, place: Place, reading: Reading?) -> Bool {
  match place {
    :font(path) => @catalog.fonts.get(path) == reading
    :live(name) => @catalog.glyphs.get(name)?.live == reading
    :quarantined(name, since) => if reading is some(drawing) {
      @catalog.glyphs.get(name) is some(glyph) and glyph.quarantined.has(Stay { since, drawing })
    }
    :record(_) => false
  }
}

fn Observer.glyph(self, name: Str) -> Glyph { copy @catalog.glyphs.get(name) else Glyph {} }
