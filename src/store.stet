// The designers' files. Everything goes through one open folder, so no link is followed.
import file_details
import io
import system { FileTime }
import ./formats { Format }
import ./glyphs { Flaw, Reading }
import ./moves { Move }
import ./places { Place, Record, fonts_folder, glyphs_folder, own_folder, quarantine_folder }
import ./records { Listing }

// Far more than any real drawing or manifest. It keeps a stray file from using up the memory.
const max_file_bytes = 64 << 20

// The coarsest that a file system's times are.
const max_tick = 2s

pub type Store { pub readonly path: Path, pub readonly top: io.Folder }

// Fails unless the folder looks like a store.
pub fn Store.open(path: Path) -> Store {
  top = io.Folder.open_to_edit(path)
  _ = top.subfolder(fonts_folder)
  _ = top.subfolder(glyphs_folder)
  Store { path, top }
}

// Whether the path still leads to the folder that was opened.
pub fn Store.is_in_place(self) -> Bool {
  io.stat(@path) is some(found) and @top.stat() is some(opened) and found.is_same_file(opened)
}

pub fn Store.make_own_folders(self) {
  @top.make_folders(quarantine_folder)
  @top.make_folders(own_folder)
}

// A subfolder that we may not read is listed too, and `read` finds the flaw in it. Any other
// failure might have passed by then, and left the folder's manifests unseen.
pub fn Store.list_fonts(self) -> List<Place> {
  entries = @top.walk(
    fonts_folder,
    below => not places.is_hidden(below),
    (below, error) => {
      if below.is_empty() or error.reason is not :denied { fail error }
    },
  )

  entries.filter_map(entry => places.place_of("{fonts_folder}/{entry.name}"))
}

pub fn Store.list_drawings(self, folder: Str) -> List<Place> {
  @top.list_names(folder).filter_map(name => places.place_of("{folder}/{name}"))
}

// Returns none only if there's surely no manifest or drawing there. Any doubt is a flaw.
pub fn Store.read(self, place: Place) -> Reading? {
  // A failure is never taken for a missing file, or for one that refers to nothing.
  claim every io.Folder.list failed error { is_absent(error) or is_flawed(result) }
  claim every io.Folder.is_open_for_writing failed error { is_absent(error) or is_flawed(result) }
  claim every io.Folder.read failed error { is_absent(error) or is_flawed(result) }
  claim every file_details.metadata_in failed error { is_absent(error) or is_flawed(result) }
  claim if formats.parse failed _ or io.Folder.is_open_for_writing returned some(true) {
    is_flawed(result)
  }

  // A file is trusted only if it has one name, since the watch misses a save under another.
  claim if result is some(reading) and reading.flaw is none {
    any file_details.metadata_in(_, asked) returned some(metadata) {
      asked == place.path() and metadata.links <= 1
    }
  }

  claim every formats.parse returned references {
    result is some(reading) and reading.references == references
  }

  path = place.path()
  stat = try (file_details.metadata_in(@top, path) catch e {
    return unreadable(e, Reading { modified: Moment.epoch() })
  })

  blank = Reading { modified: stat.modified.moment(), inode: stat.inode, bytes: stat.size }
  is_font = place is :font(_)
  if is_font and stat.kind is :folder {
    _ = @top.list(path) catch e { return unreadable(e, blank) }
    return none
  }

  if is_font and stat.kind is not :link and not places.is_manifest(path) { return none }
  if stat.kind is not :file { return Reading { ..blank, flaw: :not_a_file } }
  @read_file(path, if is_font { :manifest } else { :drawing }, blank, stat.links > 1) catch e {
    unreadable(e, blank)
  }
}

spec fn is_absent(error: io.Error) -> Bool { error.reason is :missing | :not_folder }
spec fn is_flawed(reading: Reading?) -> Bool { reading is some(found) and found.flaw is not none }

fn Store.read_file(self, path: Str, format: Format, blank: Reading, is_linked: Bool) -> Reading {
  // A file that's being overwritten in place can have its new beginning and its old `end`.
  if @top.is_open_for_writing(path) is some(true) {
    return Reading { ..blank, flaw: :open_for_writing }
  }

  contents = @top.read(path, max_file_bytes)
  references = formats.parse(format, contents) catch e {
    return Reading { ..blank, flaw: :syntax(e) }
  }

  // A linked file's references are kept, so that those glyphs are still rescued.
  Reading { ..blank, references, flaw: if is_linked { :hard_linked } else { none } }
}

fn unreadable(error: io.Error, blank: Reading) -> Reading? {
  if error.reason is :missing | :not_folder { return none }
  Reading { ..blank, flaw: Flaw.unreadable(error.reason) }
}

// Returns none only if the record surely isn't there.
pub fn Store.read_record(self, record: Record) -> Listing? {
  claim every io.Folder.read failed error {
    error.reason is :missing or (result is some(listing) and listing.flaw is not none)
  }

  contents = @top.read(Place.record(record).path()) catch e {
    if e.reason is :missing { return none }
    return Listing { flaw: Flaw.unreadable(e.reason) }
  }

  records.decode(contents)
}

pub fn Store.save_record(self, record: Record, entries: Set<Text>) {
  claim before io.Folder.save(_, path, saved) {
    path == ".sweeper/{record.name}" and saved == records.encode(entries).bytes
  }

  claim never uses files except [io.Folder.save]
  claim if succeeds {
    any io.Folder.save(_, _, _, _, durable) returned _ { durable }
  }

  @top.save(Place.record(record).path(), records.encode(entries))
}

pub fn Store.sync_record(self, record: Record) {
  claim if succeeds {
    is_synced(Place.record(record).path()) and is_synced(own_folder)
  }

  @top.sync(Place.record(record).path())
  @top.sync(own_folder)
}

// Returns when a file or its count of names last changed, which no program can set back. It's none
// if that's unknown, or so recent that another change could get the same time.
pub fn Store.last_change(self, path: Str) -> FileTime? {
  changed = (try (file_details.metadata_in(@top, path) catch _ { none })).changed
  if Clock.now() - changed.moment() > max_tick { changed } else { none }
}

pub fn live_path(move: Move) -> Text {
  claim result == "glyphs/{move.name}.glyph"

  Place.live(move.name).path()
}

pub fn quarantined_path(move: Move) -> Text {
  claim result == "quarantine/{move.name}.glyph.{move.since.ms()}"

  Place.quarantined(move.name, move.since).path()
}

pub fn hiding_path(move: Move) -> Text {
  claim result == "quarantine/.{move.name}.glyph.{move.since.ms()}.deleting"

  places.hiding_path(move.name, move.since)
}

// None of these renames replaces a file. The kernel tests the name and moves in one step, so
// that holds even for a save that comes at the same instant. They're durable after `sync`.
pub fn Store.quarantine(self, move: Move) {
  claim before io.Folder.rename_new(_, source, target) {
    source == live_path(move) and target == quarantined_path(move)
  }

  claim never uses files except [io.Folder.rename_new]

  @top.rename_new(live_path(move), quarantined_path(move), durable: false)
}

pub fn Store.rescue(self, move: Move) {
  claim before io.Folder.rename_new(_, source, target) {
    source == quarantined_path(move) and target == live_path(move)
  }

  claim if succeeds { io.Folder.rename_new returned _ }
  claim never uses files except [io.Folder.rename_new]

  @top.rename_new(quarantined_path(move), live_path(move), durable: false)
}

// Undoes a restore that couldn't be made durable.
pub fn Store.put_back(self, move: Move) {
  claim before io.Folder.rename_new(_, source, target) {
    source == live_path(move) and target == quarantined_path(move)
  }

  claim never uses files except [io.Folder.rename_new]

  @top.rename_new(live_path(move), quarantined_path(move), durable: false)
}

// The first step of a deletion, which `unhide` can undo, even in a later run or on a full disk.
pub fn Store.hide(self, move: Move) {
  claim before io.Folder.rename_new(_, source, target) {
    source == quarantined_path(move) and target == hiding_path(move)
  }

  claim never uses files except [io.Folder.rename_new]

  @top.rename_new(quarantined_path(move), hiding_path(move), durable: false)
}

// Whether a hidden drawing is closed, and still has the date that it was read with. Linux reports
// no opening, and a later write goes to the hidden name. The date comes second, since a writer may
// finish in between.
pub fn Store.is_hidden_untouched(self, move: Move, modified: Moment) -> Bool {
  @top.is_open_for_writing(hiding_path(move)) is not some(true)
    and @top.stat(hiding_path(move))?.modified.moment() == modified
}

pub fn Store.delete(self, move: Move) {
  claim before io.Folder.remove(_, path, _) { path == hiding_path(move) }
  claim never uses files except [io.Folder.remove]

  @top.remove(hiding_path(move), durable: false)
}

// Puts a drawing back in quarantine, if it's hidden.
pub fn Store.unhide(self, move: Move) {
  claim before io.Folder.rename_new(_, source, target) {
    source == hiding_path(move) and target.starts_with("quarantine/{move.name}.glyph.")
  }

  claim if succeeds {
    (any io.Folder.exists(_, path) returned false { path == hiding_path(move) })
      or io.Folder.rename_new returned _
  }

  claim never uses files except [io.Folder.exists, io.Folder.rename_new]

  if not @top.exists(hiding_path(move)) { return }

  // A power failure can leave it with both names. The spare one then counts as an older drawing.
  var since = move.since
  while @top.exists(quarantined_path(Move { ..move, since })) { since -= 1ms }
  @top.rename_new(hiding_path(move), quarantined_path(Move { ..move, since }), durable: false)
}

// Undoes the deletions that were left unconfirmed. It needs no record of them.
pub fn Store.unhide_all(self) {
  for file_name in @top.list_names(quarantine_folder) {
    some(:quarantined(name, since)) = places.place_before_hiding(file_name) else continue
    @unhide(Move { action: :delete, name, since })
    Log.line("put {name} back in quarantine, since its deletion was interrupted")
  }
}

// The folder that gained names goes first, so that a power failure can't leave a file with none.
pub fn Store.sync(self, action: moves.Action) {
  claim before io.Folder.sync(_, folder) {
    if action is :rescue | :restore and folder != glyphs_folder { is_synced(glyphs_folder) }
  }

  claim before io.Folder.sync(_, folder) {
    if action is :quarantine and folder != quarantine_folder { is_synced(quarantine_folder) }
  }

  claim if succeeds {
    is_synced(quarantine_folder) and (action is :delete or is_synced(glyphs_folder))
  }

  if action is :rescue | :restore { @top.sync(glyphs_folder) }
  @top.sync(quarantine_folder)
  if action is :quarantine { @top.sync(glyphs_folder) }
}

spec fn is_synced(folder: Str) -> Bool { io.Folder.sync(_, folder) returned _ }
