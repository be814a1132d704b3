// The account of every move, and of every change that staff make.
//
// A batch is written to .sweeper/pending before it's begun, and what came of it goes in
// .sweeper/history. No drawing's safety depends on either file, since each move is one rename. So
// the sweeper works on when the disk is too full for them, which is when it's needed most, and
// gives its account in the log.
import bytes { Bytes }
import io
import ./moves { Action, Move }
import ./places { Place, Record }
import ./records
import ./store { Store, live_path, quarantined_path }

const pending_path = ".sweeper/pending"
const pending_change_path = ".sweeper/pending-change"
const history_path = ".sweeper/history"

// Moves are made in batches, which share their syncs.
pub const max_batch_size = 200

// A move into quarantine gets its real time as it's made. The one here is no later than that.
data Pending { moves: List<Move> }

Pending is Bytes { is_saved = true }

pub type Batch { pub readonly is_saved: Bool }

pub fn begin(store: Store, planned: [Move]) -> Batch {
  claim before io.Folder.save(_, path, saved) {
    path == ".sweeper/pending" and saved == bytes.encode(Pending { moves: planned })
  }

  claim never uses files except [io.Folder.save]
  claim if succeeds {
    if result.is_saved {
      any io.Folder.save(_, _, _, _, durable) returned _ { durable }
    } else {
      any io.Folder.save failed error { error.reason is :full }
    }
  }

  pending = Pending { moves: planned }
  store.top.save(pending_path, bytes.encode(pending)) catch io.Error { reason: :full, .. } {
    Log.line("the disk is full, so the record of each pending move follows")
    return Batch { is_saved: false }
  }

  Batch { is_saved: true }
}

// Comes before each move, so that a crash can't leave one with no record.
pub fn Batch.announce(self, move: Move) {
  claim @is_saved or Log.line called

  if not @is_saved { Log.line("about to {move.action} {files_of(move)}") }
}

fn files_of(move: Move) -> Text {
  match move.action {
    :quarantine => "{live_path(move)} as {quarantined_path(move)}"
    :rescue | :restore => "{quarantined_path(move)} as {live_path(move)}"
    :delete => quarantined_path(move)
  }
}

// Makes a batch's moves durable, and records them.
pub fn finish(store: Store, action: Action, made: [Move]) {
  store.sync(action)
  close(store, made.map(move => entry_for(move)))
}

fn entry_for(move: Move) -> Text {
  match move.action {
    :quarantine => "quarantined {files_of(move)}"
    :rescue => "rescued {files_of(move)}"
    :delete => "deleted {files_of(move)}"
    :restore => "restored {files_of(move)}"
  }
}

pub type Outcome = made | not_made | may_stand

// Records how a restore ended. It can't fail, since one that's durable mustn't then be refused.
pub fn finish_restore(store: Store, move: Move, outcome: Outcome) {
  entries: List<Text> = match outcome {
    :made => [entry_for(move)]
    :not_made => []
    :may_stand => ["a failed restore may stand: {files_of(move)}"]
  }

  close(store, entries) catch e { Log.line("can't tidy up after a restore: {e}") }
}

// Finds each file of a batch that was interrupted, and records where it is. Nothing has to be moved
// here, since the catalog is built from where the files really are.
pub fn recover(store: Store) {
  // What the history says of a move can't be undone by a power failure.
  claim before whereabouts(_, _, _) { Store.sync returned _ }

  saved = store.top.read(pending_path) catch io.Error { reason: :missing, .. } { return }
  pending = bytes.try_decode<Pending>(saved) else {
    Log.line("{pending_path} is damaged, so the history may lack the last run's final moves")
    return close(store, ["recovered from an interruption, but {pending_path} was damaged"])
  }

  if pending.moves.first() is some(move) { store.sync(move.action) }
  quarantine = store.list_drawings(places.quarantine_folder)
  close(store, pending.moves.map(move => {
    // Staff chose one of the name's drawings, so the history has to say which.
    subject = if move.action is :restore { quarantined_path(move) } else { copy move.name }
    "recovered the interrupted {move.action} of {subject}: {whereabouts(store, move, quarantine)}"
  }))

  Log.line("accounted for {pending.moves.size} interrupted moves in {history_path}")
}

fn whereabouts(store: Store, move: Move, quarantine: [Place]) -> Text {
  live = store.top.stat(live_path(move))
  if quarantine.first_where(place => is_quarantined_by(move, place)) is some(place) {
    path = place.path()

    // A power failure can keep half of a rename. The spare name expires like any other, unless the
    // drawing is in use. Then it's a hard link, which suspends sweeping.
    is_both = live is some(one) and store.top.stat(path) is some(other) and one.is_same_file(other)
    return if is_both { "it's at both {live_path(move)} and {path}" } else { "it's at {path}" }
  }

  if move.action is :delete { return "it was deleted" }
  if live is none { "someone else has removed it" } else { "it's at {live_path(move)}" }
}

fn is_quarantined_by(move: Move, place: Place) -> Bool {
  :quarantined(name, since) = place else return false
  name == move.name
    and if move.action is :quarantine { since >= move.since } else { since == move.since }
}

// A crash between these two steps has the next run account for the same moves again.
fn close(store: Store, entries: [Text]) {
  claim before io.Folder.remove(_, path, _) {
    path.starts_with(".sweeper/") and io.Folder.append_lines called
  }

  claim never uses files except [io.Folder.append_lines, io.Folder.remove]

  add_to_history(store, entries)
  store.top.remove(pending_path)
}

// The change was made if the record has this checksum.
data PendingChange { record: Record, checksum: Text, entry: Text }

PendingChange is Bytes { is_saved = true }

// Comes before a record is saved with `contents`, so that a crash can't leave that with no entry.
pub fn begin_change(store: Store, record: Record, contents: Set<Text>, entry: Str) {
  claim before io.Folder.save(_, path, _) { path == ".sweeper/pending-change" }
  claim never uses files except [io.Folder.save]

  pending = PendingChange { record, checksum: records.checksum(records.encode(contents)), entry }
  store.top.save(pending_change_path, bytes.encode(pending))
}

// `entries` is empty if the change wasn't made.
pub fn finish_change(store: Store, entries: [Text]) {
  claim before io.Folder.remove(_, path, _) { path == ".sweeper/pending-change" }
  claim never uses files except [add_to_history, io.Folder.remove]

  if not entries.is_empty() { add_to_history(store, entries) }
  store.top.remove(pending_change_path) catch e { Log.line("can't tidy up after a change: {e}") }
}

// Finds whether an interrupted change was made, and if so records it.
pub fn recover_change(store: Store) {
  entries = interrupted_change(store) catch e {
    if e.reason is not :missing { Log.line("the history may lack the last change: {e}") }
    return
  }

  finish_change(store, entries)
}

fn interrupted_change(store: Store) -> List<Text> {
  pending = bytes.try_decode<PendingChange>(store.top.read(pending_change_path))
    else return ["recovered from an interruption, but {pending_change_path} was damaged"]
  listing = store.read_record(pending.record) else return []
  if listing.flaw is not none { return ["an interrupted change may stand: {pending.entry}"] }
  if records.checksum(records.encode(listing.entries)) != pending.checksum { return [] }
  store.sync_record(pending.record)
  ["recovered an interrupted change: {pending.entry}"]
}

fn add_to_history(store: Store, entries: [Text]) {
  claim before io.Folder.append_lines(_, path, _) { path.starts_with(".sweeper/") }
  claim never uses files except [io.Folder.append_lines]

  now = Clock.now()
  lines = entries.map(entry => "{now} {entry}\n").join("")
  store.top.append_lines(history_path, lines) catch e {
    Log.line("can't add to the history, so its entries follow: {e}")
    for entry in entries { Log.line("{entry}") }
  }
}
