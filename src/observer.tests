import io
import system { Disks, FakeDisk, FakeLog }
import unix { FakeWatch }

fn sample_disk() -> FakeDisk {
  var disk = FakeDisk.new()
  disk.files["store/fonts/old/sans.font"] = copy "glyph a\nend\n".bytes
  disk.files["store/glyphs/a.glyph"] = copy "component stem\nend\n".bytes
  disk.files["store/glyphs/stem.glyph"] = copy "end\n".bytes
  disk.files["store/glyphs/b.glyph"] = copy "end\n".bytes
  for folder in ["quarantine", ".sweeper"] { disk.folders["store/{folder}"] = true }
  disk
}

with Fs, Disk, Disks, FileInfo, FileControl = sample_disk(),
  Watch = FakeWatch.new(),
  Log = FakeLog.new()

fn no_drafts() -> DraftCutoff {
  DraftCutoff { date: Clock.now() + 1h, time: Clock.monotonic() + 1h }
}

fn scanned(store: Store) -> Observer {
  var observer = Observer.start(store, no_drafts())
  expect not observer.catch_up(store)
  observer.continue_rescan(store)
  expect observer.catch_up(store)
  observer
}

test "a save is seen as soon as it has returned" {
  store = Store.open("store")
  var observer = scanned(store)
  expect observer.catalog.is_surely_unused("b") and observer.catalog.marks.wanted.has("stem")
  io.save("store/glyphs/stem.glyph", "alternate b\nend\n")
  expect observer.catch_up(store) and observer.catalog.marks.wanted.has("b")
}

test "a half-written manifest is a doubt until it's whole" {
  store = Store.open("store")
  var observer = scanned(store)
  file = io.open_to_write("store/fonts/serif.font")
  file.add("glyph a\n")
  expect observer.catch_up(store) and observer.catalog.is_suspended()
  file.add("end\n")
  file.close()
  expect observer.catch_up(store) and not observer.catalog.is_suspended()
}

test "after lost events, nothing is trusted until a rescan has finished" {
  store = Store.open("store")
  var observer = scanned(store)
  Fs.files["store/fonts/unseen.font"] = copy "glyph b\nend\n".bytes
  Watch.emit(-1, :events_lost, false, 0, [])
  expect not observer.catch_up(store) and not observer.catch_up(store)
  observer.continue_rescan(store)
  expect observer.catch_up(store) and observer.catalog.marks.wanted.has("b")
}

test "a folder of manifests is followed when it's renamed" {
  store = Store.open("store")
  var observer = scanned(store)
  io.rename("store/fonts/old", "store/fonts/new")
  expect observer.catch_up(store) and observer.catalog.is_suspended()
  observer.expire_absences(Clock.monotonic() + 1s)
  expect observer.catch_up(store) and observer.catalog.fonts.keys() == ["fonts/new/sans.font"]
  io.save("store/fonts/new/sans.font", "glyph b\nend\n")
  expect observer.catch_up(store) and observer.catalog.marks.wanted.has("b")
}

test "a file that's gone is a doubt for a second, if it's a manifest or a wanted drawing" {
  Fs.files["store/fonts/notes.txt"] = []
  Fs.files["store/fonts/serif.font"] = copy "end\n".bytes
  store = Store.open("store")
  var observer = scanned(store)
  (path, matters) = each(
    ("fonts/serif.font", true),
    ("glyphs/stem.glyph", true),
    ("fonts/notes.txt", false),
    ("glyphs/b.glyph", false),
  )

  store.top.remove(path)
  removed = Clock.monotonic()
  expect observer.catch_up(store)
  observer.expire_absences(removed + 999ms)
  expect observer.catch_up(store) and observer.catalog.is_suspended() == matters
  observer.expire_absences(Clock.monotonic() + 1s)
  expect observer.catch_up(store) and not observer.catalog.is_suspended()
}

test "a drawing that goes among lost events may use anything, for a second" {
  store = Store.open("store")
  var observer = scanned(store)
  _ = Fs.files.swap_remove("store/glyphs/b.glyph")
  Watch.emit(-1, :events_lost, false, 0, [])
  expect not observer.catch_up(store)
  observer.continue_rescan(store)
  expect observer.catch_up(store) and observer.absences.may_use("ring")
  observer.expire_absences(Clock.monotonic() + 1s)
  expect observer.catch_up(store) and not observer.absences.may_use("ring")
}

test "a live drawing that's removed gets one second, though its place is read again after that" {
  store = Store.open("store")
  var observer = scanned(store)
  io.remove("store/glyphs/a.glyph")
  expect observer.catch_up(store) and observer.absences.targets() == ["stem"]
  observer.expire_absences(Clock.monotonic() + 1s)
  expect observer.catch_up(store) and not observer.catalog.glyphs.has("a")
  expect not observer.absences.may_use("stem")
}

test "a drawing that has just been quarantined can be rescued at once" {
  store = Store.open("store")
  var observer = scanned(store)
  io.rename("store/glyphs/b.glyph", "store/quarantine/b.glyph.7")
  expect observer.catch_up(store) and observer.catalog.glyphs["b"].live is none
}

test "a rescan that takes several steps forgets files that are gone" {
  Fs.files["store/quarantine/b.glyph.7"] = []
  for number in 0..files_per_step { Fs.files["store/glyphs/n{number}.glyph"] = [] }
  store = Store.open("store")
  var observer = Observer.start(store, no_drafts())
  observer.continue_rescan(store)
  expect observer.is_rescanning() and not observer.catch_up(store)
  observer.continue_rescan(store)
  expect observer.catch_up(store) and observer.catalog.glyphs.has("b")

  _ = Fs.files.swap_remove("store/glyphs/b.glyph")
  _ = Fs.files.swap_remove("store/quarantine/b.glyph.7")
  observer.start_afresh(no_drafts())
  while observer.is_rescanning() { observer.continue_rescan(store) }
  expect not observer.catalog.glyphs.has("b")
}

test "a restored drawing is a draft, even if its arrival's event is lost" {
  store = Store.open("store")
  var observer = scanned(store)
  observer.start_afresh(DraftCutoff { date: Clock.now() + 1h, time: Clock.monotonic() - 1s })
  Fs.files["store/glyphs/q.glyph"] = copy "end\n".bytes
  observer.note_arrival("q")
  Watch.emit(-1, :events_lost, false, 0, [])
  expect not observer.catch_up(store)
  observer.continue_rescan(store)
  expect observer.catch_up(store) and observer.catalog.marks.wanted.has("q")
  expect observer.catalog.is_surely_unused("b")
}

// Saves a font just before each look at the watch, and names b in the last of those saves.
type BusyDesigner { saves_left: Int }

BusyDesigner is Watch {
  forward open, add, add_tree, remove, close

  fn read(edit self, watcher: unix.Watcher) -> Watch.read {
    if @saves_left > 0 {
      @saves_left -= 1
      contents = if @saves_left == 0 { "glyph b\nend\n" } else { "end\n" }
      io.save("store/fonts/busy.font", contents) catch e { panic("{e}") }
    }

    Watch.read(watcher)
  }
}

test "the observer hasn't caught up until a pass finds that nothing more was saved" {
  store = Store.open("store")
  var observer = scanned(store)
  saves = each(1, max_passes - 1, max_passes, max_passes + 1)
  with Watch = BusyDesigner { saves_left: saves } {
    expect observer.catch_up(store) == (saves < max_passes)
    expect observer.catch_up(store) and observer.catalog.marks.wanted.has("b")
  }
}

// Reports one change at a time, as Linux may split a long queue anywhere.
type Trickle { queue: List<unix.Change> = [] }

Trickle is Watch {
  forward open, add, add_tree, remove, close

  fn read(edit self, watcher: unix.Watcher) -> Watch.read {
    if @queue.is_empty() {
      answer = Watch.read(watcher)
      :ok(changes) = answer else return answer
      @queue = changes
    }

    :ok([@queue.remove(0)])
  }
}

test "a save is seen, however many other changes are queued before it" {
  store = Store.open("store")
  var observer = scanned(store)
  for number in 0..20 { io.save("store/glyphs/notes{number}.txt", "") }
  io.save("store/fonts/serif.font", "glyph b\nend\n")
  with Watch = Trickle {} {
    expect observer.catch_up(store) and observer.catalog.marks.wanted.has("b")
  }
}

test "lost events count even if they're reported between rounds" {
  store = Store.open("store")
  var observer = scanned(store)
  Watch.emit(-1, :events_lost, false, 0, [])
  observer.wait()
  expect not observer.catch_up(store) and observer.is_rescanning()
}

test "a manifest is watched however deep its folder is" {
  store = Store.open("store")
  var observer = scanned(store)
  io.make_folders("store/fonts/_client/2027/final")
  expect observer.catch_up(store)
  io.save("store/fonts/_client/2027/final/serif.font", "glyph b\nend\n")
  expect observer.catch_up(store) and observer.catalog.marks.wanted.has("b")
}

// It has a rescan, in which only an arrival since `start` can make a draft.
fn Observer.is_draft(edit self, store: Store, name: Str, start: MonotonicTime) -> Bool {
  _ = @catch_up(store)
  @start_afresh(DraftCutoff { ..no_drafts(), time: start - 1ms })
  @continue_rescan(store)
  expect @catch_up(store)
  @catalog.marks.wanted.has(name)
}

test "lost events don't undo an arrival that was seen" {
  store = Store.open("store")
  var observer = scanned(store)
  start = Clock.monotonic()
  io.save("store/glyphs/seen.glyph", "end\n")
  expect observer.catch_up(store)
  Fs.files["store/glyphs/unseen.glyph"] = copy "end\n".bytes
  Watch.emit(-1, :events_lost, false, 0, [])
  expect observer.is_draft(store, "seen", start) and not observer.is_draft(store, "unseen", start)
}

test "an arrival isn't taken for a rescue whose event was lost" {
  Fs.files["store/quarantine/q.glyph.7"] = copy "end\n".bytes
  store = Store.open("store")
  var observer = scanned(store)
  start = Clock.monotonic()
  observer.discount_arrival("q", Moment.from_ms(7))
  Watch.emit(-1, :events_lost, false, 0, [])
  expect not observer.is_draft(store, "q", start)
  io.rename("store/quarantine/q.glyph.7", "store/glyphs/q.glyph")
  expect observer.is_draft(store, "q", start)
}

// Reports two changes in a row as one if only their moves differ, as Linux does.
type Merging {}

Merging is Watch {
  forward open, add, add_tree, remove, close

  fn read(self, watcher: unix.Watcher) -> Watch.read {
    answer = Watch.read(watcher)
    :ok(changes) = answer else return answer
    var merged = copy changes
    merged.dedup_by(change => unix.Change { ..change, move_id: 0 })
    :ok(merged)
  }
}

test "a drawing that's moved over one that has just been rescued is a draft" {
  Fs.files["store/quarantine/q.glyph.7"] = copy "end\n".bytes
  Fs.files["laptop.glyph"] = copy "width 2\nend\n".bytes
  store = Store.open("store")
  var observer = scanned(store)
  start = Clock.monotonic()
  io.rename("store/quarantine/q.glyph.7", "store/glyphs/q.glyph")
  observer.discount_arrival("q", Moment.from_ms(7))
  is_replaced = each(false, true)
  if is_replaced { io.rename("laptop.glyph", "store/glyphs/q.glyph") }
  with Watch = Merging {} { expect observer.is_draft(store, "q", start) == is_replaced }
}
