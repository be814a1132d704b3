import file_details
import system { FakeDisk, FakeLog }

fn sample_disk() -> FakeDisk {
  var disk = FakeDisk.new()
  for path in ["fonts/sans.font", "fonts/old/SERIF.FONT", "fonts/.git/x.font", "fonts/README"] {
    disk.files["store/{path}"] = copy "glyph a\nend\n".bytes
  }

  disk.files["store/glyphs/a.glyph"] = copy "width 1\nend\n".bytes
  disk
}

with Fs, Disk, FileInfo, FileControl = sample_disk(), Log = FakeLog.new()

fn Store.flaw_at(self, path: Str) -> Flaw? {
  (@read(places.place_of(path) else panic("no place")) else panic("no file")).flaw
}

test "manifests are found in subfolders, but not in hidden ones" {
  store = Store.open("store")
  found = store.list_fonts().filter(place => store.read(place) is not none)
  expect found.map(place => place.path()) == ["fonts/old/SERIF.FONT", "fonts/sans.font"]
}

test "a folder that isn't a store is refused" {
  expect Store.open("store/fonts") fails io.Error { reason: :missing, .. }
}

test "a manifest that's still open is flawed, even if it looks whole" {
  store = Store.open("store")
  file = io.open_to_write("store/fonts/sans.font")
  expect store.flaw_at("fonts/sans.font") == :open_for_writing
  file.close()
  expect store.flaw_at("fonts/sans.font") is none
}

test "whatever could hide a manifest is flawed" {
  store = Store.open("store")
  file_details.make_symlink("elsewhere", "store/fonts/more")
  file_details.chmod("store/fonts/old", each(0o000, 0o600))
  file_details.chmod("store/fonts/sans.font", 0o000)
  expect store.list_fonts().has(:font("fonts/old"))
  expect store.flaw_at("fonts/more") == :not_a_file
  expect store.flaw_at("fonts/old") == :unreadable(:denied)
  expect store.flaw_at("fonts/sans.font") == :unreadable(:denied)
}

test "a manifest with a hard link is flawed, but still names its glyphs" {
  store = Store.open("store")
  file_details.make_hard_link("store/fonts/sans.font", "mine.font")
  reading = store.read(:font("fonts/sans.font")) else panic("no file")
  expect reading.flaw == :hard_linked and reading.targets() == ["a"]
}

test "a rescue fails if the name has been taken" {
  store = Store.open("store")
  store.make_own_folders()
  move = Move { action: :quarantine, name: "a", since: Moment.from_ms(7) }
  store.quarantine(move)
  expect store.list_drawings("quarantine") == [:quarantined("a", Moment.from_ms(7))]
  io.save("store/glyphs/a.glyph", "newer")
  expect store.rescue(move) fails io.Error { reason: :exists, .. }
  expect io.read_text("store/glyphs/a.glyph") == "newer"
  expect io.read_text("store/quarantine/a.glyph.7") == "width 1\nend\n"
}

test "a listing that fails once doesn't lose a manifest silently" {
  store = Store.open("store")
  Fs.failing_calls = [each(0..30)]
  found = store.list_fonts() catch _ { return }
  expect found.has(:font("fonts/old/SERIF.FONT")) and found.has(:font("fonts/sans.font"))
}

test "a file that can't be read this time is flawed, and isn't taken for missing or empty" {
  store = Store.open("store")
  Fs.failing_calls = [each(0..30)]
  reading = store.read(:font("fonts/old/SERIF.FONT")) else panic("it was taken for missing")
  expect reading.flaw is some(:unreadable(_)) or reading.targets() == ["a"]
}

test "a deletion is undone with the file's owner, mode and time" {
  store = Store.open("store")
  store.make_own_folders()
  file_details.set_metadata(store.top, "glyphs/a.glyph", mode: 0o664, user: 7, group: 8)
  before = file_details.metadata_in(store.top, "glyphs/a.glyph") else panic("no file")
  move = Move { action: :delete, name: "a", since: Moment.from_ms(7) }
  store.quarantine(move)
  store.hide(move)
  expect store.list_drawings("quarantine").is_empty()

  if each(true, false) { store.unhide(move) } else { store.unhide_all() }
  after = file_details.metadata_in(store.top, "quarantine/a.glyph.7") else panic("not restored")
  expect (after.mode, after.user, after.group, after.modified) == (0o664, 7, 8, before.modified)
  expect io.read_text("store/quarantine/a.glyph.7") == "width 1\nend\n"
}

test "a hidden drawing whose name is taken comes back as an older one" {
  store = Store.open("store")
  store.make_own_folders()
  for name in [".a.glyph.7.deleting", "a.glyph.7", "a.glyph.6"] {
    io.save("store/quarantine/{name}", name)
  }

  store.unhide_all()
  expect io.list_names("store/quarantine") == ["a.glyph.5", "a.glyph.6", "a.glyph.7"]
  expect io.read_text("store/quarantine/a.glyph.5") == ".a.glyph.7.deleting"
}
