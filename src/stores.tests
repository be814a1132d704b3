// Draws whole stores and designers' edits, and compares what the running daemon leaves on the disk
// with a plain model of the rules in NOTES.md. The model shares no code with the daemon.
import file_details
import io
import random
import server/scenarios { kill, read_file, remove_file, run_command, wait, write_file }
import ./scenes {
  as_designer, ask, date_a_year_ago, quarantined_files, refusal_of, reviewed_id, start_daemon,
}
import ./main

with scenarios

// A round takes about 11 s, and ends with a sweep. So a drawing is a draft for the sweep of the
// round that it's saved in, and can be deleted by the second sweep after the one that quarantined
// it.
const interval = 10s
const grace = 15s
const draft_age = 15s
const rounds = 6
const long_ago = -9

const names: [Str] = ["a", "b", "c", "d", "e", "f", "g"]
const font_paths: [Str] = ["store/fonts/sans.font", "store/fonts/old/serif.font"]

// Nothing is known of what a torn file refers to, so it has no `uses`.
data File { contents: Text, uses: List<Text>, is_torn: Bool }

// Its times are rounds. It's live if it has no `quarantined_in`.
data Drawing {
  name: Text,
  file: File,
  saved_in: Int,
  dated_in: Int,
  quarantined_in: Int?,
  is_linked: Bool,
  is_approved: Bool = false,
}

type Model {
  rng: random.Rng,
  has_staff: Bool,
  staff_restore: Bool,
  hold_over: Int? = none,
  keep_list: Set<Text> = Set(),
  round: Int = 0,
  saves: Int = 0,
  fonts: Map<Text, File> = Map(),
  // A name's drawings are in the order that they were made, so a live one is last.
  drawings: List<Drawing> = [],
  // Marks are only taken off as a sweep begins, so these may be rescued though they aren't wanted.
  maybe_marked: Set<Text> = Set(),
}

// The rules

fn Model.newest(self, name: Str) -> read Drawing? {
  @drawings.last_where(drawing => drawing.name == name)
}

// Returns the drawing that a font gets: the live one, or else the last draft, or else the last.
fn Model.current(self, name: Str, drafts_from: Int) -> read Drawing? {
  @drawings.last_where(drawing => {
    drawing.name == name and (drawing.quarantined_in is none or drawing.saved_in >= drafts_from)
  }) else @newest(name)
}

fn Model.counts(self, drawing: Drawing, drafts_from: Int) -> Bool {
  drawing.saved_in >= drafts_from or @current(drawing.name, drafts_from) == drawing
}

// Returns what's led to by the fonts, the keep list and the drawings saved since `drafts_from`.
fn Model.reached(self, drafts_from: Int, through_older_drawings: Bool = false) -> Set<Text> {
  var reached = Set.of(@fonts.values().flat_map(font => copy font.uses)).union(@keep_list)
  for _ in 0..=names.size {
    for drawing in @drawings {
      if not through_older_drawings and not @counts(drawing, drafts_from) { continue }
      if drawing.saved_in >= drafts_from { reached.add(drawing.name) }
      if reached.has(drawing.name) { reached.extend(drawing.file.uses) }
    }
  }

  reached
}

fn Model.is_suspended(self) -> Bool {
  wanted = @reached(@round)
  @fonts.is_empty() or @fonts.any((_, font) => font.is_torn) or @drawings.any(drawing => {
    wanted.has(drawing.name)
      and @counts(drawing, @round)
      and (drawing.file.is_torn or drawing.is_linked)
  })
}

fn Model.rescue(edit self, name: Str) {
  chosen = copy @current(name, @round - 1) else return
  @drawings.retain(drawing => drawing != chosen)
  @drawings.push(Drawing { ..chosen, quarantined_in: none, is_approved: false })
}

// A daemon that has just started knows only the files' dates.
fn Model.forget_arrivals(edit self) {
  for edit drawing in @drawings { drawing.saved_in = drawing.dated_in }
}

fn Model.waiting(self) -> List<Drawing> {
  wanted = @reached(@round)
  @drawings.filter(drawing => {
    drawing.quarantined_in is not none and not wanted.has(drawing.name) and not drawing.is_approved
  })
}

fn Model.is_holding(self) -> Bool { @hold_over is some(limit) and @waiting().size > limit }

// Returns how many drawings it deleted, and how many it quarantined.
fn Model.sweep(edit self) -> (Int, Int) {
  wanted = @reached(@round)
  var doomed = @drawings.filter(drawing => {
    drawing.quarantined_in is some(round) and round <= @round - 2 and not wanted.has(drawing.name)
  })

  if @is_holding() { doomed.retain(drawing => drawing.is_approved) }
  for _ in 0..@drawings.size {
    for drawing in @drawings {
      if not doomed.has(drawing) {
        doomed.retain(other => not drawing.file.uses.has(other.name))
      }
    }
  }

  @drawings.retain(drawing => not doomed.has(drawing))
  var quarantined = 0
  for edit drawing in @drawings {
    if drawing.quarantined_in is none and not wanted.has(drawing.name) {
      drawing.quarantined_in = @round
      quarantined += 1
    }
  }

  (doomed.size, quarantined)
}

// The designers

// The fake disk's `files` has a linked file under just one name, so drawings are reached by `io`.
fn live_path(name: Str) -> Path { "store/glyphs/{name}.glyph" }

fn Model.any_name(edit self) -> Str { names[@rng.below(names.size)] }

// The comment tells each file from all the others.
fn Model.any_file(edit self, keywords: [Str]) -> File {
  @saves += 1
  var contents = "# {@saves}\n", uses = List<Text>()
  for _ in 0..@rng.below(3) {
    name = @any_name()
    contents.add("{keywords[@rng.below(keywords.size)]} {name}\n")
    uses.push(name)
  }

  if @rng.chance(0.06) { return File { contents, uses: [], is_torn: true } }
  File { contents: contents + "end\n", uses, is_torn: false }
}

fn Model.save_font(edit self, path: Str) {
  @fonts[path] = @any_file(["glyph"])
  write_file(path, @fonts[path].contents)
}

// It replaces any live drawing of the name.
fn Model.add_drawing(edit self, name: Str, path: Path, saved_in: Int, quarantined_in: Int?) {
  file = @any_file(["component", "alternate"])
  is_linked = @rng.chance(0.08)
  is_backdated = @rng.chance(0.5)

  // The fake disk may report a save in place under the file's other name, so that one is replaced.
  if is_linked or @newest(name)?.is_linked == true or @rng.chance(0.5) {
    write_file("incoming", file.contents)
    as_designer(() => {
      if is_backdated { date_a_year_ago("incoming") }
      if is_linked { file_details.make_hard_link("incoming", "./link{@saves}") }
      io.rename("incoming", path)
    })
  } else {
    write_file("{path}", file.contents)
    if is_backdated { as_designer(() => date_a_year_ago(path)) }
  }

  @remove_drawing(name)
  dated_in = if is_backdated { long_ago } else { saved_in }
  @drawings.push(Drawing { name, file, saved_in, dated_in, quarantined_in, is_linked })
}

fn Model.remove_drawing(edit self, name: Str) {
  @drawings.retain(drawing => drawing.name != name or drawing.quarantined_in is not none)
}

// A name has up to three drawings: one that has expired, one that has just arrived, and a live one.
fn Model.fill_store(edit self) {
  as_designer(() => {
    for folder in ["glyphs", "quarantine"] { io.make_folders("store/{folder}") }
  })

  start = as_designer(() => Clock.now()) + 1m
  for path in font_paths { @save_font(path) }
  for name in names {
    for (round, since) in [(long_ago, start - 1h), (-1, start)] {
      path: Path = "store/quarantine/{name}.glyph.{since.ms()}"
      if @rng.chance(0.4) { @add_drawing(name, path, long_ago, round) }
    }

    if @rng.chance(0.5) { @add_drawing(name, live_path(name), long_ago, none) }
  }

  wait(1m)
}

fn file_in_quarantine(drawing: Drawing) -> Text {
  quarantined_files().first_where(
    file => as_designer(() => io.read_text("store/quarantine/{file}")) == drawing.file.contents
  ) else panic("it isn't in quarantine")
}

// The drawing keeps its path, and so its grace period and any approval.
fn Model.save_in_quarantine(edit self) {
  quarantined = @drawings.filter(drawing => drawing.quarantined_in is not none)
  chosen = @rng.choice(quarantined) else return
  path: Path = "store/quarantine/{file_in_quarantine(chosen)}"
  file = @any_file(["component", "alternate"])
  if chosen.is_linked or @rng.chance(0.5) {
    write_file("incoming", file.contents)
    as_designer(() => io.rename("incoming", path))
  } else {
    write_file("{path}", file.contents)
  }

  for edit drawing in @drawings {
    if drawing == chosen {
      drawing = Drawing { ..chosen, file, saved_in: @round, dated_in: @round, is_linked: false }
    }
  }
}

// Returns how long the daemon has to allow for the edit to be part of a save.
fn Model.make_an_edit(edit self) -> Duration {
  path = font_paths[@rng.below(font_paths.size)]
  name = @any_name()
  match @rng.below(12) {
    0..=3 => @save_font(path)
    4 => {
      _ = @fonts.swap_remove(path)
      remove_file(path)
    }
    5..=7 => @add_drawing(name, live_path(name), @round, none)
    8 => as_designer(() => {
      if io.exists(live_path(name)) { file_details.chmod(live_path(name), 0o664) }
    })
    9 | 10 => @save_in_quarantine()
    else => {
      @remove_drawing(name)
      as_designer(() => io.remove(live_path(name)))
      return 1s
    }
  }

  0s
}

// The staff

fn Model.keep_or_release(edit self) {
  name = @any_name()
  if @keep_list.swap_remove(name) {
    expect ask("release {name}") == "released {name}"
  } else if @newest(name) is none {
    expect refusal_of("keep {name}") == "there's no drawing of {name}"
  } else {
    expect ask("keep {name}") == "keeping {name}"
    @keep_list.add(name)
  }

  expect ask("kept") == @keep_list.keys().sorted().join("\n")
}

// Any drawing in quarantine will do, unless its name has a live one.
fn Model.restore(edit self) {
  quarantined = @drawings.filter(drawing => drawing.quarantined_in is not none)
  chosen = @rng.choice(quarantined) else return
  file = file_in_quarantine(chosen)
  if @newest(chosen.name) is some(newest) and newest.quarantined_in is none {
    expect refusal_of("restore quarantine/{file}") == "glyphs/{chosen.name}.glyph is in the way"
    return
  }

  expect ask("restore quarantine/{file}") == "restored glyphs/{chosen.name}.glyph"
  @drawings.retain(drawing => drawing != chosen)
  @drawings.push(Drawing { ..chosen, saved_in: @round, quarantined_in: none, is_approved: false })
}

fn Model.review(edit self) {
  waiting = @waiting()
  if @is_suspended() {
    expect ask("review") == ask("preview")
  } else if waiting.is_empty() {
    expect ask("review") == "0 waiting"
  } else {
    bytes = waiting.sum(drawing => drawing.file.contents.size)
    expect ask("review").contains("\n{waiting.size} waiting, {bytes} bytes, list ")
    if @rng.chance(0.6) { return }
    expect ask("approve {reviewed_id()}") == "approved {waiting.size}"
    for edit drawing in @drawings {
      if waiting.has(drawing) { drawing.is_approved = true }
    }
  }
}

// The comparison

// Returns each file's glyph and contents, with a name's files in the order that they arrived.
fn drawings_on_disk(folder: Str) -> List<(Text, Text)> {
  as_designer(() => io.list_names("store/{folder}").map(file => {
    (copy file.cut('.').0, io.read_text("store/{folder}/{file}"))
  }))
}

fn Model.expect_same_disk(self) {
  for (folder, is_live) in [("glyphs", true), ("quarantine", false)] {
    expected = @drawings
      .filter(drawing => (drawing.quarantined_in is none) == is_live)
      .map(drawing => (copy drawing.name, copy drawing.file.contents))
    expect drawings_on_disk(folder) == expected.sorted_by(((name, _)) => copy name)
  }

  for path, font in @fonts { expect read_file(path) == font.contents }
}

fn warnings_of(question: Str) -> Text {
  ask(question).lines().filter(line => line.cut(':').0 is "suspended" | "held").join("\n")
}

// A draft age can end between two questions, so `preview` is asked on each side of `status`.
fn expect_same_warnings() {
  before = warnings_of("preview")
  status = warnings_of("status")
  expect status == before or status == warnings_of("preview")
}

// The last round's drafts count until this round's sweep begins.
fn Model.expect_rescues(edit self) {
  wait(500ms)
  @maybe_marked.add_all(@reached(@round - 1, through_older_drawings: true))
  for _ in names {
    for drawing in @drawings {
      if @maybe_marked.has(drawing.name) { @maybe_marked.extend(drawing.file.uses) }
    }
  }

  wanted = @reached(@round - 1)
  for name in names {
    is_spare = @maybe_marked.has(name) and as_designer(() => io.exists(live_path(name)))
    if wanted.has(name) or is_spare { @rescue(name) }
  }

  @expect_same_disk()
  expect_same_warnings()
}

// It begins as the daemon starts, or half a second after a sweep.
fn Model.play_round(edit self) {
  @expect_rescues()
  var time_left = 8.5s
  for _ in 0..@rng.below(4) {
    gap = @make_an_edit()
    wait(gap)
    @expect_rescues()
    time_left -= gap + 500ms
  }

  if @has_staff and @rng.chance(0.5) {
    @keep_or_release()
    @expect_rescues()
    time_left -= 500ms
  }

  if @staff_restore and @rng.chance(0.5) {
    @restore()
    @expect_rescues()
    time_left -= 500ms
  }

  wait(time_left)
  if @has_staff { @review() }
  expect_same_warnings()
  preview = run_command("preview store").stdout
  @expect_same_disk()
  if @is_suspended() {
    expect preview.starts_with("suspended: ")
  } else {
    expect preview.contains("held: {@waiting().size} waiting for approval\n") == @is_holding()
    (deleted, quarantined) = @sweep()
    expect preview.ends_with("{deleted} to delete, {quarantined} to quarantine\n")
  }

  wait(2s)
  @expect_same_disk()
}

fn play(seed: u64, has_staff: Bool = false, staff_restore: Bool = false) {
  scenarios.run(main.main, autostart: false, () => {
    var model = Model { rng: random.new(seed), has_staff, staff_restore }, must_start = true
    model.fill_store()
    for round in 0..rounds {
      model.round = round
      model.maybe_marked = Set()
      if must_start {
        kill()
        if model.rng.chance(0.5) { _ = model.make_an_edit() }
        model.forget_arrivals()
        if has_staff { model.hold_over = model.rng.below(4) }
        _ = start_daemon(interval, grace, draft_age, model.hold_over)
        wait(500ms)
      }

      model.play_round()

      // A suspended sweep would go on in the middle of the next round, as soon as it could.
      must_start = model.is_suspended() or model.rng.chance(0.2)
    }
  })
}

test "the daemon rescues, keeps and deletes what the rules say" { play(u64(each(0..200))) }

test "the daemon does what the rules say on newly drawn stores" (seed: u64) { play(seed) }

test "the daemon holds what the rules say, while staff approve, keep and release" {
  play(u64(each(0..200)), has_staff: true)
}

test "the daemon does what the rules say, while staff approve, keep, release and restore" {
  play(u64(each(0..200)), has_staff: true, staff_restore: true)
}
