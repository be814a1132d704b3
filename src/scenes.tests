// Steps for tests that run the real daemon on a simulated machine.
import file_details
import io
import sim
import system
import server/scenarios {
  CommandResult, HostProcess, main_host, read_file, run_command, set_disk_fault, start_command,
  wait, write_file,
}
import ./main

// Sans uses eacute, which is made of e and acute. Nothing uses ntilde or its parts.
pub const sample_files: [(Str, [u8])] = [
  ("store/fonts/sans.font", "name Sans\nglyph eacute\nend\n"),
  ("store/glyphs/eacute.glyph", "component e\ncomponent acute\nend\n"),
  ("store/glyphs/e.glyph", "width 1\nend\n"),
  ("store/glyphs/acute.glyph", "width 2\nend\n"),
  ("store/glyphs/ntilde.glyph", "component n\ncomponent tilde\nend\n"),
  ("store/glyphs/n.glyph", "width 3\nend\n"),
  ("store/glyphs/tilde.glyph", "width 4\nend\n"),
]

pub const used = "acute e eacute"
pub const unused = "n ntilde tilde"
pub const everything = "acute e eacute n ntilde tilde"

// The files are a minute old when the scene begins.
pub fn with_store(scene: fn()) {
  scenarios.run(main.main, autostart: false, files: sample_files, () => {
    wait(1m)
    scene()
  })
}

// It has one font, a.font, whose only glyph is z.
pub fn with_small_store(scene: fn()) {
  scenarios.run(main.main, autostart: false, () => {
    as_designer(() => {
      for folder in ["fonts", "glyphs", "quarantine"] { io.make_folders("store/{folder}") }
    })

    save_old("store/fonts/a.font", "glyph z\nend\n")
    save_old("store/glyphs/z.glyph", "end\n")
    scene()
  })
}

// It has read a small store within 500 ms. Each sweep begins after `interval`, and checks the store
// for 1 s before it plans, so by default the first one begins at 2 s and plans at 3 s.
pub fn start_daemon(
  interval: Duration = 2s,
  grace: Duration = 1h,
  draft_age: Duration = 0s,
  hold_over: Int? = none,
) -> HostProcess {
  hold = hold_over.map(limit => "--hold-over {limit}") else ""
  start_command("serve store --interval {interval} --grace {grace} --draft-age {draft_age} {hold}")
}

// Runs `work`, and pauses the daemon just before that file operation in order to run `step`.
// Returns none if `work` ended first.
pub fn interrupt_at<R>(operation: Int, work: concurrent fn(), step: concurrent fn() -> R) -> R? {
  sim.pause_at_file_operation(operation, 1m, () => work(), _ => step()).1
}

// The test runs once for each file operation that the daemon makes during `work`, which has to be
// fewer than `operations`.
pub fn interrupt<R>(operations: Int, work: concurrent fn(), step: concurrent fn() -> R) -> R? {
  operation = each(1..=operations)
  outcome = interrupt_at(operation, work, step)
  if operation == operations { expect outcome is none }  // So no operation was left out.
  outcome
}

// Without fonts/, the daemon fails, and keeps starting over every 5 s.
pub fn break_store() { as_designer(() => io.rename("store/fonts", "store/moved")) }

pub fn repair_store() { as_designer(() => io.rename("store/moved", "store/fonts")) }

fn send(request: Str) -> CommandResult {
  (command, operand) = request.cut(' ')
  run_command("{command} store {operand else ""}")
}

// Returns the answer to a command such as `why a`, without its last newline.
pub fn ask(question: Str) -> Text {
  reply = send(question)
  expect reply.exit_code == 0 and reply.stderr == ""
  reply.stdout.trim_suffix("\n")
}

// Returns why a command is refused.
pub fn refusal_of(request: Str) -> Text {
  reply = send(request)
  expect reply.exit_code == 1 and reply.stderr == "" and reply.stdout.starts_with("error: ")
  reply.stdout.trim_prefix("error: ").trim_suffix("\n")
}

pub fn reviewed_id() -> Text {
  ask("review").cut_text(", list ").1 else panic("there's no list")
}

// Runs `steps` as another program on the daemon's machine.
pub fn as_designer<R: Owned>(steps: fn() -> R fails io.Error) -> R {
  main_host().run_function(() => steps() catch e { panic("a designer's step failed: {e}") })
}

pub fn save_font(name: Str, contents: Str) {
  as_designer(() => io.save("store/fonts/{name}.font", contents))
}

pub fn save_glyph(name: Str, contents: Str) {
  as_designer(() => io.save("store/glyphs/{name}.glyph", contents))
}

// Saves a file, and dates it a year ago.
pub fn save_old(path: Path, contents: Str) {
  as_designer(() => {
    io.save(path, contents)
    date_a_year_ago(path)
  })
}

pub fn date_a_year_ago(path: Path) {
  date = system.FileTime.of(Clock.now() - 24h * 365)
  file_details.set_times(path, date, date)
}

pub fn save_quarantined(name: Str, contents: Str, ago: Duration) {
  since = as_designer(() => Clock.now()) - ago
  save_old("store/quarantine/{name}.glyph.{since.ms()}", contents)
}

pub fn save_expired(names: Str) {
  for name in names.words() { save_quarantined(name, "end\n", 2h) }
}

pub fn save_recent(names: Str) {
  for name in names.words() { save_quarantined(name, "end\n", 1m) }
}

// Each of g0, g1 and so on has the next as a component. They're dated now, but have long expired.
pub fn save_expired_chain(length: Int) {
  for number in 0..length {
    write_file("store/quarantine/g{number}.glyph.5", "component g{number + 1}\nend\n")
  }
}

// Waits for a sweep to plan that many deletions, and leaves the disk slow so that they take a
// while.
pub fn slow_down_deletions(daemon: HostProcess, count: Int, sync_time: Duration) {
  set_disk_fault(:slow(sync_time))
  while not daemon.stderr().contains("{count} to delete") { wait(10ms) }
}

pub fn history() -> Text { read_file("store/.sweeper/history") else "" }

// What a full disk keeps out of the history goes to the log.
pub fn account(daemon: HostProcess) -> Text { history() + daemon.stderr() }

pub fn drawing_of(name: Str) -> Text? { read_file("store/glyphs/{name}.glyph") }

pub fn live_names() -> Text {
  glyph_names(as_designer(() => io.list_names("store/glyphs")))
}

pub fn quarantined_names() -> Text { glyph_names(quarantined_files()) }

// Like `ls`, it leaves out a drawing that's hidden for its deletion.
pub fn quarantined_files() -> List<Text> {
  as_designer(() => io.list_names("store/quarantine")).filter(file => not file.starts_with("."))
}

fn glyph_names(files: [Text]) -> Text { files.map(file => copy file.cut('.').0).join(" ") }
