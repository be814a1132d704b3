import file_details
import io
import tasks
import server/scenarios {
  kill, main_host, power_loss, read_file, remove_file, run_command, set_disk_fault, wait,
  write_file,
}
import ./scenes {
  account, as_designer, ask, break_store, drawing_of, history, interrupt, live_names,
  quarantined_files, quarantined_names, refusal_of, reviewed_id, save_expired, save_expired_chain,
  save_font, save_old, save_quarantined, save_recent, slow_down_deletions, start_daemon,
  with_small_store,
}

with scenarios

const older = "quarantine/a.glyph.1000000000123"
const newer = "quarantine/a.glyph.1000000000456"

fn save_two_of_a() {
  save_old("store/quarantine/a.glyph.1000000000123", "width 400\nend\n")
  save_old("store/quarantine/a.glyph.1000000000456", "width 500\nend\n")

  // Otherwise a power failure would take back their old dates, and make drafts of them.
  as_designer(() => io.sync_tree("store"))
}

fn has_both_of_a() -> Bool {
  read_file("store/{older}") == "width 400\nend\n"
    and read_file("store/{newer}") == "width 500\nend\n"
}

fn path_of(name: Str) -> Text {
  file = quarantined_files().first_where(file => file.starts_with("{name}.glyph."))
  "quarantine/{file else panic("it isn't in quarantine")}"
}

fn restore(name: Str) {
  expect ask("restore {path_of(name)}") == "restored glyphs/{name}.glyph"
}

fn date_of(path: Str) -> Moment {
  file: Path = "store/{path.cut('/').0}/{path.cut('/').1 else ""}"
  as_designer(() => io.stat(file))?.modified.moment() else panic("there's no such file")
}

fn expect_review_of_only(name: Str) {
  review = ask("review")
  expect review.starts_with("{path_of(name)} ") and review.contains("\n1 waiting, ")
}

test "a restored drawing is unchanged, and is a draft that brings back what it uses" {
  with_small_store(() => {
    relation = each("component", "alternate")
    save_expired("x ring")
    save_quarantined("aring", "{relation} ring\nend\n", 2h)
    path = path_of("aring")
    date = date_of(path)
    _ = start_daemon(draft_age: 1h, hold_over: 0)
    wait(500ms)
    expect ask("restore {path}") == "restored glyphs/aring.glyph"
    expect drawing_of("aring") == "{relation} ring\nend\n" and date_of("glyphs/aring.glyph") == date
    expect history().contains(" restored {path} as glyphs/aring.glyph\n")
    wait(100ms)
    expect live_names() == "aring ring z"
    wait(10s)
    expect live_names() == "aring ring z"
    expect ask("why ring") == """
      ring is kept:
        aring is a draft, which is open or was saved recently
        aring has the {relation} ring
      """
    expect_review_of_only("x")
    expect ask("kept") == ""
  })
}

test "an older drawing can be restored, and the name's other one stays in quarantine" {
  with_small_store(() => {
    save_two_of_a()
    _ = start_daemon(draft_age: 1h, hold_over: 0)
    wait(500ms)
    expect ask("restore {older}") == "restored glyphs/a.glyph"
    expect drawing_of("a") == "width 400\nend\n"
    wait(10s)
    expect drawing_of("a") == "width 400\nend\n" and ask("review") == "0 waiting"
    expect quarantined_names() == "a" and read_file("store/{newer}") == "width 500\nend\n"
  })
}

test "an approved drawing that's restored is swept after the draft age, and is waiting again" {
  with_small_store(() => {
    save_recent("b")
    path = path_of("b")
    _ = start_daemon(draft_age: 3s, hold_over: 0)
    wait(500ms)
    expect ask("approve {reviewed_id()}") == "approved 1"
    restore("b")
    wait(2.9s)
    expect live_names() == "b z"
    wait(7s)
    expect live_names() == "z" and path_of("b") != path
    expect_review_of_only("b")
  })
}

test "only the exact path of a drawing that can be swept is restored" {
  with_small_store(() => {
    save_old("store/quarantine/a.glyph.1000000000123", "end\n")
    write_file("store/quarantine/denied.glyph.5", "end\n")
    write_file("store/quarantine/folder.glyph.5/a.glyph.5", "end\n")
    as_designer(() => {
      file_details.make_symlink("a.glyph.1000000000123", "store/quarantine/s.glyph.1000000000123")
      file_details.chmod("store/quarantine/denied.glyph.5", 0o000)
    })

    wait(2h)  // So that none of them is a draft, which would be rescued.
    before = quarantined_files()
    _ = start_daemon(draft_age: 1h, hold_over: 0)
    wait(500ms)
    malformed = "give the drawing's path as `review` does, quarantine/NAME.glyph.TIME"
    (path, reason): (Text, Str) = each(
      ("a", malformed),
      ("a.glyph.1000000000123", malformed),
      ("quarantine/../{older}", malformed),
      ("quarantine/a.glyph.01000000000123", malformed),
      ("quarantine/folder.glyph.5/a.glyph.5", malformed),
      ("glyphs/z.glyph", malformed),
      (older + "0".repeat(2000), malformed),
      (
        "quarantine/a.glyph.1000000000124",
        "there's no drawing at quarantine/a.glyph.1000000000124",
      ),
      (
        "quarantine/b.glyph.1000000000123",
        "there's no drawing at quarantine/b.glyph.1000000000123",
      ),
      ("quarantine/s.glyph.1000000000123", "is left alone, because it isn't a regular file"),
      ("quarantine/folder.glyph.5", "is left alone, because it isn't a regular file"),
      ("quarantine/denied.glyph.5", "is left alone, because it can't be read (access is denied)"),
    )

    expect refusal_of("restore {path}").ends_with(reason)
    expect run_command("restore store").exit_code == 2
    wait(10s)
    expect quarantined_files() == before and live_names() == "z" and history() == ""
  })
}

test "a drawing with a mistake or a hard link, or one that's open, can be restored" {
  with_small_store(() => {
    save_two_of_a()
    flaw = each("is half written", "has another name", "is open for writing")
    file: Path = "store/quarantine/a.glyph.1000000000123"
    if flaw == "is half written" { save_old(file, "width 400\n") }
    if flaw == "has another name" { as_designer(() => file_details.make_hard_link(file, "mine")) }
    _ = tasks.all(
      () => as_designer(() => {
        _ = tasks.sleep(400ms)  // If it were open when it's first read, it would be rescued.
        _open: io.File? = if flaw == "is open for writing" { io.open_to_write(file) } else { none }
        _ = tasks.sleep(5s)
      }),
      () => {
        _ = start_daemon(draft_age: 1h, hold_over: 0)
        wait(500ms)
        expect ask("restore {older}") == "restored glyphs/a.glyph"
        expect ask("status").starts_with("suspended: glyphs/a.glyph {flaw}")
      },
    )
  })
}

test "a restore never replaces a live drawing, or takes its name in the middle of a save" {
  with_small_store(() => {
    save_two_of_a()
    save_old("store/glyphs/a.glyph", "width 600\nend\n")
    if each(true, false) { save_font("b", "glyph a\nend\n") }
    _ = start_daemon(interval: 1h, draft_age: 1h, hold_over: 0)
    wait(500ms)
    expect refusal_of("restore {older}") == "glyphs/a.glyph is in the way"
    expect drawing_of("a") == "width 600\nend\n" and has_both_of_a()

    as_designer(() => io.rename("store/glyphs/a.glyph", "aside"))
    expect refusal_of("restore {older}").starts_with("glyphs/a.glyph has only just gone")
    expect live_names() == "z" and has_both_of_a() and history() == ""
  })
}

test "a restore works while a manifest is half written, and changes the list's ID" {
  with_small_store(() => {
    save_expired("a b")
    _ = start_daemon(draft_age: 1h, hold_over: 0)
    wait(500ms)
    id = reviewed_id()
    save_font("b", "glyph z\n")
    restore("a")
    expect ask("status").starts_with("suspended: fonts/b.font is half written\n")
    remove_file("store/fonts/b.font")
    wait(3s)
    expect refusal_of("approve {id}").ends_with("review it again")
    expect_review_of_only("b")
  })
}

test "a restore works while a record is damaged, and leaves it alone" {
  with_small_store(() => {
    save_expired("ring")
    save_quarantined("aring", "component ring\nend\n", 2h)
    record = each("store/.sweeper/keep", "store/.sweeper/approved")
    write_file(record, "nonsense")
    _ = start_daemon(draft_age: 1h, hold_over: 0)
    wait(500ms)
    restore("aring")
    wait(100ms)
    expect live_names() == "aring ring z" and read_file(record) == "nonsense"
  })
}

test "a restore is refused while the daemon waits to start over" {
  with_small_store(() => {
    save_two_of_a()
    _ = start_daemon(draft_age: 1h, hold_over: 0)
    wait(500ms)
    break_store()
    wait(1s)
    expect refusal_of("restore {older}") == ask("why a") and has_both_of_a()
  })
}

test "a restore and its line in the history outlast a kill" {
  with_small_store(() => {
    save_expired("a")
    path = path_of("a")
    _ = start_daemon(interval: 1h, draft_age: 1h, hold_over: 0)
    wait(500ms)
    restore("a")
    kill()
    _ = start_daemon(interval: 1h, draft_age: 1h, hold_over: 0)
    wait(500ms)
    expect live_names() == "a z" and quarantined_names() == "" and history().count(path) == 1
  })
}

test "a hold ends once restores leave few enough waiting" {
  with_small_store(() => {
    save_expired("a b c d")
    _ = start_daemon(draft_age: 1h, hold_over: 2)
    wait(10.5s)
    expect quarantined_names() == "a b c d"
    restore("a")
    restore("b")
    wait(10s)
    expect quarantined_names() == "" and live_names() == "a b z"
  })
}

test "a path with more before or after it isn't taken for the drawing's" {
  with_small_store(() => {
    save_two_of_a()
    _ = start_daemon(draft_age: 1h, hold_over: 0)
    wait(500ms)
    path = each("", "{older} ", " {older}", "{older}\nstatus", "{older} {newer}")
    expect refusal_of("restore '{path}'").starts_with("give the drawing's path") and has_both_of_a()
  })
}

fn is_older_restored() -> Bool {
  drawing_of("a") == "width 400\nend\n"
    and quarantined_names() == "a"
    and read_file("store/{newer}") == "width 500\nend\n"
}

fn has_nothing_moved() -> Bool { live_names() == "z" and has_both_of_a() }

test "a restore works on a full disk, and the log has its line" {
  with_small_store(() => {
    save_two_of_a()
    daemon = start_daemon(draft_age: 1h, hold_over: 0)
    wait(500ms)
    main_host().edit_disk(disk => { disk.fullness = :full })
    expect ask("restore {older}") == "restored glyphs/a.glyph" and is_older_restored()
    expect daemon.stderr().contains("restored {older} as glyphs/a.glyph")
  })
}

test "if any one step of a restore fails, it's either made for good or leaves no trace" {
  with_small_store(() => {
    save_two_of_a()
    path = each(older, newer)
    daemon = start_daemon(draft_age: 1h, hold_over: 0)
    wait(500ms)
    step = each(0..=50)
    main_host().edit_disk(disk => { disk.failing_changes = [step] })
    is_made = run_command("restore store {path}").exit_code == 0
    main_host().edit_disk(disk => { disk.failing_changes = [] })
    if step is 0 | 50 { expect is_made == (step == 50) }  // So no step was left out.

    // A drawing that's put back isn't a draft, so it isn't rescued later.
    if not is_made { wait(10s) }
    power_loss()
    expect is_made == account(daemon).contains(path)
    if is_made {
      expect live_names() == "a z" and quarantined_names() == "a" and path_of("a") != path
    } else {
      expect has_nothing_moved()
    }
  })
}

test "if the disk fails for good during a restore, a refusal says so whenever it may stand" {
  with_small_store(() => {
    save_two_of_a()
    daemon = start_daemon(draft_age: 1h, hold_over: 0)
    wait(500ms)
    syncs = each(0..=8)
    set_disk_fault(:error_after(syncs), optional: true)
    answer = run_command("restore store {older}").stdout
    set_disk_fault(:ok)
    if syncs == 8 { expect answer == "restored glyphs/a.glyph\n" }
    expect if answer.starts_with("restored") { is_older_restored() } else { has_nothing_moved() }

    power_loss()
    if answer.contains("so it may stand") {
      expect account(daemon).contains("a failed restore may stand: {older}")
    } else {
      expect if answer.starts_with("restored") { is_older_restored() } else { has_nothing_moved() }
    }
  })
}

test "whatever interrupts a restore, it stands if it was answered, and has a line if it stands" {
  with_small_store(() => {
    save_two_of_a()
    daemon = start_daemon(interval: 1h, draft_age: 1h, hold_over: 0)
    wait(500ms)
    reply = simulate(() => run_command("restore store {older}"))
    power_loss()
    _ = start_daemon(interval: 1h, draft_age: 1h, hold_over: 0)
    wait(500ms)
    if reply.exit_code == 0 { expect is_older_restored() }
    if reply.stdout.starts_with("error: ") and not reply.stdout.contains("so it may stand") {
      expect has_nothing_moved()
    }

    expect has_nothing_moved()
      or (drawing_of("a") == "width 400\nend\n" and account(daemon).contains(older))
    expect read_file("store/.sweeper/pending") is none
  })
}

test "a drawing that's saved at any step of a restore or its undoing stays live" {
  with_small_store(() => {
    save_two_of_a()
    _ = start_daemon(draft_age: 1h, hold_over: 0)
    wait(500ms)
    (is_in_place, syncs) = (each(false, true), each(2, 3, 9))
    saved = interrupt(
      150,
      () => {
        set_disk_fault(:error_after(syncs), optional: true)
        _ = run_command("restore store {older}")
      },
      () => as_designer(() => {
        path: Path = if is_in_place { "store/glyphs/a.glyph" } else { "next" }
        io.open_to_write(path, durable: false).write_at(0, "width 999\nend\n")
        if not is_in_place { io.rename(path, "store/glyphs/a.glyph", durable: false) }
      }),
    )

    if saved is none { return }
    set_disk_fault(:ok)
    wait(10s)
    expect drawing_of("a") == "width 999\nend\n"
  })
}

test "of staff who restore drawings of one name at once, one gets theirs and the rest are refused" {
  with_small_store(() => {
    save_two_of_a()
    _ = start_daemon(draft_age: 1h, hold_over: 0)
    wait(500ms)
    paths: [Str] = [older, newer, older]
    replies =
      simulate(only: [], () => tasks.map(paths, path => run_command("restore store {path}")))
    expect replies.count(reply => reply.exit_code == 0) == 1
    expect replies.count(reply => reply.stdout.starts_with("error: ")) == 2
    expect is_older_restored() == (replies[1].exit_code != 0) and quarantined_names() == "a"
  })
}

test "a restore in the middle of a sweep stops deletions that were already planned" {
  with_small_store(() => {
    save_expired_chain(450)
    wait(2h)
    daemon = start_daemon(draft_age: 1h, hold_over: 450)
    wait(2.9s)
    slow_down_deletions(daemon, 450, sync_time: 10ms)
    restore("g447")
    set_disk_fault(:ok)
    wait(5s)
    expect live_names() == "g447 g448 g449 z" and quarantined_names() == ""
  })
}

test "a restore is refused until the store has been read" {
  with_small_store(() => {
    save_two_of_a()
    for number in 0..2000 { write_file("store/glyphs/g{number}.glyph", "end\n") }
    _ = start_daemon(interval: 10s, grace: 30s)
    while not as_designer(() => io.exists("store/.sweeper/socket")) { wait(1ms) }
    expect refusal_of("restore {older}") == "suspended: the store is being rescanned"
    expect has_both_of_a()
  })
}
