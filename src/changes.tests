import tasks
import server/scenarios {
  kill, main_host, power_loss, read_file, remove_file, run_command, set_disk_fault, wait,
  write_file,
}
import ./scenes {
  as_designer, ask, break_store, history, live_names, quarantined_files, quarantined_names,
  refusal_of, save_expired, save_expired_chain, save_font, save_old, save_quarantined,
  slow_down_deletions, start_daemon, with_small_store,
}

with scenarios

test "a kept glyph comes back with its components, and stays until it's released" {
  with_small_store(() => {
    save_expired("a b c ring")
    save_quarantined("aring", "component ring\nend\n", 2h)
    before = quarantined_files()
    _ = start_daemon(hold_over: 2)
    wait(500ms)
    expect ask("keep aring") == "keeping aring" and ask("keep aring") == "keeping aring"
    wait(100ms)
    expect live_names() == "aring ring z"
    expect ask("why ring") == """
      ring is kept:
        aring is on the keep list
        aring has the component ring
      """

    kill()
    _ = start_daemon(hold_over: 2)
    wait(500ms)
    expect ask("kept") == "aring"
    wait(10s)
    expect live_names() == "aring ring z"
    expect refusal_of("keep nosuch") == "there's no drawing of nosuch"
    expect refusal_of("release ring") == "ring isn't on the keep list"

    expect ask("release aring") == "released aring" and run_command("kept store").stdout == ""
    wait(10s)
    expect quarantined_names() == "a aring b c ring"
    expect quarantined_files().count(file => not before.has(file)) == 2
    expect history().count(" keeping aring\n") == 1 and history().count(" released aring\n") == 1
  })
}

test "kept gives every name in byte order, even end, and even if its drawing has gone" {
  with_small_store(() => {
    save_expired("end a B")
    _ = start_daemon(hold_over: 0)
    wait(500ms)
    for name in "z end a B".words() { expect ask("keep {name}") == "keeping {name}" }
    remove_file("store/glyphs/z.glyph")
    wait(2s)
    expect ask("keep z") == "keeping z" and ask("kept") == "B\na\nend\nz"
  })
}

test "a full disk refuses a keep, and a damaged keep list refuses every change" {
  with_small_store(() => {
    save_expired("k q")
    _ = start_daemon(hold_over: 0)
    wait(500ms)
    main_host().edit_disk(disk => { disk.fullness = :full })
    expect refusal_of("keep k").starts_with("the change can't be saved: ")
    expect ask("kept") == "" and history() == ""
    main_host().edit_disk(disk => { disk.fullness = :not_full })
    expect ask("keep k") == "keeping k"
    wait(100ms)
    expect live_names() == "k z"

    kill()
    whole = read_file("store/.sweeper/keep") else panic("the keep list was saved")
    write_file("store/.sweeper/keep", whole.first_bytes(whole.size / 2))
    _ = start_daemon(hold_over: 0)
    wait(500ms)
    expect ask("status").starts_with("suspended: .sweeper/keep is damaged\n")
    for request in ["keep z", "release k", "kept"] {
      expect refusal_of(request) == ".sweeper/keep is damaged"
    }

    wait(10s)
    save_font("b", "glyph q\nend\n")
    wait(100ms)
    expect live_names() == "k q z"

    remove_file("store/.sweeper/keep")
    wait(10s)
    expect not ask("status").contains("suspended") and quarantined_names() == "k"
  })
}

test "a change is undone if its save fails at any step, and is made if it's answered" {
  with_small_store(() => {
    save_expired("a b")
    _ = start_daemon(hold_over: 0)
    wait(500ms)
    expect ask("keep a") == "keeping a"
    wait(100ms)
    (command, changed) = each(("keep store b", "a\nb"), ("release store a", ""))
    step = each(0..=60)
    main_host().edit_disk(disk => { disk.failing_changes = [step] })
    is_made = run_command(command).exit_code == 0
    main_host().edit_disk(disk => { disk.failing_changes = [] })
    wait(6s)
    expect ask("kept") == if is_made { changed } else { "a" }
    expect is_made or not (history().contains("keeping b") or history().contains("released a"))
    if step is 0 | 60 { expect is_made == (step == 60) }  // So no step was left out.
  })
}

test "the keep list is refused while the daemon waits to start over" {
  with_small_store(() => {
    _ = start_daemon(hold_over: 0)
    wait(500ms)
    expect ask("keep z") == "keeping z"
    break_store()
    wait(1s)
    expect refusal_of(each("keep z", "release z", "kept")) == ask("why z")
    expect ask("review") == ask("why z")
  })
}

test "staff who keep and release at once lose none of each other's changes" {
  with_small_store(() => {
    save_expired("a b")
    _ = start_daemon(hold_over: 0)
    wait(500ms)
    expect ask("keep z") == "keeping z"
    commands: [Str] = ["keep store a", "release store z", "keep store b", "release store z"]
    replies = simulate(only: [], () => tasks.map(commands, command => run_command(command)))
    expect replies.count(reply => reply.exit_code == 0) == 3 and ask("kept") == "a\nb"
  })
}

test "a keep that comes in the middle of a sweep stops deletions that were already planned" {
  with_small_store(() => {
    save_expired_chain(450)
    wait(1s)
    daemon = start_daemon(hold_over: 450)
    wait(2.9s)
    slow_down_deletions(daemon, 450, sync_time: 10ms)
    expect ask("keep g447") == "keeping g447"
    set_disk_fault(:ok)
    wait(5s)
    expect live_names() == "g447 g448 g449 z" and quarantined_names() == ""
  })
}

test "if the disk fails for good during a change, a refusal says so whenever it may stand" {
  with_small_store(() => {
    _ = start_daemon(hold_over: 0)
    wait(500ms)
    syncs = each(0..=8)
    set_disk_fault(:error_after(syncs), optional: true)
    answer = run_command("keep store z").stdout
    set_disk_fault(:ok)
    expect (ask("kept") == "z") == (answer == "keeping z\n" or answer.contains("so it may stand"))
    if syncs == 8 { expect answer == "keeping z\n" }

    expect ask("keep z") == "keeping z"
    power_loss()
    _ = start_daemon(hold_over: 0)
    wait(500ms)
    expect ask("kept") == "z"
  })
}

test "a flawed drawing suspends sweeping for as long as it's on the keep list" {
  with_small_store(() => {
    save_old("store/glyphs/x.glyph", "widht 5\nend\n")
    _ = start_daemon(interval: 1h, draft_age: 1h)
    wait(500ms)
    expect not ask("status").contains("suspended:")
    expect ask("keep x") == "keeping x"
    expect ask("status")
      .starts_with("suspended: glyphs/x.glyph is half written or has a mistake, at line 1\n")
    expect ask("release x") == "released x"
    expect not ask("status").contains("suspended:")
  })
}

// Returns the history's lines without their times.
fn entries_in(path: Str) -> List<Text> {
  (read_file(path) else "").lines().map(line => copy line.cut(' ').1 else "")
}

test "a history that's moved elsewhere is left as it was, and a new one is begun" {
  with_small_store(() => {
    save_old("store/quarantine/c.glyph.1000000000123", "end\n")
    save_old("store/glyphs/u.glyph", "end\n")
    _ = start_daemon(draft_age: 1h)
    wait(500ms)
    expect ask("keep z") == "keeping z"
    as_designer(() => io.rename("store/.sweeper/history", "moved"))
    wait(4s)
    expect entries_in("moved") == ["keeping z"]
    expect entries_in("store/.sweeper/history") == [
      "deleted quarantine/c.glyph.1000000000123",
      "quarantined glyphs/u.glyph as quarantine/{quarantined_files()[0]}",
    ]
  })
}
