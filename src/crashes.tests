// Each test kills the daemon, cuts the power or breaks the disk at many points in its work.
import file_details
import io
import server/scenarios {
  kill, main_host, move_clock, power_loss, read_file, run_command, set_disk_fault, wait, write_file,
}
import ./journal
import ./moves { Action, Move }
import ./store { Store }
import ./scenes {
  account, as_designer, ask, drawing_of, history, interrupt, interrupt_at, live_names,
  quarantined_files, quarantined_names, reviewed_id, sample_files, save_font, save_old, save_recent,
  start_daemon, unused, used, with_small_store, with_store,
}

with scenarios

fn restart(grace: Duration = 1h) {
  kill()
  _ = start_daemon(grace: grace)
  wait(1s)
  expect read_file("store/.sweeper/pending") is none
}

fn expect_sample_intact() {
  for (path, contents) in sample_files { expect read_file(path)?.bytes == contents }
}

test "whatever interrupts a quarantine, each drawing is accounted for and can come back" {
  with_store(() => {
    daemon = start_daemon()
    wait(2.5s)
    simulate(() => wait(1s))
    restart()
    for file in quarantined_files() { expect account(daemon).contains("quarantine/{file}") }

    save_font("serif", "glyph ntilde\nend\n")
    wait(1s)
    expect_sample_intact()
  })
}

test "whatever interrupts a rescue, the next run finishes it" {
  with_store(() => {
    _ = start_daemon()
    wait(4s)
    kill()
    save_font("serif", "glyph ntilde\nend\n")
    daemon = simulate(() => {
      started = start_daemon()
      wait(1s)
      started
    })

    restart()
    expect_sample_intact()
    for name in unused.words() {
      expect account(daemon).contains("as glyphs/{name}.glyph")
        or account(daemon).contains("rescue of {name}:")
    }
  })
}

test "whatever interrupts a deletion, each drawing is accounted for" {
  with_store(() => {
    daemon = start_daemon(grace: 1s)
    wait(5.5s)
    expect quarantined_names() == unused
    simulate(() => wait(1s))
    restart(grace: 1s)
    wait(3s)
    expect live_names() == used
    expect as_designer(() => io.list_names("store/quarantine")).is_empty()
    for name in unused.words() {
      expect account(daemon).contains("deleted quarantine/{name}.glyph.")
        or account(daemon).contains("delete of {name}: it was deleted")
        or daemon.stderr().contains("about to delete quarantine/{name}.glyph.")
    }
  })
}

test "a drawing that a power failure left with both names is reported, and expires" {
  with_store(() => {
    _ = start_daemon()
    wait(1s)
    kill()
    as_designer(() => {
      opened = Store.open("store")
      _ = journal.begin(opened, [Move { action: :quarantine, name: "n", since: Moment.from_ms(5) }])
      file_details.make_hard_link("store/glyphs/n.glyph", "store/quarantine/n.glyph.6")
    })

    restart(grace: 1s)
    expect history().contains("it's at both glyphs/n.glyph and quarantine/n.glyph.6")
    wait(10s)
    expect live_names() == used and quarantined_names() == ""
  })
}

test "the next run tells a drawing that was being moved from the others of its name" {
  with_store(() => {
    write_file("store/quarantine/n.glyph.3", "end\n")
    write_file("store/quarantine/n.glyph.9", "end\n")
    (action, name, since, expected) = each(
      (Action.quarantine, "n", 5, "it's at quarantine/n.glyph.9"),
      (Action.quarantine, "n", 10, "it's at glyphs/n.glyph"),
      (Action.quarantine, "gone", 5, "someone else has removed it"),
      (Action.rescue, "n", 9, "it's at quarantine/n.glyph.9"),
      (Action.rescue, "n", 5, "it's at glyphs/n.glyph"),
      (Action.delete, "n", 3, "it's at quarantine/n.glyph.3"),
      (Action.delete, "n", 5, "it was deleted"),
    )

    as_designer(() => {
      opened = Store.open("store")
      opened.make_own_folders()
      _ = journal.begin(opened, [Move { action, name, since: Moment.from_ms(since) }])
    })

    restart()
    expect history().ends_with(" recovered the interrupted {action} of {name}: {expected}\n")
  })
}

test "the next run finds a drawing in quarantine, however the date was set around its batch" {
  with_small_store(() => {
    save_old("store/glyphs/u.glyph", "end\n")
    _ = start_daemon(draft_age: 20s)
    wait(2.5s)
    (before_batch, before_move) =
      each((1h, -1h), (-1h, 1h), (1h, 0s), (-1h, 0s), (0s, 1h), (0s, -1h))
    move_clock(before_batch)

    // On a slow disk, there's time to act between any two steps.
    set_disk_fault(:slow(100ms))
    while read_file("store/.sweeper/pending") is none { wait(10ms) }
    expect drawing_of("u") is not none
    move_clock(before_move)
    while drawing_of("u") is not none { wait(10ms) }
    kill()
    set_disk_fault(:ok)
    expect history() == ""

    restart()
    path = "quarantine/{quarantined_files()[0]}"
    expect history().ends_with(" recovered the interrupted quarantine of u: it's at {path}\n")
  })
}

test "a damaged record of pending moves doesn't stop the work" {
  with_store(() => {
    write_file("store/.sweeper/pending", "nonsense")
    restart()
    wait(3s)
    expect history().contains("was damaged") and quarantined_names() == unused
  })
}

test "a full disk stops neither rescues nor deletions, and the log has the account" {
  with_store(() => {
    daemon = start_daemon(grace: 1s)
    wait(4s)
    main_host().edit_disk(disk => {
      disk.files["store/fonts/serif.font"] = copy "glyph n\nend\n".bytes
      disk.fullness = :full
    })

    wait(4s)
    expect live_names() == "acute e eacute n" and quarantined_names() == ""
    expect daemon.stderr().contains("deleted quarantine/tilde.glyph.")
  })
}

test "a drawing that's quarantined on a full disk just before a kill is accounted for" {
  with_store(() => {
    daemon = start_daemon()
    wait(2.5s)
    main_host().edit_disk(disk => { disk.fullness = :full })
    _ = interrupt_at(20, () => wait(1s), () => kill())
    restart()
    expect quarantined_names() == "n"
    expect account(daemon).contains("quarantine/n.glyph.")
  })
}

test "wherever a kill comes, each file that entered or left quarantine is named, on any disk" {
  with_store(() => {
    write_file("store/quarantine/old.glyph.5", "end\n")
    write_file("store/quarantine/back.glyph.5", "end\n")
    write_file("store/serif.font", "glyph back\nend\n")
    first = start_daemon()
    wait(2.9s)
    before = quarantined_files()
    is_full = each(false, true)
    killed = interrupt(
      250,
      () => {
        if is_full {
          main_host().edit_disk(disk => { disk.fullness = :full })
        }

        as_designer(() => io.rename("store/serif.font", "store/fonts/serif.font"))
        wait(1s)
      },
      () => kill(),
    )

    // So there was a move of each kind.
    if killed is none {
      expect quarantined_names() == unused and live_names().contains("back")
    }

    kill()
    second = start_daemon()
    wait(1s)
    after = quarantined_files()
    said = account(first) + second.stderr()
    for file in after.filter(file => not before.has(file)) { expect said.contains(file) }
    for file in before.filter(file => not after.has(file)) {
      expect said.contains(file) or said.contains("of {file.cut('.').0}:")
    }
  })
}

test "whatever interrupts a change, it stands if it was answered, and has a line if it stands" {
  with_small_store(() => {
    save_recent("a")
    daemon = start_daemon(hold_over: 0)
    wait(500ms)
    expect ask("keep z") == "keeping z"
    (command, answer, question, changed): (Text, Str, Str, Str) = each(
      ("keep store a", "keeping a", "kept", "a\nz"),
      ("release store z", "released z", "kept", ""),
      ("approve store {reviewed_id()}", "approved 1", "review", "0 waiting"),
    )

    before = ask(question)
    reply = simulate(() => run_command(command))
    power_loss()
    _ = start_daemon(hold_over: 0)
    wait(500ms)
    after = ask(question)
    expect after == changed or (after == before and reply.exit_code != 0)
    expect account(daemon).contains(answer) == (after == changed)
    expect read_file("store/.sweeper/pending-change") is none
  })
}
