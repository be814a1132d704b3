// Each test pauses the daemon before each of its file operations in turn, while a designer saves.
import io
import server/scenarios { kill, main_host, power_loss, read_file, set_disk_fault, wait, write_file }
import ./scenes {
  as_designer, ask, drawing_of, everything, interrupt, interrupt_at, live_names, quarantined_files,
  quarantined_names, reviewed_id, save_expired, save_font, save_glyph, save_old, start_daemon,
  unused, used, with_small_store, with_store,
}

with scenarios

// Runs `save` just before one of the file operations in the next `time`, or else after them all.
fn race(operations: Int, time: Duration, save: concurrent fn()) {
  if interrupt(operations, () => wait(time), save) is none { save() }
}

test "a font that's saved while its glyphs are being quarantined gets them back" {
  with_store(() => {
    _ = start_daemon(interval: 10s, grace: 30s)
    wait(10.7s)
    race(120, 1s, () => save_font("serif", "glyph ntilde\nend\n"))
    wait(2s)
    expect live_names() == everything and quarantined_names() == ""
  })
}

test "a font that's saved while a glyph is still on the disk gets it back, with its components" {
  with_store(() => {
    _ = start_daemon(interval: 3s, grace: 1s)
    wait(7.7s)
    expect quarantined_names() == unused
    race(120, 1s, () => {
      save_font("serif", "glyph ntilde\nend\n")
      if quarantined_names().contains("ntilde") { as_designer(() => io.save("in_time", "")) }
    })

    wait(2s)
    if read_file("in_time") is not none {
      expect live_names() == everything
      expect drawing_of("ntilde") == "component n\ncomponent tilde\nend\n"
    }
  })
}

test "a manifest that's begun at any step of a sweep lets at most one more drawing into quarantine" {
  with_store(() => {
    _ = start_daemon(interval: 10s, grace: 30s)
    wait(10.7s)
    race(120, 1s, () => {
      save_font("serif", "gly")
      write_file("moved", quarantined_names())
    })

    // That one's look came before the save.
    wait(2s)
    moved = read_file("moved") else panic("nothing was saved")
    expect quarantined_names().words().count() <= moved.words().count() + 1

    save_font("serif", "end\n")
    wait(500ms)
    expect quarantined_names() == unused
  })
}

test "a manifest that's begun during the deletions holds up the rest of them until it's whole" {
  with_store(() => {
    _ = start_daemon(interval: 3s, grace: 1s)
    wait(7.7s)
    race(120, 1s, () => {
      save_font("serif", "gly")
      write_file("left", quarantined_names())
    })

    // The last deletion is undone too, if the save came before the look that confirms it.
    left = read_file("left") else panic("nothing was saved")
    kept = quarantined_names()
    expect left.words().all(name => kept.words().has(name))
    expect kept.words().count() <= left.words().count() + 1

    save_font("serif", "end\n")
    wait(500ms)
    expect quarantined_names() == ""
  })
}

type Mishap = failed_look | failed_look_and_full_disk | failed_look_and_signal

// Without its marker, the daemon's next look at the disk fails.
fn remove_marker() {
  as_designer(() => {
    for name in io.list_names("store/.sweeper") {
      if name.starts_with("marker.") { io.remove("store/.sweeper/{name}") }
    }
  })
}

test "a deletion that a save raced is undone, even if the daemon then fails" {
  with_store(() => {
    daemon = start_daemon(interval: 3s, grace: 1s)
    wait(7.7s)
    mishap = each(Mishap.all)
    race(120, 1s, () => {
      if not quarantined_names().contains("ntilde") { return }
      save_font("serif", "glyph ntilde\nend\n")
      remove_marker()
      match mishap {
        :failed_look => {}
        :failed_look_and_full_disk => main_host().edit_disk(disk => { disk.fullness = :full })
        :failed_look_and_signal => daemon.signal(:term)
      }
    })

    if read_file("store/fonts/serif.font") is none { return }
    wait(1s)
    main_host().edit_disk(disk => { disk.fullness = :not_full })
    wait(1.5s)
    expect quarantined_names() == unused  // It hasn't started over yet.

    if mishap is :failed_look_and_signal { _ = start_daemon(interval: 10s, grace: 30s) }
    wait(5s)
    expect live_names() == everything
    expect drawing_of("ntilde") == "component n\ncomponent tilde\nend\n"
  })
}

test "a raced deletion is undone, even if the daemon has to exit while the disk is full" {
  with_store(() => {
    daemon = start_daemon(interval: 3s, grace: 1s)
    wait(7.7s)
    race(120, 1s, () => {
      if not quarantined_names().contains("ntilde") { return }
      save_font("serif", "glyph ntilde\nend\n")
      remove_marker()
      main_host().edit_disk(disk => { disk.fullness = :full })
      daemon.signal(:term)
    })

    if read_file("store/fonts/serif.font") is none { return }
    wait(1m)
    main_host().edit_disk(disk => { disk.fullness = :not_full })
    _ = start_daemon(interval: 10s, grace: 30s)
    wait(1s)
    expect live_names() == everything
  })
}

test "a drawing that was there when its font was saved survives a crash in the next steps" {
  set_time_limit(120s)
  with_store(() => {
    _ = start_daemon(interval: 3s, grace: 1s)
    wait(7.7s)
    race(120, 1s, () => {
      if not quarantined_names().contains("ntilde") { return }
      save_font("serif", each("glyph ntilde\nend\n", "glyph nti"))
      set_disk_fault(:stalled("store"))
    })

    if read_file("store/fonts/serif.font") is none { return }
    is_power_loss = each(false, true)
    crashed = interrupt_at(
      each(1..=20),
      () => {
        set_disk_fault(:ok)
        wait(5s)
      },
      () => if is_power_loss { power_loss() } else { kill() },
    )

    expect crashed is not none
    save_font("serif", "glyph ntilde\nend\n")
    _ = start_daemon(interval: 10s, grace: 30s)
    wait(1s)
    expect live_names() == everything
    expect drawing_of("ntilde") == "component n\ncomponent tilde\nend\n"
  })
}

test "a drawing that's saved during its name's rescue isn't overwritten" {
  with_store(() => {
    first = start_daemon(interval: 10s, grace: 30s)
    wait(12s)
    first.signal(:kill)
    save_font("serif", "glyph n\nend\n")
    _ = start_daemon(interval: 10s, grace: 30s)
    race(200, 1s, () => save_glyph("n", "width 99\nend\n"))
    wait(2s)
    expect drawing_of("n") == "width 99\nend\n"
  })
}

test "a drawing that's saved as its old version is being quarantined is the one that a font gets" {
  with_store(() => {
    _ = start_daemon(interval: 10s, grace: 30s)
    wait(10.7s)
    race(120, 1s, () => save_glyph("n", "width 99\nend\n"))
    wait(15s)
    save_font("serif", "glyph n\nend\n")
    wait(1s)
    expect drawing_of("n") == "width 99\nend\n"
  })
}

// It has an old date, and the component ntilde.
fn bring_in(name: Str) {
  save_old("laptop.glyph", "component ntilde\nend\n")
  as_designer(() => io.rename("laptop.glyph", "store/glyphs/{name}.glyph"))
}

test "a drawing that's brought in at any step of a sweep stays, with all that it uses" {
  with_store(() => {
    save_old("store/glyphs/sketch.glyph", "end\n")
    wait(1m)
    _ = start_daemon(interval: 3s, grace: 1s, draft_age: 1m)
    wait(each(3.7s, 7.7s))
    race(150, 1s, () => {
      bring_in("sketch")
      if live_names().contains("ntilde") or quarantined_names().contains("ntilde") {
        write_file("in_time", "")
      }
    })

    wait(58s)
    expect drawing_of("sketch") == "component ntilde\nend\n"
    if read_file("in_time") is not none {
      expect live_names() == "acute e eacute n ntilde sketch tilde"
    }

    wait(12s)
    expect live_names() == used
  })
}

test "a drawing that's brought in at any step of its name's rescue is a draft" {
  with_store(() => {
    write_file("store/quarantine/sketch.glyph.5", "end\n")
    wait(1m)
    daemon = start_daemon(interval: 3s, draft_age: 1m)
    wait(1s)
    daemon.signal(:stop)
    save_font("serif", "glyph sketch\nend\n")
    daemon.signal(:cont)
    race(120, 500ms, () => bring_in("sketch"))
    save_font("serif", "end\n")
    wait(10s)
    expect drawing_of("sketch") == "component ntilde\nend\n"
      and quarantined_names() is "" | "sketch"
  })
}

test "a file or folder that's away for under a second loses nothing, and its name stays free" {
  with_store(() => {
    write_file("store/quarantine/e.glyph.5", "width 99\nend\n")
    write_file("store/fonts/old/serif.font", "end\n")
    wait(1s)
    _ = start_daemon(interval: 3s, grace: 1s)
    wait(7.7s)
    (saved, contents, away): (Path, Str, Path) = each(
      ("store/glyphs/e.glyph", "alternate ntilde\nend\n", "store/glyphs/e.glyph"),
      ("store/fonts/old/serif.font", "glyph ntilde\nend\n", "store/fonts/old/serif.font"),
      ("store/fonts/old/serif.font", "glyph ntilde\nend\n", "store/fonts/old"),
    )

    is_moved = each(true, false)
    race(120, 1s, () => {
      if not quarantined_names().contains("ntilde") { return }
      as_designer(() => {
        io.save(saved, contents)
        if is_moved { io.rename(away, "aside") } else { io.remove_tree(away) }
        io.save("in_time", "")
      })
    })

    if read_file("in_time") is none { return }
    as_designer(() => {
      io.make_folders("store/fonts/old")
      io.save_new(saved, contents)
    })

    wait(3s)
    expect live_names() == everything and quarantined_files() == ["e.glyph.5"]
  })
}

test "a signal leaves no batch unfinished, and no drawing hidden" {
  with_store(() => {
    daemon = start_daemon(interval: 3s, grace: 1s)
    wait(each(3.7s, 7.7s))
    race(120, 1s, () => daemon.signal(:term))
    expect daemon.wait_for_exit(1s) == 0 and read_file("store/.sweeper/pending") is none
    expect as_designer(() => io.list_names("store/quarantine")) == quarantined_files()
    expect quarantined_names() == unused or quarantined_names() == ""
  })
}

test "a sweep waits for its rescan, however long that takes" {
  with_store(() => {
    for number in 0..1200 { write_file("store/glyphs/notes{number}.glyph", "end\n") }
    daemon = start_daemon(interval: 3s, draft_age: 1m)
    wait(2.5s)
    main_host().edit_disk(disk => {
      disk.files["store/fonts/unreported.font"] = copy "glyph ntilde\nend\n".bytes
    })

    stalled = interrupt_at(100, () => wait(5s), () => wait(1.5s))
    expect stalled is not none
    expect live_names().contains("ntilde") and daemon.stderr() == ""
  })
}

test "a deletion that's undone at any step keeps its approval, and what's held stays" {
  with_small_store(() => {
    save_expired("a b")
    _ = start_daemon(hold_over: 0)
    wait(500ms)
    expect ask("approve {reviewed_id()}") == "approved 2"
    kill()
    save_expired("held")
    _ = start_daemon(hold_over: 0)
    wait(2.7s)
    is_killed = each(false, true)
    race(120, 1s, () => if is_killed { kill() } else { save_font("b", "gly") })

    if is_killed {
      _ = start_daemon(hold_over: 0)
      wait(500ms)
    }

    wait(5s)
    save_font("b", "end\n")
    wait(5s)
    expect quarantined_names() == "held"
  })
}
