import file_details
import server/scenarios {
  becomes_true, main_host, move_clock, read_file, run_command, set_disk_fault, start_command, wait,
  write_file,
}
import ./scenes {
  as_designer, ask, break_store, drawing_of, everything, live_names, quarantined_files,
  quarantined_names, repair_store, save_font, save_glyph, start_daemon, unused, used, with_store,
}

with scenarios

test "unused drawings are quarantined, and come back with their components" {
  with_store(() => {
    _ = start_daemon(interval: 10s, grace: 30s)
    wait(9s)
    expect live_names() == everything
    wait(3s)
    expect live_names() == used and quarantined_names() == unused

    save_font("serif", "glyph ntilde\nend\n")
    wait(500ms)
    expect live_names() == everything and quarantined_names() == ""
    expect drawing_of("tilde") == "width 4\nend\n"
  })
}

test "what was wanted while the daemon was stopped comes back when it starts" {
  with_store(() => {
    first = start_daemon(interval: 10s, grace: 30s)
    wait(12s)
    first.signal(:term)
    expect first.wait_for_exit(1s) == 0
    save_glyph("e", "alternate n\nend\n")
    _ = start_daemon(interval: 10s, grace: 30s)
    wait(1s)
    expect live_names() == "acute e eacute n"
  })
}

test "a rescue leaves a newer drawing alone, and follows its components" {
  with_store(() => {
    _ = start_daemon(interval: 10s, grace: 30s)
    wait(12s)
    save_glyph("ntilde", "component n\nend\n")
    save_font("serif", "glyph ntilde\nend\n")
    wait(1s)
    expect drawing_of("ntilde") == "component n\nend\n"
    expect live_names() == "acute e eacute n ntilde" and quarantined_names() == "ntilde tilde"
  })
}

test "a half-written manifest suspends sweeping until it's whole" {
  with_store(() => {
    save_font("serif", "glyph n\ngly")
    _ = start_daemon(interval: 10s, grace: 30s)
    wait(35s)
    expect live_names() == everything
    save_font("serif", "glyph n\nglyph tilde\nend\n")
    wait(2s)
    expect quarantined_names() == "ntilde"
  })
}

test "rescues go on while sweeping is suspended" {
  with_store(() => {
    _ = start_daemon(interval: 10s, grace: 30s)
    wait(12s)
    save_font("broken", "gly")
    save_font("serif", "glyph n\nend\n")
    wait(1s)
    expect live_names() == "acute e eacute n"
  })
}

test "a rescue that fails is tried again, and is only recorded once it's made" {
  with_store(() => {
    daemon = start_daemon(interval: 1m)
    wait(62s)
    as_designer(() => file_details.chmod("store/glyphs", 0o555))
    save_font("serif", "glyph n\nend\n")
    wait(1s)
    expect daemon.stderr().contains("can't rescue n")
    expect ask("status").starts_with("suspended: n is waiting to be rescued")

    as_designer(() => file_details.chmod("store/glyphs", 0o755))
    wait(11s)
    expect live_names() == "acute e eacute n"
    expect read_file("store/.sweeper/history")?.count("rescued") == 1
  })
}

test "a font that's moved aside during a save keeps its glyphs" {
  with_store(() => {
    save_font("serif", "glyph ntilde\nend\n")
    daemon = start_daemon(interval: 10s, grace: 30s)
    wait(9.7s)
    as_designer(() => io.rename("store/fonts/serif.font", "store/fonts/serif.font~"))
    wait(800ms)
    expect live_names() == everything
    save_font("serif", "glyph ntilde\nend\n")
    wait(5s)
    expect live_names() == everything and daemon.stderr() == ""
  })
}

test "a drawing that's moved aside during a save doesn't get an older one in its place" {
  with_store(() => {
    write_file("store/quarantine/e.glyph.5", "width 99\nend\n")
    wait(1s)
    _ = start_daemon(interval: 10s, grace: 30s)
    wait(1s)
    as_designer(() => io.rename("store/glyphs/e.glyph", "store/glyphs/e.glyph~"))
    wait(50ms)
    expect drawing_of("e") is none
    save_glyph("e", "width 2\nend\n")
    wait(5s)
    expect read_file("store/quarantine/e.glyph.5") == "width 99\nend\n"
  })
}

test "a font that's moved aside before the daemon has read its last save keeps its glyphs" {
  with_store(() => {
    daemon = start_daemon(interval: 3s, grace: 1s)
    wait(7.7s)
    daemon.signal(:stop)
    save_font("serif", "glyph ntilde\nend\n")
    wait(2s)
    as_designer(() => io.rename("store/fonts/serif.font", "store/fonts/serif.font~"))
    daemon.signal(:cont)
    wait(50ms)
    save_font("serif", "glyph ntilde\nend\n")
    wait(1s)
    expect live_names() == everything
  })
}

test "a draft stays until it's old" {
  with_store(() => {
    save_glyph("ntilde", "component n\nend\n")
    _ = start_daemon(interval: 10s, draft_age: 30s)
    wait(25s)
    expect quarantined_names() == "tilde"
    wait(20s)
    expect quarantined_names() == unused
  })
}

test "sweeping waits while the fonts folder is away" {
  with_store(() => {
    daemon = start_daemon(interval: 10s, grace: 30s)
    wait(1s)
    break_store()
    wait(30s)
    expect live_names() == everything and daemon.stderr().contains("suspended")
    repair_store()
    wait(20s)
    expect live_names() == used
  })
}

test "the daemon refuses a store that's in use, or isn't one" {
  with_store(() => {
    _ = start_daemon(interval: 10s, grace: 30s)
    wait(1s)
    second = run_command("serve store")
    expect second.exit_code == 1 and second.stderr.contains("another sweeper")
    expect run_command("serve store/glyphs").exit_code == 1
    expect run_command("serve store --interval 0s").exit_code == 2
  })
}

test "a drawing is deleted only after its whole grace period, even across a restart" {
  with_store(() => {
    first = start_daemon(interval: 10s, grace: 30s)
    wait(12s)
    first.signal(:kill)
    _ = start_daemon(interval: 10s, grace: 30s)
    wait(28s)
    expect quarantined_names() == unused
    wait(12s)
    expect quarantined_names() == "" and live_names() == used
  })
}

test "setting the clock doesn't shorten a grace period" {
  with_store(() => {
    _ = start_daemon(interval: 10s, grace: 1m)
    wait(1s)
    move_clock(-45s)
    wait(11s)
    move_clock(48h)
    wait(55s)
    expect quarantined_names() == unused
    wait(20s)
    expect quarantined_names() == ""
  })
}

test "setting the clock doesn't shorten a grace period, even if the daemon then starts over" {
  with_store(() => {
    _ = start_daemon(interval: 10s)
    wait(12s)
    move_clock(48h)
    break_store()
    wait(1s)
    repair_store()
    wait(1m)
    expect quarantined_names() == unused
  })
}

test "by default a drawing is a draft for a day, and then stays in quarantine for a week" {
  with_store(() => {
    _ = start_command("serve store")
    wait(23.9h)
    expect live_names() == everything
    wait(1.2h)
    expect quarantined_names() == unused
    wait(166.8h)
    expect quarantined_names() == unused
    wait(2.2h)
    expect quarantined_names() == "" and live_names() == used
  })
}

test "the fresh check finds a font that the watch never reported" {
  with_store(() => {
    _ = start_daemon(interval: 10s, grace: 30s)
    wait(40s)
    main_host().edit_disk(disk => {
      disk.files["store/fonts/serif.font"] = copy "glyph ntilde\nend\n".bytes
    })

    wait(1s)
    expect quarantined_names() == unused
    wait(10s)
    expect live_names() == everything
  })
}

test "a sweep that was suspended for longer than the interval checks again" {
  with_store(() => {
    save_font("broken", "gly")
    _ = start_daemon(interval: 10s, grace: 30s)
    wait(15s)
    main_host().edit_disk(disk => {
      disk.files["store/fonts/serif.font"] = copy "glyph ntilde\nend\n".bytes
    })

    wait(10s)
    save_font("broken", "end\n")
    wait(1s)
    expect live_names() == everything
  })
}

test "sweeping goes on soon after a file can be read again, though no event says so" {
  with_store(() => {
    is_font = each(true, false)
    path = if is_font { "store/fonts/sans.font" } else { "store/glyphs/e.glyph" }
    daemon = start_daemon(interval: 10s, grace: 30s)
    wait(10.5s)
    daemon.signal(:stop)
    if is_font { save_font("sans", "glyph eacute\nend\n") } else { save_glyph("e", "end\n") }
    main_host().edit_disk(disk => { disk.denied = [copy path] })
    daemon.signal(:cont)
    wait(3s)
    expect live_names() == everything
    expect ask("status").contains("can't be read")
    main_host().edit_disk(disk => { disk.denied = [] })
    wait(2s)
    expect live_names() == used
  })
}

test "a half-written manifest holds back deletions" {
  with_store(() => {
    _ = start_daemon(interval: 10s, grace: 30s)
    wait(12s)
    save_font("serif", "glyph nti")
    wait(1m)
    expect quarantined_names() == unused
    save_font("serif", "glyph ntilde\nend\n")
    wait(1s)
    expect live_names() == everything
  })
}

test "a sweep that takes longer than the interval runs to its end" {
  with_store(() => {
    for number in 0..450 { write_file("store/glyphs/n{number}.glyph", "end\n") }
    wait(1s)
    daemon = start_daemon(interval: 100ms)
    wait(1s)
    set_disk_fault(:slow(200ms))
    expect becomes_true(1m, () => live_names() == used)
    expect daemon.stderr() == "sweeping: 0 to delete, 453 to quarantine\n"
  })
}

test "the daemon exits if the store is moved, even while it's suspended" {
  with_store(() => {
    daemon = start_daemon(interval: 10s, grace: 30s)
    wait(1s)
    if each(false, true) { break_store() }
    wait(1s)
    as_designer(() => io.rename("store", "elsewhere"))
    expect daemon.wait_for_exit(10s) == 1 and daemon.stderr().contains("moved or removed")
  })
}

test "a drawing that can't be deleted keeps its components, and theirs" {
  with_store(() => {
    save_glyph("tilde", "component wave\nend\n")
    save_glyph("wave", "end\n")
    daemon = start_daemon(interval: 3s, grace: 1s)
    wait(7.7s)
    ntilde = quarantined_files()[1]
    main_host().edit_disk(disk => { disk.denied = ["store/quarantine/{ntilde}"] })
    wait(1s)
    expect daemon.stderr().contains("can't delete ntilde")
    expect quarantined_names() == "n ntilde tilde wave"

    main_host().edit_disk(disk => { disk.denied = [] })
    wait(5s)
    expect quarantined_names() == ""
  })
}

test "an alternate that's made from its base keeps it, if its own deletion fails" {
  with_store(() => {
    write_file("store/quarantine/a.glyph.5", "alternate swash\nend\n")
    write_file("store/quarantine/swash.glyph.5", "component a\nend\n")
    wait(1s)
    daemon = start_daemon(interval: 3s)
    wait(3.7s)
    main_host().edit_disk(disk => { disk.denied = ["store/quarantine/swash.glyph.5"] })
    wait(1s)
    expect daemon.stderr().contains("can't delete swash")
    main_host().edit_disk(disk => { disk.denied = [] })
    save_font("serif", "glyph swash\nend\n")
    wait(1s)
    expect live_names() == "a acute e eacute swash"
  })
}

test "SIGINT, SIGHUP and SIGTERM each stop the daemon with exit code 0" {
  with_store(() => {
    daemon = start_daemon(interval: 10s, grace: 30s)
    wait(1s)
    daemon.signal(each(:int, :hup, :term))
    expect daemon.wait_for_exit(1s) == 0
  })
}
