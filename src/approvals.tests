import io
import server/scenarios { kill, main_host, read_file, remove_file, run_command, wait, write_file }
import ./holds
import ./records
import ./scenes {
  as_designer, ask, history, live_names, quarantined_files, quarantined_names, refusal_of,
  reviewed_id, save_expired, save_font, save_quarantined, save_recent, slow_down_deletions,
  start_daemon, with_small_store,
}

with scenarios

fn approve_all() -> Text { ask("approve {reviewed_id()}") }

test "an ID is refused once the list has changed, even if it has the same names again" {
  with_small_store(() => {
    save_expired("a b c d")
    _ = start_daemon(hold_over: 2)
    wait(500ms)
    id = reviewed_id()
    save_font("b", "glyph a\nend\n")
    wait(100ms)
    expect live_names() == "a z" and refusal_of("approve {id}").ends_with("review it again")

    save_font("b", "end\n")
    wait(3s)
    expect quarantined_names() == "a b c d" and ask("review").contains("\n4 waiting, ")
    expect refusal_of("approve {id}").ends_with("review it again")
    wait(10s)
    expect quarantined_names() == "a b c d"
  })
}

test "an approval waits for the grace period, outlasts a kill, and covers one stay" {
  with_small_store(() => {
    save_recent("a b c")
    _ = start_daemon(hold_over: 0)
    wait(500ms)
    expect approve_all() == "approved 3"
    wait(10s)
    expect quarantined_names() == "a b c"
    save_font("b", "glyph a\nend\n")
    wait(100ms)
    expect live_names() == "a z"
    save_font("b", "end\n")
    wait(6s)
    expect quarantined_names() == "a b c"

    kill()
    _ = start_daemon(grace: 0s, hold_over: 0)
    wait(10.5s)
    expect quarantined_names() == "a"
    expect ask("review").starts_with("quarantine/a.glyph.")
      and ask("review").contains("\n1 waiting, ")
  })
}

test "a held drawing keeps its components, even approved ones" {
  with_small_store(() => {
    save_recent("ring x")
    _ = start_daemon(hold_over: 0)
    wait(500ms)
    expect approve_all() == "approved 2"
    kill()
    save_quarantined("aring", "component ring\nend\n", 2h)
    _ = start_daemon(grace: 0s, hold_over: 0)
    wait(500ms)
    expect ask("preview") == """
      delete quarantine/{quarantined_files()[2]}
      held: 1 waiting for approval
      1 to delete, 0 to quarantine
      """
    expect ask("why x").ends_with("and the next sweep will delete it")

    wait(10s)
    expect quarantined_names() == "aring ring"
    expect ask("why aring").ends_with("and is waiting for approval")
    expect ask("why ring")
      .ends_with("and stays until the unused drawings that refer to it can go too")

    expect approve_all() == "approved 1"
    wait(10s)
    expect quarantined_names() == ""
    expect history().cut_text("deleted quarantine/aring").1?.contains("deleted quarantine/ring")
      == true
  })
}

test "a suspension refuses an approval but not a keep, and the keep list isn't a font" {
  with_small_store(() => {
    save_expired("a b c d")
    _ = start_daemon(hold_over: 2)
    wait(500ms)
    id = reviewed_id()
    save_font("b", "glyph z\n")
    expect ask("review") == "suspended: fonts/b.font is half written"
    expect refusal_of("approve {id}") == "sweeping is suspended, and `review` says why"
    expect ask("keep a") == "keeping a"
    wait(100ms)
    expect live_names() == "a z"

    for font in ["a", "b"] { remove_file("store/fonts/{font}.font") }
    wait(3s)
    expect ask("status").starts_with("suspended: there are no fonts\nfonts: 0\n")
    expect ask("kept") == "a" and ask("release a") == "released a"
  })
}

test "a keep outranks an approval" {
  with_small_store(() => {
    save_expired("a b")
    _ = start_daemon(hold_over: 0)
    wait(500ms)
    expect approve_all() == "approved 2" and ask("keep a") == "keeping a"
    wait(10s)
    expect live_names() == "a z" and quarantined_names() == ""
  })
}

test "damaged approvals refuse every change, but the keep list can still be read" {
  with_small_store(() => {
    save_expired("a")
    _ = start_daemon(hold_over: 0)
    wait(500ms)
    expect ask("keep z") == "keeping z"
    id = reviewed_id()
    write_file("store/.sweeper/approved", "nonsense")
    expect refusal_of(each("approve {id}", "keep a", "release z")) == ".sweeper/approved is damaged"
    expect ask("kept") == "z"
  })
}

test "removing the approvals takes them back from a sweep that's holding" {
  with_small_store(() => {
    for number in 0..450 { write_file("store/quarantine/g{number}.glyph.5", "end\n") }
    wait(1s)
    _ = start_daemon(hold_over: 0)
    wait(500ms)
    expect approve_all() == "approved 450"
    kill()
    save_expired("a")
    daemon = start_daemon(hold_over: 0)
    wait(2.8s)
    slow_down_deletions(daemon, 450, sync_time: 100ms)
    remove_file("store/.sweeper/approved")
    left = quarantined_files()
    wait(10s)
    expect left.size > 200 and quarantined_files() == left
  })
}

test "approve needs an ID, and it has to be the list's" {
  with_small_store(() => {
    _ = start_daemon(hold_over: 0)
    wait(500ms)
    expect run_command("approve store").exit_code == 2
    expect refusal_of("approve {each("nonsense", holds.list_id([]))}").ends_with("review it again")
  })
}

test "a drawing that's put back by hand under its approved path is waiting again" {
  with_small_store(() => {
    save_recent("a b")
    file = quarantined_files()[0]
    _ = start_daemon(hold_over: 0)
    wait(500ms)
    expect approve_all() == "approved 2"
    save_font("b", "glyph a\nend\n")
    wait(100ms)

    kill()
    save_font("b", "end\n")
    as_designer(() => io.rename("store/glyphs/a.glyph", "store/quarantine/{file}"))
    _ = start_daemon(grace: 0s, hold_over: 0)
    wait(10.5s)
    expect quarantined_files() == [copy file]
    expect read_file("store/.sweeper/approved") == records.encode(Set())
  })
}

test "a second stay never gets the first one's approval, even if a full disk keeps that on record" {
  with_small_store(() => {
    // These times are in the future, so the second is the one that a new stay would be given.
    write_file("store/quarantine/a.glyph.9000000000000", "end\n")
    write_file("store/quarantine/a.glyph.9000000000001", "end\n")
    write_file("store/b.font", "glyph a\nend\n")
    wait(1s)
    daemon = start_daemon(hold_over: 0)
    wait(500ms)
    expect approve_all() == "approved 2"
    main_host().edit_disk(disk => { disk.fullness = :full })
    as_designer(() => io.rename("store/b.font", "store/fonts/b.font"))
    wait(1s)
    expect live_names() == "a z" and daemon.stderr().count("can't drop spent approvals") == 1

    remove_file("store/fonts/b.font")
    wait(10s)
    expect quarantined_names() == "a a" and ask("review").contains("\n1 waiting, ")
  })
}
