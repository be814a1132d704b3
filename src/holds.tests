import file_details
import server/scenarios { kill, run_command, wait }
import ./scenes {
  as_designer, ask, history, quarantined_names, reviewed_id, save_expired, save_font, save_old,
  save_quarantined, save_recent, start_daemon, with_small_store,
}

with scenarios

test "a sweep holds nothing unless more than the limit are waiting" {
  with_small_store(() => {
    save_expired("a b")
    save_old("store/glyphs/u.glyph", "end\n")
    daemon = start_daemon(hold_over: 2)
    wait(3.5s)
    expect quarantined_names() == "u" and not daemon.stderr().contains("held:")
  })
}

test "over --hold-over, all the waiting drawings are held, until the option is dropped" {
  with_small_store(() => {
    save_expired("a b")
    save_recent("c")
    save_old("store/glyphs/u.glyph", "end\n")
    daemon = start_daemon(hold_over: 2)
    wait(500ms)
    expect ask("preview") == """
      quarantine glyphs/u.glyph
      held: 3 waiting for approval
      0 to delete, 1 to quarantine
      """

    wait(10s)
    expect quarantined_names() == "a b c u"
    expect ask("status").starts_with("held: 4 waiting for approval\nfonts: 1\n")
    expect daemon.stderr().starts_with("held: 3 waiting for approval\n")
    expect daemon.stderr().count("held: 4 waiting for approval\n") == 2
    expect ask("why a").ends_with(", and is waiting for approval")
    expect ask("why c").contains(", and can be deleted after ")

    kill()
    _ = start_daemon()
    wait(500ms)
    expect not (ask("status") + ask("preview")).contains("held:")
    wait(3s)
    expect quarantined_names() == "c u"
  })
}

test "--hold-over takes only a whole number from 0" {
  with_small_store(() => {
    expect run_command("serve store --hold-over {each("-1", "1.5", "many")}").exit_code == 2
  })
}

test "no answer mentions the hold while sweeping is suspended" {
  with_small_store(() => {
    save_expired("a")
    save_font("b", "gly")
    _ = start_daemon(hold_over: 0)
    wait(500ms)
    expect not ask(each("status", "preview", "why a")).contains("approval")
  })
}

test "a sweep counts the older drawings of a name that was dropped just before it planned" {
  with_small_store(() => {
    save_expired("a z")
    save_quarantined("z", "end\n", 3h)
    _ = start_daemon(hold_over: 2)
    wait(2.5s)
    expect not ask("status").contains("held:")
    save_font("a", "end\n")
    expect ask("status").starts_with("held: 3 waiting")
    wait(1s)
    expect quarantined_names() == "a z z"
  })
}

test "a review lists what's waiting in order, under an ID that approves it, even after a restart" {
  with_small_store(() => {
    save_old("store/quarantine/a.glyph.1000000000123", "end\n")
    save_old("store/quarantine/B.glyph.1000000000123", "component a\nend\n")
    save_old("store/quarantine/a.glyph.999999999123", "end\n")
    _ = start_daemon(hold_over: 2)
    wait(500ms)
    id = reviewed_id()
    kill()
    _ = start_daemon(hold_over: 2)
    wait(500ms)
    expect id.words().count() == 1 and ask("review") == """
      quarantine/B.glyph.1000000000123 16 2001-09-09T02:46:40.123Z
      quarantine/a.glyph.999999999123 4 2001-09-09T02:46:39.123Z
      quarantine/a.glyph.1000000000123 4 2001-09-09T02:46:40.123Z
      3 waiting, 24 bytes, list {id}
      """

    expect ask("approve {id}") == "approved 3" and ask("review") == "0 waiting"
    expect history().ends_with(" approved 3 on list {id}\n")
    wait(3s)
    expect quarantined_names() == ""
  })
}

test "a link and a wanted name's older drawing aren't waiting" {
  with_small_store(() => {
    save_expired("z")
    as_designer(() => file_details.make_symlink("elsewhere", "store/quarantine/link.glyph.5"))
    wait(1s)
    _ = start_daemon(hold_over: 0)
    wait(500ms)
    expect ask("review") == "0 waiting" and ask("status").starts_with("fonts: 1")
  })
}

fn save_three_of_a_with_b_and_c() {
  for number in 1..=3 {
    save_old("store/quarantine/a.glyph.100000000000{number}", "end\n")
  }

  save_expired("b c")
}

test "a sweep counts the drawings of a name whose draft age ended after it began" {
  with_small_store(() => {
    save_three_of_a_with_b_and_c()
    _ = start_daemon(interval: 5s, draft_age: 3s, hold_over: 2)
    wait(2.3s)
    expect ask("restore quarantine/a.glyph.1000000000001") == "restored glyphs/a.glyph"
    wait(17.7s)
    expect quarantined_names() == "a a a b c"
    expect ask("status").starts_with("held: 5 waiting for approval\n")
  })
}

test "a sweep counts the drawings of a name whose draft age ended during a long suspension" {
  with_small_store(() => {
    save_three_of_a_with_b_and_c()
    _ = start_daemon(interval: 10s, draft_age: 10s, hold_over: 2)
    wait(3s)
    expect ask("restore quarantine/a.glyph.1000000000001") == "restored glyphs/a.glyph"
    wait(6s)
    save_font("b", "glyph z\n")
    wait(7s)
    save_font("b", "glyph z\nend\n")
    wait(16s)
    expect quarantined_names() == "a a a b c"
  })
}

test "status gives the hold, and no suspension, once a flawed drawing is dropped from its font" {
  with_small_store(() => {
    save_old("store/fonts/a.font", "glyph z\nglyph x\nend\n")
    save_old("store/glyphs/x.glyph", "widht 5\nend\n")
    save_expired("c")
    _ = start_daemon(interval: 1h, draft_age: 1h, hold_over: 0)
    wait(1s)
    expect ask("status").starts_with("suspended: glyphs/x.glyph ")
    save_font("a", "glyph z\nend\n")
    wait(3s)
    answer = ask(each("status", "preview"))
    expect answer.contains("held: 1 waiting for approval\n") and not answer.contains("suspended:")
  })
}
