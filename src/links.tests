// Files that have another name, a hard link.
import file_details
import io
import server/scenarios { main_host, run_command, wait }
import ./scenes {
  as_designer, ask, date_a_year_ago, live_names, quarantined_names, save_old, save_quarantined,
  start_daemon, with_small_store,
}

with scenarios

fn link(name: Str, other_name: Path) {
  as_designer(() => file_details.make_hard_link("store/glyphs/{name}.glyph", other_name))
}

// Linux doesn't report a save under another name, but the fake disk would.
fn save_unreported(name: Str, contents: Str) {
  main_host().edit_disk(disk => {
    disk.files["store/glyphs/{name}.glyph"] = copy contents.bytes
  })
}

test "a component that's added under a drawing's other name is kept" {
  with_small_store(() => {
    save_old("store/fonts/a.font", "glyph z\nglyph aring\nend\n")
    for name in ["aring", "u"] { save_old("store/glyphs/{name}.glyph", "end\n") }
    save_quarantined("ring", "end\n", ago: 2h)
    link("aring", "mine.glyph")
    _ = start_daemon(draft_age: 20s)
    wait(2.5s)
    save_unreported("aring", "component ring\nend\n")
    expect as_designer(() => io.read_text("mine.glyph")) == "component ring\nend\n"
    wait(10s)
    expect live_names() == "aring ring u z"
    expect ask("status").starts_with("suspended: glyphs/aring.glyph has another name")

    as_designer(() => io.remove("mine.glyph"))
    wait(10s)
    expect not ask("status").contains("suspended") and quarantined_names() == "u"
  })
}

test "an unused drawing with a hard link is swept, and its other name is left alone" {
  with_small_store(() => {
    save_old("store/glyphs/u.glyph", "width 1\nend\n")
    link("u", "mine.glyph")
    _ = start_daemon(draft_age: 20s)
    wait(1s)
    expect not ask("status").contains("suspended")
    wait(2.5s)
    expect quarantined_names() == "u" and not ask("status").contains("suspended")
    wait(61m)
    expect quarantined_names() == ""
      and as_designer(() => io.read_text("mine.glyph")) == "width 1\nend\n"
  })
}

test "no more than 20 linked drawings are named" {
  with_small_store(() => {
    linked = each(20, 25)
    var font = "glyph z\n", reasons = ""
    for number in 1..=25 {
      name = "g{number.zero_pad(2)}"
      font.add("glyph {name}\n")
      save_old("store/glyphs/{name}.glyph", "end\n")
      if number <= linked { link(name, "./{name}") }
      if number > 20 { continue }
      reasons.add("suspended: glyphs/{name}.glyph ")
      reasons.add("has another name, a hard link, so a save could go unnoticed\n")
    }

    if linked == 25 { reasons.add("suspended: and 5 more\n") }
    save_old("store/fonts/a.font", "{font}end\n")
    _ = start_daemon(draft_age: 20s)
    wait(1.5s)
    expect run_command("preview store").stdout == reasons
    expect ask("status") == "{reasons}fonts: 1\ndrawings: 26\nquarantined: 0\nsweep: next in 1s"
  })
}

test "a linked manifest is followed between sweeps, however long it has been left alone" {
  with_small_store(() => {
    save_quarantined("q", "end\n", ago: 1m)
    as_designer(() => {
      io.rename("store/fonts/a.font", "mine.font")
      file_details.make_hard_link("mine.font", "store/fonts/a.font")
    })

    _ = start_daemon(interval: 1h, draft_age: 24h)
    wait(each(500ms, 2.5s, 1m))
    as_designer(() => {
      io.open_to_write("mine.font").write_at(0, "glyph q")
      date_a_year_ago("mine.font")
    })

    wait(600ms)
    expect live_names() == "q z"
      and ask("status").starts_with("suspended: fonts/a.font has another")
    wait(each(0s, 1m))
    as_designer(() => io.remove("mine.font"))
    wait(600ms)
    expect not ask("status").contains("suspended")
  })
}
