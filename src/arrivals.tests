// Drawings that come into glyphs/ with an old date.
import file_details
import io
import system
import server/scenarios { move_clock, run_command, wait }
import ./scenes {
  as_designer, break_store, date_a_year_ago, live_names, quarantined_files, quarantined_names,
  repair_store, save_font, save_old, save_quarantined, start_daemon, with_small_store,
}

with scenarios

type Way = moved | copied | copied_in_place

// aring has the component ring.
fn bring_aring(way: Way) {
  save_old("laptop.glyph", "component ring\nend\n")
  as_designer(() => match way {
    :moved => io.rename("laptop.glyph", "store/glyphs/aring.glyph")
    :copied => file_details.copy_with_times("laptop.glyph", "store/glyphs/aring.glyph")
    :copied_in_place => {
      file = io.open_to_write("store/glyphs/aring.glyph")
      file.add(io.read("laptop.glyph"))
      date_a_year_ago("store/glyphs/aring.glyph")
    }
  })
}

fn date_of_aring() -> Moment? {
  as_designer(() => io.stat("store/glyphs/aring.glyph"))?.modified.moment()
}

test "a drawing that's brought in with an old date is a draft, and keeps that date" {
  with_small_store(() => {
    save_quarantined("ring", "end\n", ago: 1m)
    _ = start_daemon(draft_age: 20s)
    wait(1s)
    bring_aring(each(Way.all))
    date = date_of_aring() else panic("it didn't arrive")
    wait(2s)
    expect live_names() == "aring ring z"
    expect run_command("why store aring").stdout.contains("aring is a draft")
    wait(13s)
    expect live_names() == "aring ring z" and date_of_aring() == date
    wait(20s)
    expect quarantined_names() == "aring ring"
  })
}

test "a sweep that's under way keeps the components of a drawing that's brought in" {
  with_small_store(() => {
    save_quarantined("ring", "end\n", ago: 2h)
    for number in 0..450 {
      save_quarantined("u{number}", "component ring\nend\n", ago: 2h)
    }

    daemon = start_daemon(draft_age: 20s)
    while not daemon.stderr().contains("sweeping: 451 to delete") { wait(1ms) }
    bring_aring(:moved)
    expect 1 < quarantined_files().size < 451
    wait(3s)
    expect live_names() == "aring ring z" and quarantined_names() == ""
  })
}

test "a rescue makes no draft, and nor does a change of permissions or owner" {
  with_small_store(() => {
    save_quarantined("q", "end\n", ago: 1m)
    save_old("store/glyphs/u.glyph", "end\n")
    _ = start_daemon(draft_age: 20s)
    wait(500ms)
    save_font("b", "glyph q\nend\n")
    wait(500ms)
    expect live_names() == "q u z"
    save_font("b", "end\n")
    as_designer(() => {
      file_details.chmod("store/glyphs/u.glyph", 0o664)
      file_details.chown("store/glyphs/u.glyph", 7, 8)
    })

    wait(10s)
    expect quarantined_names() == "q u"
  })
}

test "the date decides for a drawing that's brought in while the daemon is stopped" {
  with_small_store(() => {
    bring_aring(:moved)
    _ = start_daemon(draft_age: 20s)
    wait(3.5s)
    expect quarantined_names() == "aring"
  })
}

test "the date decides for a drawing that was brought in before the daemon started over" {
  with_small_store(() => {
    _ = start_daemon(draft_age: 20s)
    wait(1s)
    bring_aring(:moved)
    break_store()
    wait(1s)
    repair_store()
    wait(8s)
    expect quarantined_names() == "aring"
  })
}

test "setting the clock doesn't change how long an arrival is a draft" {
  with_small_store(() => {
    _ = start_daemon(draft_age: 20s)
    wait(1s)
    bring_aring(:moved)
    wait(1s)
    move_clock(each(48h, -48h))
    wait(18.9s)
    expect live_names() == "aring z"
    wait(5s)
    expect quarantined_names() == "aring"
  })
}

test "a date that's later than the arrival still counts" {
  with_small_store(() => {
    _ = start_daemon(draft_age: 20s)
    wait(1s)
    bring_aring(:moved)
    as_designer(() => {
      date = system.FileTime.of(Clock.now() + 30s)
      file_details.set_times("store/glyphs/aring.glyph", date, date)
    })

    wait(49s)
    expect live_names() == "aring z"
    wait(6s)
    expect quarantined_names() == "aring"
  })
}

test "a drawing that's taken out of quarantine by hand is a draft, even after an earlier rescue" {
  with_small_store(() => {
    save_quarantined("q", "end\n", ago: 1m)
    save_font("b", "glyph q\nend\n")
    _ = start_daemon(draft_age: 20s)
    wait(1s)
    save_font("b", "end\n")
    wait(3s)
    file = quarantined_files()[0]
    as_designer(() => io.rename("store/quarantine/{file}", "store/glyphs/q.glyph"))
    wait(19s)
    expect live_names() == "q z"
  })
}

test "a draft that's removed doesn't make one of an older drawing of its name" {
  with_small_store(() => {
    save_quarantined("aring", "end\n", ago: 1m)
    _ = start_daemon(draft_age: 20s)
    wait(500ms)
    bring_aring(:moved)
    wait(1s)
    as_designer(() => io.remove("store/glyphs/aring.glyph"))
    wait(10s)
    expect live_names() == "z" and quarantined_names() == "aring"
  })
}

test "opening a drawing makes no lasting draft, and nor does touching its folder" {
  with_small_store(() => {
    save_old("store/glyphs/u.glyph", "end\n")
    _ = start_daemon(draft_age: 20s)
    wait(1s)
    step = each(0..3)
    as_designer(() => match step {
      0 => io.open_to_write("store/glyphs/u.glyph").close()
      1 => file_details.chmod("store/glyphs", 0o775)
      else => {
        io.rename("store/glyphs", "store/aside", durable: false)
        io.rename("store/aside", "store/glyphs", durable: false)
      }
    })

    wait(12s)
    expect quarantined_names() == "u"
  })
}
