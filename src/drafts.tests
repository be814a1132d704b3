// Which drawings in quarantine are drafts, and what becomes of them.
import file_details
import io
import tasks
import server/scenarios { read_file, wait, write_file }
import ./scenes {
  as_designer, ask, date_a_year_ago, drawing_of, interrupt, live_names, quarantined_files,
  quarantined_names, save_expired, save_font, save_old, save_recent, start_daemon, with_small_store,
}

with scenarios

test "a new link or folder in quarantine stays there, until something wants its name" {
  with_small_store(() => {
    save_old("store/glyphs/u.glyph", "end\n")
    as_designer(() => {
      file_details.make_symlink("elsewhere", "store/quarantine/s.glyph.1000000000123")
      io.make_folders("store/quarantine/d.glyph.1000000000123")
    })

    _ = start_daemon(draft_age: 1h)
    wait(6s)
    expect quarantined_names() == "d s u" and not ask("status").contains("suspended:")
    expect quarantined_files()[..2] == ["d.glyph.1000000000123", "s.glyph.1000000000123"]

    save_font("b", "glyph s\nend\n")
    wait(1s)
    expect live_names() == "s z"
    expect ask("status").starts_with("suspended: glyphs/s.glyph isn't a regular file\n")
  })
}

const expired_a: Path = "store/quarantine/a.glyph.1000000000123"
const new_work = "width 7\ncomponent ring\nend\n"

// There's an expired a and an expired ring, and another a that's either live or recent.
fn with_two_of_a(is_live: Bool, scene: fn()) {
  with_small_store(() => {
    save_old(expired_a, "end\n")
    if is_live { save_old("store/glyphs/a.glyph", "end\n") } else { save_recent("a") }
    save_expired("ring")
    scene()
  })
}

test "a drawing that's saved in quarantine comes back, though its name has a later one" {
  with_two_of_a(is_live: false, () => {
    recent = quarantined_files()[1]
    _ = start_daemon(draft_age: 1h)
    wait(500ms)
    write_file("{expired_a}", new_work)
    wait(9.5s)
    expect drawing_of("a") == new_work and live_names() == "a ring z"
    expect quarantined_files() == [recent] and ask("review") == "0 waiting"
  })
}

test "a draft in quarantine whose name is live stays for the draft age, with no new grace period" {
  with_two_of_a(is_live: true, () => {
    _ = start_daemon(draft_age: 1m)
    wait(500ms)
    write_file("{expired_a}", new_work)
    for time in [9.5s, 50s] {
      wait(time)
      expect drawing_of("a") == "end\n" and read_file("{expired_a}") == new_work
      expect live_names() == "a ring z" and ask("review") == "0 waiting"
    }

    expect ask("why ring") == """
      ring is kept:
        a is a draft, which is open or was saved recently
        a has the component ring
      """
    wait(5s)
    expect read_file("{expired_a}") is none and quarantined_names() == "a ring"
  })
}

test "of several drafts, the last to arrive comes back, and what each one uses is wanted" {
  with_two_of_a(is_live: false, () => {
    save_expired("dot")
    write_file("store/quarantine/a.glyph.1000000000456", "alternate dot\nend\n")
    wait(1s)
    write_file("{expired_a}", new_work)
    as_designer(() => io.make_folders("store/quarantine/a.glyph.1000000000789"))
    _ = start_daemon(draft_age: 1h)
    wait(10s)
    expect drawing_of("a") == "alternate dot\nend\n" and live_names() == "a dot ring z"
    expect read_file("{expired_a}") == new_work and quarantined_names() == "a a a"
  })
}

test "a flawed draft suspends sweeping from quarantine, until its flaw passes" {
  with_two_of_a(is_live: true, () => {
    save_expired("u")
    write_file("{expired_a}", new_work)
    as_designer(() => file_details.make_hard_link(expired_a, "mine"))
    _ = start_daemon(interval: 10s, draft_age: 1h)
    wait(12s)
    expect ask("preview")
      .starts_with("suspended: quarantine/a.glyph.1000000000123 has another name")
    expect quarantined_names() == "a u"
    as_designer(() => io.remove("mine"))
    wait(1s)
    expect live_names() == "a ring z" and quarantined_names() == "a"
  })
}

type Save = in_place | renamed_over | opened_then_written

// Returns false if the drawing has already gone.
fn begin_save(save: Save) -> Bool {
  if read_file("{expired_a}") is none { return false }
  match save {
    :in_place => write_file("{expired_a}", new_work)
    :renamed_over => as_designer(() => io.save(expired_a, new_work))
    :opened_then_written => {
      write_file("open_now", "")
      wait(20ms)
    }
  }

  true
}

// Linux reports nothing when a file is opened, so the daemon has to ask.
fn save_slowly_when_told() {
  as_designer(() => {
    for _ in 0..50 {
      _ = tasks.sleep(10ms)
      if not io.exists("open_now") { continue }
      file = io.open_to_write(expired_a, durable: false)
      _ = tasks.sleep(2s)
      return file.write_at(0, new_work)
    }
  })
}

test "a drawing that's saved in quarantine at any step of a sweep is kept, with what it uses" {
  set_time_limit(120s)
  is_live = each(false, true)
  with_two_of_a(is_live, () => {
    _ = start_daemon(draft_age: 1h)
    wait(each(1.9s, 2.9s))
    save = each(Save.all)
    (began, _) = tasks.all(
      () => interrupt(160, () => wait(400ms), () => begin_save(save)),
      () => if save is :opened_then_written { save_slowly_when_told() },
    )

    if began != true { return }
    wait(4s)
    expect (if is_live { read_file("{expired_a}") } else { drawing_of("a") }) == new_work
    expect live_names() == "a ring z"
  })
}

test "a drawing that's opened after a sweep's rescan, and saved just as it's hidden, comes back" {
  with_small_store(() => {
    save_old(expired_a, "end\n")
    _ = start_daemon(draft_age: 1h)
    wait(2.9s)
    _ = tasks.all(
      () => as_designer(() => {
        file = io.open_to_write(expired_a, durable: false)
        while not io.exists("write_now") { _ = tasks.sleep(10ms) }
        file.write_at(0, "width 7\nend\n")
      }),
      () => {
        _ = interrupt(
          160,
          () => wait(200ms),
          () => {
            if read_file("store/quarantine/.a.glyph.1000000000123.deleting") is none { return }
            write_file("write_now", "")
            wait(20ms)
          },
        )

        write_file("write_now", "")
      },
    )

    wait(2s)
    expect drawing_of("a") == "width 7\nend\n"
  })
}

test "a save into quarantine that leaves an old date makes no draft" {
  with_small_store(() => {
    save_old(expired_a, "end\n")
    save_old("laptop.glyph", "width 7\nend\n")
    _ = start_daemon(draft_age: 1h, hold_over: 0)
    wait(500ms)
    as_designer(() => {
      io.open_to_write(expired_a).write_at(0, io.read("laptop.glyph"))
      date_a_year_ago(expired_a)
    })

    wait(6.5s)
    expect live_names() == "z"
      and ask("review").starts_with(
        "quarantine/a.glyph.1000000000123 12 2001-09-09T02:46:40.123Z\n1 waiting, 12 bytes"
      )
  })
}

test "a half-written draft suspends sweeping from quarantine, and stays there once it's whole" {
  with_small_store(() => {
    save_old(expired_a, "end\n")
    for name in ["a", "u"] { save_old("store/glyphs/{name}.glyph", "end\n") }
    _ = start_daemon(draft_age: 1h)
    wait(500ms)
    write_file("{expired_a}", "width 7\n")
    wait(6.5s)
    expect live_names() == "a u z"
    for question in ["status", "preview"] {
      expect ask(question)
        .starts_with("suspended: quarantine/a.glyph.1000000000123 is half written")
    }

    write_file("{expired_a}", "width 7\nend\n")
    wait(5s)
    expect quarantined_names() == "a u" and not ask("status").contains("suspended:")
    expect drawing_of("a") == "end\n" and read_file("{expired_a}") == "width 7\nend\n"
  })
}
