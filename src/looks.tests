// Each test has a designer save just after a sweep's first move, before the daemon's next file
// operation. Only the look between two moves can notice that in time.
import file_details
import io
import server/scenarios { wait }
import ./scenes {
  as_designer, ask, drawing_of, interrupt_at, quarantined_names, save_font, save_glyph, save_old,
  start_daemon, with_small_store,
}

with scenarios

type FirstMove = quarantine_of_u1 | deletion_of_c1

fn FirstMove.set_up(self) {
  for number in 1..=5 {
    match self {
      :quarantine_of_u1 => save_old("store/glyphs/u{number}.glyph", "end\n")
      :deletion_of_c1 => save_old("store/quarantine/c{number}.glyph.1000000000123", "end\n")
    }
  }
}

fn FirstMove.is_made(self) -> Bool {
  match self {
    :quarantine_of_u1 => drawing_of("u1") is none
    :deletion_of_c1 => not all_in_quarantine().any(file => file.contains("c1.glyph"))
  }
}

// These include a drawing that's hidden for its deletion.
fn all_in_quarantine() -> List<Text> { as_designer(() => io.list_names("store/quarantine")) }

// Plays the scene again and again, and pauses the daemon one file operation later each time, until
// the move has been made by then. That's when it saves. Two seconds later, it calls `check` with
// the time of the save.
fn save_just_after(move: FirstMove, save: concurrent fn(), check: fn(Moment)) {
  var operation = 0, has_saved = false
  while not has_saved {
    operation += 1
    with_small_store(() => {
      move.set_up()
      _ = start_daemon(draft_age: 1h)
      wait(2.9s)
      expect not move.is_made()
      saved_by = interrupt_at(operation, () => wait(200ms), () => save_if_made(move, save))
        else panic("the sweep never made its first move")
      time = saved_by else return
      has_saved = true
      wait(time + 2s - as_designer(() => Clock.now()))
      check(time)
    })
  }
}

// Returns the time of the save.
fn save_if_made(move: FirstMove, save: concurrent fn()) -> Moment? {
  if not move.is_made() { return none }
  save()
  time = as_designer(() => Clock.now())
  wait(20ms)  // A file's times are coarse, and the daemon's next rename has to get a later one.
  time
}

// Returns the glyphs in a folder that haven't been renamed since then, even to come back. A rename
// sets a file's time of last change.
fn unmoved_names(folder: Str, since: Moment) -> Text {
  as_designer(() => {
    files = io.list_names("store/{folder}").filter(file => {
      file_details.metadata("store/{folder}/{file}", false) is some(found)
        and found.changed.moment() <= since
    })

    files.map(file => copy file.cut('.').0).join(" ")
  })
}

test "a manifest that's begun between two moves into quarantine holds up the rest until it's whole" {
  save_just_after(
    :quarantine_of_u1,
    () => save_font("b", "glyph z\n"),
    _ => {
      expect quarantined_names() == "u1"
      expect ask("status").starts_with("suspended: fonts/b.font is half written")
      save_font("b", "glyph z\nend\n")
      wait(4s)
      expect quarantined_names() == "u1 u2 u3 u4 u5"
    },
  )
}

test "the glyphs of a font that's saved between two moves into quarantine never leave" {
  font = "glyph u2\nglyph u3\nglyph u4\nglyph u5\nend\n"
  save_just_after(
    :quarantine_of_u1,
    () => save_font("b", font),
    saved => {
      expect quarantined_names() == "u1"
      expect unmoved_names("glyphs", saved) == "u2 u3 u4 u5 z"
    },
  )
}

test "a drawing that's saved between two moves into quarantine never leaves, and the rest do" {
  save_just_after(
    :quarantine_of_u1,
    () => save_glyph("u3", "width 7\nend\n"),
    saved => {
      expect quarantined_names() == "u1 u2 u4 u5"
      expect unmoved_names("glyphs", saved) == "u3 z"
    },
  )
}

test "after a manifest is begun between two deletions, no drawing is hidden until it's whole" {
  save_just_after(
    :deletion_of_c1,
    () => save_font("b", "glyph z\n"),
    saved => {
      expect quarantined_names() == "c2 c3 c4 c5"
      expect unmoved_names("quarantine", saved) == "c2 c3 c4 c5"
      save_font("b", "glyph z\nend\n")
      wait(4s)
      expect all_in_quarantine().is_empty()
    },
  )
}
