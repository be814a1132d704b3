// Unused drawings that an editor moves aside, or removes, in order to save them.
import io
import server/scenarios { read_file, set_disk_fault, wait, write_file }
import ./scenes {
  as_designer, ask, drawing_of, interrupt, interrupt_at, live_names, quarantined_names,
  save_expired, save_old, save_quarantined, start_daemon, with_small_store,
}

with scenarios

type State = live | recent | expired

fn path_of_aring(state: State) -> Path {
  match state {
    :live => "store/glyphs/aring.glyph"
    :recent => "store/quarantine/aring.glyph.{(as_designer(() => Clock.now()) - 1m).ms()}"
    :expired => "store/quarantine/aring.glyph.1000000000123"
  }
}

test "a drawing that's away for a save as a sweep plans gets back what it uses" {
  with_small_store(() => {
    path = path_of_aring(each(State.all))
    contents = "{each("component", "alternate")} ring\nend\n"
    save_old(path, contents)
    save_expired("ring")
    _ = start_daemon(draft_age: 1h)
    wait(2.8s)
    as_designer(() => io.rename(path, "{path}~"))
    wait(500ms)
    as_designer(() => io.save(path, contents))
    wait(3.7s)
    expect drawing_of("aring") == contents and drawing_of("ring") == "end\n"
  })
}

test "what a removed drawing used is swept, if the drawing doesn't return" {
  with_small_store(() => {
    path = path_of_aring(each(State.all))
    save_old(path, "component ring\nend\n")
    save_expired("ring")
    _ = start_daemon(draft_age: 1h)
    wait(2.8s)
    as_designer(() => io.remove(path))
    wait(9.2s)
    expect live_names() == "z" and quarantined_names() == ""
  })
}

// What comes just before the editor takes the drawing away.
type Prelude =
  | nothing
  | stall        // The daemon is held up, so it may plan as soon as it has read the store.
  | unread_save  // The drawing only now gets its component.

test "whenever a drawing is away for under a second, nothing that it leads to is deleted" {
  set_time_limit(120s)
  with_small_store(() => {
    path = path_of_aring(each(State.all))
    prelude = each(Prelude.all)
    contents = "component ring\nend\n"
    save_old(path, if prelude is :unread_save { "end\n" } else { contents })
    save_quarantined("ring", "alternate dot\nend\n", 2h)
    save_expired("dot")
    _ = start_daemon(draft_age: 1h)

    // The editor acts before each file operation of the sweep's rescan, and then of its moves.
    wait(each(1.9s, 2.9s))
    _ = interrupt(
      160,
      () => wait(400ms),
      () => {
        if prelude is :stall { wait(1.5s) }
        if not as_designer(() => io.exists(path)) or not quarantined_names().ends_with("dot ring") {
          return
        }

        if prelude is :unread_save { write_file("{path}", contents) }
        as_designer(() => io.rename(path, "aside"))
      },
    )

    if read_file("aside") is none { return }
    wait(500ms)
    as_designer(() => io.save(path, contents))
    wait(2s)
    expect live_names() == "aring dot ring z"
  })
}

test "a drawing that's away holds back nothing else, and answers say what it keeps" {
  with_small_store(() => {
    path = path_of_aring(each(State.all))
    save_old(path, "component ring\nend\n")
    save_expired("ring u")
    _ = start_daemon(draft_age: 1h)
    wait(2.8s)
    as_designer(() => io.remove(path))
    expect ask("preview").ends_with("\n1 to delete, 0 to quarantine")
    expect ask("why ring").ends_with("stays until the unused drawings that refer to it can go too")
    wait(500ms)
    expect quarantined_names() == "ring"
  })
}

test "a drawing that's away for its own turn in a sweep, and returns as it was, keeps what it uses" {
  with_small_store(() => {
    path = path_of_aring(:expired)
    save_old(path, "component ring\nend\n")
    save_expired("ring")
    save_quarantined("first", "alternate aring\nend\n", 2h)
    _ = start_daemon(draft_age: 1h)
    wait(2.9s)
    _ = interrupt_at(
      each(1..=30),
      () => wait(200ms),
      () => {
        as_designer(() => if io.exists(path) { io.rename(path, "aside") })
        set_disk_fault(:stalled("store"))
      },
    )

    if read_file("aside") is none { return }
    _ = interrupt_at(
      each(1..=30),
      () => {
        set_disk_fault(:ok)
        wait(200ms)
      },
      () => as_designer(() => io.rename("aside", path)),
    )

    wait(400ms)
    expect quarantined_names() is "" | "aring ring"
  })
}

test "a sweep waits out the second of a drawing that went unread, and then goes on" {
  with_small_store(() => {
    save_expired("c")
    path: Path = "store/quarantine/u.glyph.1000000000123"
    save_old(path, "end\n")
    daemon = start_daemon(interval: 5s, draft_age: 1h)
    wait(5.6s)
    daemon.signal(:stop)
    write_file("{path}", "width 7\nend\n")
    as_designer(() => io.remove(path))
    daemon.signal(:cont)
    wait(700ms)
    status = ask("status")
    expect quarantined_names() == "c"
    expect status.ends_with("sweep: waiting to begin") and not status.contains("suspended:")
    wait(1.7s)
    expect quarantined_names() == ""
  })
}
