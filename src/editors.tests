// Unused drawings that an editor moves aside, or removes, in order to save them.
import io
import server/scenarios { wait }
import ./scenes {
  as_designer, drawing_of, live_names, quarantined_names, save_expired, save_old,
  start_patient_daemon, with_small_store,
}

with scenarios

type State = live | recent | expired

fn path_of_aring(state: State) -> Path {
  match state {
    :live => "store/glyphs/aring.glyph"
    :recent => "store/quarantine/aring.glyph.{(as_designer(() => Clock.now()) - 1m).ms()}"
    :expired => "store/quarantine/aring.glyph.1000000000123"
  }
}

test "a drawing that's away for a save as a sweep plans gets back what it uses" {
  with_small_store(() => {
    path = path_of_aring(each(State.all))
    contents = "{each("component", "alternate")} ring\nend\n"
    save_old(path, contents)
    save_expired("ring")
    _ = start_patient_daemon()
    wait(2.8s)
    as_designer(() => io.rename(path, "{path}~"))
    wait(500ms)
    as_designer(() => io.save(path, contents))
    wait(3.7s)
    expect drawing_of("aring") == contents and drawing_of("ring") == "end\n"
  })
}

test "if it doesn't return, what it used is swept" {
  with_small_store(() => {
    path = path_of_aring(each(State.all))
    save_old(path, "component ring\nend\n")
    save_expired("ring")
    _ = start_patient_daemon()
    wait(2.8s)
    as_designer(() => io.remove(path))
    wait(9.2s)
    expect live_names() == "z" and quarantined_names() == ""
  })
}
