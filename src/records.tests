import io
import server/scenarios { main_host, remove_file, wait, write_file }
import ./scenes {
  as_designer, ask, live_names, quarantined_names, save_expired, save_font, save_glyph, save_old,
  start_daemon, with_small_store,
}

with scenarios

fn set_of(names: Str) -> Set<Text> { Set.of(names.words().map(name => copy name)) }

test "a record reads back" {
  entries = set_of(each("", "a", "end b", "quarantine/a.glyph.5"))
  expect decode(encode(entries)) == Listing { entries }
}

test "a record is damaged if it's cut short anywhere, or any byte is changed or dropped" {
  whole = encode(set_of("a end ring")).into_bytes()
  at = each(0..whole.size)
  var changed = copy whole
  changed[at] ^= 1
  for contents in [copy whole[..at], changed, whole[..at] + whole[at + 1..]] {
    expect decode(contents) == Listing { flaw: :damaged }
  }
}

test "a damaged or unreadable record suspends sweeping until it's removed, but not rescues" {
  with_small_store(() => {
    save_expired("a q")
    path = each(".sweeper/keep", ".sweeper/approved")
    (flaw, is_denied) = each(("is damaged", false), ("can't be read", true))
    write_file("store/{path}", "")
    if is_denied {
      main_host().edit_disk(disk => { disk.denied = ["store/{path}"] })
    }

    _ = start_daemon(hold_over: 2)
    wait(500ms)
    save_font("b", "glyph q\nend\n")
    wait(10s)
    expect ask("status").starts_with("suspended: {path} {flaw}")
    expect live_names() == "q z" and quarantined_names() == "a"

    main_host().edit_disk(disk => { disk.denied = [] })
    remove_file("store/{path}")
    wait(3s)
    expect quarantined_names() == ""
  })
}

test "a keep list that's moved aside while it's repaired loses nothing" {
  with_small_store(() => {
    save_expired("a k")
    write_file("store/.sweeper/keep", "k\n")
    _ = start_daemon(hold_over: 2)
    wait(3.5s)
    as_designer(() => io.rename("store/.sweeper/keep", "store/.sweeper/keep~"))
    wait(500ms)
    write_file("store/.sweeper/keep", encode(set_of("k")))
    wait(500ms)
    expect live_names() == "k z" and quarantined_names() == ""
  })
}

test "why prefers a font to the keep list, and that to a draft" {
  with_small_store(() => {
    write_file("store/.sweeper/keep", encode(set_of("z aring")))
    save_old("store/glyphs/aring.glyph", "component ring\nend\n")
    save_glyph("ring", "end\n")
    _ = start_daemon(draft_age: 20s)
    wait(1s)
    expect ask("why z") == "z is kept:\n  fonts/a.font has the glyph z"
    expect ask("why ring") == """
      ring is kept:
        aring is on the keep list
        aring has the component ring
      """
  })
}
