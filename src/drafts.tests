// Which drawings in quarantine are drafts, and what becomes of them.
import file_details
import io
import server/scenarios { wait }
import ./scenes {
  as_designer, ask, live_names, quarantined_files, quarantined_names, save_font, save_old,
  start_patient_daemon, with_small_store,
}

with scenarios

test "a new link or folder in quarantine stays there, until something wants its name" {
  with_small_store(() => {
    save_old("store/glyphs/u.glyph", "end\n")
    as_designer(() => {
      file_details.make_symlink("elsewhere", "store/quarantine/s.glyph.1000000000123")
      io.make_folders("store/quarantine/d.glyph.1000000000123")
    })

    _ = start_patient_daemon()
    wait(6s)
    expect quarantined_names() == "d s u" and not ask("status").contains("suspended:")
    expect quarantined_files()[..2] == ["d.glyph.1000000000123", "s.glyph.1000000000123"]

    save_font("b", "glyph s\nend\n")
    wait(1s)
    expect live_names() == "s z"
    expect ask("status").starts_with("suspended: glyphs/s.glyph isn't a regular file\n")
  })
}
