import file_details
import server/scenarios { main_host, run_command, wait }
import ./scenes {
  as_designer, break_store, everything, live_names, save_font, save_old, start_daemon, used,
  with_store,
}

with scenarios

fn with_daemon(scene: fn()) {
  with_store(() => {
    _ = start_daemon(interval: 10s, grace: 30s)
    wait(1s)
    scene()
  })
}

test "staff can preview a sweep, which moves nothing" {
  with_daemon(() => {
    expect run_command("preview store").stdout == """
      quarantine glyphs/n.glyph
      quarantine glyphs/ntilde.glyph
      quarantine glyphs/tilde.glyph
      0 to delete, 3 to quarantine

      """
    expect run_command("status store").stdout
      .starts_with("fonts: 1\ndrawings: 6\nquarantined: 0\nsweep: next in")
    expect live_names() == everything
  })
}

test "an answer covers a save that came just before it" {
  with_daemon(() => {
    save_font("serif", "glyph ntilde\nend\n")
    expect run_command("why store tilde").stdout == """
      tilde is kept:
        fonts/serif.font has the glyph ntilde
        ntilde has the component tilde

      """
  })
}

test "clients that ask at once each get their own answer, beside one that's silent" {
  with_daemon(() => {
    names: [Str] = ["e", "acute", "eacute"]
    (_, replies) = tasks.all(
      () => main_host().run_function(() => {
        _silent = net.connect_at("store/.sweeper/socket") catch e { panic("{e}") }
        _ = tasks.sleep(15s)
      }),
      () => simulate(only: [], () => tasks.map(names, name => run_command("why store {name}"))),
    )
    for at, reply in replies { expect reply.stdout.starts_with("{names[at]} is kept:") }
    expect live_names() == used
  })
}

test "a font's name can't forge the end of an answer" {
  with_daemon(() => {
    save_font("a\nend\n", "gly")
    expect scenes.ask("status").contains("\nfonts: 2\n")
  })
}

test "the daemon says why it's suspended after a failure" {
  with_daemon(() => {
    break_store()
    wait(1s)
    reply = run_command("preview store").stdout
    expect reply.starts_with("suspended: ") and reply.contains("no such file or folder")
  })
}

test "the socket is only for the daemon's user and group" {
  with_daemon(() => {
    expect as_designer(() => file_details.metadata("store/.sweeper/socket", false))?.mode == 0o660
  })
}

test "a client fails if there's no daemon, or the name is invalid" {
  with_store(() => {
    reply = run_command("status store")
    expect reply.exit_code == 1 and reply.stderr.contains("can't reach a sweeper")
    expect run_command("why store a/b").exit_code == 2
  })
}

// Returns all that the socket gives in reply to a line.
fn raw_reply(line: Str) -> Text {
  main_host().run_function(() => {
    {
      daemon = net.connect_at("store/.sweeper/socket")
      daemon.add("{line}\n")
      var lines = streams.LineReader.new(system.no_limit), reply = ""
      while daemon.next_line(edit lines) { reply.add("{lines.line().utf8_lossy()}\n") }
      reply
    } catch e {
      panic("the socket failed: {e}")
    }
  })
}

test "on the socket, a glyph named end has a space after it" {
  with_daemon(() => {
    save_old("store/glyphs/end.glyph", "end\n")
    expect scenes.ask("keep end") == "keeping end"
    expect raw_reply("kept") == "end \nend\n"
  })
}

test "a line that isn't a request is answered with those that are" {
  with_daemon(() => {
    expect raw_reply("sweep")
      == "error: ask `status`, `preview`, `why GLYPH`, `review`, "
        + "`approve ID`, `keep GLYPH`, `release GLYPH`, `kept` or `restore PATH`\nend\n"
  })
}
