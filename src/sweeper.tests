// These drive the rounds directly, since a simulated machine's watch never loses events.
import io
import system { Disks, FakeDisk, FakeLog }
import unix { FakeWatch }
import ./context { Policy }
import ./grace_clock { GraceClock }

fn sample_disk() -> FakeDisk {
  var disk = FakeDisk.new()
  disk.files["store/fonts/a.font"] = copy "glyph z\nend\n".bytes
  disk.files["store/glyphs/z.glyph"] = copy "end\n".bytes
  disk.files["store/quarantine/aring.glyph.1000000000123"] = copy "component ring\nend\n".bytes
  disk.files["store/quarantine/ring.glyph.1000000000123"] = copy "end\n".bytes
  disk
}

with Fs, Disk, Disks, FileInfo, FileControl = sample_disk(),
  Watch = FakeWatch.new(),
  Log = FakeLog.new()

fn Sweeper.work_for(edit self, context: Context, time: Duration) {
  end = Clock.monotonic() + time
  while Clock.monotonic() < end { _ = tasks.sleep(min(@do_round(context), 100ms)) }
}

// Its queue fills just before a file is first moved out of quarantine.
type Overflowing { has_overflowed: Bool = false }

Overflowing is Watch {
  forward open, add, add_tree, remove, close

  fn read(edit self, watcher: unix.Watcher) -> Watch.read {
    answer = Watch.read(watcher)
    :ok(changes) = answer else return answer
    first_lost = changes.find_where(change => change.name.starts_with("aring.")) else return answer
    if replace(edit @has_overflowed, true) { return answer }
    Watch.emit(-1, :events_lost, false, 0, [])
    :ok(copy changes[..first_lost])
  }
}

test "a restored drawing stays, with its component, though the event for its rename is lost" {
  _ = tasks.sleep(24h * 365)
  policy = Policy { interval: 5s, grace: 1h, draft_age: 1h, hold_over: 0 }
  context = Context { store: Store.open("store"), policy, clock: GraceClock.start() }
  var sweeper = Sweeper.start(context)
  sweeper.work_for(context, 500ms)
  expect sweeper.reply(context, :restore("quarantine/aring.glyph.1000000000123"))
    == ["restored glyphs/aring.glyph"]
  with Watch = Overflowing {} { sweeper.work_for(context, 13s) }
  expect Log.lines.has("changes may have been missed, so rescanning")
  expect io.list_names("store/glyphs") == ["aring.glyph", "ring.glyph", "z.glyph"]
  expect sweeper.reply(context, :question(:why("aring")))
    == ["aring is kept:", "  aring is a draft, which is open or was saved recently"]
}
