// glyph-sweeper COMMAND STORE
//
// Clears unreferenced drawings from a type foundry's store, while its designers keep saving.
import cli
import io
import sockets
import ./daemon
import ./sweeper { Policy }

const program = "glyph-sweeper"

// How long the batch that's under way has to finish, after a signal.
const shutdown_time = 30s

// Clears unreferenced glyphs from a store.
type Command =
  | serve(store: cli.File, Serve)  // watch the store, and sweep it until stopped

data Serve {
  interval: Interval = 1h,  // the time before each sweep
  grace: Age = 168h,        // keep a drawing in quarantine for this long
  draft_age: Age = 24h,     // keep a drawing for this long after it's saved
}

type Interval = Duration where it > 0s, "has to be more than 0s"
type Age = Duration where it >= 0s, "can't be negative"

Command is cli.Cli
Serve is cli.Cli

fn serve(store: Path, options: Serve) {
  policy = Policy { interval: options.interval, grace: options.grace, draft_age: options.draft_age }
  _ = sockets.until_signal([:int, :term, :hup], shutdown_time, () => daemon.run(store, policy))
}

fn run(command: Command) {
  match command {
    :serve(store, options) => serve(store.path(), options)
  }
}

pub fn main() -> u8 {
  command = cli.read<Command>(program) catch e { return cli.report(e) }
  run(command) catch e { return io.report(1, "glyph-sweeper: {e}") }
  0
}
