// glyph-sweeper COMMAND STORE
//
// Clears unreferenced drawings from a type foundry's store, while its designers keep saving.
import cli
import io
import sockets
import ./answers
import ./context { Policy }
import ./control
import ./daemon
import ./designers
import ./formats
import ./holds
import ./requests { Request }
import ./restores

const program = "glyph-sweeper"

// How long the batch that's under way has to finish, after a signal.
const shutdown_time = 30s

// Clears unreferenced glyphs from a store.
type Command =
  | serve(store: cli.File, Serve)               // watch the store, and sweep it until stopped
  | status(store: cli.File)                     // ask the daemon what it's doing
  | preview(store: cli.File)                    // ask what a sweep would do now
  | why(store: cli.File, glyph: GlyphName)      // ask why a glyph is kept
  | review(store: cli.File)                     // list the drawings that are waiting for approval
  | approve(store: cli.File, id: ListId)        // approve the list that a review gave
  | keep(store: cli.File, glyph: GlyphName)     // put a glyph on the keep list
  | release(store: cli.File, glyph: GlyphName)  // take a glyph off the keep list
  | kept(store: cli.File)                       // show the keep list
  | restore(store: cli.File, path: Text)        // bring back one drawing from quarantine
  | simulate(store: cli.File, Simulate)         // have simulated designers race the daemon

data Serve {
  interval: Interval = 1h,  // the pause before each sweep
  grace: Age = 168h,        // keep a drawing in quarantine for this long
  draft_age: Age = 24h,     // keep a drawing for this long after it's saved
  hold_over: holds.Limit?,  // hold deletions for approval if more than this many are waiting
}

data Simulate {
  designers: DesignerCount = 4,  // how many work at once
  duration: Interval = 10s,      // how long they work for
  seed: u64 = 1,                 // chooses what they do
}

// Each designer may have a file open.
type DesignerCount = Int where 1 <= it <= 1000
type GlyphName = Text where formats.is_glyph_name(it), "isn't a glyph's name"
type ListId = Text where it.size > 0 and not it.bytes.any(byte => byte.is_space()), "isn't one word"
type Interval = Duration where it > 0s, "has to be more than 0s"
type Age = Duration where it >= 0s, "can't be negative"

Command is cli.Cli
Serve is cli.Cli
Simulate is cli.Cli

fn serve(store: Path, options: Serve) {
  policy = Policy {
    interval: options.interval,
    grace: options.grace,
    draft_age: options.draft_age,
    hold_over: options.hold_over,
  }

  _ = sockets.until_signal([:int, :term, :hup], shutdown_time, () => daemon.run(store, policy))
}

// The answer has said why.
data Refused {}

fn print_answer(answer: Str) {
  io.write_stdout(answer)
  if answers.is_refusal(answer) { fail Refused {} }
}

fn ask(store: cli.File, request: Request) { print_answer(control.ask(store.path(), request)) }

fn restore(store: cli.File, path: Str) {
  // A path with a space or a newline in it would reach the daemon as some other request.
  _ = restores.parse(path) catch e { return print_answer("{answers.refusal(e.reason)[0]}\n") }
  ask(store, :restore(path))
}

fn simulate_designers(store: Path, options: Simulate) {
  tally = designers.run(store, options.designers, options.duration, options.seed)
  Console.print("saves: {tally.saves}")
  Console.print("wanted again, and back from quarantine: {tally.reused}")
  Console.print("wanted again, but already deleted: {tally.redrawn}")
  Console.print("no drawing that was in use was lost")
}

fn run(command: Command) {
  match command {
    :serve(store, options) => serve(store.path(), options)
    :status(store) => ask(store, :question(:status))
    :preview(store) => ask(store, :question(:preview))
    :why(store, glyph) => ask(store, :question(:why(glyph)))
    :review(store) => ask(store, :question(:review))
    :approve(store, id) => ask(store, :change(:approve(id)))
    :keep(store, glyph) => ask(store, :change(:keep(glyph)))
    :release(store, glyph) => ask(store, :change(:release(glyph)))
    :kept(store) => ask(store, :question(:kept))
    :restore(store, path) => restore(store, path)
    :simulate(store, options) => simulate_designers(store.path(), options)
  }
}

pub fn main() -> u8 {
  command = cli.read<Command>(program) catch e { return cli.report(e) }
  run(command) catch e {
    return if e is Refused(_) { 1 } else { io.report(1, "glyph-sweeper: {e}") }
  }

  0
}
