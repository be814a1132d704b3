// What the daemon's work is given, and never changes.
import ./glyphs { DraftCutoff }
import ./grace_clock { GraceClock }
import ./holds
import ./store { Store }

pub data Policy {
  interval: Duration,
  grace: Duration,
  draft_age: Duration,
  hold_over: holds.Limit?,
}

pub fn Policy.drafts_since(self) -> DraftCutoff {
  DraftCutoff { date: Clock.now() - @draft_age, time: Clock.monotonic() - @draft_age }
}

// It's passed beside the daemon's state, and isn't kept in it, so that no proof has to show that a
// round leaves it alone.
pub data Context { store: Store, policy: Policy, clock: GraceClock }
