// The date, for measuring grace periods.
//
// If someone sets the system's clock while we run, we can't tell whether the old date or the new
// one is right. So we keep both, and use whichever makes a grace period longer.

pub type GraceClock { date_at_start: Moment, start: MonotonicTime }

pub fn GraceClock.start() -> GraceClock {
  GraceClock { date_at_start: Clock.now(), start: Clock.monotonic() }
}

// For when a grace period begins.
pub fn GraceClock.latest(self) -> Moment { max(Clock.now(), @steady_date()) }

// For whether one has ended.
pub fn GraceClock.earliest(self) -> Moment { min(Clock.now(), @steady_date()) }

fn GraceClock.steady_date(self) -> Moment { @date_at_start + (Clock.monotonic() - @start) }
