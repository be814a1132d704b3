// The date, for measuring grace periods.
//
// If someone sets the system's clock while we run, we can't tell whether the old date or the new
// one is right. So we keep both, and use whichever makes a grace period longer.

pub type GraceClock { date_at_start: Moment, start: MonotonicTime }

pub fn GraceClock.start() -> GraceClock {
  GraceClock { date_at_start: Clock.now(), start: Clock.monotonic() }
}

// For when a grace period begins.
pub fn GraceClock.latest(self) -> Moment {
  claim last Clock.now returned date and result >= date
  claim last Clock.monotonic returned time and result >= @steady_date(time)

  max(Clock.now(), @steady_date(Clock.monotonic()))
}

// For whether one has ended.
pub fn GraceClock.earliest(self) -> Moment {
  claim last Clock.now returned date and result <= date
  claim last Clock.monotonic returned time and result <= @steady_date(time)

  min(Clock.now(), @steady_date(Clock.monotonic()))
}

fn GraceClock.steady_date(self, time: MonotonicTime) -> Moment { @date_at_start + (time - @start) }

// However the date is set in between, a grace period that's over by this clock has really passed.
pub proof fn setting_the_date_shortens_nothing(
  clock: GraceClock,
  began: MonotonicTime,
  since: Moment,
  checked: MonotonicTime,
  now: Moment,
) {
  require clock.start <= began <= checked
  require since >= clock.steady_date(began), now <= clock.steady_date(checked)
  claim now - since <= checked - began
}
