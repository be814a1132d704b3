// When each sweep begins, and how far it has got.
import ./absences
import ./context { Context, Policy }
import ./observer { Observer }
import ./store { Store }
import ./sweep { Sweep }

// Marks are only added after a sweep begins, so one that watches for this long before it plans sees
// the return of a file that an editor had moved aside, even if the watch never reported that.
const min_check_time = absences.max_time_away

pub type Phase =
  | idle
  | checking(until: MonotonicTime)
  | due  // The check is over, and the plan waits for any doubt to be settled.
  | moving(Sweep)

pub type Schedule { pub readonly phase: Phase = :idle, pub readonly next_sweep: MonotonicTime }

pub fn Schedule.new(first_sweep: MonotonicTime) -> Schedule { Schedule { next_sweep: first_sweep } }

// Begins or ends a sweep's check, if it's time to.
pub fn Schedule.follow(edit self, policy: Policy, edit observer: Observer, now: MonotonicTime) {
  // Each sweep begins a rescan, and can't plan until that has finished and watched for long enough.
  claim identical(@phase, old @phase) or match @phase {
    :checking(until) => until == now + min_check_time and observer.is_rescanning()
    :due => old @phase is :checking(until) and now >= until and not observer.is_rescanning()
    :idle | :moving(_) => false
  }

  if @phase is :checking(until) {
    if now >= until and not observer.is_rescanning() {
      (@phase, @next_sweep) = (:due, now + policy.interval)
    }
  } else if now >= @next_sweep {
    // This also replaces a sweep that's been suspended for so long that its check isn't fresh.
    observer.start_afresh(policy.drafts_since())
    @phase = :checking(now + min_check_time)
  }
}

// Plans a sweep that's due, and makes its next batch of moves.
pub fn Schedule.advance(edit self, context: Context, edit observer: Observer) {
  // Nothing moves between sweeps, or during a check.
  claim if old @phase is :idle | :checking(_) {
    @phase == old @phase and Store.quarantine never called and Store.delete never called
  }

  if @phase is :due { @phase = :moving(Sweep.plan(context, observer)) }
  :moving(sweep) = edit @phase else return
  if sweep.is_finished() { @phase = :idle } else { sweep.make_batch(context, edit observer) }

  // A long sweep isn't cut short by the next one, for as long as it's getting somewhere.
  @next_sweep = Clock.monotonic() + context.policy.interval
}

pub fn Schedule.is_deleting(self) -> Bool { @phase is :moving(sweep) and sweep.is_deleting() }

// Returns the last line of the answer to `status`.
pub fn Schedule.status_line(self) -> Text {
  match @phase {
    :idle => "sweep: next in {(@next_sweep - Clock.monotonic()).round_up(1s)}"
    :checking(_) => "sweep: checking the store"
    :due => "sweep: waiting to begin"
    :moving(sweep) =>
      "sweep: {sweep.deletions.left.size} left to delete, {sweep.unused.size} to quarantine"
  }
}
