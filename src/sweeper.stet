// The daemon's work, in short rounds: catch up with the disk, rescue, and advance the sweep.
import tasks
import ./answers
import ./approvals
import ./context { Context }
import ./deletions
import ./journal
import ./observer { Observer }
import ./replies
import ./requests { Request }
import ./rescues { Rescues }
import ./schedule { Phase, Schedule }
import ./store { Store }
import ./sweep { Sweep }

const rest_between_rounds = 2ms
const flaw_retry_time = 500ms  // A rescue that waits for a retry still comes within a second.

pub type Sweeper {
  observer: Observer,
  schedule: Schedule,
  next_flaw_retry: MonotonicTime,
  rescues: Rescues = Rescues.new(),
  memo: answers.Memo? = none,
}

// The first sweep comes after one interval, but rescues begin as soon as the store has been read.
pub fn Sweeper.start(context: Context) -> Sweeper {
  // Rule 6: the drawings that an earlier run left hidden are put back.
  claim if succeeds { Store.unhide_all returned _ }

  store = context.store
  store.make_own_folders()
  store.unhide_all()
  journal.recover(store)
  journal.recover_change(store)
  observer = Observer.start(store, context.policy.drafts_since())
  now = Clock.monotonic()
  Sweeper { observer, schedule: Schedule(now + context.policy.interval), next_flaw_retry: now }
}

// Does a little of each kind of work, and returns how long the next round can wait if nothing
// changes. It isn't canceled halfway, so a signal leaves no batch unfinished. Its claims cite
// the rules in NOTES.md.
pub fn Sweeper.do_round(edit self, context: Context) -> Duration {
  // Rule 8: if too many were waiting when the sweep planned, in this round or an earlier one, a
  // deletion begins only if the latest look found the drawing approved.
  claim if @schedule.phase is :moving(sweep) {
    sweep.is_holding == is_holding_now(old @schedule.phase)
  }

  claim before Store.hide(_, move) {
    last Observer.catch_up(looked, _) returned true
      and if is_holding_now(old @schedule.phase) {
        looked.catalog.is_approved(move.name, move.since)
      }
  }

  // Rule 4: no drawing is left hidden, where a rescue wouldn't find it.
  claim if succeeds { deletions.left_nothing_hidden() }

  // Rule 4: rescues wait for the rescan after lost events, and for nothing else.
  claim if succeeds and not @observer.may_have_missed_changes { Rescues.make_batch returned _ }
  claim before Rescues.make_batch(_, _, observer) { not observer.may_have_missed_changes }

  is_current = tasks.uncanceled(forever, () => {
    now = Clock.monotonic()
    @recheck_doubts(context.store, now)
    @schedule.follow(context.policy, edit @observer, now)
    if @observer.is_rescanning() { @observer.continue_rescan(context.store) }
    has_caught_up = @observer.catch_up(context.store)
    if not @observer.may_have_missed_changes { @rescues.make_batch(context.store, edit @observer) }

    // The record is saved whole, so this waits for the last of many batches.
    if has_caught_up and not @is_emptying_quarantine() {
      approvals.drop_spent(context.store, edit @observer)
    }

    if has_caught_up and not @observer.is_in_doubt() { @schedule.advance(context, edit @observer) }
    has_caught_up
  })

  @time_to_next_round(is_current)
}

// Whether the round's sweep is holding, given the phase that the round began in.
spec fn is_holding_now(earlier: Phase) -> Bool {
  if last Sweep.plan returned planned {
    planned.is_holding
  } else {
    earlier is :moving(sweep) and sweep.is_holding
  }
}

// Has the observer read again the files whose flaws may have passed with no event.
fn Sweeper.recheck_doubts(edit self, store: Store, now: MonotonicTime) {
  @observer.expire_absences(now)
  if now >= @next_flaw_retry {
    @observer.retry_flawed(store)
    @next_flaw_retry = now + flaw_retry_time
  }
}

fn Sweeper.is_emptying_quarantine(self) -> Bool {
  @schedule.is_deleting() or not @rescues.due(@observer.catalog).is_empty()
}

fn Sweeper.time_to_next_round(self, is_current: Bool) -> Duration {
  if not is_current or @observer.is_rescanning() { return rest_between_rounds }
  now = Clock.monotonic()
  if @schedule.phase is :checking(until) { return until - now }
  time_to_sweep = @schedule.next_sweep - now
  if @observer.catalog.is_suspended() { return min(flaw_retry_time, time_to_sweep) }
  if @schedule.phase is :idle { time_to_sweep } else { rest_between_rounds }
}

// Waits until something in the store changes, or the task is canceled.
pub fn Sweeper.wait(edit self) { @observer.wait() }

// After a change, the next round mustn't wait, since this may have read a save that needs a rescue.
pub fn Sweeper.reply(edit self, context: Context, request: Request) -> List<Text> {
  // Rule 8: no request ends a sweep's hold.
  claim identical(@schedule, old @schedule)

  replies.reply(context, edit @observer, @schedule, request, edit @memo)
}
