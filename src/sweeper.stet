// The daemon's work, in short rounds: catch up with the disk, rescue, and advance the sweep.
import tasks
import ./absences
import ./answers { Question }
import ./approvals
import ./changes { Change }
import ./context { Context }
import ./journal
import ./observer { Observer }
import ./requests { Request }
import ./rescues { Rescues }
import ./restores
import ./sweep { Sweep }
import ./store { Store }

// Marks are only added after a sweep begins, so one that watches for this long before it plans sees
// the return of a file that an editor had moved aside, even if the watch never reported that.
const min_check_time = absences.max_time_away

const rest_between_rounds = 2ms
const flaw_retry_time = 500ms  // A rescue that waits for a retry still comes within a second.

type Phase =
  | idle
  | checking(until: MonotonicTime)
  | due  // The check is over, and the plan waits for any doubt to be settled.
  | moving(Sweep)

pub type Sweeper {
  observer: Observer,
  phase: Phase = :idle,
  next_sweep: MonotonicTime,
  next_flaw_retry: MonotonicTime,
  rescues: Rescues = Rescues.new(),
  memo: answers.Memo? = none,
}

// The first sweep comes after one interval, but rescues begin as soon as the store has been read.
pub fn Sweeper.start(context: Context) -> Sweeper {
  claim if succeeds { Store.unhide_all returned _ }

  store = context.store
  store.make_own_folders()
  store.unhide_all()
  journal.recover(store)
  journal.recover_change(store)
  observer = Observer.start(store, context.policy.drafts_since())
  now = Clock.monotonic()
  Sweeper { observer, next_sweep: now + context.policy.interval, next_flaw_retry: now }
}

// Does a little of each kind of work, and returns how long the next round can wait if nothing
// changes. It isn't canceled halfway, so a signal leaves no batch unfinished.
pub fn Sweeper.do_round(edit self, context: Context) -> Duration {
  // If too many were waiting when the sweep planned, which may have been in an earlier round, a
  // deletion begins only if the latest look found the drawing approved.
  claim if @phase is :moving(sweep) { sweep.is_holding == is_holding_now(old @phase) }
  claim before Store.hide(_, deleted) {
    last Observer.catch_up(looked, _) returned true
      and if is_holding_now(old @phase) { looked.catalog.is_approved(deleted.name, deleted.since) }
  }

  // No drawing is left hidden, where a rescue wouldn't find it.
  claim if succeeds {
    (after Store.hide(_, hidden) returned _ {
      Store.delete(move: hidden) returned _ or Store.unhide(move: hidden) returned _
    }) and after Store.hide(_, hidden) failed _ { Store.unhide(move: hidden) returned _ }
  }

  // Rescues wait for the rescan after lost events, and for nothing else.
  claim if succeeds and not @observer.may_have_missed_changes { Rescues.make_batch returned _ }
  claim before Rescues.make_batch(_, _, observer) { not observer.may_have_missed_changes }

  is_current = tasks.uncanceled(forever, () => {
    @follow_schedule(context, Clock.monotonic())
    if @observer.is_rescanning() { @observer.continue_rescan(context.store) }
    has_caught_up = @observer.catch_up(context.store)
    if not @observer.may_have_missed_changes { @rescues.make_batch(context.store, edit @observer) }

    // The record is saved whole, so this waits for the last of many batches.
    if has_caught_up and not @is_emptying_quarantine() {
      approvals.drop_spent(context.store, edit @observer)
    }

    if has_caught_up and not @observer.is_in_doubt() { @advance_sweep(context) }
    has_caught_up
  })

  @time_to_next_round(is_current)
}

fn Sweeper.is_emptying_quarantine(self) -> Bool {
  (@phase is :moving(sweep) and sweep.is_deleting())
    or not @rescues.due(@observer.catalog).is_empty()
}

spec fn is_holding_now(earlier: Phase) -> Bool {
  if last Sweep.plan returned planned {
    planned.is_holding
  } else {
    earlier is :moving(sweep) and sweep.is_holding
  }
}

// Waits until something in the store changes, or the task is canceled.
pub fn Sweeper.wait(edit self) { @observer.wait() }

// After a change, the next round mustn't wait, since this may have read a save that needs a rescue.
pub fn Sweeper.reply(edit self, context: Context, request: Request) -> List<Text> {
  claim identical(@phase, old @phase)

  // Part of a catalog would show glyphs as unused that aren't.
  claim if @observer.may_have_missed_changes {
    answers.answer never called and changes.make never called and restores.make never called
  }

  tasks.uncanceled(forever, () => {
    // The catalog may lack the round's last move, such as a deletion that was undone.
    if request is not :question(_) { _ = @observer.catch_up(context.store) }
    if @observer.may_have_missed_changes {
      return request.reply_if_suspended("the store is being rescanned")
    }

    match request {
      :question(question) => @answer(context, question)
      :change(change) => @make(context, change)
      :restore(path) => @restore(context, path)
    }
  })
}

fn Sweeper.make(self, context: Context, change: Change) -> List<Text> {
  answer = changes.make(
    context.store,
    @observer.catalog,
    change,
    context.policy.drafts_since(),
  ) catch e {
    return answers.refusal(e.reason)
  }

  [answer]
}

fn Sweeper.restore(edit self, context: Context, path: Str) -> List<Text> {
  answer = restores.make(context.store, edit @observer, path) catch e {
    return answers.refusal(e.reason)
  }

  [answer]
}

fn Sweeper.answer(edit self, context: Context, question: Question) -> List<Text> {
  terms = answers.Terms {
    now: context.clock.earliest(),
    grace: context.policy.grace,
    drafts_since: context.policy.drafts_since(),
    hold_over: context.policy.hold_over,
  }

  lines = answers.answer(@observer.catalog, @observer.absences, question, terms, edit @memo)
  if question is :status { lines + [@schedule_line()] } else { lines }
}

fn Sweeper.schedule_line(self) -> Text {
  match @phase {
    :idle => "sweep: next in {(@next_sweep - Clock.monotonic()).round_up(1s)}"
    :checking(_) => "sweep: checking the store"
    :due => "sweep: waiting to begin"
    :moving(sweep) =>
      "sweep: {sweep.deletions.left.size} left to delete, {sweep.unused.size} to quarantine"
  }
}

fn Sweeper.time_to_next_round(self, is_current: Bool) -> Duration {
  if not is_current or @observer.is_rescanning() { return rest_between_rounds }
  now = Clock.monotonic()
  if @phase is :checking(until) { return until - now }
  if not @observer.catalog.is_settled() { return min(flaw_retry_time, @next_sweep - now) }
  if @phase is :idle { @next_sweep - now } else { rest_between_rounds }
}

fn Sweeper.follow_schedule(edit self, context: Context, now: MonotonicTime) {
  // Each sweep begins a rescan, and can't plan until that has finished and watched for long enough.
  claim if @phase != old @phase {
    match @phase {
      :checking(until) => until == now + min_check_time and @observer.is_rescanning()
      :due => old @phase is :checking(until) and now >= until and not @observer.is_rescanning()
      :idle | :moving(_) => false
    }
  }

  @observer.expire_absences(now)
  if now >= @next_flaw_retry {
    @observer.retry_flawed(context.store)
    @next_flaw_retry = now + flaw_retry_time
  }

  if @phase is :checking(until) {
    if now >= until and not @observer.is_rescanning() {
      (@phase, @next_sweep) = (:due, now + context.policy.interval)
    }
  } else if now >= @next_sweep {
    // This also replaces a sweep that's been suspended for so long that its check isn't fresh.
    @observer.start_afresh(context.policy.drafts_since())
    @phase = :checking(now + min_check_time)
  }
}

fn Sweeper.advance_sweep(edit self, context: Context) {
  claim if old @phase is :idle | :checking(_) {
    @phase == old @phase and Store.quarantine never called and Store.delete never called
  }

  if @phase is :due { @phase = :moving(Sweep.plan(context, @observer)) }
  :moving(sweep) = edit @phase else return
  if sweep.is_finished() { @phase = :idle } else { sweep.make_batch(context, edit @observer) }

  // A long sweep isn't cut short by the next one, for as long as it's getting somewhere.
  @next_sweep = Clock.monotonic() + context.policy.interval
}
