// The daemon's work, in short rounds: catch up with the disk, rescue, and advance the sweep.
import tasks
import ./absences
import ./answers { Question }
import ./approvals
import ./catalog { Catalog }
import ./changes { Change }
import ./context { Context }
import ./glyphs { DraftCutoff }
import ./holds
import ./journal
import ./moves { Move }
import ./observer { Observer }
import ./requests { Request }
import ./rescues { Rescues }
import ./restores
import ./store { Store }

// Marks are only added after a sweep begins, so one that watches for this long before it plans sees
// the return of a file that an editor had moved aside, even if the watch never reported that.
const min_check_time = absences.max_time_away

const rest_between_rounds = 2ms
const flaw_retry_time = 500ms  // A rescue that waits for a retry still comes within a second.

type Phase =
  | idle
  | checking(until: MonotonicTime)
  | due  // The check is over, and the plan waits for any doubt to be settled.
  | moving

pub type Sweeper {
  observer: Observer,
  phase: Phase = :idle,
  // What's left of the plan, each with its next item last.
  deletions: List<Move> = [],
  unused: List<Text> = [],
  // What's referred to by the drawings that this sweep planned to delete, and then kept.
  spared: Set<Text> = Set(),
  // Whether too many drawings were waiting when this sweep planned.
  is_holding: Bool = false,
  next_sweep: MonotonicTime,
  next_flaw_retry: MonotonicTime,
  rescues: Rescues = Rescues.new(),
  memo: answers.Memo? = none,
}

// The first sweep comes after one interval, but rescues begin as soon as the store has been read.
pub fn Sweeper.start(context: Context) -> Sweeper {
  claim if succeeds { Store.unhide_all returned _ }

  store = context.store
  store.make_own_folders()
  store.unhide_all()
  journal.recover(store)
  journal.recover_change(store)
  observer = Observer.start(store, context.policy.drafts_since())
  now = Clock.monotonic()
  Sweeper { observer, next_sweep: now + context.policy.interval, next_flaw_retry: now }
}

// Does a little of each kind of work, and returns how long the next round can wait if nothing
// changes. It isn't canceled halfway, so a signal leaves no batch unfinished.
pub fn Sweeper.do_round(edit self, context: Context) -> Duration {
  // If too many were waiting when the sweep planned, which may have been in an earlier round, a
  // deletion begins only if the latest look found the drawing approved.
  claim @is_holding == is_holding_now(old @is_holding)
  claim before moves.plan(_, _, _, _, _) { Sweeper.count_held returned _ }
  claim before Store.hide(_, deleted) {
    last Observer.catch_up(looked, _) returned true
      and if is_holding_now(old @is_holding) {
        looked.catalog.is_approved(deleted.name, deleted.since)
      }
  }

  // No drawing is left hidden, where a rescue wouldn't find it.
  claim if succeeds {
    (after Store.hide(_, hidden) returned _ {
      Store.delete(move: hidden) returned _ or Store.unhide(move: hidden) returned _
    }) and after Store.hide(_, hidden) failed _ { Store.unhide(move: hidden) returned _ }
  }

  // Rescues wait for the rescan after lost events, and for nothing else.
  claim if succeeds and not @observer.may_have_missed_changes { Rescues.make_batch returned _ }
  claim before Rescues.make_batch(_, _, observer) { not observer.may_have_missed_changes }

  is_current = tasks.uncanceled(forever, () => {
    @follow_schedule(context, Clock.monotonic())
    if @observer.is_rescanning() { @observer.continue_rescan(context.store) }
    has_caught_up = @observer.catch_up(context.store)
    if not @observer.may_have_missed_changes { @rescues.make_batch(context.store, edit @observer) }

    // The record is saved whole, so this waits for the last of many batches.
    if has_caught_up and not @is_emptying_quarantine() {
      approvals.drop_spent(context.store, edit @observer)
    }

    if has_caught_up and @may_sweep() { @advance_sweep(context) }
    has_caught_up
  })

  @time_to_next_round(is_current)
}

fn Sweeper.is_emptying_quarantine(self) -> Bool {
  (@phase is :moving and not @deletions.is_empty())
    or not @rescues.due(@observer.catalog).is_empty()
}

spec fn is_holding_now(was_holding: Bool) -> Bool {
  if last Sweeper.count_held returned held { held > 0 } else { was_holding }
}

// Waits until something in the store changes, or the task is canceled.
pub fn Sweeper.wait(edit self) { @observer.wait() }

// After a change, the next round mustn't wait, since this may have read a save that needs a rescue.
pub fn Sweeper.reply(edit self, context: Context, request: Request) -> List<Text> {
  claim @is_holding == old @is_holding

  // Part of a catalog would show glyphs as unused that aren't.
  claim if @observer.may_have_missed_changes {
    answers.answer never called and changes.make never called and restores.make never called
  }

  tasks.uncanceled(forever, () => {
    // The catalog may lack the round's last move, such as a deletion that was undone.
    if request is not :question(_) { _ = @observer.catch_up(context.store) }
    if @observer.may_have_missed_changes {
      return request.reply_if_suspended("the store is being rescanned")
    }

    match request {
      :question(question) => @answer(context, question)
      :change(change) => @make(context, change)
      :restore(path) => @restore(context, path)
    }
  })
}

fn Sweeper.make(self, context: Context, change: Change) -> List<Text> {
  answer = changes.make(
    context.store,
    @observer.catalog,
    change,
    context.policy.drafts_since(),
  ) catch e {
    return answers.refusal(e.reason)
  }

  [answer]
}

fn Sweeper.restore(edit self, context: Context, path: Str) -> List<Text> {
  answer = restores.make(context.store, edit @observer, path) catch e {
    return answers.refusal(e.reason)
  }

  [answer]
}

fn Sweeper.answer(edit self, context: Context, question: Question) -> List<Text> {
  terms = answers.Terms {
    now: context.clock.earliest(),
    grace: context.policy.grace,
    drafts_since: context.policy.drafts_since(),
    hold_over: context.policy.hold_over,
  }

  lines = answers.answer(@observer.catalog, @observer.absences, question, terms, edit @memo)
  if question is :status { lines + [@schedule_line()] } else { lines }
}

fn Sweeper.schedule_line(self) -> Text {
  match @phase {
    :idle => "sweep: next in {(@next_sweep - Clock.monotonic()).round_up(1s)}"
    :checking(_) => "sweep: checking the store"
    :due => "sweep: waiting to begin"
    :moving => "sweep: {@deletions.size} left to delete, {@unused.size} to quarantine"
  }
}

fn Sweeper.time_to_next_round(self, is_current: Bool) -> Duration {
  if not is_current or @observer.is_rescanning() { return rest_between_rounds }
  now = Clock.monotonic()
  if @phase is :checking(until) { return until - now }
  if not @observer.catalog.is_settled() { return min(flaw_retry_time, @next_sweep - now) }
  if @phase is :idle { @next_sweep - now } else { rest_between_rounds }
}

fn Sweeper.follow_schedule(edit self, context: Context, now: MonotonicTime) {
  // Each sweep begins a rescan, and can't plan until that has finished and watched for long enough.
  claim if @phase != old @phase {
    match @phase {
      :checking(until) => until == now + min_check_time and @observer.is_rescanning()
      :due => old @phase is :checking(until) and now >= until and not @observer.is_rescanning()
      :idle | :moving => false
    }
  }

  @observer.expire_absences(now)
  if now >= @next_flaw_retry {
    @observer.retry_flawed(context.store)
    @next_flaw_retry = now + flaw_retry_time
  }

  if @phase is :checking(until) {
    if now >= until and not @observer.is_rescanning() {
      (@phase, @next_sweep) = (:due, now + context.policy.interval)
    }
  } else if now >= @next_sweep {
    // This also replaces a sweep that's been suspended for so long that its check isn't fresh.
    @observer.start_afresh(context.policy.drafts_since())
    @phase = :checking(now + min_check_time)
  }
}

fn Sweeper.advance_sweep(edit self, context: Context) {
  claim if old @phase is :idle | :checking(_) {
    @phase == old @phase and Store.quarantine never called and Store.delete never called
  }

  if @phase is :due { @plan_sweep(context) }
  if @phase is not :moving { return }
  if not @deletions.is_empty() {
    @delete_batch(context)
  } else if not @unused.is_empty() {
    @quarantine_batch(context)
  } else {
    @phase = :idle
  }

  // A long sweep isn't cut short by the next one, for as long as it's getting somewhere.
  @next_sweep = Clock.monotonic() + context.policy.interval
}

fn Sweeper.plan_sweep(edit self, context: Context) {
  held = @count_held(context)
  @is_holding = held > 0
  if @is_holding { Log.line(holds.notice(held)) }

  plan = moves.plan(
    @observer.catalog,
    @observer.absences,
    context.clock.earliest(),
    context.policy.grace,
    @is_holding,
  )
  (@deletions, @unused, @phase) = (plan.deletions.reversed(), plan.unused.reversed(), :moving)
  @spared = Set()
  if @deletions.size + @unused.size > 0 {
    Log.line("sweeping: {@deletions.size} to delete, {@unused.size} to quarantine")
  }
}

// It counts as `review` does. The sweep's own marks would leave out the names that have been
// dropped, or whose draft age has ended, since it began.
fn Sweeper.count_held(self, context: Context) -> Int {
  claim if context.policy.hold_over is some(limit) {
    last Catalog.marked_afresh(counted, cutoff) returned fresh
      and identical(counted, @observer.catalog)
      and is_cutoff_now(cutoff, context.policy.draft_age)
      and (result > 0) == (holds.count_waiting(fresh) > limit)
  }

  if context.policy.hold_over is none { return 0 }
  holds.count_held(
    @observer.catalog.marked_afresh(context.policy.drafts_since()),
    context.policy.hold_over,
  )
}

// It's a draft age before the times that the clocks gave during this call.
spec fn is_cutoff_now(cutoff: DraftCutoff, draft_age: Duration) -> Bool {
  last Clock.now returned date
    and last Clock.monotonic returned time
    and cutoff.date == date - draft_age
    and cutoff.time == time - draft_age
}

// Whether sweeping may go on, after reading all that has been saved so far.
fn Sweeper.has_no_doubt(edit self, context: Context) -> Bool {
  @observer.catch_up(context.store) and @may_sweep()
}

// A drawing that went before it could be read may use anything, so a sweep waits out its second.
fn Sweeper.may_sweep(self) -> Bool {
  @observer.catalog.is_settled() and @observer.absences.are_all_known()
}

fn Sweeper.quarantine_batch(edit self, context: Context) {
  claim before journal.finish(_, _, recorded) {
    (every move in recorded { Store.quarantine(move: move) returned _ })
      and every Store.quarantine(_, move) returned _ { recorded.has(move) }
  }

  now = context.clock.earliest()
  batch = @unused.last_items(journal.max_batch_size)
    .map(name => moves.quarantine_of(@observer.catalog, name, now))
  record = journal.begin(context.store, batch)
  var made = List<Move>()
  for planned in reverse batch {
    if not @has_no_doubt(context) { break }
    _ = @unused.pop()
    name = planned.name
    if not moves.may_quarantine(@observer.catalog, name) { continue }

    // A save can still come before this rename. Its events then lead to a rescue.
    move = moves.quarantine_of(@observer.catalog, name, context.clock.latest())
    record.announce(move)
    context.store.quarantine(move) catch e {
      Log.line("can't quarantine {name}: {e}")
      continue
    }

    @observer.note_swept(:live(name))
    made.push(move)
  }

  journal.finish(context.store, :quarantine, made)
}

fn Sweeper.delete_batch(edit self, context: Context) {
  batch = @deletions.last_items(journal.max_batch_size).reversed()
  record = journal.begin(context.store, batch)
  var made = List<Move>()
  for move in batch {
    invariant @is_holding == old @is_holding

    // These are looked up first, since the catalog forgets a drawing while its deletion is undone.
    targets = moves.targets(@observer.catalog, move.name)
      + @observer.absences.targets_of(:quarantined(move.name, move.since))
    outcome = if @spared.has(move.name) { :kept } else { @try_to_delete(context, move, record) }
    match outcome {
      :deleted => made.push(move)
      :kept => @spared.extend(targets)
      :in_doubt => break
    }

    _ = @deletions.pop()
  }

  journal.finish(context.store, :delete, made)
}

type Deletion = deleted | kept | in_doubt

// Designers take no lock, so a save can always come between the last check and the deletion. So we
// only hide the drawing at first, and put it back unless one more check finds it surely unused.
fn Sweeper.try_to_delete(
  edit self,
  context: Context,
  move: Move,
  record: journal.Batch,
) -> Deletion {
  if not @has_no_doubt(context) { return :in_doubt }
  if not moves.may_delete(
    @observer.catalog,
    move,
    context.clock.earliest(),
    context.policy.grace,
    @is_holding,
  ) {
    return :kept
  }

  modified = @observer.catalog.quarantined(move.name, move.since)?.modified
    else panic("a drawing that may be deleted is in the catalog")
  record.announce(move)
  context.store.hide(move) catch e {
    if e.reason is not :missing { Log.line("can't delete {move.name}: {e}") }
    context.store.unhide(move)  // A rename that fails may still have been made.
    return :kept
  }

  @observer.note_swept(:quarantined(move.name, move.since))
  outcome = @delete_if_still_unused(context, move, modified) catch e {
    context.store.unhide(move)
    fail e
  }

  if outcome is not :deleted { context.store.unhide(move) }
  outcome
}

fn Sweeper.delete_if_still_unused(
  edit self,
  context: Context,
  move: Move,
  modified: Moment,
) -> Deletion {
  if not context.store.is_hidden_untouched(move, modified) { return :kept }
  if not @has_no_doubt(context) { return :in_doubt }
  if not @observer.catalog.is_surely_unused(move.name) { return :kept }
  if @observer.absences.may_use(move.name) { return :kept }
  context.store.delete(move)
  :deleted
}
