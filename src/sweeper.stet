// The daemon's work, in short rounds: catch up with the disk, rescue, and advance the sweep.
import tasks
import ./absences
import ./answers { Question }
import ./catalog { Catalog }
import ./changes { Change }
import ./glyphs { DraftCutoff }
import ./grace_clock { GraceClock }
import ./holds
import ./journal
import ./moves { Move }
import ./observer { Observer }
import ./requests { Request }
import ./restores
import ./store { Store }

pub data Policy {
  interval: Duration,
  grace: Duration,
  draft_age: Duration,
  hold_over: holds.Limit?,
}

fn Policy.drafts_since(self) -> DraftCutoff {
  DraftCutoff { date: Clock.now() - @draft_age, time: Clock.monotonic() - @draft_age }
}

// Moves are made in batches, which share their syncs.
const moves_per_batch = 200

// Marks are only added after a sweep begins, so one that watches for this long before it plans sees
// the return of a file that an editor had moved aside, even if the watch never reported that.
const min_check_time = absences.max_time_away

const rest_between_rounds = 2ms
const flaw_retry_time = 500ms  // A rescue that waits for a retry still comes within a second.
const rescue_retry_time = 10s

type Phase =
  | idle
  | checking(until: MonotonicTime)
  | due  // The check is over, and the plan waits for any doubt to be settled.
  | moving

pub type Sweeper {
  store: Store,
  pub readonly policy: Policy,
  clock: GraceClock,
  observer: Observer,
  phase: Phase = :idle,
  // What's left of the plan, each with its next item last.
  deletions: List<Move> = [],
  unused: List<Text> = [],
  // What's referred to by the drawings that this sweep planned to delete, and then kept.
  spared: Set<Text> = Set(),
  // Whether too many drawings were waiting when this sweep planned.
  is_holding: Bool = false,
  next_sweep: MonotonicTime,
  next_flaw_retry: MonotonicTime,
  rescue_retries: Map<Text, MonotonicTime> = Map(),
  memo: answers.Memo? = none,
}

// The first sweep comes after one interval, but rescues begin as soon as the store has been read.
pub fn Sweeper.start(path: Path, policy: Policy, clock: GraceClock) -> Sweeper {
  claim if succeeds { result.policy == policy and result.clock == clock }
  claim if succeeds { Store.unhide_all returned _ }

  store = Store.open(path)
  store.make_own_folders()
  store.unhide_all()
  journal.recover(store)
  journal.recover_change(store)
  observer = Observer.start(store, policy.drafts_since())
  now = Clock.monotonic()
  Sweeper {
    store,
    policy,
    clock,
    observer,
    next_sweep: now + policy.interval,
    next_flaw_retry: now,
  }
}

// Does a little of each kind of work, and returns how long the next round can wait if nothing
// changes. It isn't canceled halfway, so a signal leaves no batch unfinished.
pub fn Sweeper.do_round(edit self) -> Duration {
  claim @policy == old @policy
  claim before moves.may_delete(_, _, _, grace) { grace == old @policy.grace }

  // If too many were waiting when the sweep planned, which may have been in an earlier round, a
  // deletion begins only if the latest look found the drawing approved.
  claim @is_holding == is_holding_now(old @is_holding)
  claim before moves.plan(_, _, _, _, _) { Sweeper.count_held returned _ }
  claim before Store.hide(_, deleted) {
    last Observer.catch_up(looked, _) returned true
      and if is_holding_now(old @is_holding) {
        looked.catalog.is_approved(deleted.name, deleted.since)
      }
  }

  // No drawing is left hidden, where a rescue wouldn't find it.
  claim if succeeds {
    (after Store.hide(_, hidden) returned _ {
      Store.delete(move: hidden) returned _ or Store.unhide(move: hidden) returned _
    }) and after Store.hide(_, hidden) failed _ { Store.unhide(move: hidden) returned _ }
  }

  // Rescues wait for the rescan after lost events, and for nothing else.
  claim if succeeds and not @observer.may_have_missed_changes { Sweeper.rescue_batch returned _ }
  claim before Sweeper.rescue_batch(sweeper) { not sweeper.observer.may_have_missed_changes }

  is_current = tasks.uncanceled(forever, () => {
    @follow_schedule(Clock.monotonic())
    if @observer.is_rescanning() { @observer.continue_rescan(@store) }
    has_caught_up = @observer.catch_up(@store)
    if not @observer.may_have_missed_changes { @rescue_batch() }
    if has_caught_up { @drop_spent_approvals() }
    if has_caught_up and @may_sweep() { @advance_sweep() }
    has_caught_up
  })

  @time_to_next_round(is_current)
}

spec fn is_holding_now(was_holding: Bool) -> Bool {
  if last Sweeper.count_held returned held { held > 0 } else { was_holding }
}

// Waits until something in the store changes, or the task is canceled.
pub fn Sweeper.wait(edit self) { @observer.wait() }

// After a change, the next round mustn't wait, since this may have read a save that needs a rescue.
pub fn Sweeper.reply(edit self, request: Request) -> List<Text> {
  claim @policy == old @policy and @is_holding == old @is_holding

  // Part of a catalog would show glyphs as unused that aren't.
  claim if @observer.may_have_missed_changes {
    answers.answer never called and changes.make never called and restores.make never called
  }

  tasks.uncanceled(forever, () => {
    // The catalog may lack the round's last move, such as a deletion that was undone.
    if request is not :question(_) { _ = @observer.catch_up(@store) }
    if @observer.may_have_missed_changes {
      return request.reply_if_suspended("the store is being rescanned")
    }

    match request {
      :question(question) => @answer(question)
      :change(change) => @make(change)
      :restore(path) => @restore(path)
    }
  })
}

fn Sweeper.make(self, change: Change) -> List<Text> {
  answer = changes.make(@store, @observer.catalog, change, @policy.drafts_since()) catch e {
    return answers.refusal(e.reason)
  }

  [answer]
}

fn Sweeper.restore(edit self, path: Str) -> List<Text> {
  answer = restores.make(@store, edit @observer, path) catch e { return answers.refusal(e.reason) }
  [answer]
}

fn Sweeper.answer(edit self, question: Question) -> List<Text> {
  terms = answers.Terms {
    now: @clock.earliest(),
    grace: @policy.grace,
    drafts_since: @policy.drafts_since(),
    hold_over: @policy.hold_over,
  }

  lines = answers.answer(@observer.catalog, @observer.absences, question, terms, edit @memo)
  if question is :status { lines + [@schedule_line()] } else { lines }
}

fn Sweeper.schedule_line(self) -> Text {
  match @phase {
    :idle => "sweep: next in {(@next_sweep - Clock.monotonic()).round_up(1s)}"
    :checking(_) => "sweep: checking the store"
    :due => "sweep: waiting to begin"
    :moving => "sweep: {@deletions.size} left to delete, {@unused.size} to quarantine"
  }
}

fn Sweeper.time_to_next_round(self, is_current: Bool) -> Duration {
  if not is_current or @observer.is_rescanning() { return rest_between_rounds }
  now = Clock.monotonic()
  if @phase is :checking(until) { return until - now }
  if not @observer.catalog.is_settled() { return min(flaw_retry_time, @next_sweep - now) }
  if @phase is :idle { @next_sweep - now } else { rest_between_rounds }
}

fn Sweeper.follow_schedule(edit self, now: MonotonicTime) {
  // Each sweep begins a rescan, and can't plan until that has finished and watched for long enough.
  claim if @phase != old @phase {
    match @phase {
      :checking(until) => until == now + min_check_time and @observer.is_rescanning()
      :due => old @phase is :checking(until) and now >= until and not @observer.is_rescanning()
      :idle | :moving => false
    }
  }

  @observer.expire_absences(now)
  if now >= @next_flaw_retry {
    @observer.retry_flawed(@store)
    @next_flaw_retry = now + flaw_retry_time
  }

  if @phase is :checking(until) {
    if now >= until and not @observer.is_rescanning() {
      (@phase, @next_sweep) = (:due, now + @policy.interval)
    }
  } else if now >= @next_sweep {
    // This also replaces a sweep that's been suspended for so long that its check isn't fresh.
    @observer.start_afresh(@policy.drafts_since())
    @phase = :checking(now + min_check_time)
  }
}

// Rescues go on while sweeping is suspended, since they can lose nothing.
fn Sweeper.rescue_batch(edit self) {
  claim if succeeds {
    last Sweeper.due_rescues returned due
      and every wanted in due { Store.rescue(move: wanted) called }
  }

  now = Clock.monotonic()
  @rescue_retries.retain((name, at) => now < at and @observer.catalog.unready.has(name))
  batch = @due_rescues()
  if batch.is_empty() { return }
  record = journal.begin(@store, batch)
  var made = List<Move>()
  for move in batch {
    record.announce(move)
    @store.rescue(move) catch e {
      // If a designer took the name first, the watch is about to say so.
      if e.reason is not :exists { Log.line("can't rescue {move.name}: {e}") }
      @rescue_retries[move.name] = now + rescue_retry_time
      continue
    }

    @observer.note_rescue(move.name, move.since)
    Log.line("rescued {move.name}")
    made.push(move)
  }

  journal.finish(@store, :rescue, made)
}

fn Sweeper.due_rescues(self) -> List<Move> {
  // Unless the batch is full, it has each wanted glyph in quarantine that isn't waiting for a
  // retry.
  claim result.size == moves_per_batch or every name in @observer.catalog.unready {
    if moves.rescue_of(@observer.catalog, name) is some(move) {
      result.has(move) or @rescue_retries.has(name)
    }
  }

  var batch = List<Move>()
  for name in @observer.catalog.unready {
    if batch.size == moves_per_batch { break }
    if @rescue_retries.has(name) { continue }
    if moves.rescue_of(@observer.catalog, name) is some(move) { batch.push(move) }
  }

  batch
}

// An approval covers one stay, so it's taken off the record once its drawing has left quarantine.
fn Sweeper.drop_spent_approvals(edit self) {
  claim before Store.save_record(_, record, saved) {
    record is :approved
      and every path in saved { (old @observer).catalog.approvals.entries.has(path) }
  }

  // The record is saved whole, so this waits for the last of many batches.
  is_deleting = @phase is :moving and not @deletions.is_empty()
  if is_deleting or not @due_rescues().is_empty() { return }
  if not @observer.take_approval_check() { return }

  unspent = holds.unspent_approvals(@observer.catalog)
  if unspent.size == @observer.catalog.approvals.entries.size { return }
  @store.save_record(:approved, unspent) catch e {
    Log.line("can't drop spent approvals, so the next sweep will try again: {e}")
  }
}

fn Sweeper.advance_sweep(edit self) {
  claim if old @phase is :idle | :checking(_) {
    @phase == old @phase and Store.quarantine never called and Store.delete never called
  }

  if @phase is :due { @plan_sweep() }
  if @phase is not :moving { return }
  if not @deletions.is_empty() {
    @delete_batch()
  } else if not @unused.is_empty() {
    @quarantine_batch()
  } else {
    @phase = :idle
  }

  // A long sweep isn't cut short by the next one, for as long as it's getting somewhere.
  @next_sweep = Clock.monotonic() + @policy.interval
}

fn Sweeper.plan_sweep(edit self) {
  held = @count_held()
  @is_holding = held > 0
  if @is_holding { Log.line(holds.notice(held)) }

  plan =
    moves.plan(@observer.catalog, @observer.absences, @clock.earliest(), @policy.grace, @is_holding)
  (@deletions, @unused, @phase) = (plan.deletions.reversed(), plan.unused.reversed(), :moving)
  @spared = Set()
  if @deletions.size + @unused.size > 0 {
    Log.line("sweeping: {@deletions.size} to delete, {@unused.size} to quarantine")
  }
}

// It counts as `review` does. The sweep's own marks would leave out the names that have been
// dropped, or whose draft age has ended, since it began.
fn Sweeper.count_held(self) -> Int {
  claim if @policy.hold_over is some(limit) {
    last Catalog.marked_afresh(counted, cutoff) returned fresh
      and identical(counted, @observer.catalog)
      and is_cutoff_now(cutoff, @policy.draft_age)
      and (result > 0) == (holds.count_waiting(fresh) > limit)
  }

  if @policy.hold_over is none { return 0 }
  holds.count_held(@observer.catalog.marked_afresh(@policy.drafts_since()), @policy.hold_over)
}

// It's a draft age before the times that the clocks gave during this call.
spec fn is_cutoff_now(cutoff: DraftCutoff, draft_age: Duration) -> Bool {
  last Clock.now returned date
    and last Clock.monotonic returned time
    and cutoff.date == date - draft_age
    and cutoff.time == time - draft_age
}

// Whether sweeping may go on, after reading all that has been saved so far.
fn Sweeper.has_no_doubt(edit self) -> Bool { @observer.catch_up(@store) and @may_sweep() }

// A drawing that went before it could be read may use anything, so a sweep waits out its second.
fn Sweeper.may_sweep(self) -> Bool {
  @observer.catalog.is_settled() and @observer.absences.are_all_known()
}

fn Sweeper.quarantine_batch(edit self) {
  claim before journal.finish(_, _, recorded) {
    (every move in recorded { Store.quarantine(move: move) returned _ })
      and every Store.quarantine(_, move) returned _ { recorded.has(move) }
  }

  now = @clock.earliest()
  batch = @unused.last_items(moves_per_batch)
    .map(name => moves.quarantine_of(@observer.catalog, name, now))
  record = journal.begin(@store, batch)
  var made = List<Move>()
  for planned in reverse batch {
    if not @has_no_doubt() { break }
    _ = @unused.pop()
    name = planned.name
    if not moves.may_quarantine(@observer.catalog, name) { continue }

    // A save can still come before this rename. Its events then lead to a rescue.
    move = moves.quarantine_of(@observer.catalog, name, @clock.latest())
    record.announce(move)
    @store.quarantine(move) catch e {
      Log.line("can't quarantine {name}: {e}")
      continue
    }

    @observer.note_swept(:live(name))
    made.push(move)
  }

  journal.finish(@store, :quarantine, made)
}

fn Sweeper.delete_batch(edit self) {
  batch = @deletions.last_items(moves_per_batch).reversed()
  record = journal.begin(@store, batch)
  var made = List<Move>()
  for move in batch {
    invariant @is_holding == old @is_holding

    // These are looked up first, since the catalog forgets a drawing while its deletion is undone.
    targets = moves.targets(@observer.catalog, move.name)
      + @observer.absences.targets_of(:quarantined(move.name, move.since))
    outcome = if @spared.has(move.name) { :kept } else { @try_to_delete(move, record) }
    match outcome {
      :deleted => made.push(move)
      :kept => @spared.extend(targets)
      :in_doubt => break
    }

    _ = @deletions.pop()
  }

  journal.finish(@store, :delete, made)
}

type Deletion = deleted | kept | in_doubt

// Designers take no lock, so a save can always come between the last check and the deletion. So we
// only hide the drawing at first, and put it back unless one more check finds it surely unused.
fn Sweeper.try_to_delete(edit self, move: Move, record: journal.Batch) -> Deletion {
  if not @has_no_doubt() { return :in_doubt }
  if not moves.may_delete(@observer.catalog, move, @clock.earliest(), @policy.grace, @is_holding) {
    return :kept
  }

  modified = @observer.catalog.quarantined(move.name, move.since)?.modified
    else panic("a drawing that may be deleted is in the catalog")
  record.announce(move)
  @store.hide(move) catch e {
    if e.reason is not :missing { Log.line("can't delete {move.name}: {e}") }
    @store.unhide(move)  // A rename that fails may still have been made.
    return :kept
  }

  @observer.note_swept(:quarantined(move.name, move.since))
  outcome = @delete_if_still_unused(move, modified) catch e {
    @store.unhide(move)
    fail e
  }

  if outcome is not :deleted { @store.unhide(move) }
  outcome
}

fn Sweeper.delete_if_still_unused(edit self, move: Move, modified: Moment) -> Deletion {
  if not @store.is_hidden_untouched(move, modified) { return :kept }
  if not @has_no_doubt() { return :in_doubt }
  if not @observer.catalog.is_surely_unused(move.name) { return :kept }
  if @observer.absences.may_use(move.name) { return :kept }
  @store.delete(move)
  :deleted
}
