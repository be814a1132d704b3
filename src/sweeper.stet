// The daemon's work, in short rounds: catch up with the disk, rescue, and advance the sweep.
import tasks
import ./moves { Move }
import ./observer { Observer }
import ./store { Store }

pub data Policy { interval: Duration, draft_age: Duration }

// Moves are made in batches, which share their syncs.
const moves_per_batch = 200

// Some editors move a file aside while they write its next version. Marks are only added after a
// sweep begins, so one that watches for this long before it plans sees such a file come back.
const min_check_time = 1s

const rest_between_rounds = 2ms
const flaw_retry_time = 1s
const rescue_retry_time = 10s

type Phase =
  | idle
  | checking(until: MonotonicTime)
  | due  // The check is over, and the plan waits for any doubt to be settled.
  | moving

pub type Sweeper {
  store: Store,
  policy: Policy,
  observer: Observer,
  phase: Phase = :idle,
  unused: Deque<Text> = Deque(),
  next_sweep: MonotonicTime,
  next_flaw_retry: MonotonicTime,
  rescue_retries: Map<Text, MonotonicTime> = Map(),
}

// The first sweep comes after one interval, but rescues begin as soon as the store has been read.
pub fn Sweeper.start(path: Path, policy: Policy) -> Sweeper {
  store = Store.open(path)
  observer = Observer.start(store, Clock.now() - policy.draft_age)
  now = Clock.monotonic()
  Sweeper { store, policy, observer, next_sweep: now + policy.interval, next_flaw_retry: now }
}

// Does a little of each kind of work, and returns how long the next round can wait if nothing
// changes. It isn't canceled halfway, so a signal leaves no batch unfinished.
pub fn Sweeper.do_round(edit self) -> Duration {
  is_current = tasks.uncanceled(forever, () => {
    @follow_schedule(Clock.monotonic())
    if @observer.is_rescanning() { @observer.continue_rescan(@store) }
    has_caught_up = @observer.catch_up(@store)
    if not @observer.may_have_missed_changes { @rescue_batch() }
    if has_caught_up and @observer.catalog.is_settled() { @advance_sweep() }
    has_caught_up
  })

  @time_to_next_round(is_current)
}

// Waits until something in the store changes, or the task is canceled.
pub fn Sweeper.wait(edit self) { @observer.wait() }

fn Sweeper.time_to_next_round(self, is_current: Bool) -> Duration {
  if not is_current or @observer.is_rescanning() { return rest_between_rounds }
  now = Clock.monotonic()
  if @phase is :checking(until) { return until - now }
  if not @observer.catalog.is_settled() { return min(flaw_retry_time, @next_sweep - now) }
  if @phase is :idle { @next_sweep - now } else { rest_between_rounds }
}

fn Sweeper.follow_schedule(edit self, now: MonotonicTime) {
  if now >= @next_flaw_retry {
    @observer.retry_flawed()
    @next_flaw_retry = now + flaw_retry_time
  }

  if @phase is :checking(until) {
    if now >= until and not @observer.is_rescanning() {
      (@phase, @next_sweep) = (:due, now + @policy.interval)
    }
  } else if now >= @next_sweep {
    // This replaces a sweep that hasn't finished, whose check is no longer fresh.
    @observer.start_afresh(Clock.now() - @policy.draft_age)
    @phase = :checking(now + min_check_time)
  }
}

// Rescues go on while sweeping is suspended, since they can lose nothing.
fn Sweeper.rescue_batch(edit self) {
  now = Clock.monotonic()
  @rescue_retries.retain((name, at) => now < at and @observer.catalog.unready.has(name))
  var batch = List<Move>()
  for name in @observer.catalog.unready {
    if batch.size == moves_per_batch { break }
    if @rescue_retries.has(name) { continue }
    if moves.rescue_of(@observer.catalog, name) is some(move) { batch.push(move) }
  }

  if batch.is_empty() { return }
  for move in batch {
    @store.rescue(move) catch e {
      // If a designer took the name first, the watch is about to say so.
      if e.reason is not :exists { Log.line("can't rescue {move.name}: {e}") }
      @rescue_retries[move.name] = now + rescue_retry_time
      continue
    }

    Log.line("rescued {move.name}")
  }

  @store.sync(:rescue)
}

fn Sweeper.advance_sweep(edit self) {
  if @phase is :due {
    plan = moves.plan(@observer.catalog, Clock.now(), forever)
    @unused = Deque()
    for name in plan.unused { @unused.push_back(name) }
    @phase = :moving
    if not @unused.is_empty() { Log.line("sweeping: {@unused.size} to quarantine") }
  }

  if @phase is not :moving { return }
  if @unused.is_empty() { @phase = :idle } else { @quarantine_batch() }
}

// Whether sweeping may go on, after reading all that has been saved so far.
fn Sweeper.has_no_doubt(edit self) -> Bool {
  @observer.catch_up(@store) and @observer.catalog.is_settled()
}

fn Sweeper.quarantine_batch(edit self) {
  for _ in 0..moves_per_batch {
    if not @has_no_doubt() { break }
    name = @unused.pop_front() else break
    if not moves.may_quarantine(@observer.catalog, name) { continue }

    // A save can still come before this rename. Its events then lead to a rescue.
    @store.quarantine(moves.quarantine_of(@observer.catalog, name, Clock.now())) catch e {
      Log.line("can't quarantine {name}: {e}")
    }
  }

  @store.sync(:quarantine)
}
