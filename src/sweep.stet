// One sweep, from its plan to its last move. It deletes first, and then quarantines.
import ./catalog { Catalog }
import ./context { Context, Policy }
import ./deletions { Deletions }
import ./glyphs { DraftCutoff }
import ./holds
import ./journal
import ./moves { Move }
import ./observer { Observer }
import ./store { Store }

pub type Sweep {
  // Whether too many drawings were waiting when it planned.
  pub readonly is_holding: Bool,
  pub readonly deletions: Deletions,
  // What's left to quarantine, with the next name last.
  pub readonly unused: List<Text>,
}

pub fn Sweep.plan(context: Context, observer: Observer) -> Sweep {
  // It counts before it plans, and holds just if that count says so.
  claim before moves.plan(_, _, _, _, _) { count_for_hold returned _ }
  claim last count_for_hold(counted, _) returned held
    and identical(counted, observer.catalog)
    and result.is_holding == (held > 0)

  held = count_for_hold(observer.catalog, context.policy)
  is_holding = held > 0
  if is_holding { Log.line(holds.notice(held)) }

  now = context.clock.earliest()
  plan = moves.plan(observer.catalog, observer.absences, now, context.policy.grace, is_holding)
  if plan.deletions.size + plan.unused.size > 0 {
    Log.line("sweeping: {plan.deletions.size} to delete, {plan.unused.size} to quarantine")
  }

  Sweep { is_holding, deletions: Deletions(plan.deletions), unused: plan.unused.reversed() }
}

// Returns how many drawings to hold, counting as `review` does. The sweep's own marks would leave
// out the names that have been dropped, or whose draft age has ended, since it began.
fn count_for_hold(catalog: Catalog, policy: Policy) -> Int {
  claim if policy.hold_over is some(limit) {
    last Catalog.marked_afresh(counted, cutoff) returned fresh
      and identical(counted, catalog)
      and is_cutoff_now(cutoff, policy.draft_age)
      and (result > 0) == (holds.count_waiting(fresh) > limit)
  }

  if policy.hold_over is none { return 0 }
  holds.count_held(catalog.marked_afresh(policy.drafts_since()), policy.hold_over)
}

// It's a draft age before the times that the clocks gave during this call.
spec fn is_cutoff_now(cutoff: DraftCutoff, draft_age: Duration) -> Bool {
  last Clock.now returned date
    and last Clock.monotonic returned time
    and cutoff.date == date - draft_age
    and cutoff.time == time - draft_age
}

pub fn Sweep.is_deleting(self) -> Bool { not @deletions.left.is_empty() }

pub fn Sweep.is_finished(self) -> Bool { not @is_deleting() and @unused.is_empty() }

pub fn Sweep.make_batch(edit self, context: Context, edit observer: Observer) {
  if @is_deleting() {
    @deletions.make_batch(context, edit observer, @is_holding)
  } else {
    quarantine_batch(context, edit observer, edit @unused)
  }
}

fn quarantine_batch(context: Context, edit observer: Observer, edit unused: List<Text>) {
  // The history gets just the moves that were made.
  claim before journal.finish(_, _, recorded) {
    (every move in recorded { Store.quarantine(move: move) returned _ })
      and every Store.quarantine(_, move) returned _ { recorded.has(move) }
  }

  store = context.store
  now = context.clock.earliest()
  batch = unused.last_items(journal.max_batch_size)
    .map(name => moves.quarantine_of(observer.catalog, name, now))
  record = journal.begin(store, batch)
  var made = List<Move>()
  for planned in reverse batch {
    if observer.look_again(store) is :in_doubt { break }
    _ = unused.pop()
    name = planned.name
    if not moves.may_quarantine(observer.catalog, name) { continue }

    // A save can still come before this rename. Its events then lead to a rescue.
    move = moves.quarantine_of(observer.catalog, name, context.clock.latest())
    record.announce(move)
    store.quarantine(move) catch e {
      Log.line("can't quarantine {name}: {e}")
      continue
    }

    observer.note_swept(:live(name))
    made.push(move)
  }

  journal.finish(store, :quarantine, made)
}
