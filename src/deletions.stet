// Deleting the drawings that a sweep has planned to.
//
// Designers take no lock, so a save can always come between the last check and a deletion. So a
// drawing is only hidden at first, and is put back unless one more look finds it surely unused.
import ./context { Context }
import ./journal
import ./moves { Move }
import ./observer { Observer }
import ./store { Store }

pub type Deletions {
  // The next one is last.
  pub readonly left: List<Move>,
  // What's referred to by the drawings that were to be deleted, and were then kept.
  spared: Set<Text> = Set(),
}

type Outcome = deleted | kept | in_doubt

pub fn Deletions.new(planned: [Move]) -> Deletions { Deletions { left: planned.reversed() } }

pub fn Deletions.make_batch(
  edit self,
  context: Context,
  edit observer: Observer,
  is_holding: Bool,
) {
  claim if succeeds { left_nothing_hidden() }

  batch = @left.last_items(journal.max_batch_size).reversed()
  record = journal.begin(context.store, batch)
  var made = List<Move>()
  for move in batch {
    // These are looked up first, since the catalog forgets a drawing while its deletion is undone.
    targets = moves.targets(observer.catalog, move.name)
      + observer.absences.targets_of(:quarantined(move.name, move.since))
    outcome = if @spared.has(move.name) {
      :kept
    } else {
      try_to_delete(context, edit observer, move, record, is_holding)
    }

    match outcome {
      :deleted => made.push(move)
      :kept => @spared.extend(targets)
      :in_doubt => break
    }

    _ = @left.pop()
  }

  journal.finish(context.store, :delete, made)
}

// Each drawing that was hidden has since been deleted or put back.
pub spec fn left_nothing_hidden() -> Bool {
  (after Store.hide(_, hidden) returned _ {
    Store.delete(move: hidden) returned _ or Store.unhide(move: hidden) returned _
  }) and after Store.hide(_, hidden) failed _ { Store.unhide(move: hidden) returned _ }
}

fn try_to_delete(
  context: Context,
  edit observer: Observer,
  move: Move,
  record: journal.Batch,
  is_holding: Bool,
) -> Outcome {
  store = context.store
  if observer.look_again(store) is :in_doubt { return :in_doubt }
  now = context.clock.earliest()
  if not moves.may_delete(observer.catalog, move, now, context.policy.grace, is_holding) {
    return :kept
  }

  modified = observer.catalog.quarantined(move.name, move.since)?.modified
    else panic("a drawing that may be deleted is in the catalog")
  record.announce(move)
  store.hide(move) catch e {
    if e.reason is not :missing { Log.line("can't delete {move.name}: {e}") }
    store.unhide(move)  // A rename that fails may still have been made.
    return :kept
  }

  observer.note_swept(:quarantined(move.name, move.since))
  outcome = delete_if_still_unused(store, edit observer, move, modified) catch e {
    store.unhide(move)
    fail e
  }

  if outcome is not :deleted { store.unhide(move) }
  outcome
}

fn delete_if_still_unused(
  store: Store,
  edit observer: Observer,
  move: Move,
  modified: Moment,
) -> Outcome {
  if not store.is_hidden_untouched(move, modified) { return :kept }
  if observer.look_again(store) is :in_doubt { return :in_doubt }
  if not observer.catalog.is_surely_unused(move.name) { return :kept }
  if observer.absences.may_use(move.name) { return :kept }
  store.delete(move)
  :deleted
}
