// What has to have happened before each kind of move. The claims of `daemon.run` require these.
//
// A *look* is a call of `Observer.catch_up`. It returns true if the catalog is then the whole store
// as it was at one instant.
import ./grace_clock { GraceClock }
import ./journal
import ./moves { Move }
import ./observer { Observer }
import ./store { Store }

// The latest look was complete, and its catalog allows the move. The grace period begins no earlier
// than the time that the grace clock last gave.
pub spec fn latest_look_allows_quarantine(move: Move) -> Bool {
  last Observer.catch_up(looked, _) returned true
    and last moves.may_quarantine(catalog, checked) returned true
    and last GraceClock.latest returned time
    and identical(catalog, looked.catalog)
    and checked == move.name
    and move.since >= time
}

pub spec fn was_quarantine_judged_after_look() -> Bool {
  after Observer.catch_up returned _ { GraceClock.latest called and moves.may_quarantine called }
}

// The latest look was complete, and its catalog allows the deletion at the time that the grace
// clock last gave.
pub spec fn latest_look_allows_deletion(move: Move) -> Bool {
  last Observer.catch_up(looked, _) returned true
    and last moves.may_delete(catalog, checked, now, _) returned true
    and last GraceClock.earliest returned time
    and identical(catalog, looked.catalog)
    and checked == move
    and now == time
}

pub spec fn was_deletion_judged_after_look() -> Bool {
  after Observer.catch_up returned _ { GraceClock.earliest called and moves.may_delete called }
}

// The latest look was complete, and began after each of a sweep's earlier moves had ended. One that
// failed counts too, since it may still have been made.
pub spec fn has_looked_since_last_move() -> Bool {
  last Observer.catch_up returned true
    and (after Store.quarantine returned _ { Observer.catch_up called })
    and (after Store.quarantine failed _ { Observer.catch_up called })
    and (after Store.hide returned _ { Observer.catch_up called })
    and (after Store.hide failed _ { Observer.catch_up called })
    and (after Store.unhide returned _ { Observer.catch_up called })
    and (after Store.unhide failed _ { Observer.catch_up called })
    and (after Store.delete returned _ { Observer.catch_up called })
    and (after Store.delete failed _ { Observer.catch_up called })
}

// It's the drawing that was last hidden, and a look since then has found it surely unused.
pub spec fn is_unused_since_hidden(move: Move) -> Bool {
  last Store.hide(_, hidden) returned _
    and last Observer.catch_up(looked, _) returned true
    and hidden == move
    and looked.catalog.is_surely_unused(move.name)
    and after Store.hide returned _ { Observer.catch_up called }
}

// Since it was hidden, it has been found to be neither open nor newly saved.
pub spec fn is_untouched_since_hidden(move: Move) -> Bool {
  last Store.is_hidden_untouched(_, checked, _) returned true
    and checked == move
    and after Store.hide returned _ { Store.is_hidden_untouched called }
}

// No drawing that was away for a save at the latest look could have been using it.
pub spec fn is_unused_by_absent_drawings(move: Move) -> Bool {
  last Observer.catch_up(looked, _) returned true and not looked.absences.may_use(move.name)
}

// It's in the batch that the journal was last given.
pub spec fn is_in_batch(move: Move) -> Bool {
  last journal.begin(_, planned) returned _ and planned.has(move)
}

// A move into quarantine only gets its time as it's made, so the batch has just its name.
pub spec fn is_quarantine_in_batch(move: Move) -> Bool {
  last journal.begin(_, planned) returned _
    and any other in planned { other.action is :quarantine and other.name == move.name }
}

// If its batch couldn't be saved, the move has been logged.
pub spec fn is_announced(move: Move) -> Bool {
  last journal.begin returned begun
    and last journal.Batch.announce(batch, announced) returned _
    and batch == begun
    and announced == move
}
