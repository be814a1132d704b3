// The event loop, and what happens when it fails.
import error
import file_details
import file_watch
import io
import tasks
import server/mailbox
import ./approvals
import ./changes
import ./conditions
import ./context { Context, Policy }
import ./control { Requests }
import ./grace_clock { GraceClock }
import ./journal
import ./moves
import ./observer { Observer, StoreGone }
import ./requests { Request }
import ./restores
import ./store { Store }
import ./sweep
import ./sweeper { Sweeper }

const lowest_priority = 19
const restart_delay = 5s

// Sweeps the store until the task is canceled. Its claims cite the rules in NOTES.md.
pub fn run(path: Path, policy: Policy) {
  // Rules 1, 3, 7 and 9: a drawing is only quarantined if a fresh check finds it unused.
  claim before Store.quarantine(_, move) { conditions.latest_look_allows_quarantine(move) }
  claim before Store.quarantine(_, _) { conditions.was_quarantine_judged_after_look() }

  // Rules 1, 2, 3, 7 and 9: a deletion begins, by hiding the drawing, only if a fresh check finds
  // it unused and its grace period over.
  claim before Store.hide(_, move) { conditions.latest_look_allows_deletion(move) }
  claim before Store.hide(_, _) { conditions.was_deletion_judged_after_look() }

  // Rules 1 and 3: a font that's saved just before the drawing is hidden still stops its deletion.
  claim before Store.delete(_, move) { conditions.is_unused_since_hidden(move) }

  // Rule 7: a deletion is stopped by a save into that drawing, or of one that may use it.
  claim before Store.delete(_, move) { conditions.is_untouched_since_hidden(move) }
  claim before Store.delete(_, move) { conditions.is_unused_by_absent_drawings(move) }

  // Rule 2: the grace period is the one that `--grace` gave.
  claim before moves.may_delete(_, _, _, grace) { grace == policy.grace }

  // Rule 3: no change is taken from the watch without being noted.
  claim never uses file_watch.TreeWatch.next_skipping except [Observer.note_next_changes]

  // Rule 6: each move is on record before it's made.
  claim before Store.quarantine(_, move) { conditions.is_quarantine_in_batch(move) }
  claim before Store.quarantine(_, move) { conditions.is_announced(move) }
  claim before Store.hide(_, move) {
    conditions.is_in_batch(move) and conditions.is_announced(move)
  }

  claim before Store.rescue(_, move) {
    conditions.is_in_batch(move) and conditions.is_announced(move)
  }

  // Rule 8: a sweep counts by the `--hold-over` and `--draft-age` that were given. The claims of
  // `Sweep.plan` and `Sweeper.do_round` say what follows from its count.
  claim before sweep.count_for_hold(_, used) { used == policy }

  // Rules 8 and 9: only staff change a record, except that spent approvals are dropped.
  claim never uses Store.save_record except [changes.make, approvals.drop_spent]

  // Rule 11: a drawing only goes into quarantine unchecked to undo the restore that was just tried.
  claim before Store.put_back(_, move) { move.action is :restore and conditions.is_in_batch(move) }

  // Rule 13: a sweep looks at the disk between any move and the next drawing that it quarantines or
  // begins to delete. It can't get around that by the move that undoes a restore.
  claim before Store.quarantine(_, _) { conditions.has_looked_since_last_move() }
  claim before Store.hide(_, _) { conditions.has_looked_since_last_move() }
  claim never uses Store.put_back except [restores.make]

  // Rule 5, and all of the above: there's no other way to move, remove or replace a file. Those
  // that do have claims of their own.
  claim never uses files except [
    files.read,
    Store.hide,
    Store.unhide,
    Store.delete,
    Store.quarantine,
    Store.rescue,
    Store.put_back,
    Store.save_record,
    Observer.move_marker,
    io.Folder.create_new,
    io.Folder.make_folders,
    io.Folder.open_to_edit,
    io.Folder.subfolder,
    io.Folder.lock,
    io.Folder.sync,
    io.File.close,
    file_details.chmod,
    journal.begin,
    journal.close,
    journal.begin_change,
    journal.finish_change,
  ]

  // Linux derives a thread's disk priority from this too.
  if ProcessControl.nice(lowest_priority) is :failed(e) {
    Log.line("can't lower the priority: {e}")
  }

  // The system releases the lock however this process ends.
  store = Store.open(path)
  _lock = store.top.lock(0s) catch io.Error { reason: :busy, .. } {
    fail error.other("another sweeper is using this store")
  }

  store.make_own_folders()
  listener = control.listen(path)
  with Requests = mailbox.new() {
    tasks.cancel_when(() => keep_sweeping(store, policy), () => control.serve(listener))
  }
}

fn keep_sweeping(store: Store, policy: Policy) {
  clock = GraceClock.start()
  while not tasks.is_canceled() {
    do_rounds(store, policy, clock) catch e {
      if tasks.is_canceled() { return }
      if e is StoreGone(_) { fail error.other("the store was moved or removed") }

      // After a failure, what we knew may be wrong, so begin again as we would after a crash.
      Log.line("suspended, and starting over in {restart_delay}: {e}")
      answer_all_for(restart_delay, "{e}")
    }
  }
}

// Returns only if the task is canceled.
fn do_rounds(store: Store, policy: Policy, clock: GraceClock) {
  // Rule 2: starting over keeps the grace clock, since a new one would trust a date that was set.
  claim before Sweeper.do_round(_, context) { context.clock == clock }

  // Nothing was watching since the last failure, and our lock wouldn't cover another folder.
  if not store.is_in_place() { fail StoreGone {} }
  context = Context { store: Store.open(store.path), policy, clock }
  var sweeper = Sweeper.start(context)
  var pause = 0s
  while not tasks.is_canceled() {
    var call: (mailbox.Ticket, Request)? = none
    {
      tasks.cancel_when_with(
        edit call,
        () => sweeper.wait(),
        (edit received) => {
          received = tasks.limit_waits(pause, () => mailbox.receive(Requests))
        },
      )

      // The round comes before the answer, so that it covers every save before the question.
      pause = sweeper.do_round(context)
      if call is some((ticket, request)) {
        Requests.reply(ticket, sweeper.reply(context, request))
        if request is not :question(_) { pause = 0s }
      }
    } catch e {
      if call is some((ticket, request)) {
        Requests.reply(ticket, request.reply_if_suspended("{e}"))
      }

      fail e
    }
  }
}

fn answer_all_for(time: Duration, reason: Str) {
  tasks.limit_waits(time, () => {
    while mailbox.receive(Requests) is some((ticket, request)) {
      Requests.reply(ticket, request.reply_if_suspended(reason))
    }
  })
}
