// The event loop, and what happens when it fails.
import error
import file_details
import file_watch
import io
import tasks
import server/mailbox
import ./approvals
import ./changes
import ./context { Context, Policy }
import ./control { Requests }
import ./grace_clock { GraceClock }
import ./journal
import ./moves
import ./observer { Observer, StoreGone }
import ./requests { Request }
import ./store { Store }
import ./sweep { Sweep }
import ./sweeper { Sweeper }

const lowest_priority = 19
const restart_delay = 5s

// Sweeps the store until the task is canceled.
pub fn run(path: Path, policy: Policy) {
  // A deletion begins only if the latest look at the disk left no doubt, and the catalog from that
  // look then passed the rule, at a time that the grace clock gave after the look.
  claim before Store.hide(_, deleted) {
    last Observer.catch_up(looked, _) returned true
      and last moves.may_delete(catalog, checked, now, _) returned true
      and last GraceClock.earliest returned time
      and identical(catalog, looked.catalog)
      and checked == deleted
      and now == time
  }

  claim before Store.hide(_, _) {
    after Observer.catch_up returned _ { GraceClock.earliest called and moves.may_delete called }
  }

  // Its file is removed only if another look, after it was hidden, still found it surely unused.
  claim before Store.delete(_, deleted) {
    last Store.hide(_, hidden) returned _
      and last Observer.catch_up(looked, _) returned true
      and hidden == deleted
      and looked.catalog.is_surely_unused(deleted.name)
  }

  // And no drawing that was away for a save at that look could have been using it.
  claim before Store.delete(_, deleted) {
    last Observer.catch_up(looked, _) returned true and not looked.absences.may_use(deleted.name)
  }

  // Nor was a designer found to be saving into it, once it was hidden.
  claim before Store.delete(_, deleted) {
    last Store.is_hidden_untouched(_, checked, _) returned true
      and checked == deleted
      and after Store.hide returned _ { Store.is_hidden_untouched called }
  }

  claim before Store.delete(_, _) {
    after Store.hide returned _ { Observer.catch_up called }
  }

  claim before moves.may_delete(_, _, _, grace) { grace == policy.grace }

  claim before Sweep.plan(context, _) { context.policy == policy }

  // Only staff change a record, except that spent approvals are dropped.
  claim never uses Store.save_record except [changes.make, approvals.drop_spent]

  // The same goes for a quarantine, whose grace period doesn't begin before that look.
  claim before Store.quarantine(_, moved) {
    last Observer.catch_up(looked, _) returned true
      and last moves.may_quarantine(catalog, checked) returned true
      and last GraceClock.latest returned time
      and identical(catalog, looked.catalog)
      and checked == moved.name
      and moved.since >= time
  }

  claim before Store.quarantine(_, _) {
    after Observer.catch_up returned _ { GraceClock.latest called and moves.may_quarantine called }
  }

  // The only other move into quarantine undoes the restore that has just been tried.
  claim before Store.put_back(_, undone) {
    undone.action is :restore and last journal.begin(_, planned) returned _ and planned.has(undone)
  }

  // Each move is in the batch that the journal was last given.
  claim before Store.rescue(_, moved) {
    last journal.begin(_, planned) returned _ and planned.has(moved)
  }

  claim before Store.hide(_, moved) {
    last journal.begin(_, planned) returned _ and planned.has(moved)
  }

  claim before Store.quarantine(_, moved) {
    last journal.begin(_, planned) returned _
      and any move in planned { move.action is :quarantine and move.name == moved.name }
  }

  // If that batch couldn't be saved, the move is logged first.
  claim before Store.rescue(_, moved) { is_announced(moved) }
  claim before Store.hide(_, moved) { is_announced(moved) }
  claim before Store.quarantine(_, moved) { is_announced(moved) }

  // No change is taken from the watch without being noted.
  claim never uses file_watch.TreeWatch.next_skipping except [Observer.note_next_changes]

  // There's no other way for it to move, remove or replace a file. Those that do have claims of
  // their own.
  claim never uses files except [
    files.read,
    Store.hide,
    Store.unhide,
    Store.delete,
    Store.quarantine,
    Store.rescue,
    Store.put_back,
    Store.save_record,
    Observer.move_marker,
    io.Folder.create_new,
    io.Folder.make_folders,
    io.Folder.open_to_edit,
    io.Folder.subfolder,
    io.Folder.lock,
    io.Folder.sync,
    io.File.close,
    file_details.chmod,
    journal.begin,
    journal.close,
    journal.begin_change,
    journal.finish_change,
  ]

  // Linux derives a thread's disk priority from this too.
  if ProcessControl.nice(lowest_priority) is :failed(e) {
    Log.line("can't lower the priority: {e}")
  }

  // The system releases the lock however this process ends.
  store = Store.open(path)
  _lock = store.top.lock(0s) catch io.Error { reason: :busy, .. } {
    fail error.other("another sweeper is using this store")
  }

  store.make_own_folders()
  listener = control.listen(path)
  with Requests = mailbox.new() {
    tasks.cancel_when(() => keep_sweeping(store, policy), () => control.serve(listener))
  }
}

spec fn is_announced(move: moves.Move) -> Bool {
  last journal.begin returned begun
    and last journal.Batch.announce(batch, announced) returned _
    and batch == begun
    and announced == move
}

fn keep_sweeping(store: Store, policy: Policy) {
  clock = GraceClock.start()
  while not tasks.is_canceled() {
    do_rounds(store, policy, clock) catch e {
      if tasks.is_canceled() { return }
      if e is StoreGone(_) { fail error.other("the store was moved or removed") }

      // After a failure, what we knew may be wrong, so begin again as we would after a crash.
      Log.line("suspended, and starting over in {restart_delay}: {e}")
      answer_all_for(restart_delay, "{e}")
    }
  }
}

// Returns only if the task is canceled.
fn do_rounds(store: Store, policy: Policy, clock: GraceClock) {
  // The grace clock outlasts a failure, or starting over would trust a date that had been set.
  claim before Sweeper.do_round(_, context) { context.clock == clock }

  // Nothing was watching since the last failure, and our lock wouldn't cover another folder.
  if not store.is_in_place() { fail StoreGone {} }
  context = Context { store: Store.open(store.path), policy, clock }
  var sweeper = Sweeper.start(context)
  var pause = 0s
  while not tasks.is_canceled() {
    var call: (mailbox.Ticket, Request)? = none
    {
      tasks.cancel_when_with(
        edit call,
        () => sweeper.wait(),
        (edit received) => {
          received = tasks.limit_waits(pause, () => mailbox.receive(Requests))
        },
      )

      // The round comes before the answer, so that it covers every save before the question.
      pause = sweeper.do_round(context)
      if call is some((ticket, request)) {
        Requests.reply(ticket, sweeper.reply(context, request))
        if request is not :question(_) { pause = 0s }
      }
    } catch e {
      if call is some((ticket, request)) {
        Requests.reply(ticket, request.reply_if_suspended("{e}"))
      }

      fail e
    }
  }
}

fn answer_all_for(time: Duration, reason: Str) {
  tasks.limit_waits(time, () => {
    while mailbox.receive(Requests) is some((ticket, request)) {
      Requests.reply(ticket, request.reply_if_suspended(reason))
    }
  })
}
