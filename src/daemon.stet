// The event loop, and what happens when it fails.
import error
import io
import tasks
import ./observer { StoreGone }
import ./store { Store }
import ./sweeper { Policy, Sweeper }

const lowest_priority = 19
const restart_delay = 5s

// Sweeps the store until the task is canceled.
pub fn run(path: Path, policy: Policy) {
  // Linux derives a thread's disk priority from this too.
  if ProcessControl.nice(lowest_priority) is :failed(e) {
    Log.line("can't lower the priority: {e}")
  }

  // The system releases the lock however this process ends.
  _lock = Store.open(path).top.lock(0s) catch io.Error { reason: :busy, .. } {
    fail error.other("another sweeper is using this store")
  }

  while not tasks.is_canceled() {
    sweep(path, policy) catch e {
      if tasks.is_canceled() { return }
      if e is StoreGone(_) { fail error.other("the store was moved or removed") }

      // After a failure, what we knew may be wrong, so begin again as we would after a crash.
      Log.line("suspended, and starting over in {restart_delay}: {e}")
      _ = tasks.sleep(restart_delay)
    }
  }
}

fn sweep(path: Path, policy: Policy) {
  var sweeper = Sweeper.start(path, policy)
  while not tasks.is_canceled() {
    pause = sweeper.do_round()
    tasks.cancel_when(() => sweeper.wait(), () => { _ = tasks.sleep(pause) })
  }
}
