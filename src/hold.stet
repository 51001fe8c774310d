// Keeps the time that a refusal takes from showing how much work it took to decide on.
import tasks

// The server's own limit on a request, which `uncanceled` would otherwise lift.
const time_limit = 30s

// Returns whether `check` passes. If it doesn't, the call takes `hold` in all, however much of that
// the check took.
pub fn passes_or_waits<E>(hold: Duration, check: fn() -> Bool fails E) -> Bool {
  end = Clock.monotonic() + hold

  // A client that only closes its sending side cancels its request, and still sees when that ends.
  tasks.uncanceled(time_limit, () => {
    if check() { return true }

    // `tasks.sleep` rounds to milliseconds, which lets the rest of the check's time show. Even this
    // overruns by a thousandth of its length, so the last sleep is as long whatever the check took.
    for moment in [end - hold / 10, end] { _ = Timer.sleep(moment - Clock.monotonic()) }
    false
  })
}
