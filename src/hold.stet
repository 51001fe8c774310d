// Keeps the time that a refusal takes from showing how much work it took to decide on.
import tasks

// The server's own limit on a request, which `uncanceled` would otherwise lift.
const time_limit = 30s

// These are at least twice what was measured. `passes_or_waits` only hides a check that's done
// within nine tenths of the hold.
const check_time_per_phrase = 1ms
const check_time_per_passage = 1us

// Finding that a phrase is rare takes longer the more passages have it. So a refusal is held as if
// they all had each phrase, or its speed would show a guest that nobody used one.
pub fn refusal_time(phrases: Int, passages: Int) -> Duration {
  (check_time_per_phrase + check_time_per_passage * passages) * phrases
}

// Returns whether `check` passes. If it doesn't, the call takes `hold` in all, however much of that
// the check took.
pub fn passes_or_waits<E>(hold: Duration, check: fn() -> Bool fails E) -> Bool {
  end = Clock.monotonic() + hold

  // A client that only closes its sending side cancels its request, and still sees when that ends.
  tasks.uncanceled(time_limit, () => {
    if check() { return true }

    // `tasks.sleep` rounds to milliseconds, which lets the rest of the check's time show. Even this
    // overruns by a thousandth of its length, so the last sleep is as long whatever the check took.
    for moment in [end - hold / 10, end] { _ = Timer.sleep(moment - Clock.monotonic()) }
    false
  })
}
