// Keeps the time that a refusal takes from showing how much work it took to decide on.
import tasks

// Returns whether `check` passes. If it doesn't, the call takes `hold` in all, however much of that
// the check took.
pub fn passes_or_waits<E>(hold: Duration, check: fn() -> Bool fails E) -> Bool {
  end = Clock.monotonic() + hold
  if check() { return true }
  _ = tasks.sleep(end - Clock.monotonic())
  false
}
