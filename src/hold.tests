// Tests' own time goes in whole milliseconds. This one's goes in microseconds, and its sleeps
// overrun as `Timer` says that they do on Linux.
shared type FineTime { passed: Duration = 0s }

FineTime is Clock {
  fn now(self) -> Moment { Moment.epoch() + @passed }
  fn monotonic(self) -> MonotonicTime { MonotonicTime.distant_past() + @passed }
  fn monotonic_micros(self) -> Int { @passed.micros() }
}

FineTime is Timer {
  fn sleep(edit self, time: Duration) -> Timer.sleep {
    if time > 0s { @passed += time + max(50us, time / 1000) }
    :woke
  }

  fn block_core(edit self, time: Duration) { @passed += time }
}

expect refusal_time(phrases: 0, passages: 400_000) == 0s
expect refusal_time(phrases: 1, passages: 0) == 1ms
expect refusal_time(phrases: 10, passages: 400_000) == 4010ms

type HoldMicros = Int where 1000 <= it <= 4_000_000
type Thousandths = Int where 0 <= it <= 800

fn time_to_refuse(hold: Duration, work: fn()) -> Duration {
  start = Clock.monotonic()
  expect not passes_or_waits(hold, () => {
    work()
    false
  })

  Clock.monotonic() - start
}

test "a refusal takes as long after any work as after none" (micros: HoldMicros, used: Thousandths)
    with Clock, Timer = FineTime {} {
  hold = 1us * micros
  after_none = time_to_refuse(hold, () => {})
  after_work = time_to_refuse(hold, () => Timer.block_core(hold * used / 1000))
  expect after_none >= hold
  expect -5us <= after_work - after_none <= 5us
}

test "a cancel cuts neither the check nor the wait short, whenever it comes" {
  (canceled_after, work) = (1ms * each(0..12), 1ms * each(0..8))
  taken = tasks.cancel_when(
    () => time_to_refuse(10ms, () => { expect tasks.sleep(work) is :woke }),
    () => { _ = tasks.sleep(canceled_after) },
  )

  expect taken == time_to_refuse(10ms, () => {})
}

test "a check that passes isn't held" {
  start = Clock.monotonic()
  expect passes_or_waits(1s, () => true) and Clock.monotonic() == start
}
