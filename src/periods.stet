// Spans of days.
import time { Date }

// Both ends are included.
pub data Period { from: Date, to: Date } where from <= to

pub const all_time = Period {
  from: Date { year: 0, month: 1, day: 1 },
  to: Date { year: 9999, month: 12, day: 31 },
}
