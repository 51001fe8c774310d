// Spans of days.
import time { Date }

// Both ends are included.
pub data Period { from: Date, to: Date } where from <= to

pub spec fn Period.has(self, date: Date) -> Bool { @from <= date <= @to }

// Each period begins on the day after the one before it ends.
pub spec fn adjoin(periods: [Period]) -> Bool {
  every i in 1..periods.size { some(periods[i].from) == periods[i - 1].to.plus_days(1) }
}

pub const all_time = Period {
  from: Date { year: 0, month: 1, day: 1 },
  to: Date { year: 9999, month: 12, day: 31 },
}

// Weeks begin on Monday.
pub type Unit = day | week | month | year

fn Unit.last_day(self, date: Date) -> Date {
  match self {
    :day => date
    :week => date.plus_days(7 - date.weekday()) else all_time.to  // The calendar ends on a Friday.
    :month => date.year_month().last_day()
    :year => Date { year: date.year, month: 12, day: 31 }
  }
}

pub const max_periods = 10_000

// Cuts the period wherever a unit of the calendar ends, so the first and last parts may be short.
// Returns none if there would be more than `max_periods`.
pub fn Period.divide(self, unit: Unit) -> List<Period>? {
  // The parts leave no day out, and have none twice.
  claim if result is some(parts) {
    parts.size > 0 and parts[0].from == @from and parts[parts.size - 1].to == @to
  }

  claim if result is some(parts) { adjoin(parts) }

  var parts = List<Period>(), from = @from
  while parts.size < max_periods {
    to = unit.last_day(from)
    if to >= @to { return parts + [Period { from, to: @to }] }
    parts.push(Period { from, to })
    from = to.plus_days(1) else panic("a later day exists")
  }

  none
}

pub proof fn no_day_is_between(day: Date, next: Date) {
  require day.plus_days(1) == next
  claim every other: Date { (day < other) == (next <= other) }

  prove every other: Date { (day < other) == (next <= other) } by {
    time.epoch_day_is_monotonic(day, other)
  }
}
