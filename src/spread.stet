// A term's usage before a date and from it on, and the trend between the two.
import format { Flat }
import json { Json }
import time { Date }
import ./strength { Strength }
import ./terms { Spelling, Term }
import ./trend { Trend }
import ./usage { Measured, Observation, Usage }

pub data Spread {
  term: Flat<Spelling>,
  trend: Trend,
  strength: Strength?,
  before: Usage,
  after: Usage,
}

pub Spread is Json { writes_null = true }

// `split` is the first day of the later period.
pub fn of(term: Term, observations: [Observation], split: Date) -> Spread {
  proved require usage.is_oldest_first(observations)
  claim result.before == usage.measure(observations.filter(it => it.date < split))
  claim result.after == usage.measure(observations.filter(it => it.date >= split))
  claim result.trend == trend.between(
    Measured(observations.filter(it => it.date < split)),
    Measured(observations.filter(it => it.date >= split)),
  )
  claim if result.trend is :spreading { result.before.sources < result.after.sources }
  claim strength.is_strength_of(result.strength, result.trend, result.before, result.after)

  // Unless its users outgrew the text, a term that spreads has risen among everyone but any one.
  claim if result.trend is :spreading
      and result.after.sources * result.before.words <= result.before.sources * result.after.words {
    every source: Text {
      usage.is_more_frequent_without(
        observations.filter(it => it.date >= split),
        observations.filter(it => it.date < split),
        source,
      )
    }
  }

  middle = usage.count_before(observations, split)
  proof usage.filter_is_range(observations, it => it.date < split, 0, middle)
  proof usage.filter_is_range(observations, it => it.date >= split, middle, observations.size)
  (before, after) = (Measured(observations[..middle]), Measured(observations[middle..]))
  direction = trend.between(before, after)
  Spread {
    term: Flat(term.spelling()),
    trend: direction,
    strength: strength.of(direction, before.usage, after.usage),
    before: before.usage,
    after: after.usage,
  }
}
