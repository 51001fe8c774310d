// A term's usage, period by period.
import json { Json }
import time { Date }
import ./periods { Period }
import ./trend { Trend }
import ./usage { Observation, Usage }

// `trend` is since the latest earlier period that has any text.
pub data Point { from: Date, to: Date, usage: Usage, trend: Trend }
pub Point is Json { writes_null = true }

// The observations are oldest first, and the periods adjoin and take in all of them.
pub fn points(observations: [Observation], periods: [Period]) -> List<Point> {
  var found = List<Point>(), start = 0, previous = usage.measure([])
  for period in periods {
    end = start + observations[start..].partition_point(passage => passage.date <= period.to)
    current = usage.measure(observations[start..end])
    found.push(Point {
      from: period.from,
      to: period.to,
      usage: current,
      trend: trend.between(previous, current),
    })

    if current.words > 0 { previous = current }
    start = end
  }

  found
}
