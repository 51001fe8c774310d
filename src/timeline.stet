// A term's usage, period by period.
import json { Json }
import time { Date }
import ./periods { Period }
import ./usage { Observation, Usage }

pub data Point { from: Date, to: Date, usage: Usage }
pub Point is Json { writes_null = true }

// The observations are oldest first, and the periods adjoin and take in all of them.
pub fn points(observations: [Observation], periods: [Period]) -> List<Point> {
  var found = List<Point>(), start = 0
  for period in periods {
    end = start + observations[start..].partition_point(passage => passage.date <= period.to)
    found.push(Point {
      from: period.from,
      to: period.to,
      usage: usage.measure(observations[start..end]),
    })

    start = end
  }

  found
}
