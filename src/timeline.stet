// A term's usage, period by period.
import json { Json }
import time { Date }
import ./periods { Period }
import ./trend { Trend }
import ./usage { Observation, Usage }

// `trend` is since the latest earlier period that has any text.
pub data Point { from: Date, to: Date, usage: Usage, trend: Trend }
pub Point is Json { writes_null = true }

// The observations are oldest first, and the periods adjoin and take in all of them.
pub fn points(observations: [Observation], periods: [Period]) -> List<Point> {
  claim result.size == periods.size
  claim every i in 0..result.size {
    result[i].from == periods[i].from and result[i].to == periods[i].to
  }

  claim if periods.last() is some(last) and observations.all(it => it.date <= last.to) {
    result.sum(it => it.usage.uses) == usage.original_uses(observations)
      and result.sum(it => it.usage.words) == usage.original_words(observations)
  }

  claim every i in 0..result.size {
    if result[i].trend is :spreading {
      result[..i].any(it => it.usage.sources < result[i].usage.sources)
    }
  }

  var found = List<Point>(), start = 0, previous = usage.measure([])
  for done, period in periods {
    invariant 0 <= start <= observations.size and found.size == done
    invariant found.sum(it => it.usage.uses) == usage.original_uses(observations[..start])
    invariant found.sum(it => it.usage.words) == usage.original_words(observations[..start])
    invariant if done > 0 and observations.all(it => it.date <= periods[done - 1].to) {
      start == observations.size
    }

    invariant previous.words == 0 or found.any(it => it.usage.sources == previous.sources)

    end = start + observations[start..].partition_point(passage => passage.date <= period.to)
    current = usage.measure(observations[start..end])
    prove observations[..end] == observations[..start] + observations[start..end]
    found.push(Point {
      from: period.from,
      to: period.to,
      usage: current,
      trend: trend.between(previous, current),
    })

    if current.words > 0 { previous = current }
    start = end
  }

  found
}
