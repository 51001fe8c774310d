// A term's usage, period by period.
import json { Json }
import time { Date }
import ./periods { Period }
import ./strength { Strength }
import ./trend { Trend }
import ./usage { Measured, Observation, Usage }

// `trend` and `strength` are since the latest earlier period that has any text.
pub data Point { from: Date, to: Date, usage: Usage, trend: Trend, strength: Strength? }
pub Point is Json { writes_null = true }

pub fn points(observations: [Observation], spans: [Period]) -> List<Point> {
  proved require usage.is_oldest_first(observations) and periods.adjoin(spans)
  proved require every it in observations {
    spans.size > 0 and spans[0].from <= it.date <= spans[spans.size - 1].to
  }

  claim result.size == spans.size
  claim every i in 0..result.size {
    result[i].from == spans[i].from and result[i].to == spans[i].to
  }

  // Each period is measured from the passages that are dated in it, and from no others.
  claim every i in 0..result.size {
    result[i].usage == usage.measure(observations.filter(it => spans[i].has(it.date)))
  }

  claim result.sum(it => it.usage.uses) == usage.original_uses(observations)
  claim result.sum(it => it.usage.words) == usage.original_words(observations)
  claim result.sum(it => it.usage.copied_uses) == usage.uses_in_copies(observations)

  claim every i in 0..result.size {
    match latest_with_text(result[..i]) {
      some(before) => result[i].trend == trend.between(
        Measured(before.passages_in(observations)),
        Measured(result[i].passages_in(observations)),
      )
      none => result[i].trend is :unclear
    }
  }

  claim every i in 0..result.size {
    match latest_with_text(result[..i]) {
      some(before) =>
        strength.is_strength_of(result[i].strength, result[i].trend, before.usage, result[i].usage)
      none => result[i].strength is none
    }
  }

  // An empty period, or a low point further back, can't make a term look as if it's spreading.
  claim every i in 0..result.size {
    if result[i].trend is :spreading {
      latest_with_text(result[..i]) is some(before)
        and before.usage.sources < result[i].usage.sources
    }
  }

  var found = List<Point>(), start = 0, previous = Measured([])
  for done, period in spans {
    invariant 0 <= start <= observations.size and found.size == done
    invariant found.sum(it => it.usage.uses) == usage.original_uses(observations[..start])
    invariant found.sum(it => it.usage.words) == usage.original_words(observations[..start])
    invariant found.sum(it => it.usage.copied_uses) == usage.uses_in_copies(observations[..start])
    invariant every i in 0..observations.size {
      (i < start) == (done > 0 and observations[i].date <= spans[done - 1].to)
    }

    invariant match latest_with_text(found) {
      some(before) => before.usage == previous.usage
        and identical(Measured(before.passages_in(observations)), previous)
      none => previous.usage.words == 0
    }

    end = start + observations[start..].partition_point(passage => passage.date <= period.to)
    current = Measured(observations[start..end])
    proof {
      if done > 0 { periods.no_day_is_between(spans[done - 1].to, period.from) }
    }

    prove every i in 0..observations.size { (i < end) == (observations[i].date <= period.to) }
    proof usage.filter_is_range(observations, it => period.has(it.date), start, end)
    prove observations[..end] == observations[..start] + observations[start..end]
    direction = trend.between(previous, current)
    point = Point {
      from: period.from,
      to: period.to,
      usage: current.usage,
      trend: direction,
      strength: strength.of(direction, previous.usage, current.usage),
    }

    prove identical(Measured(point.passages_in(observations)), current)
    found.push(point)

    if current.usage.words > 0 { previous = current }
    start = end
  }

  found
}

spec fn latest_with_text(points: [Point]) -> Point? {
  last = try points.last()
  if last.usage.words > 0 { last } else { latest_with_text(points[..points.size - 1]) }
}

spec fn Point.passages_in(self, observations: [Observation]) -> [Observation] {
  observations.filter(it => @from <= it.date <= @to)
}
