// Says how strong the evidence for a trend is: how far a term's users lean toward one period, in
// standard deviations from what chance would give.
import ./trend { Trend }
import ./usage { Measured, Observation, Usage }

pub type Strength = Decimal(2)

// All that strength needs to know of a term's usage in one period.
pub data Reach { sources: Size, sampled_sources: Size, words: Int }

pub fn Reach.of(measured: Usage) -> Reach {
  Usage { sources, sampled_sources, words, .. } = measured
  Reach { sources, sampled_sources, words }
}

pub fn of(direction: Trend, before: Usage, after: Usage) -> Strength? {
  claim is_strength_of(result, direction, before, after)

  match direction {
    :spreading => of_rise(Reach.of(before), Reach.of(after))
    :receding => of_rise(Reach.of(after), Reach.of(before))
    :repeating | :steady | :unclear => none
  }
}

// Both periods have to have text.
pub fn of_rise(from: Reach, to: Reach) -> Strength {
  claim is_rise_of(result.units, from, to)

  // With p as part / whole, the formula's square is a ratio of whole numbers.
  (part, whole) = expected_share(from, to)
  users = i128(from.sources) + to.sources
  excess = i128(to.sources) * whole - users * part
  if excess <= 0 { return 0.0 }
  Strength.units(divide_by_root(100 * excess, users * part * (whole - part)))
}

// Returns a / √b, rounded down.
fn divide_by_root(a: i128, b: i128) -> Int {
  require b > 0
  claim result >= 0 and result * result * b <= a * a < (result + 1) * (result + 1) * b

  Int(a * a / b).isqrt()
}

// A rise of 2 or more is always a trend, so the list can go by strength alone.
pub fn strong_rise_is_a_trend(earlier: [Observation], later: [Observation]) -> Bool {
  proved require usage.original_words(earlier) > 0 and usage.original_words(later) > 0
  claim result

  (from, to) = (Measured(earlier), Measured(later))
  (before, after) = (Reach.of(from.usage), Reach.of(to.usage))
  rise = of_rise(before, after)
  if rise < 2.0 { return true }
  proof strong_rise_outgrows_sampling(rise.units, before, after)
  trend.between(from, to) is :spreading and trend.between(to, from) is :receding
}

// The share of the users that the sampling alone could put in `to`, as a fraction.
fn expected_share(from: Reach, to: Reach) -> (Int, Int) {
  claim result == largest_share(from, to)

  var largest = (1, 2)
  for share in [
    (to.words, from.words + to.words),
    (to.sampled_sources, from.sampled_sources + to.sampled_sources),
  ] {
    if trend.exceeds(share, largest) { largest = share }
  }

  largest
}

pub spec fn is_strength_of(
  shown: Strength?,
  direction: Trend,
  before: Usage,
  after: Usage,
) -> Bool {
  match direction {
    :spreading => shown is some(it) and is_rise_of(it.units, reach_of(before), reach_of(after))
    :receding => shown is some(it) and is_rise_of(it.units, reach_of(after), reach_of(before))
    else => shown is none
  }
}

spec fn reach_of(measured: Usage) -> Reach {
  Reach {
    sources: measured.sources,
    sampled_sources: measured.sampled_sources,
    words: measured.words,
  }
}

// As README.md has it: (b − np) / √(np(1 − p)) is at least this many hundredths, and under one
// more.
spec fn is_rise_of(hundredths: Int, from: Reach, to: Reach) -> Bool {
  (b, n) = (to.sources, from.sources + to.sources)
  (p, whole) = largest_share(from, to)
  (above, variance) = (100 * (b * whole - n * p), n * p * (whole - p))
  if above <= 0 { return hundredths == 0 }
  hundredths >= 0
    and hundredths * hundredths * variance <= above * above
    and above * above < (hundredths + 1) * (hundredths + 1) * variance
}

spec fn largest_share(from: Reach, to: Reach) -> (Int, Int) {
  larger(
    larger((1, 2), (to.words, from.words + to.words)),
    (to.sampled_sources, from.sampled_sources + to.sampled_sources),
  )
}

spec fn larger(a: (Int, Int), b: (Int, Int)) -> (Int, Int) {
  if a.0 * b.1 >= b.0 * a.1 { a } else { b }
}

proof fn strong_rise_outgrows_sampling(hundredths: Int, from: Reach, to: Reach) {
  require is_rise_of(hundredths, from, to) and hundredths >= 200
  require from.words > 0 and to.words > 0
  require from.sources <= from.sampled_sources and to.sources <= to.sampled_sources
  claim to.sources > from.sources and to.sources >= 2
  claim to.sources * from.words > from.sources * to.words
  claim to.sources * from.sampled_sources > from.sources * to.sampled_sources

  spec users = (to.sources, from.sources + to.sources)
  spec p = largest_share(from, to)
  spec of_words = (to.words, from.words + to.words)
  spec of_sampled = (to.sampled_sources, from.sampled_sources + to.sampled_sources)
  prove users.0 * p.1 > p.0 * users.1
  exceeds_both(users, larger((1, 2), of_words), of_sampled)
  exceeds_both(users, (1, 2), of_words)
  prove 2 * p.0 >= p.1
}

proof fn exceeds_both(share: (Int, Int), a: (Int, Int), b: (Int, Int)) {
  require share.1 >= 0 and a.1 > 0 and b.1 > 0
  require share.0 * larger(a, b).1 > larger(a, b).0 * share.1
  claim share.0 * a.1 > a.0 * share.1 and share.0 * b.1 > b.0 * share.1
}
