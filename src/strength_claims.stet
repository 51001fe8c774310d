// What the claims in strength.stet mean, and what follows from them. The server runs none of this.
part of strength

pub spec fn is_strength_of(
  shown: Strength?,
  direction: Trend,
  before: Usage,
  after: Usage,
) -> Bool {
  match direction {
    :spreading => shown is some(it) and fits_formula(it.units, reach_of(before), reach_of(after))
    :receding => shown is some(it) and fits_formula(it.units, reach_of(after), reach_of(before))
    else => shown is none
  }
}

spec fn reach_of(measured: Usage) -> Reach {
  Reach {
    sources: measured.sources,
    sampled_sources: measured.sampled_sources,
    words: measured.words,
  }
}

// As README.md has it: (b − np) / √(np(1 − p)) is at least this many hundredths, and under one
// more.
spec fn fits_formula(hundredths: Int, from: Reach, to: Reach) -> Bool {
  (b, n) = (to.sources, from.sources + to.sources)
  (p, whole) = largest_share(from, to)
  (above, variance) = (100 * (b * whole - n * p), n * p * (whole - p))
  if above <= 0 { return hundredths == 0 }
  hundredths >= 0
    and hundredths * hundredths * variance <= above * above
    and above * above < (hundredths + 1) * (hundredths + 1) * variance
}

spec fn largest_share(from: Reach, to: Reach) -> (Int, Int) {
  larger(
    larger((1, 2), (to.words, from.words + to.words)),
    (to.sampled_sources, from.sampled_sources + to.sampled_sources),
  )
}

spec fn larger(a: (Int, Int), b: (Int, Int)) -> (Int, Int) {
  if a.0 * b.1 >= b.0 * a.1 { a } else { b }
}

// A rise of 2 or more is always a trend, so the list can go by strength alone.
pub fn strong_rise_is_a_trend(earlier: [Observation], later: [Observation]) -> Bool {
  proved require usage.original_words(earlier) > 0 and usage.original_words(later) > 0
  claim result

  (from, to) = (Measured(earlier), Measured(later))
  (before, after) = (Reach.of(from.usage), Reach.of(to.usage))
  rise = of_rise(before, after)
  if rise < 2.0 { return true }
  proof strong_rise_outgrows_sampling(rise.units, before, after)
  trend.between(from, to) is :spreading and trend.between(to, from) is :receding
}

proof fn strong_rise_outgrows_sampling(hundredths: Int, from: Reach, to: Reach) {
  require fits_formula(hundredths, from, to) and hundredths >= 200
  require from.words > 0 and to.words > 0
  require from.sources <= from.sampled_sources and to.sources <= to.sampled_sources
  claim to.sources > from.sources and to.sources >= 2
  claim to.sources * from.words > from.sources * to.words
  claim to.sources * from.sampled_sources > from.sources * to.sampled_sources

  spec users = (to.sources, from.sources + to.sources)
  spec p = largest_share(from, to)
  spec of_words = (to.words, from.words + to.words)
  spec of_sampled = (to.sampled_sources, from.sampled_sources + to.sampled_sources)
  prove users.0 * p.1 > p.0 * users.1
  exceeds_both(users, larger((1, 2), of_words), of_sampled)
  exceeds_both(users, (1, 2), of_words)
  prove 2 * p.0 >= p.1
}

proof fn exceeds_both(share: (Int, Int), a: (Int, Int), b: (Int, Int)) {
  require share.1 >= 0 and a.1 > 0 and b.1 > 0
  require share.0 * larger(a, b).1 > larger(a, b).0 * share.1
  claim share.0 * a.1 > a.0 * share.1 and share.0 * b.1 > b.0 * share.1
}
