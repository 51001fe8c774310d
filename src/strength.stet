// Says how strong the evidence for a trend is: how far a term's users lean toward one period, in
// standard deviations from what chance would give.
part strength_claims

import ./trend { Trend }
import ./usage { Measured, Observation, Usage }

pub type Strength = Decimal(2)

// All that strength needs to know of a term's usage in one period.
pub data Reach { sources: Size, sampled_sources: Size, words: Int }

pub fn Reach.of(measured: Usage) -> Reach {
  Usage { sources, sampled_sources, words, .. } = measured
  Reach { sources, sampled_sources, words }
}

pub fn of(direction: Trend, before: Usage, after: Usage) -> Strength? {
  claim is_strength_of(result, direction, before, after)

  match direction {
    :spreading => of_rise(Reach.of(before), Reach.of(after))
    :receding => of_rise(Reach.of(after), Reach.of(before))
    :repeating | :steady | :unclear => none
  }
}

// Both periods have to have text.
pub fn of_rise(from: Reach, to: Reach) -> Strength {
  claim fits_formula(result.units, from, to)

  // With p as part / whole, the formula's square is a ratio of whole numbers.
  (part, whole) = expected_share(from, to)
  users = i128(from.sources) + to.sources
  excess = i128(to.sources) * whole - users * part
  if excess <= 0 { return 0.0 }
  Strength.units(divide_by_root(100 * excess, users * part * (whole - part)))
}

// Returns a / √b, rounded down.
fn divide_by_root(a: i128, b: i128) -> Int {
  require b > 0
  claim result >= 0 and result * result * b <= a * a < (result + 1) * (result + 1) * b

  Int(a * a / b).isqrt()
}

// The share of the users that the sampling alone could put in `to`, as a fraction.
fn expected_share(from: Reach, to: Reach) -> (Int, Int) {
  claim result == largest_share(from, to)

  var largest = (1, 2)
  for share in [
    (to.words, from.words + to.words),
    (to.sampled_sources, from.sampled_sources + to.sampled_sources),
  ] {
    if trend.exceeds(share, largest) { largest = share }
  }

  largest
}
