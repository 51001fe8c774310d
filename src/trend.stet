// Says whether a term is spreading, from its usage in two periods.
part trend_claims

import ./usage { Measured, Observation, Part, Usage }

pub type Trend =
  | spreading  // More sources use it, even allowing for how much was collected.
  | receding   // Fewer sources use it, even allowing for how much was collected.
  | repeating  // As many sources use it as before, but at a higher rate.
  | steady     // As many sources use it as before, at no higher a rate.
  | unclear    // A period has no text, or the sampling or just one source explains the change.

pub fn between(earlier: Measured, later: Measured) -> Trend {
  spec before = earlier.usage
  spec after = later.usage
  claim (result is :spreading)
    == (before.words != 0 and after.words != 0 and after.sources >= 2 and has_grown(earlier, later))

  claim (result is :receding)
    == (before.words != 0 and after.words != 0 and has_grown(later, earlier))
  claim (result is :repeating | :steady)
    == (before.words != 0 and after.words != 0 and after.sources == before.sources)
  claim if result is :repeating | :steady {
    (result is :repeating) == (after.uses * before.words > before.uses * after.words)
  }

  if earlier.usage.words == 0 or later.usage.words == 0 { return :unclear }
  if later.usage.sources == earlier.usage.sources {
    return if is_more_frequent(later.usage, earlier.usage) { :repeating } else { :steady }
  }

  if later.usage.sources >= 2 and is_broader(later, earlier) { return :spreading }
  if is_broader(earlier, later) { :receding } else { :unclear }
}

// Collecting more finds more users of any word. So they have to gain on the sampled sources too,
// and either they or their uses have to gain on the amount of text.
fn is_broader(a: Measured, b: Measured) -> Bool {
  (more, fewer) = (a.usage, b.usage)
  more.sources > fewer.sources
    and exceeds((more.sources, more.sampled_sources), (fewer.sources, fewer.sampled_sources))
    and (exceeds((more.sources, more.words), (fewer.sources, fewer.words))
      or is_widely_more_frequent(a, b))
}

// One source can raise the rate by itself, so it has to be higher without each of them too.
fn is_widely_more_frequent(a: Measured, b: Measured) -> Bool {
  claim result
    == (a.usage.uses * b.usage.words > b.usage.uses * a.usage.words and every source: Text {
      usage.is_more_frequent_without(a.passages, b.passages, source)
    })

  if not is_more_frequent(a.usage, b.usage) { return false }
  (in_a, in_b) = (usage.parts_by_source(a.passages), usage.parts_by_source(b.passages))
  for source in in_a.keys() + in_b.keys() {
    is_higher =
      exceeds(rate_without(a.usage, in_a.get(source)), rate_without(b.usage, in_b.get(source)))
    prove is_higher == usage.is_more_frequent_without(a.passages, b.passages, source)
    if not is_higher { return false }
  }

  // Leaving out a source that has no text changes nothing.
  prove every source: Text {
    usage.is_more_frequent_without(a.passages, b.passages, source)
  } by {
    cases in_a.has(source) or in_b.has(source)
  }

  true
}

fn rate_without(whole: Usage, left_out: Part?) -> (Int, Int) {
  part = left_out else Part {}
  (whole.uses - part.uses, whole.words - part.words)
}

fn is_more_frequent(a: Usage, b: Usage) -> Bool { exceeds((a.uses, a.words), (b.uses, b.words)) }

// Compares two fractions exactly. Each is a numerator and a denominator.
pub fn exceeds(a: (Int, Int), b: (Int, Int)) -> Bool { i128(a.0) * b.1 > i128(b.0) * a.1 }
