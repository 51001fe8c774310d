// Says whether a term is spreading, from its usage in two periods.
import ./usage { Usage }

pub type Trend =
  | spreading  // More sources use it, and they're a larger share of those that were sampled.
  | receding   // Fewer sources use it, and they're a smaller share.
  | repeating  // As many sources use it as before, but at a higher rate.
  | steady     // As many sources use it as before, at no higher a rate.
  | unclear    // A period has no text, the sampling explains the change, or just one source began.

pub fn between(before: Usage, after: Usage) -> Trend {
  if before.words == 0 or after.words == 0 { return :unclear }
  if after.sources == before.sources {
    is_more_frequent = exceeds((after.uses, after.words), (before.uses, before.words))
    return if is_more_frequent { :repeating } else { :steady }
  }

  // Collecting from more sources finds more users of any word, so their share has to move too.
  was: (Int, Int) = (before.sources, before.sampled_sources)
  now: (Int, Int) = (after.sources, after.sampled_sources)
  if after.sources > max(before.sources, 1) and exceeds(now, was) { return :spreading }
  if after.sources < before.sources and exceeds(was, now) { return :receding }
  :unclear
}

// Compares two fractions exactly. Each is a numerator and a denominator.
fn exceeds(a: (Int, Int), b: (Int, Int)) -> Bool { i128(a.0) * b.1 > i128(b.0) * a.1 }
