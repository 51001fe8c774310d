// Says whether a term is spreading, from its usage in two periods.
import ./usage { Observation, Usage }

pub type Trend =
  | spreading  // More sources use it, and they're a larger share of those that were sampled.
  | receding   // Fewer sources use it, and they're a smaller share.
  | repeating  // As many sources use it as before, but at a higher rate.
  | steady     // As many sources use it as before, at no higher a rate.
  | unclear    // A period has no text, the sampling explains the change, or just one source began.

pub fn between(before: Usage, after: Usage) -> Trend {
  claim (result is :spreading)
    == (before.words != 0
      and after.words != 0
      and after.sources > before.sources
      and after.sources >= 2
      and after.sources * before.sampled_sources > before.sources * after.sampled_sources)

  if before.words == 0 or after.words == 0 { return :unclear }
  if after.sources == before.sources {
    is_more_frequent = exceeds((after.uses, after.words), (before.uses, before.words))
    return if is_more_frequent { :repeating } else { :steady }
  }

  // Collecting from more sources finds more users of any word, so their share has to move too.
  was: (Int, Int) = (before.sources, before.sampled_sources)
  now: (Int, Int) = (after.sources, after.sampled_sources)
  if after.sources > max(before.sources, 1) and exceeds(now, was) { return :spreading }
  if after.sources < before.sources and exceeds(was, now) { return :receding }
  :unclear
}

// Nothing that a term's old users write, and nothing that's copied, can make it look as if it
// spread.
pub fn spreading_takes_a_new_source(earlier: [Observation], later: [Observation]) -> Bool {
  proved require every it in later {
    it.is_copy or it.uses == 0 or usage.is_used_by(earlier, it.source)
  }

  claim result

  (before, after) = (usage.measure(earlier), usage.measure(later))
  proof pigeonhole(
    usage.independent_sources(later).keys(),
    source => source,
    usage.independent_sources(earlier).keys(),
  )
  between(before, after) is not :spreading
}

// Compares two fractions exactly. Each is a numerator and a denominator.
fn exceeds(a: (Int, Int), b: (Int, Int)) -> Bool { i128(a.0) * b.1 > i128(b.0) * a.1 }
