// Says whether a term is spreading, from its usage in two periods.
import ./usage { Observation, Usage }

pub type Trend =
  | spreading  // More sources use it, even allowing for how much was collected.
  | receding   // Fewer sources use it, even allowing for how much was collected.
  | repeating  // As many sources use it as before, but at a higher rate.
  | steady     // As many sources use it as before, at no higher a rate.
  | unclear    // A period has no text, the sampling explains the change, or just one source began.

pub fn between(before: Usage, after: Usage) -> Trend {
  claim (result is :spreading)
    == (before.words != 0
      and after.words != 0
      and after.sources > before.sources
      and after.sources >= 2
      and after.sources * before.sampled_sources > before.sources * after.sampled_sources
      and (after.uses * before.words > before.uses * after.words
        or after.sources * before.words > before.sources * after.words))

  claim if result is :receding { after.sources < before.sources }
  claim (result is :repeating | :steady)
    == (before.words != 0 and after.words != 0 and after.sources == before.sources)
  claim if result is :repeating | :steady {
    (result is :repeating) == (after.uses * before.words > before.uses * after.words)
  }

  if before.words == 0 or after.words == 0 { return :unclear }
  if after.sources == before.sources {
    return if is_more_frequent(after, before) { :repeating } else { :steady }
  }

  if after.sources >= 2 and is_broader(after, before) { return :spreading }
  if is_broader(before, after) { :receding } else { :unclear }
}

// Collecting more finds more users of any word. So they have to gain on the sampled sources too,
// and either they or their uses have to gain on the amount of text.
fn is_broader(a: Usage, b: Usage) -> Bool {
  a.sources > b.sources
    and exceeds((a.sources, a.sampled_sources), (b.sources, b.sampled_sources))
    and (is_more_frequent(a, b) or exceeds((a.sources, a.words), (b.sources, b.words)))
}

fn is_more_frequent(a: Usage, b: Usage) -> Bool { exceeds((a.uses, a.words), (b.uses, b.words)) }

// A term isn't spreading if only its old users and copies have it, however often they do.
pub fn spreading_takes_a_new_source(earlier: [Observation], later: [Observation]) -> Bool {
  proved require every it in later {
    it.is_copy or it.uses == 0 or usage.is_used_by(earlier, it.source)
  }

  claim result

  (before, after) = (usage.measure(earlier), usage.measure(later))
  (old_users, users) = (usage.independent_sources(earlier), usage.independent_sources(later))

  // Each user is an old one, so there can't be more of them.
  proof pigeonhole(users.keys(), source => source, old_users.keys())
  users.size <= old_users.size and between(before, after) is not :spreading
}

// If every source that was sampled used the term already, it has nowhere to spread, however many
// new sources are found to use it too.
pub fn spreading_takes_more_than_sampling(earlier: [Observation], later: [Observation]) -> Bool {
  proved require every it in earlier { it.is_copy or usage.is_used_by(earlier, it.source) }

  claim result

  (before, after) = (usage.measure(earlier), usage.measure(later))
  (sampled, users) = (usage.parts_by_source(earlier), usage.independent_sources(earlier))
  proof pigeonhole(sampled.keys(), source => source, users.keys())
  sampled.size == users.size and between(before, after) is not :spreading
}

// Compares two fractions exactly. Each is a numerator and a denominator.
fn exceeds(a: (Int, Int), b: (Int, Int)) -> Bool { i128(a.0) * b.1 > i128(b.0) * a.1 }
