// What the claims about observations mean, and a lemma for them. The server runs none of this.
part of usage

// By date, and within a day by when they arrived. No passage comes twice.
pub spec fn is_oldest_first(observations: [Observation]) -> Bool {
  every j in 0..observations.size {
    every i in 0..j {
      (observations[i].date, observations[i].id) < (observations[j].date, observations[j].id)
    }
  }
}

pub spec fn original_uses(observations: [Observation]) -> Int {
  observations.sum(it => if it.is_copy { 0 } else { Int(it.uses) })
}

pub spec fn original_words(observations: [Observation]) -> Int {
  observations.sum(it => if it.is_copy { 0 } else { Int(it.words) })
}

pub spec fn uses_in_copies(observations: [Observation]) -> Int {
  observations.sum(it => if it.is_copy { Int(it.uses) } else { 0 })
}

// Whether `a` has a higher rate than `b` when this source's text is left out of both.
pub spec fn is_more_frequent_without(a: [Observation], b: [Observation], source: Text) -> Bool {
  (original_uses(a) - uses_by(a, source)) * (original_words(b) - words_by(b, source))
    > (original_uses(b) - uses_by(b, source)) * (original_words(a) - words_by(a, source))
}

pub spec fn uses_by(observations: [Observation], source: Text) -> Int {
  observations.sum(it => if it.source == source and not it.is_copy { Int(it.uses) } else { 0 })
}

pub spec fn words_by(observations: [Observation], source: Text) -> Int {
  observations.sum(it => if it.source == source and not it.is_copy { Int(it.words) } else { 0 })
}

spec fn is_total_of(part: Part, observations: [Observation], source: Text) -> Bool {
  part.uses == uses_by(observations, source) and part.words == words_by(observations, source)
}

pub spec fn is_used_by(observations: [Observation], source: Text) -> Bool {
  any it in observations { it.source == source and not it.is_copy and it.uses > 0 }
}

pub spec fn is_sampled(observations: [Observation], source: Text) -> Bool {
  any it in observations { it.source == source and not it.is_copy }
}

// If those that pass a test are next to each other, a filter gives just that range.
pub proof fn filter_is_range(
  observations: [Observation],
  passes: fn(Observation) -> Bool,
  start: Int,
  end: Int,
) {
  require 0 <= start <= end <= observations.size
  require every i in 0..observations.size { passes(observations[i]) == (start <= i < end) }
  claim observations.filter(passes) == observations[start..end]

  prove observations[..start].filter(passes) == [] and observations[end..].filter(passes) == []
  prove observations[start..end].filter(passes) == observations[start..end]
}
