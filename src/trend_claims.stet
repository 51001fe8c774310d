// What the claims in trend.stet mean, and what follows from them. The server runs none of this.
part of trend

// As the table in README.md has it.
spec fn has_grown(from: Measured, to: Measured) -> Bool {
  (before, after) = (from.usage, to.usage)
  after.sources > before.sources
    and after.sources * before.sampled_sources > before.sources * after.sampled_sources
    and (after.sources * before.words > before.sources * after.words
      or (after.uses * before.words > before.uses * after.words and every source: Text {
        usage.is_more_frequent_without(to.passages, from.passages, source)
      }))
}

// A term isn't spreading if only its old users and copies have it, however often they do.
pub fn spreading_takes_a_new_source(earlier: [Observation], later: [Observation]) -> Bool {
  proved require every it in later {
    it.is_copy or it.uses == 0 or usage.is_used_by(earlier, it.source)
  }

  claim result

  (before, after) = (Measured(earlier), Measured(later))
  (old_users, users) = (usage.independent_sources(earlier), usage.independent_sources(later))

  // Each user is an old one, so there can't be more of them.
  proof pigeonhole(users.keys(), source => source, old_users.keys())
  users.size <= old_users.size and between(before, after) is not :spreading
}

// If every source that was sampled used the term already, it has nowhere to spread, however many
// new sources are found to use it too.
pub fn spreading_takes_more_than_sampling(earlier: [Observation], later: [Observation]) -> Bool {
  proved require every it in earlier { it.is_copy or usage.is_used_by(earlier, it.source) }

  claim result

  (before, after) = (Measured(earlier), Measured(later))
  (sampled, users) = (usage.parts_by_source(earlier), usage.independent_sources(earlier))
  proof pigeonhole(sampled.keys(), source => source, users.keys())
  sampled.size == users.size and between(before, after) is not :spreading
}
