// The order in which regions took up a term.
import json { Json }
import time { Date }
import ./usage { Observation, Usage }

// `first_sampled` is when the region's own text begins, and is none if it has only copies. A region
// can't be seen to take up a term before then, so a late place may only mean that nobody was
// collecting there.
pub data Adoption {
  region: Text,
  rank: Int?,
  taken_up: Date?,
  first_use: Date?,
  first_sampled: Date?,
  usage: Usage,
}

pub Adoption is Json { writes_null = true }

// Regions that took the term up on the same day share a rank. Those that haven't come last, and
// have none. The observations are oldest first.
pub fn in_order(observations: [Observation], min_sources: Int) -> List<Adoption> {
  var adoptions = List<Adoption>()
  for region, passages in observations.group_by(passage => passage.region) {
    adoptions.push(Adoption {
      region,
      rank: none,
      taken_up: day_reached(passages, min_sources),
      first_use: day_reached(passages, 1),
      first_sampled: passages.first_where(passage => not passage.is_copy)?.date,
      usage: usage.measure(passages),
    })
  }

  adoptions.sort_by(it => (it.taken_up is none, it.taken_up?.day_number() else 0, it.region[..]))
  for i in 0..adoptions.size {
    if adoptions[i].taken_up is none { break }
    is_tied = i > 0 and adoptions[i - 1].taken_up == adoptions[i].taken_up
    adoptions[i].rank = if is_tied { adoptions[i - 1].rank } else { i + 1 }
  }

  adoptions
}

// The first day by which this many independent sources had used the term.
fn day_reached(passages: [Observation], min_sources: Int) -> Date? {
  var sources = Set<Text>()
  for passage in passages {
    if not passage.is_original_use() { continue }
    _ = sources.add(passage.source)
    if sources.size >= min_sources { return passage.date }
  }

  none
}
