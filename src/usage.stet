// Measures how much a term is used in some passages.
part usage_claims

import json { Json }
import time { Date }

// One passage, and how many times it uses the term.
pub data Observation {
  id: Int,
  date: Date,
  source: Text,
  region: Text,
  is_copy: Bool,
  words: u32,
  uses: u32,
} where uses <= words

pub fn Observation.is_original_use(self) -> Bool { not @is_copy and @uses > 0 }

// How many of the observations are dated before the split.
pub fn count_before(observations: [Observation], split: Date) -> Int {
  proved require is_oldest_first(observations)
  claim every i, it in observations { (i < result) == (it.date < split) }

  observations.partition_point(passage => passage.date < split)
}

pub type Rate = Decimal(3)
pub type Share = Decimal(4)

// This is what guests see, so it holds only numbers. Copies count toward `copied_uses` alone.
pub data Usage {
  uses: Int,
  words: Int,
  per_million: Rate?,
  copied_uses: Int,
  sources: Size,          // those that use the term
  sampled_sources: Size,  // those that have any text here
  evenness: Share?,
  top_source_share: Share?,
}

pub Usage is Json { writes_null = true }

pub fn measure(observations: [Observation]) -> Usage {
  claim result.uses == original_uses(observations)
  claim result.words == original_words(observations)
  claim result.copied_uses == uses_in_copies(observations)
  claim result.sources == independent_sources(observations).size
  claim result.sampled_sources == parts_by_source(observations).size
  claim result.sources <= result.sampled_sources

  // The rate is these uses over these words, to the nearest thousandth.
  claim (result.per_million is none) == (result.words == 0)
  claim if result.per_million is some(rate) {
    2 * (rate.units * result.words - result.uses * 1_000_000_000).abs() <= result.words
  }

  var uses = 0, words = 0, copied_uses = 0
  for passage in observations {
    if passage.is_copy {
      copied_uses += passage.uses
    } else {
      uses += passage.uses
      words += passage.words
    }
  }

  (users, sampled) = (independent_sources(observations), parts_by_source(observations))
  proof pigeonhole(users.keys(), source => source, sampled.keys())
  parts = sampled.values()
  Usage {
    uses,
    words,
    per_million: per_million(uses, words),
    copied_uses,
    sources: users.size,
    sampled_sources: parts.size,
    evenness: evenness(parts),
    top_source_share: top_source_share(parts),
  }
}

// What `measure` gives, from the totals of just the sources that use the term.
pub fn from_users(users: [Part], sampled_sources: Size, words: Int, copied_uses: Int) -> Usage {
  uses = users.sum(it => it.uses)

  // Sources that don't use the term have the same effect on its evenness together as apart.
  others = Part { words: words - users.sum(it => it.words) }
  Usage {
    uses,
    words,
    per_million: per_million(uses, words),
    copied_uses,
    sources: users.size,
    sampled_sources,
    evenness: evenness(if users.size < sampled_sources { users + [others] } else { copy users }),
    top_source_share: top_source_share(users),
  }
}

// A period's passages with their usage, so that comparing it with others doesn't measure it again.
pub type Measured { pub readonly passages: [Observation], pub readonly usage: Usage }
  claim @usage.uses == original_uses(@passages) and @usage.words == original_words(@passages)

pub fn Measured.new(passages: [Observation]) -> Measured {
  claim result.passages == passages and result.usage == measure(passages)

  Measured { passages, usage: measure(passages) }
}

// Where no text was collected, there's no rate. A 0 would say that nobody used the term.
pub fn per_million(uses: Int, words: Int) -> Rate? {
  if words == 0 { return none }
  Rate.from_ratio(uses * 1_000_000, words, :half_even) else panic("a rate is at most a million")
}

// The sources that use the term in words of their own.
pub fn independent_sources(observations: [Observation]) -> Set<Text> {
  claim every source: Text { result.has(source) == is_used_by(observations, source) }

  var sources = Set<Text>()
  for passage in observations {
    if passage.is_original_use() { _ = sources.add(passage.source) }
  }

  sources
}

// One source's totals.
pub data Part { uses: Int = 0, words: Int = 0 }

// The sources that have any text of their own, and how much.
pub fn parts_by_source(observations: [Observation]) -> Map<Text, Part> {
  claim every source: Text { result.has(source) == is_sampled(observations, source) }
  claim every source: Text {
    is_total_of(result.get(source) else Part {}, observations, source)
  }

  var parts = Map<Text, Part>()
  for done, passage in observations {
    invariant every source: Text {
      is_total_of(parts.get(source) else Part {}, observations[..done], source)
    }

    if passage.is_copy { continue }
    edit totals = parts.get_or_insert(passage.source, Part {})
    totals.uses += passage.uses
    totals.words += passage.words
  }

  parts
}

// This is 1 minus Gries's DP: the share of the uses that could stay where they are if each source
// were to use the term at the same rate. It takes two sources to compare.
fn evenness(parts: [Part]) -> Share? {
  (uses, words) = (parts.sum(it => it.uses), parts.sum(it => it.words))
  if uses == 0 or parts.size < 2 { return none }
  in_place = parts.sum(it => min(i128(it.uses) * words, i128(it.words) * uses))
  share_of(in_place, i128(uses) * words)
}

// Evenness is high if one source has nearly all of the text and all of the uses. This shows that.
fn top_source_share(parts: [Part]) -> Share? {
  most = try parts.map(it => it.uses).max()
  if most == 0 { none } else { share_of(most, parts.sum(it => it.uses)) }
}

// Halves round up.
pub fn share_of(some_of: i128, whole: i128) -> Share {
  require 0 <= some_of <= whole and whole > 0

  Share.units(Int((some_of * 20_000 + whole) / (2 * whole)))
}
