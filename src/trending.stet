// The list of the terms that really moved between two periods.
import error
import json { Json }
import semaphore { Semaphore }
import tasks
import time { Date }
import server/http
import ./access { Researcher }
import ./corpus { Corpus, Slice }
import ./periods { Period }
import ./phrases { Fingerprint, Form }
import ./questions { ListSize }
import ./ranking { Qualified }
import ./strength { Strength }
import ./survey { Rise, Survey }
import ./usage { Usage }
import ./words

pub type Direction = spreading | receding

// Below 2, a rise needn't be a trend. See `strength.strong_rise_is_a_trend`.
pub type MinStrength = Strength where it >= 2.0, "must be at least 2"

pub data Criteria {
  trend: Direction = :spreading,
  min_strength: MinStrength = 3.5,
  limit: ListSize = 50,
}

pub Criteria is http.Query

pub data Entry {
  term: Text,
  trend: Direction,
  strength: Strength,
  before: Usage,
  after: Usage,
  related: List<Text>,
}

pub data Trending { total: Int, terms: List<Entry> }
pub Trending is Json

// A list takes a core and much memory for seconds, so many at once would starve appends and counts.
pub locked port ListTurns = Semaphore
pub const lists_at_once = 2

// Waits for a turn to make a list.
pub fn in_turn<E>(make_list: fn() -> Trending fails E) -> Trending {
  semaphore.with_permit(ListTurns, make_list) catch tasks.CancelReason(_) {
    fail error.unavailable(code: "busy")
  }
}

// Compares the slice's passages before `split` with those from it on. The slice has to have a day
// on each side.
pub fn list(
  researcher: Researcher,
  corpus: Corpus,
  slice: Slice,
  split: Date,
  criteria: Criteria,
) -> Trending {
  eve = split.plus_days(-1) else panic("the split is after another day")
  earlier = Slice { ..slice, period: Period { from: slice.period.from, to: eve } }
  later = Slice { ..slice, period: Period { from: split, to: slice.period.to } }
  (before, after) = (Survey(corpus, earlier), Survey(corpus, later))
  rises = match criteria.trend {
    :spreading => survey.rises(corpus, before, after, criteria.min_strength)
    :receding => survey.rises(corpus, after, before, criteria.min_strength)
  }

  groups = ranking.groups(find_forms(researcher, corpus, rises))
  Trending {
    total: groups.size,
    terms: groups.first_items(criteria.limit).map(group => Entry {
      term: group.leader.spelling,
      trend: criteria.trend,
      strength: group.leader.strength,
      before: before.measure(corpus, group.leader.form),
      after: after.measure(corpus, group.leader.form),
      related: group.related,
    }),
  }
}

// The counts only have a phrase's fingerprint, so its words come from a passage that uses it. One
// that only older rules found there isn't in the text by today's, and is left out.
fn find_forms(
  researcher: Researcher,
  corpus: Corpus,
  take rises: Map<Fingerprint, Rise>,
) -> List<Qualified> {
  var found = List<Qualified>()
  for id in Set.of(rises.map((_, rise) => rise.example)) {
    passage = researcher.read(corpus, id) else panic("every use has a passage")
    sentences = words.split(passage.text)
    for phrase in phrases.phrases_in(sentences) {
      rise = rises.swap_remove(phrases.fingerprint(phrase)) else continue
      spelling = words.join_exactly(phrase) else continue  // No question could name it.
      found.push(Qualified { form: Form { words: phrase }, spelling, strength: rise.strength })
    }
  }

  found
}
