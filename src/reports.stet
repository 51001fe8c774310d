// The routes for researchers' reports.
import error
import format { Flat }
import json { Json }
import semaphore { Semaphore }
import tasks
import time { Date }
import server/http { Request }
import server/verbs { Verbs }
import ./access { Researcher }
import ./corpus { Corpus, Slice }
import ./neighbors { Neighbor, Tally }
import ./periods { Period, Unit, max_periods }
import ./questions { Extent, ListSize, Only, Question, bad_field }
import ./regions { Adoption }
import ./spread { Spread }
import ./state { database }
import ./terms { Spelling, Term }
import ./timeline { Point }
import ./trending { Criteria, Trending }
import ./usage { Observation, Usage }
import ./words

pub fn add_routes(edit router: http.Router<Text>) {
  router.with(questions.limits, group => {
    group.read("GET /timeline", show_timeline)
    group.read("GET /spread", show_spread)
    group.read("GET /regions", show_regions)
    group.read("GET /neighbors", show_neighbors)
  })

  // The list walks every stored count, which can take longer than a request's usual 30 s.
  list_limits = http.Options { time_limit: 10m, memory: 1 << 30 }
  router.with(list_limits, group => group.read("GET /trending", show_trending))
}

data Steps is http.Query { by: Unit = :month }
data Timeline is Json { term: Flat<Spelling>, total: Usage, periods: List<Point> }

fn show_timeline(
  _: Researcher,
  request: Request,
  _: Only<Question, Steps>,
  question: Question,
  steps: Steps,
) -> Timeline {
  (term, slice) = question.read()
  database.read(request, state => {
    observations = state.corpus.observe(term, slice)
    Timeline {
      term: Flat(term.spelling()),
      total: usage.measure(observations),
      periods: timeline.points(observations, periods_for(question, steps.by, observations)),
    }
  })
}

// An end that the question leaves open is put at the slice's first or last passage.
fn periods_for(question: Question, unit: Unit, observations: [Observation]) -> List<Period> {
  from = question.from else observations.first()?.date else return []
  to = question.to else observations.last()?.date else return []
  Period { from, to }.divide(unit)
    else fail bad_field("by", "would make more than {max_periods} periods")
}

// For a report that compares two periods. `split` is the first day of the second.
data Comparison is http.Query { split: Date }

fn Comparison.check_within(self, period: Period) {
  if not (period.from < @split <= period.to) {
    fail bad_field("split", "must be after from, and not after to")
  }
}

fn show_spread(
  _: Researcher,
  request: Request,
  _: Only<Question, Comparison>,
  question: Question,
  comparison: Comparison,
) -> Spread {
  (term, slice) = question.read()
  comparison.check_within(slice.period)
  database.read(
    request,
    state => spread.of(term, state.corpus.observe(term, slice), comparison.split),
  )
}

// A list takes a core and much memory for seconds, so many at once would starve appends and counts.
pub locked port ListTurns = Semaphore
pub const lists_at_once = 2

fn show_trending(
  researcher: Researcher,
  request: Request,
  _: Only<Extent, Comparison, Criteria>,
  extent: Extent,
  comparison: Comparison,
  criteria: Criteria,
) -> Trending {
  slice = extent.read()
  comparison.check_within(slice.period)
  eve = comparison.split.plus_days(-1) else panic("the split is after another day")
  earlier = Slice { ..slice, period: Period { from: slice.period.from, to: eve } }
  later = Slice { ..slice, period: Period { from: comparison.split, to: slice.period.to } }

  semaphore.with_permit(ListTurns, () => {
    // All of it is one read, so that it's of the corpus at one moment.
    database.read(
      request,
      state => trending.list(researcher, state.corpus, earlier, later, criteria),
    )
  }) catch tasks.CancelReason(_) {
    fail error.unavailable(code: "busy")
  }
}

type SourceCount = Int where it >= 1

// By default, one source can't take up a term for its whole region.
data Threshold is http.Query { min_sources: SourceCount = 2 }
data Regions is Json { term: Flat<Spelling>, regions: List<Adoption> }

fn show_regions(
  _: Researcher,
  request: Request,
  _: Only<Question, Threshold>,
  question: Question,
  threshold: Threshold,
) -> Regions {
  (term, slice) = question.read()
  database.read(request, state => {
    observations = state.corpus.observe(term, slice)
    Regions {
      term: Flat(term.spelling()),
      regions: regions.in_order(observations, threshold.min_sources),
    }
  })
}

data Top is http.Query { limit: ListSize = 50 }
data Neighbors is Json { term: Flat<Spelling>, neighbors: List<Neighbor> }

fn show_neighbors(
  researcher: Researcher,
  request: Request,
  _: Only<Question, Comparison, Top>,
  question: Question,
  comparison: Comparison,
  top: Top,
) -> Neighbors {
  (term, slice) = question.read()
  comparison.check_within(slice.period)
  database.read(request, state => {
    observations = state.corpus.observe(term, slice)
    middle = usage.count_before(observations, comparison.split)
    before = tally_neighbors(researcher, state.corpus, term, observations[..middle])
    after = tally_neighbors(researcher, state.corpus, term, observations[middle..])
    Neighbors {
      term: Flat(term.spelling()),
      neighbors: neighbors.compare(before, after).first_items(top.limit),
    }
  })
}

// Neighbors would give the text away, so they aren't in the tables that guests' counts come from.
fn tally_neighbors(
  researcher: Researcher,
  corpus: Corpus,
  term: Term,
  observations: [Observation],
) -> Tally {
  // Reading the text again finds just the uses and words that the stored counts have.
  // `observations_match_the_text` proves the condition.
  claim result.words == usage.original_words(observations)
  claim if every it in observations { corpus.has_uses_in_text(it, term) } {
    result.uses == usage.original_uses(observations)
  }

  var tally = Tally(usage.measure(observations).words)
  spec counts_are_right = every it in observations { corpus.has_uses_in_text(it, term) }
  for done, observation in observations {
    invariant if counts_are_right { tally.uses == usage.original_uses(observations[..done]) }

    if not observation.is_original_use() { continue }
    passage = researcher.read(corpus, observation.id) else panic("every sample has a passage")
    tally.add_all(term, words.split(passage.text))
  }

  tally
}
