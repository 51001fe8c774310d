// The routes for researchers' reports.
import format { Flat }
import json { Json }
import time { Date }
import server/http { Request }
import server/verbs { Verbs }
import ./access { Researcher }
import ./neighbors { Neighbor }
import ./periods { Period, Unit, max_periods }
import ./questions { Extent, ListSize, Only, Question, bad_field }
import ./regions { Adoption }
import ./spread { Spread }
import ./state { database }
import ./terms { Spelling }
import ./timeline { Point }
import ./trending { Criteria, Trending }
import ./usage { Observation, Usage }

pub fn add_routes(edit router: http.Router<Text>) {
  router.with(questions.limits, group => {
    group.read("GET /timeline", show_timeline)
    group.read("GET /spread", show_spread)
    group.read("GET /regions", show_regions)
    group.read("GET /neighbors", show_neighbors)
  })

  // The list walks every stored count, which can take longer than a request's usual 30 s.
  list_limits = http.Options { time_limit: 10m, memory: 1 << 30 }
  router.with(list_limits, group => group.read("GET /trending", show_trending))
}

data Steps is http.Query { by: Unit = :month }
data Timeline is Json { term: Flat<Spelling>, total: Usage, periods: List<Point> }

fn show_timeline(
  _: Researcher,
  request: Request,
  _: Only<Question, Steps>,
  question: Question,
  steps: Steps,
) -> Timeline {
  (term, slice) = question.read()
  database.read(request, state => {
    observations = state.corpus.observe(term, slice)
    Timeline {
      term: Flat(term.spelling()),
      total: usage.measure(observations),
      periods: timeline.points(observations, periods_for(question, steps.by, observations)),
    }
  })
}

// An end that the question leaves open is put at the slice's first or last passage.
fn periods_for(question: Question, unit: Unit, observations: [Observation]) -> List<Period> {
  from = question.from else observations.first()?.date else return []
  to = question.to else observations.last()?.date else return []
  Period { from, to }.divide(unit)
    else fail bad_field("by", "would make more than {max_periods} periods")
}

// For a report that compares two periods. `split` is the first day of the second.
data Comparison is http.Query { split: Date }

fn Comparison.check_within(self, period: Period) {
  if not (period.from < @split <= period.to) {
    fail bad_field("split", "must be after from, and not after to")
  }
}

fn show_spread(
  _: Researcher,
  request: Request,
  _: Only<Question, Comparison>,
  question: Question,
  comparison: Comparison,
) -> Spread {
  (term, slice) = question.read()
  comparison.check_within(slice.period)
  database.read(
    request,
    state => spread.of(term, state.corpus.observe(term, slice), comparison.split),
  )
}

fn show_trending(
  researcher: Researcher,
  request: Request,
  _: Only<Extent, Comparison, Criteria>,
  extent: Extent,
  comparison: Comparison,
  criteria: Criteria,
) -> Trending {
  slice = extent.read()
  comparison.check_within(slice.period)
  trending.in_turn(() => {
    // All of it is one read, so that it's of the corpus at one moment.
    database.read(request, state => {
      trending.list(researcher, state.corpus, slice, comparison.split, criteria)
    })
  })
}

type SourceCount = Int where it >= 1

// By default, one source can't take up a term for its whole region.
data MinSources is http.Query { min_sources: SourceCount = 2 }
data Regions is Json { term: Flat<Spelling>, regions: List<Adoption> }

fn show_regions(
  _: Researcher,
  request: Request,
  _: Only<Question, MinSources>,
  question: Question,
  needed: MinSources,
) -> Regions {
  (term, slice) = question.read()
  database.read(request, state => {
    observations = state.corpus.observe(term, slice)
    Regions {
      term: Flat(term.spelling()),
      regions: regions.in_order(observations, needed.min_sources),
    }
  })
}

data Top is http.Query { limit: ListSize = 50 }
data Neighbors is Json { term: Flat<Spelling>, neighbors: List<Neighbor> }

fn show_neighbors(
  researcher: Researcher,
  request: Request,
  _: Only<Question, Comparison, Top>,
  question: Question,
  comparison: Comparison,
  top: Top,
) -> Neighbors {
  (term, slice) = question.read()
  comparison.check_within(slice.period)
  database.read(request, state => {
    found = neighbors.list(researcher, state.corpus, term, slice, comparison.split)
    Neighbors { term: Flat(term.spelling()), neighbors: found.first_items(top.limit) }
  })
}
