// The routes for researchers' reports.
import json { Json }
import server/http { Request }
import server/verbs { Verbs }
import ./access { Researcher }
import ./periods { Period, Unit, max_periods }
import ./questions { Question, bad_field }
import ./state { database }
import ./timeline { Point }
import ./usage { Observation, Usage }

pub fn add_routes(edit router: http.Router<Text>) { router.read("GET /timeline", show_timeline) }

data Steps is http.Query { by: Unit = :month }
data Timeline is Json { term: Text, total: Usage, periods: List<Point> }

fn show_timeline(_: Researcher, request: Request, question: Question, steps: Steps) -> Timeline {
  (term, slice) = question.read()
  database.read(request, state => {
    observations = state.corpus.observe(term, slice)
    Timeline {
      term: term.spelling(),
      total: usage.measure(observations),
      periods: timeline.points(observations, periods_for(question, steps.by, observations)),
    }
  })
}

// An end that the question leaves open is put at the slice's first or last passage.
fn periods_for(question: Question, unit: Unit, observations: [Observation]) -> List<Period> {
  from = question.from else observations.first()?.date else return []
  to = question.to else observations.last()?.date else return []
  Period { from, to }.divide(unit)
    else fail bad_field("by", "would make more than {max_periods} periods")
}
