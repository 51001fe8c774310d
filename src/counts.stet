// The route that guests can use. It only counts a term that the caller names, and never lists
// words, passages or sources.
import json { Json }
import server/http { Anyone, Request }
import server/rate
import server/verbs { Verbs }
import ./questions { Question }
import ./state { database }
import ./usage { Usage }

pub fn add_routes(edit router: http.Router<Text>) {
  router.with(questions.limits, group => group.read("GET /counts", count))
}

// A count confirms a guess at a phrase, so someone who tried every word after a known pair could
// piece a sentence together. This is plenty for people, and makes that slow.
type Lookups {}

Lookups is http.Limit {
  rate = rate.Rate { name: "counts", n: 3600, per: 1h, burst: 600 }
}

data Counts is Json { term: Text, usage: Usage }

fn count(_: Anyone<Lookups>, request: Request, question: Question) -> Counts {
  (term, slice) = question.read()
  database.read(request, state => {
    Counts { term: term.spelling(), usage: usage.measure(state.corpus.observe(term, slice)) }
  })
}
