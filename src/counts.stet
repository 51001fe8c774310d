// The route that guests can use. It only counts a term that the caller names, and never lists
// words, passages or sources.
import json { Json }
import server/http { Anyone, Request }
import server/verbs { Verbs }
import ./questions { Question }
import ./state { database }
import ./usage { Usage }

pub fn add_routes(edit router: http.Router<Text>) { router.read("GET /counts", count) }

data Counts is Json { term: Text, usage: Usage }

fn count(_: Anyone, request: Request, question: Question) -> Counts {
  (term, slice) = question.read()
  database.read(request, state => {
    Counts { term: term.spelling(), usage: usage.measure(state.corpus.observe(term, slice)) }
  })
}
