// The route that guests can use. It only counts a term that the caller names, and never lists
// words, passages or sources.
import json { Json }
import server/http { Anyone, Request }
import server/rate
import server/verbs { Verbs }
import ./corpus { Corpus, Slice }
import ./phrases { Term }
import ./questions { Question }
import ./state { database }
import ./usage { Usage }

pub fn add_routes(edit router: http.Router<Text>) {
  router.with(questions.limits, group => group.read("GET /counts", count))
}

// A count confirms a guess at a phrase, so someone who tried every word after a known pair could
// piece a sentence together. This is plenty for people, and makes that slow.
type Lookups {}

Lookups is http.Limit {
  rate = rate.Rate { name: "counts", n: 3600, per: 1h, burst: 600 }
}

data Counts is Json { term: Text, usage: Usage }

fn count(_: Anyone<Lookups>, request: Request, question: Question) -> Counts {
  (term, slice) = question.read()
  database.read(request, state => counts_in(state.corpus, term, slice))
}

// The proof below covers this function, so all of the reply belongs here.
fn counts_in(corpus: Corpus, term: Term, slice: Slice) -> Counts {
  Counts { term: term.spelling(), usage: usage.measure(corpus.observe(term, slice)) }
}

// A guest learns nothing of the text but the count of the term that they name. Two corpora may
// differ in their text and in every other phrase's counts, and the reply is the same. With
// `fails nothing`, there's no refusal to tell them apart by.
pub fn tells_only_counts(a: Corpus, b: Corpus, term: Term, slice: Slice) -> Bool fails nothing {
  proved require corpus.are_alike_for(a, b, phrases.fingerprint(term.words))
  claim result

  proof corpus.alike_are_observed_alike(a, b, phrases.fingerprint(term.words), slice)
  counts_in(a, term, slice) == counts_in(b, term, slice)
}
