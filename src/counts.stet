// The route that guests can use. It only counts a term that the caller names, and never lists
// words, passages or sources.
part counts_claims

import format { Flat }
import json { Json }
import server/http { IfSignedIn, Request }
import server/rate
import server/verbs { Verbs }
import ./corpus { Corpus, Slice }
import ./hold
import ./phrases { Form }
import ./questions { Only, Question }
import ./rare_phrases
import ./roles { Role }
import ./state { database }
import ./terms { Spelling, Term }
import ./usage { Usage }

pub fn add_routes(edit router: http.Router<Text>) {
  router.with(questions.limits, group => group.read("GET /counts", count))
}

// Single words' counts still show a guest which words a slice has. This is plenty for people, and
// makes trying a whole dictionary slow.
type Lookups {}

Lookups is http.Limit {
  rate = rate.Rate { name: "counts", n: 3600, per: 1h, burst: 600 }
}

data Counts is Json { term: Flat<Spelling>, usage: Usage }

fn count(
  visitor: IfSignedIn<Text, Lookups>,
  request: Request,
  _: Only<Question>,
  question: Question,
) -> Counts {
  (term, slice) = question.read()
  level = visitor.caller?.role else Role.guest.level
  refusal_time = hold.refusal_time(
    phrases: rare_phrases.most_checks(term),
    passages: database.state().corpus.samples.size(),
  )

  is_allowed = hold.passes_or_waits(refusal_time, () => {
    database.read(request, state => rare_phrases.may_count(level, state.corpus, term))
  })

  if not is_allowed { fail rare_phrases.refusal() }

  // This checks again, since a passage may have become a copy meanwhile.
  database.read(request, state => counts_for(level, state.corpus, term, slice))
    else fail rare_phrases.refusal()
}

// Returns none if the caller may not count the term. The proofs cover this function, so all of the
// reply belongs here.
fn counts_for(level: Int, corpus: Corpus, term: Term, slice: Slice) -> Counts? {
  claim (result is none) == rare_phrases.is_withheld(level, corpus, term)

  if not rare_phrases.may_count(level, corpus, term) { return none }
  Counts { term: Flat(term.spelling()), usage: usage.measure(corpus.observe(term, slice)) }
}
