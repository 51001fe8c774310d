// Which terms a guest may count. A count confirms a guess at a phrase, so with rare ones a guest
// could piece a passage together. A single word is never withheld, however rare it is.
import error
import ./corpus { Corpus }
import ./phrases
import ./roles { Role }
import ./terms { Term }

// This doesn't depend on the slice, so a guest who gets one period's count gets them all. One rare
// form is enough, or the total, less the other forms' counts, would be its own.
pub spec fn is_withheld(level: Int, corpus: Corpus, term: Term) -> Bool {
  level != Role.researcher.level and level != Role.admin.level and any form in term.forms {
    form.words.size > 1 and corpus.is_rare_by_definition(phrases.fingerprint(form.words))
  }
}

pub fn may_count(level: Int, corpus: Corpus, term: Term) -> Bool {
  claim result == not is_withheld(level, corpus, term)

  if roles.may_research(level) { return true }
  for form in term.forms {
    if form.words.size > 1 and corpus.is_rare(form) { return false }
  }

  true
}

// The most phrases that `may_count` looks up for this term.
pub fn most_checks(term: Term) -> Int { term.forms.count(form => form.words.size > 1) }

// It's the same whichever form is rare, and whether or not anyone used it.
pub fn refusal() -> error.Error {
  error.forbidden(
    "a guest can count a phrase only if at least 3 sources use it outside copies",
    code: "rare_phrase",
  )
}
