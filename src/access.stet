// The callers that routes can ask for, and the only way to a passage's text.

import error
import server/http { SignedIn }
import server/private_rows
import server/verbs { NoDatabase }
import ./corpus { Corpus, Passage, PassageId }
import ./roles { Role }

pub check Collector { pub readonly caller: SignedIn<Text> }

pub Collector is verbs.Caller<Text> {
  checks = ["collector or admin"]
  fn admit(take by: SignedIn<Text>, _given: (), edit _tx: NoDatabase) -> Collector {
    check_may_collect(by.role)
    Collector { caller: by }
  }
}

pub fn check_may_collect(level: Int) {
  if not roles.may_collect(level) { fail error.forbidden(code: "collectors_only") }
}

pub check Researcher {}

pub Researcher is verbs.Caller<Text> {
  checks = ["researcher or admin"]
  fn admit(take by: SignedIn<Text>, _given: (), edit _tx: NoDatabase) -> Researcher {
    claim succeeds == (by.role == Role.researcher.level or by.role == Role.admin.level)

    if not roles.may_research(by.role) { fail error.forbidden(code: "researchers_only") }
    Researcher {}
  }
}

// A researcher may read every collector's passages. Returns none if there's no such passage.
pub fn Researcher.read(self, corpus: Corpus, id: PassageId) -> Passage? {
  claim result == corpus.passage_at(id)

  stored = try corpus.passages.get(id)
  stored.read(private_rows.read_as(stored.owner)) else panic("a row's owner can read it")
}
