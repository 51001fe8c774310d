// These tests break each rule in `State.rules` on purpose. The routes never do, so nothing else
// would notice if a rule were weakened or removed.
import time { Date }
import ./copies { Overlap }
import ./corpus { Counted, Passage }
import ./roles { Role }

fn append(edit state: State, collector_id: Str) {
  date = Date { year: 2024, month: 1, day: 5 }
  passage = Passage { date, source: "blog", region: "north", genre: "chat", text: "Such rizz." }
  _ = state.corpus.append(collector_id, Counted(passage))
}

// Returns whether the rules let Ann make this edit to a State that has one passage.
fn is_allowed(role: Role, make_edit: fn(edit State)) -> Bool {
  var before = State {}
  append(edit before, "ann")
  var after = copy before, tx = saved_state.fake_tx("ann", Moment.epoch(), role.level)
  make_edit(edit after)
  saved_state.run_rules(before, after, edit tx)
  tx.broken_rule is none
}

test "only a collector adds a passage, and in their own name" {
  role = each(Role.all)
  expect is_allowed(role, state => append(edit state, "ann")) == (role is :collector | :admin)
  expect not is_allowed(role, state => append(edit state, "bo"))
}

test "a passage is never removed" {
  expect not is_allowed(:admin, state => { state.corpus = Corpus() })
}

test "a sample keeps its tags and size, and a copy stays a copy" {
  overlap = Overlap { runs: 4, copied: 3 }
  was = Sample { source: "blog", region: "north", genre: "chat", words: 8, overlap }
  expect only_overlap_grew(was, Sample { ..was, overlap: Overlap { runs: 4, copied: 4 } })
  expect not only_overlap_grew(was, Sample { ..was, overlap: Overlap { runs: 4, copied: 2 } })
  expect not only_overlap_grew(was, Sample { ..was, overlap: Overlap { runs: 6, copied: 3 } })
  expect not only_overlap_grew(was, Sample { ..was, source: "paper" })
}
