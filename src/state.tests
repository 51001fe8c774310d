// These tests break each rule in `State.rules` on purpose. The routes never do, so nothing else
// would notice if a rule were weakened or removed. Only corpus.stet can edit single rows, so the
// tests that do are in corpus.tests.
import server/members
import ./copies { Overlap }
import ./roles { Role }
import ./rule_trials { append, broken_rule }

fn is_allowed(role: Role, make_edit: fn(edit State)) -> Bool {
  broken_rule(role, make_edit) is none
}

test "only a collector adds a passage, and in their own name" {
  role = each(Role.all)
  expect is_allowed(role, state => append(edit state, "ann")) == (role is :collector | :admin)
  expect not is_allowed(role, state => append(edit state, "bo"))
}

test "a passage is never removed" {
  expect not is_allowed(:admin, state => { state.corpus = Corpus() })
}

test "a sample keeps its tags and size, and a copy stays a copy" {
  overlap = Overlap { runs: 4, copied: 3 }
  was = Sample { source: "blog", region: "north", genre: "chat", words: 8, overlap }
  expect only_overlap_grew(was, Sample { ..was, overlap: Overlap { runs: 4, copied: 4 } })
  expect not only_overlap_grew(was, Sample { ..was, overlap: Overlap { runs: 4, copied: 2 } })
  expect not only_overlap_grew(was, Sample { ..was, overlap: Overlap { runs: 6, copied: 3 } })
  expect not only_overlap_grew(was, Sample { ..was, source: "paper" })
}

test "a change that gives a lesser role needs a maker who is still an admin" {
  var tx = saved_state.fake_tx("ann", Moment.epoch(), Role.admin.level)
  head = members.add_account(edit tx, "head", members.no_password(), database)
  role = each(Role.all)
  members.set_role(edit tx, head.id, role.level, members.allowed_by_app(), database)
  saved_state.run_rules(State {}, State {}, edit tx)
  expect (tx.broken_rule is none) == (role is :admin)
}
