// Tries a change against `State.rules`, with no server.
import time { Date }
import server/saved_state
import ./corpus { Counted, Passage }
import ./roles { Role }
import ./state { State }

pub const stored_on = Date { year: 2024, month: 1, day: 5 }
pub const stored_text = "The mayor has real rizz."

pub fn append(edit state: State, collector_id: Str, date: Date = stored_on) {
  passage = Passage { date, source: "blog", region: "north", genre: "chat", text: stored_text }
  _ = state.corpus.append(collector_id, Counted(passage))
}

// Returns the rule that Ann would break by making this edit to a State that has one passage.
pub fn broken_rule(role: Role, make_edit: fn(edit State)) -> Text? {
  var before = State {}
  append(edit before, "ann")
  var after = copy before, tx = saved_state.fake_tx("ann", Moment.epoch(), role.level)
  make_edit(edit after)
  saved_state.run_rules(before, after, edit tx)
  tx.broken_rule.map(broken => "{broken.text()}")
}
