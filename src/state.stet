// The stored data, and the rules that every change to it has to follow.
import server/saved_state { Tx }
import server/store
import ./corpus { Corpus }
import ./roles

pub type State { pub corpus: Corpus = Corpus() }
pub State is store.Tables

pub const database = saved_state.Database<State>.new()

pub State is saved_state.Stored {
  keeps_members = true

  fn rules(before: State, after: State, edit tx: Tx) {
    // A new table won't compile until it's listed here.
    State { corpus: Corpus { passages, samples, uses: _ } } = after

    is_only_appended = passages.all_old_rows(before.corpus.passages, _ => false)
      and samples.all_old_rows(before.corpus.samples, _ => false)
    tx.guard_rule("a passage is never changed or removed", is_only_appended)

    is_by_collector = passages.all_changes(before.corpus.passages, (_, _, passage) => {
      roles.may_collect(tx.role) and passage?.owner == tx.user_id
    })

    tx.guard_rule("only a collector adds a passage, and in their own name", is_by_collector)
  }
}
