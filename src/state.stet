// The stored data, and the rules that every change to it has to follow.
import server/saved_state { Tx }
import server/store
import ./corpus { Corpus, Sample }
import ./roles

pub type State { pub corpus: Corpus = Corpus() }
pub State is store.Tables

pub const database = saved_state.Database<State>.new()

pub State is saved_state.Stored {
  keeps_members = true

  fn rules(before: State, after: State, edit tx: Tx) {
    State { corpus: Corpus { passages, samples, .. } } = after

    is_only_appended = passages.all_old_rows(before.corpus.passages, _ => false)
    kept_is_only_appended = tx.keeps_rule("a passage is never changed or removed", is_only_appended)
    proved require kept_is_only_appended

    keeps_samples = samples.all_changes(before.corpus.samples, (_, was, now) => {
      was is none or (was is some(a) and now is some(b) and only_overlap_grew(a, b))
    })

    tx.guard_rule("a sample keeps its tags and size, and a copy stays a copy", keeps_samples)

    is_by_collector = passages.all_changes(before.corpus.passages, (_, _, passage) => {
      roles.may_collect(tx.role) and passage?.owner == tx.user_id
    })

    tx.guard_rule("only a collector adds a passage, and in their own name", is_by_collector)
  }
}

fn only_overlap_grew(was: Sample, now: Sample) -> Bool {
  Sample { ..was, overlap: now.overlap } == now
    and now.overlap.runs == was.overlap.runs
    and now.overlap.copied >= was.overlap.copied
}
