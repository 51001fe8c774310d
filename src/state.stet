// The stored data, and the rules that every change to it has to follow.
import server/saved_state { Tx }
import server/store
import ./corpus { Corpus, Position, Sample }
import ./roles { Role }

pub type State { pub corpus: Corpus = Corpus() }
pub State is store.Tables

pub const database = saved_state.Database<State>.new()

pub State is saved_state.Stored {
  keeps_members = true

  fn rules(before: State, after: State, edit tx: Tx) {
    State { corpus: Corpus { passages, samples, uses, origins } } = after

    is_only_appended = passages.all_old_rows(before.corpus.passages, _ => false)
    kept_is_only_appended = tx.keeps_rule("a passage is never changed or removed", is_only_appended)
    proved require kept_is_only_appended

    keeps_samples = samples.all_changes(before.corpus.samples, (_, was, now) => {
      was is none or (was is some(a) and now is some(b) and only_overlap_grew(a, b))
    })

    kept_samples =
      tx.keeps_rule("a sample keeps its tags and size, and a copy stays a copy", keeps_samples)
    proved require kept_samples

    comes_with_passage = samples.all_changes(before.corpus.samples, (at, was, _) => {
      if was is none {
        passages.has(at.1) and not before.corpus.passages.has(at.1)
      } else {
        passages.size() > before.corpus.passages.size()
      }
    })

    kept_comes_with_passage =
      tx.keeps_rule("only a new passage adds a sample, or makes one a copy", comes_with_passage)
    proved require kept_comes_with_passage

    keeps_uses =
      uses.all_changes(before.corpus.uses, (key, _, _) => is_new(before, after, (key.1, key.2)))
    kept_uses = tx.keeps_rule("a stored passage's counts never change", keeps_uses)
    proved require kept_uses

    keeps_origins = origins.all_changes(before.corpus.origins, (_, was, now) => {
      now is some(at) and is_new(before, after, at) and at <= (was else at)
    })

    kept_origins =
      tx.keeps_rule("a run's origin only moves to a new passage that's earlier", keeps_origins)
    proved require kept_origins

    is_by_collector = passages.all_changes(before.corpus.passages, (_, _, passage) => {
      roles.may_collect(tx.role) and passage?.owner == tx.user_id
    })

    kept_is_by_collector =
      tx.keeps_rule("only a collector adds a passage, and in their own name", is_by_collector)
    proved require kept_is_by_collector

    // This one is only checked, since a proof can't see into the library's members.
    leaves_an_admin = tx.members.new_roles().all(it => it.role == Role.admin.level)
      or roles.is_admin(tx.members, tx.user_id)
    tx.guard_rule("whoever gives a lesser role is an admin afterward", leaves_an_admin)
  }
}

fn is_new(before: State, after: State, at: Position) -> Bool {
  after.corpus.samples.has(at) and not before.corpus.samples.has(at)
}

fn only_overlap_grew(was: Sample, now: Sample) -> Bool {
  Sample { ..was, overlap: now.overlap } == now
    and now.overlap.runs == was.overlap.runs
    and now.overlap.copied >= was.overlap.copied
}
