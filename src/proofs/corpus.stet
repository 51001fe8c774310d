// Lemmas for the claims in corpus.stet.
part of corpus

// A walk's bounds are the first parts of a key. These tell the prover how those compare with dates.
spec fn compares_by_date(bound: store.Prefix<Position>, date: Date) -> Bool {
  every key: Position {
    bound.follows(key) == (key.0 < date) and bound.covers(key) == (key.0 == date)
  }
}

proof fn sample_keys_go_by_date(date: Date) { claim compares_by_date(date, date) }

spec fn compares_by_phrase(
  bound: store.Prefix<(Fingerprint, Date, PassageId)>,
  phrase: Fingerprint,
  date: Date,
) -> Bool {
  every key: (Fingerprint, Date, PassageId) {
    bound.follows(key) == (key.0 < phrase or (key.0 == phrase and key.1 < date))
      and bound.covers(key) == (key.0 == phrase and key.1 == date)
  }
}

proof fn use_keys_go_by_date(phrase: Fingerprint, date: Date) {
  claim compares_by_phrase((phrase, date), phrase, date)
}

proof fn slices_join(
  corpus: Corpus,
  forms: [Fingerprint],
  first: Slice,
  second: Slice,
  both: Slice,
  earlier: [Observation],
  later: [Observation],
  whole: [Observation],
) {
  require corpus.is_observed_as(earlier, forms, first)
  require corpus.is_observed_as(later, forms, second)
  require corpus.is_observed_as(whole, forms, both)
  require first.period.to < second.period.from
  require every at: Position {
    corpus.is_in(both, at) == (corpus.is_in(first, at) or corpus.is_in(second, at))
  }

  claim whole == earlier + later

  // Both sides have the same passages, and both are oldest first.
  prove every it in whole { earlier.has(it) or later.has(it) }
  prove every it in earlier { whole.has(it) }  // The prover finds these two, but they're half of
  prove every it in later { whole.has(it) }    // the reason.

  same_members_sorted(whole, earlier + later, (a, b) => (a.date, a.id) < (b.date, b.id))
}

proof fn form_adds_its_own(
  corpus: Corpus,
  slice: Slice,
  forms: [Fingerprint],
  together: [Observation],
  done: Int,
  alone: [Observation],
) {
  require 0 <= done < forms.size
  require corpus.is_observed_as(together, forms, slice)
  require corpus.is_observed_as(alone, [forms[done]], slice)
  claim corpus.original_uses_of(forms[..done + 1], together)
    == corpus.original_uses_of(forms[..done], together) + usage.original_uses(alone)

  // Both lists have the same passages, in the same order.
  spec at_together = together.map(it => (it.date, it.id))
  spec at_alone = alone.map(it => (it.date, it.id))
  same_members_sorted(at_together, at_alone, (x, y) => x < y)
  prove every i in 0..alone.size {
    together[i].is_copy == alone[i].is_copy
      and corpus.uses_at(forms[..done + 1], (together[i].date, together[i].id))
        == corpus.uses_at(forms[..done], (together[i].date, together[i].id)) + alone[i].uses
  }
}

// `after` is `before` with a new passage, whose runs `trace_runs` has gone through.
spec fn is_added(before: Corpus, after: Corpus, new: Position, runs: Set<Fingerprint>) -> Bool {
  before.samples.row(new) is none
    and before.runs_at(new) is none
    and after.runs_at(new) is some(stored)
    and identical(stored, runs)
    and after.samples.row(new) is some(sample)
    and sample.overlap.runs == runs.size
    and sample.overlap.copied == runs.keys().count(run => before.has_before(run, new))
    and every run: Fingerprint {
      after.origins.row(run)
        == if runs.has(run) and not before.has_before(run, new) {
          some(new)
        } else {
          before.origins.row(run)
        }
    }
    and every at: Position {
      if at != new {
        identical(after.runs_at(at), before.runs_at(at))
          and only_overlap_grew(before.samples.row(at), after.samples.row(at))
          and after.copied_at(at)
            == before.copied_at(at)
              + runs.keys().count(run => before.origins.row(run) == at and new <= at)
      }
    }
}

proof fn stays_traced(before: Corpus, after: Corpus, new: Position, runs: Set<Fingerprint>) {
  require before.is_traced() and is_added(before, after, new, runs)
  claim after.is_traced()

  prove every at: Position { after.has_right_overlap(at) } by {
    overlap_stays_right(before, after, new, runs, at)
  }
}

proof fn overlap_stays_right(
  before: Corpus,
  after: Corpus,
  new: Position,
  runs: Set<Fingerprint>,
  at: Position,
) {
  require before.is_traced() and is_added(before, after, new, runs)
  claim after.has_right_overlap(at)

  prove before.has_right_overlap(at)

  if at == new {
    prove every run in runs.keys() { after.has_before(run, at) == before.has_before(run, at) }
  } else if before.runs_at(at) is some(own) {
    count_in_both(runs, own, run => runs.has(run) and before.origins.row(run) == at and new <= at)
    prove every run in own.keys() { before.has_run(at, run) }
    count_apart(
      own.keys(),
      run => after.has_before(run, at),
      run => before.has_before(run, at),
      run => runs.has(run) and before.origins.row(run) == at and new <= at,
    )
    prove runs.keys().count(run => before.origins.row(run) == at and new <= at)
      == runs.keys().count(run => runs.has(run) and before.origins.row(run) == at and new <= at)
  }
}

proof fn count_apart(
  runs: [Fingerprint],
  either: fn(Fingerprint) -> Bool,
  f: fn(Fingerprint) -> Bool,
  g: fn(Fingerprint) -> Bool,
) {
  require every run in runs {
    either(run) == (f(run) or g(run)) and not (f(run) and g(run))
  }

  claim runs.count(either) == runs.count(f) + runs.count(g)
}

proof fn count_in_both(a: Set<Fingerprint>, b: Set<Fingerprint>, f: fn(Fingerprint) -> Bool) {
  require every run: Fingerprint {
    if f(run) { a.has(run) and b.has(run) }
  }

  claim a.keys().count(f) == b.keys().count(f)

  pigeonhole(a.keys().filter(f), run => run, b.keys().filter(f))
  pigeonhole(b.keys().filter(f), run => run, a.keys().filter(f))
}

pub proof fn alike_are_observed_alike(a: Corpus, b: Corpus, forms: [Fingerprint], slice: Slice) {
  require not forms.is_empty() and every phrase in forms { are_alike_for(a, b, phrase) }
  claim every in_a: List<Observation> {
    every in_b: List<Observation> {
      if a.is_observed_as(in_a, forms, slice) and b.is_observed_as(in_b, forms, slice) {
        identical(in_a, in_b)
      }
    }
  } by {
    same_members_sorted(in_a, in_b, (x, y) => (x.date, x.id) < (y.date, y.id))
  }
}

pub proof fn alike_are_as_rare(a: Corpus, b: Corpus, phrase: Fingerprint) {
  require are_alike_for(a, b, phrase)
  claim a.is_rare_by_definition(phrase) == b.is_rare_by_definition(phrase)
}
