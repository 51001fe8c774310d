// Lemmas for the claims in corpus.stet.
part of corpus

// A walk's bounds are the first parts of a key. These tell the prover how those compare with dates.
spec fn compares_by_date(bound: store.Prefix<Position>, date: Date) -> Bool {
  every key: Position {
    bound.follows(key) == (key.0 < date) and bound.covers(key) == (key.0 == date)
  }
}

proof fn sample_keys_go_by_date(date: Date) { claim compares_by_date(date, date) }

spec fn compares_by_phrase(
  bound: store.Prefix<(Fingerprint, Date, PassageId)>,
  phrase: Fingerprint,
  date: Date,
) -> Bool {
  every key: (Fingerprint, Date, PassageId) {
    bound.follows(key) == (key.0 < phrase or (key.0 == phrase and key.1 < date))
      and bound.covers(key) == (key.0 == phrase and key.1 == date)
  }
}

proof fn use_keys_go_by_date(phrase: Fingerprint, date: Date) {
  claim compares_by_phrase((phrase, date), phrase, date)
}

proof fn slices_join(
  corpus: Corpus,
  phrase: Fingerprint,
  first: Slice,
  second: Slice,
  both: Slice,
  earlier: [Observation],
  later: [Observation],
  whole: [Observation],
) {
  require corpus.is_observed_as(earlier, phrase, first)
  require corpus.is_observed_as(later, phrase, second)
  require corpus.is_observed_as(whole, phrase, both)
  require first.period.to < second.period.from
  require every at: Position {
    corpus.is_in(both, at) == (corpus.is_in(first, at) or corpus.is_in(second, at))
  }

  claim whole == earlier + later

  prove every it in whole { earlier.has(it) or later.has(it) }
  prove every it in earlier { whole.has(it) }
  prove every it in later { whole.has(it) }
  prove usage.is_oldest_first(earlier + later)

  same_members_sorted(whole, earlier + later, (a, b) => (a.date, a.id) < (b.date, b.id))
}
