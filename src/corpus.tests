// Compares the corpus with the plain model.
import ./plain_model { Day, Draft, Drafts, Name, Phrase, Phrases, Scope, Word, january }
import ./rule_trials { stored_on, stored_text }
import ./timeline

fn corpus_of(drafts: [Draft]) -> Corpus {
  var corpus = Corpus()
  for at, draft in drafts {
    passage = Passage {
      date: january(draft.day),
      source: draft.source.name,
      region: draft.region.name,
      genre: draft.genre.name,
      text: plain_model.text_of(drafts, at),
    }

    _ = corpus.append("ann", Counted(passage))
  }

  corpus
}

fn term_with(forms: [List<Word>]) -> Term { Term.parse(forms.map(it => plain_model.spelling(it))) }

test "the same passages are copies as in the model" (drafts: Drafts) {
  corpus = corpus_of(drafts)
  for at, draft in drafts {
    expect corpus.is_copy((january(draft.day), at + 1)) == plain_model.is_copy(drafts, at)
  }
}

test "a slice has the same counts as in the model" (
  drafts: Drafts,
  sent: Phrases,
  days: (Day, Day),
  region: Name?,
  genre: Name?,
) {
  (first, last) = (min(days.0, days.1), max(days.0, days.1))
  forms = plain_model.term_of(each(sent[..1], sent[..]))
  expected = plain_model.totals(drafts, forms, Scope { first, last, region, genre })
  slice = Slice {
    period: Period { from: january(first), to: january(last) },
    region: region.map(name => "{name}"),
    genre: genre.map(name => "{name}"),
  }

  corpus = corpus_of(drafts)
  measured = usage.measure(corpus.observe(term_with(forms), slice))
  expect measured.uses
    == forms.sum(it => usage.measure(corpus.observe(term_with([it]), slice)).uses)
  expect (measured.uses, measured.words, measured.copied_uses)
    == (expected.uses, expected.words, expected.copied_uses)
  expect (measured.sources, measured.sampled_sources)
    == (expected.sources, expected.sampled_sources)
}

test "the same forms are rare as in the model" (drafts: Drafts, phrase: Phrase) {
  users =
    plain_model.totals(drafts, [phrase], Scope { first: 1, last: 4, region: none, genre: none })
  form = Form { words: phrase.map(word => "{word}") }
  expect corpus_of(drafts).is_rare(form) == (users.sources < 3)
}

test "adjoining slices add up, and each is what the timeline shows" (
  drafts: Drafts,
  sent: Phrases,
) {
  (corpus, term) = (corpus_of(drafts), term_with(plain_model.term_of(each(sent[..1], sent[..]))))
  whole = Period { from: january(1), to: january(4) }
  days = whole.divide(:day) else panic("four days are within the limit")
  observations = corpus.observe(term, Slice { period: whole })
  parts = days.map(period => usage.measure(corpus.observe(term, Slice { period })))
  expect timeline.points(observations, days).map(point => point.usage) == parts

  total = usage.measure(observations)
  expect parts.sum(it => it.uses) == total.uses
  expect parts.sum(it => it.words) == total.words
  expect parts.sum(it => it.copied_uses) == total.copied_uses
}

// The tests below break the rules in `State.rules` on purpose. Most hide the edit in a change that
// also adds a passage, as a slip in `append` would.
fn rule_broken_by(tamper: fn(edit Corpus), adds_on: Date? = january(9)) -> Text? {
  rule_trials.broken_rule(:collector, state => {
    if adds_on is some(date) { rule_trials.append(edit state, "ann", date) }
    tamper(edit state.corpus)
  })
}

test "the rules accept a new passage, even one that makes an old one a copy" {
  expect rule_broken_by(_ => {}, adds_on: january(each(4, 5, 6))) is none
}

test "a stored count can't be changed, removed or added to" {
  rule = "a stored passage's counts never change"
  (rizz, yeet) = (phrases.fingerprint(["rizz"]), phrases.fingerprint(["yeet"]))
  adds_on = each(none, some(january(9)))
  expect rule_broken_by(it => it.uses.put((rizz, stored_on, 1), 2), adds_on) == rule
  expect rule_broken_by(it => it.uses.remove((rizz, stored_on, 1)), adds_on) == rule
  expect rule_broken_by(it => it.uses.put((yeet, stored_on, 1), 1), adds_on) == rule
  expect rule_broken_by(it => it.uses.put((yeet, stored_on, 3), 1), adds_on) == rule
}

test "an origin can't be removed, made later, or given to a passage that isn't new" {
  rule = "a run's origin only moves to a new passage that's earlier"
  (run, other) = (phrases.fingerprint(words.split(stored_text)[0]), phrases.fingerprint(["yeet"]))
  expect rule_broken_by(it => it.origins.remove(run)) == rule
  expect rule_broken_by(it => it.origins.put(run, (january(9), 2))) == rule
  expect rule_broken_by(it => it.origins.put(run, (january(1), 3))) == rule
  expect rule_broken_by(it => it.origins.put(other, (stored_on, 1))) == rule
}

test "a sample can't be removed or resized" {
  rule = "a sample keeps its tags and size, and a copy stays a copy"
  expect rule_broken_by(it => it.samples.remove((stored_on, 1))) == rule
  expect rule_broken_by(it => {
    _ = it.samples.update((stored_on, 1), row => { row.words += 1 })
  }) == rule
}

test "text can't be added to a slice, or discounted, without a new passage" {
  rule = "only a new passage adds a sample, or makes one a copy"
  sample = Sample {
    source: "b",
    region: "b",
    genre: "b",
    words: 9,
    overlap: Overlap { runs: 5, copied: 0 },
  }

  expect rule_broken_by(it => it.samples.put((january(1), each(1, 3)), sample)) == rule
  expect rule_broken_by(it => {
    _ = it.samples.update((stored_on, 1), row => { row.overlap.copied += 1 })
  }, adds_on: none) == rule
}
