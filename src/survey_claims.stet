// What the claims in survey.stet mean, and what follows from them. The server runs none of this.
part of survey

// A survey finds a term just when its spread over the same two slices has that trend and at least
// that strength, and gives it the same strength.
pub fn agrees_with_spread(
  corpus: Corpus,
  form: Form,
  from: Slice,
  to: Slice,
  least: Strength,
) -> Bool {
  require least >= 2.0
  claim result

  (term, phrase) = (Term.of(form), phrases.fingerprint(form.words))
  (first, second) = (Survey(corpus, from), Survey(corpus, to))
  listed = rises(corpus, first, second, least).get(phrase)?.strength

  (earlier, later) = (corpus.observe(term, from), corpus.observe(term, to))
  (a, b) = (Measured(earlier), Measured(later))
  (users_a, sampled_a) = (usage.independent_sources(earlier), usage.parts_by_source(earlier))
  (users_b, sampled_b) = (usage.independent_sources(later), usage.parts_by_source(later))
  proof reach_is_the_measured_one(corpus, from, first, earlier, phrase, users_a, sampled_a)
  proof reach_is_the_measured_one(corpus, to, second, later, phrase, users_b, sampled_b)
  prove first.reach_of(corpus, phrase) == Reach.of(a.usage)
  prove second.reach_of(corpus, phrase) == Reach.of(b.usage)
  if a.usage.words > 0 and b.usage.words > 0 {
    rise = strength.of_rise(Reach.of(a.usage), Reach.of(b.usage))
    if listed != if rise >= least { some(rise) } else { none } { return false }
  }

  qualified = qualified_either_way(earlier, later, least)
  listed == qualified.0 and listed == qualified.1
}

// The strength that qualifies as spreading from one to the other, and as receding the other way.
fn qualified_either_way(
  earlier: [Observation],
  later: [Observation],
  least: Strength,
) -> (Strength?, Strength?) {
  require least >= 2.0
  claim result.0 == result.1
  claim if usage.original_words(earlier) == 0 or usage.original_words(later) == 0 {
    result.0 is none
  } else {
    rise = strength.of_rise(Reach.of(usage.measure(earlier)), Reach.of(usage.measure(later)))
    result.0 == if rise >= least { some(rise) } else { none }
  }

  (a, b) = (Measured(earlier), Measured(later))
  if a.usage.words > 0 and b.usage.words > 0 { _ = strength.strong_rise_is_a_trend(earlier, later) }
  (if_qualified(:spreading, a, b, least), if_qualified(:receding, b, a, least))
}

// A spread's strength, if it has the wanted trend and at least this strength.
fn if_qualified(
  wanted: trend.Trend,
  before: Measured,
  after: Measured,
  least: Strength,
) -> Strength? {
  direction = trend.between(before, after)
  shown = try strength.of(direction, before.usage, after.usage)
  if direction == wanted and shown >= least { shown } else { none }
}

// The source of the passage, if it's in the slice and isn't a copy.
spec fn original_at(corpus: Corpus, slice: Slice, at: Position) -> Text? {
  sample = try corpus.samples.row(at)
  is_original = 2 * sample.overlap.copied <= sample.overlap.runs
  if corpus.is_in(slice, at) and is_original { sample.source } else { none }
}

spec fn is_used_at(corpus: Corpus, phrase: Fingerprint, at: Position) -> Bool {
  (corpus.uses.row((phrase, at.0, at.1)) else 0) > 0
}

pub spec fn Survey.is_of(self, corpus: Corpus, slice: Slice) -> Bool {
  has_the_originals = every at: Position { @source_at.get(at) == original_at(corpus, slice, at) }
  has_the_originals and @lists_its_sources() and has_words(corpus, slice, @words)
}

// Whichever term is counted, the slice has this many words.
spec fn has_words(corpus: Corpus, slice: Slice, words: Int) -> Bool {
  every forms: List<Fingerprint> {
    every seen: List<Observation> {
      if corpus.is_observed_as(seen, forms, slice) { usage.original_words(seen) == words }
    }
  }
}

pub spec fn Survey.lists_its_sources(self) -> Bool {
  every source: Text {
    @by_source.has(source) == any at: Position { @source_at.get(at) == source }
  }
}

spec fn Survey.has_one_by(self, passages: [Position], source: Text) -> Bool {
  any at in passages { @source_at.get(at) == source }
}

spec fn Survey.is_user(self, corpus: Corpus, phrase: Fingerprint, source: Text) -> Bool {
  any at: Position {
    @source_at.get(at) == source and is_used_at(corpus, phrase, at)
  }
}

spec fn Survey.reach_of(self, corpus: Corpus, phrase: Fingerprint) -> Reach {
  sources = @by_source.keys().count(source => @is_user(corpus, phrase, source))
  Reach { sources, sampled_sources: @by_source.size, words: @words }
}

// It has the phrase's strength if that's enough, and is none if it isn't.
pub spec fn is_right_finding(
  rise: Rise?,
  corpus: Corpus,
  phrase: Fingerprint,
  from: Survey,
  to: Survey,
  least: Strength,
) -> Bool {
  if strength.of_rise(from.reach_of(corpus, phrase), to.reach_of(corpus, phrase)) returns measured {
    rise?.strength == if measured >= least { some(measured) } else { none }
  }
}

proof fn unused_phrases_have_no_rise(corpus: Corpus, from: Survey, to: Survey, least: Strength) {
  require least > 0.0
  claim every phrase: Fingerprint {
    if every at: Position { not is_used_at(corpus, phrase, at) } {
      is_right_finding(none, corpus, phrase, from, to, least)
    }
  } by {
    unused_phrase_has_no_rise(corpus, phrase, from, to, least)
  }
}

proof fn unused_phrase_has_no_rise(
  corpus: Corpus,
  phrase: Fingerprint,
  from: Survey,
  to: Survey,
  least: Strength,
) {
  require least > 0.0 and every at: Position { not is_used_at(corpus, phrase, at) }
  claim is_right_finding(none, corpus, phrase, from, to, least)

  prove from.reach_of(corpus, phrase).sources == 0 and to.reach_of(corpus, phrase).sources == 0
}

proof fn users_are_in(corpus: Corpus, phrase: Fingerprint, passages: [Position], survey: Survey) {
  require every at: Position { passages.has(at) == is_used_at(corpus, phrase, at) }
  claim survey.by_source.keys().count(source => survey.has_one_by(passages, source))
    == survey.reach_of(corpus, phrase).sources
}

proof fn size_is_count(users: Set<Text>, sampled: Map<Text, Part>, is_user: fn(Text) -> Bool) {
  require every source: Text {
    users.has(source) == (sampled.has(source) and is_user(source))
  }

  claim users.size == sampled.keys().count(is_user)

  pigeonhole(users.keys(), source => source, sampled.keys().filter(is_user))
  pigeonhole(sampled.keys().filter(is_user), source => source, users.keys())
}

proof fn reach_is_the_measured_one(
  corpus: Corpus,
  slice: Slice,
  survey: Survey,
  seen: [Observation],
  phrase: Fingerprint,
  users: Set<Text>,
  sampled: Map<Text, Part>,
) {
  require survey.is_of(corpus, slice) and corpus.is_observed_as(seen, [phrase], slice)
  require every source: Text { users.has(source) == usage.is_used_by(seen, source) }
  require every source: Text { sampled.has(source) == usage.is_sampled(seen, source) }
  claim survey.reach_of(corpus, phrase).sources == users.size
  claim survey.by_source.size == sampled.size and survey.words == usage.original_words(seen)

  prove every source: Text { sampled.has(source) == survey.by_source.has(source) }

  size_is_count(users, survey.by_source, source => survey.is_user(corpus, phrase, source))
}

proof fn words_are_the_same_for_every_term(
  corpus: Corpus,
  slice: Slice,
  passages: [Observation],
  counted: [Fingerprint],
) {
  require corpus.is_observed_as(passages, counted, slice)
  claim has_words(corpus, slice, usage.original_words(passages))

  prove every forms: List<Fingerprint> {
    every seen: List<Observation> {
      if corpus.is_observed_as(seen, forms, slice) {
        usage.original_words(seen) == usage.original_words(passages)
      }
    }
  } by {
    have_the_same_words(corpus, slice, seen, forms, passages, counted)
  }
}

proof fn have_the_same_words(
  corpus: Corpus,
  slice: Slice,
  a: [Observation],
  in_a: [Fingerprint],
  b: [Observation],
  in_b: [Fingerprint],
) {
  require corpus.is_observed_as(a, in_a, slice) and corpus.is_observed_as(b, in_b, slice)
  claim usage.original_words(a) == usage.original_words(b)

  spec at_a = a.map(it => (it.date, it.id))
  spec at_b = b.map(it => (it.date, it.id))
  same_members_sorted(at_a, at_b, (x, y) => x < y)
  prove a.size == b.size
}
