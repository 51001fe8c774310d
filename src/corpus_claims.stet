// What the claims in corpus.stet mean, and what follows from them. The server runs none of this.
part of corpus

pub spec fn Corpus.passage_at(self, id: PassageId) -> Passage? {
  stored = try @passages.row(id)
  stored.read(private_rows.read_as(stored.owner))
}

// Each stored passage has the counts that its text gives, and each count belongs to a passage.
pub spec fn Corpus.is_counted(self) -> Bool {
  passages_have_counts = every id: PassageId {
    if @passage_at(id) is some(passage) { @has_counts_of(id, passage) }
  }

  samples_have_passages = every at: Position {
    if @samples.row(at) is not none { @passage_at(at.1)?.date == at.0 }
  }

  uses_have_samples = every key: (Fingerprint, Date, PassageId) {
    if @uses.row(key) is not none { @samples.row((key.1, key.2)) is not none }
  }

  passages_have_counts and samples_have_passages and uses_have_samples
}

pub spec fn Corpus.has_counts_of(self, id: PassageId, passage: Passage) -> Bool {
  @samples.row((passage.date, id)) is some(sample)
    and (sample.source, sample.region, sample.genre)
      == (passage.source, passage.region, passage.genre)
    and if words.split(passage.text) returns sentences {
      sample.words == sentences.sum(sentence => sentence.size) and every phrase: List<Text> {
        if phrases.has_own_fingerprint(phrase, sentences) {
          (@uses.row((phrases.fingerprint(phrase), passage.date, id)) else 0)
            == phrases.uses_in(sentences, phrase)
        }
      }
    }
}

// To a proof, these two are none if their calls don't return.
pub fn sentences_of(passage: Passage) -> List<words.Sentence>? { words.split(passage.text) }

pub fn runs_of(passage: Passage) -> Set<Fingerprint>? { copies.runs_in(words.split(passage.text)) }

pub spec fn Corpus.runs_at(self, at: Position) -> Set<Fingerprint>? {
  passage = try @passage_at(at.1)
  if passage.date == at.0 { runs_of(passage) } else { none }
}

pub spec fn Corpus.has_run(self, at: Position, run: Fingerprint) -> Bool {
  @runs_at(at) is some(runs) and runs.has(run)
}

spec fn Corpus.has_before(self, run: Fingerprint, at: Position) -> Bool {
  @origins.row(run) is some(origin) and origin < at
}

spec fn Corpus.copied_at(self, at: Position) -> Int { Int(@samples.row(at)?.overlap.copied else 0) }

// Each run's origin is the earliest passage that has it, and each overlap goes by those origins.
pub spec fn Corpus.is_traced(self) -> Bool {
  origins_have_runs = every run: Fingerprint {
    if @origins.row(run) is some(origin) { @has_run(origin, run) }
  }

  origins_are_earliest = every at: Position {
    every run: Fingerprint {
      if @has_run(at, run) { @origins.row(run) is some(origin) and origin <= at }
    }
  }

  origins_have_runs and origins_are_earliest and every at: Position { @has_right_overlap(at) }
}

spec fn Corpus.has_right_overlap(self, at: Position) -> Bool {
  sample = @samples.row(at) else return true
  @runs_at(at) is some(runs)
    and sample.overlap.runs == runs.size
    and sample.overlap.copied == runs.keys().count(run => @has_before(run, at))
}

// A passage is marked as a copy just when more than half of its runs are in earlier passages, in
// whatever order they arrived.
pub proof fn copies_match_the_text(corpus: Corpus, seen: Observation, forms: [Fingerprint]) {
  require corpus.is_traced() and corpus.agrees_with(seen, forms)

  spec at = (seen.date, seen.id)
  claim corpus.runs_at(at) is some(runs)
    and seen.is_copy
      == (2 * runs.keys().count(run => corpus.is_written_before(run, at)) > runs.size)

  prove every run: Fingerprint {
    corpus.is_written_before(run, at) == corpus.has_before(run, at)
  }
}

pub spec fn Corpus.is_written_before(self, run: Fingerprint, at: Position) -> Bool {
  any earlier: Position { earlier < at and @has_run(earlier, run) }
}

spec fn only_overlap_grew(before: Sample?, after: Sample?) -> Bool {
  was = before else return after is none
  now = after else return false
  Sample { ..was, overlap: now.overlap } == now
    and now.overlap.runs == was.overlap.runs
    and now.overlap.copied >= was.overlap.copied
}

// The list has each passage of the slice once, and no other, with the numbers that are stored.
pub spec fn Corpus.is_observed_as(
  self,
  observations: [Observation],
  forms: [Fingerprint],
  slice: Slice,
) -> Bool {
  usage.is_oldest_first(observations)
    and every it in observations { @agrees_with(it, forms) and @is_in(slice, (it.date, it.id)) }
    and every position: Position {
      if @is_in(slice, position) {
        any it in observations { (it.date, it.id) == position }
      }
    }
}

pub spec fn Corpus.is_in(self, slice: Slice, position: Position) -> Bool {
  @samples.row(position) is some(sample)
    and slice.period.from <= position.0 <= slice.period.to
    and (slice.region else sample.region) == sample.region
    and (slice.genre else sample.genre) == sample.genre
}

pub spec fn Corpus.agrees_with(self, seen: Observation, forms: [Fingerprint]) -> Bool {
  @samples.row((seen.date, seen.id)) is some(sample)
    and seen.source == sample.source
    and seen.region == sample.region
    and seen.words == sample.words
    and seen.is_copy == (2 * sample.overlap.copied > sample.overlap.runs)
    and seen.uses == @uses_at(forms, (seen.date, seen.id))
}

pub spec fn Corpus.uses_at(self, forms: [Fingerprint], at: Position) -> Int {
  forms.sum(phrase => Int(@uses.row((phrase, at.0, at.1)) else 0))
}

pub spec fn Corpus.has_uses_in_text(self, seen: Observation, term: Term) -> Bool {
  @passage_at(seen.id) is some(passage)
    and sentences_of(passage) is some(sentences)
    and seen.uses == term.uses_in(sentences)
}

// What a count or a report is given is what's in the text: each stored passage of the slice, with
// its own words, and its uses of the term within a sentence.
pub proof fn observations_match_the_text(
  corpus: Corpus,
  term: Term,
  slice: Slice,
  seen: [Observation],
  id: PassageId,
  passage: Passage,
) {
  require corpus.is_counted() and corpus.passage_at(id) == passage
  require corpus.is_observed_as(seen, term.fingerprints(), slice)
  claim seen.any(it => it.id == id)
    == (slice.period.has(passage.date)
      and (slice.region else passage.region) == passage.region
      and (slice.genre else passage.genre) == passage.genre)

  claim if words.split(passage.text) returns sentences {
    every it in seen {
      if it.id == id {
        (it.date, it.source, it.region) == (passage.date, passage.source, passage.region)
          and it.words == sentences.sum(sentence => sentence.size)
          and if every form in term.forms { phrases.has_own_fingerprint(form.words, sentences) } {
            corpus.has_uses_in_text(it, term)
          }
      }
    }
  }
}

// The counts of two adjoining periods, each fetched from the tables by itself, add up to those of
// the period that they make together.
pub fn Corpus.counts_add_up(self, term: Term, first: Slice, next: Period) -> Bool {
  require first.period.to.plus_days(1) == next.from
  claim result

  proof periods.no_day_is_between(first.period.to, next.from)
  second = Slice { ..first, period: next }
  both = Slice { ..first, period: Period { from: first.period.from, to: next.to } }
  (earlier, later, whole) = (@observe(term, first), @observe(term, second), @observe(term, both))
  proof slices_join(self, term.fingerprints(), first, second, both, earlier, later, whole)
  (a, b, total) = (usage.measure(earlier), usage.measure(later), usage.measure(whole))
  total.uses == a.uses + b.uses
    and total.words == a.words + b.words
    and total.copied_uses == a.copied_uses + b.copied_uses
}

// In any slice, a term's uses are the sum of those that its forms get when each is asked for alone.
pub fn Corpus.forms_add_up(self, term: Term, slice: Slice) -> Bool {
  claim result

  (keys, together) = (term.fingerprints(), @observe(term, slice))
  var uses = 0
  for done, form in term.forms {
    invariant uses == @original_uses_of(keys[..done], together)

    alone = @observe(Term.of(form), slice)
    proof form_adds_its_own(self, slice, keys, together, done, alone)
    uses += usage.measure(alone).uses
  }

  uses == usage.measure(together).uses
}

// How many times the passages that aren't copies use these forms.
spec fn Corpus.original_uses_of(self, forms: [Fingerprint], passages: [Observation]) -> Int {
  passages.sum(it => if it.is_copy { 0 } else { @uses_at(forms, (it.date, it.id)) })
}

// The source of the passage, if it has the phrase and isn't a copy.
spec fn Corpus.user_at(self, phrase: Fingerprint, at: Position) -> Text? {
  sample = try @samples.row(at)
  is_used = (@uses.row((phrase, at.0, at.1)) else 0) > 0
  if is_used and 2 * sample.overlap.copied <= sample.overlap.runs { sample.source } else { none }
}

spec fn Corpus.is_used_by(self, phrase: Fingerprint, source: Text) -> Bool {
  any at: Position { @user_at(phrase, at) == source }
}

// No three sources use it outside copies.
pub spec fn Corpus.is_rare_by_definition(self, phrase: Fingerprint) -> Bool {
  not any a: Text {
    any b: Text {
      any c: Text { @are_three_users(phrase, a, b, c) }
    }
  }
}

spec fn Corpus.are_three_users(self, phrase: Fingerprint, a: Text, b: Text, c: Text) -> Bool {
  a != b
    and b != c
    and a != c
    and @is_used_by(phrase, a)
    and @is_used_by(phrase, b)
    and @is_used_by(phrase, c)
}

// Their passages have the same tags, sizes and overlaps, and the same uses of this one phrase.
pub spec fn are_alike_for(a: Corpus, b: Corpus, phrase: Fingerprint) -> Bool {
  every at: Position {
    a.samples.row(at) == b.samples.row(at)
      and a.uses.row((phrase, at.0, at.1)) == b.uses.row((phrase, at.0, at.1))
  }
}
