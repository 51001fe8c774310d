// What the claims in corpus.stet mean, and what follows from them. The server runs none of this.
part of corpus

pub spec fn Corpus.passage_at(self, id: PassageId) -> Passage? {
  stored = try @passages.row(id)
  stored.read(private_rows.read_as(stored.owner))
}

// Each stored passage has the counts that its text gives, and each count belongs to a passage.
pub spec fn Corpus.is_counted(self) -> Bool {
  passages_have_counts = every id: PassageId {
    if @passage_at(id) is some(passage) { @has_counts_of(id, passage) }
  }

  samples_have_passages = every at: Position {
    if @samples.row(at) is not none { @passage_at(at.1)?.date == at.0 }
  }

  uses_have_samples = every key: (Fingerprint, Date, PassageId) {
    if @uses.row(key) is not none { @samples.row((key.1, key.2)) is not none }
  }

  passages_have_counts and samples_have_passages and uses_have_samples
}

pub spec fn Corpus.has_counts_of(self, id: PassageId, passage: Passage) -> Bool {
  @samples.row((passage.date, id)) is some(sample)
    and (sample.source, sample.region, sample.genre)
      == (passage.source, passage.region, passage.genre)
    and if words.split(passage.text) returns sentences {
      sample.words == sentences.sum(sentence => sentence.size) and every phrase: List<Text> {
        if phrases.has_own_fingerprint(phrase, sentences) {
          (@uses.row((phrases.fingerprint(phrase), passage.date, id)) else 0)
            == phrases.uses_in(sentences, phrase)
        }
      }
    }
}

spec fn only_overlap_grew(before: Sample?, after: Sample?) -> Bool {
  was = before else return after is none
  now = after else return false
  Sample { ..was, overlap: now.overlap } == now
    and now.overlap.runs == was.overlap.runs
    and now.overlap.copied >= was.overlap.copied
}

// The list has each passage of the slice once, and no other, with the numbers that are stored.
pub spec fn Corpus.is_observed_as(
  self,
  observations: [Observation],
  phrase: Fingerprint,
  slice: Slice,
) -> Bool {
  usage.is_oldest_first(observations)
    and every it in observations { @agrees_with(it, phrase) and @is_in(slice, (it.date, it.id)) }
    and every position: Position {
      if @is_in(slice, position) {
        any it in observations { (it.date, it.id) == position }
      }
    }
}

pub spec fn Corpus.is_in(self, slice: Slice, position: Position) -> Bool {
  @samples.row(position) is some(sample)
    and slice.period.from <= position.0 <= slice.period.to
    and (slice.region else sample.region) == sample.region
    and (slice.genre else sample.genre) == sample.genre
}

pub spec fn Corpus.agrees_with(self, seen: Observation, phrase: Fingerprint) -> Bool {
  @samples.row((seen.date, seen.id)) is some(sample)
    and seen.source == sample.source
    and seen.region == sample.region
    and seen.words == sample.words
    and seen.is_copy == (2 * sample.overlap.copied > sample.overlap.runs)
    and seen.uses == (@uses.row((phrase, seen.date, seen.id)) else 0)
}

// What a count or a report is given is what's in the text: each stored passage of the slice, with
// its own words, and its uses of the term within a sentence.
pub proof fn observations_match_the_text(
  corpus: Corpus,
  term: Term,
  slice: Slice,
  seen: [Observation],
  id: PassageId,
  passage: Passage,
) {
  require corpus.is_counted() and corpus.passage_at(id) == passage
  require corpus.is_observed_as(seen, phrases.fingerprint(term.words), slice)
  claim seen.any(it => it.id == id)
    == (slice.period.has(passage.date)
      and (slice.region else passage.region) == passage.region
      and (slice.genre else passage.genre) == passage.genre)

  claim every it in seen {
    if it.id == id {
      (it.date, it.source, it.region) == (passage.date, passage.source, passage.region)
        and it.words == words.split(passage.text).sum(sentence => sentence.size)
        and if phrases.has_own_fingerprint(term.words, words.split(passage.text)) {
          it.uses == phrases.uses_in(words.split(passage.text), term.words)
        }
    }
  }
}

// The counts of two adjoining periods, each fetched from the tables by itself, add up to those of
// the period that they make together.
pub fn Corpus.counts_add_up(self, term: Term, first: Slice, next: Period) -> Bool {
  require first.period.to.plus_days(1) == next.from
  claim result

  proof periods.no_day_is_between(first.period.to, next.from)
  second = Slice { ..first, period: next }
  both = Slice { ..first, period: Period { from: first.period.from, to: next.to } }
  (earlier, later, whole) = (@observe(term, first), @observe(term, second), @observe(term, both))
  proof slices_join(
    self,
    phrases.fingerprint(term.words),
    first,
    second,
    both,
    earlier,
    later,
    whole,
  )
  (a, b, total) = (usage.measure(earlier), usage.measure(later), usage.measure(whole))
  total.uses == a.uses + b.uses
    and total.words == a.words + b.words
    and total.copied_uses == a.copied_uses + b.copied_uses
}
