// Finds the phrases that more sources took up, among all that were ever counted. A count walks its
// slice's passages once for each term. A survey walks them once, whatever the number of terms.
import ./corpus { Corpus, PassageId, Position, Slice }
import ./periods { Period }
import ./phrases { Fingerprint, Term }
import ./strength { Reach, Strength }
import ./usage { Part, Usage }

// The text that a slice has. Its copies have no source or words here.
pub type Survey {
  period: Period,
  copies: Set<Position> = Set(),
  source_at: Map<Position, Text> = Map(),
  words_by_source: Map<Text, Int> = Map(),
  words: Int = 0,
}

pub fn Survey.new(corpus: Corpus, slice: Slice) -> Survey {
  var survey = Survey { period: slice.period }
  for row in corpus.samples.all().from(slice.period.from).through(slice.period.to) {
    sample = row.value()
    if not slice.has_tags_of(sample) { continue }
    if sample.overlap.is_copy() {
      _ = survey.copies.add(row.key())
      continue
    }

    survey.source_at[row.key()] = sample.source
    survey.words_by_source.get_or_insert(sample.source, 0) += sample.words
    survey.words += sample.words
  }

  survey
}

// The term's usage in the slice. It only reads the term's own passages.
pub fn Survey.measure(self, corpus: Corpus, term: Term) -> Usage {
  var users = Map<Text, Part>(), copied_uses = 0
  for at, uses in corpus.uses_during(phrases.fingerprint(term.words), @period) {
    if @source_at.get(at) is some(source) {
      users.get_or_insert(source, Part { words: @words_by_source[source] }).uses += uses
    } else if @copies.has(at) {
      copied_uses += uses
    }
  }

  usage.from_users(users.values(), @words_by_source.size, @words, copied_uses)
}

// The reach in this slice of a phrase that's in these passages of the corpus.
fn Survey.reach(self, passages: [Position]) -> Reach {
  var users = Set<Str>()
  for at in passages {
    if @source_at.get(at) is some(source) { _ = users.add(source) }
  }

  Reach { sources: users.size, sampled_sources: @words_by_source.size, words: @words }
}

// `example` is the last passage to arrive with the phrase, since older rules may have split the
// rest.
pub data Rise { strength: Strength, example: PassageId }

// Returns each phrase whose rise from one survey's slice to the other's has at least this strength.
// It goes by the stored counts, as a spread does.
pub fn rises(corpus: Corpus, from: Survey, to: Survey, least: Strength) -> Map<Fingerprint, Rise> {
  var found = Map<Fingerprint, Rise>()
  if from.words == 0 or to.words == 0 { return found }

  // The rows of one phrase are next to each other, so only one phrase's are held at a time.
  var phrase: Fingerprint = [0; 16], passages = List<Position>()
  for row in corpus.uses.all() {
    (next, date, id) = row.key()
    if next != phrase {
      if rise_in(passages, from, to, least) is some(rise) { found[phrase] = rise }
      phrase = next
      passages.clear()
    }

    passages.push((date, id))
  }

  if rise_in(passages, from, to, least) is some(rise) { found[phrase] = rise }
  found
}

fn rise_in(passages: [Position], from: Survey, to: Survey, least: Strength) -> Rise? {
  measured = strength.of_rise(from.reach(passages), to.reach(passages))
  if measured < least { return none }
  Rise { strength: measured, example: try passages.map(it => it.1).max() }
}
