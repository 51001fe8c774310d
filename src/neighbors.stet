// The words that stand next to a term, and how they differ between two periods.
import json { Json }
import time { Date }
import ./access { Researcher }
import ./corpus { Corpus, Slice }
import ./phrases { Form }
import ./terms { Term }
import ./usage { Observation, Rate, Share }
import ./words { Sentence }

pub type Side = left | right

// Compares the slice's passages before `split` with those from it on.
pub fn list(
  researcher: Researcher,
  corpus: Corpus,
  term: Term,
  slice: Slice,
  split: Date,
) -> List<Neighbor> {
  observations = corpus.observe(term, slice)
  middle = usage.count_before(observations, split)
  before = tally_text(researcher, corpus, term, observations[..middle])
  after = tally_text(researcher, corpus, term, observations[middle..])
  compare(before, after)
}

// Neighbors would give the text away, so they aren't in the tables that guests' counts come from.
fn tally_text(
  researcher: Researcher,
  corpus: Corpus,
  term: Term,
  observations: [Observation],
) -> Tally {
  // Reading the text again finds just the uses and words that the stored counts have.
  // `observations_match_the_text` proves the condition.
  claim result.words == usage.original_words(observations)
  claim if every it in observations { corpus.has_uses_in_text(it, term) } {
    result.uses == usage.original_uses(observations)
  }

  var tally = Tally(usage.measure(observations).words)
  spec counts_are_right = every it in observations { corpus.has_uses_in_text(it, term) }
  for done, observation in observations {
    invariant if counts_are_right { tally.uses == usage.original_uses(observations[..done]) }

    if not observation.is_original_use() { continue }
    passage = researcher.read(corpus, observation.id) else panic("every sample has a passage")
    tally.add_all(term, words.split(passage.text))
  }

  tally
}

// What one period's passages have next to the term.
type Tally { uses: Size = 0, words: Int = 0, beside: Map<(Side, Text), Int> = Map() }
  claim every _, count in @beside { 0 < count <= @uses }

// `words` is the amount of the period's text, with or without the term.
fn Tally.new(words: Int) -> Tally { Tally { words } }

// A neighbor is just left or right of the form that was used, and always in its sentence.
fn Tally.add(edit self, form: Form, sentence: Sentence) {
  claim @words == old @words
  claim @uses == old @uses + phrases.uses_before(sentence, form.words, sentence.size)
  claim every neighbor: (Side, Text) {
    (@beside.get(neighbor) else 0)
      == ((old @beside).get(neighbor) else 0) + uses_beside(neighbor, form, sentence, sentence.size)
  }

  for end in form.words.size..sentence.size + 1 {
    invariant @uses == old @uses + phrases.uses_before(sentence, form.words, end - form.words.size)
    invariant every neighbor: (Side, Text) {
      (@beside.get(neighbor) else 0)
        == ((old @beside).get(neighbor) else 0)
          + uses_beside(neighbor, form, sentence, end - form.words.size)
    }

    start = end - form.words.size
    if sentence[start..end] != form.words { continue }
    @uses += 1
    if start > 0 { @beside.increment((:left, sentence[start - 1])) }
    if end < sentence.size { @beside.increment((:right, sentence[end])) }
  }
}

fn Tally.add_all(edit self, term: Term, sentences: [Sentence]) {
  claim @words == old @words
  claim @uses == old @uses + term.uses_in(sentences)

  for form in term.forms {
    for sentence in sentences { @add(form, sentence) }
  }
}

// Of the uses that begin in the sentence's first `limit` words, how many have this neighbor.
spec fn uses_beside(neighbor: (Side, Text), form: Form, sentence: [Text], limit: Int) -> Int {
  (side, word) = neighbor
  range_list(0, limit).count(start => {
    phrases.is_at(form.words, sentence, start)
      and sentence.get(if side is :left { start - 1 } else { start + form.words.size }) == word
  })
}

// `share` is of the term's uses in the period, and is none if it had none.
pub data Presence { uses: Int, per_million: Rate?, share: Share? }
pub Presence is Json { writes_null = true }

fn Tally.presence(self, neighbor: (Side, Text)) -> Presence {
  uses = @beside.get(neighbor) else 0
  share: Share? = if @uses == 0 { none } else { usage.share_of(uses, @uses) }
  Presence { uses, per_million: usage.per_million(uses, @words), share }
}

// `change` is in the share. The rate would rise for every neighbor of a term that's catching on.
pub data Neighbor { word: Text, side: Side, before: Presence, after: Presence, change: Share? }
pub Neighbor is Json { writes_null = true }

// Returns the largest changes first, up or down, and among equal ones the most frequent.
fn compare(earlier: Tally, later: Tally) -> List<Neighbor> {
  var found = List<Neighbor>()
  for neighbor in Set.of(earlier.beside.keys() + later.beside.keys()) {
    (before, after) = (earlier.presence(neighbor), later.presence(neighbor))
    found.push(Neighbor {
      word: neighbor.1,
      side: neighbor.0,
      before,
      after,
      change: change(before, after),
    })
  }

  found.sort_by(it => {
    (-(it.change?.units else 0).abs(), -(it.before.uses + it.after.uses), it.word[..], Int(it.side))
  })

  found
}

fn change(before: Presence, after: Presence) -> Share? { (try after.share) - (try before.share) }
