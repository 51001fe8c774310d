// Finds the phrases that more sources took up, among all that were ever counted. A count walks its
// slice's passages once for each term. A survey walks them once, whatever the number of terms.
part survey_claims

import time { Date }
import ./corpus { Corpus, PassageId, Position, Slice }
import ./periods { Period }
import ./phrases { Fingerprint, Form }
import ./strength { Reach, Strength }
import ./terms { Term }
import ./trend
import ./usage { Measured, Observation, Part, Usage }

// The text that a slice has. Its copies have no source or words here.
pub type Survey {
  period: Period,
  copies: Set<Position>,
  source_at: Map<Position, Text>,
  by_source: Map<Text, Part>,
  words: Int,
}

pub fn Survey.new(corpus: Corpus, slice: Slice) -> Survey {
  claim result.is_of(corpus, slice)

  // No passage has an empty word, so this has the slice's passages with no uses.
  passages = corpus.observe(Term.of(Form { words: [""] }), slice)
  var copies = Set<Position>(), source_at = Map<Position, Text>()
  for done, passage in passages {
    invariant every at: Position {
      if source_at.has(at) { source_at.get(at) == original_at(corpus, slice, at) }
    }

    invariant every it in passages[..done] { it.is_copy or source_at.has((it.date, it.id)) }

    if passage.is_copy {
      _ = copies.add((passage.date, passage.id))
    } else {
      source_at[(passage.date, passage.id)] = passage.source
    }
  }

  proof words_are_the_same_for_every_term(corpus, slice, passages, [phrases.fingerprint([""])])
  by_source = usage.parts_by_source(passages)
  Survey {
    period: slice.period,
    copies,
    source_at,
    by_source,
    words: usage.measure(passages).words,
  }
}

// The form's usage in the slice. It only reads the form's own passages.
pub fn Survey.measure(self, corpus: Corpus, form: Form) -> Usage {
  var users = Map<Text, Part>(), copied_uses = 0
  for at, uses in corpus.uses_during([phrases.fingerprint(form.words)], @period) {
    if @source_at.get(at) is some(source) {
      users.get_or_insert(source, @by_source[source]).uses += uses
    } else if @copies.has(at) {
      copied_uses += uses
    }
  }

  usage.from_users(users.values(), @by_source.size, @words, copied_uses)
}

// The reach in this slice of a phrase that's in these passages of the corpus.
fn Survey.reach(self, passages: [Position]) -> Reach {
  proved require @lists_its_sources()
  claim result.sources == @by_source.keys().count(source => @has_one_by(passages, source))
  claim result.sampled_sources == @by_source.size and result.words == @words

  var users = Set<Text>()
  for done, at in passages {
    invariant every source: Text { users.has(source) == @has_one_by(passages[..done], source) }

    if @source_at.get(at) is some(source) { _ = users.add(source) }
  }

  proof size_is_count(users, @by_source, source => @has_one_by(passages, source))
  Reach { sources: users.size, sampled_sources: @by_source.size, words: @words }
}

// `example` is the last passage to arrive with the phrase, which was counted by the newest rules.
pub data Rise { strength: Strength, example: PassageId }

// Returns each phrase whose rise from one survey's slice to the other's has at least this strength.
// It goes by the stored counts, as a spread does.
pub fn rises(corpus: Corpus, from: Survey, to: Survey, least: Strength) -> Map<Fingerprint, Rise> {
  require least > 0.0
  proved require from.lists_its_sources() and to.lists_its_sources()
  claim if from.words == 0 or to.words == 0 {
    result.is_empty()
  } else {
    every phrase: Fingerprint {
      is_right_finding(result.get(phrase), corpus, phrase, from, to, least)
    }
  }

  var found = Map<Fingerprint, Rise>()
  if from.words == 0 or to.words == 0 { return found }

  // The walk never comes to a phrase that has no rows.
  proof unused_phrases_have_no_rise(corpus, from, to, least)

  // The rows of one phrase are next to each other, so only one phrase's are held at a time.
  var phrase: Fingerprint = [0; 16], passages = List<Position>()
  for row in corpus.uses.all() {
    invariant every key: (Fingerprint, Date, PassageId) {
      if corpus.uses.row(key) is not none {
        if _rest.rows_left().get(key) is none { key.0 <= phrase } else { key.0 >= phrase }
      }
    }

    invariant every at: Position {
      passages.has(at)
        == (is_used_at(corpus, phrase, at) and _rest.rows_left().get((phrase, at.0, at.1)) is none)
    }

    invariant every other: Fingerprint {
      if other >= phrase { not found.has(other) }
    }

    invariant every other: Fingerprint {
      if other < phrase {
        is_right_finding(found.get(other), corpus, other, from, to, least)
      }
    }

    (next, date, id) = row.key()
    if next != phrase {
      if rise_of(corpus, phrase, passages, from, to, least) is some(rise) { found[phrase] = rise }
      prove every key: (Fingerprint, Date, PassageId) {
        if _rest.rows_left().get(key) is not none { key.0 >= next }
      }

      prove every key: (Fingerprint, Date, PassageId) {
        if corpus.uses.row(key) is not none { key.0 <= phrase or key.0 >= next }
      }

      phrase = next
      passages.clear()
    }

    if row.value() > 0 { passages.push((date, id)) }
  }

  if rise_of(corpus, phrase, passages, from, to, least) is some(rise) { found[phrase] = rise }
  found
}

// `passages` are all those that use the phrase. Only the claims need the corpus and the phrase.
fn rise_of(
  corpus: Corpus,
  phrase: Fingerprint,
  passages: [Position],
  from: Survey,
  to: Survey,
  least: Strength,
) -> Rise? {
  proved require from.lists_its_sources() and to.lists_its_sources()
  proved require every at: Position { passages.has(at) == is_used_at(corpus, phrase, at) }
  claim is_right_finding(result, corpus, phrase, from, to, least)

  proof users_are_in(corpus, phrase, passages, from)
  proof users_are_in(corpus, phrase, passages, to)
  measured = strength.of_rise(from.reach(passages), to.reach(passages))
  if measured < least { return none }
  example = passages.map(it => it.1).max() else panic("a phrase that rose has a passage")
  Rise { strength: measured, example }
}
