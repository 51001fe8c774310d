// What follows from the claims in counts.stet. The server runs none of this.
part of counts

// A guest learns nothing of the text but the counts of the forms that they name. Two corpora may
// differ in their text and in every other phrase's counts, and the reply or refusal is the same.
pub fn tells_only_counts(level: Int, a: Corpus, b: Corpus, term: Term, slice: Slice) -> Bool
    fails nothing {
  proved require every form in term.forms {
    corpus.are_alike_for(a, b, phrases.fingerprint(form.words))
  }

  claim result

  proof corpus.alike_are_observed_alike(a, b, term.fingerprints(), slice)
  prove every form in term.forms {
    a.is_rare_by_definition(phrases.fingerprint(form.words))
      == b.is_rare_by_definition(phrases.fingerprint(form.words))
  } by {
    corpus.alike_are_as_rare(a, b, phrases.fingerprint(form.words))
  }

  // This makes the proof quicker.
  prove rare_phrases.is_withheld(level, a, term) == rare_phrases.is_withheld(level, b, term)

  (from_a, from_b) = (counts_for(level, a, term, slice), counts_for(level, b, term, slice))
  prove (from_a is none) == (from_b is none)
  from_a == from_b
}

// Whatever other forms come with it, a guest can't tell whether or how a rare phrase is used. The
// two corpora may differ in anything, so long as under three sources use the phrase in each.
pub fn hides_rare_phrase(a: Corpus, b: Corpus, term: Term, rare: Form, slice: Slice) -> Bool
    fails nothing {
  proved require term.forms.has(rare) and rare.words.size > 1
  proved require a.is_rare_by_definition(phrases.fingerprint(rare.words))
  proved require b.is_rare_by_definition(phrases.fingerprint(rare.words))
  claim result

  counts_for(Role.guest.level, a, term, slice) == counts_for(Role.guest.level, b, term, slice)
}
