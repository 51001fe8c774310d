// The short phrases that are counted, and the forms of a term that look them up.
import sha256
import ./words { Sentence }

pub const max_words = 3

// Stands for some words in a table's key. Keys aren't private, so they don't spell out the text,
// and one long word can't make a key too large.
pub type Fingerprint = [u8; 16]

pub fn fingerprint(phrase: [Text]) -> Fingerprint {
  digest = sha256.sha256(phrase.join(" "))
  var start: Fingerprint = [0; 16]
  for i in 0..start.size { start[i] = digest[i] }
  start
}

// Returns each use of a phrase of up to `max_words` words. Uses may overlap, so "ha ha ha" has
// "ha ha" twice.
pub fn phrases_in(sentences: [Sentence]) -> List<[Text]> {
  claim every phrase in result {
    any sentence in sentences { is_within(phrase, sentence) }
  }

  // Each use is listed once, and nothing else is.
  claim every phrase: List<Text> {
    result.count(it => it == phrase) == uses_in(sentences, phrase)
  }

  var found = List<[Text]>()
  for done, sentence in sentences {
    // Each loop's invariant adds the part that it has done to that of the loop around it.
    invariant every phrase: List<Text> {
      found.count(it => it == phrase) == uses_in(sentences[..done], phrase)
    }

    for start in 0..sentence.size {
      invariant every phrase: List<Text> {
        found.count(it => it == phrase)
          == uses_in(sentences[..done], phrase) + uses_before(sentence, phrase, start)
      }

      for end in start + 1..min(start + max_words, sentence.size) + 1 {
        invariant every phrase: List<Text> {
          found.count(it => it == phrase)
            == uses_in(sentences[..done], phrase)
              + uses_before(sentence, phrase, start)
              + if is_at(phrase, sentence, start) and start + phrase.size < end { 1 } else { 0 }
        }

        found.push(sentence[start..end])
      }
    }
  }

  found
}

pub spec fn is_within(phrase: [Text], sentence: [Text]) -> Bool {
  any start in 0..sentence.size {
    start + phrase.size <= sentence.size and phrase == sentence[start..start + phrase.size]
  }
}

// How many times the sentences use a phrase of one to three words. Each is searched by itself.
pub spec fn uses_in(sentences: [Sentence], phrase: [Text]) -> Int {
  sentences.sum(sentence => uses_before(sentence, phrase, sentence.size))
}

// The uses that begin in the first `limit` words.
pub spec fn uses_before(sentence: [Text], phrase: [Text], limit: Int) -> Int {
  range_list(0, limit).count(start => is_at(phrase, sentence, start))
}

pub spec fn is_at(phrase: [Text], sentence: [Text], start: Int) -> Bool {
  1 <= phrase.size <= 3
    and 0 <= start
    and start + phrase.size <= sentence.size
    and phrase == sentence[start..start + phrase.size]
}

// Returns how many uses there are under each fingerprint.
pub fn count(sentences: [Sentence]) -> Map<Fingerprint, Int> {
  claim are_counts_of(result, sentences)

  var counts = Map<Fingerprint, Int>()
  listed = phrases_in(sentences)
  for done, phrase in listed {
    invariant every wanted: List<Text> {
      every key: Fingerprint {
        if every it in listed { (fingerprint(it) == key) == (it == wanted) } {
          (counts.get(key) else 0) == listed[..done].count(it => it == wanted)
        }
      }
    }

    counts.increment(fingerprint(phrase))
  }

  counts
}

pub spec fn are_counts_of(counts: Map<Fingerprint, Int>, sentences: [Sentence]) -> Bool {
  every phrase: List<Text> {
    if has_own_fingerprint(phrase, sentences) {
      (counts.get(fingerprint(phrase)) else 0) == uses_in(sentences, phrase)
    }
  }
}

// No other phrase in the sentences has the same fingerprint.
pub spec fn has_own_fingerprint(phrase: [Text], sentences: [Sentence]) -> Bool {
  phrase.size <= 3 and every other: List<Text> {
    if uses_in(sentences, other) > 0 and fingerprint(other) == fingerprint(phrase) {
      other == phrase
    }
  }
}

// A word or a phrase that could have been counted.
pub data Form { words: List<Text> } where 1 <= words.size <= max_words

pub type BadForm = no_words | too_long | crosses_sentences

pub fn Form.parse(typed: Str) -> Form {
  sentences = words.split(typed)
  if sentences.size > 1 { fail BadForm.crosses_sentences }
  sentence = sentences.first() else fail BadForm.no_words
  if sentence.size > max_words { fail BadForm.too_long }
  Form { words: sentence }
}

// Whether it has the other's words in a row.
pub fn Form.contains(self, other: Form) -> Bool {
  claim result == is_within(other.words, @words)

  for end in other.words.size..@words.size + 1 {
    if @words[end - other.words.size..end] == other.words { return true }
  }

  false
}

// As the trending list spells it, so that it can be asked for again.
pub fn Form.spelling(self) -> Text { words.join_exactly(@words) else words.join(@words) }

expect phrases_in(words.split("a b c d. e")).map(phrase => phrase.join(" "))
  == ["a", "a b", "a b c", "b", "b c", "b c d", "c", "c d", "d", "e"]

expect fingerprint(["a", "b"]) != fingerprint(["ab"])
expect Form.parse(" No, CAP! ").spelling() == "no cap"
expect Form.parse("มาOK").spelling() == "มาok"
expect Form.parse("_'Tis_ so").spelling() == "_'tis so"
expect Form.parse("no. cap") fails :crosses_sentences
expect Form.parse("?") fails :no_words
expect Form.parse("a b c d") fails :too_long
