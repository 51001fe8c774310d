// The short phrases that are counted, and the terms that look them up.
import sha256
import ./words { Sentence }

pub const max_words = 3

// Stands for some words in a table's key. Keys aren't private, so they don't spell out the text,
// and one long word can't make a key too large.
pub type Fingerprint = [u8; 16]

pub fn fingerprint(phrase: [Text]) -> Fingerprint {
  digest = sha256.sha256(phrase.join(" "))
  var start: Fingerprint = [0; 16]
  for i in 0..start.size { start[i] = digest[i] }
  start
}

// Returns each use of a phrase of up to `max_words` words. Uses may overlap, so "ha ha ha" has
// "ha ha" twice.
pub fn phrases_in(sentences: [Sentence]) -> List<[Text]> {
  claim every phrase in result {
    any sentence in sentences { is_within(phrase, sentence) }
  }

  var found = List<[Text]>()
  for sentence in sentences {
    for start in 0..sentence.size {
      for end in start + 1..min(start + max_words, sentence.size) + 1 {
        found.push(sentence[start..end])
      }
    }
  }

  found
}

spec fn is_within(phrase: [Text], sentence: [Text]) -> Bool {
  any start in 0..sentence.size {
    start + phrase.size <= sentence.size and phrase == sentence[start..start + phrase.size]
  }
}

// A word or a phrase that could have been counted.
pub data Term { words: List<Text> } where 1 <= words.size <= max_words

pub type BadTerm = no_words | too_long | crosses_sentences

pub fn Term.parse(typed: Str) -> Term {
  sentences = words.split(typed)
  if sentences.size > 1 { fail BadTerm.crosses_sentences }
  sentence = sentences.first() else fail BadTerm.no_words
  if sentence.size > max_words { fail BadTerm.too_long }
  Term { words: sentence }
}

pub fn Term.spelling(self) -> Text { @words.join(" ") }

expect phrases_in(words.split("a b c d. e")).map(phrase => phrase.join(" "))
  == ["a", "a b", "a b c", "b", "b c", "b c d", "c", "c d", "d", "e"]

expect fingerprint(["a", "b"]) != fingerprint(["ab"])
expect Term.parse(" No, CAP! ").spelling() == "no cap"
expect Term.parse("no. cap") fails :crosses_sentences
expect Term.parse("?") fails :no_words
expect Term.parse("a b c d") fails :too_long
