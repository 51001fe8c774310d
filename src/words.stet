// Splits text into sentences and words. Passages and the terms that people look up both go through
// `split`, so they can't be spelled in different ways.
//
// Each part in words/ has one job: ending sentences, finding words, folding away the differences
// that don't make another word, and spelling words back.
//
// The stored counts were made by these rules. If the rules change, the passages have to be counted
// again.
part words/sentence_ends, words/finding, words/folding, words/spelling

import unicode
import ./dotted_i

// A sentence's words, in the spelling that they're counted under. None has a space in it.
pub type Sentence = List<Text>

// Sentences that have no words are left out.
pub fn split(typed: Str) -> List<Sentence> {
  var sentences = written_sentences(fold_text(typed)).map(it => words_in(it))
  sentences.retain(sentence => not sentence.is_empty())
  sentences
}

// `ranges` has the first and last code point of each range.
fn is_in(ranges: [Int], c: Char) -> Bool {
  ranges.chunks(2).any(range => range[0] <= Int(c) <= range[1])
}

fn words_in(sentence: Str) -> Sentence {
  var found = Sentence()
  for word in written_words(sentence) {
    // Folding can bring out a space, as in an Arabic ligature that stands for several words.
    for part in fold_word(word).words() {
      bare = part.trim_chars("_")  // as in _emphasis_
      if not bare.is_empty() { found.push(bare) }
    }
  }

  found
}
