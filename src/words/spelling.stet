// Writes words back as text, for a reply.
part of words

// Writes words as one phrase, with no space where that would end the sentence.
pub fn join(phrase: [Text]) -> Text {
  var text = ""
  for word in phrase {
    if text.chars.last() is some(before) and not is_end_space(before, word) { text.push(' ') }
    text.add(word)
  }

  text
}

// Writes words so that `split` reads them back as the same ones, which it doesn't always do with
// what `join` writes. No words of `split`'s are known for which this is none.
pub fn join_exactly(phrase: [Text]) -> Text? {
  claim if result is some(text) { reads_as(text, phrase) }

  plain = join(phrase)
  if reads_as(plain, phrase) { return plain }
  typed = phrase.filter_map(word => ways_to_type(word).filter(it => reads_as(it, [word])).first())
  [join(typed), typed.join("-")].first_where(it => reads_as(it, phrase))
}

pub fn reads_as(text: Str, phrase: [Text]) -> Bool { split(text) is [only] and only == phrase }

// Each of these begins a word, and folds to something that would be read as two, or as a mark on
// the word before.
const compound_letters: List<Text> = ["ำ", "ຳ", "ໜ", "ໝ", "ゟ", "ﾞ", "ﾟ"]

// It counts as a letter in finding words, and folding then drops it.
const invisible_letter = '\u{3164}'

// What may have been folded into this word, plainest first.
fn ways_to_type(word: Str) -> List<Text> {
  var ways = List<Text>()

  // The Greek iota subscript is a mark in a word of any script, but it folds to a letter.
  for way in [copy word, unicode.nfd(word).replace("ι", "\u{345}\u{200d}")] {
    ways.push(way)
    for letter in compound_letters {
      (before, after) = way.cut_text(fold_word(letter))
      if after is some(rest) { ways.push("{letter}{before}{rest}") }
    }
  }

  // A mark or an apostrophe is only in a word if it has letters around it, as in _'tis_.
  var padded = "_"
  for c in word.chars {
    if c == '\u{20e3}' { padded.push_char(invisible_letter) }  // or the digit before is an emoji
    padded.push_char(c)
    if joins(' ', c, invisible_letter) { padded.push_char(invisible_letter) }
  }

  ways + ["_{word}", padded]
}
