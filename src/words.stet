// Splits text into sentences and words. Passages and the terms that people look up both go through
// `split`, so they can't be spelled in different ways.
//
// The stored counts were made by these rules. If the rules change, the passages have to be counted
// again.
part words/sentence_ends, words/spelling

import unicode
import ./dotted_i

// A sentence's words, in the spelling that they're counted under. None has a space in it.
pub type Sentence = List<Text>

// Sentences that have no words are left out.
pub fn split(typed: Str) -> List<Sentence> {
  var sentences = written_sentences(without_false_letters(typed)).map(it => words_in(it))
  sentences.retain(sentence => not sentence.is_empty())
  sentences
}

// The Arabic stretch mark. It only makes a word look wider.
const tatweel = '\u{640}'

// Unicode calls the tatweel and the apostrophe ʼ letters, and ŉ is ʼn as one character. They're
// dealt with first, so that no rule for sentences or words takes them for letters.
fn without_false_letters(text: Str) -> Text {
  text.replace("{tatweel}", "").replace("ŉ", "ʼn").replace("ʼ", "’")
}

fn is_in(ranges: [Int], c: Char) -> Bool {
  ranges.chunks(2).any(range => range[0] <= Int(c) <= range[1])
}

fn words_in(sentence: Str) -> Sentence {
  var found = Sentence()
  for word in written_words(sentence) {
    // Folding can bring out a space, as in an Arabic ligature that stands for several words.
    for part in fold(word).words() {
      bare = part.trim_chars("_")  // as in _emphasis_
      if not bare.is_empty() { found.push(bare) }
    }
  }

  found
}

// How a character takes part in a word.
type Kind =
  | letter      // It joins other letters. Digits and underscores are letters here.
  | katakana    // It only joins other katakana.
  | long_vowel  // It's part of a katakana word, but never leads into one.
  | voicing     // A half-width voicing mark. It joins katakana and long vowels on either side.
  | alone       // Its script has no spaces, and finding its words would take a dictionary.
  | mark        // It belongs to the character before it.
  | gap

// What kind a word is once the next character has joined it, or none if that doesn't.
table extended(word: Kind, next: Kind) -> Kind? {
  _           | :mark                                => word
  :letter     | :letter                              => word
  :katakana   | :katakana or :long_vowel or :voicing => word
  :long_vowel | :long_vowel or :voicing              => word
  :voicing    | :katakana or :long_vowel or :voicing => next
  _           | _                                    => none
}

fn kind_of(c: Char) -> Kind {
  if c is 'a'..='z' | 'A'..='Z' | '0'..='9' | '_' { return :letter }
  if Int(c) < 128 or c == '\u{200b}' { return :gap }  // That's the zero-width space.

  // Unicode gives these no script.
  if c is 'ー' | 'ｰ' { return :long_vowel }
  if c is '\u{ff9e}' | '\u{ff9f}' { return :voicing }
  if is_armenian_tone(c) { return :mark }
  category = unicode.category(c)
  if category is :other_symbol {
    return if styled_letter(c) is some(plain) { kind_in_script(plain) } else { :gap }
  }

  if category is :nonspacing_mark | :spacing_mark | :enclosing_mark | :format { return :mark }
  if not (unicode.is_letter(c) or category is :decimal_number | :letter_number) { return :gap }
  kind_in_script(c)
}

fn kind_in_script(letter: Char) -> Kind {
  match unicode.script(letter) {
    :katakana => :katakana
    :han | :hiragana | :thai | :lao | :khmer | :myanmar => :alone
    else => :letter
  }
}

// These are written over a word's stressed vowel, as to make it a question.
fn is_armenian_tone(c: Char) -> Bool { c is '՛' | '՜' | '՞' }

// The letter that a symbol such as ⓐ stands for.
fn styled_letter(symbol: Char) -> Char? {
  [plain] = unicode.nfkc("{symbol}").char_list() else return none
  if unicode.is_letter(plain) and not is_in(always_emoji, symbol) { plain } else { none }
}

const emoji: List<Int> = unicode.property_ranges("Emoji") else panic("Unicode has that property")

const always_emoji: List<Int> =
  unicode.property_ranges("Emoji_Presentation") else panic("Unicode has that property")

// Some digits and letters are emoji if a keycap or an emoji selector follows.
fn is_made_emoji(c: Char, rest: Str) -> Bool {
  if Int(c) < 128 {
    return c.is_digit() and rest.trim_prefix("\u{fe0f}").starts_with("\u{20e3}")
  }

  rest.starts_with("\u{fe0f}") and is_in(emoji, c)
}

// Whether a word is only one letter of a real word. A Chinese character has a meaning of its own,
// so it isn't.
pub fn is_lone_letter(word: Str) -> Bool {
  word.chars.first() is some(c) and kind_of(c) is :alone and unicode.script(c) is not :han
}

// Whether punctuation is inside a word, as in "can't", "col·lecció" or "1,000.5".
fn joins(before: Char, c: Char, after: Char) -> Bool {
  match c {
    '\'' | '‘' | '’' | '＇' | '·' | '\u{05f3}' | '\u{05f4}' =>
      kind_of(after) is :letter and unicode.is_letter(styled_letter(after) else after)
    '.' | ',' => before.is_digit() and after.is_digit()
    else => false
  }
}

fn written_words(sentence: Str) -> List<Str> {
  chars = unicode.char_indices(sentence).list()
  var found = List<Str>(), start = 0, current = Kind.gap
  for i, (at, c) in chars {
    kind = if is_made_emoji(c, sentence[at + c.utf8_size()..]) { Kind.gap } else { kind_of(c) }
    if extended(current, kind) is some(longer) {
      current = longer
      continue
    }

    if current is :letter and i + 1 < chars.size and joins(chars[i - 1].1, c, chars[i + 1].1) {
      continue
    }

    if current is not :gap { found.push(sentence[start..at]) }
    start = at
    current = kind
  }

  if current is not :gap { found.push(sentence[start..]) }
  found
}

// Drops the differences that don't make another word: case, styled and full-width letters, curly
// apostrophes, tones, invisible characters and the tatweel in a styled vowel. Accents are kept.
fn fold(word: Str) -> Text {
  if word.is_ascii() { return word.lower_ascii() }
  var plain = ""
  for c in unstyled(word).chars {
    if c is '‘' | '’' {
      plain.push('\'')
    } else if not (unicode.is_default_ignorable(c) or is_armenian_tone(c) or c == tatweel) {
      plain.push_char(c)
    }
  }

  dotted_i.undot(unicode.nfc(unicode.fold_full(plain)))
}

// NFKC, but for Korean's lone letters, as in "ㅋㅋㅠㅠ". It would make them the parts of a
// syllable.
fn unstyled(word: Str) -> Text {
  var plain = "", start = 0
  for (at, c) in unicode.char_indices(word) {
    letter = korean_letter(c) else continue
    plain.add(unicode.nfkc(word[start..at]))
    plain.push_char(letter)
    start = at + c.utf8_size()
  }

  plain.add(unicode.nfkc(word[start..]))
  plain
}

// The full-width form of a lone Korean letter. The half-width ones are in the same order, with
// gaps.
fn korean_letter(c: Char) -> Char? {
  (first, first_full_width) = match c {
    '\u{3131}'..='\u{3163}' | '\u{3165}'..='\u{318e}' => return c
    '\u{ffa1}'..='\u{ffbe}' => ('\u{ffa1}', 'ㄱ')
    '\u{ffc2}'..='\u{ffc7}' => ('\u{ffc2}', 'ㅏ')
    '\u{ffca}'..='\u{ffcf}' => ('\u{ffca}', 'ㅕ')
    '\u{ffd2}'..='\u{ffd7}' => ('\u{ffd2}', 'ㅛ')
    '\u{ffda}'..='\u{ffdc}' => ('\u{ffda}', 'ㅡ')
    else => return none
  }

  Char.of(u32(Int(first_full_width) + Int(c) - Int(first)))
}
