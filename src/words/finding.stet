// Finds where a sentence's words begin and end.
part of words

// The sentence has been through `fold_text`, so it has only one kind of apostrophe.
fn written_words(sentence: Str) -> List<Str> {
  chars = unicode.char_indices(sentence).list()
  var found = List<Str>(), start = 0, current = Kind.gap
  for i, (at, c) in chars {
    kind = if is_made_emoji(c, sentence[at + c.utf8_size()..]) { Kind.gap } else { kind_of(c) }
    if extended(current, kind) is some(longer) {
      current = longer
      continue
    }

    if current is :letter and i + 1 < chars.size and joins(chars[i - 1].1, c, chars[i + 1].1) {
      continue
    }

    if current is not :gap { found.push(sentence[start..at]) }
    start = at
    current = kind
  }

  if current is not :gap { found.push(sentence[start..]) }
  found
}

// How a character takes part in a word.
type Kind =
  | letter      // It joins other letters. Digits and underscores are letters here.
  | katakana    // It only joins other katakana.
  | long_vowel  // It's part of a katakana word, but never leads into one.
  | voicing     // A half-width voicing mark. It joins katakana and long vowels on either side.
  | alone       // Its script has no spaces, and finding its words would take a dictionary.
  | mark        // It belongs to the character before it.
  | gap

// What kind a word is once the next character has joined it, or none if that doesn't.
table extended(word: Kind, next: Kind) -> Kind? {
  _           | :mark                                => word
  :letter     | :letter                              => word
  :katakana   | :katakana or :long_vowel or :voicing => word
  :long_vowel | :long_vowel or :voicing              => word
  :voicing    | :katakana or :long_vowel or :voicing => next
  _           | _                                    => none
}

fn kind_of(c: Char) -> Kind {
  if c is 'a'..='z' | 'A'..='Z' | '0'..='9' | '_' { return :letter }
  if Int(c) < 128 or c == '\u{200b}' { return :gap }  // That's the zero-width space.

  // Unicode gives these no script.
  if c is 'ー' | 'ｰ' { return :long_vowel }
  if c is '\u{ff9e}' | '\u{ff9f}' { return :voicing }
  if is_armenian_tone(c) { return :mark }
  category = unicode.category(c)
  if category is :other_symbol {
    return if styled_letter(c) is some(plain) { kind_in_script(plain) } else { :gap }
  }

  if category is :nonspacing_mark | :spacing_mark | :enclosing_mark | :format { return :mark }
  if not (unicode.is_letter(c) or category is :decimal_number | :letter_number) { return :gap }
  kind_in_script(c)
}

fn kind_in_script(letter: Char) -> Kind {
  match unicode.script(letter) {
    :katakana => :katakana
    :han | :hiragana | :thai | :lao | :khmer | :myanmar => :alone
    else => :letter
  }
}

// Whether punctuation is inside a word, as in "can't", "col·lecció" or "1,000.5".
fn joins(before: Char, c: Char, after: Char) -> Bool {
  match c {
    '\'' | '·' | '\u{05f3}' | '\u{05f4}' =>
      kind_of(after) is :letter and unicode.is_letter(styled_letter(after) else after)
    '.' | ',' => before.is_digit() and after.is_digit()
    else => false
  }
}

const emoji: List<Int> = unicode.property_ranges("Emoji") else panic("Unicode has that property")

const always_emoji: List<Int> =
  unicode.property_ranges("Emoji_Presentation") else panic("Unicode has that property")

// Some digits and letters are emoji if a keycap or an emoji selector follows.
fn is_made_emoji(c: Char, rest: Str) -> Bool {
  if Int(c) < 128 {
    return c.is_digit() and rest.trim_prefix("\u{fe0f}").starts_with("\u{20e3}")
  }

  rest.starts_with("\u{fe0f}") and is_in(emoji, c)
}

// Whether a word is only one letter of a real word, as in Thai or hiragana. A Chinese character has
// a meaning of its own, so it isn't.
pub fn is_fragment(word: Str) -> Bool {
  word.chars.first() is some(c) and kind_of(c) is :alone and unicode.script(c) is not :han
}
