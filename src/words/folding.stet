// All that's read alike in words. It's dropped in two steps, by `fold_text` before any sentence or
// word is looked for, and then by `fold_word` from each word that's found.
part of words

// The Arabic stretch mark. It only makes a word look wider.
const tatweel = '\u{640}'

// Writes each apostrophe as ', and drops the tatweel. Unicode calls ʼ and the tatweel letters, so
// if they were left until later they would change which words are found.
fn fold_text(typed: Str) -> Text {
  if typed.is_ascii() { return typed }
  var plain = ""
  for c in typed.chars {
    match c {
      '‘' | '’' | 'ʼ' | '＇' => plain.push('\'')
      'ŉ' => plain.add("'n")  // It's ʼn as one character.
      else => if c != tatweel { plain.push_char(c) }
    }
  }

  plain
}

// Drops case, the style and width of letters, tones, invisible characters and the dot of İ. Accents
// are kept.
fn fold_word(word: Str) -> Text {
  if word.is_ascii() { return word.lower_ascii() }
  var plain = ""
  for c in unstyled(word).chars {
    // Taking the style off an Arabic vowel, such as ﹷ, can bring out another tatweel.
    if not (unicode.is_default_ignorable(c) or is_armenian_tone(c) or c == tatweel) {
      plain.push_char(c)
    }
  }

  dotted_i.undot(unicode.nfc(unicode.fold_full(plain)))
}

// These are written over a word's stressed vowel, as to make it a question.
fn is_armenian_tone(c: Char) -> Bool { c is '՛' | '՜' | '՞' }

// The letter that a symbol such as ⓐ stands for.
fn styled_letter(symbol: Char) -> Char? {
  [plain] = unicode.nfkc("{symbol}").char_list() else return none
  if unicode.is_letter(plain) and not is_in(always_emoji, symbol) { plain } else { none }
}

// NFKC, but for Korean's lone letters, as in "ㅋㅋㅠㅠ". It would make them the parts of a
// syllable.
fn unstyled(word: Str) -> Text {
  var plain = "", start = 0
  for (at, c) in unicode.char_indices(word) {
    letter = korean_letter(c) else continue
    plain.add(unicode.nfkc(word[start..at]))
    plain.push_char(letter)
    start = at + c.utf8_size()
  }

  plain.add(unicode.nfkc(word[start..]))
  plain
}

// The full-width form of a lone Korean letter. The half-width ones are in the same order, with
// gaps.
fn korean_letter(c: Char) -> Char? {
  (first, first_full_width) = match c {
    '\u{3131}'..='\u{3163}' | '\u{3165}'..='\u{318e}' => return c
    '\u{ffa1}'..='\u{ffbe}' => ('\u{ffa1}', 'ㄱ')
    '\u{ffc2}'..='\u{ffc7}' => ('\u{ffc2}', 'ㅏ')
    '\u{ffca}'..='\u{ffcf}' => ('\u{ffca}', 'ㅕ')
    '\u{ffd2}'..='\u{ffd7}' => ('\u{ffd2}', 'ㅛ')
    '\u{ffda}'..='\u{ffdc}' => ('\u{ffda}', 'ㅡ')
    else => return none
  }

  Char.of(u32(Int(first_full_width) + Int(c) - Int(first)))
}
