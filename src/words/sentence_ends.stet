// Finds where sentences end.
part of words

// Returns the text between one end and the next, even where that has no words.
fn written_sentences(text: Str) -> List<Text> {
  var found = List<Text>(), start = 0, previous = ' '
  for (at, c) in unicode.char_indices(text) {
    end = at + c.utf8_size()
    if (is_end_mark(c) and not is_decimal_point(text, at))
        or (c.is_space() and is_end_space(previous, text[end..])) {
      add_split_at_stand_ins(edit found, text[start..at])
      start = end
    }

    previous = c
  }

  add_split_at_stand_ins(edit found, text[start..])
  found
}

const terminals: List<Int> =
  unicode.property_ranges("Sentence_Terminal") else panic("Unicode has that property")

// Unicode's own sentence rules read on past a full stop if a lowercase letter follows. New words
// turn up in just such informal writing, so here every mark ends a sentence, even in "Dr. Who".
// Missing a phrase does less harm than making one up.
fn is_end_mark(c: Char) -> Bool {
  match c {
    '.' | '!' | '?' => true
    '\n'..='\r' | '\u{85}' | '\u{2028}' | '\u{2029}' => true              // line breaks
    '…' | '⋯' | '⋮' | '⋰' | '⋱' | '‥' | '︙' | '︰' | '\u{1801}' => true  // ellipses
    '❓' | '❔' | '❕' | '❗' | '❢' | '❣' | '🙹'..='🙻' => true
    else => Int(c) > 127 and (is_unlisted_terminal(c) or is_in(terminals, c))
  }
}

// Marks that `terminals` lacks, though they end a sentence, or a verse or a section.
fn is_unlisted_terminal(c: Char) -> Bool {
  match Int(c) {
    0x37e | 0x2cfe => true  // the Greek question mark and the Coptic full stop
    0x109f | 0xaa77 | 0x16e9a => true  // Shan, Aiton and Medefaidrin exclamation marks
    0xf08 | 0xf0d..=0xf12 | 0x11c71 => true  // shads, as in Tibetan
    0x5c3 | 0x6dd | 0x8e2 => true  // the end of a Hebrew or an Arabic verse
    0xe5a | 0xe5b | 0x17da | 0xaadf | 0x1805 => true  // Thai, Khmer, Tai Viet and Mongolian
    0x10fb | 0x1360 | 0x1a1f | 0xa95f | 0x11140 | 0x11175 | 0x11fff => true  // section marks
    0x85e | 0x10857 | 0x10af0..=0x10af5 | 0x10b3a..=0x10b3f | 0x10b99..=0x10b9c => true  // ancient
    0x11049..=0x1104d | 0x11aa1 | 0x11aa2 => true  // Brahmi and Soyombo
    else => false
  }
}

fn is_decimal_point(text: Str, at: Int) -> Bool {
  text[at] == '.' and text.get(at - 1) is some('0'..='9') and text.get(at + 1) is some('0'..='9')
}

// Thai and Lao have no space between words, and put one between sentences.
fn is_end_space(before: Char, rest: Str) -> Bool {
  is_thai_or_lao(before) or (rest.chars.first() is some(after) and is_thai_or_lao(after))
}

fn is_thai_or_lao(c: Char) -> Bool { unicode.script(c) is :thai | :lao }

// Marks that are only a pause in English, but that people type to end a sentence in these scripts.
const stand_ins: List<(Text, List<unicode.Script>)> = [
  (";", [:greek]),
  (":", [:armenian]),
  ("|", [:devanagari, :bengali, :gurmukhi, :oriya]),
  ("::", [:ethiopic]),
  ("፡፡", [:ethiopic]),
]

// The text has no end mark. Any letter in it tells its script, since the word next to a stand-in
// may be a borrowed one.
fn add_split_at_stand_ins(edit found: List<Text>, text: Str) {
  if text.is_ascii() { return found.push(text) }
  var marked: Text = text
  for (mark, scripts) in stand_ins {
    if text.contains(mark) and text.chars.any(c => scripts.has(unicode.script(c))) {
      marked = marked.replace(mark, "\n")
    }
  }

  for sentence in marked.split('\n') { found.push(sentence) }
}
