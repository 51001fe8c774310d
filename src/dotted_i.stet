// In Turkish, İ is the capital of i. Unicode folds it to an i with a second dot, which would be
// another letter.
import unicode

const dot_above = '\u{307}'

// Takes any added dot off each i. The text has to be in lower case and in NFC, and it stays so.
//
// corpus_upgrades.stet calls this too, so a change here changes how older releases' folders open,
// but not those that were already upgraded. For a new rule about names, leave this as it is, and
// add a step to `tags.key` and a row version that takes the same step.
pub fn undot(text: Str) -> Text {
  if not text.contains("{dot_above}") { return text }
  var kept = "", is_on_i = false
  for c in unicode.nfd(text).chars {
    if is_on_i and c == dot_above { continue }
    is_on_i = c == 'i' or (is_on_i and is_sorted_before_dot(c))
    kept.push_char(c)
  }

  unicode.nfc(kept)
}

// Normalizing puts some marks, such as those under a letter, between it and its dot.
fn is_sorted_before_dot(c: Char) -> Bool { unicode.nfd("{dot_above}{c}") != "{dot_above}{c}" }

expect undot("i\u{307}yi\u{307}\u{307}") == "iyi"
expect undot("i\u{307}\u{301} ị\u{307}") == "í ị"
expect undot("í\u{307} iż ix\u{323}\u{307}") == unicode.nfc("í\u{307} iż ix\u{323}\u{307}")
