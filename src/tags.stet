// The names that passages are tagged with: sources, regions and genres.
import unicode
import ./dotted_i

// A name as a caller typed it.
pub type Tag = Text
  where it.char_count() <= 200 and not key(it).is_empty(), "must have 1 to 200 characters"

// The one spelling under which a name is stored and looked up. Without it, "The Times" and
// "the  times" would pass for two independent sources.
pub fn key(name: Str) -> Text {
  var visible = ""
  for c in name.chars {
    if not unicode.is_default_ignorable(c) { visible.push_char(c) }
  }

  // The marks come last, since losing its case can give a name one: ŉ becomes ʼn.
  with_plain_marks(dotted_i.undot(unicode.name_key(unicode.words(visible).join(" "))))
}

// Keyboards and editors differ in which quotes and dashes they type.
//
// corpus_upgrades.stet calls this too, so a change here changes how the first release's folders
// open, but not those that were already upgraded. To read another mark alike, leave this as it is,
// and add a step to `key` and a row version that takes the same step.
pub fn with_plain_marks(name: Str) -> Text {
  var plain = ""
  for c in name.chars {
    plain.push_char(match c {
      '‘' | '’' | 'ʼ' | '＇' => '\''
      '“' | '”' => '"'
      '‐' | '‑' | '‒' | '–' | '—' | '−' => '-'
      else => c
    })
  }

  plain
}

expect key(" The \u{a0} Ti\u{200b}mes\n") == "the times"
expect key("Que\u{301}bec") == key("QUÉBEC")
expect Tag.of(" \u{200b}") is none
