expect shown(" ?! … 🙂") == ""
expect shown("No cap, that's RIZZ! Is it?") == "no cap that's rizz | is it"
expect shown("i said no. cap is a hat.cap it") == "i said no | cap is a hat | cap it"
expect shown("\"No.\" Cap left") == "no | cap left"
expect shown("A headline\r\nThe story") == "a headline | the story"
expect shown("Web 3.0 came in 2014. 5 left") == "web 3.0 came in 2014 | 5 left"
expect shown(".5 and 5.") == "5 and 5"
expect shown("«\u{202f}Wesh\u{202f}!\u{202f}» Quoi") == "wesh | quoi"
expect shown("内卷。躺平！") == "内 卷 | 躺 平"
expect shown("यह है। वह") == "यह है | वह"
expect shown("Τι κάνεις; Καλά είμαι.") == "τι κάνεισ | καλά είμαι"
expect shown("มา ลง") == "ม า | ล ง"
expect shown("ཀ་ཁ༎ག་ང") == "ཀ ཁ | ག ང"
expect shown("no; cap: a | b. Ναι, ναι") == "no cap a b | ναι ναι"

test "every kind of end mark parts two words, however it's spaced" {
  mark =
    each(".", "!", "?", "...", "…", "\n", "\r", "\u{2029}", "。", "？", "．", "؟", "।", "‽", "։")
  gap = each("", " ", "\" ", ") ")
  expect shown("no{mark}{gap}{each("cap", "Cap")}") == "no | cap"
}

test "what follows a full stop never joins what came before it" (first: Text, second: Text) {
  expect split("{first}. {second}") == split(first) + split(second)
}

// Unicode doesn't list these as ending a sentence, and phrases used to be counted across them.
test "every form of ellipsis ends a sentence, and so does a mark that's an emoji" {
  mark = each("⋯⋯", "‥", "︙", "︰", "᠁", "❗", "❗\u{fe0f}", "❕", "❓", "❔", "❢", "❣")
  expect shown("no{mark}cap") == "no | cap"
}

test "a character that's just another way to write end marks is one too" {
  for code in 128..0x2_0000 {
    c = Char.of(u32(code)) else continue
    if unicode.nfkc("{c}").chars.all(plain => is_end_mark(plain)) { expect is_end_mark(c) }
  }
}

// The commas, colons, semicolons and word dividers among Unicode's terminal punctuation.
fn is_pause(c: Char) -> Bool {
  Int(c) is 0x2c | 0x3a | 0x3b | 0x387 | 0x60c | 0x61b | 0x703..=0x70c | 0x7f8 | 0x830..=0x835
    | 0x838 | 0x83a..=0x83c | 0x1361 | 0x1363..=0x1366 | 0x16eb..=0x16ed | 0x17d6 | 0x1802 | 0x1804
    | 0x1808 | 0x1b5d | 0x1c3d..=0x1c3f | 0x2e41 | 0x2e4c | 0x2e4e | 0x2e4f | 0x3001 | 0xa4fe
    | 0xa60d | 0xa6f4..=0xa6f6 | 0xa9c7 | 0xfe50 | 0xfe51 | 0xfe54 | 0xfe55 | 0xff0c | 0xff1a
    | 0xff1b | 0xff64 | 0x1039f | 0x103d0 | 0x1091f | 0x1123a | 0x1144d | 0x1145a | 0x1145b
    | 0x115c4 | 0x115c5 | 0x11c43 | 0x12470..=0x12474 | 0x16b39 | 0x16e97 | 0x1da87 | 0x1da89
    | 0x1da8a
}

test "of the marks that can end something, a phrase only runs on across a pause" {
  wrong = chars_with("Terminal_Punctuation")
    .filter(c => shown("no{c}cap") != if is_pause(c) { "no cap" } else { "no | cap" })
  expect wrong.is_empty()
}

// For each language, a word and the ways that people type the end of a sentence.
const endings: List<(Text, List<Text>)> = [
  ("no", [".", "?", "!", "⋮", "🙹"]),
  ("ναι", [".", ";", "\u{37e}", "»;", ";;"]),
  ("այո", ["։", ":"]),
  ("हाँ", ["।", "|", " ||"]),
  ("হ্যাঁ", ["।", "|"]),
  ("ਹਾਂ", ["।", "|"]),
  ("ହଁ", ["।", "|"]),
  ("አዎ", ["።", "፡፡", "::"]),
  ("نعم", ["؟", "\u{6dd}"]),
  ("ใช่", [" ", "\u{a0}", "๚"]),
  ("ແມ່ນ", [" ", "."]),
  ("ⲥⲉ", ["⳾"]),
]

test "no language's sentences run together, even next to a borrowed word or once normalized" {
  (word, marks) = endings[each(0..endings.size)]
  for mark in marks {
    for (first, second) in [(word, word), ("{word}-ok", word), (word, "ok"), ("555", word)] {
      for text in ["{first}{mark}{second}", "{first}{mark} {second}"] {
        expect split(text) == split(first) + split(second)
        expect split(unicode.nfc(text)) == split(text)
      }
    }
  }
}
