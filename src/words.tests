fn shown(text: Str) -> Text { split(text).map(sentence => sentence.join(" ")).join(" | ") }

expect shown("") == ""
expect shown(" ?! … 🙂") == ""
expect shown("No cap, that's RIZZ! Is it?") == "no cap that's rizz | is it"
expect shown("i said no. cap is a hat.cap it") == "i said no | cap is a hat | cap it"
expect shown("\"No.\" Cap left") == "no | cap left"
expect shown("A headline\r\nThe story") == "a headline | the story"
expect shown("Web 3.0 came in 2014. 5 left") == "web 3.0 came in 2014 | 5 left"
expect shown(".5 and 5.") == "5 and 5"
expect shown("doom-scrolling #YOLO _so_ snake_case") == "doom scrolling yolo so snake_case"
expect shown("That’s ＲＩＺＺ 𝐫𝐢𝐳𝐳 ri\u{ad}zz rizz™") == "that's rizz rizz rizz rizz"
expect shown("Cafe\u{301} CAFÉ cafe Straße STRASSE") == "café café cafe strasse strasse"
expect shown("«\u{202f}Wesh\u{202f}!\u{202f}» Quoi") == "wesh | quoi"
expect shown("内卷。躺平！") == "内 卷 | 躺 平"
expect shown("यह है। वह") == "यह है | वह"
expect shown("'Rock'n'roll' dogs' 1,000.5 a,b Ann:rizz") == "rock'n'roll dogs 1,000.5 a b ann rizz"
expect shown("これはスーパーOK") == "こ れ は スーパー ok"
expect shown("so❤\u{fe0f}good\u{200b}now") == "so good now"

test "every kind of end mark parts two words, however it's spaced" {
  mark =
    each(".", "!", "?", "...", "…", "\n", "\r", "\u{2029}", "。", "？", "．", "؟", "।", "‽", "։")
  gap = each("", " ", "\" ", ") ")
  expect shown("no{mark}{gap}{each("cap", "Cap")}") == "no | cap"
}

test "what follows a full stop never joins what came before it" (first: Text, second: Text) {
  expect split("{first}. {second}") == split(first) + split(second)
}

test "a word is never empty, and never has a space" (text: Text) {
  for sentence in split(text) {
    expect not sentence.is_empty()
    expect sentence.all(word => not word.is_empty() and not word.has(' '))
  }
}

// Unicode doesn't list these as ending a sentence, and phrases used to be counted across them.
test "every form of ellipsis ends a sentence, and so does a mark that's an emoji" {
  mark = each("⋯⋯", "‥", "︙", "︰", "᠁", "❗", "❗\u{fe0f}", "❕", "❓", "❔", "❢", "❣")
  expect shown("no{mark}cap") == "no | cap"
}

test "a character that's just another way to write end marks is one too" {
  for code in 128..0x2_0000 {
    c = Char.of(u32(code)) else continue
    if unicode.nfkc("{c}").chars.all(plain => is_end_mark(plain)) { expect is_end_mark(c) }
  }
}

expect shown("Τι κάνεις; Καλά είμαι.") == "τι κάνεισ | καλά είμαι"
expect shown("มา ลง") == "ม า | ล ง"
expect shown("ཀ་ཁ༎ག་ང") == "ཀ ཁ | ག ང"
