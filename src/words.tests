import random
import ./phrases

fn shown(text: Str) -> Text { split(text).map(sentence => sentence.join(" ")).join(" | ") }

expect shown("") == ""
expect shown(" ?! … 🙂") == ""
expect shown("No cap, that's RIZZ! Is it?") == "no cap that's rizz | is it"
expect shown("i said no. cap is a hat.cap it") == "i said no | cap is a hat | cap it"
expect shown("\"No.\" Cap left") == "no | cap left"
expect shown("A headline\r\nThe story") == "a headline | the story"
expect shown("Web 3.0 came in 2014. 5 left") == "web 3.0 came in 2014 | 5 left"
expect shown(".5 and 5.") == "5 and 5"
expect shown("doom-scrolling #YOLO _so_ snake_case") == "doom scrolling yolo so snake_case"
expect shown("That’s ＲＩＺＺ 𝐫𝐢𝐳𝐳 ri\u{ad}zz rizz™") == "that's rizz rizz rizz rizz"
expect shown("Cafe\u{301} CAFÉ cafe Straße STRASSE") == "café café cafe strasse strasse"
expect shown("«\u{202f}Wesh\u{202f}!\u{202f}» Quoi") == "wesh | quoi"
expect shown("内卷。躺平！") == "内 卷 | 躺 平"
expect shown("यह है। वह") == "यह है | वह"
expect shown("'Rock'n'roll' dogs' 1,000.5 a,b Ann:rizz") == "rock'n'roll dogs 1,000.5 a b ann rizz"
expect shown("a1·b a·1 ·a· 内·卷 ア·ア") == "a1·b a 1 a 内 卷 ア ア"
expect shown("これはスーパーOK") == "こ れ は スーパー ok"
expect shown("so❤\u{fe0f}good\u{200b}now") == "so good now"

test "every kind of end mark parts two words, however it's spaced" {
  mark =
    each(".", "!", "?", "...", "…", "\n", "\r", "\u{2029}", "。", "？", "．", "؟", "।", "‽", "։")
  gap = each("", " ", "\" ", ") ")
  expect shown("no{mark}{gap}{each("cap", "Cap")}") == "no | cap"
}

test "what follows a full stop never joins what came before it" (first: Text, second: Text) {
  expect split("{first}. {second}") == split(first) + split(second)
}

test "a word is never empty, and never has a space" (text: Text) {
  for sentence in split(text) {
    expect not sentence.is_empty()
    expect sentence.all(word => not word.is_empty() and not word.has(' '))
  }
}

// Unicode doesn't list these as ending a sentence, and phrases used to be counted across them.
test "every form of ellipsis ends a sentence, and so does a mark that's an emoji" {
  mark = each("⋯⋯", "‥", "︙", "︰", "᠁", "❗", "❗\u{fe0f}", "❕", "❓", "❔", "❢", "❣")
  expect shown("no{mark}cap") == "no | cap"
}

test "a character that's just another way to write end marks is one too" {
  for code in 128..0x2_0000 {
    c = Char.of(u32(code)) else continue
    if unicode.nfkc("{c}").chars.all(plain => is_end_mark(plain)) { expect is_end_mark(c) }
  }
}

expect shown("Τι κάνεις; Καλά είμαι.") == "τι κάνεισ | καλά είμαι"
expect shown("มา ลง") == "ม า | ล ง"
expect shown("ཀ་ཁ༎ག་ང") == "ཀ ཁ | ག ང"

// The commas, colons, semicolons and word dividers among Unicode's terminal punctuation.
fn is_pause(c: Char) -> Bool {
  Int(c) is 0x2c | 0x3a | 0x3b | 0x387 | 0x60c | 0x61b | 0x703..=0x70c | 0x7f8 | 0x830..=0x835
    | 0x838 | 0x83a..=0x83c | 0x1361 | 0x1363..=0x1366 | 0x16eb..=0x16ed | 0x17d6 | 0x1802 | 0x1804
    | 0x1808 | 0x1b5d | 0x1c3d..=0x1c3f | 0x2e41 | 0x2e4c | 0x2e4e | 0x2e4f | 0x3001 | 0xa4fe
    | 0xa60d | 0xa6f4..=0xa6f6 | 0xa9c7 | 0xfe50 | 0xfe51 | 0xfe54 | 0xfe55 | 0xff0c | 0xff1a
    | 0xff1b | 0xff64 | 0x1039f | 0x103d0 | 0x1091f | 0x1123a | 0x1144d | 0x1145a | 0x1145b
    | 0x115c4 | 0x115c5 | 0x11c43 | 0x12470..=0x12474 | 0x16b39 | 0x16e97 | 0x1da87 | 0x1da89
    | 0x1da8a
}

fn chars_with(property: Str) -> List<Char> {
  ranges = unicode.property_ranges(property) else panic("Unicode has that property")
  var found = List<Char>()
  for range in ranges.chunks(2) {
    for code in range[0]..=range[1] { found.push(Char.of(u32(code)) else continue) }
  }

  found
}

test "of the marks that can end something, a phrase only runs on across a pause" {
  wrong = chars_with("Terminal_Punctuation")
    .filter(c => shown("no{c}cap") != if is_pause(c) { "no cap" } else { "no | cap" })
  expect wrong.is_empty()
}

// For each language, a word and the ways that people type the end of a sentence.
const endings: List<(Text, List<Text>)> = [
  ("no", [".", "?", "!", "⋮", "🙹"]),
  ("ναι", [".", ";", "\u{37e}", "»;", ";;"]),
  ("այո", ["։", ":"]),
  ("हाँ", ["।", "|", " ||"]),
  ("হ্যাঁ", ["।", "|"]),
  ("ਹਾਂ", ["।", "|"]),
  ("ହଁ", ["।", "|"]),
  ("አዎ", ["።", "፡፡", "::"]),
  ("نعم", ["؟", "\u{6dd}"]),
  ("ใช่", [" ", "\u{a0}", "๚"]),
  ("ແມ່ນ", [" ", "."]),
  ("ⲥⲉ", ["⳾"]),
]

test "no language's sentences run together, even next to a borrowed word or once normalized" {
  (word, marks) = endings[each(0..endings.size)]
  for mark in marks {
    for (first, second) in [(word, word), ("{word}-ok", word), (word, "ok"), ("555", word)] {
      for text in ["{first}{mark}{second}", "{first}{mark} {second}"] {
        expect split(text) == split(first) + split(second)
        expect split(unicode.nfc(text)) == split(text)
      }
    }
  }
}

expect shown("no; cap: a | b. Ναι, ναι") == "no cap a b | ναι ναι"

expect shown("no ⓒⓐⓟ here") == "no cap here"
expect shown("ℹ\u{fe0f} am 1\u{fe0f}\u{20e3} here") == "am here"
expect shown("Ինչպե՞ս ես") == "ինչպես ես"

test "a symbol that's a styled letter is counted as that letter" {
  emoji = Set.of(chars_with("Emoji_Presentation"))
  wrong = chars_with("So").filter(c => {
    plain = unicode.nfkc("{c}")
    plain.char_count() == 1
      and plain.chars.all(it => unicode.is_letter(it))
      and not emoji.has(c)
      and split("a{c}{c} {c}'{c}") != split("a{plain}{plain} {plain}'{plain}")
  })

  expect wrong.is_empty()
}

test "no emoji is a word, or part of one" {
  wrong = chars_with("Emoji").filter(c => {
    emoji = if Int(c) < 128 { "{c}\u{fe0f}\u{20e3}" } else { "{c}\u{fe0f}" }
    split("no{emoji}cap {emoji}").flat_map(sentence => sentence) != ["no", "cap"]
  })

  expect wrong.is_empty()
}

test "a mark that's written inside a word doesn't make it another word" {
  expect shown("can{each("’", "‘", "＇")}t") == "can't"
  expect shown("ո{each("՛", "՜", "՞")}չ") == "ոչ"
}

fn retyped(text: Str) -> Text? { join_exactly(split(text)[0]) }

expect retyped("No, CAP") == "no cap"
expect retyped("ปัง") == "ปัง"
expect retyped("น้ำ") == "น้ำ"
expect retyped("ໝາ") == "ໝາ"
expect retyped("_'Tis_ so") == "_'tis so"
expect retyped("a\u{e31}-b") == "a\u{e31}-b"

fn can_all_be_retyped(text: Str) -> Bool {
  phrases.phrases_in(split(text)).all(phrase => {
    join_exactly(phrase) is some(typed) and split(typed) == [copy phrase]
  })
}

test "every character that folding changes can be typed back, wherever it stands" {
  wrong = chars_with("Changes_When_NFKC_Casefolded").filter(c => {
    unicode.category(c) is not :unassigned
      and not can_all_be_retyped("{c}. a{c}1. 1{c}\u{301}. ア{c}ア. ก{c}{c}")
  })

  expect wrong.is_empty()
}

// Letters that fold oddly, marks, invisible characters, and what can stand inside a word.
const awkward = "aAiI1１_'’ʼ·,. -ŀŉİǰßᾳͺกำຳໜゟりアｶﾞﾟー内ⓐ㋐ﷺﹰﹷﱞ\u{640}\u{307}\u{323}\u{5f3}\u{301}\u{334}\u{345}\u{e31}\u{3099}\u{20e3}\u{fe0f}\u{200d}\u{3164}\u{1100}\u{1161}가ㄳㅠﾾ՞ℹ"

// Up to `most` of these characters, in any order.
fn drawn_from(alphabet: Str, most: Int, edit rng: random.Rng) -> Text {
  chars = alphabet.char_list()
  List.filled_by(rng.below(most + 1), _ => "{chars[rng.below(chars.size)]}").join("")
}

test "any phrase of awkward characters can be typed back" (seed: u64) {
  var rng = random.new(seed)
  for _ in 0..60 { expect can_all_be_retyped(drawn_from(awkward, 8, edit rng)) }
}

test "any phrase of any text can be typed back" (text: Text) { expect can_all_be_retyped(text) }

// The ways in each list are one thing to a reader, so no count may tell them apart.
const alike: List<List<Text>> = [
  ["i", "I", "İ", "i\u{307}", "I\u{307}", "İ\u{307}", "Ｉ\u{307}"],
  ["ị", "İ\u{323}", "Ị\u{307}"],
  ["’", "\u{2bc}"],
  ["’n", "ŉ"],
  ["", "\u{640}", "\u{640}\u{640}"],
  ["ب\u{64e}", "ب\u{640}\u{64e}", "بﹷ"],
]

test "ways to type the same thing give the same words, whatever is around them" (seed: u64) {
  var rng = random.new(seed)
  for _ in 0..20 {
    (before, after) = (drawn_from(awkward, 3, edit rng), drawn_from(awkward, 3, edit rng))
    for ways in alike {
      for way in ways[1..] {
        expect split("{before}{way}{after}") == split("{before}{ways[0]}{after}")
      }
    }
  }
}

test "a letter is the same word in either case, but for ı" {
  wrong = chars_with("Ll").filter(c => {
    capital = unicode.upper("{c}")
    split("{c} a{c}a") != split("{capital} a{capital}a")
  })

  expect wrong == ['ı']
}

test "a dot is an accent unless it's right over an i" {
  word = each("ż", "ı\u{307}", "í\u{307}", "j\u{307}", "iż")
  expect shown(word) == word
}

test "a long vowel mark only joins katakana to katakana, whatever it draws out" (seed: u64) {
  var rng = random.new(seed)
  for _ in 0..20 {
    (before, after) = (drawn_from(awkward, 3, edit rng), drawn_from(awkward, 3, edit rng))
    long = ["ー", "ｰ"][rng.below(2)] + drawn_from("ーｰﾞ\u{200d}", 3, edit rng)
    next = ["ラ", "ﾗ", "㋶"][rng.below(3)] + after
    for other in ["げ", "あ\u{3099}", "あﾞ", "内", "o", "1", " ", "・", "。", "ア "] {
      expect split("{before}{other}{long}{next}") == split("{before}{other}{long} {next}")
    }

    for katakana in ["ゲ", "ｹﾞ", "ケ\u{3099}", "㋘"] { expect split("{katakana}{long}ラ") is [[_]] }
  }
}

expect shown("ーラ あーー あｰﾞ") == "ー ラ あ ーー あ ー\u{3099}"

fn chars_from(first: Char, last: Char) -> List<Char> {
  List.filled_by(Int(last) - Int(first) + 1, i => Int(first) + i).filter_map(it => Char.of(u32(it)))
}

fn korean_letters() -> List<Char> {
  chars_from('\u{3131}', '\u{318e}').filter(c => c != '\u{3164}')
}

test "a lone Korean letter stays itself beside any other letter, syllable or part of one" {
  letters = korean_letters()
  others = letters + chars_from('\u{1100}', '\u{11ff}') + "가각휴a1".char_list()
  for c in letters {
    wrong = others.filter(other => {
      text = "{other}{c}{other}"
      not unicode.is_default_ignorable(other) and shown(text) != text
    })

    expect wrong.is_empty()
  }
}

test "a half-width Korean letter is the full-width one" {
  letters = korean_letters()
  for half in chars_from('\u{ffa1}', '\u{ffdc}').filter(c => unicode.is_letter(c)) {
    [full] = letters.filter(c => unicode.nfkc("{c}") == unicode.nfkc("{half}"))
      else panic("it has one full-width form")
    expect shown("가{half}{half}ㅏ") == "가{full}{full}ㅏ"
  }
}

test "every syllable is itself when it's decomposed, even between lone letters" {
  wrong = chars_from('가', '힣').filter(c => shown("ㅎ{unicode.nfd("{c}")}ㄳ") != "ㅎ{c}ㄳ")
  expect wrong.is_empty()
}

expect shown("ㅎ\u{3164}\u{ffa0}\u{200d}ㅠ ＯＫㅋÉ") == "ㅎㅠ okㅋé"
