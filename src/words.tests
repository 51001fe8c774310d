import random

fn shown(text: Str) -> Text { split(text).map(sentence => sentence.join(" ")).join(" | ") }

expect shown("") == ""
expect shown("doom-scrolling #YOLO _so_ snake_case") == "doom scrolling yolo so snake_case"
expect shown("That’s ＲＩＺＺ 𝐫𝐢𝐳𝐳 ri\u{ad}zz rizz™") == "that's rizz rizz rizz rizz"
expect shown("Cafe\u{301} CAFÉ cafe Straße STRASSE") == "café café cafe strasse strasse"
expect shown("'Rock'n'roll' dogs' 1,000.5 a,b Ann:rizz") == "rock'n'roll dogs 1,000.5 a b ann rizz"
expect shown("a1·b a·1 ·a· 内·卷 ア·ア") == "a1·b a 1 a 内 卷 ア ア"
expect shown("これはスーパーOK") == "こ れ は スーパー ok"
expect shown("so❤\u{fe0f}good\u{200b}now") == "so good now"

test "a word is never empty, and never has a space" (text: Text) {
  for sentence in split(text) {
    expect not sentence.is_empty()
    expect sentence.all(word => not word.is_empty() and not word.has(' '))
  }
}

fn chars_with(property: Str) -> List<Char> {
  ranges = unicode.property_ranges(property) else panic("Unicode has that property")
  var found = List<Char>()
  for range in ranges.chunks(2) {
    for code in range[0]..=range[1] { found.push(Char.of(u32(code)) else continue) }
  }

  found
}

expect shown("no ⓒⓐⓟ here") == "no cap here"
expect shown("ℹ\u{fe0f} am 1\u{fe0f}\u{20e3} here") == "am here"
expect shown("Ինչպե՞ս ես") == "ինչպես ես"

test "a symbol that's a styled letter is counted as that letter" {
  emoji = Set.of(chars_with("Emoji_Presentation"))
  wrong = chars_with("So").filter(c => {
    plain = unicode.nfkc("{c}")
    plain.char_count() == 1
      and plain.chars.all(it => unicode.is_letter(it))
      and not emoji.has(c)
      and split("a{c}{c} {c}'{c}") != split("a{plain}{plain} {plain}'{plain}")
  })

  expect wrong.is_empty()
}

test "no emoji is a word, or part of one" {
  wrong = chars_with("Emoji").filter(c => {
    emoji = if Int(c) < 128 { "{c}\u{fe0f}\u{20e3}" } else { "{c}\u{fe0f}" }
    split("no{emoji}cap {emoji}").flat_map(sentence => sentence) != ["no", "cap"]
  })

  expect wrong.is_empty()
}

test "a mark that's written inside a word doesn't make it another word" {
  expect shown("can{each("’", "‘", "＇")}t") == "can't"
  expect shown("ո{each("՛", "՜", "՞")}չ") == "ոչ"
}

// Letters that fold oddly, marks, invisible characters, and what can stand inside a word.
const awkward = "aAiI1１_'’ʼ·,. -ŀŉİǰßᾳͺกำຳໜゟりアｶﾞﾟー内ⓐ㋐ﷺﹰﹷﱞ\u{640}\u{307}\u{323}\u{5f3}\u{301}\u{334}\u{345}\u{e31}\u{3099}\u{20e3}\u{fe0f}\u{200d}\u{3164}\u{1100}\u{1161}가ㄳㅠﾾ՞ℹ"

// Up to `most` of these characters, in any order.
fn drawn_from(alphabet: Str, most: Int, edit rng: random.Rng) -> Text {
  chars = alphabet.char_list()
  List.filled_by(rng.below(most + 1), _ => "{chars[rng.below(chars.size)]}").join("")
}

// The ways in each list are one thing to a reader, so no count may tell them apart.
const alike: List<List<Text>> = [
  ["i", "I", "İ", "i\u{307}", "I\u{307}", "İ\u{307}", "Ｉ\u{307}"],
  ["ị", "İ\u{323}", "Ị\u{307}"],
  ["’", "\u{2bc}"],
  ["’n", "ŉ"],
  ["", "\u{640}", "\u{640}\u{640}"],
  ["ب\u{64e}", "ب\u{640}\u{64e}", "بﹷ"],
]

test "ways to type the same thing give the same words, whatever is around them" (seed: u64) {
  var rng = random.new(seed)
  for _ in 0..20 {
    (before, after) = (drawn_from(awkward, 3, edit rng), drawn_from(awkward, 3, edit rng))
    for ways in alike {
      for way in ways[1..] {
        expect split("{before}{way}{after}") == split("{before}{ways[0]}{after}")
      }
    }
  }
}

test "a letter is the same word in either case, but for ı" {
  wrong = chars_with("Ll").filter(c => {
    capital = unicode.upper("{c}")
    split("{c} a{c}a") != split("{capital} a{capital}a")
  })

  expect wrong == ['ı']
}

test "a dot is an accent unless it's right over an i" {
  word = each("ż", "ı\u{307}", "í\u{307}", "j\u{307}", "iż")
  expect shown(word) == word
}

test "a long vowel mark only joins katakana to katakana, whatever it draws out" (seed: u64) {
  var rng = random.new(seed)
  for _ in 0..20 {
    (before, after) = (drawn_from(awkward, 3, edit rng), drawn_from(awkward, 3, edit rng))
    long = ["ー", "ｰ"][rng.below(2)] + drawn_from("ーｰﾞ\u{200d}", 3, edit rng)
    next = ["ラ", "ﾗ", "㋶"][rng.below(3)] + after
    for other in ["げ", "あ\u{3099}", "あﾞ", "内", "o", "1", " ", "・", "。", "ア "] {
      expect split("{before}{other}{long}{next}") == split("{before}{other}{long} {next}")
    }

    for katakana in ["ゲ", "ｹﾞ", "ケ\u{3099}", "㋘"] { expect split("{katakana}{long}ラ") is [[_]] }
  }
}

expect shown("ーラ あーー あｰﾞ") == "ー ラ あ ーー あ ー\u{3099}"

fn chars_from(first: Char, last: Char) -> List<Char> {
  List.filled_by(Int(last) - Int(first) + 1, i => Int(first) + i).filter_map(it => Char.of(u32(it)))
}

fn korean_letters() -> List<Char> {
  chars_from('\u{3131}', '\u{318e}').filter(c => c != '\u{3164}')
}

test "a lone Korean letter stays itself beside any other letter, syllable or part of one" {
  letters = korean_letters()
  others = letters + chars_from('\u{1100}', '\u{11ff}') + "가각휴a1".char_list()
  for c in letters {
    wrong = others.filter(other => {
      text = "{other}{c}{other}"
      not unicode.is_default_ignorable(other) and shown(text) != text
    })

    expect wrong.is_empty()
  }
}

test "a half-width Korean letter is the full-width one" {
  letters = korean_letters()
  for half in chars_from('\u{ffa1}', '\u{ffdc}').filter(c => unicode.is_letter(c)) {
    [full] = letters.filter(c => unicode.nfkc("{c}") == unicode.nfkc("{half}"))
      else panic("it has one full-width form")
    expect shown("가{half}{half}ㅏ") == "가{full}{full}ㅏ"
  }
}

test "every syllable is itself when it's decomposed, even between lone letters" {
  wrong = chars_from('가', '힣').filter(c => shown("ㅎ{unicode.nfd("{c}")}ㄳ") != "ㅎ{c}ㄳ")
  expect wrong.is_empty()
}

expect shown("ㅎ\u{3164}\u{ffa0}\u{200d}ㅠ ＯＫㅋÉ") == "ㅎㅠ okㅋé"
