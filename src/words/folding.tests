import random

expect shown("That’s ＲＩＺＺ 𝐫𝐢𝐳𝐳 ri\u{ad}zz rizz™") == "that's rizz rizz rizz rizz"
expect shown("Cafe\u{301} CAFÉ cafe Straße STRASSE") == "café café cafe strasse strasse"
expect shown("no ⓒⓐⓟ here") == "no cap here"
expect shown("Ինչպե՞ս ես") == "ինչպես ես"
expect shown("ㅎ\u{3164}\u{ffa0}\u{200d}ㅠ ＯＫㅋÉ") == "ㅎㅠ okㅋé"

test "a symbol that's a styled letter is counted as that letter" {
  emoji = Set.of(chars_with("Emoji_Presentation"))
  wrong = chars_with("So").filter(c => {
    plain = unicode.nfkc("{c}")
    plain.char_count() == 1
      and plain.chars.all(it => unicode.is_letter(it))
      and not emoji.has(c)
      and split("a{c}{c} {c}'{c}") != split("a{plain}{plain} {plain}'{plain}")
  })

  expect wrong.is_empty()
}

test "a mark that's written inside a word doesn't make it another word" {
  expect shown("can{each("’", "‘", "＇")}t") == "can't"
  expect shown("ո{each("՛", "՜", "՞")}չ") == "ոչ"
}

// The ways in each list are one thing to a reader, so no count may tell them apart.
const alike: List<List<Text>> = [
  ["i", "I", "İ", "i\u{307}", "I\u{307}", "İ\u{307}", "Ｉ\u{307}"],
  ["ị", "İ\u{323}", "Ị\u{307}"],
  ["’", "\u{2bc}"],
  ["’n", "ŉ"],
  ["", "\u{640}", "\u{640}\u{640}"],
  ["ب\u{64e}", "ب\u{640}\u{64e}", "بﹷ"],
]

test "ways to type the same thing give the same words, whatever is around them" (seed: u64) {
  var rng = random.new(seed)
  for _ in 0..20 {
    (before, after) = (drawn_from(awkward, 3, edit rng), drawn_from(awkward, 3, edit rng))
    for ways in alike {
      for way in ways[1..] {
        expect split("{before}{way}{after}") == split("{before}{ways[0]}{after}")
      }
    }
  }
}

test "a letter is the same word in either case, but for ı" {
  wrong = chars_with("Ll").filter(c => {
    capital = unicode.upper("{c}")
    split("{c} a{c}a") != split("{capital} a{capital}a")
  })

  expect wrong == ['ı']
}

test "a dot is an accent unless it's right over an i" {
  word = each("ż", "ı\u{307}", "í\u{307}", "j\u{307}", "iż")
  expect shown(word) == word
}

fn chars_from(first: Char, last: Char) -> List<Char> {
  List.filled_by(Int(last) - Int(first) + 1, i => Int(first) + i).filter_map(it => Char.of(u32(it)))
}

fn korean_letters() -> List<Char> {
  chars_from('\u{3131}', '\u{318e}').filter(c => c != '\u{3164}')
}

test "a lone Korean letter stays itself beside any other letter, syllable or part of one" {
  letters = korean_letters()
  others = letters + chars_from('\u{1100}', '\u{11ff}') + "가각휴a1".char_list()
  for c in letters {
    wrong = others.filter(other => {
      text = "{other}{c}{other}"
      not unicode.is_default_ignorable(other) and shown(text) != text
    })

    expect wrong.is_empty()
  }
}

test "a half-width Korean letter is the full-width one" {
  letters = korean_letters()
  for half in chars_from('\u{ffa1}', '\u{ffdc}').filter(c => unicode.is_letter(c)) {
    [full] = letters.filter(c => unicode.nfkc("{c}") == unicode.nfkc("{half}"))
      else panic("it has one full-width form")
    expect shown("가{half}{half}ㅏ") == "가{full}{full}ㅏ"
  }
}

test "every syllable is itself when it's decomposed, even between lone letters" {
  wrong = chars_from('가', '힣').filter(c => shown("ㅎ{unicode.nfd("{c}")}ㄳ") != "ㅎ{c}ㄳ")
  expect wrong.is_empty()
}
