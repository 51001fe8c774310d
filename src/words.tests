// The helpers here also serve the tests in words/.
import random

fn shown(text: Str) -> Text { split(text).map(sentence => sentence.join(" ")).join(" | ") }

fn chars_with(property: Str) -> List<Char> {
  ranges = unicode.property_ranges(property) else panic("Unicode has that property")
  var found = List<Char>()
  for range in ranges.chunks(2) {
    for code in range[0]..=range[1] { found.push(Char.of(u32(code)) else continue) }
  }

  found
}

// Letters that fold oddly, marks, invisible characters, and what can stand inside a word.
const awkward = "aAiI1１_'’ʼ·,. -ŀŉİǰßᾳͺกำຳໜゟりアｶﾞﾟー内ⓐ㋐ﷺﹰﹷﱞ\u{640}\u{307}\u{323}\u{5f3}\u{301}\u{334}\u{345}\u{e31}\u{3099}\u{20e3}\u{fe0f}\u{200d}\u{3164}\u{1100}\u{1161}가ㄳㅠﾾ՞ℹ"

// Up to `most` of these characters, in any order.
fn drawn_from(alphabet: Str, most: Int, edit rng: random.Rng) -> Text {
  chars = alphabet.char_list()
  List.filled_by(rng.below(most + 1), _ => "{chars[rng.below(chars.size)]}").join("")
}

expect shown("") == ""

test "a word is never empty, and never has a space" (text: Text) {
  for sentence in split(text) {
    expect not sentence.is_empty()
    expect sentence.all(word => not word.is_empty() and not word.has(' '))
  }
}
