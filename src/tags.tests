import random

const plain_forms: List<(Text, Char)> = [("‘’ʼ＇", '\''), ("“”", '"'), ("‐‑‒–—−", '-')]

fn plain_form(c: Char) -> Char {
  plain_forms.first_where(((typed, _)) => typed.chars.any(it => it == c))?.1 else c
}

// This goes by the name in lower case, since that can bring out a mark: ŉ is ʼn.
test "in a name, each of Unicode's characters is its plain form, or else only loses its case" {
  for code in 0..0x20000 {
    c = Char.of(u32(code)) else continue
    if c.is_space() or unicode.is_default_ignorable(c) { continue }
    lower = if c == 'İ' { "aib" } else { unicode.name_key("a{c}b") }
    expected = lower.char_list().map(it => "{plain_form(it)}").join("")
    expect key("a{c}b") == expected
  }
}

const ways_to_type_i: List<Text> = ["i", "I", "İ", "i\u{307}", "I\u{307}", "İ\u{307}"]

test "in a name, every way to type i is the same, with any accent and whatever is around it" (
  before: Text,
  after: Text,
) {
  for accent in ["", "\u{301}", "\u{323}", "\u{328}\u{303}"] {
    for way in ways_to_type_i {
      expect key("{before}{way}{accent}{after}") == key("{before}i{accent}{after}")
    }
  }
}

test "in a name, letters other than i keep their dots, and ı isn't i" {
  name = each("ż", "ı", "ı\u{307}", "í\u{307}", "iż")
  expect key(name) == name
}

// The upgrades in corpus_upgrades.stet only have a name's old key to go by.
test "a name that an earlier release stored is upgraded to the key that it gets today" (seed: u64) {
  var rng = random.new(seed)
  chars = "iIİıịÍﬁzŉ’–ᾳ\u{307}\u{301}\u{323}\u{334}\u{345}".char_list()
  for _ in 0..50 {
    name = List.filled_by(1 + rng.below(5), _ => "{chars[rng.below(chars.size)]}").join("")
    expect dotted_i.undot(with_plain_marks(unicode.name_key(name))) == key(name)
    expect key(key(name)) == key(name)
  }
}
