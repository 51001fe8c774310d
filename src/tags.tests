const plain_forms: List<(Text, Char)> = [("‘’ʼ＇", '\''), ("“”", '"'), ("‐‑‒–—−", '-')]

fn plain_form(c: Char) -> Char {
  plain_forms.first_where(((typed, _)) => typed.chars.any(it => it == c))?.1 else c
}

// This goes by the name in lower case, since that can bring out a mark: ŉ is ʼn.
test "in a name, each of Unicode's characters is its plain form, or else only loses its case" {
  for code in 0..0x20000 {
    c = Char.of(u32(code)) else continue
    if c.is_space() or unicode.is_default_ignorable(c) { continue }
    expected = unicode.name_key("a{c}b").char_list().map(it => "{plain_form(it)}").join("")
    expect key("a{c}b") == expected
  }
}
