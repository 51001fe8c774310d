import random
import ../phrases

fn retyped(text: Str) -> Text? { join_exactly(split(text)[0]) }

expect retyped("No, CAP") == "no cap"
expect retyped("ปัง") == "ปัง"
expect retyped("น้ำ") == "น้ำ"
expect retyped("ໝາ") == "ໝາ"
expect retyped("_'Tis_ so") == "_'tis so"
expect retyped("a\u{e31}-b") == "a\u{e31}-b"

fn can_all_be_retyped(text: Str) -> Bool {
  phrases.phrases_in(split(text)).all(phrase => {
    join_exactly(phrase) is some(typed) and split(typed) == [copy phrase]
  })
}

test "every character that folding changes can be typed back, wherever it stands" {
  wrong = chars_with("Changes_When_NFKC_Casefolded").filter(c => {
    unicode.category(c) is not :unassigned
      and not can_all_be_retyped("{c}. a{c}1. 1{c}\u{301}. ア{c}ア. ก{c}{c}")
  })

  expect wrong.is_empty()
}

test "any phrase of awkward characters can be typed back" (seed: u64) {
  var rng = random.new(seed)
  for _ in 0..60 { expect can_all_be_retyped(drawn_from(awkward, 8, edit rng)) }
}

test "any phrase of any text can be typed back" (text: Text) { expect can_all_be_retyped(text) }
