import random

expect shown("doom-scrolling #YOLO _so_ snake_case") == "doom scrolling yolo so snake_case"
expect shown("'Rock'n'roll' dogs' 1,000.5 a,b Ann:rizz") == "rock'n'roll dogs 1,000.5 a b ann rizz"
expect shown("a1·b a·1 ·a· 内·卷 ア·ア") == "a1·b a 1 a 内 卷 ア ア"
expect shown("これはスーパーOK") == "こ れ は スーパー ok"
expect shown("so❤\u{fe0f}good\u{200b}now") == "so good now"
expect shown("ℹ\u{fe0f} am 1\u{fe0f}\u{20e3} here") == "am here"
expect shown("ーラ あーー あｰﾞ") == "ー ラ あ ーー あ ー\u{3099}"

test "no emoji is a word, or part of one" {
  wrong = chars_with("Emoji").filter(c => {
    emoji = if Int(c) < 128 { "{c}\u{fe0f}\u{20e3}" } else { "{c}\u{fe0f}" }
    split("no{emoji}cap {emoji}").flat_map(sentence => sentence) != ["no", "cap"]
  })

  expect wrong.is_empty()
}

test "a long vowel mark only joins katakana to katakana, whatever it draws out" (seed: u64) {
  var rng = random.new(seed)
  for _ in 0..20 {
    (before, after) = (drawn_from(awkward, 3, edit rng), drawn_from(awkward, 3, edit rng))
    long = ["ー", "ｰ"][rng.below(2)] + drawn_from("ーｰﾞ\u{200d}", 3, edit rng)
    next = ["ラ", "ﾗ", "㋶"][rng.below(3)] + after
    for other in ["げ", "あ\u{3099}", "あﾞ", "内", "o", "1", " ", "・", "。", "ア "] {
      expect split("{before}{other}{long}{next}") == split("{before}{other}{long} {next}")
    }

    for katakana in ["ゲ", "ｹﾞ", "ケ\u{3099}", "㋘"] { expect split("{katakana}{long}ラ") is [[_]] }
  }
}
