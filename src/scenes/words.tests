// How text is read as words, and how replies spell them.
import server/scenarios
import ../main { with_server }
import ./helpers/asking {
  ask, column, evidence_for, is_copy, is_refused_on, naming_routes, totals_at, trending_in_2024,
  uses_of,
}
import ./helpers/people { log_in }
import ./helpers/posting { append, append_change, append_each, in_2023, in_2024 }

test "another way to type a word doesn't give it a trend" with scenarios {
  (plain, other, third) = each(
    ("iyi", "İyi", "İYİ"),
    ("iyi", "İyi", "I\u{307}yi"),
    ("don't", "don\u{2bc}t", "don’t"),
    ("جميل", "جم\u{640}يل", "ج\u{640}\u{640}ميل"),
  )

  with_server(() => {
    head = log_in("head")
    append_change(head, plain, other)
    for typed in [plain, other, third] {
      expect ask(head, "counts", [typed]).text_at("term") == plain and uses_of(head, typed) == 32
      expect evidence_for(head, typed) == "steady null"
    }

    expect trending_in_2024(head) == "" and trending_in_2024(head, "trend=receding") == ""
  })
}

test "I isn't the capital of ı" with scenarios {
  with_server(() => {
    head = log_in("head")
    append_change(head, "ışık", "Işık")
    expect uses_of(head, "ışık") == 16 and uses_of(head, "Işık") == 16
  })
}

test "Turkish capitals don't hide a copy, and a stray ʼ or stretch mark isn't a word"
    with scenarios {
  with_server(() => {
    head = log_in("head")
    expect not is_copy(append(head, in_2024, "a", "bu iyi bir fikir değil mi"))
    expect is_copy(append(head, in_2024, "b", "BU İYİ BİR FİKİR DEĞİL Mİ"))

    stray = "\u{2bc}hello\u{2bc} \u{640}\u{640}\u{640} there"
    expect append(head, in_2024, "c", stray).int_at("words") == 2
    expect uses_of(head, "hello there") == 1
    expect head.get("/passages/3").text_at("text") == stray
  })
}

test "a katakana word is counted after a drawn-out word" with scenarios {
  with_server(() => {
    head = log_in("head")
    append_change(head, "すげー", "すげーラーメン")
    expect evidence_for(head, "すげー") == "steady null"
    drawn_out = ask(head, "spread", ["すげー"])
    expect (drawn_out.int_at("before.uses"), drawn_out.int_at("after.uses")) == (16, 16)
    expect evidence_for(head, "ラーメン") == "spreading 3.46"
    after = totals_at(ask(head, "spread", ["ラーメン"]), "after")
    expect (after.uses, after.words) == (16, 64)

    others = [
      ("あーエモい", 4, "エモい", 1),
      ("すげーーラーメン", 4, "ラーメン", 17),
      ("すげｰﾗｰﾒﾝ", 4, "ラーメン", 18),
      ("スゲーラーメン", 1, "ラーメン", 18),
    ]

    for (text, size, term, uses) in others {
      expect append(head, in_2024, "a", text).int_at("words") == size
      expect uses_of(head, term) == uses
    }
  })
}

test "Korean chat letters aren't counted or listed as a syllable" with scenarios {
  with_server(() => {
    head = log_in("head")
    (letters, half_width, syllable) = ("\u{314e}\u{3160}", "\u{ffbe}\u{ffd7}", "\u{d734}")
    append_change(head, "안녕", letters)
    expect uses_of(head, syllable) == 0
    expect ask(head, "passages", [syllable]).int_at("passages.size") == 0
    expect trending_in_2024(head) == "{letters} 4.00 []"
    for typed in [letters, half_width] {
      expect uses_of(head, typed) == 16
      for route in naming_routes { expect ask(head, route, [typed]).text_at("term") == letters }
    }
  })
}

test "Korean chat letters are spelled as written, and a decomposed syllable is still one"
    with scenarios {
  with_server(() => {
    head = log_in("head")
    laughing = "\u{314b}\u{314b}\u{3160}\u{3160}"
    expect append(head, in_2024, "a", "안녕 {laughing}").int_at("words") == 2
    expect column(ask(head, "neighbors", ["안녕"]), "neighbors", "word") == [laughing]

    expect append(head, in_2024, "b", "\u{ac00}\u{3133}").int_at("words") == 1
    expect uses_of(head, "\u{ac03}") == 0
    _ = append(head, in_2024, "c", "\u{1112}\u{1172}")
    expect uses_of(head, "\u{d734}") == 1
  })
}

test "a listed term can be asked for as it's spelled" with scenarios {
  (text, listed, spellings) =
    each(("ปัง", `ปัง 4.00 ["ง","ปั"]`, "ปัง ง ปั"), ("น้ำ", `น้ำ 4.00 ["น้","ำ"]`, "น้ำ น้ ำ"))

  with_server(() => {
    head = log_in("head")
    append_each(head, in_2023, 1, 16, "hello there")
    append_each(head, in_2024, 1, 16, text)
    expect trending_in_2024(head) == listed
    for term in spellings.split(' ') { expect evidence_for(head, term) == "spreading 4.00" }
  })
}

test "every route spells a term as the list does, so it can be asked for again" with scenarios {
  typed = each("\u{e19}\u{e49}\u{e33}", "ໝາ", "_'Tis_")
  with_server(() => {
    head = log_in("head")
    append_each(head, in_2023, 1, 16, "hello there")
    append_each(head, in_2024, 1, 16, typed)
    listed = head.get("/trending?split=2024-01-01").text_at("terms.0.term")
    for route in naming_routes {
      reply = ask(head, route, [typed])
      expect reply.text_at("term") == listed and ask(head, route, [listed]).body == reply.body
      expect ask(head, route, ["rizz", typed]).text_at("forms.1") == listed
    }
  })
}

test "an apostrophe or a middle dot between two letters doesn't part them" with scenarios {
  with_server(() => {
    head = log_in("head")
    text = "l'incel rizz's col\u{b7}lecció 사과\u{b7}배"
    expect append(head, in_2024, "a", text).int_at("words") == 4
    for word in text.split(' ') { expect uses_of(head, word) == 1 }
    for piece in ["incel", "rizz", "lecció", "사과"] { expect uses_of(head, piece) == 0 }
  })
}

test "a term in Chinese has at most three characters" with scenarios {
  with_server(() => {
    head = log_in("head")
    expect append(head, in_2024, "b", "遥遥领先").int_at("words") == 4
    expect uses_of(head, "遥遥领") == 1
    expect is_refused_on(ask(head, "counts", ["遥遥领先"]), "term")
  })
}
