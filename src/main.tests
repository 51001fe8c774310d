// These tests run the real server on a simulated network, disk and clock. The clock starts on
// 2027-03-01, just after 09:00 UTC.
import server/scenarios { TestClient, kill, start }
import ./scenes/helpers/asking {
  ask, column, evidence_for, is_copy, naming_routes, totals_at, trend_in_2024, trending_in_2024,
  uses_of,
}
import ./scenes/helpers/people { log_in }
import ./scenes/helpers/posting { append, append_change, append_each, in_2023, in_2024 }

const admin_settings: List<Text> = ["ADMIN_NAME=head", "ADMIN_PASSWORD=head password"]

pub fn with_server(scenario: fn()) {
  scenarios.run(main, settings: admin_settings.map(it => it[..]), scenario)
}

// The data folder that the first release wrote, without the files that only reserve room. It has
// `blog_passages[..4]`, and then one from the year 0024 with each quote and dash in its tags.
const first_release = embed "../fixtures/first_release/"

// The same from the last release that had no list. It has the passages of `check_regions_differ`.
pub const before_trending = embed "../fixtures/before_trending/"

// The same from the last release that kept the dot of İ. It has `ipek_passages`.
pub const dotted_names = embed "../fixtures/dotted_names/"

pub fn with_old_data(folder: [(Str, [u8])] = first_release, scenario: fn()) {
  paths = folder.map(((name, _)) => "data/{name}")
  files = List.filled_by(paths.size, i => (paths[i][..], folder[i].1))
  scenarios.run(main, settings: admin_settings.map(it => it[..]), files: files, scenario)
}

test "a listed term can be asked for as it's spelled" with scenarios {
  (text, listed, spellings) =
    each(("ปัง", `ปัง 4.00 ["ง","ปั"]`, "ปัง ง ปั"), ("น้ำ", `น้ำ 4.00 ["น้","ำ"]`, "น้ำ น้ ำ"))

  with_server(() => {
    head = log_in("head")
    append_each(head, in_2023, 1, 16, "hello there")
    append_each(head, in_2024, 1, 16, text)
    expect trending_in_2024(head) == listed
    for term in spellings.split(' ') { expect evidence_for(head, term) == "spreading 4.00" }
  })
}

test "every route spells a term as the list does, so it can be asked for again" with scenarios {
  typed = each("\u{e19}\u{e49}\u{e33}", "ໝາ", "_'Tis_")
  with_server(() => {
    head = log_in("head")
    append_each(head, in_2023, 1, 16, "hello there")
    append_each(head, in_2024, 1, 16, typed)
    listed = head.get("/trending?split=2024-01-01").text_at("terms.0.term")
    for route in naming_routes {
      reply = ask(head, route, [typed])
      expect reply.text_at("term") == listed and ask(head, route, [listed]).body == reply.body
      expect ask(head, route, ["rizz", typed]).text_at("forms.1") == listed
    }
  })
}

const blog_passages: List<(Text, Text, Text)> = [
  ("2023-05-01", "Ann's blog", "so mid"),
  ("2023-05-01", "b", "hello there"),
  ("2024-05-01", "Ann's blog", "very mid"),
  ("2024-05-01", "Ann’s blog", "mid again"),
  ("2024-05-01", "b", "good evening"),
]

fn check_blog_is_one_source(head: TestClient) {
  for region in ["north-east", "North%E2%80%93East"] {
    expect trend_in_2024(head, "term=mid&region={region}") == "repeating"
    spread = head.get("/spread?term=mid&region={region}&split=2024-01-01")
    for half in ["before", "after"] {
      expect (spread.int_at("{half}.sources"), spread.int_at("{half}.sampled_sources")) == (1, 2)
    }
  }

  expect column(head.get("/regions?term=mid&genre=chat"), "regions", "region") == ["north-east"]
  expect column(head.get("/passages?term=mid"), "passages", "source")
    == List.filled(3, "ann's blog")
}

test "a source that's typed with two kinds of apostrophe is one source" with scenarios {
  with_server(() => {
    head = log_in("head")
    for (date, source, text) in blog_passages { _ = append(head, date, source, text, "North–East") }
    check_blog_is_one_source(head)
  })
}

test "so is one that the first release stored" with scenarios {
  with_old_data(() => {
    head = log_in("head")
    (date, source, text) = blog_passages[4]
    expect append(head, date, source, text, "North–East").int_at("id") == 6
    check_blog_is_one_source(head)

    kill()
    start([])
    check_blog_is_one_source(head)
  })
}

test "every tag has plain quotes and dashes, whether it's posted, asked for or already stored"
    with scenarios {
  with_old_data(() => {
    head = log_in("head")
    (typed, plain) = ("‘a’ʼ＇ “b” ‐‑‒–—−", `'a''' "b" ------`)
    for name in [typed, plain] { _ = append(head, "2024-01-05", name, "Rizz", name, name) }
    for name in [typed, plain] {
      asked = name.percent_encode()
      counts = head.get("/counts?term=rizz&region={asked}&genre={asked}")
      expect (counts.int_at("usage.uses"), counts.int_at("usage.sources")) == (2, 1)
    }

    for tag in ["source", "region", "genre"] {
      expect head.get("/passages/6").text_at(tag) == plain
    }

    // The text keeps its own marks.
    expect head.get("/passages/5").body
      == `{"id":5,"date":"0024-05-01","source":"\"the\" ''' 'n","region":"------","genre":"sci-fi","is_copy":false,"text":"It’s old – “very” old"}`
    expect head.get("/counts?term=old&region=------&genre=sci-fi").int_at("usage.uses") == 2
  })
}

test "another way to type a word doesn't give it a trend" with scenarios {
  (plain, other, third) = each(
    ("iyi", "İyi", "İYİ"),
    ("iyi", "İyi", "I\u{307}yi"),
    ("don't", "don\u{2bc}t", "don’t"),
    ("جميل", "جم\u{640}يل", "ج\u{640}\u{640}ميل"),
  )

  with_server(() => {
    head = log_in("head")
    append_change(head, plain, other)
    for typed in [plain, other, third] {
      expect ask(head, "counts", [typed]).text_at("term") == plain and uses_of(head, typed) == 32
      expect evidence_for(head, typed) == "steady null"
    }

    expect trending_in_2024(head) == "" and trending_in_2024(head, "trend=receding") == ""
  })
}

test "I isn't the capital of ı" with scenarios {
  with_server(() => {
    head = log_in("head")
    append_change(head, "ışık", "Işık")
    expect uses_of(head, "ışık") == 16 and uses_of(head, "Işık") == 16
  })
}

test "Turkish capitals don't hide a copy, and a stray ʼ or stretch mark isn't a word"
    with scenarios {
  with_server(() => {
    head = log_in("head")
    expect not is_copy(append(head, in_2024, "a", "bu iyi bir fikir değil mi"))
    expect is_copy(append(head, in_2024, "b", "BU İYİ BİR FİKİR DEĞİL Mİ"))

    stray = "\u{2bc}hello\u{2bc} \u{640}\u{640}\u{640} there"
    expect append(head, in_2024, "c", stray).int_at("words") == 2
    expect uses_of(head, "hello there") == 1
    expect head.get("/passages/3").text_at("text") == stray
  })
}

test "a katakana word is counted after a drawn-out word" with scenarios {
  with_server(() => {
    head = log_in("head")
    append_change(head, "すげー", "すげーラーメン")
    expect evidence_for(head, "すげー") == "steady null"
    drawn_out = ask(head, "spread", ["すげー"])
    expect (drawn_out.int_at("before.uses"), drawn_out.int_at("after.uses")) == (16, 16)
    expect evidence_for(head, "ラーメン") == "spreading 3.46"
    after = totals_at(ask(head, "spread", ["ラーメン"]), "after")
    expect (after.uses, after.words) == (16, 64)

    others = [
      ("あーエモい", 4, "エモい", 1),
      ("すげーーラーメン", 4, "ラーメン", 17),
      ("すげｰﾗｰﾒﾝ", 4, "ラーメン", 18),
      ("スゲーラーメン", 1, "ラーメン", 18),
    ]

    for (text, size, term, uses) in others {
      expect append(head, in_2024, "a", text).int_at("words") == size
      expect uses_of(head, term) == uses
    }
  })
}

test "Korean chat letters aren't counted or listed as a syllable" with scenarios {
  with_server(() => {
    head = log_in("head")
    (letters, half_width, syllable) = ("\u{314e}\u{3160}", "\u{ffbe}\u{ffd7}", "\u{d734}")
    append_change(head, "안녕", letters)
    expect uses_of(head, syllable) == 0
    expect ask(head, "passages", [syllable]).int_at("passages.size") == 0
    expect trending_in_2024(head) == "{letters} 4.00 []"
    for typed in [letters, half_width] {
      expect uses_of(head, typed) == 16
      for route in naming_routes { expect ask(head, route, [typed]).text_at("term") == letters }
    }
  })
}

test "they're spelled as they were written, and a decomposed syllable is still one" with scenarios {
  with_server(() => {
    head = log_in("head")
    laughing = "\u{314b}\u{314b}\u{3160}\u{3160}"
    expect append(head, in_2024, "a", "안녕 {laughing}").int_at("words") == 2
    expect column(ask(head, "neighbors", ["안녕"]), "neighbors", "word") == [laughing]

    expect append(head, in_2024, "b", "\u{ac00}\u{3133}").int_at("words") == 1
    expect uses_of(head, "\u{ac03}") == 0
    _ = append(head, in_2024, "c", "\u{1112}\u{1172}")
    expect uses_of(head, "\u{d734}") == 1
  })
}

const ipek_passages: List<(Text, Text, Text, Text, Text)> = [
  (in_2023, "ipek", "so mid", "north", "şiir"),
  (in_2023, "b", "hello there", "north", "şiir"),
  (in_2024, "ipek", "very mid", "north", "şiir"),
  (in_2024, "İPEK", "mid again", "İzmir", "ŞİİR"),
  (in_2024, "b", "good evening", "north", "şiir"),
]

fn check_ipek_is_one_source(head: TestClient) {
  expect trend_in_2024(head, "term=mid") == "repeating"
  after = totals_at(head.get("/spread?term=mid&split=2024-01-01"), "after")
  expect (after.sources, after.sampled_sources) == (1, 2)
  for (region, genre) in [("izmir", ""), ("İZMİR", ""), ("izmir", "şiir"), ("İZMİR", "ŞİİR")] {
    query = "term=mid&region={region.percent_encode()}&genre={genre.percent_encode()}"
    counts = totals_at(head.get("/counts?{query}"), "usage")
    expect (counts.uses, counts.words) == (1, 2)
  }

  expect head.get("/passages/4").body
    == `{"id":4,"date":"2024-05-01","source":"ipek","region":"izmir","genre":"şiir","is_copy":false,"text":"mid again"}`
}

test "a source that's typed with a dotted capital is one source" with scenarios {
  with_server(() => {
    head = log_in("head")
    for (date, source, text, region, genre) in ipek_passages {
      _ = append(head, date, source, text, region, genre)
    }

    check_ipek_is_one_source(head)
  })
}

test "so is one that was stored with its dot" with scenarios {
  with_old_data(dotted_names, () => {
    head = log_in("head")
    check_ipek_is_one_source(head)

    expect append(head, in_2023, "İpek", "quite mid").int_at("id") == 6
    kill()
    start([])
    expect head.get("/counts?term=mid").int_at("usage.sources") == 1
    expect head.get("/passages/4").text_at("source") == "ipek"
  })
}
