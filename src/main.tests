// These tests run the real server on a simulated network, disk and clock. The clock starts on
// 2027-03-01, just after 09:00 UTC.
import server/scenarios { TestClient, anonymous, kill, start }
import ./plain_model { Drafts, Name, Phrases, Scope, Word, january }
import ./scenes/helpers/asking {
  ask, column, evidence_for, hundredths_at, is_copy, naming_routes, term_query, totals_at,
  trend_in_2024, trending_in_2024, uses_of,
}
import ./scenes/helpers/people { log_in }
import ./scenes/helpers/posting { append, append_change, append_each, in_2023, in_2024, story }

const admin_settings: List<Text> = ["ADMIN_NAME=head", "ADMIN_PASSWORD=head password"]

pub fn with_server(scenario: fn()) {
  scenarios.run(main, settings: admin_settings.map(it => it[..]), scenario)
}

// The data folder that the first release wrote, without the files that only reserve room. It has
// `blog_passages[..4]`, and then one from the year 0024 with each quote and dash in its tags.
const first_release = embed "../fixtures/first_release/"

// The same from the last release that had no list. It has the passages of `check_regions_differ`.
pub const before_trending = embed "../fixtures/before_trending/"

// The same from the last release that kept the dot of İ. It has `ipek_passages`.
pub const dotted_names = embed "../fixtures/dotted_names/"

pub fn with_old_data(folder: [(Str, [u8])] = first_release, scenario: fn()) {
  paths = folder.map(((name, _)) => "data/{name}")
  files = List.filled_by(paths.size, i => (paths[i][..], folder[i].1))
  scenarios.run(main, settings: admin_settings.map(it => it[..]), files: files, scenario)
}

test "a timeline has every period, and they add up to its total" with scenarios {
  with_server(() => {
    head = log_in("head")
    _ = append(head, "2024-03-01", "b", "Rizz")
    _ = append(head, "2024-01-15", "a", "Rizz, rizz")
    _ = append(head, "2024-01-31", "a", "Such rizz")

    months = head.get("/timeline?term=rizz")
    expect months.int_at("periods.size") == 3 and months.int_at("total.uses") == 4
    expected = [
      ("2024-01-15", "2024-01-31", 3, "750000.000"),
      ("2024-02-01", "2024-02-29", 0, "null"),
      ("2024-03-01", "2024-03-01", 1, "1000000.000"),
    ]

    for i, (from, to, uses, rate) in expected {
      expect (months.text_at("periods.{i}.from"), months.text_at("periods.{i}.to")) == (from, to)
      expect months.int_at("periods.{i}.usage.uses") == uses
      expect months.json_at("periods.{i}.usage.per_million") == rate
      expect months.json_at("periods.{i}.usage")
        == anonymous().get("/counts?term=rizz&from={from}&to={to}").json_at("usage")
    }

    expect head.get("/timeline?term=rizz&by=year&from=2022-06-01").int_at("periods.size") == 3
    expect head.get("/timeline?term=rizz&by=week&to=2024-01-22").int_at("periods.size") == 2
    expect head.get("/timeline?term=rizz&from=2025-01-01").int_at("periods.size") == 0
    expect head.get("/timeline?term=rizz&by=day&from=1900-01-01").status() == 400
  })
}

test "a listed term can be asked for as it's spelled" with scenarios {
  (text, listed, spellings) =
    each(("ปัง", `ปัง 4.00 ["ง","ปั"]`, "ปัง ง ปั"), ("น้ำ", `น้ำ 4.00 ["น้","ำ"]`, "น้ำ น้ ำ"))

  with_server(() => {
    head = log_in("head")
    append_each(head, in_2023, 1, 16, "hello there")
    append_each(head, in_2024, 1, 16, text)
    expect trending_in_2024(head) == listed
    for term in spellings.split(' ') { expect evidence_for(head, term) == "spreading 4.00" }
  })
}

test "every route spells a term as the list does, so it can be asked for again" with scenarios {
  typed = each("\u{e19}\u{e49}\u{e33}", "ໝາ", "_'Tis_")
  with_server(() => {
    head = log_in("head")
    append_each(head, in_2023, 1, 16, "hello there")
    append_each(head, in_2024, 1, 16, typed)
    listed = head.get("/trending?split=2024-01-01").text_at("terms.0.term")
    for route in naming_routes {
      reply = ask(head, route, [typed])
      expect reply.text_at("term") == listed and ask(head, route, [listed]).body == reply.body
      expect ask(head, route, ["rizz", typed]).text_at("forms.1") == listed
    }
  })
}

const blog_passages: List<(Text, Text, Text)> = [
  ("2023-05-01", "Ann's blog", "so mid"),
  ("2023-05-01", "b", "hello there"),
  ("2024-05-01", "Ann's blog", "very mid"),
  ("2024-05-01", "Ann’s blog", "mid again"),
  ("2024-05-01", "b", "good evening"),
]

fn check_blog_is_one_source(head: TestClient) {
  for region in ["north-east", "North%E2%80%93East"] {
    expect trend_in_2024(head, "term=mid&region={region}") == "repeating"
    spread = head.get("/spread?term=mid&region={region}&split=2024-01-01")
    for half in ["before", "after"] {
      expect (spread.int_at("{half}.sources"), spread.int_at("{half}.sampled_sources")) == (1, 2)
    }
  }

  expect column(head.get("/regions?term=mid&genre=chat"), "regions", "region") == ["north-east"]
  expect column(head.get("/passages?term=mid"), "passages", "source")
    == List.filled(3, "ann's blog")
}

test "a source that's typed with two kinds of apostrophe is one source" with scenarios {
  with_server(() => {
    head = log_in("head")
    for (date, source, text) in blog_passages { _ = append(head, date, source, text, "North–East") }
    check_blog_is_one_source(head)
  })
}

test "so is one that the first release stored" with scenarios {
  with_old_data(() => {
    head = log_in("head")
    (date, source, text) = blog_passages[4]
    expect append(head, date, source, text, "North–East").int_at("id") == 6
    check_blog_is_one_source(head)

    kill()
    start([])
    check_blog_is_one_source(head)
  })
}

test "every tag has plain quotes and dashes, whether it's posted, asked for or already stored"
    with scenarios {
  with_old_data(() => {
    head = log_in("head")
    (typed, plain) = ("‘a’ʼ＇ “b” ‐‑‒–—−", `'a''' "b" ------`)
    for name in [typed, plain] { _ = append(head, "2024-01-05", name, "Rizz", name, name) }
    for name in [typed, plain] {
      asked = name.percent_encode()
      counts = head.get("/counts?term=rizz&region={asked}&genre={asked}")
      expect (counts.int_at("usage.uses"), counts.int_at("usage.sources")) == (2, 1)
    }

    for tag in ["source", "region", "genre"] {
      expect head.get("/passages/6").text_at(tag) == plain
    }

    // The text keeps its own marks.
    expect head.get("/passages/5").body
      == `{"id":5,"date":"0024-05-01","source":"\"the\" ''' 'n","region":"------","genre":"sci-fi","is_copy":false,"text":"It’s old – “very” old"}`
    expect head.get("/counts?term=old&region=------&genre=sci-fi").int_at("usage.uses") == 2
  })
}

test "another way to type a word doesn't give it a trend" with scenarios {
  (plain, other, third) = each(
    ("iyi", "İyi", "İYİ"),
    ("iyi", "İyi", "I\u{307}yi"),
    ("don't", "don\u{2bc}t", "don’t"),
    ("جميل", "جم\u{640}يل", "ج\u{640}\u{640}ميل"),
  )

  with_server(() => {
    head = log_in("head")
    append_change(head, plain, other)
    for typed in [plain, other, third] {
      expect ask(head, "counts", [typed]).text_at("term") == plain and uses_of(head, typed) == 32
      expect evidence_for(head, typed) == "steady null"
    }

    expect trending_in_2024(head) == "" and trending_in_2024(head, "trend=receding") == ""
  })
}

test "I isn't the capital of ı" with scenarios {
  with_server(() => {
    head = log_in("head")
    append_change(head, "ışık", "Işık")
    expect uses_of(head, "ışık") == 16 and uses_of(head, "Işık") == 16
  })
}

test "Turkish capitals don't hide a copy, and a stray ʼ or stretch mark isn't a word"
    with scenarios {
  with_server(() => {
    head = log_in("head")
    expect not is_copy(append(head, in_2024, "a", "bu iyi bir fikir değil mi"))
    expect is_copy(append(head, in_2024, "b", "BU İYİ BİR FİKİR DEĞİL Mİ"))

    stray = "\u{2bc}hello\u{2bc} \u{640}\u{640}\u{640} there"
    expect append(head, in_2024, "c", stray).int_at("words") == 2
    expect uses_of(head, "hello there") == 1
    expect head.get("/passages/3").text_at("text") == stray
  })
}

test "a katakana word is counted after a drawn-out word" with scenarios {
  with_server(() => {
    head = log_in("head")
    append_change(head, "すげー", "すげーラーメン")
    expect evidence_for(head, "すげー") == "steady null"
    drawn_out = ask(head, "spread", ["すげー"])
    expect (drawn_out.int_at("before.uses"), drawn_out.int_at("after.uses")) == (16, 16)
    expect evidence_for(head, "ラーメン") == "spreading 3.46"
    after = totals_at(ask(head, "spread", ["ラーメン"]), "after")
    expect (after.uses, after.words) == (16, 64)

    others = [
      ("あーエモい", 4, "エモい", 1),
      ("すげーーラーメン", 4, "ラーメン", 17),
      ("すげｰﾗｰﾒﾝ", 4, "ラーメン", 18),
      ("スゲーラーメン", 1, "ラーメン", 18),
    ]

    for (text, size, term, uses) in others {
      expect append(head, in_2024, "a", text).int_at("words") == size
      expect uses_of(head, term) == uses
    }
  })
}

test "Korean chat letters aren't counted or listed as a syllable" with scenarios {
  with_server(() => {
    head = log_in("head")
    (letters, half_width, syllable) = ("\u{314e}\u{3160}", "\u{ffbe}\u{ffd7}", "\u{d734}")
    append_change(head, "안녕", letters)
    expect uses_of(head, syllable) == 0
    expect ask(head, "passages", [syllable]).int_at("passages.size") == 0
    expect trending_in_2024(head) == "{letters} 4.00 []"
    for typed in [letters, half_width] {
      expect uses_of(head, typed) == 16
      for route in naming_routes { expect ask(head, route, [typed]).text_at("term") == letters }
    }
  })
}

test "they're spelled as they were written, and a decomposed syllable is still one" with scenarios {
  with_server(() => {
    head = log_in("head")
    laughing = "\u{314b}\u{314b}\u{3160}\u{3160}"
    expect append(head, in_2024, "a", "안녕 {laughing}").int_at("words") == 2
    expect column(ask(head, "neighbors", ["안녕"]), "neighbors", "word") == [laughing]

    expect append(head, in_2024, "b", "\u{ac00}\u{3133}").int_at("words") == 1
    expect uses_of(head, "\u{ac03}") == 0
    _ = append(head, in_2024, "c", "\u{1112}\u{1172}")
    expect uses_of(head, "\u{d734}") == 1
  })
}

const ipek_passages: List<(Text, Text, Text, Text, Text)> = [
  (in_2023, "ipek", "so mid", "north", "şiir"),
  (in_2023, "b", "hello there", "north", "şiir"),
  (in_2024, "ipek", "very mid", "north", "şiir"),
  (in_2024, "İPEK", "mid again", "İzmir", "ŞİİR"),
  (in_2024, "b", "good evening", "north", "şiir"),
]

fn check_ipek_is_one_source(head: TestClient) {
  expect trend_in_2024(head, "term=mid") == "repeating"
  after = totals_at(head.get("/spread?term=mid&split=2024-01-01"), "after")
  expect (after.sources, after.sampled_sources) == (1, 2)
  for (region, genre) in [("izmir", ""), ("İZMİR", ""), ("izmir", "şiir"), ("İZMİR", "ŞİİR")] {
    query = "term=mid&region={region.percent_encode()}&genre={genre.percent_encode()}"
    counts = totals_at(head.get("/counts?{query}"), "usage")
    expect (counts.uses, counts.words) == (1, 2)
  }

  expect head.get("/passages/4").body
    == `{"id":4,"date":"2024-05-01","source":"ipek","region":"izmir","genre":"şiir","is_copy":false,"text":"mid again"}`
}

test "a source that's typed with a dotted capital is one source" with scenarios {
  with_server(() => {
    head = log_in("head")
    for (date, source, text, region, genre) in ipek_passages {
      _ = append(head, date, source, text, region, genre)
    }

    check_ipek_is_one_source(head)
  })
}

test "so is one that was stored with its dot" with scenarios {
  with_old_data(dotted_names, () => {
    head = log_in("head")
    check_ipek_is_one_source(head)

    expect append(head, in_2023, "İpek", "quite mid").int_at("id") == 6
    kill()
    start([])
    expect head.get("/counts?term=mid").int_at("usage.sources") == 1
    expect head.get("/passages/4").text_at("source") == "ipek"
  })
}

test "a region takes up a term when a second source there uses it" with scenarios {
  with_server(() => {
    head = log_in("head")
    passages = [
      ("2024-01-01", "east", "e1", story),
      ("2024-01-02", "east", "e1", "Rizz"),
      ("2024-01-03", "east", "e2", story),
      ("2024-02-01", "north", "n1", "Rizz"),
      ("2024-05-01", "north", "n2", "Rizz"),
      ("2023-01-01", "south", "s1", "Hello"),
      ("2024-03-01", "south", "s1", "Rizz"),
      ("2024-04-01", "south", "s2", "Rizz"),
    ]

    for (date, region, source, text) in passages { _ = append(head, date, source, text, region) }
    reply = head.get("/regions?term=rizz")
    expect column(reply, "regions", "region") == ["south", "north", "east"]
    expect List.filled_by(3, i => reply.json_at("regions.{i}.rank")) == ["1", "2", "null"]
    expect reply.text_at("regions.0.taken_up") == "2024-04-01"
    expect reply.text_at("regions.0.first_use") == "2024-03-01"
    expect reply.text_at("regions.0.first_sampled") == "2023-01-01"
    expect reply.json_at("regions.0.usage")
      == head.get("/counts?term=rizz&region=south").json_at("usage")

    expect head.get("/regions?term=rizz&min_sources=1").text_at("regions.0.region") == "east"
    expect head.get("/regions?term=rizz&min_sources=0").status() == 400
  })
}

test "a term's neighbors are compared across a date, without those in copies" with scenarios {
  with_server(() => {
    head = log_in("head")
    _ = append(head, "2024-01-05", "wire", story)
    _ = append(head, "2024-02-01", "paper", story)
    _ = append(head, "2024-02-01", "blog", "Unspoken rizz. Real rizz.")
    _ = append(head, "2024-02-02", "blog", "Good morning, all")

    reply = head.get("/neighbors?term=rizz&split=2024-02-01")
    expect column(reply, "neighbors", "word") == ["said", "real", "unspoken"]
    expect reply.json_at("neighbors.1")
      == `{"word":"real","side":"left","before":{"uses":1,"per_million":66666.667,"share":1.0000},"after":{"uses":1,"per_million":142857.143,"share":0.5000},"change":-0.5000}`
    expect head.get("/neighbors?term=rizz&split=2024-02-01&limit=1").int_at("neighbors.size") == 1
    expect head.get("/neighbors?term=rizz").status() == 400
  })
}

test "a researcher pages through the passages that use a term" with scenarios {
  with_server(() => {
    head = log_in("head")
    _ = append(head, "2024-03-01", "paper", story)
    _ = append(head, "2024-01-05", "wire", story)
    _ = append(head, "2024-02-01", "blog", "Hello")
    _ = append(head, "2024-02-01", "blog", "Rizz!")

    first = head.get("/passages?term=rizz&limit=2")
    expect (first.text_at("passages.0.text"), first.text_at("passages.1.text")) == (story, "Rizz!")
    second = head.get("/passages?term=rizz&limit=2&after={first.int_at("next")}")
    expect second.int_at("passages.size") == 1 and second.json_at("next") == "null"
    expect second.json_at("passages.0") == head.get("/passages/1").body
    expect head.get("/passages?term=rizz&after=3").status() == 400
  })
}

test "every report keeps to the region and genre that it's given" with scenarios {
  with_server(() => {
    head = log_in("head")
    passages = [
      ("2024-01-05", "a", "north", "chat", "Real rizz"),
      ("2024-01-05", "b", "north", "chat", "Hello there"),
      ("2024-02-05", "a", "north", "chat", "Real rizz"),
      ("2024-02-05", "b", "north", "chat", "Such rizz"),
      ("2023-12-05", "c", "north", "news", "Political rizz"),
      ("2024-01-05", "d", "north", "news", "Royal rizz"),
      ("2024-02-05", "c", "north", "news", "Nothing to report"),
      ("2024-01-05", "e", "south", "chat", "Southern rizz"),
      ("2024-03-05", "e", "south", "chat", "Rizz rizz rizz"),
    ]

    for (date, source, region, genre, text) in passages {
      _ = append(head, date, source, text, region, genre)
    }

    // Each has the months' uses, the trend, the regions' uses and the neighbors.
    slices = [
      ("region=North&genre=CHAT", "1 2", "spreading", "3", "real such"),
      ("region=North", "1 2 2", "receding", "5", "political real royal such"),
      ("genre=CHAT", "2 2 3", "spreading", "3 4", "real rizz rizz southern such"),
      ("genre=news", "1 1 0", "receding", "2", "political royal"),
      ("region=south", "1 0 3", "repeating", "4", "rizz rizz southern"),
      ("region=south&genre=news", "", "unclear", "", ""),
    ]

    for (tags, by_month, trend, by_region, beside) in slices {
      query = "term=rizz&{tags}"
      expect column(head.get("/timeline?{query}"), "periods", "usage.uses").join(" ") == by_month
      expect head.get("/spread?{query}&split=2024-02-01").text_at("trend") == trend
      expect column(head.get("/regions?{query}"), "regions", "usage.uses").join(" ") == by_region
      found = column(head.get("/neighbors?{query}&split=2024-02-01"), "neighbors", "word")
      expect found.sorted().join(" ") == beside
    }
  })
}

// Drafts are dated January 1 to 4, so this takes in all of them or cuts some off at either end.
data Span { skips_first: Bool, skips_last: Bool }

test "every count and report agrees with the plain model" (
  drafts: Drafts,
  sent: Phrases,
  span: Span,
) with scenarios {
  set_time_limit(120s)
  forms = plain_model.term_of(each(sent[..1], sent[..]))
  with_server(() => {
    head = log_in("head")
    for at, draft in drafts {
      text = plain_model.text_of(drafts, at)
      reply = append(
        head,
        "{january(draft.day)}",
        draft.source.name,
        text,
        draft.region.name,
        draft.genre.name,
      )
      expect reply.status() == 201
    }

    (first, last) = (if span.skips_first { 2 } else { 1 }, if span.skips_last { 3 } else { 4 })
    choices: List<Name?> = [none, some(:a), some(:b)]
    for region in choices {
      for genre in choices {
        scope = Scope { first, last, region, genre }
        check_counts(head, drafts, forms, scope)
        check_timeline(head, drafts, forms, scope)
        check_comparisons(head, drafts, forms, scope)
      }
    }
  })
}

fn query_for(forms: [List<Word>], scope: Scope) -> Text {
  term = term_query(forms.map(form => plain_model.spelling(form)))
  tags = "region={scope.region?.name else ""}&genre={scope.genre?.name else ""}"
  "{term}&from={january(scope.first)}&to={january(scope.last)}&{tags}"
}

fn check_counts(head: TestClient, drafts: Drafts, forms: [List<Word>], scope: Scope) {
  (query, found) = (query_for(forms, scope), plain_model.within(drafts, scope))
  (counts, for_guest) = (head.get("/counts?{query}"), anonymous().get("/counts?{query}"))
  expect totals_at(counts, "usage") == plain_model.totals(drafts, forms, scope)
  if plain_model.may_guest_count(drafts, forms) {
    expect for_guest.body == counts.body
  } else {
    expect for_guest.status() == 403
  }

  expect column(head.get("/passages?{query}"), "passages", "id")
    == found.filter(at => plain_model.uses_in(drafts, at, forms) > 0).map(at => "{at + 1}")

  reply = head.get("/regions?{query}")
  names = column(reply, "regions", "region")
  expect names.sorted() == Set.of(found.map(at => "{drafts[at].region}")).keys().sorted()
  for i, name in names {
    expect totals_at(reply, "regions.{i}.usage")
      == plain_model.totals(drafts, forms, Scope { ..scope, region: Name.from_name(name) })
  }
}

fn check_timeline(head: TestClient, drafts: Drafts, forms: [List<Word>], scope: Scope) {
  reply = head.get("/timeline?{query_for(forms, scope)}&by=day")
  expect totals_at(reply, "total") == plain_model.totals(drafts, forms, scope)
  days = List.filled_by(scope.last - scope.first + 1, i => {
    Scope { ..scope, first: scope.first + i, last: scope.first + i }
  })

  texts = days.map(it => plain_model.originals(drafts, forms, it))
  expect reply.int_at("periods.size") == days.size
  for i, now in texts {
    expect totals_at(reply, "periods.{i}.usage") == plain_model.totals(drafts, forms, days[i])
    trend = texts[..i].last_where(it => it.size > 0).map(before => plain_model.trend(before, now))
    expect reply.text_at("periods.{i}.trend") == (trend else "unclear")
    expect hundredths_at(reply, "periods.{i}.strength")
      == plain_model.strength(texts[..i].last_where(it => it.size > 0) else [], now)
  }
}

// A neighbor's rate and share have to be over the words and uses that /counts gives for its period.
fn check_comparisons(head: TestClient, drafts: Drafts, forms: [List<Word>], scope: Scope) {
  query = "{query_for(forms, scope)}&split={january(3)}"
  halves = [("before", Scope { ..scope, last: 2 }), ("after", Scope { ..scope, first: 3 })]
  (spread, reply) = (head.get("/spread?{query}"), head.get("/neighbors?{query}"))
  texts = halves.map(((_, part)) => plain_model.originals(drafts, forms, part))
  expect spread.text_at("trend") == plain_model.trend(texts[0], texts[1])
  expect hundredths_at(spread, "strength") == plain_model.strength(texts[0], texts[1])

  (sides, beside) = (column(reply, "neighbors", "side"), column(reply, "neighbors", "word"))
  expect sides.size == ["left", "right"].sum(side => {
    Word.all.count(word => plain_model.uses_beside(drafts, forms, scope, side, word) > 0)
  })

  for (half, part) in halves {
    counts = totals_at(head.get("/counts?{query_for(forms, part)}"), "usage")
    expect counts == plain_model.totals(drafts, forms, part) and totals_at(spread, half) == counts
    for i, side in sides {
      word = Word.from_name(beside[i]) else panic("it's one of the model's words")
      uses = plain_model.uses_beside(drafts, forms, part, side, word)
      expect reply.int_at("neighbors.{i}.{half}.uses") == uses
      expect is_ratio(
        reply.json_at("neighbors.{i}.{half}.per_million"),
        uses * 1_000_000,
        counts.words,
        1000,
      )
      expect is_ratio(reply.json_at("neighbors.{i}.{half}.share"), uses, counts.uses, 10_000)
    }
  }
}

// Whether a number in a reply is this fraction, rounded to the nearest `1 / scale`.
fn is_ratio(shown: Str, part: Int, whole: Int, scale: Int) -> Bool {
  if whole == 0 { return shown == "null" }
  shown.replace(".", "").to_int() is some(units)
    and 2 * (units * whole - part * scale).abs() <= whole
}
