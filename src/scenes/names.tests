// Which sources, regions and genres are the same one, whenever they were stored.
import server/scenarios { TestClient, kill, start }
import ../main { with_server, with_old_data, first_release, dotted_names }
import ./helpers/asking { column, totals_at, trend_in_2024 }
import ./helpers/people { log_in }
import ./helpers/posting { append, in_2023, in_2024 }

data Tags { source: Text, region: Text, genre: Text }

// One source's usual tags, and those of the one passage where it typed its name another way.
data Retyped { usual: Tags, other: Tags }

const blog = Retyped {
  usual: Tags { source: "Ann's blog", region: "North–East", genre: "chat" },
  other: Tags { source: "Ann’s blog", region: "North–East", genre: "chat" },
}

const ipek = Retyped {
  usual: Tags { source: "ipek", region: "north", genre: "şiir" },
  other: Tags { source: "İPEK", region: "İzmir", genre: "ŞİİR" },
}

// If the retyped name were a second source, "mid" would spread. It posts all but the first `stored`
// of five passages, and returns the last one's id.
fn append_mid(head: TestClient, names: Retyped, stored: Int = 0) -> Int {
  bystander = Tags { ..names.usual, source: "b" }
  passages = [
    (in_2023, names.usual, "so mid"),
    (in_2023, bystander, "hello there"),
    (in_2024, names.usual, "very mid"),
    (in_2024, names.other, "mid again"),
    (in_2024, bystander, "good evening"),
  ]

  var id = 0
  for (date, tags, text) in passages[stored..] {
    id = append(head, date, tags.source, text, tags.region, tags.genre).int_at("id")
  }

  id
}

fn check_mid_has_one_source(head: TestClient, source: Str, slice: Str = "") {
  query = "term=mid&{slice}"
  expect trend_in_2024(head, query) == "repeating"
  spread = head.get("/spread?{query}&split=2024-01-01")
  for half in ["before", "after"] {
    expect (spread.int_at("{half}.sources"), spread.int_at("{half}.sampled_sources")) == (1, 2)
  }

  expect column(head.get("/passages?term=mid"), "passages", "source") == List.filled(3, copy source)
}

fn check_blog_tags(head: TestClient) {
  for region in ["north-east", "North%E2%80%93East"] {
    check_mid_has_one_source(head, "ann's blog", "region={region}")
  }

  expect column(head.get("/regions?term=mid&genre=chat"), "regions", "region") == ["north-east"]
}

test "a source that's typed with two kinds of apostrophe is one source" with scenarios {
  with_server(() => {
    head = log_in("head")
    _ = append_mid(head, blog)
    check_blog_tags(head)
  })
}

test "a source that the first release stored with two kinds of apostrophe is one source"
    with scenarios {
  with_old_data(first_release, () => {
    head = log_in("head")
    expect append_mid(head, blog, stored: 4) == 6
    check_blog_tags(head)

    kill()
    start([])
    check_blog_tags(head)
  })
}

test "every tag has plain quotes and dashes, whether it's posted, asked for or already stored"
    with scenarios {
  with_old_data(first_release, () => {
    head = log_in("head")
    (typed, plain) = ("‘a’ʼ＇ “b” ‐‑‒–—−", `'a''' "b" ------`)
    for name in [typed, plain] { _ = append(head, "2024-01-05", name, "Rizz", name, name) }
    for name in [typed, plain] {
      asked = name.percent_encode()
      counts = head.get("/counts?term=rizz&region={asked}&genre={asked}")
      expect (counts.int_at("usage.uses"), counts.int_at("usage.sources")) == (2, 1)
    }

    for tag in ["source", "region", "genre"] {
      expect head.get("/passages/6").text_at(tag) == plain
    }

    // The text keeps its own marks.
    expect head.get("/passages/5").body
      == `{"id":5,"date":"0024-05-01","source":"\"the\" ''' 'n","region":"------","genre":"sci-fi","is_copy":false,"text":"It’s old – “very” old"}`
    expect head.get("/counts?term=old&region=------&genre=sci-fi").int_at("usage.uses") == 2
  })
}

fn check_ipek_tags(head: TestClient) {
  check_mid_has_one_source(head, "ipek")
  for (region, genre) in [("izmir", ""), ("İZMİR", ""), ("izmir", "şiir"), ("İZMİR", "ŞİİR")] {
    query = "term=mid&region={region.percent_encode()}&genre={genre.percent_encode()}"
    counts = totals_at(head.get("/counts?{query}"), "usage")
    expect (counts.uses, counts.words) == (1, 2)
  }

  expect head.get("/passages/4").body
    == `{"id":4,"date":"2024-05-01","source":"ipek","region":"izmir","genre":"şiir","is_copy":false,"text":"mid again"}`
}

test "a source that's typed with a dotted capital is one source" with scenarios {
  with_server(() => {
    head = log_in("head")
    _ = append_mid(head, ipek)
    check_ipek_tags(head)
  })
}

test "a source that an earlier release stored with the dot of İ is one source" with scenarios {
  with_old_data(dotted_names, () => {
    head = log_in("head")
    check_ipek_tags(head)

    expect append(head, in_2023, "İpek", "quite mid").int_at("id") == 6
    kill()
    start([])
    expect head.get("/counts?term=mid").int_at("usage.sources") == 1
    expect head.get("/passages/4").text_at("source") == "ipek"
  })
}

test "other quotes and full-width letters make another source" with scenarios {
  with_server(() => {
    head = log_in("head")
    sources = [
      ("„Die Zeit“", `„die zeit"`),
      (`"Die Zeit"`, `"die zeit"`),
      ("“Die Zeit”", `"die zeit"`),
      ("«Die Zeit»", "«die zeit»"),
      ("ＮＨＫ", "ｎｈｋ"),
      ("NHK", "nhk"),
    ]

    for (typed, _) in sources { _ = append(head, in_2024, typed, "so mid") }
    counts = totals_at(head.get("/counts?term=mid"), "usage")
    expect (counts.uses, counts.sources) == (6, 5)
    page = head.get("/passages?term=mid")
    for i, (_, shown) in sources { expect page.text_at("passages.{i}.source") == shown }
  })
}
