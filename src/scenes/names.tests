// Which sources, regions and genres are the same one, whenever they were stored.
import server/scenarios { TestClient, kill, start }
import ../main { with_server, dotted_names, with_old_data }
import ./helpers/asking { column, totals_at, trend_in_2024 }
import ./helpers/people { log_in }
import ./helpers/posting { append, in_2023, in_2024 }

const blog_passages: List<(Text, Text, Text)> = [
  ("2023-05-01", "Ann's blog", "so mid"),
  ("2023-05-01", "b", "hello there"),
  ("2024-05-01", "Ann's blog", "very mid"),
  ("2024-05-01", "Ann’s blog", "mid again"),
  ("2024-05-01", "b", "good evening"),
]

fn check_blog_is_one_source(head: TestClient) {
  for region in ["north-east", "North%E2%80%93East"] {
    expect trend_in_2024(head, "term=mid&region={region}") == "repeating"
    spread = head.get("/spread?term=mid&region={region}&split=2024-01-01")
    for half in ["before", "after"] {
      expect (spread.int_at("{half}.sources"), spread.int_at("{half}.sampled_sources")) == (1, 2)
    }
  }

  expect column(head.get("/regions?term=mid&genre=chat"), "regions", "region") == ["north-east"]
  expect column(head.get("/passages?term=mid"), "passages", "source")
    == List.filled(3, "ann's blog")
}

test "a source that's typed with two kinds of apostrophe is one source" with scenarios {
  with_server(() => {
    head = log_in("head")
    for (date, source, text) in blog_passages { _ = append(head, date, source, text, "North–East") }
    check_blog_is_one_source(head)
  })
}

test "so is one that the first release stored" with scenarios {
  with_old_data(() => {
    head = log_in("head")
    (date, source, text) = blog_passages[4]
    expect append(head, date, source, text, "North–East").int_at("id") == 6
    check_blog_is_one_source(head)

    kill()
    start([])
    check_blog_is_one_source(head)
  })
}

const ipek_passages: List<(Text, Text, Text, Text, Text)> = [
  (in_2023, "ipek", "so mid", "north", "şiir"),
  (in_2023, "b", "hello there", "north", "şiir"),
  (in_2024, "ipek", "very mid", "north", "şiir"),
  (in_2024, "İPEK", "mid again", "İzmir", "ŞİİR"),
  (in_2024, "b", "good evening", "north", "şiir"),
]

fn check_ipek_is_one_source(head: TestClient) {
  expect trend_in_2024(head, "term=mid") == "repeating"
  after = totals_at(head.get("/spread?term=mid&split=2024-01-01"), "after")
  expect (after.sources, after.sampled_sources) == (1, 2)
  for (region, genre) in [("izmir", ""), ("İZMİR", ""), ("izmir", "şiir"), ("İZMİR", "ŞİİR")] {
    query = "term=mid&region={region.percent_encode()}&genre={genre.percent_encode()}"
    counts = totals_at(head.get("/counts?{query}"), "usage")
    expect (counts.uses, counts.words) == (1, 2)
  }

  expect head.get("/passages/4").body
    == `{"id":4,"date":"2024-05-01","source":"ipek","region":"izmir","genre":"şiir","is_copy":false,"text":"mid again"}`
}

test "a source that's typed with a dotted capital is one source" with scenarios {
  with_server(() => {
    head = log_in("head")
    for (date, source, text, region, genre) in ipek_passages {
      _ = append(head, date, source, text, region, genre)
    }

    check_ipek_is_one_source(head)
  })
}

test "so is one that was stored with its dot" with scenarios {
  with_old_data(dotted_names, () => {
    head = log_in("head")
    check_ipek_is_one_source(head)

    expect append(head, in_2023, "İpek", "quite mid").int_at("id") == 6
    kill()
    start([])
    expect head.get("/counts?term=mid").int_at("usage.sources") == 1
    expect head.get("/passages/4").text_at("source") == "ipek"
  })
}

test "every tag has plain quotes and dashes, whether it's posted, asked for or already stored"
    with scenarios {
  with_old_data(() => {
    head = log_in("head")
    (typed, plain) = ("‘a’ʼ＇ “b” ‐‑‒–—−", `'a''' "b" ------`)
    for name in [typed, plain] { _ = append(head, "2024-01-05", name, "Rizz", name, name) }
    for name in [typed, plain] {
      asked = name.percent_encode()
      counts = head.get("/counts?term=rizz&region={asked}&genre={asked}")
      expect (counts.int_at("usage.uses"), counts.int_at("usage.sources")) == (2, 1)
    }

    for tag in ["source", "region", "genre"] {
      expect head.get("/passages/6").text_at(tag) == plain
    }

    // The text keeps its own marks.
    expect head.get("/passages/5").body
      == `{"id":5,"date":"0024-05-01","source":"\"the\" ''' 'n","region":"------","genre":"sci-fi","is_copy":false,"text":"It’s old – “very” old"}`
    expect head.get("/counts?term=old&region=------&genre=sci-fi").int_at("usage.uses") == 2
  })
}
