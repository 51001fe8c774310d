// What a timeline, the regions, the neighbors and the list of passages have.
import json
import server/scenarios { anonymous }
import ../main { with_server }
import ./helpers/asking { column, is_refused_on }
import ./helpers/people { log_in }
import ./helpers/posting { append, in_2024, story }

test "a timeline has every period, and they add up to its total" with scenarios {
  with_server(() => {
    head = log_in("head")
    _ = append(head, "2024-03-01", "b", "Rizz")
    _ = append(head, "2024-01-15", "a", "Rizz, rizz")
    _ = append(head, "2024-01-31", "a", "Such rizz")

    months = head.get("/timeline?term=rizz")
    expect months.int_at("periods.size") == 3 and months.int_at("total.uses") == 4
    expected = [
      ("2024-01-15", "2024-01-31", 3, "750000.000"),
      ("2024-02-01", "2024-02-29", 0, "null"),
      ("2024-03-01", "2024-03-01", 1, "1000000.000"),
    ]

    for i, (from, to, uses, rate) in expected {
      expect (months.text_at("periods.{i}.from"), months.text_at("periods.{i}.to")) == (from, to)
      expect months.int_at("periods.{i}.usage.uses") == uses
      expect months.json_at("periods.{i}.usage.per_million") == rate
      expect months.json_at("periods.{i}.usage")
        == anonymous().get("/counts?term=rizz&from={from}&to={to}").json_at("usage")
    }

    expect head.get("/timeline?term=rizz&by=year&from=2022-06-01").int_at("periods.size") == 3
    expect head.get("/timeline?term=rizz&by=week&to=2024-01-22").int_at("periods.size") == 2
    expect head.get("/timeline?term=rizz&from=2025-01-01").int_at("periods.size") == 0
    expect head.get("/timeline?term=rizz&by=day&from=1900-01-01").status() == 400
  })
}

test "a timeline has at most 10,000 periods" with scenarios {
  with_server(() => {
    head = log_in("head")
    _ = append(head, in_2024, "a", "big rizz")
    path = "/timeline?term=rizz&by=day&from=2000-01-01"
    reply = json.parse(head.get("{path}&to=2027-05-18").body)
    uses = reply.at("periods").items().map(period => period.at("usage").at("uses").int())
    expect (uses.size, uses.sum()) == (10_000, 1)
    expect is_refused_on(head.get("{path}&to=2027-05-19"), "by")
  })
}

test "a region takes up a term when a second source there uses it" with scenarios {
  with_server(() => {
    head = log_in("head")
    passages = [
      ("2024-01-01", "east", "e1", story),
      ("2024-01-02", "east", "e1", "Rizz"),
      ("2024-01-03", "east", "e2", story),
      ("2024-02-01", "north", "n1", "Rizz"),
      ("2024-05-01", "north", "n2", "Rizz"),
      ("2023-01-01", "south", "s1", "Hello"),
      ("2024-03-01", "south", "s1", "Rizz"),
      ("2024-04-01", "south", "s2", "Rizz"),
    ]

    for (date, region, source, text) in passages { _ = append(head, date, source, text, region) }
    reply = head.get("/regions?term=rizz")
    expect column(reply, "regions", "region") == ["south", "north", "east"]
    expect List.filled_by(3, i => reply.json_at("regions.{i}.rank")) == ["1", "2", "null"]
    expect reply.text_at("regions.0.taken_up") == "2024-04-01"
    expect reply.text_at("regions.0.first_use") == "2024-03-01"
    expect reply.text_at("regions.0.first_sampled") == "2023-01-01"
    expect reply.json_at("regions.0.usage")
      == head.get("/counts?term=rizz&region=south").json_at("usage")

    expect head.get("/regions?term=rizz&min_sources=1").text_at("regions.0.region") == "east"
    expect head.get("/regions?term=rizz&min_sources=0").status() == 400
  })
}

test "a term's neighbors are compared across a date, without those in copies" with scenarios {
  with_server(() => {
    head = log_in("head")
    _ = append(head, "2024-01-05", "wire", story)
    _ = append(head, "2024-02-01", "paper", story)
    _ = append(head, "2024-02-01", "blog", "Unspoken rizz. Real rizz.")
    _ = append(head, "2024-02-02", "blog", "Good morning, all")

    reply = head.get("/neighbors?term=rizz&split=2024-02-01")
    expect column(reply, "neighbors", "word") == ["said", "real", "unspoken"]
    expect reply.json_at("neighbors.1")
      == `{"word":"real","side":"left","before":{"uses":1,"per_million":66666.667,"share":1.0000},"after":{"uses":1,"per_million":142857.143,"share":0.5000},"change":-0.5000}`
    expect head.get("/neighbors?term=rizz&split=2024-02-01&limit=1").int_at("neighbors.size") == 1
    expect head.get("/neighbors?term=rizz").status() == 400
  })
}

test "a researcher pages through the passages that use a term" with scenarios {
  with_server(() => {
    head = log_in("head")
    _ = append(head, "2024-03-01", "paper", story)
    _ = append(head, "2024-01-05", "wire", story)
    _ = append(head, "2024-02-01", "blog", "Hello")
    _ = append(head, "2024-02-01", "blog", "Rizz!")

    first = head.get("/passages?term=rizz&limit=2")
    expect (first.text_at("passages.0.text"), first.text_at("passages.1.text")) == (story, "Rizz!")
    second = head.get("/passages?term=rizz&limit=2&after={first.int_at("next")}")
    expect second.int_at("passages.size") == 1 and second.json_at("next") == "null"
    expect second.json_at("passages.0") == head.get("/passages/1").body
    expect head.get("/passages?term=rizz&after=3").status() == 400
  })
}

test "every report keeps to the region and genre that it's given" with scenarios {
  with_server(() => {
    head = log_in("head")
    passages = [
      ("2024-01-05", "a", "north", "chat", "Real rizz"),
      ("2024-01-05", "b", "north", "chat", "Hello there"),
      ("2024-02-05", "a", "north", "chat", "Real rizz"),
      ("2024-02-05", "b", "north", "chat", "Such rizz"),
      ("2023-12-05", "c", "north", "news", "Political rizz"),
      ("2024-01-05", "d", "north", "news", "Royal rizz"),
      ("2024-02-05", "c", "north", "news", "Nothing to report"),
      ("2024-01-05", "e", "south", "chat", "Southern rizz"),
      ("2024-03-05", "e", "south", "chat", "Rizz rizz rizz"),
    ]

    for (date, source, region, genre, text) in passages {
      _ = append(head, date, source, text, region, genre)
    }

    // Each has the months' uses, the trend, the regions' uses and the neighbors.
    slices = [
      ("region=North&genre=CHAT", "1 2", "spreading", "3", "real such"),
      ("region=North", "1 2 2", "receding", "5", "political real royal such"),
      ("genre=CHAT", "2 2 3", "spreading", "3 4", "real rizz rizz southern such"),
      ("genre=news", "1 1 0", "receding", "2", "political royal"),
      ("region=south", "1 0 3", "repeating", "4", "rizz rizz southern"),
      ("region=south&genre=news", "", "unclear", "", ""),
    ]

    for (tags, by_month, trend, by_region, beside) in slices {
      query = "term=rizz&{tags}"
      expect column(head.get("/timeline?{query}"), "periods", "usage.uses").join(" ") == by_month
      expect head.get("/spread?{query}&split=2024-02-01").text_at("trend") == trend
      expect column(head.get("/regions?{query}"), "regions", "usage.uses").join(" ") == by_region
      found = column(head.get("/neighbors?{query}&split=2024-02-01"), "neighbors", "word")
      expect found.sorted().join(" ") == beside
    }
  })
}
