// The trend and strength that /spread and /timeline give.
import server/scenarios { TestClient }
import ../main { with_server }
import ./helpers/asking { column, evidence_for, trend_in_2024 }
import ./helpers/people { log_in }
import ./helpers/posting { append, append_each, in_2023, in_2024, story }

test "a term spreads when more sources take it up, and not when they copy it" with scenarios {
  with_server(() => {
    head = log_in("head")
    months = [
      ("2024-01-05", [story, "Hello", "Hello"]),
      ("2024-02-05", ["Rizz rizz rizz", story, story]),
      ("2024-04-05", ["Rizz", "Such rizz", "Hello"]),
    ]

    for (date, texts) in months {
      for source, text in texts { _ = append(head, date, "source {source}", text) }
    }

    reply = head.get("/timeline?term=rizz")
    expect column(reply, "periods", "trend") == ["unclear", "repeating", "unclear", "unclear"]

    spread = head.get("/spread?term=rizz&split=2024-04-05")
    expect spread.text_at("trend") == "spreading"
    expect (spread.int_at("before.sources"), spread.int_at("after.sources")) == (1, 2)
    expect head.get("/spread?term=rizz&split=2024-02-01&to=2024-03-31").text_at("trend")
      == "repeating"
    expect head.get("/spread?term=rizz&split=2024-02-01&from=2024-02-01").status() == 400

    // With more of February's own text, April can be compared with it, across the gap in March.
    for source in 1..3 { _ = append(head, "2024-02-06", "source {source}", "Hello") }
    expect head.get("/timeline?term=rizz").text_at("periods.3.trend") == "spreading"
  })
}

// Three of four sources use "rizz" in the busy year, and two in the quiet one, which has less text.
fn append_two_years(head: TestClient, quiet: Int, busy: Int) {
  passages = [
    (quiet, "a", "rizz now"),
    (quiet, "b", "such rizz"),
    (quiet, "c", "hello there"),
    (quiet, "d", "good morning"),
    (busy, "a", "rizz again"),
    (busy, "b", "more rizz"),
    (busy, "c", "his rizz"),
    (busy, "d", "lovely weather we have"),
    (busy, "d", "see you all tomorrow"),
    (busy, "d", "the bus was late"),
  ]

  for (year, source, text) in passages { _ = append(head, "{year}-05-01", source, text) }
}

test "one source's repeating can't make a term spread or recede, but several sources' can"
    with scenarios {
  (quiet, busy, trend) = each((2023, 2024, "spreading"), (2024, 2023, "receding"))
  with_server(() => {
    head = log_in("head")
    append_two_years(head, quiet, busy)
    expect trend_in_2024(head, "term=rizz") == "unclear"

    _ = append(head, "{busy}-06-01", "a", "rizz rizz rizz rizz")
    expect trend_in_2024(head, "term=rizz") == "unclear"

    for source in ["b", "c"] {
      _ = append(head, "{busy}-06-01", source, "rizz rizz rizz rizz")
    }

    expect trend_in_2024(head, "term=rizz") == trend
  })
}

test "only a term that's spreading or receding has a strength" with scenarios {
  with_server(() => {
    head = log_in("head")
    append_each(head, in_2023, 1, 16, "hello there")
    append_each(head, in_2024, 1, 16, "Hello. Rizz!")
    expect evidence_for(head, "rizz") == "spreading 4.00"
    expect evidence_for(head, "hello there") == "receding 4.00"
    expect evidence_for(head, "hello") == "steady null"
  })
}

test "a term's old users count against its strength" with scenarios {
  with_server(() => {
    head = log_in("head")
    append_each(head, in_2023, 1, 4, "mid")
    append_each(head, in_2023, 5, 16, "hello")
    append_each(head, in_2024, 1, 12, "mid")
    append_each(head, in_2024, 13, 16, "hello")
    expect evidence_for(head, "mid") == "spreading 2.00"
    expect evidence_for(head, "hello") == "receding 2.00"
  })
}

test "a term that spreads only by its rate has a strength of 0" with scenarios {
  with_server(() => {
    head = log_in("head")
    append_each(head, in_2023, 1, 1, "rizz now")
    append_each(head, in_2023, 2, 2, "such rizz")
    append_each(head, in_2023, 3, 4, "hello there")
    append_each(head, in_2024, 1, 3, "rizz rizz rizz rizz")
    append_each(head, in_2024, 4, 4, "hello there")
    expect evidence_for(head, "rizz") == "spreading 0.00"
  })
}
