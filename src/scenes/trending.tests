// The list that /trending gives.
import json
import random
import tasks
import server/scenarios { TestClient, kill, start }
import ../main { with_server, with_old_data, before_trending }
import ../plain_model { Candidate, Totals, Word }
import ./helpers/asking { hundredths_at, totals_at, trending_in_2024 }
import ./helpers/people { log_in, member }
import ./helpers/posting { append, append_each, in_2023, in_2024 }

test "the list has the terms that moved, and neither copies nor one source put a term on it"
    with scenarios {
  with_server(() => {
    head = log_in("head")
    expect head.get("/trending?split=2024-01-01").body == `{"total":0,"terms":[]}`
    append_each(head, in_2023, 1, 16, "hello there")
    expect trending_in_2024(head) == "" and trending_in_2024(head, "trend=receding") == ""

    append_each(head, in_2024, 1, 16, "Hello. Rizz!")
    expect trending_in_2024(head) == "rizz 4.00 []"
    expect trending_in_2024(head, "trend=receding") == `hello there 4.00 ["there"]`

    append_each(head, "2024-06-01", 1, 16, "zorp is the best thing ever")
    expect trending_in_2024(head, "min_strength=2") == "rizz 3.67 []"

    append_each(head, "2024-06-01", 1, 1, "zorp zorp zorp zorp")
    expect trending_in_2024(head) == ""
    expect trending_in_2024(head, "min_strength=3.49") == "rizz 3.49 []"
  })
}

test "a term's variants go under it, and a limit only cuts entries from the end" with scenarios {
  with_server(() => {
    head = log_in("head")
    append_each(head, in_2023, 1, 16, "good day to you")
    append_each(head, in_2024, 1, 13, "no cap. big rizz")
    append_each(head, in_2024, 14, 16, "no cap. my rizz")
    expect trending_in_2024(head) == `no cap 4.00 ["cap","no"], rizz 4.00 ["big rizz"], big 3.60 []`

    first = head.get("/trending?split=2024-01-01").json_at("terms.0")
    expect head.get("/trending?split=2024-01-01&limit=1").body
      == `{"total":3,"terms":[` + first + "]}"
  })
}

test "more text or more sources in the later period make a rise weaker" with scenarios {
  (sampled, earlier, later, by_default, from_two) = each(
    (16, "hello", "rizz. hello. hello. hello", "", "rizz 2.00 []"),
    (4, "hello. hello. hello. hello", "rizz", "", "rizz 2.00 []"),
    (16, "hello. hello. hello. hello", "rizz", "rizz 4.00 []", "rizz 4.00 []"),
  )

  with_server(() => {
    head = log_in("head")
    append_each(head, in_2023, 1, sampled, earlier)
    append_each(head, in_2024, 1, 16, later)
    expect trending_in_2024(head) == by_default
    expect trending_in_2024(head, "min_strength=2") == from_two
  })
}

test "lists that are asked for while collectors append are each of one moment" with scenarios {
  with_server(() => {
    (head, ann) = (log_in("head"), member("ann", :collector))
    append_each(head, in_2023, 1, 6, "hello")
    append_each(head, in_2024, 1, 4, "rizz")
    path = "/trending?split=2024-01-01&min_strength=2"
    replies = simulate(only: [], () => {
      tasks.map_index(5, i => if i < 3 {
        head.get(path)
      } else {
        append(ann, in_2024, "s{i + 2}", "rizz")
      })
    })

    // Whatever the moment, each source has one word, and it's the term.
    expect replies[3..].all(reply => reply.status() == 201)
    for reply in replies[..3] {
      users = reply.int_at("terms.0.after.sources")
      expect totals_at(reply, "terms.0.after") == Totals {
        uses: users,
        words: users,
        copied_uses: 0,
        sources: users,
        sampled_sources: users,
      }

      expect reply.json_at("terms.0.strength") == ["2.00", "2.23", "2.44"][users - 4]
    }
  })
}

fn check_regions_differ(head: TestClient) {
  expect trending_in_2024(head, "min_strength=2") == ""
  expect trending_in_2024(head, "region=North") == "rizz 4.00 []"
  expect trending_in_2024(head, "region=south") == "hello 4.00 []"
  expect trending_in_2024(head, "region=west") == ""
}

test "the list is of its slice, and is the same after a restart" with scenarios {
  with_server(() => {
    head = log_in("head")
    append_each(head, in_2023, 1, 16, "hello")
    append_each(head, in_2024, 1, 16, "rizz")
    append_each(head, in_2023, 17, 32, "rizz", "south")
    append_each(head, in_2024, 17, 32, "hello", "south")
    check_regions_differ(head)
    expect trending_in_2024(head, "region=north&genre=CHAT&from={in_2023}&to={in_2024}")
      == "rizz 4.00 []"
    for narrower in ["genre=news", "from=2023-05-02", "to=2024-04-30"] {
      expect trending_in_2024(head, "region=north&{narrower}") == ""
    }

    // The split is the first day of the later period.
    for (split, total) in [(in_2023[..], 0), ("2023-05-02", 1), (in_2024, 1), ("2024-05-02", 0)] {
      expect head.get("/trending?region=north&split={split}").int_at("total") == total
    }

    kill()
    start([])
    check_regions_differ(head)
  })
}

test "the list covers passages that were stored before there was one" with scenarios {
  with_old_data(before_trending, () => check_regions_differ(log_in("head")))
}

test "the list has every term that its spread qualifies, grouped as in the plain model" (seed: u64)
    with scenarios {
  set_time_limit(120s)
  with_server(() => {
    var rng = random.new(seed)
    head = log_in("head")

    // Each year favors another word.
    for i in 0..40 {
      text = List.filled_by(
        1 + rng.below(6),
        _ => Word.all[(i % 2 + rng.below(2) * rng.below(3)) % 3].name,
      )
      _ = append(head, [in_2023, in_2024][i % 2], "s{rng.below(20)}", text.join(" "))
    }

    spreads = plain_model.every_form().map(form => {
      head.get("/spread?split=2024-01-01&term={form.percent_encode()}")
    })

    for trend in ["spreading", "receding"] {
      candidates = spreads.filter_map(it => {
        strength = try hundredths_at(it, "strength")
        if it.text_at("trend") != trend or strength < 200 { return none }
        Candidate { spelling: it.text_at("term"), strength }
      })

      expected = plain_model.listed(candidates).map(entry => {
        shown = spreads.filter(it => it.text_at("term") == entry[0])[0].json_at("strength")
        "{entry[0]} {shown} {json.encode(copy entry[1..])}"
      })

      expect trending_in_2024(head, "trend={trend}&min_strength=2") == expected.join(", ")
    }
  })
}
