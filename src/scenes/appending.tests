// Which passages are accepted, and that those are kept.
import tasks
import server/scenarios { Reply, TestClient, anonymous, kill, start, wait }
import ../main { with_server }
import ./helpers/asking { is_refused_on, uses_of }
import ./helpers/people { log_in, member }
import ./helpers/posting { append, in_2024 }

test "a passage is saved once for each idempotency key, and survives a crash" with scenarios {
  with_server(() => {
    ann = member("ann", :collector)
    for _ in 0..2 {
      keyed = ann.with_header("idempotency-key", "k")
      expect append(keyed, "2024-01-05", "blog", "Such rizz.").int_at("id") == 1
    }

    kill()
    start([])
    expect append(ann, "2024-01-06", "blog", "No cap.").int_at("id") == 2
  })
}

test "an idempotency key can't be used again for another passage" with scenarios {
  with_server(() => {
    keyed = member("ann", :collector).with_header("idempotency-key", "k1")
    for _ in 0..2 {
      receipt = append(keyed, in_2024, "a", "big rizz")
      expect (receipt.status(), receipt.int_at("id")) == (201, 1)
    }

    reused = append(keyed, in_2024, "a", "no rizz")
    expect reused.status() == 409 and reused.text_at("error") == "key_reused"
    expect uses_of(log_in("head"), "rizz") == 1
  })
}

fn append_keyed(client: TestClient, i: Int) -> Reply {
  append(client.with_header("idempotency-key", "key-{i}"), "2024-01-05", "blog {i}", "Such rizz.")
}

test "whatever fails, an acknowledged passage is kept and a retry doesn't save it twice"
    with scenarios {
  with_server(() => {
    ann = member("ann", :collector)
    replies = simulate(() => tasks.map_index(3, i => append_keyed(ann, i)))

    // A client that got no reply can't tell if its passage was saved, so it tries again.
    for i, reply in replies {
      retry = append_keyed(ann, i)
      expect retry.status() == 201
      if reply.end is :status(201) { expect retry.int_at("id") == reply.int_at("id") }
    }

    expect append_keyed(ann, 3).int_at("id") == 4
    expect anonymous().get("/counts?term=rizz").int_at("usage.uses") == 4
  })
}

test "a bad passage is refused, and the reply names the field" with scenarios {
  with_server(() => {
    ann = member("ann", :collector)
    refusals = [
      ("date", append(ann, "2024-02-30", "blog", "Hi.")),
      ("date", append(ann, "2027-03-02", "blog", "Hi.")),
      ("source", append(ann, "2024-01-05", " ", "Hi.")),
      ("region", append(ann, "2024-01-05", "blog", "Hi.", region: "r".repeat(201))),
      ("text", append(ann, "2024-01-05", "blog", "")),
      ("text", append(ann, "2024-01-05", "blog", "?!")),
      ("text", append(ann, "2024-01-05", "blog", "a".repeat(20_001))),
    ]

    for (field, reply) in refusals { expect is_refused_on(reply, field) }

    wait(1h)  // It's now March 2 in Kiribati.
    expect append(ann, "2027-03-02", "blog", "Hi.").int_at("id") == 1
  })
}

test "a passage from before 1400 is refused, so a mistyped year can't spoil the timeline"
    with scenarios {
  with_server(() => {
    head = log_in("head")
    for date in ["0024-05-01", "1399-12-31"] {
      expect is_refused_on(append(head, date, "blog", "Such rizz."), "date")
    }

    expect head.get("/counts?term=rizz&from=0001-01-01").int_at("usage.words") == 0
    expect append(head, "1400-01-01", "blog", "Such rizz.").int_at("id") == 1
    expect append(head, "2024-05-01", "blog", "Such rizz.").int_at("id") == 2
    expect head.get("/timeline?term=rizz").int_at("periods.size") == 7493
  })
}

test "whichever years collectors type, the default timeline has room for those that are accepted"
    with scenarios {
  with_server(() => {
    head = log_in("head")
    var accepted = 0
    for year in 0..=9999 by 101 {
      reply = append(head, "{year.zero_pad(4)}-05-01", "blog", "Rizz")
      expect reply.status() == if 1400 <= year <= 2026 { 201 } else { 400 }
      if reply.status() == 201 { accepted += 1 }
    }

    expect head.get("/timeline?term=rizz").int_at("total.uses") == accepted
  })
}
