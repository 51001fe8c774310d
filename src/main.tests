// These tests run the real server on a simulated network, disk and clock. The clock starts on
// 2027-03-01, just after 09:00 UTC.
import json
import tasks
import server/scenarios { Reply, TestClient, anonymous, as_user, day, kill, start, wait }

fn with_server(scenario: fn()) { scenarios.run(main, scenario) }

fn sign_up(name: Str) -> TestClient {
  as_user(name).with_login(anonymous().post("/join", "name={name}&password={name}+password", :form))
}

fn append(
  client: TestClient,
  date: Str,
  source: Str,
  text: Str,
  region: Str = "north",
  genre: Str = "chat",
) -> Reply {
  tagged = json.object().put("source", source).put("region", region).put("genre", genre)
  client.post("/passages", tagged.put("date", date).put("text", text).finish())
}

test "a passage is saved once for each idempotency key, and survives a crash" with scenarios {
  with_server(() => {
    ann = sign_up("ann")
    for _ in 0..2 {
      keyed = ann.with_header("idempotency-key", "k")
      expect append(keyed, "2024-01-05", "blog", "Such rizz.").int_at("id") == 1
    }

    kill()
    start([])
    expect append(ann, "2024-01-06", "blog", "No cap.").int_at("id") == 2
  })
}

test "a bad passage is refused, and the reply names the field" with scenarios {
  with_server(() => {
    ann = sign_up("ann")
    refusals = [
      ("date", append(ann, "2024-02-30", "blog", "Hi.")),
      ("date", append(ann, "2027-03-02", "blog", "Hi.")),
      ("source", append(ann, "2024-01-05", " ", "Hi.")),
      ("region", append(ann, "2024-01-05", "blog", "Hi.", region: "r".repeat(201))),
      ("text", append(ann, "2024-01-05", "blog", "")),
      ("text", append(ann, "2024-01-05", "blog", "a".repeat(20_001))),
    ]

    for (field, reply) in refusals {
      expect reply.status() == 400 and reply.text_at("field") == field
    }

    wait(1h)  // It's now March 2 in Kiribati.
    expect append(ann, "2027-03-02", "blog", "Hi.").int_at("id") == 1
  })
}

test "whatever fails, an acknowledged passage is kept and a retry doesn't save it twice"
    with scenarios {
  with_server(() => {
    ann = sign_up("ann")
    replies = simulate(() => tasks.map_index(3, i => append_keyed(ann, i)))

    // A client that got no reply can't tell if its passage was saved, so it tries again.
    for i, reply in replies {
      retry = append_keyed(ann, i)
      expect retry.status() == 201
      if reply.end is :status(201) { expect retry.int_at("id") == reply.int_at("id") }
    }

    expect append_keyed(ann, 3).int_at("id") == 4
  })
}

fn append_keyed(client: TestClient, i: Int) -> Reply {
  append(client.with_header("idempotency-key", "key-{i}"), "2024-01-05", "blog {i}", "Such rizz.")
}

test "an old session needs the password to delete the account" with scenarios {
  with_server(() => {
    ann = sign_up("ann")
    wait(day)
    expect ann.delete("/me").status() == 403
    expect ann.call("DELETE", "/me", `{"password":"ann password"}`).status() == 204
  })
}
