// What a guest can count, and what they can't learn.
import server/scenarios { anonymous, wait }
import server/two_worlds
import ../main { with_server }
import ./helpers/asking { ask, uses_of }
import ./helpers/people { log_in, member, sign_up }
import ./helpers/posting { append, append_each, append_in_turn, in_2024 }

// The passages have the same phrases, so they get the same counts. Outsiders try every route in
// both worlds, and the test fails if they're sent anything different.
test "a guest learns nothing of a passage but its counts" with scenarios {
  set_time_limit(10m)
  two_worlds.run(with_server, worlds => {
    (head, gus) = (log_in("head"), sign_up("gus"))
    _ = worlds.secretly_either(
      owner: head,
      outsiders: [gus, anonymous()],
      () => append(head, "2024-01-05", "diary", "Such rizz. No cap."),
      () => append(head, "2024-01-05", "letter", "no CAP! such rizz"),
    )
    worlds.also_get(["/counts?term=rizz", "/passages?term=rizz", "/passages/1"])
  })
}

// Two sources have the same words in both worlds, but none of the same phrases.
test "a guest learns nothing of the order of words that only two sources use" with scenarios {
  set_time_limit(10m)
  two_worlds.run(with_server, worlds => {
    (head, gus) = (log_in("head"), sign_up("gus"))
    for source in ["diary", "letter"] {
      _ = worlds.secretly_either(
        owner: head,
        outsiders: [gus, anonymous()],
        () => append(head, "2024-01-05", source, "Mara left her husband"),
        () => append(head, "2024-01-05", source, "husband her left Mara"),
      )
    }

    terms = ["mara", "mara+left", "left+mara", "mara+left+her"]
    worlds.also_get(terms.flat_map(it => ["/counts?term={it}", "/counts?term={it}&region=north"]))
    worlds.also_get(["/counts?term=husband&term=mara+left", "/counts?term=left+her&term=mara+left"])
  })
}

test "only a researcher or an admin can confirm a guess at a rare phrase" with scenarios {
  with_server(() => {
    (head, ann) = (log_in("head"), member("ann", :collector))
    _ = append(ann, "2024-01-05", "diary", "Mara left her husband")
    for guest in [anonymous(), sign_up("gus"), ann] {
      (right, wrong) = (guest.get("/counts?term=mara+left"), guest.get("/counts?term=left+mara"))
      expect (right.status(), wrong.status()) == (403, 403) and right.body == wrong.body
      expect right.text_at("message").contains("at least 3 sources use it outside copies")
      expect guest.get("/counts?term=mara").int_at("usage.uses") == 1
    }

    for reader in [member("rae", :researcher), head] {
      expect reader.get("/counts?term=mara+left").int_at("usage.uses") == 1
      expect reader.get("/counts?term=left+mara").int_at("usage.uses") == 0
    }
  })
}

test "a guest can count a phrase in any slice once three sources use it outside copies"
    with scenarios {
  with_server(() => {
    ann = member("ann", :collector)
    _ = append(ann, "2024-01-05", "a", "no cap he has rizz")
    _ = append(ann, "2024-02-05", "b", "no cap")
    _ = append(ann, "2024-02-06", "c", "no cap he has rizz")
    expect anonymous().get("/counts?term=no+cap").status() == 403

    _ = append(ann, "2024-03-05", "d", "really no cap")
    slices = [
      ("", 3, 1),
      ("&from=2024-01-01&to=2024-01-31", 1, 0),
      ("&from=2024-04-01&to=2024-04-30", 0, 0),
    ]

    for (slice, uses, copied) in slices {
      reply = anonymous().get("/counts?term=no+cap{slice}")
      expect (reply.int_at("usage.uses"), reply.int_at("usage.copied_uses")) == (uses, copied)
    }

    // It turns out that b wrote a's passage first, which leaves two sources.
    _ = append(ann, "2024-01-01", "b", "no cap he has rizz")
    expect anonymous().get("/counts?term=no+cap").status() == 403
  })
}

test "a collector can open a rare phrase to every guest" with scenarios {
  with_server(() => {
    ann = member("ann", :collector)
    _ = append(log_in("head"), in_2024, "a", "Mara left her husband")
    for source in ["x", "y"] {
      expect anonymous().get("/counts?term=mara+left").status() == 403
      _ = append(ann, in_2024, source, "Mara left")
    }

    expect uses_of(anonymous(), "mara left") == 3
  })
}

test "a guest can't count a rare phrase by sending other forms with it" with scenarios {
  with_server(() => {
    (head, ann) = (log_in("head"), member("ann", :collector))
    append_in_turn(head, ["no cap", "no cap", "no cap", "mara left", "mara went", "mara ran"])
    refusal = ask(anonymous(), "counts", ["left mara"])
    expect refusal.status() == 403

    // Three sources use each of these terms, but not each of its phrases.
    hiding: List<List<Text>> = [
      ["no cap", "mara left"],
      ["mara left", "no cap"],
      ["no cap", "left mara"],
      ["cap", "mara left"],
      ["mara left", "mara went", "mara ran"],
    ]

    for guest in [anonymous(), sign_up("gus"), ann] {
      for forms in hiding {
        reply = ask(guest, "counts", forms)
        expect reply.status() == 403 and reply.body == refusal.body
      }

      expect ask(guest, "counts", ["no cap", "left", "nocap"]).int_at("usage.uses") == 4
    }

    expect hiding.map(forms => ask(head, "counts", forms).int_at("usage.uses")) == [4, 4, 3, 4, 3]
  })
}

// A scene's times are too coarse to compare, so this only shows that the route waits. See
// src/hold.tests.
test "a refusal is held for each phrase among the forms, whether or not it's used" with scenarios {
  with_server(() => {
    append_each(log_in("head"), in_2024, 1, 2, "secret phrase")
    others = List.filled_by(9, i => "no cap {i}")
    for guess in ["secret phrase", "phrase secret"] {
      sent_at = Clock.monotonic()
      expect ask(anonymous(), "counts", others + [guess]).status() == 403
      expect Clock.monotonic() - sent_at >= 10ms
    }
  })
}

test "a guest can't try a whole dictionary at once, and refusals count too" with scenarios {
  (prefix, expected) = each(("word", 200), ("no+cap+", 403))
  is_signed_in = each(false, true)
  with_server(() => {
    guest = if is_signed_in { sign_up("gus") } else { anonymous() }
    statuses = List.filled_by(650, i => guest.get("/counts?term={prefix}{i}").status())
    expect statuses[..600].all(status => status == expected) and statuses.has(429)

    // The allowance is the address's, so another account doesn't bring a new one.
    other = sign_up("ola")
    expect List.filled_by(50, _ => other.get("/counts?term=rizz").status()).has(429)
    wait(1m)
    expect guest.get("/counts?term=rizz").status() == 200
  })
}

test "someone whose token is no good counts as a guest" with scenarios {
  with_server(() => {
    rae = member("rae", :researcher)
    expect rae.post("/logout", "").status() == 204
    sent = ["Bearer nonsense", "Bearer", "Basic YTpi"]
    for client in [rae] + sent.map(it => anonymous().with_header("authorization", it)) {
      expect client.get("/counts?term=rizz").status() == 200
      expect client.get("/counts?term=no+cap").status() == 403
    }
  })
}
