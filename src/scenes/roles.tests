// Accounts, what each role may do, and who gives roles.
import tasks
import server/access_test { Customer }
import server/request_search
import server/scenarios { TestClient, anonymous, day, kill, start, wait }
import ../main { with_server }
import ../roles { Role }
import ./helpers/asking { uses_of }
import ./helpers/people { log_in, member, set_role, sign_up }
import ./helpers/posting { append, in_2024 }

test "an old session needs the password to delete the account" with scenarios {
  with_server(() => {
    ann = sign_up("ann")
    wait(day)
    expect ann.delete("/me").status() == 403
    expect ann.call("DELETE", "/me", `{"password":"ann password"}`).status() == 204
  })
}

test "a deleted collector's passages stay, and their name gives nobody their role" with scenarios {
  with_server(() => {
    (head, ann) = (log_in("head"), member("ann", :collector))
    expect append(ann, in_2024, "a", "big rizz").status() == 201
    expect ann.delete("/me").status() == 204
    expect append(ann, in_2024, "a", "no rizz").status() == 401

    kill()
    start([])
    expect head.get("/passages/1").text_at("text") == "big rizz" and uses_of(head, "rizz") == 1
    namesake = sign_up("ann")
    expect append(namesake, in_2024, "a", "no rizz").status() == 403
    expect namesake.get("/passages/1").status() == 403
  })
}

test "each role can do its own work, and no other" with scenarios {
  with_server(() => {
    head = log_in("head")
    _ = append(head, "2024-01-05", " The  Blog", "Such rizz.")
    expect head.get("/passages/1").body
      == `{"id":1,"date":"2024-01-05","source":"the blog","region":"north","genre":"chat","is_copy":false,"text":"Such rizz."}`
    expect head.get("/passages/2").status() == 404
    expect set_role(head, "nobody", :collector).status() == 404

    statuses = [
      (anonymous(), [401, 401, 401]),
      (sign_up("gus"), [403, 403, 403]),
      (member("ann", :collector), [201, 403, 403]),
      (member("rae", :researcher), [403, 200, 403]),
      (head, [201, 200, 204]),
    ]

    for (client, expected) in statuses {
      expect append(client, "2024-01-05", "blog", "Hi.").status() == expected[0]
      expect client.get("/passages/1").status() == expected[1]
      expect set_role(client, "gus", :guest).status() == expected[2]
    }
  })
}

test "the trending list is only for researchers and admins" with scenarios {
  with_server(() => {
    statuses = [
      (anonymous(), 401),
      (sign_up("gus"), 403),
      (member("ann", :collector), 403),
      (member("rae", :researcher), 200),
    ]

    for (client, status) in statuses {
      expect client.get("/trending?split=2024-01-01").status() == status
    }
  })
}

test "a researcher who is made a guest loses the text at once" with scenarios {
  with_server(() => {
    (head, rae) = (log_in("head"), member("rae", :researcher))
    _ = append(head, "2024-01-05", "blog", "Such rizz.")
    expect rae.get("/passages/1").status() == 200
    _ = set_role(head, "rae", :guest)
    expect rae.get("/passages/1").status() == 403
  })
}

test "an admin who is made a guest loses the text and the say over roles at once" with scenarios {
  with_server(() => {
    (head, ann) = (log_in("head"), member("ann", :admin))
    _ = append(head, "2024-01-05", "blog", "Such rizz.")
    expect ann.get("/passages/1").status() == 200
    expect set_role(head, "ann", :guest).status() == 204
    expect ann.get("/passages/1").status() == 403
    expect set_role(ann, "head", :guest).status() == 403
    expect set_role(head, "head", :guest).status() == 403
  })
}

// It changes nothing, since there's nobody of that name.
fn is_admin(client: TestClient) -> Bool { set_role(client, "nobody", :guest).status() == 404 }

test "an admin gives anyone else any role, and nobody else gives any" with scenarios {
  with_server(() => {
    (head, ann, bo) = (log_in("head"), sign_up("ann"), sign_up("bo"))
    _ = append(head, "2024-01-05", "blog", "Such rizz.")
    for own in Role.all {
      expect set_role(head, "ann", own).status() == 204
      for new in Role.all {
        expect set_role(ann, "ann", new).status() == 403
        for was in Role.all {
          expect set_role(head, "bo", was).status() == 204
          expect set_role(ann, "bo", new).status() == if own is :admin { 204 } else { 403 }

          now = if own is :admin { new } else { was }
          expect is_admin(bo) == (now is :admin)
          expect (bo.get("/passages/1").status() == 200) == (now is :researcher | :admin)
        }
      }
    }
  })
}

test "a restart doesn't give the first admin their role back" with scenarios {
  with_server(() => {
    ann = member("ann", :admin)
    expect set_role(ann, "head", :guest).status() == 204
    kill()
    start([])
    expect is_admin(ann) and not is_admin(log_in("head"))
  })
}

test "admins who each demote the next at once leave an admin" with scenarios {
  names = ["head", "ann", "bo"].first_items(each(2, 3))
  with_server(() => {
    admins = names.map(name => if name == "head" { log_in(name) } else { member(name, :admin) })
    replies = simulate(only: [], () => {
      tasks.map_index(names.size, i => set_role(admins[i], names[(i + 1) % names.size], :guest))
    })

    expect replies.all(reply => reply.status() is 204 | 403)
    expect 1 <= replies.count(reply => reply.status() == 204) < names.size
    for i, reply in replies {
      expect is_admin(admins[(i + 1) % names.size]) == (reply.status() == 403)
    }
  })
}

test "a collector who loses the role as they send a passage is either accepted or refused"
    with scenarios {
  with_server(() => {
    (head, ann) = (log_in("head"), member("ann", :collector))
    replies = simulate(only: [], () => {
      tasks.map_index(3, i => if i == 0 {
        set_role(head, "ann", :guest)
      } else {
        append(ann, "2024-01-05", "blog", "Such rizz.")
      })
    })

    expect replies[0].status() == 204
    expect replies[1..].all(reply => reply.status() is 201 | 403)
    expect head.get("/counts?term=rizz").int_at("usage.uses")
      == replies.count(reply => reply.status() == 201)
  })
}

// The next two tests find each route by themselves, including any that's added later.
fn set_up_department(name: Str) -> Customer {
  (researcher, collector) = (member("{name}-r", :researcher), member("{name}-c", :collector))
  guest = sign_up("{name}-g")
  _ = append(collector, "2024-01-05", "{name} blog", "Such rizz, said {name}.", region: name)
  _ = append(collector, "2024-02-05", "{name} paper", "More rizz from {name}.", region: name)
  _ = researcher.get("/passages?term=rizz&after=1")
  _ = researcher.get("/neighbors?term=rizz&split=2024-02-01")
  _ = researcher.get("/trending?split=2024-02-01")
  Customer {
    people: [researcher, collector, guest],
    staff: [log_in("head")],
    staff_only: ["/members/*"],
    refused: [
      (researcher, "POST /passages"),
      (collector, "GET /* except /counts /healthz"),
      (guest, "/* except /counts /healthz /join /login /logout /me"),
    ],
  }
}

test "no route lets in a role that it shouldn't" with scenarios {
  set_time_limit(5m)
  access_test.run(with_server, set_up_department, [:shared("/*")])
}

test "no sequence of requests breaks a rule" (seed: request_search.Seed) with scenarios {
  request_search.run(with_server, seed, set_up_department)
}
