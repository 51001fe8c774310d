// Which queries are refused, and on which field.
import server/scenarios { anonymous }
import ../main { with_server }
import ./helpers/asking { ask, is_refused_on, naming_routes }
import ./helpers/people { log_in, member, sign_up }
import ./helpers/posting { append, in_2024 }

test "a question that can't be answered is refused, and not answered with 0" with scenarios {
  with_server(() => {
    refusals = [
      ("term", ""),
      ("term", "term=%3F"),
      ("term", "term=no.+cap"),
      ("term", "term=a+b+c+d"),
      ("from", "term=a&from=2024"),
      ("to", "term=a&from=2024-01-02&to=2024-01-01"),
    ]

    for (field, query) in refusals {
      expect is_refused_on(anonymous().get("/counts?{query}"), field)
    }
  })
}

test "values that make no term get 400 on every route that takes one" with scenarios {
  with_server(() => {
    head = log_in("head")
    _ = append(head, in_2024, "s1", "big rizz")
    refused: List<List<Text>> = [
      List.filled(11, "rizz"),
      List.filled_by(11, i => "w{i}"),
      ["rizz", "big rizz"],
      ["rizz", "!!!"],
      ["rizz", "a b c d"],
      ["rizz", "no. cap"],
      ["rizz", ""],
      [],
    ]

    for route in naming_routes + ["passages"] {
      expect ask(head, route, List.filled_by(10, i => "w{i}")).status() == 200
      for values in refused { expect is_refused_on(ask(head, route, values), "term") }
    }

    expect ask(head, "counts", []).text_at("message") == "term: it is needed"
  })
}

test "a bad value for the trending list gets 400 on its field" with scenarios {
  with_server(() => {
    rae = member("rae", :researcher)
    expect rae.get("/trending").text_at("field") == "split"
    refusals = [
      ("split", "from=2024-01-01"),
      ("split", "to=2023-12-31"),
      ("to", "from=2023-01-02&to=2023-01-01"),
      ("trend", "trend=steady"),
      ("min_strength", "min_strength=1.99"),
      ("min_strength", "min_strength=3.125"),
      ("min_strength", "min_strength=high"),
      ("limit", "limit=0"),
      ("limit", "limit=1001"),
    ]

    for (field, query) in refusals {
      expect is_refused_on(rae.get("/trending?split=2024-01-01&{query}"), field)
    }

    for query in ["split=0000-01-02", "split=9999-12-31&limit=1000&min_strength=1000000000000.5"] {
      expect rae.get("/trending?{query}").int_at("total") == 0
    }
  })
}

test "a limit on passages or neighbors is 1 to 1,000" with scenarios {
  with_server(() => {
    head = log_in("head")
    _ = append(head, in_2024, "a", "big rizz")
    for path in ["/passages?term=rizz", "/neighbors?term=rizz&split=2024-01-01"] {
      expect head.get("{path}&limit=1000").status() == 200
      for limit in [0, 1001] {
        expect is_refused_on(head.get("{path}&limit={limit}"), "limit")
      }
    }
  })
}

test "a misspelt filter is refused, and not answered with the whole corpus's numbers"
    with scenarios {
  with_server(() => {
    head = log_in("head")
    _ = append(head, in_2024, "s1", "big rizz")
    _ = append(head, in_2024, "s2", "no rizz", region: "south")
    expect head.get("/counts?term=rizz&region=north").int_at("usage.uses") == 1
    for pair in ["regoin=north", "source=s1", "by=year", "x="] {
      expect is_refused_on(head.get("/counts?term=rizz&{pair}"), pair.cut('=').0)
    }

    rare = anonymous().get("/counts?term=big+rizz&regoin=north")
    expect is_refused_on(rare, "regoin")
    expect anonymous().get("/counts?term=never+used&regoin=north").body == rare.body

    expect is_refused_on(head.get("/trending?split=2024-01-01&term=rizz"), "term")
  })
}

const slice_query = "from=2023-01-01&to=2024-12-31&region=north&genre=chat"

// Each route that reads a query, with a good value for every name that README.md gives it.
const full_queries: List<(Text, Text)> = [
  ("counts", "term=rizz&{slice_query}"),
  ("timeline", "term=rizz&{slice_query}&by=year"),
  ("spread", "term=rizz&{slice_query}&split=2024-01-01"),
  ("trending", "{slice_query}&split=2024-01-01&trend=receding&min_strength=2&limit=5"),
  ("regions", "term=rizz&{slice_query}&min_sources=1"),
  ("neighbors", "term=rizz&{slice_query}&split=2024-01-01&limit=5"),
  ("passages", "term=rizz&{slice_query}&after=1&limit=5"),
]

fn names_in(query: Str) -> List<Text> { query.split('&').map(pair => copy pair.cut('=').0) }

test "a route takes just its own names, and gives the first other before any bad value"
    with scenarios {
  (route, query) = full_queries[each(0..full_queries.size)]
  every_name = Set.of(full_queries.flat_map(it => names_in(it.1))).keys()
  misspelt = names_in(query).flat_map(it => ["{it}s", it.upper_ascii(), "{it} ", "{it}[]"].list())
  with_server(() => {
    head = log_in("head")
    _ = append(head, in_2024, "s1", "big rizz")
    for good in [copy query, "&{query}&&", query.replace("region", "%72egion")] {
      expect head.get("/{route}?{good}").status() == 200
    }

    for name in every_name + misspelt + ["source", "bölge"] {
      if names_in(query).has(name) { continue }
      sent = name.percent_encode()
      for bad in ["{query}&{sent}=1&gnere=blog", "{sent}=&{query}", "from=soon&{sent}"] {
        expect is_refused_on(head.get("/{route}?{bad}"), name)
      }
    }

    expect head.get("/{route}?{query}&=north").status() == 400
  })
}

test "a name that a route doesn't take is refused, however it's encoded" (name: Text)
    with scenarios {
  with_server(() => {
    head = log_in("head")
    for (route, query) in full_queries {
      if name.is_empty() or names_in(query).has(name) { continue }
      expect is_refused_on(head.get("/{route}?{query}&{name.percent_encode()}=north"), name)
    }
  })
}

test "a caller who isn't allowed on a route is told that, whatever names they send" with scenarios {
  with_server(() => {
    callers = [(anonymous(), 401), (sign_up("gus"), 403), (member("ann", :collector), 403)]
    for (route, query) in full_queries {
      for (client, status) in callers {
        expect client.get("/{route}?{query}&regoin=north&gnere=blog").status()
          == if route == "counts" { 400 } else { status }
      }
    }
  })
}

test "a route that reads no query ignores the one that it's sent" with scenarios {
  with_server(() => {
    head = log_in("head")
    _ = append(head, in_2024, "a", "big rizz")
    reply = head.get("/passages/1?regoin=north")
    expect reply.status() == 200 and reply.body == head.get("/passages/1").body
  })
}
