// Counting several forms of a term together.
import server/scenarios { TestClient, anonymous }
import ../main { with_server }
import ../plain_model { Totals }
import ./helpers/asking { ask, column, naming_routes, term_query, totals_at }
import ./helpers/people { log_in, member }
import ./helpers/posting { append_each, append_in_turn, in_2023, in_2024 }

const rizz_forms: List<Text> = ["rizz", "rizzed", "rizzing"]

fn append_rizz_forms(head: TestClient) {
  append_each(head, in_2023, 1, 4, "hello there")
  append_in_turn(head, ["big rizz", "he rizzed", "rizzing now", "hello there"])
}

test "forms that are too thin alone have a trend together" with scenarios {
  with_server(() => {
    rae = member("rae", :researcher)
    append_rizz_forms(log_in("head"))
    alone = ask(rae, "spread", ["rizz"])
    expect alone.text_at("trend") == "unclear" and not alone.contains("forms")

    spread = ask(rae, "spread", rizz_forms)
    expect spread.text_at("trend") == "spreading" and spread.json_at("strength") == "1.73"
    expect spread.json_at("after")
      == `{"uses":3,"words":8,"per_million":375000.000,"copied_uses":0,"sources":3,"sampled_sources":4,"evenness":0.7500,"top_source_share":0.3333}`

    years = rae.get("/timeline?{term_query(rizz_forms)}&by=year")
    expect years.json_at("periods.1.usage") == spread.json_at("after")
    for field in ["trend", "strength"] {
      expect years.json_at("periods.1.{field}") == spread.json_at(field)
    }

    counts = ask(anonymous(), "counts", rizz_forms)
    expect (counts.int_at("usage.uses"), counts.int_at("usage.words")) == (3, 16)
    for route in naming_routes {
      expect ask(rae, route, rizz_forms).body
        .starts_with(`{"term":"rizz","forms":["rizz","rizzed","rizzing"],`)
    }
  })
}

test "regions, neighbors and passages follow from the uses of all the forms" with scenarios {
  with_server(() => {
    head = log_in("head")
    append_rizz_forms(head)
    for form in rizz_forms {
      expect column(ask(head, "regions", [form]), "regions", "taken_up") == ["null"]
    }

    north = ask(head, "regions", rizz_forms)
    expect north.text_at("regions.0.taken_up") == in_2024 and north.int_at("regions.0.rank") == 1

    beside = ask(head, "neighbors", rizz_forms)
    expect column(beside, "neighbors", "word") == ["big", "he", "now"]
    expect column(beside, "neighbors", "side") == ["left", "left", "right"]
    expect column(beside, "neighbors", "after.share") == List.filled(3, "0.3333")

    path = "/passages?{term_query(rizz_forms)}"
    expect column(head.get(path), "passages", "id") == ["5", "6", "7"]
    first = head.get("{path}&limit=2")
    expect column(first, "passages", "id") == ["5", "6"]
    expect column(head.get("{path}&limit=2&after={first.int_at("next")}"), "passages", "id")
      == ["7"]

    append_each(head, in_2024, 4, 4, "rizz rizzed")
    expect column(head.get(path), "passages", "id") == ["5", "6", "7", "9"]
  })
}

test "forms may differ in length, and their order only changes how the reply names them"
    with scenarios {
  with_server(() => {
    head = log_in("head")
    append_in_turn(head, ["no cap bro", "no cap bro", "no cap bro", "nocap fam"])
    sent: List<Text> = ["NoCap", "no-cap"]
    counts = ask(head, "counts", sent)
    expect totals_at(counts, "usage")
      == Totals { uses: 4, words: 11, copied_uses: 0, sources: 4, sampled_sources: 4 }

    for route in naming_routes {
      rest = ask(head, route, sent).body.strip_prefix(`{"term":"nocap","forms":["nocap","no cap"],`)
      expect rest is not none
      expect rest == ask(head, route, sent.reversed()).body
        .strip_prefix(`{"term":"no cap","forms":["no cap","nocap"],`)
    }

    beside = ask(head, "neighbors", sent)
    expect column(beside, "neighbors", "word") == ["bro", "fam"]
    expect column(beside, "neighbors", "after.uses") == ["3", "1"]
    expect column(beside, "neighbors", "side") == ["right", "right"]
  })
}

fn append_copied_form(head: TestClient) {
  rumor = "they say he rizzed up the whole room"
  append_in_turn(head, [rumor, rumor, "big rizz"])
}

test "a form's uses in copies are left out, and a form that nobody used is still named"
    with scenarios {
  with_server(() => {
    head = log_in("head")
    append_copied_form(head)
    counts = ask(head, "counts", ["rizz", "rizzed", "rizzler"])
    expect counts.json_at("forms") == `["rizz","rizzed","rizzler"]`
    expect totals_at(counts, "usage")
      == Totals { uses: 2, words: 10, copied_uses: 1, sources: 2, sampled_sources: 2 }
  })
}

test "a repeated form counts once, and forms may share a word" with scenarios {
  with_server(() => {
    head = log_in("head")
    append_copied_form(head)
    repeated = ask(head, "counts", ["rizz", "rizzed", "Rizz"])
    expect repeated.json_at("forms") == `["rizz","rizzed"]` and repeated.int_at("usage.uses") == 2
    expect ask(head, "counts", ["big rizz", "rizz king"]).int_at("usage.uses") == 1

    for route in naming_routes + ["passages"] {
      expect ask(head, route, ["rizz", "RIZZ"]).body == ask(head, route, ["rizz"]).body
      expect ask(head, route, ["big rizz", "rizz king"]).status() == 200
    }
  })
}
