// The numbers that /counts gives.
import server/scenarios { anonymous }
import ../main { with_server }
import ./helpers/people { member }
import ./helpers/posting { append }

test "a count has a term's uses, relative to the text of the slice" with scenarios {
  with_server(() => {
    (ann, rae) = (member("ann", :collector), member("rae", :researcher))
    _ = append(ann, "2024-01-31", "a", "No cap, no CAP. I said no. Cap it.")
    _ = append(ann, "2024-02-01", "b", "no cap", region: "South")
    _ = append(ann, "2024-02-02", "c", "Nothing new here today.", genre: "news")

    slices = [
      ("", 3, 15, "200000.000"),
      ("&to=2024-01-31", 2, 9, "222222.222"),
      ("&from=2024-02-01", 1, 6, "166666.667"),
      ("&from=2024-02-01&to=2024-02-01", 1, 2, "500000.000"),
      ("&region=SOUTH", 1, 2, "500000.000"),
      ("&genre=news", 0, 4, "0.000"),
      ("&region=south&genre=news", 0, 0, "null"),
    ]

    for (slice, uses, words, rate) in slices {
      reply = rae.get("/counts?term=No+Cap{slice}")
      expect reply.text_at("term") == "no cap"
      expect (reply.int_at("usage.uses"), reply.int_at("usage.words")) == (uses, words)
      expect reply.json_at("usage.per_million") == rate
    }
  })
}

test "a guest can tell broad use from one source repeating itself" with scenarios {
  with_server(() => {
    ann = member("ann", :collector)
    _ = append(ann, "2024-01-05", "The Blog", "Rizz yeet yeet")
    _ = append(ann, "2024-01-06", "the  blog", "yeet")
    for source in ["b", "c"] { _ = append(ann, "2024-01-05", source, "Rizz is the word") }

    expect anonymous().get("/counts?term=rizz").json_at("usage")
      == `{"uses":3,"words":12,"per_million":250000.000,"copied_uses":0,"sources":3,"sampled_sources":3,"evenness":1.0000,"top_source_share":0.3333}`
    expect anonymous().get("/counts?term=yeet").json_at("usage")
      == `{"uses":3,"words":12,"per_million":250000.000,"copied_uses":0,"sources":1,"sampled_sources":3,"evenness":0.3333,"top_source_share":1.0000}`
  })
}
