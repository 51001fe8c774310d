// Ways to ask about a corpus, and to read the replies.
import server/scenarios { Reply, TestClient }
import ../../plain_model { Totals }

pub fn is_refused_on(reply: Reply, field: Str) -> Bool {
  reply.status() == 400 and reply.text_at("field") == field
}

pub fn is_copy(reply: Reply) -> Bool { reply.json_at("is_copy") == "true" }

// One field of each item of a list, without any quotes.
pub fn column(reply: Reply, list: Str, field: Str) -> List<Text> {
  List.filled_by(
    reply.int_at("{list}.size"),
    i => reply.json_at("{list}.{i}.{field}").replace(`"`, ""),
  )
}

pub fn totals_at(reply: Reply, usage: Str) -> Totals {
  Totals {
    uses: reply.int_at("{usage}.uses"),
    words: reply.int_at("{usage}.words"),
    copied_uses: reply.int_at("{usage}.copied_uses"),
    sources: reply.int_at("{usage}.sources"),
    sampled_sources: reply.int_at("{usage}.sampled_sources"),
  }
}

pub fn hundredths_at(reply: Reply, field: Str) -> Int? {
  reply.json_at(field).replace(".", "").to_int()
}

// The routes whose replies have a `term`.
pub const naming_routes: List<Text> = ["counts", "timeline", "spread", "regions", "neighbors"]

pub fn term_query(forms: [Text]) -> Text { forms.map(it => "term={it.percent_encode()}").join("&") }

pub fn ask(client: TestClient, route: Str, forms: [Text]) -> Reply {
  split = if route is "spread" | "neighbors" { "split=2024-01-01&" } else { "" }
  client.get("/{route}?{split}{term_query(forms)}")
}

pub fn uses_of(client: TestClient, term: Str) -> Int {
  ask(client, "counts", [term]).int_at("usage.uses")
}

// The spread at the start of 2024, which the yearly timeline has to agree with.
pub fn trend_in_2024(head: TestClient, query: Str) -> Text {
  trend = head.get("/spread?{query}&split=2024-01-01").text_at("trend")
  expect head.get("/timeline?{query}&by=year").text_at("periods.1.trend") == trend
  trend
}

// The spread's trend and strength at the start of 2024, which the yearly timeline has to agree
// with.
pub fn evidence_for(head: TestClient, term: Str) -> Text {
  query = "term={term.percent_encode()}"
  shown = head.get("/spread?{query}&split=2024-01-01").json_at("strength")
  expect column(head.get("/timeline?{query}&by=year"), "periods", "strength") == ["null", shown]
  "{trend_in_2024(head, query)} {shown}"
}

// The list at the start of 2024, with each entry as its term, strength and related terms. Each has
// to be what /spread gives for the term as it's spelled.
pub fn trending_in_2024(head: TestClient, query: Str = "") -> Text {
  reply = head.get("/trending?split=2024-01-01&{query}")
  terms = column(reply, "terms", "term")
  expect reply.int_at("total") == terms.size
  slice = query.split('&').filter(pair => pair.cut('=').0 is not "trend" | "min_strength").join("&")
  var entries = List<Text>()
  for i, term in terms {
    spread = head.get("/spread?split=2024-01-01&{slice}&term={term.percent_encode()}")
    for field in ["trend", "strength", "before", "after"] {
      expect reply.json_at("terms.{i}.{field}") == spread.json_at(field)
    }

    entries.push("{term} {spread.json_at("strength")} {reply.json_at("terms.{i}.related")}")
  }

  entries.join(", ")
}
