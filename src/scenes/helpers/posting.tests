// Ways to fill a scene's corpus.
import json
import server/scenarios { Reply, TestClient }

pub const in_2023 = "2023-05-01"
pub const in_2024 = "2024-05-01"

pub const story = "The new mayor has real rizz, said the crowd outside the hall on Monday night."

pub fn append(
  client: TestClient,
  date: Str,
  source: Str,
  text: Str,
  region: Str = "north",
  genre: Str = "chat",
) -> Reply {
  tagged = json.object().put("source", source).put("region", region).put("genre", genre)
  client.post("/passages", tagged.put("date", date).put("text", text).finish())
}

// Each source from s`first` to s`last` posts the text.
pub fn append_each(
  head: TestClient,
  date: Str,
  first: Int,
  last: Int,
  text: Str,
  region: Str = "north",
) {
  for i in first..=last {
    expect append(head, date, "s{i}", text, region).status() == 201
  }
}

// In 2024, s1 has the first text, s2 the second, and so on.
pub fn append_in_turn(head: TestClient, texts: [Str]) {
  for i, text in texts { append_each(head, in_2024, i + 1, i + 1, text) }
}

// Sixteen sources go from one text in 2023 to the other in 2024.
pub fn append_change(head: TestClient, earlier: Str, later: Str) {
  append_each(head, in_2023, 1, 16, earlier)
  append_each(head, in_2024, 1, 16, later)
}
