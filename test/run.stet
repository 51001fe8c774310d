// Checks the built server for what a simulation can't show: real sockets and files, and the
// largest passages and reports.
import exec
import json
import random
import unix
import web
import ./built_server { Draft }

const passage_count = 12
const words_each = 10_000

// The most words that fit in a passage, with few repeated phrases. "z" is the first, and no other.
fn densest_text(seed: Int) -> Text {
  var rng = random.new(u64(seed)), text = "z "
  for _ in 1..words_each { text.add("{rng.below(35).to_radix(36, 1)} ") }
  text
}

fn check_number(api: web.Client, path: Url, field: [Str], expected: Int) {
  reply = json.parse(api.get(path).body)
  var node = reply.root()
  for name in field { node = node.at(name) }
  if node.int() != expected {
    panic("{field.join(".")} is {node.int()}, and not {expected}")
  }
}

fn check_size(api: web.Client, path: Url, field: Str, expected: Int) {
  size = json.parse(api.get(path).body).at(field).items().count()
  if size != expected { panic("{field} has {size} items, and not {expected}") }
}

// The most forms that a term can have. Together, they're over a quarter of the words.
fn check_ten_forms(api: web.Client, guest: web.Client) {
  var uses = 0
  for digit in 0..10 {
    uses += json.parse(api.get("/counts?term={digit}").body).at("usage").at("uses").int()
  }

  check_number(guest, with_digits("/counts"), ["usage", "uses"], uses)
  check_number(api, "{with_digits("/spread")}&split=2025-01-01", ["before", "uses"], uses)
  check_number(api, with_digits("/timeline"), ["total", "uses"], uses)
  check_size(api, with_digits("/regions"), "regions", 3)
  check_size(api, "{with_digits("/neighbors")}&split=2025-01-01&limit=70", "neighbors", 70)
  check_size(api, with_digits("/passages"), "passages", 2 * passage_count)
}

fn with_digits(path: Url) -> Url {
  "{path}?term=0&term=1&term=2&term=3&term=4&term=5&term=6&term=7&term=8&term=9"
}

fn main() {
  var server = built_server.start(shows_log: true)
  (api, guest) = (built_server.as_admin(), built_server.as_guest())

  // Each text is sent twice, and the second is the older, so it takes over all of the first's runs.
  for i in 0..passage_count {
    for year in [2025, 2024] {
      draft = Draft {
        date: "{year}-01-05",
        source: "{i}".pad_start(200, 's'),
        region: "{i % 3}".pad_start(200, 'r'),
        genre: "g".repeat(200),
        text: densest_text(i),
      }

      built_server.append(api, draft)
    }
  }

  // The passages are really on the disk.
  _ = exec.stop(server, :kill, 0s)
  server = built_server.start(shows_log: true)
  check_number(api, "/counts?term=z", ["usage", "words"], passage_count * words_each)
  check_number(api, "/counts?term=z", ["usage", "copied_uses"], passage_count)
  check_number(guest, "/counts?term=a+b", ["usage", "sampled_sources"], passage_count)
  check_number(api, "/spread?term=z&split=2025-01-01", ["before", "sources"], passage_count)
  check_size(api, "/timeline?term=a&by=year&from=0000-01-01&to=9999-12-31", "periods", 10_000)
  check_size(api, "/regions?term=a", "regions", 3)
  check_size(api, "/neighbors?term=a&split=2025-01-01&limit=70", "neighbors", 70)
  check_size(api, "/passages?term=a&limit=1000", "passages", 2 * passage_count)

  check_ten_forms(api, guest)

  // The same sources used none of those words a year earlier, so over 1,000 pairs of them spread.
  for i in 0..passage_count {
    draft = Draft {
      date: "2023-01-05",
      source: "{i}".pad_start(200, 's'),
      region: "r",
      genre: "g",
      text: "{"αβγδεζηθικλμ".char_list()[i]} ".repeat(6666),
    }

    built_server.append(api, draft)
  }

  check_size(api, "/trending?split=2024-01-01&min_strength=2&limit=1000", "terms", 1000)

  // On Windows, :term is a kill.
  stopped = exec.stop(server, :term, 10s)
  if stopped is not :exited(0) and Process.system() is not :windows {
    panic("the server didn't stop cleanly")
  }
}
