// Times a guest's refusals on the built server, for a phrase that one source uses and for one that
// nobody does. It needs an idle machine, so the gate doesn't run it. README.md says how to.
import exec
import net
import random
import settings
import ../test/built_server { Draft }

const trials = 9
const tolerance = 50us

fn post_corpus() {
  api = built_server.as_admin()
  for i in 0..5000 {
    (source, text) = if i < 500 { ("a", "secret phrase") } else { ("s{i % 45}", "hello there") }
    draft = Draft { date: "2024-05-01", source, region: "north", genre: "chat", text }
    built_server.append(api, draft)
  }
}

// A guest who hangs up only closes their sending side, and still gets a reply, which may be a 503.
fn time_refusal(port: net.Port, term: Str, hangs_up: Bool) -> Duration {
  connection = net.connect("127.0.0.1", port)
  sent_at = Clock.monotonic()
  connection.add("GET /counts?term={term} HTTP/1.1\r\nhost: localhost\r\n\r\n")
  if hangs_up {
    while Clock.monotonic() < sent_at + 100us {}  // A sleep would end too late.
    Net.shutdown(connection)
  }

  reply = connection.next() else panic("there was no reply")
  taken = Clock.monotonic() - sent_at
  if not (reply.starts_with("HTTP/1.1 403") or (hangs_up and reply.starts_with("HTTP/1.1 503"))) {
    panic("the guest wasn't refused")
  }

  taken
}

// How much longer the used phrase's median time is than the unused one's.
fn gap_in_trial(port: net.Port, hangs_up: Bool, edit rng: random.Rng) -> Duration {
  var order = List.filled_by(200, i => i % 2), times = List.filled(2, List<Duration>())
  rng.shuffle(edit order)
  for which in order {
    times[which].push(time_refusal(port, ["secret+phrase", "phrase+secret"][which], hangs_up))
  }

  times[0].sorted()[50] - times[1].sorted()[50]
}

fn main() -> u8 {
  port = settings.port("PORT") else panic("PORT isn't set")
  var server = built_server.start(shows_log: false), rng = random.new(1), status: u8 = 0
  post_corpus()
  for hangs_up in [false, true] {
    var gaps = List<Duration>()
    for _ in 0..trials {
      // A restart gives the guest a new allowance.
      _ = exec.stop(server, :term, 10s)
      server = built_server.start(shows_log: false)
      gaps.push(gap_in_trial(port, hangs_up, edit rng))
    }

    Console.print("{if hangs_up { "hanging up" } else { "waiting" }}: {gaps}")
    if 2 * gaps.count(gap => -tolerance <= gap <= tolerance) <= trials { status = 1 }
  }

  _ = exec.stop(server, :term, 10s)
  status
}
