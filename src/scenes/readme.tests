// Follows README.md's example, and checks that the page shows the replies that the server gives.
import server/scenarios { Reply }
import ../main { with_server }
import ./helpers/asking { ask }
import ./helpers/people { log_in }
import ./helpers/posting { append, in_2023 }

const readme: [u8] = embed "../../README.md"

fn without_spaces(text: Str) -> Text { text.words().list().join("") }

fn is_shown(reply: Reply) -> Bool {
  without_spaces(readme.utf8_lossy()).contains(without_spaces(reply.body))
}

test "README.md's example goes from an empty folder to a spreading word" with scenarios {
  with_server(() => {
    head = log_in("head")
    for i in 1..=16 {
      (region, opening, taken_up) = if i <= 13 {
        ("north", "Such", "2024-03-01")
      } else {
        ("south", "Real", "2024-09-01")
      }

      receipt = append(head, in_2023, "blog {i}", "{opening} charm!", region)
      if i == 1 { expect is_shown(receipt) }
      _ = append(head, taken_up, "blog {i}", "{opening} rizz!", region)
    }

    expect is_shown(head.get("/trending?split=2024-01-01"))

    for i, text in ["Yeet!", "Yeeted!", "Yeeting!"] {
      _ = append(head, "2024-10-01", "blog {i + 1}", text)
    }

    expect is_shown(ask(head, "spread", ["yeet", "yeeted", "yeeting"]))
  })
}
