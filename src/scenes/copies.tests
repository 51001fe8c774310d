// Which passages are copies, and how those are discounted.
import tasks
import server/scenarios { anonymous, kill, start }
import ../main { with_server }
import ../plain_model { Totals }
import ./helpers/asking { is_copy, totals_at }
import ./helpers/people { log_in, member }
import ./helpers/posting { append, in_2024, story }

test "a reworded copy is discounted, and a short quotation isn't" with scenarios {
  with_server(() => {
    ann = member("ann", :collector)
    reworded = "RT: " + story.replace("Monday", "Tuesday").replace(",", ".")
    quoting = "The new mayor has real rizz? I can't say that I ever noticed any."
    expect not is_copy(append(ann, "2024-01-05", "wire", story))
    expect is_copy(append(ann, "2024-01-06", "paper", reworded, region: "south"))
    expect not is_copy(append(ann, "2024-01-07", "blog", quoting))

    counts = anonymous().get("/counts?term=rizz")
    expect (counts.int_at("usage.uses"), counts.int_at("usage.copied_uses")) == (2, 1)
    expect counts.int_at("usage.words") == 15 + 14

    // It's a copy even in a slice that leaves out the original.
    expect anonymous().get("/counts?term=rizz&region=south").int_at("usage.uses") == 0
  })
}

test "two Thai passages that name the same university are both originals" with scenarios {
  with_server(() => {
    ann = member("ann", :collector)
    closed = "มหาวิทยาลัยเชียงใหม่ปิดวันจันทร์"   // Chiang Mai University is closed on Monday.
    studying = "ฉันเรียนที่มหาวิทยาลัยเชียงใหม่"  // I study at Chiang Mai University.
    expect not is_copy(append(ann, "2024-01-05", "paper", closed))
    expect not is_copy(append(ann, "2024-01-06", "blog", studying))
    expect is_copy(append(ann, "2024-01-07", "feed", closed))
  })
}

test "an original that arrives late takes the place of its copy" with scenarios {
  with_server(() => {
    head = log_in("head")
    expect not is_copy(append(head, "2024-06-01", "paper", story))
    kill()
    start([])
    expect not is_copy(append(head, "2024-01-05", "wire", story))
    expect is_copy(head.get("/passages/1"))
    expect head.get("/counts?term=rizz&to=2024-01-31").int_at("usage.uses") == 1
    expect head.get("/counts?term=rizz&from=2024-02-01").int_at("usage.uses") == 0
  })
}

test "when collectors send the same story at once, only the oldest counts" with scenarios {
  with_server(() => {
    collectors = [member("ann", :collector), member("bo", :collector), log_in("head")]
    dates = ["2024-01-06", "2024-01-05", "2024-01-05"]
    _ = simulate(only: [], () => {
      tasks.map_index(3, i => append(collectors[i], dates[i], "paper {i}", story))
    })

    counts = anonymous().get("/counts?term=rizz")
    expect (counts.int_at("usage.uses"), counts.int_at("usage.copied_uses")) == (1, 2)
    expect anonymous().get("/counts?term=rizz&to=2024-01-05").int_at("usage.uses") == 1
  })
}

test "a shared footer makes short new passages copies" with scenarios {
  with_server(() => {
    head = log_in("head")
    footer = "Sent from my phone, so please excuse any typos and the short reply"
    for (source, text) in [("a", "He has rizz"), ("b", "Such big rizz"), ("c", "No rizz today")] {
      receipt = append(head, in_2024, source, "{text}\n{footer}")
      expect receipt.int_at("words") == 16 and is_copy(receipt) == (source != "a")
    }

    expect totals_at(head.get("/counts?term=rizz"), "usage")
      == Totals { uses: 1, words: 16, copied_uses: 2, sources: 1, sampled_sources: 1 }
  })
}
