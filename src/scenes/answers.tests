// What readers are told.
import tasks
import server/scenarios { Peers, anonymous, wait, write_bytes }
import ./helpers/agencies { Agencies, closed, closed_respaced, delays, reopened, serve }
import ./helpers/scene { Setup, notices_on, play, seen_after, slow_poll }

with Peers = Agencies {}

test "a route that no feed has mentioned has no notices" with scenarios {
  play(Setup { pause: 10s }, () => {
    reply = anonymous().get("/routes/12/notices")
    expect reply.status() == 200 and reply.body == `{"notices":[]}`
  })
}

test "two feeds' copies are one notice, which a replacement withdraws for good" with scenarios {
  play(Setup { pause: 10s }, () => {
    serve("rail", [closed])
    serve("bus", [closed_respaced, delays])
    wait(slow_poll)
    expect notices_on("12") == ["Lift closed"]
    expect notices_on("N%20%201%2F2") == ["Delays"]

    serve("rail", [reopened])
    wait(slow_poll)
    expect notices_on("12") == ["Lift open"]

    serve("rail", [closed])
    serve("bus", [])
    wait(slow_poll)
    expect notices_on("12") == ["Lift open"] and notices_on("N%201%2F2") == ["Delays"]
  })
}

test "readers who ask during a replacement see the old notice, and then the new one"
    with scenarios {
  play(Setup { pause: 10s }, () => {
    serve("rail", [closed])
    wait(slow_poll)
    serve("rail", [reopened])
    serve("bus", [closed_respaced, reopened, closed])
    histories = simulate(only: [], () => tasks.map_index(3, reader => List.filled_by(6, _ => {
      wait(2s + 1ms * reader)
      notices_on("12")
    })))

    for history in histories {
      var changes = copy history
      changes.dedup()
      expect changes == [["Lift closed"], ["Lift open"]]
    }
  })
}

test "HEAD gets the headers of GET, on one connection, and other requests are refused"
    with scenarios {
  play(() => {
    _ = seen_after("rail", [closed])
    for (method, body) in [("HEAD", ""), ("GET", `{"notices":["Lift closed"]}`)] {
      request = "{method} /routes/12/notices HTTP/1.1\r\nhost: 127.0.0.1\r\n\r\n"
      sent = write_bytes("reader", request, 1s)
      expect not sent.is_closed()
      (head, rest) = sent.bytes().utf8_lossy().cut_text("\r\n\r\n")
      expect head.starts_with("HTTP/1.1 200 ") and rest == body
      expect head.lines().has("content-type: application/json")
      expect head.lines().has("content-length: 27")
    }

    expect anonymous().post("/routes/12/notices", "").status() == 405
    expect anonymous().get("/routes/12").status() == 404
  })
}
