// Fetching and reading feeds, including slow, broken and moved ones.
import gzip
import server/scenarios {
  Behavior, Checkpoint, FakeResponse, Peers, checkpoint, consistently, peer_address, set_peer,
  set_peer_behavior, wait,
}
import ./helpers/agencies {
  Agencies, at, closed, document, feed_path, from_now, listed, redirect, reopened, respond_with,
  serve,
}
import ./helpers/scene { Setup, notices_on, play, quick_poll, route_log, seen_after, slow_poll }

with Peers = Agencies {}

test "a feed that hangs or fails holds up nobody, and is read once it recovers" with scenarios {
  play(Setup { pause: 10s }, () => {
    serve("rail", [reopened])
    set_peer("rail", each(:stall, :down, :status(500)))
    wait(slow_poll)

    serve("bus", [closed])
    wait(slow_poll)
    expect notices_on("12") == ["Lift closed"]

    set_peer("rail", :ok)
    wait(slow_poll * 2)
    expect notices_on("12") == ["Lift open"]
  })
}

test "a feed has 10 s to answer, even if it keeps sending" with scenarios {
  play(Setup { pause: 10s }, () => {
    body = document([closed])
    set_peer_behavior("rail", Behavior { body, send_duration: 12s })
    wait(slow_poll * 3)
    expect notices_on("12").is_empty()

    set_peer_behavior("rail", Behavior { body, send_duration: 9s })
    wait(slow_poll * 3)
    expect notices_on("12") == ["Lift closed"]
  })
}

// Rail's feed redirects to each of these sites in turn, and the last one lists the entry.
fn redirect_through(sites: [Text], entry: Str) {
  var path: Text = feed_path
  for hop, site in sites {
    next = "{feed_path}&hop={hop + 1}"
    redirect(path, "{peer_address(site)}/{next}", status: 302)
    serve(site, [entry], next)
    path = next
  }
}

test "up to three redirects are followed, on the feed's own site only" with scenarios {
  play(Setup { pause: 10s }, () => {
    redirect_through(if each(true, false) { List.filled(4, "rail") } else { ["elsewhere"] }, closed)
    wait(slow_poll)
    expect notices_on("12").is_empty()

    redirect_through(List.filled(3, "rail"), closed)
    wait(slow_poll)
    expect notices_on("12") == ["Lift closed"]
  })
}

fn only_rail_at(path: Str) -> Setup { Setup { pause: 10s, feeds: [("rail", path)] } }

test "a feed that moves to any path on its own site is still read" with scenarios {
  (from, location, to) = each(
    ("rail.json", "/rail-v2.json", "rail-v2.json"),
    ("rail.json", "{peer_address("rail")}/rail-v2.json", "rail-v2.json"),
    ("feeds/a.json", "b.json", "feeds/b.json"),
    ("v1/rail.json", "../v2/rail.json?key=k#top", "v2/rail.json?key=k"),
    ("/rail.json", "{peer_address("rail")}//rail-v2.json", "/rail-v2.json"),
  )
  redirect(from, location, status: each(301, 302, 303, 307, 308))
  serve("rail", [closed], to)
  play(only_rail_at(from), () => {
    wait(slow_poll)
    expect notices_on("12") == ["Lift closed"]
    expect Checkpoint {}.was_logged(`first carried text="Lift closed" status=active feed="rail"`)
    expect not Checkpoint {}.was_logged("a poll failed")
  })
}

test "each poll begins at the configured address, and may move three times" with scenarios {
  for (from, to) in [("rail.json", "/a"), ("a", "/b"), ("b", "/c")] { redirect(from, to) }
  serve("rail", [closed], "c")
  play(only_rail_at("rail.json"), () => {
    wait(slow_poll)
    expect notices_on("12") == ["Lift closed"]

    serve("rail", [reopened], "rail.json")
    wait(slow_poll)
    expect notices_on("12") == ["Lift open"]
  })
}

test "a feed's redirects count toward its 10 s" with scenarios {
  delay_ms = each(4500, 5500)
  redirect("rail.json", "/rail-v2.json")
  serve("rail", [closed], "rail-v2.json")
  for _, edit page in Peers.pages { page.delay_ms = delay_ms }
  play(only_rail_at("rail.json"), () => {
    wait(slow_poll * 3)
    expect notices_on("12").is_empty() == (delay_ms * 2 > 10_000)
  })
}

test "a fourth redirect, or one to another site, fails each poll and isn't asked" with scenarios {
  own = peer_address("rail")
  last = each("/d", "{peer_address("elsewhere")}/d", "{own.replace("http:", "https:")}/d")
  redirect("rail.json", if last == "/d" { "/a" } else { "/c" })
  for (from, to) in [("a", "/b"), ("b", "/c"), ("c", last)] { redirect(from, to) }
  for site in ["rail", "elsewhere"] { serve(site, [closed], "d") }
  play(only_rail_at("rail.json"), () => {
    wait(1s)
    since = checkpoint()
    wait(slow_poll * 2)
    expect notices_on("12").is_empty()
    expect since.log_lines().count(line => line.starts_with(`warn: a poll failed feed="rail"`)) == 2
    calls = since.outgoing_calls("")
    expect calls.count(call => call.contains("GET /c ")) == 2
    expect calls.all(call => call.peer == "rail" and not call.contains("GET /d "))
  })
}

test "a bad entry is skipped, and a bad document changes nothing" with scenarios {
  play(Setup { pause: 10s }, () => {
    since = checkpoint()
    serve("rail", [
      `{"route": "12"}`,
      `{"route": "12", "text": " ", "replaces": "Lift closed"}`,
      "7",
      closed,
    ])
    respond_with("bus", FakeResponse { body: document([reopened]).trim_suffix("]}") })
    wait(slow_poll)
    expect notices_on("12") == ["Lift closed"]
    expect since.was_logged(
      `skipped bad entries feed="rail" count=3 first=notices[0]: "text": is needed`
    )
    expect since.was_logged("a poll failed feed=\"bus\"")
  })
}

test "an odd time is ignored, and an entry from the future waits for its time" with scenarios {
  play(() => {
    since = checkpoint()
    expect seen_after("rail", [
      listed("A", issued: "yesterday"),
      `{"route": "12", "text": "B", "issued": "2026-03-01T08:00:00Z", "ends": 5}`,
      listed("C", ends: at("09:00")),
      listed("D", issued: from_now(5s)),
    ]) == ["A", "B", "C"]
    expect since.log_lines().filter(line => line.starts_with("warn"))
      == [`warn: ignored unreadable times feed="rail" count=2 first=notices[0].issued`]

    expect consistently(2500ms, () => notices_on("12") == ["A", "B", "C"])
    wait(2500ms)
    expect notices_on("12") == ["A", "B", "C", "D"]
  })
}

test "an entry counts whatever its times are, and only a null isn't warned of" with scenarios {
  play(() => {
    since = checkpoint()
    field = each("issued", "ends")
    value = each("null", "true", `""`, `{"at": []}`, "1e999", `1, "issued": 2, "ends": 3`)
    entry = "\{\"route\": \"12\", \"text\": \"A\", \"{field}\": {value}}"
    expect seen_after("rail", [entry]) == ["A"]
    expect since.was_logged("ignored unreadable times") == (value != "null")
  })
}

test "a gzipped feed is read, and only the log cuts a long notice short" with scenarios {
  play(() => {
    since = checkpoint()
    text = "x".repeat(1500)
    binary_body = gzip.compress(document([listed(text)]))
    respond_with("rail", FakeResponse { headers: [("content-encoding", "gzip")], binary_body })
    wait(quick_poll)
    expect notices_on("12") == [text]
    expect route_log(since)
      == ["info: first carried text=\"{text[..1000]}...\" status=active feed=\"rail\" route=\"12\""]
  })
}
