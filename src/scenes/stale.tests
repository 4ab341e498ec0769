// What `seconds_until_stale` does.
import server/scenarios {
  Peers, anonymous, checkpoint, consistently, power_loss, send_sigterm, set_disk_fault, wait,
}
import ./helpers/agencies { Agencies, from_now, listed, serve }
import ./helpers/scene {
  Setup, Stop, ended, ends_logged, notices_on, play, quick_poll, restart, route_log, seen_after,
  seen_at, start_with, stop_by, wait_for_whole_second,
}

with Peers = Agencies {}

test "an undated notice goes stale, though feeds repeat and copy it" with scenarios {
  play(Setup { stale_after: 10 }, () => {
    zero = wait_for_whole_second()
    since = checkpoint()
    serve("rail", [listed("Signal failure")])
    _ = seen_at(zero + 5s)
    serve("bus", [listed("Signal  failure")])
    expect seen_at(zero + 8s) == ["Signal failure"]
    _ = seen_at(zero + 12s)
    expect anonymous().get("/routes/12/notices").body == `{"notices":[]}`
    expect ends_logged(since) == [ended("Signal failure")]
  })
}

test "a dated notice goes stale by its date, and isn't shown if it already has" with scenarios {
  play(Setup { stale_after: 10 }, () => {
    zero = wait_for_whole_second()
    serve("rail", [listed("A", issued: "{zero - 4s}"), listed("B", issued: "{zero - 1h}")])
    expect consistently(2500ms, () => not notices_on("12").has("B"))
    expect seen_at(zero + 3s) == ["A"]
    expect seen_at(zero + 5900ms) == ["A"]
    expect seen_at(zero + 6100ms).is_empty()
    expect seen_at(zero + 8s).is_empty()
  })
}

test "an agency's own end stands, whether it's sooner or later" with scenarios {
  play(Setup { stale_after: 10 }, () => {
    zero = wait_for_whole_second()
    serve("rail", [
      listed("A", issued: "{zero - 1h}", ends: "{zero + 24h}"),
      listed("B", issued: "{zero}", ends: "{zero + 4s}"),
    ])
    serve("bus", [listed("B", issued: "{zero}")])
    expect seen_at(zero + 2s) == ["A", "B"]
    expect seen_at(zero + 6s) == ["A"]
    expect seen_at(zero + 13s) == ["A"]
  })
}

test "a notice that's issued again goes stale by its new date" with scenarios {
  play(Setup { stale_after: 10 }, () => {
    zero = wait_for_whole_second()
    since = checkpoint()
    serve("rail", [listed("Diverted", issued: "{zero}")])
    _ = seen_at(zero + 6s)
    serve("rail", [listed("Diverted", issued: "{zero + 6s}")])
    expect seen_at(zero + 13s) == ["Diverted"]
    expect route_log(since).count(line => line.contains("first carried")) == 1
    expect seen_at(zero + 18s).is_empty()
  })
}

test "a replacement has its own count, and a stale one still withdraws its target" with scenarios {
  play(Setup { stale_after: 10 }, () => {
    zero = wait_for_whole_second()
    since = checkpoint()
    targets = [listed("Lift closed"), listed("Stop moved")]
    _ = seen_after("rail", targets)
    _ = seen_at(zero + 6s)
    _ = seen_after(
      "rail",
      targets
        + [listed("Lift open", "Lift closed"), listed("Stop back", "Stop moved", "{zero - 1h}")],
    )
    expect seen_at(zero + 8s) == ["Lift open"]
    expect seen_at(zero + 13s) == ["Lift open"]
    expect seen_at(zero + 18s).is_empty()
    expect ends_logged(since) == [ended("Lift open")]
  })
}

test "turning the setting on applies it to the notices that are up" with scenarios {
  play(() => {
    zero = wait_for_whole_second()
    since = checkpoint()
    serve("rail", [listed("Old")])
    _ = seen_at(zero + 12s)
    serve("rail", [listed("Old"), listed("New")])
    expect seen_at(zero + 15s) == ["New", "Old"]
    send_sigterm()
    wait(2s)
    start_with(10)
    expect notices_on("12") == ["New"] and ends_logged(since) == [ended("Old")]
    expect seen_at(zero + 20s) == ["New"]
    expect seen_at(zero + 24s).is_empty()
  })
}

test "raising or removing the setting extends what's up, and brings nothing back" with scenarios {
  play(Setup { stale_after: 10 }, () => {
    zero = wait_for_whole_second()
    since = checkpoint()
    entries = [listed("Ended"), listed("Never shown", issued: "{zero - 10s}")]
    _ = seen_after("rail", entries)
    _ = seen_at(zero + 6s)
    expect seen_after("rail", entries + [listed("Up")]) == ["Ended", "Up"]
    expect seen_at(zero + 12s) == ["Up"]

    // "Up" may become overdue by the old setting while the program is stopped.
    stop_by(each(Stop.all))
    wait(each(0s, 8s))
    seconds: Int? = each(30, none)
    start_with(seconds)
    expect notices_on("12") == ["Up"] and seen_at(zero + 35s) == ["Up"]
    restart(:kill)
    expect seen_at(zero + 38s).is_empty() == (seconds is not none)
    expect ends_logged(since).count(line => not line.contains(`"Up"`)) == 1
  })
}

test "a restart doesn't restart the count" with scenarios {
  play(Setup { stale_after: 10 }, () => {
    zero = wait_for_whole_second()
    _ = seen_after("rail", [listed("A")])
    _ = seen_at(zero + 5s)
    restart(each(Stop.all))
    expect seen_at(zero + 9900ms) == ["A"]
    expect seen_at(zero + 11100ms).is_empty()
  })
}

test "the setting applies though the disk is full, and what it ended is saved later"
    with scenarios {
  play(() => {
    zero = wait_for_whole_second()
    _ = seen_after("rail", [listed("Old")])
    _ = seen_at(zero + 12s)
    send_sigterm()
    set_disk_fault(:full)
    start_with(10)
    expect notices_on("12").is_empty()

    set_disk_fault(:ok)
    wait(quick_poll)
    power_loss()
    start_with(none)
    expect consistently(2s, () => notices_on("12").is_empty())
  })
}

test "whatever fails, a stale notice stays down without the setting, and the log says so"
    with scenarios {
  play(Setup { stale_after: 3 }, () => {
    wait_for_whole_second()
    since = checkpoint()
    _ = seen_after("rail", [listed("A")])
    simulate(() => wait(3s))
    expect seen_after("bus", [listed("A")]).is_empty()

    power_loss()
    start_with(none)
    expect consistently(2s, () => notices_on("12").is_empty())
    expect not ends_logged(since).is_empty()
  })
}

test "an old dated copy takes an undated notice off the answers for good" with scenarios {
  play(Setup { stale_after: 600 }, () => {
    since = checkpoint()
    issued = from_now(-1h)
    expect seen_after("rail", [listed("Lift closed")]) == ["Lift closed"]
    expect seen_after("bus", [listed("Lift closed", issued: issued)]).is_empty()
    expect seen_after("rail", [listed("Lift closed", issued: issued, ends: from_now(24h))])
      .is_empty()
    expect ends_logged(since) == [`info: ended text="Lift closed" feed="bus" route="12"`]
  })
}
