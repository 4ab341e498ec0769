// Copies of one issue that give different ends.
import server/scenarios { Peers, checkpoint, consistently, day }
import ./helpers/agencies { Agencies, from_now, listed, serve }
import ./helpers/scene {
  Setup, Stop, ends_logged, notices_on, play, restart, route_log, seen_after, seen_at, start_with,
  stop_by, wait_for_whole_second, week_in_seconds,
}

with Peers = Agencies {}

test "an end counts though another feed's copy was stale when it arrived" with scenarios {
  play(Setup { stale_after: week_in_seconds }, () => {
    zero = wait_for_whole_second()
    since = checkpoint()
    texts = ["Bridge closed", "Stop moved"]
    issued = "{zero - day * 30}"
    expect seen_after("bus", texts.map(text => listed(text, issued: issued))).is_empty()
    expect seen_after("bus", [listed("Stop back", "Stop moved", "{zero - 1h}")]) == ["Stop back"]
    with_ends = texts.map(text => listed(text, issued: issued, ends: "{zero + day * 30}"))
    expect seen_after("rail", with_ends) == ["Bridge closed", "Stop back"]

    serve("rail", [])
    restart(each(Stop.all))
    expect notices_on("12") == ["Bridge closed", "Stop back"]
    expect route_log(since).filter(line => line.contains(`"Bridge closed"`)) == [
      `info: first carried text="Bridge closed" status=ended feed="bus" route="12"`,
      `info: dropped a copy text="Bridge closed" status=active first_feed="bus" feed="rail" route="12"`,
    ]
    expect ends_logged(since).is_empty()
  })
}

test "of two periods in one poll, the later counts in either order" with scenarios {
  play(() => {
    zero = wait_for_whole_second()
    since = checkpoint()
    for (issued, first_end, second_end) in [
      (zero - day * 10, zero - day, zero + day * 5),
      (zero - 1h, zero - 1m, zero + day * 12),
    ] {
      var entries = [first_end, second_end].map(
        end => listed("No weekend trains", issued: "{issued}", ends: "{end}")
      )
      if each(false, true) { entries.reverse() }
      expect seen_after("rail", entries) == ["No weekend trains"]
    }

    serve("rail", [])
    restart(:kill)
    expect notices_on("12") == ["No weekend trains"] and ends_logged(since).is_empty()
    expect route_log(since).count(line => line.contains("first carried")) == 1
  })
}

test "an end is too late for an issue that has come off the answers" with scenarios {
  play(Setup { stale_after: 10 }, () => {
    zero = wait_for_whole_second()
    tomorrow = "{zero + day}"
    first = [listed("A", issued: "{zero}"), listed("B", issued: "{zero - 1h}", ends: tomorrow)]
    expect seen_after("rail", first) == ["A", "B"]
    expect seen_after("rail", [listed("B", issued: "{zero - 1m}", ends: "{zero - 1m}")]) == ["A"]
    expect seen_at(zero + 12s).is_empty()

    late = [
      listed("A", issued: "{zero}", ends: tomorrow),
      listed("B", issued: "{zero - 1m}", ends: tomorrow),
    ]
    expect seen_after("bus", late).is_empty()
    stop_by(each(Stop.all))
    start_with(none)
    expect consistently(2s, () => notices_on("12").is_empty())
  })
}

test "an issue that goes up and down in one poll hasn't come off the answers" with scenarios {
  play(() => {
    since = checkpoint()
    issued = from_now(-1h)
    expect seen_after("rail", [
      listed("Diverted", issued: from_now(-2h)),
      listed("Diverted", issued: issued, ends: from_now(-1m)),
    ]).is_empty()
    expect seen_after("bus", [listed("Diverted", issued: issued, ends: from_now(day))])
      == ["Diverted"]
    expect ends_logged(since).is_empty()
    expect route_log(since).filter(line => line.contains(` feed="bus"`)) == [
      `info: dropped a copy text="Diverted" status=active first_feed="rail" feed="bus" route="12"`,
    ]
  })
}
