// The ends that agencies give.
import tasks
import server/scenarios {
  Peers, anonymous, checkpoint, consistently, kill, move_clock, set_disk_fault, set_peer, start,
  wait,
}
import ./helpers/agencies { Agencies, at, from_now, listed, serve }
import ./helpers/scene {
  Setup, Stop, ended, ends_logged, logged_at_restart, notices_on, now_in_scene, play, quick_poll,
  restart, route_log, seen_after, wait_until,
}

with Peers = Agencies {}

test "a replacement that has ended is never shown, but withdraws its target" with scenarios {
  play(() => {
    other = "Step-free route by Mill Lane"
    _ = seen_after("rail", [listed("Lift closed"), listed(other)])
    since = checkpoint()
    serve("rail", [listed("Lift open", "Lift closed", at("09:00"), at("10:00"))])
    expect consistently(2s, () => not notices_on("12").has("Lift open"))
    expect notices_on("12") == [other]
    expect route_log(since) == [
      `info: first carried text="Lift open" status=ended feed="rail" route="12"`,
      `info: withdrew text="Lift closed" replacement="Lift open" feed="rail" route="12"`,
    ]
  })
}

fn diverted(issued: Str, ends: Text? = none) -> Text {
  listed("Diverted", issued: at(issued), ends: ends)
}

test "a notice ends though the feeds are down, and only a later issue is shown" with scenarios {
  play(() => {
    since = checkpoint()
    expect seen_after("rail", [diverted("08:00", from_now(5s))]) == ["Diverted"]
    failure: scenarios.PeerResponse = each(:down, :stall)
    for feed in ["rail", "bus"] { set_peer(feed, failure) }
    wait(6s - quick_poll)
    expect anonymous().get("/routes/12/notices").body == `{"notices":[]}`
    expect ends_logged(since) == [ended("Diverted")]

    set_peer("bus", :ok)
    wait(10s)
    expect seen_after("bus", [listed("Diverted"), diverted("08:00", from_now(24h))]).is_empty()
    restart(each(Stop.all))
    expect consistently(2s, () => notices_on("12").is_empty())
    expect seen_after("bus", [diverted("08:30")]) == ["Diverted"]
    expect since.was_logged(`first carried text="Diverted" status=active feed="bus"`)
    expect ends_logged(since) == [ended("Diverted")]
  })
}

test "a notice is extended, and then canceled, by issuing it again" with scenarios {
  play(() => {
    since = checkpoint()
    first = diverted("08:00", from_now(5s))
    _ = seen_after("rail", [first])
    _ = seen_after("rail", [diverted("09:00", from_now(24h))])
    _ = seen_after("bus", [first])
    expect consistently(7s, () => notices_on("12") == ["Diverted"])
    expect route_log(since).count(line => line.contains("first carried")) == 1

    expect seen_after("rail", [diverted("10:00", at("10:00"))]).is_empty()
    expect ends_logged(since) == [`info: ended text="Diverted" feed="rail" route="12"`]
  })
}

test "a notice is up until its end, and off just after, however seldom feeds are polled"
    with scenarios {
  play(Setup { pause: 10s }, () => {
    end = now_in_scene().round_down(1s) + 15s
    serve("rail", [diverted("08:00", "{end + 900ms}")])
    wait_until(end - 100ms)
    expect notices_on("12") == ["Diverted"]
    wait(200ms)
    expect notices_on("12").is_empty()
  })
}

test "what ends while the program is stopped is in no answer, and is logged" with scenarios {
  play(() => {
    since = checkpoint()
    _ = seen_after("rail", [diverted("08:00", from_now(5s))])
    kill()
    wait(5s)
    start([])
    expect notices_on("12").is_empty() and ends_logged(since) == [ended("Diverted")]
  })
}

test "an ended notice stays down if the clock is set back" with scenarios {
  play(() => {
    entry = diverted("08:00", from_now(each(-5s, 3s)))
    was_shown = seen_after("rail", [entry]) == ["Diverted"]
    wait(3s)
    move_clock(-1h)
    expect seen_after("bus", [entry]).is_empty()

    // A later end only counts for an issue that readers never saw.
    if was_shown {
      expect seen_after("bus", [entry, diverted("08:00", from_now(24h))]).is_empty()
    }

    restart(each(Stop.all))
    expect consistently(2s, () => notices_on("12").is_empty())
  })
}

test "a failing disk doesn't keep a notice up, and its end is saved later" with scenarios {
  play(() => {
    since = checkpoint()
    _ = seen_after("rail", [diverted("08:00", from_now(3s))])
    set_disk_fault(each(:full, :error))
    wait(5s)
    expect notices_on("12").is_empty() and ends_logged(since) == [ended("Diverted")]
    expect since.log_lines().count(line => line.contains("an end couldn't be saved yet")) == 1

    move_clock(-1h)
    set_disk_fault(:ok)
    wait(quick_poll)
    serve("rail", [])
    restart(:power_loss)
    expect notices_on("12").is_empty()
    expect ends_logged(since) == [ended("Diverted"), "{ended("Diverted")} recovered=true"]
    expect logged_at_restart(:kill).is_empty()
  })
}

test "whatever fails, a notice ends for good, and the log says so" with scenarios {
  play(() => {
    since = checkpoint()
    _ = seen_after("rail", [diverted("08:00", from_now(3s))])
    simulate(() => wait(3s))
    expect seen_after("bus", [diverted("08:00")]).is_empty()

    move_clock(-1h)
    restart(:power_loss)
    expect consistently(2s, () => notices_on("12").is_empty())
    expect not ends_logged(since).is_empty()
  })
}

test "whether an extension or the end comes first, readers and a restart agree" with scenarios {
  play(() => {
    since = checkpoint()
    end = from_now(3s)
    _ = seen_after("rail", [diverted("08:00", end)])
    wait(each(0s, 500ms, 1s, 1500ms))
    serve("bus", [diverted("08:00", from_now(24h))])
    histories = simulate(only: [], () => tasks.map_index(2, reader => List.filled_by(5, _ => {
      wait(500ms + 1ms * reader)
      notices_on("12")
    })))

    seen = notices_on("12")
    expect seen.is_empty() == (ends_logged(since) == [ended("Diverted")])
    for history in histories {
      var changes = [["Diverted"]] + history + [seen]
      changes.dedup()
      expect changes == [["Diverted"]] or changes == [["Diverted"], []]
    }

    restart(:kill)
    expect notices_on("12") == seen
  })
}
