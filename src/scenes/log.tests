// What the log says about each entry, also across restarts and failures.
import server/scenarios { Peers, checkpoint, kill, set_disk_fault, start, wait }
import ./helpers/agencies { Agencies, closed, closed_respaced, delays, listed, reopened, serve }
import ./helpers/scene {
  Setup, Stop, logged_after, logged_at_restart, route_log, seen_after, notices_on, play, restart,
  slow_poll,
}

with Peers = Agencies {}

test "the log says once who first carried a notice, and which copies were dropped" with scenarios {
  play(Setup { pause: 10s }, () => {
    // The first save also logs that the journal was created.
    _ = logged_after("rail", [delays])

    expect logged_after("rail", [closed])
      == [`info: first carried text="Lift closed" status=active feed="rail" route="12"`]
    expect logged_after("bus", [closed_respaced]) == [
      `info: dropped a copy text=" Lift\x0d\x0a  closed" status=active first_feed="rail" feed="bus" route="12"`,
    ]
    expect logged_after("bus", [closed_respaced, reopened]) == [
      `info: first carried text="Lift open" status=active feed="bus" route="12"`,
      `info: withdrew text="Lift closed" replacement="Lift open" feed="bus" route="12"`,
    ]
    expect logged_after("rail", [`{"route": "12", "text": "Lift closed", "replaces": "Lift open"}`])
      == [
        `info: dropped a copy text="Lift closed" status=withdrawn first_feed="rail" feed="rail" route="12"`,
        `warn: refused to go back to a withdrawn notice text="Lift open" replacement="Lift closed" feed="rail" route="12"`,
      ]
  })
}

test "the log says when a replacement quotes words that no feed has carried" with scenarios {
  play(Setup { pause: 10s }, () => {
    _ = logged_after("rail", [listed("Lift closed."), listed("Stop moved")])
    _ = logged_after("bus", [`{"route": "40", "text": "Lift closed"}`])
    lines = logged_after("rail", [
      listed("Lift open.", "Lift closed"),
      listed("Stop back", "Stop  moved"),
    ])
    expect lines.filter(line => line.contains("withdrew")) == [
      `info: withdrew text="Lift closed" replacement="Lift open." status=unseen feed="rail" route="12"`,
      `info: withdrew text="Stop moved" replacement="Stop back" feed="rail" route="12"`,
    ]
    expect notices_on("12") == ["Lift closed.", "Lift open.", "Stop back"]

    _ = logged_after("bus", [closed])
    expect notices_on("12") == ["Lift closed.", "Lift open.", "Stop back"]
  })
}

test "whatever fails, the log credits each notice to its first feed" with scenarios {
  play(Setup { pause: 10s }, () => {
    since = checkpoint()
    serve("rail", [closed, reopened])
    simulate(() => wait(slow_poll))
    serve("rail", [])
    restart(:kill)
    first_feed = if notices_on("12").is_empty() { "bus" } else { "rail" }

    serve("bus", [closed, reopened])
    wait(slow_poll)
    for event in [
      `first carried text="Lift closed"`,
      `first carried text="Lift open"`,
      `withdrew text="Lift closed"`,
    ] {
      lines = since.log_lines().filter(line => line.contains(event))
      expect not lines.is_empty() and lines.all(line => line.contains(" feed=\"{first_feed}\""))
      expect lines.count(line => not line.ends_with("recovered=true")) <= 1
    }
  })
}

test "a poll that's known to have been logged isn't logged again at a restart" with scenarios {
  play(Setup { pause: 10s }, () => {
    _ = logged_after("rail", [closed, reopened])
    serve("rail", [])
    expect logged_at_restart(each(Stop.all)).is_empty()
  })
}

test "a poll that isn't known to have been logged is logged at the next start only" with scenarios {
  play(Setup { pause: 10s }, () => {
    _ = logged_after("rail", [closed])

    // The poll is saved, but not the record that says it was logged.
    set_disk_fault(:error_after(1))
    lines = logged_after("bus", [reopened])
    expect lines.any(line => line.contains("a restart may log this poll again"))
    expect notices_on("12") == ["Lift open"]

    for feed in ["rail", "bus"] { serve(feed, []) }
    kill()
    set_disk_fault(:ok)
    since = checkpoint()
    start([])
    expect since.log_lines().filter(line => line.contains(`route="12"`)) == [
      `info: first carried text="Lift open" status=active feed="bus" route="12" recovered=true`,
      `info: withdrew text="Lift closed" replacement="Lift open" feed="bus" route="12" recovered=true`,
    ]
    expect logged_at_restart(:kill).is_empty()
  })
}

test "a target that its poll lists after its replacement is logged as unseen" with scenarios {
  play(() => {
    since = checkpoint()
    expect seen_after("rail", [listed("Lift open", "Lift closed"), closed]) == ["Lift open"]
    expect route_log(since) == [
      `info: first carried text="Lift open" status=active feed="rail" route="12"`,
      `info: withdrew text="Lift closed" replacement="Lift open" status=unseen feed="rail" route="12"`,
      `info: first carried text="Lift closed" status=withdrawn feed="rail" route="12"`,
    ]
  })
}
