// What's saved, and what a restart or a failing disk leaves of it.
import server/scenarios { Peers, count_writes_containing, power_loss, set_disk_fault, start, wait }
import ./helpers/agencies { Agencies, closed, closed_respaced, listed, reopened, serve }
import ./helpers/scene { Setup, Stop, logged_after, notices_on, play, restart, slow_poll }

with Peers = Agencies {}

test "a withdrawal outlasts a restart, though no feed has its replacement any more" with scenarios {
  play(Setup { pause: 10s }, () => {
    serve("rail", [closed, reopened])
    wait(slow_poll)
    serve("rail", [])
    restart(each(Stop.all))
    expect notices_on("12") == ["Lift open"]
    expect logged_after("bus", [closed]) == [
      `info: dropped a copy text="Lift closed" status=withdrawn first_feed="rail" feed="bus" route="12"`,
    ]
    expect notices_on("12") == ["Lift open"]
  })
}

// Each step is a text, or "B<A" for B replacing A.
fn entries_of(steps: Str) -> List<Text> {
  steps.words().map(step => {
    (text, target) = step.cut('<')
    listed(text, replaces: target else "")
  })
}

test "a restart replays the polls, and each poll's notices, in their order" with scenarios {
  play(Setup { pause: 10s }, () => {
    for steps in each("A B<A A<B", "A B<A, A<B").split(',') {
      serve("rail", entries_of(steps))
      wait(slow_poll)
    }

    serve("rail", [])
    restart(each(Stop.all))
    expect notices_on("12") == ["B"]
  })
}

test "a restart remembers a link that withdrew nothing" with scenarios {
  play(Setup { pause: 10s }, () => {
    for steps in ["A B<A C", "C<A"] {
      serve("rail", entries_of(steps))
      wait(slow_poll)
    }

    serve("rail", [])
    restart(each(Stop.all))

    serve("bus", entries_of("A<C"))
    wait(slow_poll)
    expect notices_on("12") == ["B", "C"]
    serve("bus", [])
    restart(:kill)
    expect notices_on("12") == ["B", "C"]
  })
}

test "whichever of two racing feeds wins, it has still won after a restart" with scenarios {
  play(Setup { pause: 10s }, () => {
    serve("rail", entries_of("B<A"))
    serve("bus", entries_of("A<B"))
    simulate(only: [], () => wait(slow_poll))
    seen = notices_on("12")
    expect seen == ["A"] or seen == ["B"]

    for feed in ["rail", "bus"] { serve(feed, []) }
    restart(:kill)
    expect notices_on("12") == seen
  })
}

test "copies that change nothing aren't saved" with scenarios {
  play(Setup { pause: 10s }, () => {
    serve("rail", [closed, reopened])
    wait(slow_poll)
    writes = count_writes_containing("Lift")
    serve("bus", [closed_respaced, reopened])
    wait(slow_poll)
    expect writes > 0 and count_writes_containing("Lift") == writes
  })
}

test "a replacement that can't be saved isn't shown, and is tried again" with scenarios {
  play(Setup { pause: 10s }, () => {
    serve("rail", [closed])
    wait(slow_poll)
    set_disk_fault(each(:full, :error))
    serve("rail", [reopened])
    wait(slow_poll)
    expect notices_on("12") == ["Lift closed"]

    set_disk_fault(:ok)
    wait(slow_poll)
    expect notices_on("12") == ["Lift open"]
  })
}

test "whatever fails, a reader sees one of the two notices, and the old one never returns"
    with scenarios {
  play(Setup { pause: 10s }, () => {
    serve("rail", [closed])
    wait(slow_poll)
    serve("bus", [reopened])
    simulate(() => wait(slow_poll))

    // The replacement leaves its feed, and the other feed goes on sending the old notice.
    serve("bus", [])
    seen = notices_on("12")
    expect seen == ["Lift closed"] or seen == ["Lift open"]
    power_loss()
    start([])
    wait(slow_poll)
    if seen == ["Lift open"] { expect notices_on("12") == seen }

    serve("bus", [reopened])
    wait(slow_poll)
    expect notices_on("12") == ["Lift open"]
  })
}
