// Which issue of a notice readers see, when entries have dates.
import server/scenarios { Peers, checkpoint, consistently, wait }
import ../model { each_order }
import ./helpers/agencies { Agencies, at, from_now, listed }
import ./helpers/scene { notices_on, play, restart, route_log, seen_after }

with Peers = Agencies {}

fn lift_entries() -> List<Text> {
  [
    listed("Lift closed", issued: at("08:00")),
    listed("Lift open", "Lift closed", at("09:00")),
    listed("Lift  closed", "Lift open", at("10:00")),
  ]
}

test "the lift fails again" with scenarios {
  play(() => {
    entries = lift_entries()
    expect seen_after("rail", entries[..1]) == ["Lift closed"]
    expect seen_after("rail", entries[1..2]) == ["Lift open"]
    since = checkpoint()
    expect seen_after("bus", entries[2..]) == ["Lift closed"]
    expect route_log(since) == [
      `info: first carried text="Lift closed" status=active feed="bus" route="12"`,
      `info: withdrew text="Lift open" replacement="Lift closed" feed="bus" route="12"`,
    ]

    expect seen_after("bus", entries[..2] + [listed("Lift open", "Lift closed")]) == ["Lift closed"]
    restart(:kill)
    expect consistently(2s, () => notices_on("12") == ["Lift closed"])
  })
}

test "dated entries leave the same notice in any order, in one poll or in four" with scenarios {
  play(() => {
    entries = lift_entries() + [listed("Lift closed until Friday", "Lift closed", at("11:00"))]
    for poll in each_order(entries).chunks(each(1, 4)) { _ = seen_after("rail", poll) }
    expect notices_on("12") == ["Lift closed until Friday"]
  })
}

test "going back at an equal time is refused" with scenarios {
  play(() => {
    _ = seen_after("rail", [listed("Lift closed", issued: at("08:00"))])
    expect seen_after("rail", [listed("Lift open", "Lift closed", "2026-03-01T09:00:00+01:00")])
      == ["Lift open"]
    since = checkpoint()
    expect seen_after("bus", [listed("Lift closed", "Lift open", "2026-03-01T08:00:00.900Z")])
      == ["Lift open"]
    expect since.was_logged("refused to go back")
  })
}

// Goes on from "Lift open" having replaced "Lift closed", with no dates.
pub fn expect_only_a_later_closure_to_show(restarts: Bool) {
  expect seen_after("bus", [listed("Lift closed", issued: at("08:00"))]) == ["Lift open"]
  wait(2s)
  closed_again = listed("Lift closed", "Lift open", from_now(0s))
  if restarts {
    wait(2s)
    restart(:kill)
  }

  expect seen_after("bus", [closed_again]) == ["Lift closed"]
}

test "an undated replacement withdraws what was issued before it arrived" with scenarios {
  play(() => {
    _ = seen_after("rail", [listed("Lift open", "Lift closed")])
    expect_only_a_later_closure_to_show(restarts: each(false, true))
  })
}

test "a time may have a space for its T, and an offset with no colon" with scenarios {
  play(() => {
    since = checkpoint()
    expect seen_after("rail", [
      listed("B", "A", "2026-03-01 09:00:00+0100"),
      listed("A", issued: "2026-03-01T08:00:00Z"),
    ]) == ["B"]
    expect seen_after("rail", [listed("A", issued: "2026-03-01T08:00:01Z")]) == ["A", "B"]
    expect not since.log_lines().any(line => line.starts_with("warn"))
  })
}
