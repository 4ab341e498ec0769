// Starting on the journals that earlier versions saved.
import server/scenarios { Peers, checkpoint, day, kill, main_host, start }
import ../notice { Notice }
import ../old_journal
import ./dates { expect_only_a_later_closure_to_show }
import ./helpers/agencies { Agencies, listed, reopened, serve }
import ./helpers/scene {
  Setup, notices_on, play, restart, seen_after, seen_at, start_with, wait_for_whole_second,
  wait_until, week_in_seconds,
}

with Peers = Agencies {}

// Starts afresh on a journal that an earlier version saved. The scene's later starts use it too.
fn start_on_old(records: old_journal.Records, start_at: Moment? = none) {
  kill()
  main_host().run_function(() => old_journal.save("old", records))
  if start_at is some(time) { wait_until(time) }
  start(["DATA=old"])
}

test "a withdrawal from before notices had dates counts as made at the first start" with scenarios {
  play(() => {
    start_on_old(old_journal.undated_replacement())
    serve("rail", [reopened])
    expect_only_a_later_closure_to_show(restarts: each(false, true))
  })
}

test "a notice from before dates counts from the first start, whenever the setting comes"
    with scenarios {
  play(Setup { stale_after: each(10, none) }, () => {
    zero = wait_for_whole_second()
    start_on_old(old_journal.undated_replacement(), start_at: zero + 1h)
    expect seen_at(zero + 1h + 5s) == ["Lift open"]

    kill()
    start_with(10)
    expect seen_at(zero + 1h + 9900ms) == ["Lift open"]
    expect seen_at(zero + 1h + 10100ms).is_empty()
  })
}

test "a notice that an old journal hides goes up once its end is listed again" with scenarios {
  play(Setup { stale_after: week_in_seconds }, () => {
    zero = wait_for_whole_second()
    (issued, end) = (zero - day * 30, zero + day * 30)
    (date, now) = (issued.seconds(), zero.seconds())
    periods = [now - 1, end.seconds()].map(ends => Notice("12", "Works", issued: date, ends: ends))
    stale = ["Bridge closed", "Stop moved"].map(text => Notice("12", text, issued: date))
    start_on_old(old_journal.records_of([
      :stale_after(week_in_seconds),
      :poll("bus", stale + periods, now),
      :poll("bus", [Notice("12", "Stop back", "Stop moved", now - 3600)], now),
      :logged("bus"),
    ]))
    expect notices_on("12") == ["Stop back"]

    since = checkpoint()
    entries = ["Bridge closed", "Stop moved", "Works"].map(
      text => listed(text, issued: "{issued}", ends: "{end}")
    )
    expect seen_after("rail", entries) == ["Bridge closed", "Stop back", "Works"]
    expect not since.was_logged("first carried")

    serve("rail", [])
    restart(:kill)
    expect notices_on("12") == ["Bridge closed", "Stop back", "Works"]
  })
}

test "a notice that came off the answers in an old journal stays off" with scenarios {
  play(() => {
    zero = wait_for_whole_second()
    now = zero.seconds()
    up = [Notice("12", "A", issued: now - 90, ends: now - 20), Notice("12", "B", issued: now - 99)]

    // That version took B off at the first of these, and ignored the second.
    periods = [now - 60, now + 999].map(ends => Notice("12", "B", issued: now - 90, ends: ends))
    start_on_old(old_journal.records_of([
      :poll("rail", up, now - 40),
      :poll("rail", periods, now - 30),
      :ends(now - 20),
    ]))
    expect notices_on("12").is_empty()

    late = ["A", "B"].map(text => listed(text, issued: "{zero - 90s}", ends: "{zero + day}"))
    expect seen_after("bus", late).is_empty()
    expect seen_after("bus", [listed("B", issued: "{zero}")]) == ["B"]
  })
}

test "a journal in today's format keeps its withdrawals, and what a later end can put up"
    with scenarios {
  play(Setup { stale_after: week_in_seconds }, () => {
    zero = wait_for_whole_second()
    issued = zero - day * 30
    notices = [
      Notice("12", "Lift closed"),
      Notice("12", "Lift open", "Lift closed"),
      Notice("12", "Bridge closed", issued: issued.seconds()),
    ]
    start_on_old(old_journal.records_of([
      :stale_after(week_in_seconds),
      :poll_with_late_ends("rail", notices, zero.seconds()),
      :logged("rail"),
    ]))
    expect notices_on("12") == ["Lift open"]

    bridge = listed("Bridge closed", issued: "{issued}", ends: "{zero + day}")
    expect seen_after("bus", [listed("Lift closed"), bridge]) == ["Bridge closed", "Lift open"]
  })
}
