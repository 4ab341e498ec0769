// Generated polls and restarts, compared with the model or with what the feeds listed.
import server/scenarios { Peers, checkpoint, move_clock, wait }
import ../model { Agency, Carried, Line, Model, Poll, Wording }
import ./helpers/agencies { Agencies, at, from_now, listed, serve }
import ./helpers/scene {
  Setup, Stop, notices_on, play, restart, seen_after, seen_at, slow_poll, start_with, stop_by,
  wait_for_whole_second,
}

with Peers = Agencies {}

data Round { agency: Agency, entries: Poll, stop: Stop? }
type Rounds = List<Round> where it.size <= 5

test "readers see what the model says, before and after any restarts" (rounds: Rounds)
    with scenarios {
  play(Setup { pause: 10s }, () => {
    var model = Model {}
    for round in rounds {
      serve(round.agency.name, round.entries.map(entry => entry.json()))
      wait(slow_poll)
      model.apply_poll(round.entries.map(entry => entry.carried()))
      for line in Line.all { expect notices_on(line.name) == model.active_on(line) }

      // The feed is emptied, so only the journal can bring its notices back.
      serve(round.agency.name, [])
      if round.stop is some(stop) { restart(stop) }
      for line in Line.all { expect notices_on(line.name) == model.active_on(line) }
    }
  })
}

test "the log credits each notice once, to its first feed, across any restarts" (rounds: Rounds)
    with scenarios {
  play(Setup { pause: 10s }, () => {
    since = checkpoint()
    var first_feeds = Map<(Line, Wording), Agency>(), listed = 0
    for round in rounds {
      entries = round.entries.map(entry => entry.json())
      serve(round.agency.name, entries)
      wait(slow_poll)
      for entry in round.entries {
        _ = first_feeds.get_or_insert((entry.line, entry.wording), round.agency)
      }

      listed += entries.size

      // An empty poll comes between the rounds, so that no entry is a repeat of the last poll's.
      serve(round.agency.name, [])
      wait(slow_poll)
      if round.stop is some(stop) { restart(stop) }
    }

    lines = since.log_lines()
    for (line, wording), agency in first_feeds {
      expect lines.count(logged => {
        logged.starts_with("info: first carried text=\"{wording.text}\"")
          and logged.ends_with(" feed=\"{agency.name}\" route=\"{line.name}\"")
      }) == 1
    }

    expect lines.count(logged => logged.contains("first carried")) == first_feeds.size
    expect lines.count(logged => logged.contains("dropped a copy")) == listed - first_feeds.size
  })
}

// How long after its poll is served an entry ends.
table Lifetime | seconds: Int {
  over         | -100_000
  brief        | 3
  long         | 100_000
}

type Hour = Int where 1 <= it <= 4
data DatedEntry { wording: Wording, replaces: Wording?, issued: Hour?, lifetime: Lifetime? }
type DatedPoll = List<DatedEntry> where it.size <= 3
data DatedRound { agency: Agency, entries: DatedPoll, sets_clock_back: Bool, stop: Stop? }
type DatedRounds = List<DatedRound> where it.size <= 5

fn DatedEntry.json(self) -> Text {
  issued = @issued.map(hour => at("0{hour}:00"))
  ends = @lifetime.map(lifetime => from_now(1s * lifetime.seconds))
  listed(@wording.text, @replaces?.text, issued, ends)
}

fn DatedEntry.carried(self, now: Int) -> Carried {
  ends = @lifetime.map(lifetime => now + lifetime.seconds)
  Carried { line: :north, text: @wording.text, target: @replaces?.text, issued: @issued, ends, now }
}

test "dated notices do what the model says, across restarts and changes of the clock" (
  rounds: DatedRounds,
) with scenarios {
  play(() => {
    var model = Model {}, now = 1_000_000
    for round in rounds {
      seen = seen_after(round.agency.name, round.entries.map(entry => entry.json()))
      model.apply_poll(round.entries.map(entry => entry.carried(now)))
      expect seen == model.active_on(:north)

      // The feed is emptied, so only the journal can bring its notices back.
      serve(round.agency.name, [])
      wait(2s)
      now += 4
      model.look_at_clock(now)
      if round.sets_clock_back {
        move_clock(-1h)
        now -= 3600
      }

      if round.stop is some(stop) { restart(stop) }
      expect notices_on("12") == model.active_on(:north)
    }
  })
}

// A round lasts 10 s, and its poll comes in its first two. These settings keep clear of that doubt.
table StaleAfter | seconds: Int {
  this_round     | 5
  next_round     | 15
  third_round    | 25
}

// An entry is issued some rounds before its own.
type RoundsAgo = Int where 0 <= it <= 3
data AgedEntry { wording: Wording, replaces: Wording?, age: RoundsAgo?, lifetime: Lifetime? }
type AgedPoll = List<AgedEntry> where it.size <= 3
data StaleRound { agency: Agency, entries: AgedPoll, restart: (Stop, StaleAfter?)? }

test "notices go stale as the model says, across restarts that change the setting" (
  first_setting: StaleAfter?,
  rounds: [StaleRound; 4],
) with scenarios {
  play(Setup { stale_after: first_setting?.seconds }, () => {
    zero = wait_for_whole_second()
    var model = Model { seconds_until_stale: first_setting?.seconds }
    for number, round in rounds {
      began = zero + 10s * number
      var entries = List<Text>(), carried = List<Carried>()
      _ = seen_at(began)
      for AgedEntry { wording, replaces, age, lifetime } in round.entries {
        issued = age.map(ago => began - 10s * ago)
        ends = lifetime.map(length => began + 1s * length.seconds)
        entries.push(
          listed(wording.text, replaces?.text, issued.map(t => "{t}"), ends.map(t => "{t}"))
        )
        carried.push(Carried {
          line: :north,
          text: wording.text,
          target: replaces?.text,
          issued: issued?.seconds(),
          ends: ends?.seconds(),
          now: began.seconds(),
        })
      }

      model.apply_poll(carried)
      expect seen_after(round.agency.name, entries) == model.active_on(:north)

      // The feed is emptied, so only the journal can bring its notices back.
      serve(round.agency.name, [])
      model.look_at_clock(began.seconds() + 8)
      expect seen_at(began + 8s) == model.active_on(:north)

      (stop, setting) = round.restart else continue
      stop_by(stop)
      start_with(setting?.seconds)
      model.seconds_until_stale = setting?.seconds
      model.look_at_clock(began.seconds() + 8)
      expect notices_on("12") == model.active_on(:north)
    }
  })
}
