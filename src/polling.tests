// The server stops a feed's task if it goes over a limit on memory or time, and then starts it
// again. These tests stop it as it's about to log a line.
import runtime
import sim
import system { FakeDisk, FakeLog }
import web
import ./board { Board }
import ./model { Agency, Line, Model, Poll, Wording }
import ./reconciler { Notices }

shared type Countdown { lines_left: Int }

fn Countdown.is_over(edit self) -> Bool {
  @lines_left -= 1
  @lines_left < 0
}

shared port Allowance = Countdown { is_over }

data StoppingLog {}

StoppingLog is Log {
  forward is_enabled, line

  fn record(self, record: system.LogRecord) {
    if Allowance.is_over() { runtime.abort_task(:permanent("over a limit")) }
    Log.record(record)
  }
}

with Log = FakeLog.new(), Notices = Board.new(), Fs, Disk, FileInfo, FileControl = FakeDisk.new()

// Starts the feed's task, and lets it poll once, unless it wants to log more than `max_lines`.
fn run_task(name: Str, entries: [Text], max_lines: Int = 100) {
  sim.allow_panics(1)
  feed = Feed { name, url: "http://feed.example/" }
  replies = [web.reply(200, "\{\"notices\": [{entries.join(",")}]}")]
  with Http = web.FakeHttp { replies }, Allowance = Countdown { lines_left: max_lines } {
    with Log = StoppingLog {} {
      tasks.isolated(() => tasks.limit_waits(1s, () => follow(feed, 1h))) catch _ {}
    }
  }
}

test "a poll is still logged if its task is stopped just after publishing it" {
  (file, _) = journal.open("data", stale_after: none)
  with Journal = take file {
    run_task(
      "rail",
      [`{"route": "12", "text": "Lift open", "replaces": "Lift closed"}`],
      max_lines: 0,
    )
    expect reconciler.active_on("12") == ["Lift open"]

    run_task("rail", [`{"route": "12", "text": "Delays"}`])
    expect Log.lines.filter(line => line.contains("feed=")) == [
      `info: first carried text="Lift open" status=active feed="rail" route="12" recovered=true`,
      `info: withdrew text="Lift closed" replacement="Lift open" status=unseen feed="rail" route="12" recovered=true`,
      `info: first carried text="Delays" status=active feed="rail" route="12"`,
    ]
  }
}

type FewLines = Int where 0 <= it <= 6
data Run { agency: Agency, entries: Poll, max_lines: FewLines }
type Runs = List<Run> where it.size <= 6

fn was_logged(event: Str, agency: Agency, line: Line) -> Bool {
  source = " feed=\"{agency.name}\" route=\"{line.name}\""
  Log.lines.any(logged => logged.starts_with("info: {event}") and logged.contains(source))
}

fn was_carried(model: Model, line: Line, text: Str) -> Bool {
  model.carried.any(notice => notice.line == line and notice.text == text)
}

test "wherever tasks are stopped, the log has each notice's first feed and each withdrawal" (
  runs: Runs,
) {
  (file, _) = journal.open("data", stale_after: none)
  with Journal = take file {
    var model = Model {}, events = List<(Text, Agency, Line)>()
    for run in runs {
      polls = Notices.receive_all.calls.size
      run_task(run.agency.name, run.entries.map(entry => entry.json()), run.max_lines)

      // It may have been stopped before it got to its poll.
      if Notices.receive_all.calls.size == polls { continue }
      for entry in run.entries {
        text = entry.wording.text
        if not was_carried(model, entry.line, text) {
          events.push(("first carried text=\"{text}\"", run.agency, entry.line))
        }

        withdrawals = model.withdrawn.size
        model.apply_poll([entry.carried()])
        for (line, target) in model.withdrawn[withdrawals..] {
          status = if was_carried(model, line, target) { "" } else { " status=unseen" }
          event = "withdrew text=\"{target}\" replacement=\"{text}\"{status} feed="
          events.push((event, run.agency, line))
        }
      }
    }

    for agency in Agency.all { run_task(agency.name, []) }
    for (event, agency, line) in events { expect was_logged(event, agency, line) }
    for line in Line.all {
      expect reconciler.active_on(line.name) == model.active_on(line)
    }
  }
}
