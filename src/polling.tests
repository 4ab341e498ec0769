// The server stops a feed's task if it goes over a limit on memory or time, and then starts it
// again. These tests stop it as it's about to log a line.
import runtime
import sim
import system { FakeDisk, FakeLog }
import web
import ./board { Board }
import ./reconciler { Notices }

shared type Countdown { lines_left: Int }

fn Countdown.is_over(edit self) -> Bool {
  @lines_left -= 1
  @lines_left < 0
}

shared port Allowance = Countdown { is_over }

data StoppingLog {}

StoppingLog is Log {
  forward is_enabled, line

  fn record(self, record: system.LogRecord) {
    if Allowance.is_over() { runtime.abort_task(:permanent("over a limit")) }
    Log.record(record)
  }
}

with Log = FakeLog.new(), Notices = Board.new(), Fs, Disk, FileInfo, FileControl = FakeDisk.new()

// Starts the feed's task, and lets it poll once, unless it wants to log more than `max_lines`.
fn run_task(name: Str, entries: [Text], max_lines: Int = 100) {
  sim.allow_panics(1)
  feed = Feed { name, url: "http://feed.example/" }
  replies = [web.reply(200, "\{\"notices\": [{entries.join(",")}]}")]
  with Http = web.FakeHttp { replies }, Allowance = Countdown { lines_left: max_lines } {
    with Log = StoppingLog {} {
      tasks.isolated(() => tasks.limit_waits(1s, () => follow(feed, 1h))) catch _ {}
    }
  }
}

test "a poll is still logged if its task is stopped just after publishing it" {
  (file, _) = journal.open("data")
  with Journal = take file {
    run_task(
      "rail",
      [`{"route": "12", "text": "Lift open", "replaces": "Lift closed"}`],
      max_lines: 0,
    )
    expect reconciler.active_on("12") == ["Lift open"]

    run_task("rail", [`{"route": "12", "text": "Delays"}`])
    expect Log.lines.filter(line => line.contains("feed=")) == [
      `info: first carried text="Lift open" status=active feed="rail" route="12" recovered=true`,
      `info: withdrew text="Lift closed" replacement="Lift open" feed="rail" route="12" recovered=true`,
      `info: first carried text="Delays" status=active feed="rail" route="12"`,
    ]
  }
}
