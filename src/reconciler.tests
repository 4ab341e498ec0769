import concurrency_check { Call, Timing }
import tasks
import ./board { Board, Ended }
import ./journal { AppliedPoll }
import ./model { Line, Model, Poll }

// src/main.tests has the tests that use a real journal.
shared type NoJournal {}

NoJournal is Journal {
  fn append(self, _feed: Str, _notices: [Notice], _arrived: Date) {}
  fn keep_until_logged(self, _feed: Str, _notices: [Notice], _receipts: [Receipt]) {}
  fn unlogged_poll(self, _feed: Str) -> Frozen<AppliedPoll>? { none }
  fn mark_logged(self, _feed: Str) {}
  fn record_ends(self, _now: Date, _ended: [Ended]) {}
  fn save_pending(self) {}
  fn unlogged_ends(self) -> journal.Batches { [] }
  fn mark_ends_logged(self, _batches: Size) {}
}

with Notices = Board.new(), Journal = NoJournal {}

type Step = poll(Poll) | ask(Line)

fn explains(edit model: Model, call: Call<Step, List<Text>>) -> Bool {
  match call.request {
    :poll(entries) => {
      model.apply_all(entries)
      true
    }
    :ask(line) => call.result == model.active_on(line)
  }
}

fn perform(step: Step) -> List<Text> {
  match step {
    :poll(entries) => {
      _ = publish("rail", entries.map(entry => entry.notice()), now: 0) catch _ {
        panic("this journal never fails")
      }

      []
    }
    :ask(line) => active_on(line.name) catch _ { panic("nothing ends, so no reader waits") }
  }
}

test "the answers match the model's after every poll" (polls: List<Poll>) {
  var model = Model {}
  for entries in polls {
    _ = perform(:poll(entries))
    model.apply_all(entries)
    for line in Line.all { expect active_on(line.name) == model.active_on(line) }
  }
}

test "concurrent readers' answers match some order of the polls" (feeds: [[Poll; 3]; 2]) {
  // Each route has a reader who keeps asking while the feeds are published.
  pollers = feeds.map(polls => polls.map(entries => Step.poll(entries)))
  readers = Line.all.map(line => List.filled(12, Step.ask(line)))
  pace = Timing { gaps: [0s, 1ms] }
  calls = concurrency_check.merge(tasks.map(pollers + readers, steps => {
    steps.map(step => concurrency_check.call(step, pace, perform))
  }))

  expect calls.all(call => call.result is not none)
  expect concurrency_check.find_violation(Model {}, calls, explains) is none
}
