import concurrency_check { Call, Timing }
import tasks
import ./board { Board }
import ./journal { NoJournal }
import ./model { Line, Model, Poll }

with Notices = Board.new(), Journal = NoJournal {}

type Step = poll(Poll) | ask(Line)

fn explains(edit model: Model, call: Call<Step, List<Text>>) -> Bool {
  match call.request {
    :poll(entries) => {
      model.apply_poll(entries.map(entry => entry.carried()))
      true
    }
    :ask(line) => call.result == model.active_on(line)
  }
}

fn perform(step: Step) -> List<Text> {
  match step {
    :poll(entries) => {
      _ = publish("rail", entries.map(entry => entry.notice()), now: 0) catch _ {
        panic("this journal never fails")
      }

      []
    }
    :ask(line) => active_on(line.name) catch _ { panic("nothing ends, so no reader waits") }
  }
}

test "the answers match the model's after every poll" (polls: List<Poll>) {
  var model = Model {}
  for entries in polls {
    _ = perform(:poll(entries))
    model.apply_poll(entries.map(entry => entry.carried()))
    for line in Line.all { expect active_on(line.name) == model.active_on(line) }
  }
}

test "concurrent readers' answers match some order of the polls" (feeds: [[Poll; 3]; 2]) {
  // Each route has a reader who keeps asking while the feeds are published.
  pollers = feeds.map(polls => polls.map(entries => Step.poll(entries)))
  readers = Line.all.map(line => List.filled(12, Step.ask(line)))
  pace = Timing { gaps: [0s, 1ms] }
  calls = concurrency_check.merge(tasks.map(pollers + readers, steps => {
    steps.map(step => concurrency_check.call(step, pace, perform))
  }))

  expect calls.all(call => call.result is not none)
  expect concurrency_check.find_violation(Model {}, calls, explains) is none
}
