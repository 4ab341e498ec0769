import concurrency_check { Call, Timing }
import tasks
import ./board { Board }

// src/main.tests has the tests that use a real journal.
shared type NoJournal {}

NoJournal is Journal {
  fn append(self, _feed: Str, _notices: [Notice]) {}
}

with Notices = Board.new(), Journal = NoJournal {}

// There are few routes and texts, so that generated notices often collide.
table Line {
  north
  south
}

table Wording | text: Str     | respaced: Str {
  closed      | "Lift closed" | " Lift\n closed"
  reopened    | "Lift open"   | "Lift \u{a0}open\r\n"
  delays      | "Long delays" | "Long\tdelays"
}

data Entry { line: Line, wording: Wording, replaces: Wording?, is_respaced: Bool }

fn Entry.notice(self) -> Notice {
  text = if @is_respaced { @wording.respaced } else { @wording.text }
  Notice(@line.name, text, @replaces?.respaced else "") catch _ {
    panic("no line or wording is blank")
  }
}

type Poll = List<Entry> where it.size <= 3
type Step = poll(Poll) | ask(Line)

// A slow and obvious version of the rules, which never looks at spacing. `replacements` has only
// those that took effect.
data Model { carried: List<Entry> = [], replacements: List<Entry> = [] }

fn Model.replacement_of(self, line: Line, wording: Wording) -> Wording? {
  @replacements.first_where(entry => entry.line == line and entry.replaces == wording)?.wording
}

fn Model.leads_to(self, line: Line, from: Wording, to: Wording) -> Bool {
  from == to or (@replacement_of(line, from) is some(next) and @leads_to(line, next, to))
}

fn Model.apply(edit self, entry: Entry) {
  @carried.push(entry)
  target = entry.replaces else return
  if @replacement_of(entry.line, target) is none
      and not @leads_to(entry.line, entry.wording, target) {
    @replacements.push(entry)
  }
}

fn Model.active_on(self, line: Line) -> List<Text> {
  Wording.all
    .filter(wording => @carried.any(entry => entry.line == line and entry.wording == wording))
    .filter(wording => @replacement_of(line, wording) is none)
    .map(wording => "{wording.text}")
    .sorted()
}

fn Model.explains(edit self, call: Call<Step, List<Text>>) -> Bool {
  match call.request {
    :poll(entries) => {
      for entry in entries { @apply(entry) }
      true
    }
    :ask(line) => call.result == @active_on(line)
  }
}

fn perform(step: Step) -> List<Text> {
  match step {
    :poll(entries) => {
      _ = publish("rail", entries.map(entry => entry.notice())) catch _ {
        panic("this journal never fails")
      }

      []
    }
    :ask(line) => active_on(line.name)
  }
}

test "the answers match the model's after every poll" (polls: List<Poll>) {
  var model = Model {}
  for entries in polls {
    _ = perform(:poll(entries))
    for entry in entries { model.apply(entry) }
    for line in Line.all { expect active_on(line.name) == model.active_on(line) }
  }
}

test "concurrent readers' answers match some order of the polls" (feeds: [[Poll; 3]; 2]) {
  // Each route has a reader who keeps asking while the feeds are published.
  pollers = feeds.map(polls => polls.map(entries => Step.poll(entries)))
  readers = Line.all.map(line => List.filled(12, Step.ask(line)))
  pace = Timing { gaps: [0s, 1ms] }
  calls = concurrency_check.merge(tasks.map(pollers + readers, steps => {
    steps.map(step => concurrency_check.call(step, pace, perform))
  }))

  expect calls.all(call => call.result is not none)
  expect concurrency_check.find_violation(Model {}, calls, Model.explains) is none
}
