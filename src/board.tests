import random
import tasks
import ./model { Carried, Model, each_order }
import ./notice { share_latest_ends }

fn Board.receive_one(edit self, feed: Str, notice: Notice) -> Receipt {
  @receive_all(feed, [notice], now: 0)[0]
}

// As `receive_one`, but several of these can share one poll's steps.
fn Board.receive_within(edit self, edit steps_left: Steps, notice: Notice, now: Date) {
  arrival = Arrival { feed: "rail", now, was_up_before_poll: @shows(notice) }
  _ = @receive(notice, arrival, edit steps_left)
}

test "copies that differ only in spacing are one notice, credited to the first feed" {
  var board = Board.new()
  expect board.receive_one("rail", Notice("12", "Lift  closed\n")).earlier_feed is none
  expect board.receive_one("bus", Notice("12", "Lift\r\nclosed")).earlier_feed == "rail"
  expect board.receive_one("tram", Notice("12", "Lift closed")).earlier_feed == "rail"
  expect board.active_on("12") == ["Lift closed"]
}

test "each route has its own notices, sorted, and one copy of each" {
  var board = Board.new()
  for text in ["Lift closed", "Delays", "Lift closed"] {
    _ = board.receive_one("rail", Notice("12", text))
  }

  expect board.receive_one("bus", Notice("40", "Delays")).earlier_feed is none
  expect board.active_on("12") == ["Delays", "Lift closed"]
  expect board.active_on("40") == ["Delays"]
  expect board.active_on("7").is_empty()
}

// Each step is a text, or "B<A" for B replacing A. "@5" after it is its date, and "@5-9" also gives
// an end. The first arrives at time 100, and the others a second apart. Returns the notices that
// are left active.
fn active_after(steps: Str, max_links: Size = 1000, stale_after: Seconds? = none) -> Text {
  var board = Board.new(), now = 100
  board.set_stale_after(stale_after)
  var steps_left = Steps { to_withdraw: max_links, to_withdraw_again: max_links }
  for step in steps.words() {
    (words, times) = step.cut('@')
    (text, target) = words.cut('<')
    (issued, ends) = (times else "").cut('-')
    notice = Notice("12", text, target else "", issued.to_int() else undated, ends?.to_int())
    _ = board.end_due(now)
    board.receive_within(edit steps_left, notice, now)
    now += 1
  }

  board.active_on("12").join(" ")
}

test "a replacement takes its target's place, and late copies change nothing" {
  expect active_after("A X B<A") == "B X"
  expect active_after("A B<A A") == "B"
  expect active_after("A B<A C<B B<A A B") == "C"
}

test "a chain of replacements ends the same way in whatever order it arrives" {
  order = each_order(["A", "B<A", "C<B", "D<C"])
  expect active_after(order.join(" ")) == "D"
}

test "a replacement that was first carried as a plain notice still withdraws its target" {
  expect active_after("A B B<A") == "B"
}

test "two replacements of one notice are both active" { expect active_after("A B<A C<A") == "B C" }

test "going back to an earlier version is refused, since nothing would be left" {
  expect active_after("A B<A A<B") == "B"
  expect active_after("A B<A C<B A<C") == "C"
  expect active_after("A B<A A<B C<B") == "C"
  expect active_after("A B<A C<B D<C A<D B<D E<D A<E C<E") == "E"
  expect active_after("A A<A") == "A"
}

test "going back is refused from any of a notice's replacements, and from theirs" {
  expect active_after("A B<A C<A A<B") == "B C"
  expect active_after("A B<A C<A A<C") == "B C"
  expect active_after("A B<A C C<A A<C") == "B C"
  expect active_after("A B<A C<A D<C A<D") == "B D"
  expect active_after("A B<A C D<C C<A A<D") == "B D"
  expect active_after("A B<A C<B D<B E<C F<C A<D A<E A<F B<F") == "D E F"
}

test "a late replacement isn't mistaken for going back" {
  expect active_after("A B<A X A<X") == "B"
  expect active_after("A B<A C<A D<B B<C") == "D"
  expect active_after("A B<A C<A D<B E<C C<D") == "E"
}

test "once a poll has run out of steps, a doubtful replacement leaves its target up" {
  expect active_after("A B<A C<A A<C", max_links: 0) == "B C"
  expect active_after("A B<A C<A D<B B<C", max_links: 0) == "C D"
  expect active_after("A B<A C<A D<B B<C", max_links: 1) == "D"

  // There's no doubt about an active replacement, or a target whose history has no fork.
  expect active_after("A B<A C<A B<C", max_links: 0) == "B"
  expect active_after("X Y<X Z<X A B<A D<C C<B", max_links: 0) == "D Y Z"
}

test "searches for withdrawn targets can't leave another target up, however many a poll has" {
  // "Late" is withdrawn, so each time that it replaces a version takes a search of those before.
  chain = List.filled_by(2000, n => Notice("40", "{n + 1}", "{n}")) + [Notice("40", "2000", "Late")]
  late = List.filled_by(2000, n => Notice("40", "Late", "{n}"))
  doubtful = [("B", "A"), ("C", "A"), ("D", "B"), ("B", "C")].map(
    ((text, target)) => Notice("12", text, target)
  )

  var board = Board.new(), steps_left = steps_per_poll
  for notice in chain { board.receive_within(edit steps_left, notice, now: 0) }

  for notice in late { board.receive_within(edit steps_left, notice, now: 1) }

  expect steps_left == Steps { ..steps_per_poll, to_withdraw_again: 0 }

  for notice in doubtful { board.receive_within(edit steps_left, notice, now: 1) }

  expect board.active_on("12") == ["D"]
}

test "replacements that fork and join end the same way in whatever order they arrive" {
  order = each_order(["B<A", "C<A", "B<C", "D<B", "E<C"])
  expect active_after(order.join(" ")) == "D E"
}

test "a replacement leaves the same text alone on other routes" {
  var board = Board.new()
  for route in ["12", "40"] { _ = board.receive_one("rail", Notice(route, "Suspended")) }
  expect board.receive_one("bus", Notice("12", "Running", "Suspended")).effect is :withdrew
  expect board.active_on("12") == ["Running"] and board.active_on("40") == ["Suspended"]
}

test "only an issue that's later than every copy and withdrawal shows withdrawn words again" {
  expect active_after("A@1 B<A@5 A@4 A@5 A") == "B"
  expect active_after("A@1 B<A@5 A@6") == "A B"
  expect active_after("A@1 B<A@5 C<A@7 A@6") == "B C"
  expect active_after("A@1 B<A@5 A<B@6 B<A@7 A<B@8") == "A"
}

test "a new issue withdraws only what it says it replaces" {
  expect active_after("X@1 A<X@2 B<A@3 X@4 A@5") == "A B X"
}

test "a dated replacement withdraws issues up to its date, whenever they come, and no later one" {
  expect active_after("B<A@5 A A@5") == "B"
  expect active_after("A B<A@5") == "B"
  expect active_after("A@4 A@6 B<A@5") == "A B"
}

test "an undated replacement withdraws as of its first arrival, and only then" {
  expect active_after("B<A A@100") == "B"
  expect active_after("B<A A@101") == "A B"
  expect active_after("B<A A@101 B<A") == "A B"
  expect active_after("B<A@5 A@6 B<A") == "A B"
  expect active_after("B<A@5 C<A A@6") == "B C"
  expect active_after("X<A@2 C<B@3 B<A A@4") == "C X"
}

test "an undated replacement withdraws its target though the clock has been set back" {
  expect active_after("A@500 B<A") == "B"
}

test "going back is refused where missing or equal dates leave it in doubt" {
  expect active_after("A@1 B<A@1 A<B@1") == "B"
  expect active_after("B<A@1 C<A@1 A<C@1") == "B C"
  expect active_after("B<A@1 C<B@1 A<C@1") == "C"
  expect active_after("A@1 B<A@2 A<B") == "B"
  expect active_after("B<A A<B@5") == "B"
  expect active_after("C@4 B<A C<A A<C@5") == "B C"
  expect active_after("B<A@1 C<B@2 B@3 A<C") == "B C"

  // Nor does it withdraw an issue that arrives afterward.
  expect active_after("B<A@1 C<B@2 A<B B@3") == "B C"
}

test "dates tell a late replacement from one that goes back, and it takes no search" {
  expect active_after("A@1 B<A@2 C<A@5 A<B@3", max_links: 0) == "C"
  expect active_after("Y<X A@1 B<A@2 C<A@5 A<B@3") == "C Y"
}

test "the latest issue sets the end, or lifts it" {
  expect active_after("A@1-102 X") == "A X"
  expect active_after("A@1-102 X X") == "X"
  expect active_after("A@1-102 A@2-200 A@1-102 X") == "A X"
  expect active_after("A@1-200 A@2-102 A@1-200") == ""
  expect active_after("A@1-102 A@2 X") == "A X"
  expect active_after("A@2 A@1-50") == "A"
  expect active_after("A A@2-1") == ""
}

test "between copies of one issue, the latest end that's given wins, unless it ended while up" {
  expect active_after("A@1-102 A@1-200 X") == "A X"
  expect active_after("A@1-200 A@1-102 X") == "A X"
  expect active_after("A@1-102 A@1 X") == "X"
  expect active_after("A@1 A@1-102 X") == "X"
  expect active_after("A@1-50 A@1-200") == "A"
  expect active_after("A@1-101 A@1-200 A") == ""
  expect active_after("A@1 A@2-50 A@2-200") == ""
  expect active_after("A@1 A@2-50 A@3-50 A@3-200") == "A"
  expect active_after("A@1-50 B<A@2 A@1-200") == "B"
}

test "a replacement's end is its own, and doesn't bring its target back" {
  expect active_after("A@1-102 B<A@2 X") == "B X"
  expect active_after("A@1 B<A@2-102 A@1") == ""
  expect active_after("A@1 B<A@2-50") == ""
}

test "a notice with no end goes stale by its date, or else by when it was first carried" {
  expect active_after("A@99 X", stale_after: 3) == "A X"
  expect active_after("A@99 X X", stale_after: 3) == "X"
  expect active_after("A@97 B@99", stale_after: 3) == "B"
  expect active_after("A A A", stale_after: 3) == "A"
  expect active_after("A A A A A", stale_after: 3) == ""
}

test "a later issue counts from its own date, whether that's sooner or later" {
  expect active_after("A@99 A@101 A@99 A", stale_after: 3) == "A"
  expect active_after("A@99 A@101 A@99 A A", stale_after: 3) == ""
  expect active_after("A A@99 A", stale_after: 3) == ""
  expect active_after("A@50 A@101", stale_after: 3) == "A"
  expect active_after("A@50-200 A@51", stale_after: 3) == ""
}

test "an agency's end stands, unless it only comes once that issue has gone stale while up" {
  expect active_after("A@1-200 A@1 A A", stale_after: 2) == "A"
  expect active_after("A@100 A@100-200 A A", stale_after: 2) == "A"
  expect active_after("A@100-101 A@100", stale_after: 50) == ""
  expect active_after("A@100 A A@100-200", stale_after: 2) == ""
  expect active_after("A@1 A@1-200", stale_after: 2) == "A"
}

test "a replacement has its own count, and withdraws its target even if it's stale" {
  expect active_after("A A B<A A", stale_after: 3) == "B"
  expect active_after("A B<A@50", stale_after: 3) == ""
}

test "the largest setting ends nothing" {
  expect active_after("A B@0 C@1", stale_after: Int.max_value()) == "A B C"
}

test "a notice that's issued again at every poll doesn't fill the schedule" {
  var board = Board.new()
  board.set_stale_after(1000)
  _ = board.receive_all("rail", [Notice("12", "A", issued: 0)], now: 0)
  first = copy board.schedule
  for now in 1..=100 {
    _ = board.receive_all("rail", [Notice("12", "A", issued: now)], now)
  }

  expect board.schedule == first
  expect board.end_due(1099).is_empty() and board.end_due(1100).size == 1
}

data Issue { text: Letter, target: Letter?, has_ended: Bool }
type Issues = List<Issue> where it.size <= 12

test "entries with different dates end the same way in whatever order they arrive" (
  issues: Issues,
  seed: u64,
) {
  // In the order of their dates, each entry simply goes up and takes its target down.
  var steps = List<Text>(), up = Set<Text>()
  for date, issue in issues {
    Issue { text, target, has_ended } = issue
    steps.push("{text.name}<{target?.name else ""}@{date}-{if has_ended { 50 } else { 500 }}")
    if target is some(replaced) { up.swap_remove(replaced.name) }
    if has_ended { up.swap_remove(text.name) } else { up.add(text.name) }
  }

  var rng = random.new(seed)
  rng.shuffle(edit steps)
  expect active_after(steps.join(" "), max_links: 0) == up.keys().sorted().join(" ")

  // Where those that have ended give no end, and are stale instead.
  endless = steps.map(step => step.trim_suffix("-50"))
  expect active_after(endless.join(" "), max_links: 0, stale_after: 50)
    == up.keys().sorted().join(" ")
}

// Few dates, so that many are equal. The clock jumps about among them.
type Tick = Int where 0 <= it <= 5
data TimedEntry { text: Letter, target: Letter?, issued: Tick?, ends: Tick?, now: Tick }
type TimedEntries = List<TimedEntry> where it.size <= 20

fn expect_same_outcome(edit board: Board, edit expected: Model, entry: TimedEntry) {
  TimedEntry { text, target, issued, ends, now } = entry
  expect board.end_due(now).map(ended => ended.text).sorted() == expected.look_at_clock(now)

  was_up = expected.active_on(:north).has(text.name)
  withdrawals = expected.withdrawn.size
  carried = Carried { line: :north, text: text.name, target: target?.name, issued, ends, now }
  is_new = expected.apply_poll([carried])[0]
  is_up = expected.active_on(:north).has(text.name)

  notice = Notice("north", text.name, target?.name else "", issued else undated, ends)
  receipt = board.receive_all("rail", [notice], now)[0]
  expect board.active_on("north") == expected.active_on(:north)
  expect (receipt.earlier_feed is none) == is_new
  expect receipt.was_cut_short == (was_up and not is_up)
  expect (receipt.effect is :withdrew) == (expected.withdrawn.size > withdrawals)
}

test "any mix of dated and undated entries does what the model says" (entries: TimedEntries) {
  var board = Board.new(), expected = Model {}
  for entry in entries { expect_same_outcome(edit board, edit expected, entry) }
}

type FewSeconds = Int where 1 <= it <= 5
data Run { stale_after: FewSeconds?, entries: TimedEntries }

test "notices go stale as the model says, however the setting changes" (runs: [Run; 3]) {
  var board = Board.new(), expected = Model {}
  for Run { stale_after, entries } in runs {
    board.set_stale_after(stale_after)
    expected.seconds_until_stale = stale_after
    for entry in entries { expect_same_outcome(edit board, edit expected, entry) }
  }
}

// Two texts and three dates, so that most entries are copies of another's issue.
type Twin = a | b
type Issued = Int where 0 <= it <= 2
data TwinEntry { text: Twin, replaces_other: Bool, issued: Issued, ends: Tick? }
type TwinEntries = List<TwinEntry> where it.size <= 4
data TwinPoll { entries: TwinEntries, now: Tick }

test "an issue's latest end counts as the model says, however its copies fall among the polls" (
  stale_after: FewSeconds?,
  polls: [TwinPoll; 5],
) {
  var board = Board.new(), expected = Model { seconds_until_stale: stale_after }
  board.set_stale_after(stale_after)
  for TwinPoll { entries, now } in polls {
    expect board.end_due(now).map(ended => ended.text).sorted() == expected.look_at_clock(now)

    var notices = List<Notice>(), carried = List<Carried>()
    for TwinEntry { text, replaces_other, issued, ends } in entries {
      target: Text? = if not replaces_other { none } else if text is :a { "b" } else { "a" }
      notices.push(Notice("north", text.name, target else "", issued, ends))
      carried.push(Carried { line: :north, text: text.name, target, issued, ends, now })
    }

    _ = board.receive_all("rail", share_latest_ends(notices), now)
    expected.apply_poll(carried)
    expect board.active_on("north") == expected.active_on(:north)
  }
}

// Enough texts for forks that are several replacements long.
type Letter = a | b | c | d | e | f | g
type Replacements = List<(Letter, Letter)> where it.size <= 16

test "tangled replacements leave what the model says" (replacements: Replacements) {
  var board = Board.new(), expected = Model {}
  for (text, target) in replacements {
    _ = board.receive_one("rail", Notice("north", text.name, target.name))
    expected.apply_poll([Carried { line: :north, text: text.name, target: target.name }])
    expect board.active_on("north") == expected.active_on(:north)
  }
}

// Applies a poll, and fails the test if that takes far more memory or time than its size warrants.
fn receive_within_limits(notices: [Notice]) -> Board {
  tasks.isolated(limits: tasks.Limits { cpu: :total(1s), memory: 64 << 20 }, () => {
    var board = Board.new()
    _ = board.receive_all("rail", notices, now: 0)
    board
  })
}

fn long_text() -> Text { "x".repeat(2_000_000) }

test "a long notice isn't stored again for each notice that it takes the place of" {
  late = List.filled_by(200, n => Notice("12", "A", "old {n}"))
  board = receive_within_limits([Notice("12", long_text(), "A")] + late)
  expect board.active_on("12") == [long_text()]
}

test "a long notice isn't read again for each other replacement of its target" {
  others = List.filled_by(80_000, n => Notice("12", "{n}", "A"))
  board = receive_within_limits([Notice("12", long_text(), "A")] + others)
  expect board.active_on("12").size == others.size + 1
}

// A flood repeats a few replacements. Its rounds share `a` and `b`, and each has its own `new`.
type ShortText = a | b | new
type Few = List<(ShortText, ShortText)> where 1 <= it.size <= 3

fn ShortText.in_round(self, round: Int) -> Text {
  if self is :new { "new {round}" } else { @name }
}

fn flood_round(replacements: Few, round: Int) -> List<Notice> {
  replacements.map(((text, target)) => Notice("12", text.in_round(round), target.in_round(round)))
}

test "a poll's memory and time go by its size, wherever a long notice comes in a history" (
  history: Few,
  is_replaced: Bool,
  flood: Few,
) {
  var notices = [Notice("12", long_text(), "a")] + flood_round(history, 0)
  if is_replaced { notices.push(Notice("12", "b", long_text())) }
  for round in 1..=5000 { notices.append(flood_round(flood, round)) }
  _ = receive_within_limits(notices)
}
