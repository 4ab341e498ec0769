import system { FakeDisk }
import tasks
import ./old_journal

// A journal that saves nothing, for other modules' tests. Those in scenes/ use the real one.
pub data NoJournal {}

pub NoJournal is Journal {
  fn append(self, _feed: Str, _notices: [Notice], _arrived: Date) {}
  fn keep_until_logged(self, _feed: Str, _notices: [Notice], _receipts: [Receipt]) {}
  fn unlogged_poll(self, _feed: Str) -> Frozen<AppliedPoll>? { none }
  fn mark_logged(self, _feed: Str) {}
  fn record_ends(self, _now: Date, _ended: [Ended]) {}
  fn save_pending(self) {}
  fn unlogged_ends(self) -> Batches { [] }
  fn mark_ends_logged(self, _batches: Size) {}
}

data FirstSavedPoll { feed: Text, notices: List<Notice> }

FirstSavedPoll is Bytes

test "what the first version withdrew stays withdrawn, though it would now be refused" {
  notices = [("A", ""), ("B", "A"), ("C", "A"), ("A", "C")].map(
    ((text, target)) => Notice("12", text, target)
  )
  var recovered = Recovered {}, upgrade = Upgrade {}
  expect recovered.replay(bytes.encode(FirstSavedPoll { feed: "rail", notices }), edit upgrade)
  expect recovered.replay(encode(:first_start(0)), edit upgrade)
  expect recovered.board.active_on("12") == ["B"]
}

test "a record that isn't a poll is refused" {
  var recovered = Recovered {}, upgrade = Upgrade {}
  expect not recovered.replay("not a poll", edit upgrade)
}

test "old polls are applied as of the first start, at every start"
    with Fs, Disk, FileInfo, FileControl = FakeDisk.new() {
  old_journal.save("data", old_journal.undated_replacement())
  var expected = Board.new()
  _ = expected.receive_all(
    "rail",
    [Notice("12", "Lift open", "Lift closed")],
    dates.of(Clock.now()),
  )

  for _ in 0..3 {
    (file, board) = open("data", stale_after: none)
    expect board == expected and file.unlogged_feeds() == ["rail"]
    _ = tasks.sleep(1h)
  }
}

test "each record is written as earlier versions wrote it" {
  notices = [Notice("12", "B", "A", issued: 1, ends: 2)]
  written = [
    encode_poll("rail", notices, 3),
    encode(:logged("rail")),
    encode(:first_start(4)),
    encode(:ends(5)),
    encode(:ends_logged),
    encode(:stale_after(6)),
  ]
  expect written == old_journal.records_of([
    :poll_with_late_ends("rail", notices, 3),
    :logged("rail"),
    :first_start(4),
    :ends(5),
    :ends_logged,
    :stale_after(6),
  ])
}
