import system { FakeDisk }
import tasks
import ./old_journal

data FirstSavedPoll { feed: Text, notices: List<Notice> }

FirstSavedPoll is Bytes

test "what the first version withdrew stays withdrawn, though it would now be refused" {
  notices = [("A", ""), ("B", "A"), ("C", "A"), ("A", "C")].map(
    ((text, target)) => Notice("12", text, target)
  )
  var recovered = Recovered {}, upgrade = Upgrade {}
  expect recovered.replay(bytes.encode(FirstSavedPoll { feed: "rail", notices }), edit upgrade)
  expect recovered.replay(encode(:first_start(0)), edit upgrade)
  expect recovered.board.active_on("12") == ["B"]
}

test "a record that isn't a poll is refused" {
  var recovered = Recovered {}, upgrade = Upgrade {}
  expect not recovered.replay("not a poll", edit upgrade)
}

test "old polls are applied as of the first start, at every start"
    with Fs, Disk, FileInfo, FileControl = FakeDisk.new() {
  old_journal.save("data", old_journal.undated_replacement())
  var expected = Board.new()
  _ = expected.receive_all(
    "rail",
    [Notice("12", "Lift open", "Lift closed")],
    dates.of(Clock.now()),
  )

  for _ in 0..3 {
    (file, board) = open("data", stale_after: none)
    expect board == expected and file.unlogged_feeds() == ["rail"]
    _ = tasks.sleep(1h)
  }
}

test "each record is written as earlier versions wrote it" {
  notices = [Notice("12", "B", "A", issued: 1, ends: 2)]
  written = [
    encode_poll("rail", notices, 3),
    encode(:logged("rail")),
    encode(:first_start(4)),
    encode(:ends(5)),
    encode(:ends_logged),
    encode(:stale_after(6)),
  ]
  expect written == old_journal.records_of([
    :poll_with_late_ends("rail", notices, 3),
    :logged("rail"),
    :first_start(4),
    :ends(5),
    :ends_logged,
    :stale_after(6),
  ])
}
