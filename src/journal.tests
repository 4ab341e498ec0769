data FirstSavedPoll { feed: Text, notices: List<Notice> }

FirstSavedPoll is Bytes

test "what the first version withdrew stays withdrawn, though it would now be refused" {
  notices = [("A", ""), ("B", "A"), ("C", "A"), ("A", "C")].map(
    ((text, target)) => Notice("12", text, target)
  )
  var recovered = Recovered {}
  expect recovered.replay(bytes.encode(FirstSavedPoll { feed: "rail", notices }))
  expect recovered.board.active_on("12") == ["B"]
}

test "a record that isn't a poll is refused" {
  var recovered = Recovered {}
  expect not recovered.replay("not a poll")
}
