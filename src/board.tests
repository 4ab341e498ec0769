test "copies that differ only in spacing are one notice, credited to the first feed" {
  var board = Board.new()
  expect board.receive("rail", Notice("12", "Lift  closed\n")).earlier_feed is none
  expect board.receive("bus", Notice("12", "Lift\r\nclosed")).earlier_feed == "rail"
  expect board.receive("tram", Notice("12", "Lift closed")).earlier_feed == "rail"
  expect board.active_on("12") == ["Lift closed"]
}

test "each route has its own notices, sorted, and one copy of each" {
  var board = Board.new()
  for text in ["Lift closed", "Delays", "Lift closed"] {
    _ = board.receive("rail", Notice("12", text))
  }

  expect board.receive("bus", Notice("40", "Delays")).earlier_feed is none
  expect board.active_on("12") == ["Delays", "Lift closed"]
  expect board.active_on("40") == ["Delays"]
  expect board.active_on("7").is_empty()
}
