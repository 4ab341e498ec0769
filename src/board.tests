test "each route has its own notices, sorted, and one copy of each" {
  var board = Board.new()
  for text in ["Lift closed", "Delays", "Lift closed"] { board.receive("12", text) }
  board.receive("40", "Delays")
  expect board.active_on("12") == ["Delays", "Lift closed"]
  expect board.active_on("40") == ["Delays"]
  expect board.active_on("7").is_empty()
}
