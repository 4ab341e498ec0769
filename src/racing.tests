// Tasks on one core only switch at a wait, so they can't show whether `publish` holds the board
// from its first look to its last change. These feeds race on cores of their own.
import cores
import ./board { Board, Ended, Receipt }
import ./dates { Date }
import ./journal { Journal, NoJournal }
import ./notice { Notice }
import ./reconciler { Notices }

locked type LockedBoard { board: Board = Board.new() }

LockedBoard is Notices {
  fn news_in(self, notices: [Notice]) -> List<Notice> { @board.news_in(notices) }

  fn receive_all(edit self, feed: Str, notices: [Notice], now: Date) -> List<Receipt> {
    @board.receive_all(feed, notices, now)
  }

  fn end_due(edit self, now: Date) -> List<Ended> { @board.end_due(now) }

  fn answer(self, route: Str, now: Date) -> List<Text>? { @board.answer(route, now) }
}

with Notices = LockedBoard {}, Journal = NoJournal {}

test "the journal has racing polls in the order that the board took them" {
  // Whichever replacement is first wins, and the other is refused.
  polls = [("rail", Notice("12", "B", "A")), ("bus", Notice("12", "A", "B"))]
  _ = simulate(only: [], () => cores.map(polls, ((feed, notice)) => {
    reconciler.publish(feed, [notice], now: 0)
  }))

  var replayed = Board.new()
  for call in Journal.append.calls {
    _ = replayed.receive_all(call.args.feed, call.args.notices, call.args.arrived)
  }

  expect replayed == Notices.board
}
