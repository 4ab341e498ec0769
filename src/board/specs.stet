// The terms that the board's claims are written in. The program runs none of this.
part of board

spec fn Board.standing(self, route: Str, text: Str) -> Standing {
  if @routes.get(route) is some(known) and @texts.id_of(text) is some(id) {
    known.standing(id)
  } else {
    Standing {}
  }
}

// Whether the two are the same, or a chain of the feeds' replacements leads from that issue of one
// to the other's latest, in an order that their dates allow.
spec fn Board.leads(self, route: Str, earlier: Str, issued: Date, later: Str) -> Bool {
  earlier == later
    or (@routes.get(route) is some(known)
      and @texts.id_of(earlier) is some(first)
      and @texts.id_of(later) is some(last)
      and known.history.links.leads(
        Version { id: first, date: issued },
        known.history.current(last),
      ))
}

// Whether the notice is its own target, or a withdrawn, earlier version of it.
spec fn Board.goes_back(self, notice: Notice, target: Str) -> Bool {
  was = @standing(notice.route, notice.text)
  target == notice.text
    or (was.withdraws(max(was.date, notice.issued))
      and @leads(notice.route, notice.text, notice.issued, target))
}

// Whether receiving each of the notices in turn makes this board into `later`.
pub spec fn Board.becomes(self, later: Board, feed: Str, notices: [Notice], now: Date) -> Bool {
  progress_after(self, feed, notices, now) is some(done) and identical(done.board, later)
}

// The board partway through a poll.
data Progress { board: Board, steps_left: Steps }

// It's none only if `receive` runs out of memory.
spec fn progress_after(board: Board, feed: Str, notices: [Notice], now: Date) -> Progress? {
  notice = notices.last() else return Progress { board, steps_left: steps_per_poll }
  earlier = try progress_after(board, feed, notices[..notices.size - 1], now)
  advanced(earlier, feed, notice, now, board.standing(notice.route, notice.text).is_active)
}

// Only proofs use this. It's ordinary code because a spec function can't call `receive`, which
// edits the board.
fn advanced(
  progress: Progress,
  feed: Str,
  notice: Notice,
  now: Date,
  was_shown: Bool,
) -> Progress? {
  var next = copy progress
  _ = next.board.receive(feed, notice, now, was_shown, edit next.steps_left)
  next
}
