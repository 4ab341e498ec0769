// The terms that the board's claims are written in. The program runs none of this.
part of board

spec fn Board.standing(self, route: Str, text: Str) -> Standing {
  if @routes.get(route) is some(known) and @texts.id_of(text) is some(id) {
    known.standing(id)
  } else {
    Standing {}
  }
}

spec fn Board.matches_answers(self, before_poll: Board) -> Bool {
  every route: Text, text: Text {
    @standing(route, text).matches_answers(before_poll.standing(route, text))
  }
}

spec fn Board.has_same_links(self, other: Board) -> Bool {
  every route: Text, target: Text, text: Text, issued: Date {
    @has_link(route, target, text, issued) == other.has_link(route, target, text, issued)
  }
}

// Whether its links are exactly those of `earlier`, and the notice's own if it's a replacement.
spec fn Board.adds_link_of(self, notice: Notice, earlier: Board) -> Bool {
  every route: Text, target: Text, text: Text, issued: Date {
    @has_link(route, target, text, issued)
      == (earlier.has_link(route, target, text, issued)
        or (route == notice.route
          and text == notice.text
          and target == notice.target
          and (issued == notice.issued or issued == undated)))
  }
}

// Whether the two are the same, or a chain of the feeds' replacements leads from that issue of one
// to the other's latest, in an order that their dates allow.
spec fn Board.leads(self, route: Str, earlier: Str, issued: Date, later: Str) -> Bool {
  earlier == later
    or (@routes.get(route) is some(known)
      and @texts.id_of(earlier) is some(first)
      and @texts.id_of(later) is some(last)
      and known.history.links.leads(
        Version { id: first, date: issued },
        known.history.current(last),
      ))
}

// Whether the notice is its own target, or a withdrawn, earlier version of it.
spec fn Board.goes_back(self, notice: Notice, target: Str) -> Bool {
  was = @standing(notice.route, notice.text)
  target == notice.text
    or (was.withdraws(max(was.date, notice.issued))
      and @leads(notice.route, notice.text, notice.issued, target))
}

spec fn Board.attempt_by(self, notice: Notice, target: Str, now: Date) -> Attempt {
  Attempt {
    target: @standing(notice.route, target),
    issued: notice.issued,
    now,
    is_repeat: @has_link(notice.route, target, notice.text, notice.issued),
    goes_back: @goes_back(notice, target),
  }
}

// Whether receiving each of the notices in turn makes this board into `later`.
pub spec fn Board.becomes(self, later: Board, feed: Str, notices: [Notice], now: Date) -> Bool {
  progress_after(self, feed, notices, now) is some(done) and identical(done.board, later)
}

// The board partway through a poll.
data Progress { board: Board, steps_left: Steps }

// It's none only if `receive` runs out of memory.
spec fn progress_after(board: Board, feed: Str, notices: [Notice], now: Date) -> Progress? {
  notice = notices.last() else return Progress { board, steps_left: steps_per_poll }
  earlier = try progress_after(board, feed, notices[..notices.size - 1], now)
  was_up_before_poll = board.standing(notice.route, notice.text).is_active
  advanced(earlier, notice, Arrival { feed, now, was_up_before_poll })
}

// Only proofs use this. It's ordinary code because a spec function can't call `receive`, which
// edits the board.
fn advanced(progress: Progress, notice: Notice, arrival: Arrival) -> Progress? {
  var next = copy progress
  _ = next.board.receive(notice, arrival, edit next.steps_left)
  next
}
