part of board

spec fn is_scheduled(
  schedule: Schedule,
  name: Text,
  route: Route,
  id: TextId,
  stale_after: Seconds?,
) -> Bool {
  if (route.end_of(id) else route.stale_at(id, stale_after)) is some(at) {
    schedule.has(End { at, route: name, id })
  }
}

proof fn new_ids_change_nothing(before: Board, after: Board) {
  require identical(after.routes, before.routes)
  require every text: Text {
    after.texts.id_of(text) == before.texts.id_of(text)
      or (before.texts.id_of(text) is none
        and after.texts.id_of(text) is some(id)
        and not before.texts.has(id))
  }

  claim every route: Text, text: Text {
    after.standing(route, text) == before.standing(route, text)
  }

  claim after.has_same_links(before)
}

// Whether a replacement goes back doesn't depend on whether its own entry has been added yet.
proof fn entries_keep_chains(before: Board, after: Board, notice: Notice, target: Str) {
  require every text: Text {
    if before.texts.id_of(text) is some(id) { after.texts.id_of(text) == id }
  }

  require if before.routes.get(notice.route) is some(known) {
    after.routes.get(notice.route) is some(later)
      and identical(later.history.links, known.history.links)
  }

  require target == notice.text
    or after.standing(notice.route, target) == before.standing(notice.route, target)
  claim after.leads(notice.route, notice.text, notice.issued, target)
      == before.leads(notice.route, notice.text, notice.issued, target)
    or not before.is_withdrawn(notice.route, notice.text)

  if target != notice.text
      and after.routes.get(notice.route) is some(known)
      and after.texts.id_of(notice.text) is some(first)
      and after.texts.id_of(target) is some(last)
      and known.history.links.leads(
        Version { id: first, date: notice.issued },
        known.history.current(last),
      ) {
    links.ends_with_a_link(
      known.history.links,
      Version { id: first, date: notice.issued },
      known.history.current(last),
    )
  }
}

proof fn news_makes_the_same_progress(board: Board, feed: Str, notices: [Notice], now: Date) {
  claim if progress_after(board, feed, notices, now) is some(done) {
    identical(
      progress_after(board, feed, notices.filter(notice => board.is_news(notice)), now),
      some(done),
    )
      and every other: Notice {
        if done.board.is_news(other) { board.is_news(other) }
      }
  }

  if notices.size > 0 {
    news_makes_the_same_progress(board, feed, notices[..notices.size - 1], now)
  }
}

proof fn entries_make_no_news(
  was: Standing,
  notice: Notice,
  arrival: Arrival,
  stale_after: Seconds?,
) {
  require is_sound(was)

  spec after = was.after_entry(notice, arrival, stale_after)
  claim not after.is_changed_by(notice)
  claim every other: Notice {
    if after.is_changed_by(other) { was.is_changed_by(other) }
  }
}

// What a route's claims say of each of its texts.
spec fn is_sound(text: Standing) -> Bool {
  (text.first_feed is not none or text.date == undated)
    and if text.is_active or text.is_held_back {
      text.first_feed is not none
        and not text.is_withdrawn()
        and text.is_active != text.is_held_back
    } else {
      text.ends is none
    }
}

// Whether the entry's end would be honored, if it came next in the poll.
spec fn is_open_to_end(text: Standing, notice: Notice, before_poll: Standing, now: Date) -> Bool {
  if notice.ends is some(given) and given > now and notice.issued == text.date {
    (if text.has_come_off() { before_poll.came_off_under(text.date) })
      and if text.is_held_back and text.ends is some(end) and end > now {
        before_poll.is_held_back and before_poll.ends == end
      }
  }
}

// Partway through a poll, whether the entry's end could still be honored, and has been if the entry
// `is_done`.
spec fn honors_end_so_far(
  text: Standing,
  notice: Notice,
  before_poll: Standing,
  now: Date,
  is_done: Bool,
) -> Bool {
  is_open_to_end(text, notice, before_poll, now)
    and if is_done {
      text.date >= notice.issued and text.honors_end_of(notice, before_poll, now)
    }
}

// Whether `later`, which is this board after the first `done` entries of a poll, is on its way to
// what `receive_all` claims about ends and answers.
spec fn Board.honors_ends_so_far(
  self,
  later: Board,
  notices: [Notice],
  done: Int,
  now: Date,
) -> Bool {
  later.matches_answers(self)
    and if agree_on_ends(notices) {
      every at, notice in notices {
        was = @standing(notice.route, notice.text)
        honors_end_so_far(later.standing(notice.route, notice.text), notice, was, now, at < done)
      }
    }
}

// Receiving the entry at `at` honors its end, and undoes none that an earlier entry gave.
proof fn entries_honor_ends(
  start: Board,
  before: Board,
  after: Board,
  feed: Str,
  notices: [Notice],
  at: Int,
  now: Date,
) {
  require 0 <= at < notices.size and start.honors_ends_so_far(before, notices, at, now)

  spec entry = notices[at]
  spec was_up_before_poll = start.standing(entry.route, entry.text).is_active
  spec arrival = Arrival { feed, now, was_up_before_poll }

  require every route: Text, text: Text {
    was = before.standing(route, text)
    if route == entry.route and text == entry.text {
      after.standing(route, text) == was.after_entry(entry, arrival, before.stale_after)
    } else {
      after.standing(route, text) == was or is_withdrawal(was, after.standing(route, text))
    }
  }

  claim start.honors_ends_so_far(after, notices, at + 1, now)

  prove every route: Text, text: Text { is_sound(before.standing(route, text)) }
}

spec fn is_withdrawal(before: Standing, after: Standing) -> Bool {
  after.is_withdrawn() and after.date == before.date and not after.is_held_back
}
