part of board

spec fn is_scheduled(
  schedule: Schedule,
  name: Text,
  route: Route,
  id: TextId,
  stale_after: Seconds?,
) -> Bool {
  if (route.end_of(id) else route.stale_at(id, stale_after)) is some(at) {
    schedule.has(End { at, route: name, id })
  }
}

proof fn new_ids_change_nothing(before: Board, after: Board) {
  require identical(after.routes, before.routes)
  require every text: Text {
    after.texts.id_of(text) == before.texts.id_of(text)
      or (before.texts.id_of(text) is none
        and after.texts.id_of(text) is some(id)
        and not before.texts.has(id))
  }

  claim every route: Text, text: Text {
    after.standing(route, text) == before.standing(route, text)
  }

  claim every route: Text, target: Text, text: Text, issued: Date {
    after.has_link(route, target, text, issued) == before.has_link(route, target, text, issued)
  }
}

// Whether a replacement goes back doesn't depend on whether its own entry has been added yet.
proof fn entries_keep_chains(before: Board, after: Board, notice: Notice, target: Str) {
  require every text: Text {
    if before.texts.id_of(text) is some(id) { after.texts.id_of(text) == id }
  }

  require if before.routes.get(notice.route) is some(known) {
    after.routes.get(notice.route) is some(later)
      and identical(later.history.links, known.history.links)
  }

  require target == notice.text
    or after.standing(notice.route, target) == before.standing(notice.route, target)
  claim after.leads(notice.route, notice.text, notice.issued, target)
      == before.leads(notice.route, notice.text, notice.issued, target)
    or not before.is_withdrawn(notice.route, notice.text)

  if target != notice.text
      and after.routes.get(notice.route) is some(known)
      and after.texts.id_of(notice.text) is some(first)
      and after.texts.id_of(target) is some(last)
      and known.history.links.leads(
        Version { id: first, date: notice.issued },
        known.history.current(last),
      ) {
    links.ends_with_a_link(
      known.history.links,
      Version { id: first, date: notice.issued },
      known.history.current(last),
    )
  }
}

proof fn news_makes_the_same_progress(board: Board, feed: Str, notices: [Notice], now: Date) {
  claim if progress_after(board, feed, notices, now) is some(done) {
    identical(
      progress_after(board, feed, notices.filter(notice => board.is_news(notice)), now),
      some(done),
    )
      and every other: Notice {
        if done.board.is_news(other) { board.is_news(other) }
      }
  }

  if notices.size > 0 {
    news_makes_the_same_progress(board, feed, notices[..notices.size - 1], now)
  }
}
