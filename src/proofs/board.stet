part of board

proof fn new_ids_change_nothing(before: Board, after: Board) {
  require identical(after.routes, before.routes)
  require every text: Text {
    after.texts.id_of(text) == before.texts.id_of(text)
      or (before.texts.id_of(text) is none
        and after.texts.id_of(text) is some(id)
        and not before.texts.has(id))
  }

  claim every route: Text, text: Text {
    after.standing(route, text) == before.standing(route, text)
  }

  claim every route: Text, target: Text, text: Text, issued: Date {
    after.has_link(route, target, text, issued) == before.has_link(route, target, text, issued)
  }
}

proof fn news_makes_the_same_progress(board: Board, feed: Str, notices: [Notice], now: Date) {
  claim if progress_after(board, feed, notices, now) is some(done) {
    identical(
      progress_after(board, feed, notices.filter(notice => board.is_news(notice)), now),
      some(done),
    )
      and every other: Notice {
        if done.board.is_news(other) { board.is_news(other) }
      }
  }

  if notices.size > 0 {
    news_makes_the_same_progress(board, feed, notices[..notices.size - 1], now)
  }
}
