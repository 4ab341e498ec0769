part of board

proof fn starts_at_latest() { claim leads_to_latest(Links.new(), Withdrawals.new()) }

proof fn new_ids_change_nothing(before: Board, after: Board) {
  require identical(after.routes, before.routes)
  require every text: Text {
    after.texts.id_of(text) == before.texts.id_of(text)
      or (before.texts.id_of(text) is none
        and after.texts.id_of(text) is some(id)
        and not before.texts.has(id))
  }

  claim every route: Text, text: Text {
    after.is_active(route, text) == before.is_active(route, text)
      and after.is_withdrawn(route, text) == before.is_withdrawn(route, text)
      and after.first_feed(route, text) == before.first_feed(route, text)
  }

  claim every route: Text, target: Text, text: Text {
    after.has_link(route, target, text) == before.has_link(route, target, text)
  }
}

// A notice that isn't marked as forked is the latest version of all its earlier versions.
proof fn no_other_way_in(route: Route, earlier: TextId, later: TextId) {
  claim if route.links.leads(earlier, later)
      and not route.withdrawn.has(later)
      and not route.forked.has(later) {
    route.withdrawn.latest(earlier) == later
  }

  prove every length: links.Length {
    if route.links.leads_within(earlier, later, length.links)
        and not route.forked.has(route.withdrawn.latest(later)) {
      route.withdrawn.latest(earlier) == route.withdrawn.latest(later)
    }
  } by {
    shares_latest(route, earlier, later, length.links)
  }
}

proof fn shares_latest(route: Route, earlier: TextId, later: TextId, length: Int) {
  require route.links.leads_within(earlier, later, length),
    not route.forked.has(route.withdrawn.latest(later))
  decreases length
  claim route.withdrawn.latest(earlier) == route.withdrawn.latest(later)

  if earlier != later {
    prove every target: TextId {
      if route.links.has(target, later) and route.links.leads_within(earlier, target, length - 1) {
        route.withdrawn.latest(earlier) == route.withdrawn.latest(later)
      }
    } by {
      shares_latest(route, earlier, target, length - 1)
    }
  }
}

proof fn still_leads_to_latest(
  old_links: Links,
  old_withdrawn: Withdrawals,
  new_links: Links,
  new_withdrawn: Withdrawals,
  target: TextId,
  replacement: TextId,
) {
  require leads_to_latest(old_links, old_withdrawn)
  require new_links.includes(old_links), new_links.has(target, replacement)
  require every id: TextId {
    new_withdrawn.latest(id) == old_withdrawn.latest(id)
      or (old_withdrawn.latest(id) == target
        and new_withdrawn.latest(id) == old_withdrawn.latest(replacement))
  }

  claim leads_to_latest(new_links, new_withdrawn)

  // The new link leads from the target to the replacement, and on to its latest version.
  links.link_leads(new_links, target, replacement)
  links.chains_last(old_links, new_links, replacement, old_withdrawn.latest(replacement))
  links.chains_join(new_links, target, replacement, old_withdrawn.latest(replacement))

  // The old chains remain, and one that ended at the target goes on through the replacement.
  prove every id: TextId { new_links.leads(id, new_withdrawn.latest(id)) } by {
    links.chains_last(old_links, new_links, id, old_withdrawn.latest(id))
    if old_withdrawn.latest(id) == target {
      links.chains_join(new_links, id, target, old_withdrawn.latest(replacement))
    }
  }
}

proof fn news_makes_the_same_progress(board: Board, feed: Str, notices: [Notice]) {
  claim if progress_after(board, feed, notices) is some(done) {
    identical(
      progress_after(board, feed, notices.filter(notice => board.is_news(notice))),
      some(done),
    )
      and every other: Notice {
        if done.board.is_news(other) { board.is_news(other) }
      }
  }

  if notices.size > 0 {
    news_makes_the_same_progress(board, feed, notices[..notices.size - 1])
  }
}
