// Taking notices down when their ends come, or when they go stale.
part of board

// A notice that was up until its end came.
pub data Ended { route: Text, text: Text }

// It applies to the notices that are up too. `end_due` takes down those that are now overdue.
pub fn Board.set_stale_after(edit self, stale_after: Seconds?) {
  claim @stale_after == stale_after
  claim identical(@routes, old @routes) and identical(@texts, old @texts)

  var schedule = Schedule.new()
  for name, route in @routes {
    invariant every other, known in @routes {
      _rest.has(other) or every id: TextId { is_scheduled(schedule, other, known, id, stale_after) }
    }

    spec before = schedule
    for id, _ in route.active {
      invariant every end: End {
        if before.has(end) { schedule.has(end) }
      }

      invariant every other: TextId {
        _rest.has(other) or is_scheduled(schedule, name, route, other, stale_after)
      }

      at = route.end_of(id) else route.stale_at(id, stale_after) else continue
      schedule.add(End { at, route: name, id })
    }
  }

  @schedule = schedule
  @stale_after = stale_after
}

// Takes down the notices whose ends have come or that have gone stale, and returns them.
pub fn Board.end_due(edit self, now: Date) -> List<Ended> {
  claim @stale_after == old @stale_after

  // Nothing that's stale is left up.
  claim every route: Text, text: Text {
    notice = @standing(route, text)
    if notice.is_active and notice.ends is none and @stale_after is some(seconds) {
      (notice.date == undated or now < notice.date + seconds)
        and notice.ages_from is some(start)
        and now < start + seconds
    }
  }

  // An agency's end stands whatever `stale_after` is, and without that nothing else ends.
  claim every route: Text, text: Text {
    was = (old self).standing(route, text)
    if was.ends is some(end) and end <= now {
      not @standing(route, text).is_active
    } else if was.ends is not none or @stale_after is none {
      @standing(route, text) == was
    }
  }

  claim every route: Text, text: Text {
    @standing(route, text) == (old self).standing(route, text).at(now, @stale_after)
  }

  claim every route: Text, text: Text {
    result.has(Ended { route, text }) == (old self).standing(route, text).is_due(now, @stale_after)
  }

  claim @has_same_links(old self)

  var ended = List<Ended>()
  loop {
    invariant every route: Text, text: Text {
      was = (old self).standing(route, text)
      if ended.has(Ended { route, text }) {
        was.is_due(now, @stale_after) and @standing(route, text) == was.at(now, @stale_after)
      } else {
        @standing(route, text) == was
      }
    }

    if not @end_next(now, edit ended) { return ended }
  }
}

// Returns false if nothing more is due.
fn Board.end_next(edit self, now: Date, edit ended: List<Ended>) -> Bool {
  claim @stale_after == old @stale_after
  claim every route: Text, text: Text {
    was = (old self).standing(route, text)
    is_listed = ended.has(Ended { route, text })
    (is_listed
        and was.is_due(now, @stale_after)
        and @standing(route, text) == was.at(now, @stale_after))
      or (is_listed == (old ended).has(Ended { route, text }) and @standing(route, text) == was)
  }

  claim result
    or every route: Text, text: Text { not @standing(route, text).is_due(now, @stale_after) }
  claim @has_same_links(old self)

  end = @schedule.take_due(now) else return false
  edit route = @routes.get(end.route) else panic("a route is never removed")
  if route.end_if_due(end.id, now, @stale_after) {
    ended.push(Ended { route: end.route, text: @texts.text_of(end.id) })
  } else if route.stale_at(end.id, @stale_after) is some(at) {
    @schedule.add(End { ..end, at })  // It has been issued again since.
  }

  true
}
