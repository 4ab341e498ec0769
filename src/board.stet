// The notices of every route. It uses no ports, so its rules can be proved.
//
// This file has the board and the rules that always hold of it. Its parts have what it does.
part board/answers, board/ends, board/polls, board/entries, board/specs, proofs/board

import ./dates { Date, Seconds, undated }
import ./history { Effect, Steps }
import ./links { Version }
import ./notice { Arrival, Notice, agree_on_ends }
import ./route { Route, Status }
import ./schedule { End, Schedule }
import ./standing { Attempt, Standing }
import ./texts { TextId, Texts }

pub type Board {
  routes: Map<Text, Route> = Map(),
  texts: Texts = Texts.new(),
  schedule: Schedule = Schedule.new(),
  // How long a notice with no end of its own stays up. If it's none, nothing goes stale.
  pub readonly stale_after: Seconds? = none,
}
  // No route has heard of an id that's still to be given out.
  claim every _, route in @routes {
    route.has_notices_in(@texts) and route.has_targets_in(@texts)
  }

  // No end is forgotten.
  claim every route: Text, id: TextId {
    if @routes.get(route)?.end_of(id) is some(at) { @schedule.has(End { at, route, id }) }
  }

  // Nor is any notice that will go stale.
  claim every route: Text, id: TextId {
    if @routes.get(route)?.stale_at(id, @stale_after) is some(at) {
      @schedule.has_by(End { at, route, id })
    }
  }

  // A notice that was withdrawn or came off the answers never becomes active again. Only a later
  // issue shows its words.
  claim every route: Text, text: Text {
    not (@standing(route, text).is_withdrawn() and @standing(route, text).is_active)
  }
  claim every method {
    every route: Text, text: Text {
      @standing(route, text).can_follow((old self).standing(route, text))
    }
  }

pub fn Board.new() -> Board { Board {} }

pub fn Board.is_withdrawn(self, route: Str, text: Str) -> Bool {
  claim result == @standing(route, text).is_withdrawn()

  @routes.get(route) is some(known)
    and @texts.id_of(text) is some(id)
    and known.history.is_withdrawn(id)
}

// Whether a feed has carried that replacement at that date. If it's undated, any date will do.
fn Board.has_link(self, route: Str, target: Str, replacement: Str, issued: Date) -> Bool {
  @routes.get(route) is some(known)
    and @texts.id_of(target) is some(earlier)
    and @texts.id_of(replacement) is some(later)
    and known.history.links.has(earlier, later, issued)
}

// A replacement and its target are only both up if one has been issued again since.
pub proof fn never_both(board: Board, route: Text, target: Text, replacement: Text, issued: Date) {
  require board.has_link(route, target, replacement, issued), target != replacement
  claim if board.standing(route, target).is_active
      and board.standing(route, replacement).is_active {
    board.standing(route, target).date > issued
      or board.standing(route, replacement).withdraws(issued)
  }
}

// Readers see the replacement or a later version of it, unless that has ended. No unrelated notice
// will do.
pub proof fn never_neither(board: Board, route: Text, target: Text, text: Text) {
  require board.has_link(route, target, text, undated) or board.is_withdrawn(route, text)
  claim any later: Text {
    (board.standing(route, later).is_active or board.standing(route, later).has_ended())
      and board.leads(route, text, board.standing(route, text).date, later)
  }

  if board.routes.get(route) is some(known) and board.texts.id_of(text) is some(id) {
    history.has_a_successor(known.history, id)
    prove known.first_feeds.has(known.history.successor_of(id))
    later = board.texts.text_of(known.history.successor_of(id))
    prove board.standing(route, later).is_active or board.standing(route, later).has_ended()
    prove board.leads(route, text, board.standing(route, text).date, later)
  }
}

// The journal has only a poll's news, which is enough to rebuild the board.
pub proof fn news_is_enough(board: Board, later: Board, feed: Str, notices: [Notice], now: Date) {
  require board.becomes(later, feed, notices, now)
  claim board.becomes(later, feed, board.news_in(notices), now)

  news_makes_the_same_progress(board, feed, notices, now)
}
