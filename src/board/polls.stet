// Receiving a whole poll.
part of board

// Careful: saved polls are replayed under these limits, so others could give another board.
const steps_per_poll = Steps { to_withdraw: 1_000_000, to_withdraw_again: 1_000_000 }

// Whether receiving the notice could change anything.
fn Board.is_news(self, notice: Notice) -> Bool {
  claim result
    == (@standing(notice.route, notice.text).is_changed_by(notice)
      or (notice.target is some(target)
        and not @has_link(notice.route, target, notice.text, notice.issued)))

  known = @routes.get(notice.route) else return true
  id = @texts.id_of(notice.text) else return true
  not known.first_feeds.has(id)
    or known.is_updated_by(id, notice)
    or (notice.target is some(target)
      and not @has_link(notice.route, target, notice.text, notice.issued))
}

pub fn Board.news_in(self, notices: [Notice]) -> List<Notice> {
  notices.filter(notice => @is_news(notice))
}

// Applies the notices of a poll that arrived at `now`, in order. Pass them through
// `notice.share_latest_ends` first, or one copy could take off a notice that the next extends.
pub fn Board.receive_all(edit self, feed: Str, notices: [Notice], now: Date) -> List<Receipt> {
  claim result.size == notices.size and @stale_after == old @stale_after
  claim (old self).becomes(self, feed, notices, now)

  claim if agree_on_ends(notices) {
    every notice in notices {
      was = (old self).standing(notice.route, notice.text)
      @standing(notice.route, notice.text).honors_end_of(notice, was, now)
    }
  }

  claim @matches_answers(old self)

  // So a feed's repeats of these notices can be skipped.
  claim every notice in notices { not @is_news(notice) }

  @receive_in_order(feed, notices, now, :honored)
}

// Whether a later end can put up an issue that's held back. Only old journals' polls ignore it.
pub type LateEnds = honored | ignored

pub fn Board.receive_in_order(
  edit self,
  feed: Str,
  notices: [Notice],
  now: Date,
  late_ends: LateEnds,
) -> List<Receipt> {
  claim @stale_after == old @stale_after
  claim @matches_answers(old self)

  were_up = notices.map(notice => @shows(notice))
  var steps_left = steps_per_poll, receipts = List<Receipt>()
  for at, notice in notices {
    invariant @matches_answers(old self)
    invariant if late_ends is :honored {
      progress_after(old self, feed, notices[..at], now) is some(done)
        and identical(done.board, self)
        and done.steps_left == steps_left
    }

    invariant if late_ends is :honored { (old self).honors_ends_so_far(self, notices, at, now) }

    arrival = Arrival { feed, now, was_up_before_poll: were_up[at] }
    if late_ends is :ignored and @holds_back(notice) {
      receipts.push(@receive(notice.without_end(), arrival, edit steps_left))
      continue
    }

    spec before = self
    receipts.push(@receive(notice, arrival, edit steps_left))
    prove if late_ends is :honored {
      (old self).honors_ends_so_far(self, notices, at + 1, now)
    } by {
      entries_honor_ends(old self, before, self, feed, notices, at, now)
    }
  }

  receipts
}

// Whether it's a copy of an issue that's held back.
fn Board.holds_back(self, notice: Notice) -> Bool {
  @routes.get(notice.route) is some(known)
    and @texts.id_of(notice.text) is some(id)
    and known.holds_back(id, notice.issued)
}

fn Board.shows(self, notice: Notice) -> Bool {
  claim result == @standing(notice.route, notice.text).is_active

  @routes.get(notice.route) is some(known)
    and @texts.id_of(notice.text) is some(id)
    and known.active.has(id)
}
