// The notices of every route. It uses no ports, so its rules can be proved.
part proofs/board

import ./dates { Date, Seconds, undated }
import ./history { Effect, Steps }
import ./links { Version }
import ./notice { Notice, agree_on_ends }
import ./route { Route, Status }
import ./schedule { End, Schedule }
import ./standing { Standing }
import ./texts { TextId, Texts }

// Careful: saved polls are replayed under these limits, so others could give another board.
const steps_per_poll = Steps { to_withdraw: 1_000_000, to_withdraw_again: 1_000_000 }

pub type Board {
  routes: Map<Text, Route> = Map(),
  texts: Texts = Texts.new(),
  schedule: Schedule = Schedule.new(),
  // How long a notice with no end of its own stays up, if that's limited.
  pub readonly stale_after: Seconds? = none,
}
  // No route has heard of an id that's still to be given out.
  claim every _, route in @routes {
    route.has_notices_in(@texts) and route.has_targets_in(@texts)
  }

  // No end is forgotten.
  claim every route: Text, id: TextId {
    if @routes.get(route)?.end_of(id) is some(at) { @schedule.has(End { at, route, id }) }
  }

  // Nor is any notice that will go stale.
  claim every route: Text, id: TextId {
    if @routes.get(route)?.stale_at(id, @stale_after) is some(at) {
      @schedule.has_by(End { at, route, id })
    }
  }

  // A notice that was withdrawn or came off the answers never becomes active again. Only a later
  // issue shows its words.
  claim every route: Text, text: Text {
    not (@standing(route, text).is_withdrawn() and @standing(route, text).is_active)
  }
  claim every method {
    every route: Text, text: Text {
      @standing(route, text).can_follow((old self).standing(route, text))
    }
  }

// What receiving a notice did.
pub data Receipt {
  earlier_feed: Text?,  // the feed that first carried it, if it's a copy
  status: Status,
  was_cut_short: Bool,  // Readers saw the notice, and this copy gave it an end that has passed.
  effect: Effect,
  is_target_unseen: Bool = false,  // No feed has carried the words that it replaces, on its route.
}

// A notice that was up until its end came.
pub data Ended { route: Text, text: Text }

pub fn Board.new() -> Board { Board {} }

spec fn Board.standing(self, route: Str, text: Str) -> Standing {
  if @routes.get(route) is some(known) and @texts.id_of(text) is some(id) {
    known.standing(id)
  } else {
    Standing {}
  }
}

pub fn Board.is_withdrawn(self, route: Str, text: Str) -> Bool {
  claim result == @standing(route, text).is_withdrawn()

  @routes.get(route) is some(known)
    and @texts.id_of(text) is some(id)
    and known.history.is_withdrawn(id)
}

fn Board.shows(self, notice: Notice) -> Bool {
  claim result == @standing(notice.route, notice.text).is_active

  @routes.get(notice.route) is some(known)
    and @texts.id_of(notice.text) is some(id)
    and known.active.has(id)
}

// Whether a feed has carried that replacement at that date. If it's undated, any date will do.
fn Board.has_link(self, route: Str, target: Str, replacement: Str, issued: Date) -> Bool {
  @routes.get(route) is some(known)
    and @texts.id_of(target) is some(earlier)
    and @texts.id_of(replacement) is some(later)
    and known.history.links.has(earlier, later, issued)
}

// Whether the two are the same, or a chain of the feeds' replacements leads from that issue of one
// to the other's latest, in an order that their dates allow.
spec fn Board.leads(self, route: Str, earlier: Str, issued: Date, later: Str) -> Bool {
  earlier == later
    or (@routes.get(route) is some(known)
      and @texts.id_of(earlier) is some(first)
      and @texts.id_of(later) is some(last)
      and known.history.links.leads(
        Version { id: first, date: issued },
        known.history.current(last),
      ))
}

// Whether the notice is its own target, or a withdrawn, earlier version of it.
spec fn Board.goes_back(self, notice: Notice, target: Str) -> Bool {
  was = @standing(notice.route, notice.text)
  target == notice.text
    or (was.withdraws(max(was.date, notice.issued))
      and @leads(notice.route, notice.text, notice.issued, target))
}

// A replacement and its target are only both up if one has been issued again since.
pub proof fn never_both(board: Board, route: Text, target: Text, replacement: Text, issued: Date) {
  require board.has_link(route, target, replacement, issued), target != replacement
  claim if board.standing(route, target).is_active
      and board.standing(route, replacement).is_active {
    board.standing(route, target).date > issued
      or board.standing(route, replacement).withdraws(issued)
  }
}

// Readers see the replacement or a later version of it, unless that has ended. No unrelated notice
// will do.
pub proof fn never_neither(board: Board, route: Text, target: Text, text: Text) {
  require board.has_link(route, target, text, undated) or board.is_withdrawn(route, text)
  claim any later: Text {
    (board.standing(route, later).is_active or board.standing(route, later).has_ended())
      and board.leads(route, text, board.standing(route, text).date, later)
  }

  if board.routes.get(route) is some(known) and board.texts.id_of(text) is some(id) {
    history.has_a_successor(known.history, id)
    prove known.first_feeds.has(known.history.successor_of(id))
    later = board.texts.text_of(known.history.successor_of(id))
    prove board.standing(route, later).is_active or board.standing(route, later).has_ended()
    prove board.leads(route, text, board.standing(route, text).date, later)
  }
}

// Sorted, so that the answer doesn't depend on which feed was quickest.
pub fn Board.active_on(self, route: Str) -> List<Text> {
  claim every text: Text { result.has(text) == @standing(route, text).is_active }
  claim every text in result { result.count_of(text) == 1 }

  known = @routes.get(route) else return []
  var texts = List<Text>()
  for id, _ in known.active {
    invariant every text: Text {
      texts.count_of(text)
        == if @texts.id_of(text) is some(done) and known.active.has(done) and not _rest.has(done) {
          1
        } else {
          0
        }
    }

    prove known.standing(id).is_active
    prove @texts.has(id) and @texts.id_of(@texts.text_of(id)) == id
    texts.push(@texts.text_of(id))
  }

  texts.sort()
  texts
}

// What a reader may be told at that time. It's none if `end_due` has to come first.
pub fn Board.answer(self, route: Str, now: Date) -> List<Text>? {
  claim (result is none) == any text: Text { @standing(route, text).is_due(now, @stale_after) }
  claim if result is some(texts) {
    (every text: Text { texts.has(text) == @standing(route, text).is_active })
      and every text in texts { texts.count_of(text) == 1 }
  }

  if @routes.get(route) is some(known) and known.has_due(now, @stale_after) {
    prove every id: TextId {
      if known.standing(id).is_active {
        @texts.has(id) and @standing(route, @texts.text_of(id)) == known.standing(id)
      }
    }

    return none
  }

  @active_on(route)
}

// The limit applies to the notices that are up too. `end_due` takes down those that are now
// overdue.
pub fn Board.set_stale_after(edit self, stale_after: Seconds?) {
  claim @stale_after == stale_after
  claim identical(@routes, old @routes) and identical(@texts, old @texts)

  var schedule = Schedule.new()
  for name, route in @routes {
    invariant every other, known in @routes {
      _rest.has(other) or every id: TextId { is_scheduled(schedule, other, known, id, stale_after) }
    }

    spec before = schedule
    for id, _ in route.active {
      invariant every end: End {
        if before.has(end) { schedule.has(end) }
      }

      invariant every other: TextId {
        _rest.has(other) or is_scheduled(schedule, name, route, other, stale_after)
      }

      at = route.end_of(id) else route.stale_at(id, stale_after) else continue
      schedule.add(End { at, route: name, id })
    }
  }

  @schedule = schedule
  @stale_after = stale_after
}

// Takes down the notices whose ends have come or that have gone stale, and returns them.
pub fn Board.end_due(edit self, now: Date) -> List<Ended> {
  claim @stale_after == old @stale_after

  // Nothing that's stale is left up.
  claim every route: Text, text: Text {
    notice = @standing(route, text)
    if notice.is_active and notice.ends is none and @stale_after is some(seconds) {
      (notice.date == undated or now < notice.date + seconds)
        and notice.counts_from is some(start)
        and now < start + seconds
    }
  }

  // An agency's end stands whatever the limit is, and with no limit nothing else ends.
  claim every route: Text, text: Text {
    was = (old self).standing(route, text)
    if was.ends is some(end) and end <= now {
      not @standing(route, text).is_active
    } else if was.ends is not none or @stale_after is none {
      @standing(route, text) == was
    }
  }

  claim every route: Text, text: Text {
    @standing(route, text) == (old self).standing(route, text).at(now, @stale_after)
  }

  claim every route: Text, text: Text {
    result.has(Ended { route, text }) == (old self).standing(route, text).is_due(now, @stale_after)
  }

  claim every route: Text, target: Text, text: Text, issued: Date {
    @has_link(route, target, text, issued) == (old self).has_link(route, target, text, issued)
  }

  var ended = List<Ended>()
  loop {
    invariant every route: Text, text: Text {
      was = (old self).standing(route, text)
      if ended.has(Ended { route, text }) {
        was.is_due(now, @stale_after) and @standing(route, text) == was.at(now, @stale_after)
      } else {
        @standing(route, text) == was
      }
    }

    if not @end_next(now, edit ended) { return ended }
  }
}

// Returns false if nothing more is due.
fn Board.end_next(edit self, now: Date, edit ended: List<Ended>) -> Bool {
  claim @stale_after == old @stale_after
  claim every route: Text, text: Text {
    was = (old self).standing(route, text)
    is_listed = ended.has(Ended { route, text })
    (is_listed
        and was.is_due(now, @stale_after)
        and @standing(route, text) == was.at(now, @stale_after))
      or (is_listed == (old ended).has(Ended { route, text }) and @standing(route, text) == was)
  }

  claim result
    or every route: Text, text: Text { not @standing(route, text).is_due(now, @stale_after) }
  claim every route: Text, target: Text, text: Text, issued: Date {
    @has_link(route, target, text, issued) == (old self).has_link(route, target, text, issued)
  }

  end = @schedule.take_due(now) else return false
  edit route = @routes.get(end.route) else panic("a route is never removed")
  if route.end_if_due(end.id, now, @stale_after) {
    ended.push(Ended { route: end.route, text: @texts.text_of(end.id) })
  } else if route.stale_at(end.id, @stale_after) is some(at) {
    @schedule.add(End { ..end, at })  // It has been issued again since.
  }

  true
}

// Whether receiving the notice could change anything.
fn Board.is_news(self, notice: Notice) -> Bool {
  claim result
    == (@standing(notice.route, notice.text).is_changed_by(notice)
      or (notice.target is some(target)
        and not @has_link(notice.route, target, notice.text, notice.issued)))

  known = @routes.get(notice.route) else return true
  id = @texts.id_of(notice.text) else return true
  not known.first_feeds.has(id)
    or notice.issued > known.history.date_of(id)
    or known.is_later_end(id, notice)
    or (notice.target is some(target)
      and not @has_link(notice.route, target, notice.text, notice.issued))
}

pub fn Board.news_in(self, notices: [Notice]) -> List<Notice> {
  notices.filter(notice => @is_news(notice))
}

// Applies the notices of a poll that arrived at `now`, in order. Pass them through
// `notice.share_latest_ends` first, or one copy could take off a notice that the next extends.
pub fn Board.receive_all(edit self, feed: Str, notices: [Notice], now: Date) -> List<Receipt> {
  claim result.size == notices.size and @stale_after == old @stale_after
  claim (old self).becomes(self, feed, notices, now)

  claim if agree_on_ends(notices) {
    every notice in notices {
      was = (old self).standing(notice.route, notice.text)
      @standing(notice.route, notice.text).counts_end_of(notice, was, now)
    }
  }

  claim every route: Text, text: Text {
    @standing(route, text).matches_answers((old self).standing(route, text))
  }

  // So a feed's repeats of these notices can be skipped.
  claim every notice in notices { not @is_news(notice) }

  were_shown = notices.map(notice => @shows(notice))
  var steps_left = steps_per_poll, receipts = List<Receipt>()
  for at, notice in notices {
    invariant progress_after(old self, feed, notices[..at], now) is some(done)
      and identical(done.board, self)
      and done.steps_left == steps_left
    invariant (old self).counts_ends_so_far(self, notices, at, now)

    spec before = self
    receipts.push(@receive(feed, notice, now, were_shown[at], edit steps_left))
    proof ends_still_count(old self, before, self, feed, notices, at, now)
  }

  receipts
}

// Applies a poll as the versions did that ignored a later end for an unshown issue.
pub fn Board.receive_without_late_ends(
  edit self,
  feed: Str,
  notices: [Notice],
  now: Date,
) -> List<Receipt> {
  claim @stale_after == old @stale_after
  claim every route: Text, text: Text {
    @standing(route, text).matches_answers((old self).standing(route, text))
  }

  were_shown = notices.map(notice => @shows(notice))
  var steps_left = steps_per_poll, receipts = List<Receipt>()
  for at, notice in notices {
    invariant every route: Text, text: Text {
      @standing(route, text).matches_answers((old self).standing(route, text))
    }

    is_late = @routes.get(notice.route) is some(known)
      and @texts.id_of(notice.text) is some(id)
      and known.has_unshown(id, notice.issued)
    applied = if is_late { notice.without_end() } else { notice }
    receipts.push(@receive(feed, applied, now, were_shown[at], edit steps_left))
  }

  receipts
}

// Whether receiving each of the notices in turn makes this board into `later`.
pub spec fn Board.becomes(self, later: Board, feed: Str, notices: [Notice], now: Date) -> Bool {
  progress_after(self, feed, notices, now) is some(done) and identical(done.board, later)
}

data Progress { board: Board, steps_left: Steps }

// It's none only if `receive` runs out of memory.
spec fn progress_after(board: Board, feed: Str, notices: [Notice], now: Date) -> Progress? {
  notice = notices.last() else return Progress { board, steps_left: steps_per_poll }
  earlier = try progress_after(board, feed, notices[..notices.size - 1], now)
  advanced(earlier, feed, notice, now, board.standing(notice.route, notice.text).is_active)
}

fn advanced(
  progress: Progress,
  feed: Str,
  notice: Notice,
  now: Date,
  was_shown: Bool,
) -> Progress? {
  var next = copy progress
  _ = next.board.receive(feed, notice, now, was_shown, edit next.steps_left)
  next
}

// The journal has only a poll's news, which is enough to rebuild the board.
pub proof fn news_is_enough(board: Board, later: Board, feed: Str, notices: [Notice], now: Date) {
  require board.becomes(later, feed, notices, now)
  claim board.becomes(later, feed, board.news_in(notices), now)

  news_makes_the_same_progress(board, feed, notices, now)
}

// `was_shown` is whether the notice's words were up just before its poll.
fn Board.receive(
  edit self,
  feed: Str,
  notice: Notice,
  now: Date,
  was_shown: Bool,
  edit steps_left: Steps,
) -> Receipt {
  // A notice is active unless it had been withdrawn or has ended. Its first feed keeps the credit.
  spec was = (old self).standing(notice.route, notice.text)
  claim @standing(notice.route, notice.text)
    == was.after_entry(feed, notice, now, @stale_after, was_shown)
  claim @stale_after == old @stale_after

  // Only a later issue restarts the count.
  claim if was.is_active and notice.issued <= was.date and notice.ends is none {
    @standing(notice.route, notice.text) == was
  }

  // A replacement withdraws its target as of its date, or its first arrival. One that goes back
  // withdraws nothing, and nor need one that's withdrawn itself, once the poll has run out of
  // steps for that kind of target.
  claim if notice.target is some(target) and target != notice.text {
    before = (old self).standing(notice.route, target)
    after = @standing(notice.route, target)
    through = before.reach_of(notice.issued, now)
    is_due = not (old self).has_link(notice.route, target, notice.text, notice.issued)
      and before.is_open_to(through)
    goes_back = (old self).goes_back(notice, target)
    is_in_doubt =
      steps_left.have_run_out(before.is_withdrawn()) and @is_withdrawn(notice.route, notice.text)
    (after == before.after_withdrawal(through) and is_due and not goes_back)
      or (after == before and (not is_due or goes_back or is_in_doubt))
  }

  // Only a target that's still to be withdrawn uses up the steps that could leave another up.
  claim steps_left.to_withdraw == old steps_left.to_withdraw
    or (notice.target is some(target)
      and (target == notice.text or not (old self).is_withdrawn(notice.route, target)))

  // The links are exactly the replacements that have been received.
  claim every route: Text, target: Text, text: Text, issued: Date {
    @has_link(route, target, text, issued)
      == ((old self).has_link(route, target, text, issued)
        or (route == notice.route
          and text == notice.text
          and target == notice.target
          and (issued == notice.issued or issued == undated)))
  }

  // Nothing else appears, is withdrawn or changes its credit.
  claim every route: Text, text: Text {
    if route != notice.route or (text != notice.text and text != notice.target) {
      @standing(route, text) == (old self).standing(route, text)
    }
  }

  // The receipt, which is what gets logged, tells the truth.
  claim result.earlier_feed == if was.is_new(notice.issued) { none } else { was.first_feed }
  claim (result.status is :active) == @standing(notice.route, notice.text).is_active
  claim (result.status is :withdrawn) == @is_withdrawn(notice.route, notice.text)
  claim result.was_cut_short == (was_shown and was.is_active and result.status is :ended)
  claim (result.effect is :withdrew)
    == (notice.target is some(target)
      and @is_withdrawn(notice.route, target)
      and not (old self).is_withdrawn(notice.route, target))
  claim (result.effect is :refused)
    == (notice.target is some(target)
      and not @is_withdrawn(notice.route, target)
      and (@standing(notice.route, target).date <= notice.issued
        or (notice.issued == undated
          and not (old self).has_link(notice.route, target, notice.text, undated))))

  claim result.is_target_unseen
    == (notice.target is some(target) and @standing(notice.route, target).first_feed is none)

  claim not @is_news(notice)
  claim every other: Notice {
    if @is_news(other) { (old self).is_news(other) }
  }

  // So the journal can leave out whatever isn't news.
  claim if not (old self).is_news(notice) {
    identical(self, old self) and steps_left == old steps_left
  }

  proof entries_make_no_news(was, feed, notice, now, @stale_after, was_shown)

  id = @id_for(notice.text)
  var receipt = @add(feed, notice, id, now, was_shown)
  if notice.target is some(target) {
    target_id = @id_for(target)
    proof entries_keep_chains(old self, self, notice, target)
    receipt.effect = @replace(notice, id, target, target_id, now, edit steps_left)
    receipt.is_target_unseen = @routes.get(notice.route)?.first_feeds.get(target_id) is none
  }

  receipt
}

fn Board.id_for(edit self, text: Str) -> TextId {
  claim @texts.id_of(text) == result
  claim (old @texts).id_of(text) is none or identical(self, old self)
  claim identical(@routes, old @routes) and @stale_after == old @stale_after
  claim every other: Text {
    if (old @texts).id_of(other) is some(id) { @texts.id_of(other) == id }
  }

  claim every route: Text, other: Text {
    @standing(route, other) == (old self).standing(route, other)
  }

  claim every route: Text, target: Text, other: Text, issued: Date {
    @has_link(route, target, other, issued) == (old self).has_link(route, target, other, issued)
  }

  id = @texts.add(text)
  proof new_ids_change_nothing(old self, self)
  id
}

// Applies all of an entry but its target.
fn Board.add(
  edit self,
  feed: Str,
  notice: Notice,
  id: TextId,
  now: Date,
  was_shown: Bool,
) -> Receipt {
  proved require @texts.id_of(notice.text) == id
  spec was = (old self).standing(notice.route, notice.text)
  claim @standing(notice.route, notice.text)
    == was.after_entry(feed, notice, now, @stale_after, was_shown)
  claim every route: Text, text: Text {
    if route != notice.route or text != notice.text {
      @standing(route, text) == (old self).standing(route, text)
    }
  }

  claim every route: Text, target: Text, text: Text, issued: Date {
    @has_link(route, target, text, issued) == (old self).has_link(route, target, text, issued)
  }

  claim identical(@texts, old @texts) and @stale_after == old @stale_after
  claim if (old @routes).get(notice.route) is some(before) {
    @routes.get(notice.route) is some(after)
      and identical(after.history.links, before.history.links)
  }

  claim result.earlier_feed == if was.is_new(notice.issued) { none } else { was.first_feed }
  claim (result.status is :active) == @standing(notice.route, notice.text).is_active
  claim (result.status is :withdrawn) == @standing(notice.route, notice.text).is_withdrawn()
  claim result.was_cut_short == (was_shown and was.is_active and result.status is :ended)
  claim result.effect is :nothing and not result.is_target_unseen
  claim if not was.is_changed_by(notice) { identical(self, old self) }

  edit route = @routes.get_or_insert(notice.route, Route.new())
  was_active = route.active.has(id)
  earlier_end = route.end_of(id)
  earlier_stale_at = route.stale_at(id, @stale_after)
  earlier_feed = route.add(feed, id, notice, now, @stale_after, was_shown)
  if route.end_of(id) is some(at) and at != earlier_end {
    @schedule.add(End { at, route: notice.route, id })
  }

  // A later time waits until the earlier one comes up. Otherwise a feed that issues its notices
  // again at every poll would fill the schedule.
  if route.stale_at(id, @stale_after) is some(at)
      and not (earlier_stale_at is some(earlier) and earlier <= at) {
    @schedule.add(End { at, route: notice.route, id })
  }

  status = route.status_of(id)
  was_cut_short = was_shown and was_active and status is :ended
  Receipt { earlier_feed, status, was_cut_short, effect: :nothing }
}

fn Board.replace(
  edit self,
  notice: Notice,
  id: TextId,
  target: Str,
  target_id: TextId,
  now: Date,
  edit steps_left: Steps,
) -> Effect {
  proved require @texts.id_of(notice.text) == id and @texts.id_of(target) == target_id
  proved require @standing(notice.route, notice.text).first_feed is not none
  proved require @standing(notice.route, notice.text).date >= notice.issued
  spec before = (old self).standing(notice.route, target)
  spec through = before.reach_of(notice.issued, now)
  spec is_repeat = (old self).has_link(notice.route, target, notice.text, notice.issued)
  spec is_due = not is_repeat and before.is_open_to(through)
  spec goes_back = (old self).goes_back(notice, target)

  claim (@standing(notice.route, target) == before.after_withdrawal(through)
      and is_due
      and not goes_back)
    or (@standing(notice.route, target) == before
      and (not is_due
        or goes_back
        or (steps_left.have_run_out(before.is_withdrawn())
          and (old self).standing(notice.route, notice.text).is_withdrawn())))
  claim if before.is_withdrawn() { steps_left.to_withdraw == old steps_left.to_withdraw }
  claim every route: Text, text: Text {
    if route != notice.route or text != target {
      @standing(route, text) == (old self).standing(route, text)
    }
  }

  claim every route: Text, a: Text, b: Text, issued: Date {
    @has_link(route, a, b, issued)
      == ((old self).has_link(route, a, b, issued)
        or (route == notice.route
          and a == target
          and b == notice.text
          and (issued == notice.issued or issued == undated)))
  }

  claim (result is :withdrew)
    == (@standing(notice.route, target).is_withdrawn() and not before.is_withdrawn())
  claim (result is :refused)
    == (not @standing(notice.route, target).is_withdrawn()
      and (is_due or before.date <= notice.issued))
  claim @stale_after == old @stale_after
  claim if is_repeat { identical(self, old self) and steps_left == old steps_left }

  edit route = @routes.get(notice.route) else panic("the notice has been added")
  route.replace(target_id, id, notice.issued, now, edit steps_left)
}
