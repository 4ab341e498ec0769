// One route's notices: who first carried each, which are up, and until when.
import ./dates { Date, Seconds, undated }
import ./history { Effect, History, Steps }
import ./notice { Arrival, Notice }
import ./standing { Attempt, Standing }
import ./texts { TextId, Texts }

pub type Route {
  pub readonly first_feeds: Map<TextId, Text> = Map(),
  pub readonly active: Map<TextId, Lifespan> = Map(),
  // The issues that had ended or were stale when they arrived, and never came off the answers. A
  // copy with a later end can still put one up.
  held_back: Map<TextId, Lifespan> = Map(),
  pub readonly history: History = History.new(),
}
  claim every id, _ in @active { @first_feeds.has(id) and not @history.is_withdrawn(id) }
  claim every id, _ in @held_back {
    @first_feeds.has(id) and not @history.is_withdrawn(id) and not @active.has(id)
  }

  claim every id, lifespan in @active {
    @history.date_of(id) == undated or lifespan.ages_from == @history.date_of(id)
  }

  claim every id: TextId { @first_feeds.has(id) or @history.date_of(id) == undated }
  claim every target: TextId, replacement: TextId, issued: Date {
    if @history.links.has(target, replacement, issued) {
      @first_feeds.has(replacement) and issued <= @history.date_of(replacement)
    }
  }

// What decides when an issue comes down. `ends` is the agency's own. Without one, it goes stale
// some time after `ages_from`, which is its date, or else when it was first carried.
pub data Lifespan { ends: Date?, ages_from: Date }

fn Lifespan.new(notice: Notice, now: Date) -> Lifespan {
  Lifespan {
    ends: notice.ends,
    ages_from: if notice.issued == undated { now } else { notice.issued },
  }
}

// It's none if the notice never goes stale, or only after the last date that there can be.
fn Lifespan.stale_at(self, stale_after: Seconds?) -> Date? {
  if @ends is none { @ages_from.checked_add(try stale_after) } else { none }
}

fn Lifespan.is_due(self, now: Date, stale_after: Seconds?) -> Bool {
  (@ends else @stale_at(stale_after)) is some(end) and end <= now
}

pub type Status = active | withdrawn | ended

pub fn Route.new() -> Route { Route {} }

pub fn Route.end_of(self, id: TextId) -> Date? { (try @active.get(id)).ends }

pub fn Route.stale_at(self, id: TextId, stale_after: Seconds?) -> Date? {
  if stale_after is none { return none }  // This saves the lookup.
  (try @active.get(id)).stale_at(stale_after)
}

pub spec fn Route.has_notices_in(self, known: Texts) -> Bool {
  every id: TextId { known.has(id) or @standing(id) == Standing {} }
}

pub spec fn Route.has_targets_in(self, known: Texts) -> Bool {
  every target: TextId, replacement: TextId, issued: Date {
    if @history.links.has(target, replacement, issued) { known.has(target) }
  }
}

pub spec fn Route.standing(self, id: TextId) -> Standing {
  Standing {
    first_feed: @first_feeds.get(id),
    date: @history.date_of(id),
    withdrawn_through: @history.withdrawn_through(id),
    is_active: @active.has(id),
    is_held_back: @held_back.has(id),
    ends: @end_of(id) else @held_back.get(id)?.ends,
    ages_from: @active.get(id)?.ages_from,
  }
}

// Returns the feed that had already carried the notice, if it's a copy.
pub fn Route.add(
  edit self,
  id: TextId,
  notice: Notice,
  arrival: Arrival,
  stale_after: Seconds?,
) -> Text? {
  spec was = (old self).standing(id)
  claim @standing(id) == was.after_entry(notice, arrival, stale_after)
  claim every other: TextId {
    other == id or @standing(other) == (old self).standing(other)
  }

  claim every other: TextId {
    other == id or @active.get(other) == (old @active).get(other)
  }

  claim identical(@history.links, old @history.links)
  claim result == if was.is_new(notice.issued) { none } else { was.first_feed }
  claim if not was.is_changed_by(notice) { identical(self, old self) }

  earlier_feed = @credited_feed(id, notice.issued)
  if earlier_feed is not none and not @is_updated_by(id, notice) { return earlier_feed }

  if earlier_feed is none { @first_feeds[id] = arrival.feed }
  if notice.issued > @history.date_of(id) { @history.redate(id, notice.issued) }
  if not @history.is_withdrawn(id) {
    place(edit @active, edit @held_back, id, Lifespan(notice, arrival.now), arrival, stale_after)
  }

  earlier_feed
}

// Whether the entry gives its words a later date, or their latest issue a later end.
pub fn Route.is_updated_by(self, id: TextId, notice: Notice) -> Bool {
  notice.issued > @history.date_of(id) or @is_later_end(id, notice)
}

// It's none if that issue is a new notice: no feed has carried its words, or they're down, and it
// was issued later than all their copies and withdrawals.
fn Route.credited_feed(self, id: TextId, issued: Date) -> Text? {
  first_feed = try @first_feeds.get(id)
  is_reissued =
    not @active.has(id) and issued > @history.date_of(id) and not @history.withdraws(id, issued)
  if is_reissued { none } else { first_feed }
}

// Puts an issue up, unless it's already due to come down. Then it's held back, or if readers could
// see its words, it comes off for good. It isn't a method, as the route's claims only hold again
// once it's done.
fn place(
  edit active: Map<TextId, Lifespan>,
  edit held_back: Map<TextId, Lifespan>,
  id: TextId,
  lifespan: Lifespan,
  arrival: Arrival,
  stale_after: Seconds?,
) {
  held_back.swap_remove(id)
  if lifespan.is_due(arrival.now, stale_after) {
    active.swap_remove(id)
    if not arrival.was_up_before_poll { held_back[id] = lifespan }
  } else {
    active[id] = lifespan
  }
}

pub fn Route.holds_back(self, id: TextId, issued: Date) -> Bool {
  @held_back.has(id) and issued == @history.date_of(id)
}

// Whether it's a copy of an issue that's up or held back, and gives a later end than any other has.
fn Route.is_later_end(self, id: TextId, notice: Notice) -> Bool {
  given = notice.ends else return false
  lifespan = @active.get(id) else @held_back.get(id) else return false
  notice.issued == @history.date_of(id) and not (lifespan.ends is some(end) and end >= given)
}

pub fn Route.has_due(self, now: Date, stale_after: Seconds?) -> Bool {
  claim result == any id: TextId { @standing(id).is_due(now, stale_after) }

  @active.any((_, lifespan) => lifespan.is_due(now, stale_after))
}

pub fn Route.end_if_due(edit self, id: TextId, now: Date, stale_after: Seconds?) -> Bool {
  claim result == (old self).standing(id).is_due(now, stale_after)
  claim @standing(id) == (old self).standing(id).at(now, stale_after)
  claim every other: TextId {
    other == id or @standing(other) == (old self).standing(other)
  }

  claim identical(@history, old @history)

  is_due = @active.get(id) is some(lifespan) and lifespan.is_due(now, stale_after)
  if is_due { @active.swap_remove(id) }
  is_due
}

// Of a notice that a feed has carried.
pub fn Route.status_of(self, id: TextId) -> Status {
  if @active.has(id) { :active } else if @history.is_withdrawn(id) { :withdrawn } else { :ended }
}

pub fn Route.replace(
  edit self,
  target: TextId,
  replacement: TextId,
  issued: Date,
  now: Date,
  edit steps_left: Steps,
) -> Effect {
  proved require @first_feeds.has(replacement) and issued <= @history.date_of(replacement)
  spec attempt = Attempt {
    target: (old self).standing(target),
    issued,
    now,
    is_repeat: (old @history).links.has(target, replacement, issued),
    goes_back: (old @history).goes_back(target, replacement, issued),
  }

  claim attempt.may_leave(@standing(target), (old self).standing(replacement), steps_left)
  claim attempt.has_effect(result, @standing(target))
  claim if attempt.target.is_withdrawn() { steps_left.to_withdraw == old steps_left.to_withdraw }
  claim every other: TextId {
    other == target or @standing(other) == (old self).standing(other)
  }

  claim every a: TextId, b: TextId, date: Date {
    @history.links.has(a, b, date)
      == ((old @history).links.has(a, b, date)
        or (a == target and b == replacement and (date == issued or date == undated)))
  }

  claim if attempt.is_repeat { identical(self, old self) and steps_left == old steps_left }

  effect = @history.replace(target, replacement, issued, now, edit steps_left)
  if effect is :withdrew {
    @active.swap_remove(target)
    @held_back.swap_remove(target)
  }

  effect
}
