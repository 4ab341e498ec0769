// The rules for issues, ends and withdrawals, as they apply to one text. Only claims use these.
import ./dates { Date, Seconds, undated }
import ./history { Effect, Steps }
import ./notice { Arrival, Notice }

// All that a route knows of a text, apart from its links.
pub data Standing {
  first_feed: Text? = none,
  date: Date = undated,
  withdrawn_through: Date? = none,
  is_active: Bool = false,
  is_held_back: Bool = false,  // It has ended or is stale, but never came off the answers.
  ends: Date? = none,          // the agency's own, and only while it's active or held back
  ages_from: Date? = none,     // what its time until stale is measured from, only while it's active
}

pub spec fn Standing.withdraws(self, issued: Date) -> Bool {
  @withdrawn_through is some(through) and issued <= through
}

pub spec fn Standing.is_withdrawn(self) -> Bool { @withdraws(@date) }

pub spec fn Standing.has_ended(self) -> Bool {
  @first_feed is not none and not @is_active and not @is_withdrawn()
}

// It ended while it was up, or the poll that brought its latest issue took it off the answers.
pub spec fn Standing.has_come_off(self) -> Bool { @has_ended() and not @is_held_back }

// Neither a text's date nor its withdrawals ever go back, and an issue that came off stays off.
pub spec fn Standing.can_follow(self, earlier: Standing) -> Bool {
  @date >= earlier.date
    and (if earlier.withdrawn_through is some(through) { @withdraws(through) })
    and (if earlier.has_come_off() and @date == earlier.date { @has_come_off() or @is_withdrawn() })
}

pub spec fn Standing.is_due(self, now: Date, stale_after: Seconds?) -> Bool {
  if @ends is some(end) {
    @is_active and end <= now
  } else {
    @ages_from is some(start) and stale_after is some(seconds) and now - start >= seconds
  }
}

spec fn Standing.taken_down(self) -> Standing {
  Standing { ..self, is_active: false, is_held_back: false, ends: none, ages_from: none }
}

// Once the clock has been looked at.
pub spec fn Standing.at(self, now: Date, stale_after: Seconds?) -> Standing {
  if @is_due(now, stale_after) { @taken_down() } else { self }
}

// An entry is a new notice if no feed has carried its words, or if they're down, and it was issued
// later than all their copies and withdrawals.
pub spec fn Standing.is_new(self, issued: Date) -> Bool {
  @first_feed is none or (not @is_active and issued > @date and not @withdraws(issued))
}

// The latest issue sets the end, and between copies of it, the latest end that's given does.
pub spec fn Standing.takes_end_of(self, notice: Notice) -> Bool {
  @is_new(notice.issued)
    or notice.issued > @date
    or (notice.issued == @date
      and notice.ends is some(given)
      and if @ends is some(end) { given > end })
}

pub spec fn Standing.is_changed_by(self, notice: Notice) -> Bool {
  @first_feed is none
    or notice.issued > @date
    or ((@is_active or @is_held_back) and @takes_end_of(notice))
}

// Once a feed has carried an entry with these words.
pub spec fn Standing.after_entry(
  self,
  notice: Notice,
  arrival: Arrival,
  stale_after: Seconds?,
) -> Standing {
  Arrival { feed, now, was_up_before_poll } = arrival
  date = max(@date, notice.issued)
  may_be_up = (@is_active or @is_held_back or @is_new(notice.issued)) and not @withdraws(date)
  first_feed: Text? = if @is_new(notice.issued) { feed } else { @first_feed }
  next = Standing { ..self, first_feed, date }
  if not may_be_up or not @takes_end_of(notice) { return next }

  ages_from = if date == undated { now } else { date }
  up = Standing { ..next, is_active: true, is_held_back: false, ends: notice.ends, ages_from }
  if up.is_due(now, stale_after) and not was_up_before_poll {
    Standing { ..up.taken_down(), is_held_back: true, ends: notice.ends }
  } else {
    up.at(now, stale_after)
  }
}

// Over a poll, a notice comes off only if readers saw it, and always if they no longer do.
pub spec fn Standing.matches_answers(self, before_poll: Standing) -> Bool {
  if before_poll.is_active {
    not @is_held_back
  } else {
    not @has_come_off() or before_poll.came_off_under(@date)
  }
}

pub spec fn Standing.came_off_under(self, issued: Date) -> Bool {
  @has_come_off() and @date == issued
}

// After a poll, an end that it gave the latest issue keeps that up, or puts it up, unless it has
// passed or is too late.
pub spec fn Standing.honors_end_of(self, notice: Notice, before_poll: Standing, now: Date) -> Bool {
  is_too_late = @is_withdrawn() or before_poll.came_off_under(notice.issued)
  if notice.ends is some(given) and given > now and notice.issued == @date and not is_too_late {
    // It's only held back if this end had passed, and the clock has been set back since.
    @ends is some(end)
      and end >= given
      and (@is_active or (before_poll.is_held_back and before_poll.ends == end))
  }
}

// A replacement's attempt to withdraw its target.
pub spec data Attempt {
  target: Standing,  // as it was beforehand
  issued: Date,
  now: Date,
  is_repeat: Bool,  // A feed has carried this replacement before.
  goes_back: Bool,  // The replacement is its target, or a withdrawn, earlier version of it.
}

// The date through which it would withdraw its target's issues.
spec fn Attempt.reach(self) -> Date {
  if @issued == undated { max(@now, @target.date) } else { @issued }
}

// Whether it's new, and would withdraw more of them.
spec fn Attempt.reaches_further(self) -> Bool {
  not @is_repeat and @reach() >= @target.date and not @target.withdraws(@reach())
}

// Whether the target may be left as `after`. A replacement withdraws it as of its date, or its
// first arrival. One that goes back withdraws nothing, and nor need one that's withdrawn itself,
// once the poll has run out of steps for that kind of target.
pub spec fn Attempt.may_leave(
  self,
  after: Standing,
  replacement: Standing,
  steps_left: Steps,
) -> Bool {
  withdrawn = Standing { ..@target.taken_down(), withdrawn_through: @reach() }
  is_in_doubt = steps_left.have_run_out(@target.is_withdrawn()) and replacement.is_withdrawn()
  (after == withdrawn and @reaches_further() and not @goes_back)
    or (after == @target and (not @reaches_further() or @goes_back or is_in_doubt))
}

// Whether the effect tells the truth, if the target is left as `after`.
pub spec fn Attempt.has_effect(self, effect: Effect, after: Standing) -> Bool {
  (effect is :withdrew) == (after.is_withdrawn() and not @target.is_withdrawn())
    and (effect is :refused)
      == (not after.is_withdrawn() and (@reaches_further() or @target.date <= @issued))
}
