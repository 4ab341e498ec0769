// The dates of one route's notices, which have replaced which, and which are withdrawn as a result.
part proofs/history

import ./dates { Date, undated }
import ./links { Link, Links, Version }
import ./texts { TextId }
import ./withdrawals { Withdrawals }

pub type History {
  ages: Map<TextId, Age> = Map(),
  pub readonly links: Links = Links.new(),
  // `ages` says what's withdrawn. These two usually save a search for whether that goes back.
  withdrawn: Withdrawals = Withdrawals.new(),
  // The notices that may be a later version of a notice whose latest version is another.
  forked: Set<TextId> = Set(),
}
  claim every id: TextId { @withdrawn.has(id) == age_in(@ages, id).is_withdrawn() }

  // Never both: a replacement's issue is withdrawn, or those of its target up to that date are.
  claim every target: TextId, replacement: TextId, issued: Date {
    if @links.has(target, replacement, issued) {
      target == replacement
        or age_in(@ages, target).date > issued
        or age_in(@ages, target).withdraws(issued)
        or age_in(@ages, replacement).withdraws(issued)
    }
  }

  claim leads_to_latest(@ages, @links, @withdrawn)
  claim leads_past_cutoffs(@ages, @links)
  claim marks_every_fork(@forked, @links, @withdrawn)

// `date` is the latest among a text's copies.
data Age { date: Date = undated, cutoff: Cutoff? = none }

// A text's issues up to and including `through` are withdrawn.
data Cutoff { through: Date, replacement: TextId }

fn age_in(ages: Map<TextId, Age>, id: TextId) -> Age { ages.get(id) else Age {} }

fn Age.withdraws(self, issued: Date) -> Bool {
  @cutoff is some(cutoff) and issued <= cutoff.through
}

fn Age.is_withdrawn(self) -> Bool { @withdraws(@date) }

// Readers wait while a poll is applied, so its searches may only look at so many links. Those for
// targets that are withdrawn already have their own allowance, so that they can't leave another up.
pub data Steps { to_withdraw: Size, to_withdraw_again: Size }

pub spec fn Steps.have_run_out(self, is_target_withdrawn: Bool) -> Bool {
  if is_target_withdrawn { @to_withdraw_again == 0 } else { @to_withdraw == 0 }
}

// What happened to a notice's target.
pub type Effect =
  | nothing  // There's no target, it was withdrawn already, or it's a later issue.
  | withdrew
  | refused  // The notice is, or may be, an earlier version of its target, so the target stays.

pub fn History.new() -> History {
  claim every id: TextId {
    result.date_of(id) == undated and result.withdrawn_through(id) is none
  }

  claim every a: TextId, b: TextId, issued: Date { not result.links.has(a, b, issued) }

  History {}
}

pub fn History.date_of(self, id: TextId) -> Date { age_in(@ages, id).date }

pub spec fn History.withdrawn_through(self, id: TextId) -> Date? {
  age_in(@ages, id).cutoff?.through
}

pub fn History.withdraws(self, id: TextId, issued: Date) -> Bool {
  age_in(@ages, id).withdraws(issued)
}

pub fn History.is_withdrawn(self, id: TextId) -> Bool { age_in(@ages, id).is_withdrawn() }

pub spec fn History.current(self, id: TextId) -> Version { current_in(@ages, id) }

// A text that isn't withdrawn, and is this one or a later version of it.
pub spec fn History.successor_of(self, id: TextId) -> TextId { @withdrawn.latest(id) }

pub proof fn has_a_successor(past: History, id: TextId) {
  claim not past.is_withdrawn(past.successor_of(id))
  claim past.links.leads(past.current(id), past.current(past.successor_of(id)))
  claim past.successor_of(id) == id
    or any target: TextId { past.links.has(target, past.successor_of(id), undated) }

  if past.successor_of(id) != id {
    links.ends_with_a_link(past.links, past.current(id), past.current(past.successor_of(id)))
  }
}

// Records a copy that's later than the others. If it's later than the text's withdrawals too, the
// text is no longer withdrawn.
pub fn History.redate(edit self, text: TextId, issued: Date) {
  proved require issued > @date_of(text)
  claim identical(@links, old @links)
  claim every id: TextId {
    @date_of(id) == (if id == text { issued } else { (old self).date_of(id) })
      and @withdrawn_through(id) == (old self).withdrawn_through(id)
  }

  edit age = @ages.get_or_insert(text, Age {})
  age.date = issued
  cutoff = age.cutoff
  proof dates_still_lead(old @ages, @ages, @links, @withdrawn, text)
  if @withdrawn.has(text) and cutoff is some(Cutoff { through, replacement }) {
    // Even if this issue is withdrawn too, that may be by another replacement.
    before = @withdrawn.find_latest(text)
    after = if issued <= through { @withdrawn.find_latest(replacement) } else { text }
    if after != before {
      @withdrawn.renew(text)
      if after != text { @withdrawn.add(text, after) }
      @forked.add(before)
      @forked.add(after)
    }
  }
}

// Feeds lag, so the replacement may itself have been replaced by now. Its latest version then takes
// the target's place.
pub fn History.replace(
  edit self,
  target: TextId,
  replacement: TextId,
  issued: Date,
  now: Date,
  edit steps: Steps,
) -> Effect {
  proved require issued <= @date_of(replacement)
  spec before = old self
  spec is_repeat = before.links.has(target, replacement, issued)
  spec goes_back = before.goes_back(target, replacement, issued)
  spec reach = if issued == undated { max(now, before.date_of(target)) } else { issued }
  spec is_due = not is_repeat
    and reach >= before.date_of(target)
    and not (before.withdrawn_through(target) is some(earlier) and earlier >= reach)
  spec may_search = before.is_withdrawn(replacement)
    and not before.links.dates_rule_out(issued, before.date_of(target))

  claim every id: TextId {
    @date_of(id) == (old self).date_of(id)
      and (id == target or @withdrawn_through(id) == (old self).withdrawn_through(id))
  }

  claim (@withdrawn_through(target) == reach and is_due and not goes_back)
    or (@withdrawn_through(target) == (old self).withdrawn_through(target)
      and (not is_due
        or goes_back
        or (may_search and steps.have_run_out(before.is_withdrawn(target)))))
  claim if before.is_withdrawn(target) { steps.to_withdraw == old steps.to_withdraw }

  claim (result is :withdrew) == (@is_withdrawn(target) and not (old self).is_withdrawn(target))
  claim (result is :refused)
    == (not @is_withdrawn(target) and (is_due or @date_of(target) <= issued))

  claim every a: TextId, b: TextId, date: Date {
    @links.has(a, b, date)
      == ((old @links).has(a, b, date)
        or (a == target and b == replacement and (date == issued or date == undated)))
  }

  claim every link: Link {
    @links.holds(link)
      == (before.links.holds(link)
        or (not is_repeat and link == Link { target, replacement, issued, through: reach }))
  }

  claim if is_repeat { identical(self, old self) and steps == old steps }

  age = age_in(@ages, target)
  if @links.has(target, replacement, issued) {
    return if age.is_withdrawn() or age.date > issued { :nothing } else { :refused }
  }

  // The clock may have been set back since the target's latest issue arrived.
  through = if issued == undated { max(now, age.date) } else { issued }
  link = Link { target, replacement, issued, through }
  reaches_further = through >= age.date and not age.withdraws(through)
  edit steps_left = if age.is_withdrawn() { steps.to_withdraw_again } else { steps.to_withdraw }
  is_applied = reaches_further and not @may_go_back(link, edit steps_left)
  effect: Effect = if age.is_withdrawn() or not reaches_further {
    :nothing
  } else if is_applied {
    :withdrew
  } else {
    :refused
  }

  if is_applied {
    @ages[target] = Age { ..age, cutoff: Cutoff { through, replacement } }
  }

  successor = @withdrawn.find_latest(replacement)
  if effect is :withdrew {
    @withdrawn.add(target, successor)
    if @forked.swap_remove(target) { @forked.add(successor) }
  } else if @withdrawn.find_latest(target) != successor {
    @forked.add(successor)
  }

  @links.add(link)
  proof still_leads_to_latest(
    old @ages,
    old @links,
    old @withdrawn,
    @ages,
    @links,
    @withdrawn,
    link,
  )
  proof still_leads_past_cutoffs(old @ages, old @links, @ages, @links, link)
  effect
}

// The replacement is its target, or it's withdrawn, and that issue is an earlier version of it.
pub spec fn History.goes_back(self, target: TextId, replacement: TextId, issued: Date) -> Bool {
  target == replacement
    or (@is_withdrawn(replacement)
      and @links.leads(Version { id: replacement, date: issued }, @current(target)))
}

// If going back can't be ruled out in the steps that are left, it's safer to say yes, and leave the
// target up.
fn History.may_go_back(self, link: Link, edit steps_left: Size) -> Bool {
  proved require link.issued <= @date_of(link.replacement)
  claim if @goes_back(link.target, link.replacement, link.issued) { result }
  claim if result {
    @goes_back(link.target, link.replacement, link.issued)
      or (steps_left == 0
        and @is_withdrawn(link.replacement)
        and not @links.dates_rule_out(link.issued, @date_of(link.target)))
  }

  claim if not result { @withdrawn.latest(link.replacement) != link.target }

  Link { target, replacement, issued, .. } = link
  successor = @withdrawn.latest(replacement)
  proof leads_on_to_latest(self, replacement, issued)
  if successor == target { return true }
  if successor == replacement { return false }

  earlier = Version { id: replacement, date: issued }
  later = Version { id: target, date: @date_of(target) }
  proof no_other_way_in(self, earlier, later)
  latest = @withdrawn.latest(target)
  (latest == successor or @forked.has(latest))
    and @links.search(earlier, later, edit steps_left) is not :absent
}
