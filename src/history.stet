// Which of one route's notices have replaced which, and which are withdrawn as a result.
part proofs/history

import ./dates { Date, undated }
import ./links { Link, Links, Version }
import ./texts { TextId }
import ./withdrawals { Withdrawals }

pub type History {
  pub readonly withdrawn: Withdrawals = Withdrawals.new(),
  pub readonly links: Links = Links.new(),
  // The notices that may be a later version of a notice whose latest version is another.
  forked: Set<TextId> = Set(),
}
  // Never both: a replacement or its target is withdrawn.
  claim every target: TextId, replacement: TextId {
    if @links.has(target, replacement, undated) {
      target == replacement or @withdrawn.has(target) or @withdrawn.has(replacement)
    }
  }

  claim leads_to_latest(@links, @withdrawn)
  claim marks_every_fork(@forked, @links, @withdrawn)

fn current(id: TextId) -> Version { Version { id, date: undated } }

spec fn leads_to_latest(all: Links, withdrawn: Withdrawals) -> Bool {
  every id: TextId { all.leads(current(id), current(withdrawn.latest(id))) }
}

spec fn marks_every_fork(forked: Set<TextId>, all: Links, withdrawn: Withdrawals) -> Bool {
  every target: TextId, replacement: TextId {
    if all.has(target, replacement, undated) {
      withdrawn.latest(target) == withdrawn.latest(replacement)
        or forked.has(withdrawn.latest(replacement))
    }
  }
}

// What happened to the notice's target.
pub type Effect =
  | nothing  // There's no target, or it was withdrawn already.
  | withdrew
  | refused  // The notice is, or may be, an earlier version of its target, so the target stays.

pub fn History.new() -> History {
  proof starts_at_latest()
  History {}
}

// Feeds lag, so the replacement may itself have been replaced by now. Its latest version then takes
// the target's place.
pub fn History.replace(
  edit self,
  target: TextId,
  replacement: TextId,
  now: Date,
  edit steps_left: Size,
) -> Effect {
  claim every a: TextId, b: TextId {
    @links.has(a, b, undated)
      == ((old @links).has(a, b, undated) or (a == target and b == replacement))
  }

  claim every id: TextId {
    @withdrawn.has(id) == ((old @withdrawn).has(id) or (id == target and result is :withdrew))
  }

  claim (result is :nothing) == (old @withdrawn).has(target)
  claim if (old self).goes_back(target, replacement) { result is not :withdrew }
  claim if result is :refused {
    (old self).goes_back(target, replacement)
      or steps_left == 0
      or (old @links).has(target, replacement, undated)
  }

  claim if (old @links).has(target, replacement, undated) {
    identical(self, old self) and steps_left == old steps_left
  }

  if @links.has(target, replacement, undated) {
    return if @withdrawn.has(target) { :nothing } else { :refused }
  }

  effect: Effect = if @withdrawn.has(target) {
    :nothing
  } else if @may_go_back(target, replacement, edit steps_left) {
    :refused
  } else {
    :withdrew
  }

  successor = @withdrawn.find_latest(replacement)
  if effect is :withdrew {
    @withdrawn.add(target, successor)
    if @forked.swap_remove(target) { @forked.add(successor) }
  } else if @withdrawn.find_latest(target) != successor {
    @forked.add(successor)
  }

  link = Link { target, replacement, issued: undated, through: now }
  @links.add(link)
  proof still_leads_to_latest(old @links, old @withdrawn, @links, @withdrawn, link)
  effect
}

// The replacement is its target, or a withdrawn, earlier version of it.
pub spec fn History.goes_back(self, target: TextId, replacement: TextId) -> Bool {
  target == replacement
    or (@withdrawn.has(replacement) and @links.leads(current(replacement), current(target)))
}

// If going back can't be ruled out in the steps that are left, it's safer to say yes, and leave the
// target up.
fn History.may_go_back(self, target: TextId, replacement: TextId, edit steps_left: Size) -> Bool {
  claim if @goes_back(target, replacement) and not @withdrawn.has(target) { result }
  claim if result {
    @goes_back(target, replacement) or (steps_left == 0 and @withdrawn.has(replacement))
  }

  claim if not result { @withdrawn.latest(replacement) != target }

  proof no_other_way_in(self, current(replacement), current(target))
  if @withdrawn.latest(replacement) == target { return true }

  @withdrawn.has(replacement)
    and @forked.has(target)
    and @links.search(current(replacement), current(target), edit steps_left) is not :absent
}
