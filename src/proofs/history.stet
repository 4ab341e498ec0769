part of history

spec fn current_in(ages: Map<TextId, Age>, id: TextId) -> Version {
  Version { id, date: age_in(ages, id).date }
}

spec fn leads_to_latest(ages: Map<TextId, Age>, all: Links, withdrawn: Withdrawals) -> Bool {
  every id: TextId {
    all.leads(current_in(ages, id), current_in(ages, withdrawn.latest(id)))
  }
}

spec fn leads_past_cutoffs(ages: Map<TextId, Age>, all: Links) -> Bool {
  every id: TextId {
    if age_in(ages, id).cutoff is some(cutoff) {
      all.leads(Version { id, date: cutoff.through }, current_in(ages, cutoff.replacement))
    }
  }
}

spec fn marks_every_fork(forked: Set<TextId>, all: Links, withdrawn: Withdrawals) -> Bool {
  every link: Link {
    if all.holds(link) {
      withdrawn.latest(link.target) == withdrawn.latest(link.replacement)
        or forked.has(withdrawn.latest(link.replacement))
    }
  }
}

proof fn starts_at_latest() { claim leads_to_latest(Map(), Links.new(), Withdrawals.new()) }

// A notice that isn't marked as forked is the latest version of all its earlier versions.
proof fn no_other_way_in(past: History, earlier: Version, later: Version) {
  claim if past.links.leads(earlier, later)
      and not past.forked.has(past.withdrawn.latest(later.id)) {
    past.withdrawn.latest(earlier.id) == past.withdrawn.latest(later.id)
  }

  prove every length: links.Length {
    if past.links.leads_within(earlier, later, length.links)
        and not past.forked.has(past.withdrawn.latest(later.id)) {
      past.withdrawn.latest(earlier.id) == past.withdrawn.latest(later.id)
    }
  } by {
    shares_latest(past, earlier, later, length.links)
  }
}

proof fn shares_latest(past: History, earlier: Version, later: Version, length: Int) {
  require past.links.leads_within(earlier, later, length),
    not past.forked.has(past.withdrawn.latest(later.id))
  decreases length
  claim past.withdrawn.latest(earlier.id) == past.withdrawn.latest(later.id)

  if not earlier.is_up_to(later) {
    prove every link: Link {
      if past.links.holds(link)
          and link.end().is_up_to(later)
          and past.links.leads_within(earlier, link.start(), length - 1) {
        past.withdrawn.latest(earlier.id) == past.withdrawn.latest(later.id)
      }
    } by {
      shares_latest(past, earlier, link.start(), length - 1)
    }
  }
}
