part of history

spec fn current_in(ages: Map<TextId, Age>, id: TextId) -> Version {
  Version { id, date: age_in(ages, id).date }
}

spec fn leads_to_latest(ages: Map<TextId, Age>, all: Links, withdrawn: Withdrawals) -> Bool {
  every id: TextId {
    all.leads(current_in(ages, id), current_in(ages, withdrawn.latest(id)))
  }
}

spec fn leads_past_cutoffs(ages: Map<TextId, Age>, all: Links) -> Bool {
  every id: TextId {
    if age_in(ages, id).cutoff is some(cutoff) {
      all.leads(Version { id, date: cutoff.through }, current_in(ages, cutoff.replacement))
    }
  }
}

spec fn marks_every_fork(forked: Set<TextId>, all: Links, withdrawn: Withdrawals) -> Bool {
  every link: Link {
    if all.holds(link) {
      withdrawn.latest(link.target) == withdrawn.latest(link.replacement)
        or forked.has(withdrawn.latest(link.replacement))
    }
  }
}

// A notice that isn't marked as forked is the latest version of all its earlier versions.
proof fn no_other_way_in(past: History, earlier: Version, later: Version) {
  claim if past.links.leads(earlier, later)
      and not past.forked.has(past.withdrawn.latest(later.id)) {
    past.withdrawn.latest(earlier.id) == past.withdrawn.latest(later.id)
  }

  prove every length: links.Length {
    if past.links.leads_within(earlier, later, length.links)
        and not past.forked.has(past.withdrawn.latest(later.id)) {
      past.withdrawn.latest(earlier.id) == past.withdrawn.latest(later.id)
    }
  } by {
    shares_latest(past, earlier, later, length.links)
  }
}

proof fn shares_latest(past: History, earlier: Version, later: Version, length: Int) {
  require past.links.leads_within(earlier, later, length),
    not past.forked.has(past.withdrawn.latest(later.id))
  decreases length
  claim past.withdrawn.latest(earlier.id) == past.withdrawn.latest(later.id)

  if not earlier.is_up_to(later) {
    prove every link: Link {
      if past.links.holds(link)
          and link.end().is_up_to(later)
          and past.links.leads_within(earlier, link.start(), length - 1) {
        past.withdrawn.latest(earlier.id) == past.withdrawn.latest(later.id)
      }
    } by {
      shares_latest(past, earlier, link.start(), length - 1)
    }
  }
}

proof fn leads_on_to_latest(past: History, id: TextId, date: Date) {
  require date <= past.date_of(id)
  claim past.links.leads(Version { id, date }, past.current(past.withdrawn.latest(id)))

  links.dates_lead(past.links, Version { id, date }, past.current(id))
  links.chains_join(
    past.links,
    Version { id, date },
    past.current(id),
    past.current(past.withdrawn.latest(id)),
  )
}

// A text's latest version, once a later copy has come.
spec fn latest_after_copy(age: Age, withdrawn: Withdrawals, text: TextId) -> TextId {
  if age.cutoff is some(cutoff) and age.date <= cutoff.through {
    withdrawn.latest(cutoff.replacement)
  } else {
    text
  }
}

proof fn dates_still_lead(
  before: Map<TextId, Age>,
  after: Map<TextId, Age>,
  all: Links,
  withdrawn: Withdrawals,
  text: TextId,
) {
  require leads_to_latest(before, all, withdrawn), leads_past_cutoffs(before, all)
  require every id: TextId {
    age_in(after, id).cutoff == age_in(before, id).cutoff
      and age_in(after, id).date >= age_in(before, id).date
      and (id == text or age_in(after, id).date == age_in(before, id).date)
  }

  claim leads_past_cutoffs(after, all)
  claim every id: TextId {
    id == text or all.leads(current_in(after, id), current_in(after, withdrawn.latest(id)))
  }

  claim all.leads(
    current_in(after, text),
    current_in(after, latest_after_copy(age_in(after, text), withdrawn, text)),
  )

  prove every id: TextId {
    all.leads(current_in(before, id), current_in(after, withdrawn.latest(id)))
  }

  prove every id: TextId {
    if age_in(after, id).cutoff is some(cutoff) {
      all.leads(Version { id, date: cutoff.through }, current_in(after, cutoff.replacement))
    }
  } by {
    if age_in(after, id).cutoff is some(cutoff) {
      links.ends_later(
        all,
        Version { id, date: cutoff.through },
        current_in(before, cutoff.replacement),
        current_in(after, cutoff.replacement),
      )
    }
  }

  issue = current_in(after, text)
  links.dates_lead(all, issue, issue)
  if age_in(before, text).cutoff is some(cutoff) and issue.date <= cutoff.through {
    last = Version { id: text, date: cutoff.through }
    replacement = current_in(before, cutoff.replacement)
    links.dates_lead(all, issue, last)
    links.chains_join(all, issue, last, replacement)

    // The copy leads to the replacement that withdraws it, and on to that one's latest version.
    links.chains_join(all, issue, replacement, current_in(after, withdrawn.latest(replacement.id)))
  }
}

proof fn still_leads_to_latest(
  old_ages: Map<TextId, Age>,
  old_links: Links,
  old_withdrawn: Withdrawals,
  ages: Map<TextId, Age>,
  new_links: Links,
  new_withdrawn: Withdrawals,
  link: Link,
) {
  require leads_to_latest(old_ages, old_links, old_withdrawn)
  require every id: TextId { age_in(ages, id).date == age_in(old_ages, id).date }
  require new_links.includes(old_links), new_links.holds(link)
  require link.issued <= age_in(ages, link.replacement).date
  require every id: TextId {
    new_withdrawn.latest(id) == old_withdrawn.latest(id)
      or (old_withdrawn.latest(id) == link.target
        and age_in(ages, link.target).date <= link.through
        and new_withdrawn.latest(id) == old_withdrawn.latest(link.replacement))
  }

  claim leads_to_latest(ages, new_links, new_withdrawn)

  // The old chains remain, and one that ended at the target goes on through the replacement.
  target = current_in(ages, link.target)
  replacement = current_in(ages, link.replacement)
  successor = current_in(ages, old_withdrawn.latest(link.replacement))
  prove every id: TextId {
    new_links.leads(current_in(ages, id), current_in(ages, new_withdrawn.latest(id)))
  } by {
    first = current_in(ages, id)
    links.chains_last(old_links, new_links, first, current_in(ages, old_withdrawn.latest(id)))
    if new_withdrawn.latest(id) != old_withdrawn.latest(id) {
      links.link_leads(new_links, link, target, replacement)
      links.chains_join(new_links, target, replacement, successor)
    }
  }
}

proof fn still_leads_past_cutoffs(
  old_ages: Map<TextId, Age>,
  old_links: Links,
  ages: Map<TextId, Age>,
  new_links: Links,
  link: Link,
) {
  require leads_past_cutoffs(old_ages, old_links)
  require new_links.includes(old_links), new_links.holds(link)
  require link.issued <= age_in(ages, link.replacement).date
  require every id: TextId {
    age_in(ages, id).date == age_in(old_ages, id).date
      and (age_in(ages, id).cutoff == age_in(old_ages, id).cutoff
        or (id == link.target
          and age_in(ages, id).cutoff
            == Cutoff { through: link.through, replacement: link.replacement }))
  }

  claim leads_past_cutoffs(ages, new_links)

  // The new link leads past the new cutoff, and the old chains remain.
  links.link_leads(new_links, link, link.start(), current_in(ages, link.replacement))
  prove every id: TextId {
    if age_in(old_ages, id).cutoff is some(cutoff) {
      new_links.leads(Version { id, date: cutoff.through }, current_in(ages, cutoff.replacement))
    }
  } by {
    if age_in(old_ages, id).cutoff is some(cutoff) {
      last = Version { id, date: cutoff.through }
      links.chains_last(old_links, new_links, last, current_in(ages, cutoff.replacement))
    }
  }
}
