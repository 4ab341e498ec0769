part of history

proof fn starts_at_latest() { claim leads_to_latest(Links.new(), Withdrawals.new()) }

// A notice that isn't marked as forked is the latest version of all its earlier versions.
proof fn no_other_way_in(past: History, earlier: Version, later: Version) {
  claim if past.links.leads(earlier, later)
      and not past.forked.has(past.withdrawn.latest(later.id)) {
    past.withdrawn.latest(earlier.id) == past.withdrawn.latest(later.id)
  }

  prove every length: links.Length {
    if past.links.leads_within(earlier, later, length.links)
        and not past.forked.has(past.withdrawn.latest(later.id)) {
      past.withdrawn.latest(earlier.id) == past.withdrawn.latest(later.id)
    }
  } by {
    shares_latest(past, earlier, later, length.links)
  }
}

proof fn shares_latest(past: History, earlier: Version, later: Version, length: Int) {
  require past.links.leads_within(earlier, later, length),
    not past.forked.has(past.withdrawn.latest(later.id))
  decreases length
  claim past.withdrawn.latest(earlier.id) == past.withdrawn.latest(later.id)

  if not earlier.is_up_to(later) {
    prove every link: Link {
      if past.links.holds(link)
          and link.end().is_up_to(later)
          and past.links.leads_within(earlier, link.start(), length - 1) {
        past.withdrawn.latest(earlier.id) == past.withdrawn.latest(later.id)
      }
    } by {
      shares_latest(past, earlier, link.start(), length - 1)
    }
  }
}

proof fn still_leads_to_latest(
  old_links: Links,
  old_withdrawn: Withdrawals,
  new_links: Links,
  new_withdrawn: Withdrawals,
  link: Link,
) {
  require leads_to_latest(old_links, old_withdrawn)
  require new_links.includes(old_links), new_links.holds(link), link.issued == undated
  require every id: TextId {
    new_withdrawn.latest(id) == old_withdrawn.latest(id)
      or (old_withdrawn.latest(id) == link.target
        and new_withdrawn.latest(id) == old_withdrawn.latest(link.replacement))
  }

  claim leads_to_latest(new_links, new_withdrawn)

  // The new link leads from the target to the replacement, and on to its latest version.
  target = current(link.target)
  replacement = current(link.replacement)
  successor = current(old_withdrawn.latest(link.replacement))
  links.link_leads(new_links, link, target, replacement)
  links.chains_last(old_links, new_links, replacement, successor)
  links.chains_join(new_links, target, replacement, successor)

  // The old chains remain, and one that ended at the target goes on through the replacement.
  prove every id: TextId {
    new_links.leads(current(id), current(new_withdrawn.latest(id)))
  } by {
    links.chains_last(old_links, new_links, current(id), current(old_withdrawn.latest(id)))
    if old_withdrawn.latest(id) == link.target {
      links.chains_join(new_links, current(id), target, successor)
    }
  }
}
