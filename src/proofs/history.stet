part of history

proof fn starts_at_latest() { claim leads_to_latest(Links.new(), Withdrawals.new()) }

// A notice that isn't marked as forked is the latest version of all its earlier versions.
proof fn no_other_way_in(past: History, earlier: TextId, later: TextId) {
  claim if past.links.leads(earlier, later)
      and not past.withdrawn.has(later)
      and not past.forked.has(later) {
    past.withdrawn.latest(earlier) == later
  }

  prove every length: links.Length {
    if past.links.leads_within(earlier, later, length.links)
        and not past.forked.has(past.withdrawn.latest(later)) {
      past.withdrawn.latest(earlier) == past.withdrawn.latest(later)
    }
  } by {
    shares_latest(past, earlier, later, length.links)
  }
}

proof fn shares_latest(past: History, earlier: TextId, later: TextId, length: Int) {
  require past.links.leads_within(earlier, later, length),
    not past.forked.has(past.withdrawn.latest(later))
  decreases length
  claim past.withdrawn.latest(earlier) == past.withdrawn.latest(later)

  if earlier != later {
    prove every target: TextId {
      if past.links.has(target, later) and past.links.leads_within(earlier, target, length - 1) {
        past.withdrawn.latest(earlier) == past.withdrawn.latest(later)
      }
    } by {
      shares_latest(past, earlier, target, length - 1)
    }
  }
}

proof fn still_leads_to_latest(
  old_links: Links,
  old_withdrawn: Withdrawals,
  new_links: Links,
  new_withdrawn: Withdrawals,
  target: TextId,
  replacement: TextId,
) {
  require leads_to_latest(old_links, old_withdrawn)
  require new_links.includes(old_links), new_links.has(target, replacement)
  require every id: TextId {
    new_withdrawn.latest(id) == old_withdrawn.latest(id)
      or (old_withdrawn.latest(id) == target
        and new_withdrawn.latest(id) == old_withdrawn.latest(replacement))
  }

  claim leads_to_latest(new_links, new_withdrawn)

  // The new link leads from the target to the replacement, and on to its latest version.
  links.link_leads(new_links, target, replacement)
  links.chains_last(old_links, new_links, replacement, old_withdrawn.latest(replacement))
  links.chains_join(new_links, target, replacement, old_withdrawn.latest(replacement))

  // The old chains remain, and one that ended at the target goes on through the replacement.
  prove every id: TextId { new_links.leads(id, new_withdrawn.latest(id)) } by {
    links.chains_last(old_links, new_links, id, old_withdrawn.latest(id))
    if old_withdrawn.latest(id) == target {
      links.chains_join(new_links, id, target, old_withdrawn.latest(replacement))
    }
  }
}
