part of links

pub proof fn link_leads(links: Links, target: TextId, replacement: TextId) {
  require links.has(target, replacement)
  claim links.leads(target, replacement)

  prove links.leads_within(target, target, 0)

  has_length(links, target, replacement, Length { links: 1 })
}

pub proof fn chains_join(links: Links, first: TextId, middle: TextId, last: TextId) {
  require links.leads(first, middle), links.leads(middle, last)
  claim links.leads(first, last)

  prove every length: Length {
    if links.leads_within(middle, last, length.links) { links.leads(first, last) }
  } by {
    joins_within(links, first, middle, last, length.links)
  }
}

pub spec fn Links.includes(self, other: Links) -> Bool {
  opaque

  every a: TextId, b: TextId {
    if other.has(a, b) { @has(a, b) }
  }
}

pub proof fn chains_last(fewer: Links, more: Links, earlier: TextId, later: TextId) {
  require more.includes(fewer)
  require fewer.leads(earlier, later)
  claim more.leads(earlier, later)

  prove every length: Length {
    if fewer.leads_within(earlier, later, length.links) { more.leads(earlier, later) }
  } by {
    lasts_within(fewer, more, earlier, later, length.links)
  }
}

pub spec fn Links.has_targets_in(self, replacement: TextId, ids: Set<TextId>) -> Bool {
  every target: TextId {
    if @has(target, replacement) { ids.has(target) }
  }
}

// A set that has the targets of all its members has their earlier versions too.
pub proof fn chains_stay_inside(links: Links, ids: Set<TextId>, earlier: TextId, later: TextId) {
  require ids.has(later), every id in ids { links.has_targets_in(id, ids) }
  claim if links.leads(earlier, later) { ids.has(earlier) }

  prove every length: Length {
    if links.leads_within(earlier, later, length.links) { ids.has(earlier) }
  } by {
    stays_within(links, ids, earlier, later, length.links)
  }
}

proof fn has_length(links: Links, earlier: TextId, later: TextId, length: Length) {
  require links.leads_within(earlier, later, length.links)
  claim links.leads(earlier, later)
}

proof fn extends(links: Links, earlier: TextId, target: TextId, later: TextId) {
  require links.leads(earlier, target), links.has(target, later)
  claim links.leads(earlier, later)

  prove every length: Length {
    if links.leads_within(earlier, target, length.links) { links.leads(earlier, later) }
  } by {
    prove links.leads_within(earlier, target, max(length.links, 0))
    has_length(links, earlier, later, Length { links: max(length.links, 0) + 1 })
  }
}

proof fn joins_within(links: Links, first: TextId, middle: TextId, last: TextId, length: Int) {
  require links.leads(first, middle), links.leads_within(middle, last, length)
  decreases length
  claim links.leads(first, last)

  if middle != last {
    prove every target: TextId {
      if links.has(target, last) and links.leads_within(middle, target, length - 1) {
        links.leads(first, last)
      }
    } by {
      joins_within(links, first, middle, target, length - 1)
      extends(links, first, target, last)
    }
  }
}

proof fn lasts_within(fewer: Links, more: Links, earlier: TextId, later: TextId, length: Int) {
  require more.includes(fewer)
  require fewer.leads_within(earlier, later, length)
  decreases length
  claim more.leads(earlier, later)

  if earlier != later {
    prove every target: TextId {
      if fewer.has(target, later) and fewer.leads_within(earlier, target, length - 1) {
        more.leads(earlier, later)
      }
    } by {
      lasts_within(fewer, more, earlier, target, length - 1)
      extends(more, earlier, target, later)
    }
  }
}

proof fn stays_within(links: Links, ids: Set<TextId>, earlier: TextId, later: TextId, length: Int) {
  require ids.has(later), every id in ids { links.has_targets_in(id, ids) }
  require links.leads_within(earlier, later, length)
  decreases length
  claim ids.has(earlier)

  if earlier != later {
    prove every target: TextId {
      if links.has(target, later) and links.leads_within(earlier, target, length - 1) {
        ids.has(earlier)
      }
    } by {
      stays_within(links, ids, earlier, target, length - 1)
    }
  }
}
