part of links

pub proof fn dates_lead(links: Links, earlier: Version, later: Version) {
  require earlier.is_up_to(later)
  claim links.leads(earlier, later)
}

pub proof fn link_leads(links: Links, link: Link, earlier: Version, later: Version) {
  require links.holds(link), earlier.is_up_to(link.start()), link.end().is_up_to(later)
  claim links.leads(earlier, later)

  extends(links, earlier, link, later)
}

pub proof fn chains_join(links: Links, first: Version, middle: Version, last: Version) {
  require links.leads(first, middle), links.leads(middle, last)
  claim links.leads(first, last)

  prove every length: Length {
    if links.leads_within(middle, last, length.links) { links.leads(first, last) }
  } by {
    joins_within(links, first, middle, last, length.links)
  }
}

pub spec fn Links.includes(self, other: Links) -> Bool {
  opaque

  every link: Link {
    if other.holds(link) { @holds(link) }
  }
}

pub proof fn chains_last(fewer: Links, more: Links, earlier: Version, later: Version) {
  require more.includes(fewer)
  require fewer.leads(earlier, later)
  claim more.leads(earlier, later)

  prove every length: Length {
    if fewer.leads_within(earlier, later, length.links) { more.leads(earlier, later) }
  } by {
    lasts_within(fewer, more, earlier, later, length.links)
  }
}

pub proof fn chains_go_forward(links: Links, earlier: Version, later: Version) {
  require links.dates_rule_out(earlier.date, later.date)
  claim not links.leads(earlier, later)

  prove every length: Length { not links.leads_within(earlier, later, length.links) } by {
    goes_forward_within(links, earlier, later, length.links)
  }
}

// A chain between two texts ends with a replacement.
pub proof fn ends_with_a_link(links: Links, earlier: Version, later: Version) {
  require links.leads(earlier, later), earlier.id != later.id
  claim any link: Link { links.holds(link) and link.replacement == later.id }
}

// A search has reached that version, or one that's as good.
pub spec fn covers(seen: Map<TextId, Date>, version: Version, horizon: Date) -> Bool {
  seen.get(version.id) is some(date) and date >= min(version.date, horizon)
}

// The version isn't what's wanted, and the search has reached all that it replaced.
pub spec fn Links.is_done(
  self,
  version: Version,
  wanted: Version,
  seen: Map<TextId, Date>,
  horizon: Date,
) -> Bool {
  not wanted.is_up_to(version) and every link: Link {
    if @holds(link) and link.end().is_up_to(version) { covers(seen, link.start(), horizon) }
  }
}

proof fn chains_stay_inside(
  links: Links,
  seen: Map<TextId, Date>,
  horizon: Date,
  earlier: Version,
  later: Version,
) {
  require horizon >= links.newest, horizon >= earlier.date, covers(seen, later, horizon)
  require every id, date in seen { links.is_done(Version { id, date }, earlier, seen, horizon) }
  claim not links.leads(earlier, later)

  prove every length: Length { not links.leads_within(earlier, later, length.links) } by {
    stays_within(links, seen, horizon, earlier, later, length.links)
  }
}

proof fn stays_within(
  links: Links,
  seen: Map<TextId, Date>,
  horizon: Date,
  earlier: Version,
  later: Version,
  length: Int,
) {
  require horizon >= links.newest, horizon >= earlier.date, covers(seen, later, horizon)
  require every id, date in seen { links.is_done(Version { id, date }, earlier, seen, horizon) }
  decreases length
  claim not links.leads_within(earlier, later, length)

  if length > 0 {
    prove every link: Link {
      if links.holds(link) and link.end().is_up_to(later) {
        not links.leads_within(earlier, link.start(), length - 1)
      }
    } by {
      stays_within(links, seen, horizon, earlier, link.start(), length - 1)
    }
  }
}

proof fn has_length(links: Links, earlier: Version, later: Version, length: Length) {
  require links.leads_within(earlier, later, length.links)
  claim links.leads(earlier, later)
}

proof fn extends(links: Links, earlier: Version, link: Link, later: Version) {
  require links.leads(earlier, link.start()), links.holds(link), link.end().is_up_to(later)
  claim links.leads(earlier, later)

  prove every length: Length {
    if links.leads_within(earlier, link.start(), length.links) { links.leads(earlier, later) }
  } by {
    prove links.leads_within(earlier, link.start(), max(length.links, 0))
    has_length(links, earlier, later, Length { links: max(length.links, 0) + 1 })
  }
}

pub proof fn ends_later(links: Links, first: Version, middle: Version, last: Version) {
  require links.leads(first, middle), middle.is_up_to(last)
  claim links.leads(first, last)
}

proof fn joins_within(links: Links, first: Version, middle: Version, last: Version, length: Int) {
  require links.leads(first, middle), links.leads_within(middle, last, length)
  decreases length
  claim links.leads(first, last)

  if not middle.is_up_to(last) {
    prove every link: Link {
      if links.holds(link)
          and link.end().is_up_to(last)
          and links.leads_within(middle, link.start(), length - 1) {
        links.leads(first, last)
      }
    } by {
      joins_within(links, first, middle, link.start(), length - 1)
      extends(links, first, link, last)
    }
  }
}

proof fn lasts_within(fewer: Links, more: Links, earlier: Version, later: Version, length: Int) {
  require more.includes(fewer)
  require fewer.leads_within(earlier, later, length)
  decreases length
  claim more.leads(earlier, later)

  if not earlier.is_up_to(later) {
    prove every link: Link {
      if fewer.holds(link)
          and link.end().is_up_to(later)
          and fewer.leads_within(earlier, link.start(), length - 1) {
        more.leads(earlier, later)
      }
    } by {
      lasts_within(fewer, more, earlier, link.start(), length - 1)
      extends(more, earlier, link, later)
    }
  }
}

proof fn goes_forward_within(links: Links, earlier: Version, later: Version, length: Int) {
  require links.dates_rule_out(earlier.date, later.date)
  decreases length
  claim not links.leads_within(earlier, later, length)

  if length > 0 {
    prove every link: Link {
      if links.holds(link) and link.end().is_up_to(later) {
        not links.leads_within(earlier, link.start(), length - 1)
      }
    } by {
      goes_forward_within(links, earlier, link.start(), length - 1)
    }
  }
}
