part of links

pub proof fn leads_to_itself(links: Links, text: Str) {
  about links.leads(text, text)
  claim links.leads(text, text)
}

pub proof fn link_leads(links: Links, target: Text, replacement: Str) {
  require links.joins(target, replacement)
  claim links.leads(target, replacement)

  prove links.leads_within(target, target, 0)

  has_length(links, target, replacement, Length { links: 1 })
}

pub proof fn chains_join(links: Links, first: Str, middle: Str, last: Str) {
  require links.leads(first, middle), links.leads(middle, last)
  claim links.leads(first, last)

  prove every length: Length {
    if links.leads_within(middle, last, length.links) { links.leads(first, last) }
  } by {
    joins_within(links, first, middle, last, length.links)
  }
}

pub spec fn Links.includes(self, other: Links) -> Bool {
  opaque

  every a: Text, b: Text {
    if other.joins(a, b) { @joins(a, b) }
  }
}

pub proof fn chains_last(fewer: Links, more: Links, earlier: Str, later: Str) {
  require more.includes(fewer)
  require fewer.leads(earlier, later)
  claim more.leads(earlier, later)

  prove every length: Length {
    if fewer.leads_within(earlier, later, length.links) { more.leads(earlier, later) }
  } by {
    lasts_within(fewer, more, earlier, later, length.links)
  }
}

pub spec fn Links.has_targets_in(self, replacement: Str, texts: Set<Text>) -> Bool {
  every target: Text {
    if @joins(target, replacement) { texts.has(target) }
  }
}

// A set that has the targets of all its members has their earlier versions too.
pub proof fn chains_stay_inside(links: Links, texts: Set<Text>, earlier: Str, later: Str) {
  require texts.has(later), every text in texts { links.has_targets_in(text, texts) }
  claim if links.leads(earlier, later) { texts.has(earlier) }

  prove every length: Length {
    if links.leads_within(earlier, later, length.links) { texts.has(earlier) }
  } by {
    stays_within(links, texts, earlier, later, length.links)
  }
}

proof fn has_length(links: Links, earlier: Str, later: Str, length: Length) {
  require links.leads_within(earlier, later, length.links)
  claim links.leads(earlier, later)
}

proof fn extends(links: Links, earlier: Str, target: Text, later: Str) {
  require links.leads(earlier, target), links.joins(target, later)
  claim links.leads(earlier, later)

  prove every length: Length {
    if links.leads_within(earlier, target, length.links) { links.leads(earlier, later) }
  } by {
    prove links.leads_within(earlier, target, max(length.links, 0))
    has_length(links, earlier, later, Length { links: max(length.links, 0) + 1 })
  }
}

proof fn joins_within(links: Links, first: Str, middle: Str, last: Str, length: Int) {
  require links.leads(first, middle), links.leads_within(middle, last, length)
  decreases length
  claim links.leads(first, last)

  if middle != last {
    prove every target: Text {
      if links.joins(target, last) and links.leads_within(middle, target, length - 1) {
        links.leads(first, last)
      }
    } by {
      joins_within(links, first, middle, target, length - 1)
      extends(links, first, target, last)
    }
  }
}

proof fn lasts_within(fewer: Links, more: Links, earlier: Str, later: Str, length: Int) {
  require more.includes(fewer)
  require fewer.leads_within(earlier, later, length)
  decreases length
  claim more.leads(earlier, later)

  if earlier != later {
    prove every target: Text {
      if fewer.joins(target, later) and fewer.leads_within(earlier, target, length - 1) {
        more.leads(earlier, later)
      }
    } by {
      lasts_within(fewer, more, earlier, target, length - 1)
      extends(more, earlier, target, later)
    }
  }
}

proof fn stays_within(links: Links, texts: Set<Text>, earlier: Str, later: Str, length: Int) {
  require texts.has(later), every text in texts { links.has_targets_in(text, texts) }
  require links.leads_within(earlier, later, length)
  decreases length
  claim texts.has(earlier)

  if earlier != later {
    prove every target: Text {
      if links.joins(target, later) and links.leads_within(earlier, target, length - 1) {
        texts.has(earlier)
      }
    } by {
      stays_within(links, texts, earlier, target, length - 1)
    }
  }
}
