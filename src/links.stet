// Which of a route's notices the feeds have said replace which, whether or not that took effect.
part proofs/links

import ./dates { Date, undated }
import ./texts { TextId }

// A text as it was issued at a date.
pub data Version { id: TextId, date: Date }

// A replacement that's dated `issued`, of its target's issues up to and including `through`.
pub data Link { target: TextId, replacement: TextId, issued: Date, through: Date }

pub type Links {
  by_replacement: Map<TextId, List<Link>> = Map(),
  // The target, the replacement and the date of each entry that would only repeat a link.
  repeats: Set<(TextId, TextId, Date)> = Set(),
  newest: Date = undated,
  // No link leads from a later date than this to an earlier one. Only an undated link can.
  goes_back_from: Date = undated,
}
  claim every id, all in @by_replacement {
    every link in all { link.replacement == id }
  }

  claim every link: Link {
    if @holds(link) {
      @has(link.target, link.replacement, link.issued)
        and link.issued <= @newest
        and (link.through <= link.issued or link.through <= @goes_back_from)
    }
  }

  claim every a: TextId, b: TextId, issued: Date {
    if @has(a, b, issued) { @has(a, b, undated) }
  }

pub type Chain = found | absent | gave_up

pub fn Links.new() -> Links { Links {} }

// Whether that replacement has been carried at that date. If it's undated, any date will do.
pub fn Links.has(self, target: TextId, replacement: TextId, issued: Date) -> Bool {
  @repeats.has((target, replacement, issued))
}

pub spec fn Links.holds(self, link: Link) -> Bool {
  @by_replacement.get(link.replacement) is some(all) and all.has(link)
}

pub spec fn Version.is_up_to(self, later: Version) -> Bool {
  @id == later.id and @date <= later.date
}

pub spec fn Link.start(self) -> Version { Version { id: @target, date: @through } }
pub spec fn Link.end(self) -> Version { Version { id: @replacement, date: @issued } }

// Whether the two are the same text, or a chain of replacements leads from one to the other, in an
// order that their dates allow.
pub spec fn Links.leads(self, earlier: Version, later: Version) -> Bool {
  opaque

  any length: Length { @leads_within(earlier, later, length.links) }
}

pub spec data Length { links: Int }

pub spec fn Links.leads_within(self, earlier: Version, later: Version, links: Int) -> Bool {
  decreases links

  if earlier.is_up_to(later) { return true }
  links > 0 and any link: Link {
    @holds(link) and link.end().is_up_to(later) and @leads_within(earlier, link.start(), links - 1)
  }
}

// Whether the dates alone show that no chain leads from one date to the other.
pub fn Links.dates_rule_out(self, earlier: Date, later: Date) -> Bool {
  earlier > later and earlier > @goes_back_from
}

pub fn Links.add(edit self, link: Link) {
  claim every other: Link { @holds(other) == ((old self).holds(other) or other == link) }
  claim every a: TextId, b: TextId, issued: Date {
    @has(a, b, issued)
      == ((old self).has(a, b, issued)
        or (a == link.target
          and b == link.replacement
          and (issued == link.issued or issued == undated)))
  }

  claim if link.through == link.issued {
    every a: Date, b: Date { @dates_rule_out(a, b) == (old self).dates_rule_out(a, b) }
  }

  @by_replacement.get_or_insert(link.replacement, []).push(link)
  @repeats.add((link.target, link.replacement, link.issued))
  if link.issued != undated { @repeats.add((link.target, link.replacement, undated)) }
  @newest = max(@newest, link.issued)
  if link.through > link.issued { @goes_back_from = max(@goes_back_from, link.through) }
}

// Looks for a chain of replacements from `earlier` to `later`, back from `later`. Each link that it
// looks at takes a step.
pub fn Links.search(self, earlier: Version, later: Version, edit steps_left: Size) -> Chain {
  claim match result {
    :found => @leads(earlier, later)
    :absent => not @leads(earlier, later)
    :gave_up => steps_left == 0 and not @dates_rule_out(earlier.date, later.date)
  }

  if @dates_rule_out(earlier.date, later.date) {
    proof chains_go_forward(self, earlier, later)
    return :absent
  }

  // A text is visited again if it's reached at a later date. Beyond this one that finds nothing
  // new, so where nothing is dated, each text is visited once.
  horizon = max(@newest, earlier.date)

  var seen = Map<TextId, Date>(), waiting: List<Version> = [later]
  seen[later.id] = later.date
  proof dates_lead(self, later, later)
  while waiting.pop() is some(version) {
    invariant covers(seen, later, horizon)
    invariant every next in waiting { @leads(next, later) }
    invariant every id, date in seen {
      waiting.has(Version { id, date }) or @is_done(Version { id, date }, earlier, seen, horizon)
    }

    if version.id == earlier.id and version.date >= earlier.date {
      proof dates_lead(self, earlier, version)
      proof chains_join(self, earlier, version, later)
      return :found
    }

    all = @by_replacement.get(version.id) else continue
    for at, link in all {
      invariant covers(seen, later, horizon)
      invariant every next in waiting { @leads(next, later) }
      invariant every id, date in seen {
        Version { id, date } == version
          or waiting.has(Version { id, date })
          or @is_done(Version { id, date }, earlier, seen, horizon)
      }

      invariant every i in 0..at {
        all[i].issued > version.date or covers(seen, all[i].start(), horizon)
      }

      if steps_left == 0 { return :gave_up }
      steps_left -= 1
      if link.issued > version.date { continue }

      reached = Version { id: link.target, date: min(link.through, horizon) }
      if seen.get(reached.id) is some(date) and date >= reached.date { continue }
      proof link_leads(self, link, reached, version)
      proof chains_join(self, reached, version, later)
      seen[reached.id] = reached.date
      waiting.push(reached)
    }
  }

  proof chains_stay_inside(self, seen, horizon, earlier, later)
  :absent
}
