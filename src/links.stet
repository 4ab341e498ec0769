// Which of a route's notices the feeds have said replace which, whether or not that took effect.
part proofs/links

import ./texts { TextId }

// Each replacement, and its targets.
pub type Links { targets: Map<TextId, Set<TextId>> = Map() }

pub type Chain = found | absent | gave_up

pub fn Links.new() -> Links { Links {} }

pub fn Links.has(self, target: TextId, replacement: TextId) -> Bool {
  @targets.get(replacement) is some(targets) and targets.has(target)
}

// Whether the two are the same, or a chain of replacements leads from one to the other.
pub spec fn Links.leads(self, earlier: TextId, later: TextId) -> Bool {
  opaque

  any length: Length { @leads_within(earlier, later, length.links) }
}

pub spec data Length { links: Int }

pub spec fn Links.leads_within(self, earlier: TextId, later: TextId, links: Int) -> Bool {
  decreases links

  if earlier == later { return true }
  links > 0 and any target: TextId {
    @has(target, later) and @leads_within(earlier, target, links - 1)
  }
}

pub fn Links.add(edit self, target: TextId, replacement: TextId) {
  claim every a: TextId, b: TextId {
    @has(a, b) == ((old self).has(a, b) or (a == target and b == replacement))
  }

  @targets.get_or_insert(replacement, Set()).add(target)
}

// Looks for a chain of replacements from `earlier` to `later`, back from `later`. Each link that it
// follows takes a step.
pub fn Links.search(self, earlier: TextId, later: TextId, edit steps_left: Size) -> Chain {
  claim match result {
    :found => @leads(earlier, later)
    :absent => not @leads(earlier, later)
    :gave_up => steps_left == 0
  }

  var seen = Set<TextId>(), waiting: List<TextId> = [later]
  seen.add(later)
  while waiting.pop() is some(version) {
    invariant seen.has(later)
    invariant every id in waiting { @leads(id, later) }
    invariant every id in seen {
      waiting.has(id) or (id != earlier and @has_targets_in(id, seen))
    }

    if version == earlier { return :found }
    targets = @targets.get(version) else continue
    for target in targets {
      invariant seen.has(later)
      invariant every id in waiting { @leads(id, later) }
      invariant every id in seen {
        id == version or waiting.has(id) or (id != earlier and @has_targets_in(id, seen))
      }

      invariant every id in targets { _rest.has(id) or seen.has(id) }

      if steps_left == 0 { return :gave_up }
      steps_left -= 1
      proof link_leads(self, target, version)
      proof chains_join(self, target, version, later)
      if seen.add(target) { waiting.push(target) }
    }
  }

  proof chains_stay_inside(self, seen, earlier, later)
  :absent
}
