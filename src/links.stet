// Which of a route's notices the feeds have said replace which, whether or not that took effect.
part proofs/links

// Each replacement's text, and the texts of its targets.
pub type Links { targets: Map<Text, Set<Text>> = Map() }

pub type Chain = found | absent | gave_up

pub fn Links.new() -> Links { Links {} }

pub fn Links.has(self, target: Str, replacement: Str) -> Bool {
  @targets.get(replacement) is some(targets) and targets.has(target)
}

// `has`, for a proof's texts, which have no size limit.
pub spec fn Links.joins(self, target: Str, replacement: Str) -> Bool {
  @targets.get(replacement) is some(targets) and targets.has(target)
}

// Whether the two are the same, or a chain of replacements leads from one to the other.
pub spec fn Links.leads(self, earlier: Str, later: Str) -> Bool {
  opaque

  any length: Length { @leads_within(earlier, later, length.links) }
}

pub spec data Length { links: Int }

pub spec fn Links.leads_within(self, earlier: Str, later: Str, links: Int) -> Bool {
  decreases links

  if earlier == later { return true }
  links > 0 and any target: Text {
    @joins(target, later) and @leads_within(earlier, target, links - 1)
  }
}

pub fn Links.add(edit self, target: Str, replacement: Str) {
  claim every a: Text, b: Text {
    @has(a, b) == ((old self).has(a, b) or (a == target and b == replacement))
  }

  @targets.get_or_insert(replacement, Set()).add(target)
}

// Looks for a chain of replacements from `earlier` to `later`, back from `later`. Each link that it
// follows takes a step.
pub fn Links.search(self, earlier: Str, later: Str, edit steps_left: Size) -> Chain {
  claim match result {
    :found => @leads(earlier, later)
    :absent => not @leads(earlier, later)
    :gave_up => steps_left == 0
  }

  var seen = Set<Text>(), waiting: List<Text> = [later]
  seen.add(later)
  proof leads_to_itself(self, later)
  while waiting.pop() is some(version) {
    invariant seen.has(later)
    invariant every text in waiting { @leads(text, later) }
    invariant every text in seen {
      waiting.has(text) or (text != earlier and @has_targets_in(text, seen))
    }

    if version == earlier { return :found }
    targets = @targets.get(version) else continue
    for target in targets {
      invariant seen.has(later)
      invariant every text in waiting { @leads(text, later) }
      invariant every text in seen {
        text == version or waiting.has(text) or (text != earlier and @has_targets_in(text, seen))
      }

      invariant every text in targets { _rest.has(text) or seen.has(text) }

      if steps_left == 0 { return :gave_up }
      steps_left -= 1
      proof link_leads(self, target, version)
      proof chains_join(self, target, version, later)
      if seen.add(target) { waiting.push(target) }
    }
  }

  proof chains_stay_inside(self, seen, earlier, later)
  :absent
}
