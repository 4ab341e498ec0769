// Which of a route's notices the feeds have said replace which, whether or not that took effect.

// Each replacement's text, and the texts of its targets.
pub type Links { targets: Map<Text, Set<Text>> = Map() }

pub type Chain = found | absent | gave_up

pub fn Links.new() -> Links { Links {} }

pub fn Links.has(self, target: Str, replacement: Str) -> Bool {
  @targets.get(replacement) is some(targets) and targets.has(target)
}

pub fn Links.add(edit self, target: Str, replacement: Str) {
  @targets.get_or_insert(replacement, Set()).add(target)
}

// Looks for a chain of replacements from `earlier` to `later`, back from `later`. Each link that it
// follows takes a step.
pub fn Links.search(self, earlier: Str, later: Str, edit steps_left: Size) -> Chain {
  var seen = Set<Text>(), waiting: List<Text> = [later]
  seen.add(later)
  while waiting.pop() is some(version) {
    if version == earlier { return :found }
    targets = @targets.get(version) else continue
    for target in targets {
      if steps_left == 0 { return :gave_up }
      steps_left -= 1
      if seen.add(target) { waiting.push(target) }
    }
  }

  :absent
}
