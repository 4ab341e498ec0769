// Which of a route's notices the feeds have said replace which, whether or not that took effect.

// Each replacement's text, and the texts of its targets.
pub type Links { targets: Map<Text, Set<Text>> = Map() }

pub fn Links.new() -> Links { Links {} }

pub fn Links.has(self, target: Str, replacement: Str) -> Bool {
  @targets.get(replacement) is some(targets) and targets.has(target)
}

pub fn Links.add(edit self, target: Str, replacement: Str) {
  @targets.get_or_insert(replacement, Set()).add(target)
}

// Whether a chain of replacements leads from `earlier` to `later`. It searches back from `later`.
pub fn Links.search(self, earlier: Str, later: Str) -> Bool {
  var seen = Set<Text>(), waiting: List<Text> = [later]
  seen.add(later)
  while waiting.pop() is some(version) {
    if version == earlier { return true }
    targets = @targets.get(version) else continue
    for target in targets {
      if seen.add(target) { waiting.push(target) }
    }
  }

  false
}
