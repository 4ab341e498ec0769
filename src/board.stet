// The notices of every route. It uses no ports, so its rules can be proved.

pub type Board { routes: Map<Text, Set<Text>> = Map() }

pub fn Board.new() -> Board { Board {} }

pub fn Board.receive(edit self, route: Str, text: Str) {
  @routes.get_or_insert(route, Set()).add(text)
}

// Sorted, so that the answer doesn't depend on which feed was quickest.
pub fn Board.active_on(self, route: Str) -> List<Text> {
  active = @routes.get(route) else return []
  active.keys().sorted()
}
