// The notices of every route. It uses no ports, so its rules can be proved.
import ./notice { Notice }

pub type Board { routes: Map<Text, Route> = Map() }

// The keys are the notices' texts.
type Route { first_feeds: Map<Text, Text> = Map(), active: Set<Text> = Set() }

// What receiving a notice did. `earlier_feed` is the feed that first carried it, if it's a copy.
pub data Receipt { earlier_feed: Text? }

pub fn Board.new() -> Board { Board {} }

spec fn Board.is_active(self, route: Str, text: Str) -> Bool {
  @routes.get(route) is some(known) and known.active.has(text)
}

spec fn Board.first_feed(self, route: Str, text: Str) -> Text? {
  (try @routes.get(route)).first_feeds.get(text)
}

// Sorted, so that the answer doesn't depend on which feed was quickest.
pub fn Board.active_on(self, route: Str) -> List<Text> {
  claim every text: Text { result.has(text) == @is_active(route, text) }
  claim every text in result { result.count_of(text) == 1 }

  known = @routes.get(route) else return []
  known.active.keys().sorted()
}

pub fn Board.receive(edit self, feed: Str, notice: Notice) -> Receipt {
  claim @is_active(notice.route, notice.text)

  // The first feed to carry a notice keeps the credit.
  claim result.earlier_feed == (old self).first_feed(notice.route, notice.text)
  claim @first_feed(notice.route, notice.text) == (result.earlier_feed else feed)

  edit route = @routes.get_or_insert(notice.route, Route {})
  earlier_feed = copy route.first_feeds.get(notice.text)
  if earlier_feed is none { route.first_feeds[notice.text] = feed }
  route.active.add(notice.text)
  Receipt { earlier_feed }
}
