// The notices of every route. It uses no ports, so its rules can be proved.
import ./links { Links }
import ./notice { Notice }
import ./withdrawals { Withdrawals }

// Readers wait while a poll is applied, so this limits how many links its searches may follow.
// Careful: saved polls are replayed under this limit, so another could give another board.
const steps_per_poll = 1_000_000

pub type Board { routes: Map<Text, Route> = Map() }
  // A withdrawn notice never becomes active again.
  claim every method {
    every route: Text, text: Text {
      if (old self).is_withdrawn(route, text) {
        @is_withdrawn(route, text) and not @is_active(route, text)
      }
    }
  }

// The keys are the notices' texts.
type Route {
  first_feeds: Map<Text, Text> = Map(),
  active: Set<Text> = Set(),
  withdrawn: Withdrawals = Withdrawals.new(),
  links: Links = Links.new(),
  // The active notices that may be a later version of a notice whose latest version is another.
  forked: Set<Text> = Set(),
}
  claim every text in @active { @first_feeds.has(text) and not @withdrawn.has(text) }
  claim every text, _ in @first_feeds { @active.has(text) or @withdrawn.has(text) }

  // Readers see the latest version of each withdrawn notice.
  claim every text: Text {
    if @withdrawn.has(text) { @active.has(@withdrawn.latest(text)) }
  }

// What receiving a notice did.
pub data Receipt {
  earlier_feed: Text?,  // the feed that first carried it, if it's a copy
  is_active: Bool,
  effect: Effect,
}

// What happened to the notice's target.
pub type Effect =
  | nothing  // There's no target, or it was withdrawn already.
  | withdrew
  | refused  // The notice is an earlier version of its target, so the target has to stay.

pub fn Board.new() -> Board { Board {} }

spec fn Board.is_active(self, route: Str, text: Str) -> Bool {
  @routes.get(route) is some(known) and known.active.has(text)
}

pub fn Board.is_withdrawn(self, route: Str, text: Str) -> Bool {
  @routes.get(route) is some(known) and known.withdrawn.has(text)
}

spec fn Board.first_feed(self, route: Str, text: Str) -> Text? {
  (try @routes.get(route)).first_feeds.get(text)
}

// Sorted, so that the answer doesn't depend on which feed was quickest.
pub fn Board.active_on(self, route: Str) -> List<Text> {
  claim every text: Text { result.has(text) == @is_active(route, text) }
  claim every text in result { result.count_of(text) == 1 }

  known = @routes.get(route) else return []
  known.active.keys().sorted()
}

// Whether receiving the notice could change anything.
pub fn Board.is_news(self, notice: Notice) -> Bool {
  known = @routes.get(notice.route) else return true
  not known.first_feeds.has(notice.text)
    or (notice.target is some(target) and not known.links.has(target, notice.text))
}

// Applies one poll's notices in order.
pub fn Board.receive_all(edit self, feed: Str, notices: [Notice]) -> List<Receipt> {
  claim result.size == notices.size

  var steps_left: Size = steps_per_poll, receipts = List<Receipt>()
  for notice in notices { receipts.push(@receive(feed, notice, edit steps_left)) }
  receipts
}

fn Board.receive(edit self, feed: Str, notice: Notice, edit steps_left: Size) -> Receipt {
  // A notice is active unless it had been withdrawn, and then its target is withdrawn.
  claim @is_active(notice.route, notice.text)
    == not (old self).is_withdrawn(notice.route, notice.text)
  claim if notice.target is some(target)
      and target != notice.text
      and @is_active(notice.route, notice.text) {
    @is_withdrawn(notice.route, target) and not @is_active(notice.route, target)
  }

  // No other notice appears, or is withdrawn.
  claim every route: Text, text: Text {
    if route != notice.route or (text != notice.text and text != notice.target) {
      @is_active(route, text) == (old self).is_active(route, text)
        and @is_withdrawn(route, text) == (old self).is_withdrawn(route, text)
    }
  }

  // No replacement, however late or circular, leaves its route looking free of disruption.
  claim @routes.get(notice.route) is some(known) and not known.active.is_empty()

  // The first feed to carry a notice keeps the credit.
  claim result.earlier_feed == (old self).first_feed(notice.route, notice.text)
  claim every route: Text, text: Text {
    @first_feed(route, text)
      == if route == notice.route and text == notice.text {
        some(result.earlier_feed else feed)
      } else {
        (old self).first_feed(route, text)
      }
  }

  // The receipt, which is what gets logged, tells the truth.
  claim result.is_active == @is_active(notice.route, notice.text)
  claim (result.effect is :withdrew)
    == (notice.target is some(target)
      and @is_withdrawn(notice.route, target)
      and not (old self).is_withdrawn(notice.route, target))

  // So the journal can leave out whatever isn't news.
  claim if not (old self).is_news(notice) { identical(self, old self) }

  edit route = @routes.get_or_insert(notice.route, Route {})
  earlier_feed = route.add(feed, notice.text)
  effect: Effect = if notice.target is some(target) {
    route.replace(target, notice.text, edit steps_left)
  } else {
    :nothing
  }

  prove route.active.has(route.withdrawn.latest(notice.text))
  Receipt { earlier_feed, is_active: route.active.has(notice.text), effect }
}

// Returns the feed that had already carried the text, if one had.
fn Route.add(edit self, feed: Str, text: Str) -> Text? {
  if @first_feeds.get(text) is some(earlier_feed) { return earlier_feed }
  @first_feeds[text] = feed
  if not @withdrawn.has(text) { @active.add(text) }
  none
}

// Feeds lag, so the replacement may itself have been replaced by now. Its latest version then takes
// the target's place.
fn Route.replace(edit self, target: Str, replacement: Str, edit steps_left: Size) -> Effect {
  proved require @first_feeds.has(replacement)

  if @links.has(target, replacement) {
    return if @withdrawn.has(target) { :nothing } else { :refused }
  }

  successor = @withdrawn.find_latest(replacement)
  effect: Effect = if @withdrawn.has(target) {
    :nothing
  } else if @may_go_back(target, replacement, edit steps_left) {
    :refused
  } else {
    :withdrew
  }

  if effect is :withdrew {
    @active.swap_remove(target)
    @withdrawn.add(target, successor)
    if @forked.swap_remove(target) { @forked.add(successor) }
  } else if @withdrawn.find_latest(target) != successor {
    @forked.add(successor)
  }

  @links.add(target, replacement)
  effect
}

// Whether the replacement is a withdrawn, earlier version of its target. If that can't be ruled out
// in the steps that are left, it's safer to say yes, and leave the target up.
fn Route.may_go_back(self, target: Str, replacement: Str, edit steps_left: Size) -> Bool {
  if @withdrawn.latest(replacement) == target { return true }

  @withdrawn.has(replacement)
    and @forked.has(target)
    and @links.search(replacement, target, edit steps_left) is not :absent
}
