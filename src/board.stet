// The notices of every route. It uses no ports, so its rules can be proved.
part proofs/board

import ./dates { Date, undated }
import ./history { Effect, History }
import ./links { Version }
import ./notice { Notice }
import ./texts { TextId, Texts }

// Readers wait while a poll is applied, so this limits how many links its searches may follow.
// Careful: saved polls are replayed under this limit, so another could give another board.
const steps_per_poll = 1_000_000

pub type Board { routes: Map<Text, Route> = Map(), texts: Texts = Texts.new() }
  // No route has heard of an id that's still to be given out.
  claim every _, route in @routes {
    route.has_notices_in(@texts) and route.has_targets_in(@texts)
  }

  // A withdrawn notice never becomes active again.
  claim every route: Text, text: Text {
    not (@is_withdrawn(route, text) and @is_active(route, text))
  }
  claim every method {
    every route: Text, text: Text {
      if (old self).is_withdrawn(route, text) { @is_withdrawn(route, text) }
    }
  }

type Route {
  first_feeds: Map<TextId, Text> = Map(),
  active: Set<TextId> = Set(),
  history: History = History.new(),
}
  claim every id in @active { @first_feeds.has(id) and not @history.withdrawn.has(id) }
  claim every id, _ in @first_feeds { @active.has(id) or @history.withdrawn.has(id) }
  claim every target: TextId, replacement: TextId {
    if @history.links.has(target, replacement, undated) { @first_feeds.has(replacement) }
  }

  // Never neither: each withdrawn notice has a later version that's active.
  claim every id: TextId {
    if @history.withdrawn.has(id) { @active.has(@history.withdrawn.latest(id)) }
  }

spec fn Route.has_notices_in(self, known: Texts) -> Bool {
  every id: TextId {
    if @first_feeds.has(id) or @history.withdrawn.has(id) { known.has(id) }
  }
}

spec fn Route.has_targets_in(self, known: Texts) -> Bool {
  every target: TextId, replacement: TextId {
    if @history.links.has(target, replacement, undated) { known.has(target) }
  }
}

// What receiving a notice did.
pub data Receipt {
  earlier_feed: Text?,  // the feed that first carried it, if it's a copy
  is_active: Bool,
  effect: Effect,
}

pub fn Board.new() -> Board { Board {} }

spec fn Board.is_active(self, route: Str, text: Str) -> Bool {
  @routes.get(route) is some(known) and @texts.id_of(text) is some(id) and known.active.has(id)
}

pub fn Board.is_withdrawn(self, route: Str, text: Str) -> Bool {
  @routes.get(route) is some(known)
    and @texts.id_of(text) is some(id)
    and known.history.withdrawn.has(id)
}

spec fn Board.first_feed(self, route: Str, text: Str) -> Text? {
  (try @routes.get(route)).first_feeds.get(try @texts.id_of(text))
}

// Whether a feed has carried that replacement.
fn Board.has_link(self, route: Str, target: Str, replacement: Str) -> Bool {
  @routes.get(route) is some(known)
    and @texts.id_of(target) is some(earlier)
    and @texts.id_of(replacement) is some(later)
    and known.history.links.has(earlier, later, undated)
}

// Whether the two are the same, or a chain of the feeds' replacements leads from one to the other.
spec fn Board.leads(self, route: Str, earlier: Str, later: Str) -> Bool {
  earlier == later
    or (@routes.get(route) is some(known)
      and @texts.id_of(earlier) is some(first)
      and @texts.id_of(later) is some(last)
      and known.history.links.leads(
        Version { id: first, date: undated },
        Version { id: last, date: undated },
      ))
}

// Whether the notice is its own target, or a withdrawn, earlier version of it.
spec fn Board.goes_back(self, notice: Notice) -> Bool {
  notice.target is some(target)
    and (target == notice.text
      or (@is_withdrawn(notice.route, notice.text) and @leads(notice.route, notice.text, target)))
}

pub proof fn never_both(board: Board, route: Text, target: Text, replacement: Text) {
  require board.has_link(route, target, replacement), target != replacement
  claim not (board.is_active(route, target) and board.is_active(route, replacement))
}

// Readers see the replacement, or a later version of it. No unrelated notice will do.
pub proof fn never_neither(board: Board, route: Text, target: Text, replacement: Text) {
  require board.has_link(route, target, replacement)
  claim any later: Text {
    board.is_active(route, later) and board.leads(route, replacement, later)
  }

  // It's the replacement's latest version.
  if board.routes.get(route) is some(known) and board.texts.id_of(replacement) is some(id) {
    later = board.texts.text_of(known.history.withdrawn.latest(id))
    prove board.is_active(route, later) and board.leads(route, replacement, later)
  }
}

// Sorted, so that the answer doesn't depend on which feed was quickest.
pub fn Board.active_on(self, route: Str) -> List<Text> {
  claim every text: Text { result.has(text) == @is_active(route, text) }
  claim every text in result { result.count_of(text) == 1 }

  known = @routes.get(route) else return []
  known.active.map(id => Text(@texts.text_of(id))).sorted()
}

// Whether receiving the notice could change anything.
fn Board.is_news(self, notice: Notice) -> Bool {
  known = @routes.get(notice.route) else return true
  id = @texts.id_of(notice.text) else return true
  not known.first_feeds.has(id)
    or (notice.target is some(target) and not @has_link(notice.route, target, notice.text))
}

pub fn Board.news_in(self, notices: [Notice]) -> List<Notice> {
  notices.filter(notice => @is_news(notice))
}

// Applies the notices of a poll that arrived at `now`, in order.
pub fn Board.receive_all(edit self, feed: Str, notices: [Notice], now: Date) -> List<Receipt> {
  claim result.size == notices.size
  claim (old self).becomes(self, feed, notices, now)

  // So a feed's repeats of these notices can be skipped.
  claim every notice in notices { not @is_news(notice) }

  var steps_left: Size = steps_per_poll, receipts = List<Receipt>()
  for at, notice in notices {
    invariant progress_after(old self, feed, notices[..at], now) is some(done)
      and identical(done.board, self)
      and done.steps_left == steps_left

    receipts.push(@receive(feed, notice, now, edit steps_left))
  }

  receipts
}

// Whether receiving each of the notices in turn makes this board into `later`.
pub spec fn Board.becomes(self, later: Board, feed: Str, notices: [Notice], now: Date) -> Bool {
  progress_after(self, feed, notices, now) is some(done) and identical(done.board, later)
}

data Progress { board: Board, steps_left: Size }

// It's none only if `receive` runs out of memory.
spec fn progress_after(board: Board, feed: Str, notices: [Notice], now: Date) -> Progress? {
  notice = notices.last() else return Progress { board, steps_left: steps_per_poll }
  advanced(try progress_after(board, feed, notices[..notices.size - 1], now), feed, notice, now)
}

fn advanced(progress: Progress, feed: Str, notice: Notice, now: Date) -> Progress? {
  var next = copy progress
  _ = next.board.receive(feed, notice, now, edit next.steps_left)
  next
}

// The journal has only a poll's news, which is enough to rebuild the board.
pub proof fn news_is_enough(board: Board, later: Board, feed: Str, notices: [Notice], now: Date) {
  require board.becomes(later, feed, notices, now)
  claim board.becomes(later, feed, board.news_in(notices), now)

  news_makes_the_same_progress(board, feed, notices, now)
}

fn Board.receive(
  edit self,
  feed: Str,
  notice: Notice,
  now: Date,
  edit steps_left: Size,
) -> Receipt {
  // A notice is active unless it had been withdrawn, and then its target is withdrawn.
  claim @is_active(notice.route, notice.text)
    == not (old self).is_withdrawn(notice.route, notice.text)
  claim if notice.target is some(target)
      and target != notice.text
      and @is_active(notice.route, notice.text) {
    @is_withdrawn(notice.route, target) and not @is_active(notice.route, target)
  }

  // A replacement that goes back withdraws nothing. Any other, even one that's withdrawn itself,
  // withdraws its target when it's first received, unless the poll has run out of steps.
  claim if notice.target is some(target) {
    if (old self).goes_back(notice) {
      @is_withdrawn(notice.route, target) == (old self).is_withdrawn(notice.route, target)
    } else if steps_left > 0 and not (old self).has_link(notice.route, target, notice.text) {
      @is_withdrawn(notice.route, target)
    }
  }

  // A target that isn't withdrawn stays as it was.
  claim if notice.target is some(target)
      and target != notice.text
      and not @is_withdrawn(notice.route, target) {
    @is_active(notice.route, target) == (old self).is_active(notice.route, target)
  }

  // The links are exactly the replacements that have been received.
  claim every route: Text, target: Text, text: Text {
    @has_link(route, target, text)
      == ((old self).has_link(route, target, text)
        or (route == notice.route and text == notice.text and target == notice.target))
  }

  // No other notice appears, or is withdrawn.
  claim every route: Text, text: Text {
    if route != notice.route or (text != notice.text and text != notice.target) {
      @is_active(route, text) == (old self).is_active(route, text)
        and @is_withdrawn(route, text) == (old self).is_withdrawn(route, text)
    }
  }

  // No replacement, however late or circular, leaves its route looking free of disruption.
  claim @routes.get(notice.route) is some(known) and not known.active.is_empty()

  // The first feed to carry a notice keeps the credit.
  claim result.earlier_feed == (old self).first_feed(notice.route, notice.text)
  claim every route: Text, text: Text {
    @first_feed(route, text)
      == if route == notice.route and text == notice.text {
        some(result.earlier_feed else feed)
      } else {
        (old self).first_feed(route, text)
      }
  }

  // The receipt, which is what gets logged, tells the truth.
  claim result.is_active == @is_active(notice.route, notice.text)
  claim (result.effect is :withdrew)
    == (notice.target is some(target)
      and @is_withdrawn(notice.route, target)
      and not (old self).is_withdrawn(notice.route, target))
  claim (result.effect is :refused)
    == (notice.target is some(target) and not @is_withdrawn(notice.route, target))

  claim not @is_news(notice)
  claim every other: Notice {
    if @is_news(other) { (old self).is_news(other) }
  }

  // So the journal can leave out whatever isn't news.
  claim if not (old self).is_news(notice) {
    identical(self, old self) and steps_left == old steps_left
  }

  id = @texts.add(notice.text)
  target_id: TextId? = if notice.target is some(target) { @texts.add(target) } else { none }
  proof new_ids_change_nothing(old self, self)

  edit route = @routes.get_or_insert(notice.route, Route {})
  earlier_feed = route.add(feed, id)
  effect: Effect = if target_id is some(target) {
    route.replace(target, id, now, edit steps_left)
  } else {
    :nothing
  }

  prove route.active.has(route.history.withdrawn.latest(id))
  Receipt { earlier_feed, is_active: route.active.has(id), effect }
}

// Returns the feed that had already carried the text, if one had.
fn Route.add(edit self, feed: Str, id: TextId) -> Text? {
  if @first_feeds.get(id) is some(earlier_feed) { return earlier_feed }
  @first_feeds[id] = feed
  if not @history.withdrawn.has(id) { @active.add(id) }
  none
}

fn Route.replace(
  edit self,
  target: TextId,
  replacement: TextId,
  now: Date,
  edit steps_left: Size,
) -> Effect {
  proved require @first_feeds.has(replacement)

  effect = @history.replace(target, replacement, now, edit steps_left)
  if effect is :withdrew { @active.swap_remove(target) }
  effect
}
