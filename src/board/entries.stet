// Receiving one of a poll's entries.
part of board

// What receiving a notice did.
pub data Receipt {
  earlier_feed: Text?,  // the feed that first carried it, if it's a copy
  status: Status,
  was_cut_short: Bool,  // Readers saw the notice, and this copy gave it an end that has passed.
  effect: Effect,
  is_target_unseen: Bool = false,  // No feed has carried the words that it replaces, on its route.
}

fn Board.receive(edit self, notice: Notice, arrival: Arrival, edit steps_left: Steps) -> Receipt {
  // A notice is active unless it had been withdrawn or has ended. Its first feed keeps the credit.
  spec was = (old self).standing(notice.route, notice.text)
  claim @standing(notice.route, notice.text) == was.after_entry(notice, arrival, @stale_after)
  claim @stale_after == old @stale_after

  // Only a later issue changes when it goes stale.
  claim if was.is_active and notice.issued <= was.date and notice.ends is none {
    @standing(notice.route, notice.text) == was
  }

  claim if notice.target is some(target) and target != notice.text {
    attempt = (old self).attempt_by(notice, target, arrival.now)
    replacement = @standing(notice.route, notice.text)
    attempt.may_leave(@standing(notice.route, target), replacement, steps_left)
  }

  // Only a target that's still to be withdrawn uses up the steps that could leave another up.
  claim steps_left.to_withdraw == old steps_left.to_withdraw
    or (notice.target is some(target)
      and (target == notice.text or not (old self).is_withdrawn(notice.route, target)))

  // The links are exactly the replacements that have been received.
  claim @adds_link_of(notice, old self)

  // Nothing else appears, is withdrawn or changes its credit.
  claim every route: Text, text: Text {
    if route != notice.route or (text != notice.text and text != notice.target) {
      @standing(route, text) == (old self).standing(route, text)
    }
  }

  // The receipt, which is what gets logged, tells the truth.
  claim result.earlier_feed == if was.is_new(notice.issued) { none } else { was.first_feed }
  claim (result.status is :active) == @standing(notice.route, notice.text).is_active
  claim (result.status is :withdrawn) == @is_withdrawn(notice.route, notice.text)
  claim result.was_cut_short
    == (arrival.was_up_before_poll and was.is_active and result.status is :ended)
  claim (result.effect is :withdrew)
    == (notice.target is some(target)
      and @is_withdrawn(notice.route, target)
      and not (old self).is_withdrawn(notice.route, target))
  claim (result.effect is :refused)
    == (notice.target is some(target)
      and not @is_withdrawn(notice.route, target)
      and (@standing(notice.route, target).date <= notice.issued
        or (notice.issued == undated
          and not (old self).has_link(notice.route, target, notice.text, undated))))

  claim result.is_target_unseen
    == (notice.target is some(target) and @standing(notice.route, target).first_feed is none)

  claim not @is_news(notice)
  claim every other: Notice {
    if @is_news(other) { (old self).is_news(other) }
  }

  // So the journal can leave out whatever isn't news.
  claim if not (old self).is_news(notice) {
    identical(self, old self) and steps_left == old steps_left
  }

  proof entries_make_no_news(was, notice, arrival, @stale_after)

  id = @id_for(notice.text)
  var receipt = @add(notice, id, arrival)
  if notice.target is some(target) {
    target_id = @id_for(target)
    proof entries_keep_chains(old self, self, notice, target)
    receipt.effect = @replace(notice, id, target, target_id, arrival.now, edit steps_left)
    receipt.is_target_unseen = @routes.get(notice.route)?.first_feeds.get(target_id) is none
  }

  receipt
}

fn Board.id_for(edit self, text: Str) -> TextId {
  claim @texts.id_of(text) == result
  claim (old @texts).id_of(text) is none or identical(self, old self)
  claim identical(@routes, old @routes) and @stale_after == old @stale_after
  claim every other: Text {
    if (old @texts).id_of(other) is some(id) { @texts.id_of(other) == id }
  }

  claim every route: Text, other: Text {
    @standing(route, other) == (old self).standing(route, other)
  }

  claim @has_same_links(old self)

  id = @texts.add(text)
  proof new_ids_change_nothing(old self, self)
  id
}

// Applies all of an entry but its target.
fn Board.add(edit self, notice: Notice, id: TextId, arrival: Arrival) -> Receipt {
  proved require @texts.id_of(notice.text) == id
  spec was = (old self).standing(notice.route, notice.text)
  claim @standing(notice.route, notice.text) == was.after_entry(notice, arrival, @stale_after)
  claim every route: Text, text: Text {
    if route != notice.route or text != notice.text {
      @standing(route, text) == (old self).standing(route, text)
    }
  }

  claim @has_same_links(old self)

  claim identical(@texts, old @texts) and @stale_after == old @stale_after
  claim if (old @routes).get(notice.route) is some(before) {
    @routes.get(notice.route) is some(after)
      and identical(after.history.links, before.history.links)
  }

  claim result.earlier_feed == if was.is_new(notice.issued) { none } else { was.first_feed }
  claim (result.status is :active) == @standing(notice.route, notice.text).is_active
  claim (result.status is :withdrawn) == @standing(notice.route, notice.text).is_withdrawn()
  claim result.was_cut_short
    == (arrival.was_up_before_poll and was.is_active and result.status is :ended)
  claim result.effect is :nothing and not result.is_target_unseen
  claim if not was.is_changed_by(notice) { identical(self, old self) }

  edit route = @routes.get_or_insert(notice.route, Route.new())
  was_active = route.active.has(id)
  earlier_end = route.end_of(id)
  earlier_stale_at = route.stale_at(id, @stale_after)
  earlier_feed = route.add(id, notice, arrival, @stale_after)
  if route.end_of(id) is some(at) and at != earlier_end {
    @schedule.add(End { at, route: notice.route, id })
  }

  // A later time waits until the earlier one comes up. Otherwise a feed that issues its notices
  // again at every poll would fill the schedule.
  if route.stale_at(id, @stale_after) is some(at)
      and not (earlier_stale_at is some(earlier) and earlier <= at) {
    @schedule.add(End { at, route: notice.route, id })
  }

  status = route.status_of(id)
  was_cut_short = arrival.was_up_before_poll and was_active and status is :ended
  Receipt { earlier_feed, status, was_cut_short, effect: :nothing }
}

fn Board.replace(
  edit self,
  notice: Notice,
  id: TextId,
  target: Str,
  target_id: TextId,
  now: Date,
  edit steps_left: Steps,
) -> Effect {
  proved require notice.target == target
  proved require @texts.id_of(notice.text) == id and @texts.id_of(target) == target_id
  proved require @standing(notice.route, notice.text).first_feed is not none
  proved require @standing(notice.route, notice.text).date >= notice.issued
  spec attempt = (old self).attempt_by(notice, target, now)
  spec replacement = (old self).standing(notice.route, notice.text)

  claim attempt.may_leave(@standing(notice.route, target), replacement, steps_left)
  claim attempt.has_effect(result, @standing(notice.route, target))
  claim if attempt.target.is_withdrawn() { steps_left.to_withdraw == old steps_left.to_withdraw }
  claim every route: Text, text: Text {
    if route != notice.route or text != target {
      @standing(route, text) == (old self).standing(route, text)
    }
  }

  claim @adds_link_of(notice, old self)
  claim @stale_after == old @stale_after
  claim if attempt.is_repeat { identical(self, old self) and steps_left == old steps_left }

  edit route = @routes.get(notice.route) else panic("the notice has been added")
  route.replace(target_id, id, notice.issued, now, edit steps_left)
}
