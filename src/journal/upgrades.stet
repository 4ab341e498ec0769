// Replays the three older kinds of poll as the versions that saved them did, so that an upgrade
// brings no notice back. From oldest to newest:
//
// 1. The first version's, which are undated, and ignored a second replacement's link.
// 2. Undated polls that keep every link.
// 3. Dated polls, which ignored a later end for an issue that was held back.
part of journal

// A record from before notices had dates. One with no notices stands for `logged`.
data UndatedPoll {
  feed: Text,
  notices: List<Notice>,
  keeps_every_link: Bool = false,  // It's false in the first version's.
}

UndatedPoll is Bytes

// Undated polls count as having arrived at the first start of a version with dates. They wait here
// for that time, which a `first_start` record gives straight after the last of them.
data Upgrade { undated_polls: List<UndatedPoll> = [] }

// Call this after the last record. If polls are still waiting, this is that first start.
fn Upgrade.finish(edit self, edit recovered: Recovered, edit log: wal.BlockingLog) {
  if @undated_polls.is_empty() { return }

  now = dates.of(Clock.now())
  log.append(encode(:first_start(now)))
  @replay_as_of(now, edit recovered)
}

fn Upgrade.replay_as_of(edit self, first_start: Date, edit recovered: Recovered) {
  for poll in take replace(edit @undated_polls, []) { recovered.replay_undated(poll, first_start) }
}

fn Recovered.replay_undated(edit self, take poll: UndatedPoll, arrived: Date) {
  claim if (old poll).keeps_every_link {
    (old @board).becomes(@board, (old poll).feed, (old poll).notices, arrived)
  }

  UndatedPoll { feed, notices, keeps_every_link } = take poll
  receipts = if keeps_every_link {
    @board.receive_all(feed, notices, arrived)
  } else {
    notices.flat_map(
      notice => @board.receive_all(feed, [as_first_applied(@board, notice)], arrived)
    )
  }

  if notices.is_empty() {
    _ = @unlogged.swap_remove(feed)
  } else {
    @unlogged[feed] = Frozen.of(AppliedPoll { notices, receipts })
  }
}

// The first version didn't link a replacement to a target that was already withdrawn. With that
// link, a replay could refuse a replacement that took effect, and so bring its target back.
fn as_first_applied(so_far: Board, notice: Notice) -> Notice {
  is_ignored = notice.target is some(target) and so_far.is_withdrawn(notice.route, target)
  if is_ignored { notice.without_target() } else { notice }
}

fn Recovered.replay_ignoring_late_ends(
  edit self,
  feed: Str,
  take notices: List<Notice>,
  arrived: Date,
) {
  receipts = @board.receive_in_order(feed, notices, arrived, late_ends: :ignored)
  @unlogged[feed] = Frozen.of(AppliedPoll { notices, receipts })
}
