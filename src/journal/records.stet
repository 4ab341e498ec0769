// The journal's format, and how its records rebuild the board.
part of journal

data Record { event: Event }

type Event =
  // A poll is one record, so a crash keeps all of it or none.
  | polled(feed: Text, notices: List<Notice>, arrived: Date)
  // The feed's earlier polls have been logged. A later poll says so too, as a feed logs each first.
  | logged(feed: Text)
  // The notices that were due by this time ended. They stay so even if the clock is set back.
  | ends(Date)
  | ends_logged
  // The setting that the records after this one were made under. Before the first, there's none.
  | stale_after(Seconds?)
  // The rest are only in journals that older versions began. See upgrades.stet.
  | poll_ignoring_late_ends(feed: Text, notices: List<Notice>, arrived: Date)
  | undated_poll(UndatedPoll)
  | first_start(Date)

// Careful: a case's name is saved with it, so these keep the names that they were first given.
Event is Bytes {
  polled as "poll_with_late_ends"
  poll_ignoring_late_ends as "poll"
  undated_poll as "old_poll"
}

Record is Bytes {
  is_saved = true
  version = 2
  fn upgrade(take old: UndatedPoll) -> Record { Record { event: :undated_poll(old) } }
}

fn encode(take event: Event) -> List<u8> { bytes.encode(Record { event }) }

fn encode_poll(feed: Str, notices: [Notice], arrived: Date) -> List<u8> {
  encode(:polled(feed, copy notices, arrived))
}

// What the records add up to.
data Recovered { board: Board = Board.new(), unlogged: Unlogged = Map(), ends_to_log: Batches = [] }

// Returns false if the record can't be read.
fn Recovered.replay(edit self, record: [u8], edit upgrade: Upgrade) -> Bool {
  claim result == (bytes.try_decode<Record>(record) is not none)
  claim if bytes.try_decode<Record>(record)?.event is some(:polled(feed, notices, arrived)) {
    (old @board).becomes(@board, feed, notices, arrived)
  }

  claim if bytes.try_decode<Record>(record)?.event is some(:stale_after(seconds)) {
    @board.stale_after == seconds
  }

  Record { event } = bytes.try_decode<Record>(record) else return false
  match take event {
    :polled(feed, notices, arrived) => {
      receipts = @board.receive_all(feed, notices, arrived)
      @unlogged[feed] = Frozen.of(AppliedPoll { notices, receipts })
    }
    :logged(feed) => _ = @unlogged.swap_remove(feed)
    :ends(time) => @ends_to_log.push(Frozen.of(@board.end_due(time)))
    :ends_logged => @ends_to_log.clear()
    :stale_after(seconds) => @board.set_stale_after(seconds)

    // From older versions.
    :poll_ignoring_late_ends(feed, notices, arrived) =>
      @replay_ignoring_late_ends(feed, notices, arrived)
    :undated_poll(poll) => upgrade.undated_polls.push(poll)
    :first_start(time) => upgrade.replay_as_of(time, edit self)
  }

  true
}

// Replaying what was saved of a poll changes a board exactly as the whole poll did.
pub fn replay_rebuilds_the_board(
  start: Board,
  feed: Str,
  notices: [Notice],
  now: Date,
) -> ProofOnly<Bool> {
  claim result

  var seen = copy start, recovered = Recovered { board: start }, upgrade = Upgrade {}
  _ = seen.receive_all(feed, notices, now)
  was_read = recovered.replay(encode_poll(feed, start.news_in(notices), now), edit upgrade)

  proof board.news_is_enough(start, seen, feed, notices, now)
  proof_only(was_read and identical(recovered.board, seen))
}
