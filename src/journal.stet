// Keeps the notices that changed the board, and the times at which notices ended, in order, so that
// a restart forgets no withdrawal or end.
import bytes { Bytes }
import error
import server/wal
import ./board { Board, Ended, Receipt }
import ./dates { Date, Seconds }
import ./notice { Notice }

pub shared port Journal = JournalFile {
  append,
  keep_until_logged,
  unlogged_poll,
  mark_logged,
  record_ends,
  save_ends,
  unlogged_ends,
  mark_ends_logged,
}

pub type JournalFile {
  log: wal.BlockingLog,
  unlogged: Unlogged,
  ends_to_log: Batches,
  // The latest time at which notices have ended without that being saved.
  ends_to_save: Date? = none,
  // This run's limit for stale notices, and the one that a replay would be left with.
  stale_after: Seconds?,
  saved_stale_after: Seconds?,
}

// The notices that ended together, for each time that some did.
pub type Batches = List<Frozen<List<Ended>>>

// Each feed's poll whose logging may have been cut off, if its latest record is a poll.
type Unlogged = Map<Text, Frozen<AppliedPoll>>
pub data AppliedPoll { notices: List<Notice>, receipts: List<Receipt> }

data Record { event: Event }

type Event =
  // A poll from before a later end could put up an issue that was never shown.
  | poll(feed: Text, notices: List<Notice>, arrived: Date)
  // The feed's earlier polls have been logged. A later poll says so too, as a feed logs each first.
  | logged(feed: Text)
  | old_poll(SavedPoll)
  // The time that the old polls count as having arrived. It comes straight after the last of them.
  | first_start(Date)
  // The notices that were due by this time ended. They stay so even if the clock is set back.
  | ends(Date)
  | ends_logged
  // The limit that the records after this one were made under. Before the first, there's none.
  | stale_after(Seconds?)
  // A poll is one record, so a crash keeps all of it or none.
  | poll_with_late_ends(feed: Text, notices: List<Notice>, arrived: Date)

Record is Bytes {
  is_saved = true
  version = 2
  fn upgrade(take old: SavedPoll) -> Record { Record { event: :old_poll(old) } }
}

// A record from before notices had dates. One with no notices stands for `logged`.
data SavedPoll {
  feed: Text,
  notices: List<Notice>,
  // False in the records of the first version, which ignored a second replacement's link.
  keeps_every_link: Bool = false,
}

SavedPoll is Bytes

// What the records add up to.
data Recovered {
  board: Board = Board.new(),
  unlogged: Unlogged = Map(),
  ends_to_log: Batches = [],
  old_polls: List<SavedPoll> = [],  // These can't be applied until their time is known.
}

// Opens the journal, rebuilds the board from it, and gives that this run's limit for stale notices.
// It fails if another process has it open.
pub fn open(folder: Path, stale_after: Seconds?) -> (JournalFile, Board) {
  claim if succeeds {
    result.1.stale_after == stale_after and result.0.stale_after == stale_after
  }

  var recovered = Recovered {}
  var log = wal.open_blocking(folder, "notices", record => recovered.replay(record))

  // A withdrawal that was just replayed might not be on the disk yet, so readers mustn't see it.
  if not log.is_ok() {
    fail error.other("the disk has no room to recover the journal")
  }

  if not recovered.old_polls.is_empty() {
    now = dates.of(Clock.now())
    log.append(encode(:first_start(now)))
    recovered.apply_old_polls(now)
  }

  saved_stale_after = recovered.board.stale_after
  if stale_after != saved_stale_after { recovered.board.set_stale_after(stale_after) }

  Recovered { board, unlogged, ends_to_log, .. } = take recovered
  (JournalFile { log, unlogged, ends_to_log, stale_after, saved_stale_after }, board)
}

// Returns false if the record can't be read.
fn Recovered.replay(edit self, record: [u8]) -> Bool {
  claim result == (bytes.try_decode<Record>(record) is not none)
  claim if bytes.try_decode<Record>(record)?.event
      is some(:poll_with_late_ends(feed, notices, arrived)) {
    (old @board).becomes(@board, feed, notices, arrived)
  }

  claim if bytes.try_decode<Record>(record)?.event is some(:stale_after(limit)) {
    @board.stale_after == limit
  }

  Record { event } = bytes.try_decode<Record>(record) else return false
  match take event {
    :poll_with_late_ends(feed, notices, arrived) => {
      receipts = @board.receive_all(feed, notices, arrived)
      @unlogged[feed] = Frozen.of(AppliedPoll { notices, receipts })
    }
    :poll(feed, notices, arrived) => {
      receipts = @board.receive_in_order(feed, notices, arrived, late_ends: :ignored)
      @unlogged[feed] = Frozen.of(AppliedPoll { notices, receipts })
    }
    :logged(feed) => _ = @unlogged.swap_remove(feed)
    :old_poll(poll) => @old_polls.push(poll)
    :first_start(time) => @apply_old_polls(time)
    :ends(time) => @ends_to_log.push(Frozen.of(@board.end_due(time)))
    :ends_logged => @ends_to_log.clear()
    :stale_after(limit) => @board.set_stale_after(limit)
  }

  true
}

fn Recovered.apply_old_polls(edit self, arrived: Date) {
  for poll in take replace(edit @old_polls, []) { @apply_old_poll(poll, arrived) }
}

fn Recovered.apply_old_poll(edit self, take poll: SavedPoll, arrived: Date) {
  claim if (old poll).keeps_every_link {
    (old @board).becomes(@board, (old poll).feed, (old poll).notices, arrived)
  }

  SavedPoll { feed, notices, keeps_every_link } = take poll
  receipts = if keeps_every_link {
    @board.receive_all(feed, notices, arrived)
  } else {
    notices.flat_map(
      notice => @board.receive_all(feed, [as_first_applied(@board, notice)], arrived)
    )
  }

  if notices.is_empty() {
    _ = @unlogged.swap_remove(feed)
  } else {
    @unlogged[feed] = Frozen.of(AppliedPoll { notices, receipts })
  }
}

// The first version didn't link a replacement to a target that was already withdrawn. With that
// link, a replay could refuse a replacement that took effect, and so bring its target back.
fn as_first_applied(so_far: Board, notice: Notice) -> Notice {
  is_ignored = notice.target is some(target) and so_far.is_withdrawn(notice.route, target)
  if is_ignored { notice.without_target() } else { notice }
}

fn encode(take event: Event) -> List<u8> { bytes.encode(Record { event }) }

fn encode_poll(feed: Str, notices: [Notice], arrived: Date) -> List<u8> {
  encode(:poll_with_late_ends(feed, copy notices, arrived))
}

// Returns once the notices are safely on the disk.
fn JournalFile.append(edit self, feed: Str, notices: [Notice], arrived: Date) fails error.Error {
  claim if succeeds {
    wal.BlockingLog.append(record: encode_poll(feed, notices, arrived)) returned _
  }

  // What a poll does depends on the limit and on what has ended, so a replay has to see those
  // first.
  @save_ends()
  @log.append(encode_poll(feed, notices, arrived))
}

fn JournalFile.keep_until_logged(edit self, feed: Str, notices: [Notice], receipts: [Receipt]) {
  @unlogged[feed] = Frozen.of(AppliedPoll { notices: copy notices, receipts: copy receipts })
}

fn JournalFile.unlogged_poll(self, feed: Str) -> Frozen<AppliedPoll>? { @unlogged.get(feed) }

pub fn JournalFile.unlogged_feeds(self) -> List<Text> { @unlogged.keys() }

// Records that the feed's polls have all been logged, so that a restart doesn't log one again.
fn JournalFile.mark_logged(edit self, feed: Str) fails error.Error {
  if not @unlogged.has(feed) { return }
  @log.append(encode(:logged(feed)))
  @unlogged.swap_remove(feed)
}

// Keeps the notices until they're logged, and saves that they have ended. If it fails, `save_ends`
// can try again.
fn JournalFile.record_ends(edit self, now: Date, ended: [Ended]) fails error.Error {
  @ends_to_log.push(Frozen.of(copy ended))
  @ends_to_save = if @ends_to_save is some(earlier) { max(earlier, now) } else { now }
  @save_ends()
}

// Saves the ends that are still unsaved, and before them any change of the limit for stale notices.
// That waits for the disk as they do, so that a full one doesn't stop a start.
fn JournalFile.save_ends(edit self) fails error.Error {
  claim if succeeds and old @ends_to_save is some(time) {
    wal.BlockingLog.append(record: encode(:ends(time))) returned _
  }

  claim if succeeds and old @saved_stale_after != @stale_after {
    wal.BlockingLog.append(record: encode(:stale_after(@stale_after))) returned _
  }

  if @stale_after != @saved_stale_after {
    @log.append(encode(:stale_after(@stale_after)))
    @saved_stale_after = @stale_after
  }

  time = @ends_to_save else return
  @log.append(encode(:ends(time)))
  @ends_to_save = none
}

fn JournalFile.unlogged_ends(self) -> Batches { @ends_to_log }

// Forgets the oldest batches. More may have come while those were being logged.
fn JournalFile.mark_ends_logged(edit self, batches: Size) fails error.Error {
  @ends_to_log.remove_range(0, batches)
  if not @ends_to_log.is_empty() { return }
  @save_ends()
  @log.append(encode(:ends_logged))
}

// Replaying what was saved of a poll changes a board exactly as the whole poll did.
pub fn replay_rebuilds_the_board(
  start: Board,
  feed: Str,
  notices: [Notice],
  now: Date,
) -> ProofOnly<Bool> {
  claim result

  var seen = copy start, recovered = Recovered { board: start }
  _ = seen.receive_all(feed, notices, now)
  was_read = recovered.replay(encode_poll(feed, start.news_in(notices), now))

  proof board.news_is_enough(start, seen, feed, notices, now)
  proof_only(was_read and identical(recovered.board, seen))
}
