// Keeps the notices that changed the board, in order, so that a restart forgets no withdrawal.
import bytes { Bytes }
import error
import server/wal
import ./board { Board, Receipt }
import ./notice { Notice }

pub shared port Journal = JournalFile { append, keep_until_logged, unlogged_poll, mark_logged }

pub type JournalFile { log: wal.BlockingLog, unlogged: Unlogged }

// Each feed's poll whose logging may have been cut off, if its latest record is a poll.
type Unlogged = Map<Text, Frozen<AppliedPoll>>
pub data AppliedPoll { notices: List<Notice>, receipts: List<Receipt> }

// A poll is one record, so a crash keeps all of it or none. A record with no notices only says that
// the feed's earlier polls have been logged. So does a later poll, as a feed logs each one first.
data SavedPoll {
  feed: Text,
  notices: List<Notice>,
  // False in the records of the first version, which ignored a second replacement's link.
  keeps_every_link: Bool = false,
}

SavedPoll is Bytes { is_saved = true }

// What the records add up to.
data Recovered { board: Board = Board.new(), unlogged: Unlogged = Map() }

// Opens the journal, and rebuilds the board from it. It fails if another process has it open.
pub fn open(folder: Path) -> (JournalFile, Board) {
  var recovered = Recovered {}
  log = wal.open_blocking(folder, "notices", record => recovered.replay(record))

  // A withdrawal that was just replayed might not be on the disk yet, so readers mustn't see it.
  if not log.is_ok() {
    fail error.other("the disk has no room to recover the journal")
  }

  Recovered { board, unlogged } = take recovered
  (JournalFile { log, unlogged }, board)
}

// Returns false if the record can't be read.
fn Recovered.replay(edit self, record: [u8]) -> Bool {
  claim result == (bytes.try_decode<SavedPoll>(record) is not none)
  claim if bytes.try_decode<SavedPoll>(record) is some(poll) and poll.keeps_every_link {
    (old @board).becomes(@board, poll.feed, poll.notices)
  }

  SavedPoll { feed, notices, keeps_every_link } =
    bytes.try_decode<SavedPoll>(record) else return false
  receipts = if keeps_every_link {
    @board.receive_all(feed, notices)
  } else {
    notices.flat_map(notice => @board.receive_all(feed, [as_first_applied(@board, notice)]))
  }

  if notices.is_empty() {
    _ = @unlogged.swap_remove(feed)
  } else {
    @unlogged[feed] = Frozen.of(AppliedPoll { notices, receipts })
  }

  true
}

// The first version didn't link a replacement to a target that was already withdrawn. With that
// link, a replay could refuse a replacement that took effect, and so bring its target back.
fn as_first_applied(so_far: Board, notice: Notice) -> Notice {
  is_ignored = notice.target is some(target) and so_far.is_withdrawn(notice.route, target)
  if is_ignored { notice.without_target() } else { notice }
}

fn encode(feed: Str, notices: [Notice]) -> List<u8> {
  bytes.encode(SavedPoll { feed, notices: copy notices, keeps_every_link: true })
}

// Returns once the notices are safely on the disk.
fn JournalFile.append(edit self, feed: Str, notices: [Notice]) fails error.Error {
  claim if succeeds {
    wal.BlockingLog.append(record: encode(feed, notices)) returned _
  }

  @log.append(encode(feed, notices))
}

fn JournalFile.keep_until_logged(edit self, feed: Str, notices: [Notice], receipts: [Receipt]) {
  @unlogged[feed] = Frozen.of(AppliedPoll { notices: copy notices, receipts: copy receipts })
}

fn JournalFile.unlogged_poll(self, feed: Str) -> Frozen<AppliedPoll>? { @unlogged.get(feed) }

pub fn JournalFile.unlogged_feeds(self) -> List<Text> { @unlogged.keys() }

// Records that the feed's polls have all been logged, so that a restart doesn't log one again.
fn JournalFile.mark_logged(edit self, feed: Str) fails error.Error {
  if not @unlogged.has(feed) { return }
  @log.append(encode(feed, []))
  @unlogged.swap_remove(feed)
}

// Replaying what was saved of a poll changes a board exactly as the whole poll did.
pub fn replay_rebuilds_the_board(start: Board, feed: Str, notices: [Notice]) -> ProofOnly<Bool> {
  claim result

  var seen = copy start, recovered = Recovered { board: start }
  _ = seen.receive_all(feed, notices)
  was_read = recovered.replay(encode(feed, start.news_in(notices)))

  proof board.news_is_enough(start, seen, feed, notices)
  proof_only(was_read and identical(recovered.board, seen))
}
