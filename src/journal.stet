// Keeps the notices that changed the board, in order, so that a restart forgets no withdrawal.
import bytes { Bytes }
import error
import server/wal
import ./board { Board, Receipt }
import ./notice { Notice }

pub shared port Journal = JournalFile { append, mark_logged }

// `unlogged` has the feeds whose latest record is a poll.
pub type JournalFile { log: wal.BlockingLog, unlogged: Set<Text> }

// A poll is one record, so a crash keeps all of it or none. A record with no notices only says that
// the feed's earlier polls have been logged. So does a later poll, as a feed has one at a time.
data SavedPoll { feed: Text, notices: List<Notice> }

SavedPoll is Bytes { is_saved = true }

// What the records add up to. `unlogged` has each feed's poll whose logging may have been cut off.
pub data Recovered { board: Board = Board.new(), unlogged: Map<Text, AppliedPoll> = Map() }
pub data AppliedPoll { notices: List<Notice>, receipts: List<Receipt> }

// Opens the journal, and rebuilds the board from it. It fails if another process has it open.
pub fn open(folder: Path) -> (JournalFile, Recovered) {
  var recovered = Recovered {}
  log = wal.open_blocking(folder, "notices", record => recovered.replay(record))

  // A withdrawal that was just replayed might not be on the disk yet, so readers mustn't see it.
  if not log.is_ok() {
    fail error.other("the disk has no room to recover the journal")
  }

  (JournalFile { log, unlogged: Set.of(recovered.unlogged.keys()) }, recovered)
}

// Returns false if the record can't be read.
fn Recovered.replay(edit self, record: [u8]) -> Bool {
  SavedPoll { feed, notices } = bytes.try_decode<SavedPoll>(record) else return false
  receipts = notices.map(notice => @board.receive(feed, notice))
  if notices.is_empty() {
    _ = @unlogged.swap_remove(feed)
  } else {
    @unlogged[feed] = AppliedPoll { notices, receipts }
  }

  true
}

// Returns once the notices are safely on the disk.
fn JournalFile.append(edit self, feed: Str, notices: [Notice]) fails error.Error {
  @log.append(bytes.encode(SavedPoll { feed, notices: copy notices }))
  @unlogged.add(feed)
}

// Records that the feed's polls have all been logged, so that a restart doesn't log one again.
fn JournalFile.mark_logged(edit self, feed: Str) fails error.Error {
  if not @unlogged.has(feed) { return }
  @log.append(bytes.encode(SavedPoll { feed, notices: [] }))
  @unlogged.swap_remove(feed)
}
