// Keeps the notices that changed the board, in order, so that a restart forgets no withdrawal.
import bytes { Bytes }
import error
import server/wal
import ./board { Board }
import ./notice { Notice }

pub shared port Journal = JournalFile { append }

pub type JournalFile { log: wal.BlockingLog }

// A poll is one record, so a crash keeps all of it or none.
data SavedPoll { feed: Text, notices: List<Notice> }

SavedPoll is Bytes { is_saved = true }

// Opens the journal, and rebuilds the board from it. It fails if another process has it open.
pub fn open(folder: Path) -> (JournalFile, Board) {
  var board = Board.new()
  log = wal.open_blocking(folder, "notices", record => {
    poll = bytes.try_decode<SavedPoll>(record) else return false
    for notice in poll.notices { _ = board.receive(poll.feed, notice) }
    true
  })

  // A withdrawal that was just replayed might not be on the disk yet, so readers mustn't see it.
  if not log.is_ok() {
    fail error.other("the disk has no room to recover the journal")
  }

  (JournalFile { log }, board)
}

// Returns once the notices are safely on the disk.
fn JournalFile.append(edit self, feed: Str, notices: [Notice]) fails error.Error {
  @log.append(bytes.encode(SavedPoll { feed, notices: copy notices }))
}
