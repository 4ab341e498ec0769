// Keeps the notices that changed the board, and the times at which notices ended, in order, so that
// a restart forgets no withdrawal or end.
//
// This file opens the journal and adds to it. records.stet has its format and replays it, and
// upgrades.stet has what only older journals need.
part journal/records, journal/upgrades

import bytes { Bytes }
import error
import server/wal
import ./board { Board, Ended, Receipt }
import ./dates { Date, Seconds }
import ./notice { Notice }

pub shared port Journal = JournalFile {
  append,
  keep_until_logged,
  unlogged_poll,
  mark_logged,
  record_ends,
  save_pending,
  unlogged_ends,
  mark_ends_logged,
}

pub type JournalFile {
  log: wal.BlockingLog,
  unlogged: Unlogged,
  ends_to_log: Batches,
  // The latest time at which notices have ended without that being saved.
  ends_to_save: Date? = none,
  // This run's setting, and the one that a replay would be left with.
  stale_after: Seconds?,
  saved_stale_after: Seconds?,
}

// The notices that ended together, for each time that some did.
pub type Batches = List<Frozen<List<Ended>>>

// Each feed's poll whose logging may have been cut off, if its latest record is a poll.
type Unlogged = Map<Text, Frozen<AppliedPoll>>
pub data AppliedPoll { notices: List<Notice>, receipts: List<Receipt> }

// Opens the journal, rebuilds the board from it, and gives that this run's `stale_after`. It fails
// if another process has it open.
pub fn open(folder: Path, stale_after: Seconds?) -> (JournalFile, Board) {
  claim if succeeds {
    result.1.stale_after == stale_after and result.0.stale_after == stale_after
  }

  var recovered = Recovered {}, upgrade = Upgrade {}
  var log = wal.open_blocking(folder, "notices", record => recovered.replay(record, edit upgrade))

  // A withdrawal that was just replayed might not be on the disk yet, so readers mustn't see it.
  if not log.is_ok() {
    fail error.other("the disk has no room to recover the journal")
  }

  upgrade.finish(edit recovered, edit log)

  saved_stale_after = recovered.board.stale_after
  if stale_after != saved_stale_after { recovered.board.set_stale_after(stale_after) }

  Recovered { board, unlogged, ends_to_log } = take recovered
  (JournalFile { log, unlogged, ends_to_log, stale_after, saved_stale_after }, board)
}

// Returns once the notices are safely on the disk.
fn JournalFile.append(edit self, feed: Str, notices: [Notice], arrived: Date) fails error.Error {
  claim if succeeds {
    wal.BlockingLog.append(record: encode_poll(feed, notices, arrived)) returned _
  }

  // What a poll does depends on `stale_after` and on what has ended, so a replay has to see those
  // first.
  @save_pending()
  @log.append(encode_poll(feed, notices, arrived))
}

fn JournalFile.keep_until_logged(edit self, feed: Str, notices: [Notice], receipts: [Receipt]) {
  @unlogged[feed] = Frozen.of(AppliedPoll { notices: copy notices, receipts: copy receipts })
}

fn JournalFile.unlogged_poll(self, feed: Str) -> Frozen<AppliedPoll>? { @unlogged.get(feed) }

pub fn JournalFile.unlogged_feeds(self) -> List<Text> { @unlogged.keys() }

// Records that the feed's polls have all been logged, so that a restart doesn't log one again.
fn JournalFile.mark_logged(edit self, feed: Str) fails error.Error {
  if not @unlogged.has(feed) { return }
  @log.append(encode(:logged(feed)))
  @unlogged.swap_remove(feed)
}

// Keeps the notices until they're logged, and saves that they have ended. If it fails,
// `save_pending` can try again.
fn JournalFile.record_ends(edit self, now: Date, ended: [Ended]) fails error.Error {
  @ends_to_log.push(Frozen.of(copy ended))
  @ends_to_save = if @ends_to_save is some(earlier) { max(earlier, now) } else { now }
  @save_pending()
}

// Saves what has taken effect without waiting for the disk: a change of `stale_after`, and then any
// ends. `open` leaves that change to this, so that a full disk doesn't stop a start.
fn JournalFile.save_pending(edit self) fails error.Error {
  claim if succeeds and old @ends_to_save is some(time) {
    wal.BlockingLog.append(record: encode(:ends(time))) returned _
  }

  claim if succeeds and old @saved_stale_after != @stale_after {
    wal.BlockingLog.append(record: encode(:stale_after(@stale_after))) returned _
  }

  if @stale_after != @saved_stale_after {
    @log.append(encode(:stale_after(@stale_after)))
    @saved_stale_after = @stale_after
  }

  time = @ends_to_save else return
  @log.append(encode(:ends(time)))
  @ends_to_save = none
}

fn JournalFile.unlogged_ends(self) -> Batches { @ends_to_log }

// Forgets the oldest batches. More may have come while those were being logged.
fn JournalFile.mark_ends_logged(edit self, batches: Size) fails error.Error {
  @ends_to_log.remove_range(0, batches)
  if not @ends_to_log.is_empty() { return }
  @save_pending()
  @log.append(encode(:ends_logged))
}
