// The board that the pollers and the readers share.
import error
import logging
import tasks
import ./board { Board, Receipt }
import ./dates { Date }
import ./journal { Journal }
import ./notice { Notice }
import ./spacing

pub shared port Notices = Board { news_in, receive_all, end_due, answer }

const ends_were_applied = tasks.Notify.new()

// Applies one poll's notices as a single step. A reader therefore can't see a replacement without
// its target's withdrawal, or a notice that the same poll goes on to replace.
//
// They're saved first, so that a crash can't undo what a reader has seen, and in the same step, so
// that the journal has polls in the order that the board did. If that fails, nothing changes.
pub fn publish(feed: Str, notices: [Notice], now: Date) -> List<Receipt> {
  claim if succeeds {
    last Notices.receive_all(feed, notices, now) returned received and received == result
  }

  claim if fails { Notices.receive_all never called }
  claim Journal.append.calls.size <= 1 and Notices.receive_all.calls.size <= 1

  // The board only changes once the poll's news has been saved, and nothing waits in between.
  claim before Notices.receive_all(_, _, _) {
    last Notices.news_in(notices) returned news
      and (news.is_empty() or Journal.append(feed, news, now) returned _)
  }

  claim never uses tasks except [Journal.append]

  atomic Notices {
    news = Notices.news_in(notices)
    if not news.is_empty() { Journal.append(feed, news, now) }
    receipts = Notices.receive_all(feed, notices, now)

    // This task can be stopped as soon as the block ends, before it has logged anything.
    if not news.is_empty() { Journal.keep_until_logged(feed, notices, receipts) }
    receipts
  }
}

// Takes down the notices whose ends have come. That's saved in the same step, but a failing disk
// doesn't keep them up: a restart would end them again, unless the clock had been set back too.
pub fn end_due(now: Date) {
  claim last Notices.end_due(now) returned ended
    and (ended.is_empty() or Journal.record_ends(now, ended) called)

  (atomic Notices {
    ended = Notices.end_due(now)
    if not ended.is_empty() { Journal.record_ends(now, ended) }
  }) catch e {
    logging.warn("an end couldn't be saved yet", [("problem", "{e}")])
  }

  ends_were_applied.wake_all()
}

// A slow save can leave notices up past their ends. The reader then waits for `end_due`, which runs
// each second. Just leaving them out would show an end that a restart could take back.
pub fn active_on(route: Str) -> List<Text> {
  claim if succeeds {
    last Clock.now() returned time
      and last Notices.answer(spacing.normalize(route), dates.of(time)) returned answer
      and answer == result
  }

  name = spacing.normalize(route)
  loop {
    if Notices.answer(name, dates.of(Clock.now())) is some(texts) { return texts }
    if ends_were_applied.wait() is not :woke { fail error.other("the request was canceled") }
  }
}
