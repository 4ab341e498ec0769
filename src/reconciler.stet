// The board that the pollers and the readers share.
import ./board { Board, Receipt }
import ./journal { Journal }
import ./notice { Notice }
import ./spacing

pub shared port Notices = Board { is_news, receive_all, active_on }

// Applies one poll's notices as a single step. A reader therefore can't see a replacement without
// its target's withdrawal, or a notice that the same poll goes on to replace.
//
// They're saved first, so that a crash can't undo what a reader has seen, and in the same step, so
// that the journal has polls in the order that the board did. If that fails, nothing changes.
pub fn publish(feed: Str, notices: [Notice]) -> List<Receipt> {
  claim if succeeds {
    last Notices.receive_all(feed, notices) returned receipts and receipts == result
  }

  claim if fails { Notices.receive_all never called }

  atomic Notices {
    news = notices.filter(notice => Notices.is_news(notice))
    if not news.is_empty() { Journal.append(feed, news) }
    Notices.receive_all(feed, notices)
  }
}

pub fn active_on(route: Str) -> List<Text> { Notices.active_on(spacing.normalize(route)) }
