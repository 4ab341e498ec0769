// The board that the pollers and the readers share.
import ./board { Board, Receipt }
import ./notice { Notice }
import ./spacing

pub shared port Notices = Board { receive, active_on }

// Applies one poll's notices as a single step. A reader therefore can't see a replacement without
// its target's withdrawal, or a notice that the same poll goes on to replace.
pub fn publish(feed: Str, notices: [Notice]) -> List<Receipt> {
  claim result.size == notices.size

  atomic Notices { notices.map(notice => Notices.receive(feed, notice)) }
}

pub fn active_on(route: Str) -> List<Text> { Notices.active_on(spacing.normalize(route)) }
