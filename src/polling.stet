// Polls one feed over and over. Each feed has its own task, so a slow one delays no other.
import logging
import tasks
import ./board { Receipt }
import ./dates
import ./feeds { Feed, Listing }
import ./journal { Journal }
import ./notice { agree_on_ends, share_latest_ends }
import ./reconciler

// Runs until its task is canceled. If it goes over a limit on memory or time, the server stops it
// wherever it is, and calls this again.
pub fn follow(feed: Feed, pause: Duration) {
  log_recovered(feed.name)

  var previous = Set<Listing>()
  loop {
    poll(feed, edit previous) catch e {
      if tasks.is_canceled() { return }
      logging.warn("a poll failed", [("feed", "{feed.name}"), ("problem", "{e}")])
    }

    if tasks.sleep(pause) is not :woke { return }
  }
}

// `previous` is what the last good poll listed. A feed lists the same notices poll after poll, and
// those repeats would change nothing but bury the real copies in the log.
fn poll(feed: Feed, edit previous: Set<Listing>) {
  // A poll is only marked as logged once each of its notices has been.
  claim before mark_logged(_) {
    last reconciler.publish(_, published, _) returned _ and log_receipt.calls.size == published.size
  }

  claim before reconciler.publish(_, published, _) { agree_on_ends(published) }

  var listings = feed.fetch()
  now = dates.of(Clock.now())

  // An entry from the future isn't kept in `previous`, so it's fresh once its time has come.
  listings.retain(listing => listing.notice.issued <= now)
  var fresh = List<read Listing>()
  for listing in listings {
    if not previous.has(listing) { fresh.push(listing) }
  }

  notices = share_latest_ends(fresh.map(listing => listing.notice))

  // An end that has just passed comes before the poll. A large poll takes a while, and the readers
  // who waited for it mustn't see what ended meanwhile.
  reconciler.end_due(now)
  receipts = reconciler.publish(feed.name, notices, now)
  reconciler.end_due(dates.of(Clock.now()))

  // What has been published has to be logged, so a shutdown waits for this.
  tasks.uncanceled(forever, () => {
    for i, listing in fresh {
      log_receipt(feed.name, listing, receipts[i])
      _ = tasks.yield_now()  // Let readers in.
    }

    mark_logged(feed.name)
  })

  previous = Set.of(listings)
}

// Logs the feed's last poll, if a crash or a stopped task may have cut its logging off. It can't be
// known which of its lines were written, so these are marked as possible repeats.
pub fn log_recovered(feed: Str) {
  applied = Journal.unlogged_poll(feed) else return
  tasks.uncanceled(forever, () => {
    with Log = logging.ExtraFields { fields: [("recovered", "true")] } {
      for i, notice in applied.notices {
        log_receipt(feed, Listing { notice, raw_text: notice.text }, applied.receipts[i])
        _ = tasks.yield_now()
      }
    }

    mark_logged(feed)
  })
}

// The poll has taken effect, so a failure here isn't the poll's. The feed's next one tries again.
fn mark_logged(feed: Str) {
  Journal.mark_logged(feed) catch e {
    logging.warn("a restart may log this poll again", [("feed", "{feed}"), ("problem", "{e}")])
  }
}

fn log_receipt(feed: Str, listing: Listing, receipt: Receipt) {
  notice = listing.notice
  status: LogLine = "{receipt.status}"
  with Log = logging.ExtraFields { fields: [("feed", "{feed}"), ("route", "{notice.route}")] } {
    if receipt.earlier_feed is some(first) {
      logging.info("dropped a copy", [
        ("text", "{listing.raw_text}"),
        ("status", status),
        ("first_feed", "{first}"),
      ])
    } else {
      logging.info("first carried", [("text", "{notice.text}"), ("status", status)])
    }

    if receipt.was_cut_short { logging.info("ended", [("text", "{notice.text}")]) }

    if notice.target is some(target) {
      pair: [(LogLine, LogLine)] = [("text", "{target}"), ("replacement", "{notice.text}")]
      match receipt.effect {
        :nothing => {}
        :withdrew if receipt.is_target_unseen =>
          logging.info("withdrew", pair + [("status", "unseen")])
        :withdrew => logging.info("withdrew", pair)
        :refused => logging.warn("refused to go back to a withdrawn notice", pair)
      }
    }
  }
}
