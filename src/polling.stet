// Polls one feed over and over. Each feed has its own task, so a slow one delays no other.
import logging
import tasks
import ./feeds { Feed }
import ./reconciler

// Runs until its task is canceled.
pub fn follow(feed: Feed, pause: Duration) {
  loop {
    poll(feed) catch e {
      if tasks.is_canceled() { return }
      logging.warn("a poll failed", [("feed", "{feed.name}"), ("problem", "{e}")])
    }

    if tasks.sleep(pause) is not :woke { return }
  }
}

fn poll(feed: Feed) { reconciler.publish(feed.name, feed.fetch()) }
