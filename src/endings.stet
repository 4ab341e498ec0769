// Ends notices when their time comes, whatever the feeds are doing, and logs that they have ended.
import logging
import tasks
import ./dates
import ./journal { Journal }
import ./reconciler

// Runs until its task is canceled. If the server stops it at a limit, it calls this again.
pub fn follow() {
  log_recovered()
  loop {
    // An end is a whole second. A longer sleep could miss a new end, or a change of the clock.
    now = Clock.now()
    wait = tasks.sleep(now.round_down(1s) + 1s - now)
    catch_up()
    if wait is not :woke { return }
  }
}

// What has ended has to be saved and logged, so a shutdown waits for this.
pub fn catch_up() {
  tasks.uncanceled(forever, () => {
    Journal.save_pending() catch _ {}  // The first failure was logged.
    reconciler.end_due(dates.of(Clock.now()))
    log_ends()
  })
}

// Logs the ends whose logging a crash or a stopped task may have cut off.
pub fn log_recovered() {
  with Log = logging.ExtraFields { fields: [("recovered", "true")] } {
    tasks.uncanceled(forever, log_ends)
  }
}

fn log_ends() {
  batches = Journal.unlogged_ends()
  if batches.is_empty() { return }

  for batch in batches {
    for ended in batch {
      logging.info("ended", [("text", "{ended.text}"), ("route", "{ended.route}")])

      // Let readers in, and don't let a long batch keep other notices up.
      _ = tasks.yield_now()
      reconciler.end_due(dates.of(Clock.now()))
    }
  }

  Journal.mark_ends_logged(batches.size) catch e {
    logging.warn("a restart may log these ends again", [("problem", "{e}")])
  }
}
