// reconciler CONFIG
//
// Polls every feed at once, and tells readers over HTTP which notices are active for a route.
import json { Json }
import runtime
import settings
import server/auth
import server/http { Anyone }
import server/verbs { Verbs }
import ./config
import ./endings
import ./journal { Journal }
import ./polling
import ./reconciler { Notices }

// Nothing else changes the board that readers see, or saves a poll.
claim never uses Notices.receive_all except [reconciler.publish, journal.open]
claim never uses Notices.end_due except [reconciler.end_due, journal.open]
claim never uses Journal.append except [reconciler.publish]

// A reader waits for as long as a slow disk takes. This is the most that the server allows.
const server_config = http.Config { time_limit: 24h }

data ActiveNotices is Json { notices: List<Text> }

fn show_notices(_: Anyone, route: http.WithSlashes) -> ActiveNotices {
  ActiveNotices { notices: reconciler.active_on(route.text) }
}

fn main() {
  config.Config { feeds, pause, stale_after } = config.load()
  host: Host = settings.host("HOST") else "127.0.0.1"
  port = settings.port("PORT") else 8080
  folder: Path = settings.path("DATA") else "data"

  // The server would turn these on, but a start logs before that.
  runtime.enable_log_timestamps()
  (file, board) = journal.open(folder, stale_after)
  unlogged_feeds = file.unlogged_feeds()
  with Journal = take file, Notices = take board {
    for feed in unlogged_feeds { polling.log_recovered(feed) }
    endings.log_recovered()
    endings.catch_up()
    http.serve(host, port, server_config, auth.no_sign_in, http.json_errors, router => {
      router.background(endings.follow)
      for feed in feeds { router.background(() => polling.follow(feed, pause)) }
      router.read("GET /routes/:route*/notices", show_notices)
    })
  }
}
