// reconciler CONFIG
//
// Polls every feed at once, and tells readers over HTTP which notices are active for a route.
import json { Json }
import runtime
import settings
import server/auth
import server/http { Anyone }
import server/verbs { Verbs }
import ./config
import ./endings
import ./journal { Journal }
import ./polling
import ./reconciler { Notices }

// Nothing else changes the board that readers see, or saves a poll.
claim never uses Notices.receive_all except [reconciler.publish, journal.open]
claim never uses Notices.end_due except [reconciler.end_due, journal.open]
claim never uses Journal.append except [reconciler.publish]

data ActiveNotices is Json { notices: List<Text> }

// This sends the answer itself. One that it returned after a wait would only be sent once other
// tasks had had their turns, and a slow save among those would leave it out of date.
fn show_notices(_: Anyone, edit stream: http.Stream, route: http.WithSlashes) {
  body = json.encode(ActiveNotices { notices: reconciler.active_on(route.text) })

  // A stream can only start with a response that has no body. This one gives the status and the
  // content type, and the real body follows. For HEAD, `write_shared` sends nothing.
  head = http.json(200, "")
  if stream.start_response(head, body.size) and stream.write_shared(Frozen.of(body.into_bytes())) {
    _ = stream.write([])  // This flushes it.
  }
}

fn main() {
  config.Config { feeds, pause, stale_after } = config.load()
  host: Host = settings.host("HOST") else "127.0.0.1"
  port = settings.port("PORT") else 8080
  folder: Path = settings.path("DATA") else "data"

  // The server would turn these on, but a start logs before that.
  runtime.enable_log_timestamps()
  (file, board) = journal.open(folder, stale_after)
  unlogged_feeds = file.unlogged_feeds()
  with Journal = take file, Notices = take board {
    for feed in unlogged_feeds { polling.log_recovered(feed) }
    endings.log_recovered()
    endings.catch_up()
    http.serve(host, port, http.Config {}, auth.no_sign_in, http.json_errors, router => {
      router.background(endings.follow)
      for feed in feeds { router.background(() => polling.follow(feed, pause)) }
      router.stream("GET /routes/:route*/notices", show_notices)
    })
  }
}
