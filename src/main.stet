// Tells readers over HTTP, at HOST and PORT, which notices are active for a route.
import json { Json }
import settings
import server/auth
import server/http { Anyone }
import server/verbs { Verbs }
import ./board { Board }
import ./spacing

shared port Notices = Board { active_on }

data ActiveNotices is Json { notices: List<Text> }

fn show_notices(_: Anyone, route: http.WithSlashes) -> ActiveNotices {
  ActiveNotices { notices: Notices.active_on(spacing.normalize(route.text)) }
}

fn main() {
  host: Host = settings.host("HOST") else "127.0.0.1"
  port = settings.port("PORT") else 8080

  with Notices = Board.new() {
    http.serve(host, port, http.Config {}, auth.no_sign_in, http.json_errors, router => {
      router.read("GET /routes/:route*/notices", show_notices)
    })
  }
}
