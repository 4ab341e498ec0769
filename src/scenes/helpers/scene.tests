// A scene runs the real main on a simulated network, disk and clock. These are its steps. Unless
// they're given a route, they're about route 12.
import json { Json }
import server/scenarios {
  Checkpoint, anonymous, checkpoint, kill, peer_address, power_loss, send_sigterm, start, wait,
  write_file,
}
import ../../main
import ./agencies { feed_path, serve }

// Waits that are long enough for each feed to be polled, with a pause of 1 s and of 10 s.
pub const quick_poll = 1200ms
pub const slow_poll = 11s

pub const week_in_seconds = 604_800

// The config that a scene starts with. Each feed has a name and a path.
pub data Setup {
  pause: Duration = 1s,
  stale_after: Int? = none,
  feeds: List<(Text, Text)> = [("rail", feed_path), ("bus", feed_path)],
}

fn Setup.json(self) -> Text {
  feeds = @feeds.map(((name, path)) => {
    json.object().put("name", name).put("url", "{peer_address(name)}/{path}").finish()
  })

  stale = @stale_after.map(seconds => ", \"seconds_until_stale\": {seconds}") else ""
  "\{\"feeds\": [{feeds.join(",")}], \"seconds_between_polls\": {@pause.seconds()}{stale}}"
}

// Starts the program with no data, and plays the scene.
pub fn play(setup: Setup = Setup {}, scene: fn()) {
  scenarios.run(main.main, settings: ["feeds.json"], files: [("feeds.json", setup.json())], scene)
}

pub fn now_in_scene() -> Moment { Moment.from_ms(checkpoint().at) }

pub fn wait_until(time: Moment) { wait(time - now_in_scene()) }

// Dates are whole seconds, so this gives a test an exact time to measure from.
pub fn wait_for_whole_second() -> ignorable Moment {
  second = now_in_scene().round_down(1s) + 1s
  wait_until(second)
  second
}

pub data Answer is Json { notices: List<Text> }

pub fn notices_on(route: Str) -> List<Text> {
  json.decode<Answer>(anonymous().get("/routes/{route}/notices").body).notices
}

// Has a feed serve these entries, and returns what readers see once it's been polled.
pub fn seen_after(feed: Str, entries: [Text]) -> List<Text> {
  serve(feed, entries)
  wait(quick_poll)
  notices_on("12")
}

pub fn seen_at(time: Moment) -> List<Text> {
  wait_until(time)
  notices_on("12")
}

pub type Stop = kill | power_loss | sigterm

pub fn stop_by(stop: Stop) {
  match stop {
    :kill => kill()
    :power_loss => power_loss()
    :sigterm => send_sigterm()
  }
}

pub fn restart(stop: Stop) {
  stop_by(stop)
  start([])
}

pub fn start_with(stale_after: Int?) {
  write_file("feeds.json", Setup { stale_after }.json())
  start([])
}

// Has a feed serve these entries, and returns what's logged in the next few polls.
pub fn logged_after(feed: Str, entries: [Text]) -> List<Text> {
  since = checkpoint()
  serve(feed, entries)
  wait(slow_poll * 3)
  since.log_lines()
}

// Restarts the program, and returns what it logged about route 12.
pub fn logged_at_restart(stop: Stop) -> List<Text> {
  since = checkpoint()
  restart(stop)
  route_log(since)
}

// Returns what's been logged about route 12.
pub fn route_log(since: Checkpoint) -> List<Text> {
  since.log_lines().filter(line => line.contains(`route="12"`))
}

pub fn ends_logged(since: Checkpoint) -> List<Text> {
  since.log_lines().filter(line => line.starts_with("info: ended"))
}

pub fn ended(text: Str) -> Text { "info: ended text=\"{text}\" route=\"12\"" }
