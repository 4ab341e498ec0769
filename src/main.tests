// These tests run the real main on a simulated network, disk and clock.
import json
import tasks
import server/scenarios {
  Behavior, Checkpoint, FakeResponse, PeerRequest, Peers, anonymous, checkpoint, consistently, day,
  count_writes_containing, kill, main_host, move_clock, peer_address, power_loss, run_command,
  send_sigterm, set_disk_fault, set_peer, set_peer_behavior, start, wait, write_file,
}
import ./model { Carried, Line, Model, Poll, Wording }
import ./notice { Notice }
import ./old_journal

// Each feed has a site of its own name, and is at this path unless a test says otherwise.
const feed_path = "notices.json?key=k"

// What each site answers at each path, with its query. A feed lists nothing until it's served.
shared type Agencies { pages: Map<(Text, Text), FakeResponse> = Map() }

Agencies is Peers {
  fn respond(edit self, request: PeerRequest) -> FakeResponse {
    if request.route[0] != "GET" { return FakeResponse { status: 404 } }

    query = request.query.map((name, value) => "{name}={value}").join("&")
    path = "{request.route[1..].join("/")}?{query}".trim_suffix("?")
    if @pages.get((request.peer, path)) is some(page) { return page }
    if path == feed_path {
      FakeResponse { body: document([]) }
    } else {
      FakeResponse { status: 404 }
    }
  }
}

with Peers = Agencies {}

// Waits that are long enough for each feed to be polled, with a pause of 1 s and of 10 s.
const quick_poll = 1200ms
const slow_poll = 11s

// The config that a scene starts with. Each feed has a name and a path.
data Setup {
  pause: Duration = 1s,
  stale_after: Int? = none,
  feeds: List<(Text, Text)> = [("rail", feed_path), ("bus", feed_path)],
}

fn Setup.json(self) -> Text {
  feeds = @feeds.map(((name, path)) => {
    json.object().put("name", name).put("url", "{peer_address(name)}/{path}").finish()
  })

  stale = @stale_after.map(seconds => ", \"seconds_until_stale\": {seconds}") else ""
  "\{\"feeds\": [{feeds.join(",")}], \"seconds_between_polls\": {@pause.seconds()}{stale}}"
}

// Starts the program with no data, and plays the scene.
fn play(setup: Setup = Setup {}, scene: fn()) {
  scenarios.run(main, settings: ["feeds.json"], files: [("feeds.json", setup.json())], scene)
}

fn now_in_scene() -> Moment { Moment.from_ms(checkpoint().at) }

fn wait_until(time: Moment) { wait(time - now_in_scene()) }

// Dates are whole seconds, so this gives a test an exact time to measure from.
fn wait_for_whole_second() -> ignorable Moment {
  second = now_in_scene().round_down(1s) + 1s
  wait_until(second)
  second
}

fn document(entries: [Text]) -> Text { "\{\"notices\": [{entries.join(",")}]}" }

fn serve(site: Str, entries: [Text], path: Str = feed_path) {
  respond_with(site, FakeResponse { body: document(entries) }, path)
}

// Has rail's site redirect from that path.
fn redirect(path: Str, location: Str, status: Int = 301) {
  respond_with("rail", FakeResponse { status, headers: [("location", location)] }, path)
}

fn respond_with(site: Str, page: FakeResponse, path: Str = feed_path) {
  Peers.pages[(site, path)] = page
}

fn notices_on(route: Str) -> List<Text> {
  json.decode<ActiveNotices>(anonymous().get("/routes/{route}/notices").body).notices
}

const closed = `{"route": "12", "text": "Lift closed"}`
const closed_respaced = `{"route": "12", "text": " Lift\r\n  closed"}`
const reopened = `{"route": "12", "text": "Lift open", "replaces": "Lift  closed"}`
const delays = `{"route": "N 1/2", "text": "Delays", "replaces": null, "agency": "Buses Ltd"}`

test "a route that no feed has mentioned has no notices" with scenarios {
  play(Setup { pause: 10s }, () => {
    reply = anonymous().get("/routes/12/notices")
    expect reply.status() == 200 and reply.body == `{"notices":[]}`
  })
}

test "two feeds' copies are one notice, which a replacement withdraws for good" with scenarios {
  play(Setup { pause: 10s }, () => {
    serve("rail", [closed])
    serve("bus", [closed_respaced, delays])
    wait(slow_poll)
    expect notices_on("12") == ["Lift closed"]
    expect notices_on("N%20%201%2F2") == ["Delays"]

    serve("rail", [reopened])
    wait(slow_poll)
    expect notices_on("12") == ["Lift open"]

    serve("rail", [closed])
    serve("bus", [])
    wait(slow_poll)
    expect notices_on("12") == ["Lift open"] and notices_on("N%201%2F2") == ["Delays"]
  })
}

test "a feed that hangs or fails holds up nobody, and is read once it recovers" with scenarios {
  play(Setup { pause: 10s }, () => {
    serve("rail", [reopened])
    set_peer("rail", each(:stall, :down, :status(500)))
    wait(slow_poll)

    serve("bus", [closed])
    wait(slow_poll)
    expect notices_on("12") == ["Lift closed"]

    set_peer("rail", :ok)
    wait(slow_poll * 2)
    expect notices_on("12") == ["Lift open"]
  })
}

test "a feed has 10 s to answer, even if it keeps sending" with scenarios {
  play(Setup { pause: 10s }, () => {
    body = document([closed])
    set_peer_behavior("rail", Behavior { body, send_duration: 12s })
    wait(slow_poll * 3)
    expect notices_on("12").is_empty()

    set_peer_behavior("rail", Behavior { body, send_duration: 9s })
    wait(slow_poll * 3)
    expect notices_on("12") == ["Lift closed"]
  })
}

// Rail's feed redirects to each of these sites in turn, and the last one lists the entry.
fn redirect_through(sites: [Text], entry: Str) {
  var path: Text = feed_path
  for hop, site in sites {
    next = "{feed_path}&hop={hop + 1}"
    redirect(path, "{peer_address(site)}/{next}", status: 302)
    serve(site, [entry], next)
    path = next
  }
}

test "up to three redirects are followed, on the feed's own site only" with scenarios {
  play(Setup { pause: 10s }, () => {
    redirect_through(if each(true, false) { List.filled(4, "rail") } else { ["elsewhere"] }, closed)
    wait(slow_poll)
    expect notices_on("12").is_empty()

    redirect_through(List.filled(3, "rail"), closed)
    wait(slow_poll)
    expect notices_on("12") == ["Lift closed"]
  })
}

fn only_rail_at(path: Str) -> Setup { Setup { pause: 10s, feeds: [("rail", path)] } }

test "a feed that moves to any path on its own site is still read" with scenarios {
  (from, location, to) = each(
    ("rail.json", "/rail-v2.json", "rail-v2.json"),
    ("rail.json", "{peer_address("rail")}/rail-v2.json", "rail-v2.json"),
    ("feeds/a.json", "b.json", "feeds/b.json"),
    ("v1/rail.json", "../v2/rail.json?key=k#top", "v2/rail.json?key=k"),
    ("/rail.json", "{peer_address("rail")}//rail-v2.json", "/rail-v2.json"),
  )
  redirect(from, location, status: each(301, 302, 303, 307, 308))
  serve("rail", [closed], to)
  play(only_rail_at(from), () => {
    wait(slow_poll)
    expect notices_on("12") == ["Lift closed"]
    expect Checkpoint {}.was_logged(`first carried text="Lift closed" status=active feed="rail"`)
    expect not Checkpoint {}.was_logged("a poll failed")
  })
}

test "each poll begins at the configured address, and may move three times" with scenarios {
  for (from, to) in [("rail.json", "/a"), ("a", "/b"), ("b", "/c")] { redirect(from, to) }
  serve("rail", [closed], "c")
  play(only_rail_at("rail.json"), () => {
    wait(slow_poll)
    expect notices_on("12") == ["Lift closed"]

    serve("rail", [reopened], "rail.json")
    wait(slow_poll)
    expect notices_on("12") == ["Lift open"]
  })
}

test "a feed's redirects count toward its 10 s" with scenarios {
  delay_ms = each(4500, 5500)
  redirect("rail.json", "/rail-v2.json")
  serve("rail", [closed], "rail-v2.json")
  for _, edit page in Peers.pages { page.delay_ms = delay_ms }
  play(only_rail_at("rail.json"), () => {
    wait(slow_poll * 3)
    expect notices_on("12").is_empty() == (delay_ms * 2 > 10_000)
  })
}

test "a fourth redirect, or one to another site, fails each poll and isn't asked" with scenarios {
  own = peer_address("rail")
  last = each("/d", "{peer_address("elsewhere")}/d", "{own.replace("http:", "https:")}/d")
  redirect("rail.json", if last == "/d" { "/a" } else { "/c" })
  for (from, to) in [("a", "/b"), ("b", "/c"), ("c", last)] { redirect(from, to) }
  for site in ["rail", "elsewhere"] { serve(site, [closed], "d") }
  play(only_rail_at("rail.json"), () => {
    wait(1s)
    since = checkpoint()
    wait(slow_poll * 2)
    expect notices_on("12").is_empty()
    expect since.log_lines().count(line => line.starts_with(`warn: a poll failed feed="rail"`)) == 2
    calls = since.outgoing_calls("")
    expect calls.count(call => call.contains("GET /c ")) == 2
    expect calls.all(call => call.peer == "rail" and not call.contains("GET /d "))
  })
}

test "a bad entry is skipped, and a bad document changes nothing" with scenarios {
  play(Setup { pause: 10s }, () => {
    since = checkpoint()
    serve("rail", [
      `{"route": "12"}`,
      `{"route": "12", "text": " ", "replaces": "Lift closed"}`,
      "7",
      closed,
    ])
    respond_with("bus", FakeResponse { body: document([reopened]).trim_suffix("]}") })
    wait(slow_poll)
    expect notices_on("12") == ["Lift closed"]
    expect since.was_logged(
      `skipped bad entries feed="rail" count=3 first=notices[0]: "text": is needed`
    )
    expect since.was_logged("a poll failed feed=\"bus\"")
  })
}

test "readers who ask during a replacement see the old notice, and then the new one"
    with scenarios {
  play(Setup { pause: 10s }, () => {
    serve("rail", [closed])
    wait(slow_poll)
    serve("rail", [reopened])
    serve("bus", [closed_respaced, reopened, closed])
    histories = simulate(only: [], () => tasks.map_index(3, reader => List.filled_by(6, _ => {
      wait(2s + 1ms * reader)
      notices_on("12")
    })))

    for history in histories {
      var changes = copy history
      changes.dedup()
      expect changes == [["Lift closed"], ["Lift open"]]
    }
  })
}

// Has a feed serve these entries, and returns what's logged in the next few polls.
fn logged_after(feed: Str, entries: [Text]) -> List<Text> {
  since = checkpoint()
  serve(feed, entries)
  wait(slow_poll * 3)
  since.log_lines()
}

test "the log says once who first carried a notice, and which copies were dropped" with scenarios {
  play(Setup { pause: 10s }, () => {
    // The first save also logs that the journal was created.
    _ = logged_after("rail", [delays])

    expect logged_after("rail", [closed])
      == [`info: first carried text="Lift closed" status=active feed="rail" route="12"`]
    expect logged_after("bus", [closed_respaced]) == [
      `info: dropped a copy text=" Lift\x0d\x0a  closed" status=active first_feed="rail" feed="bus" route="12"`,
    ]
    expect logged_after("bus", [closed_respaced, reopened]) == [
      `info: first carried text="Lift open" status=active feed="bus" route="12"`,
      `info: withdrew text="Lift closed" replacement="Lift open" feed="bus" route="12"`,
    ]
    expect logged_after("rail", [`{"route": "12", "text": "Lift closed", "replaces": "Lift open"}`])
      == [
        `info: dropped a copy text="Lift closed" status=withdrawn first_feed="rail" feed="rail" route="12"`,
        `warn: refused to go back to a withdrawn notice text="Lift open" replacement="Lift closed" feed="rail" route="12"`,
      ]
  })
}

test "the log says when a replacement quotes words that no feed has carried" with scenarios {
  play(Setup { pause: 10s }, () => {
    _ = logged_after("rail", [listed("Lift closed."), listed("Stop moved")])
    _ = logged_after("bus", [`{"route": "40", "text": "Lift closed"}`])
    lines = logged_after("rail", [
      listed("Lift open.", "Lift closed"),
      listed("Stop back", "Stop  moved"),
    ])
    expect lines.filter(line => line.contains("withdrew")) == [
      `info: withdrew text="Lift closed" replacement="Lift open." status=unseen feed="rail" route="12"`,
      `info: withdrew text="Stop moved" replacement="Stop back" feed="rail" route="12"`,
    ]
    expect notices_on("12") == ["Lift closed.", "Lift open.", "Stop back"]

    _ = logged_after("bus", [closed])
    expect notices_on("12") == ["Lift closed.", "Lift open.", "Stop back"]
  })
}

type Stop = kill | power_loss | sigterm

fn stop_by(stop: Stop) {
  match stop {
    :kill => kill()
    :power_loss => power_loss()
    :sigterm => send_sigterm()
  }
}

fn restart(stop: Stop) {
  stop_by(stop)
  start([])
}

test "a withdrawal outlasts a restart, though no feed has its replacement any more" with scenarios {
  play(Setup { pause: 10s }, () => {
    serve("rail", [closed, reopened])
    wait(slow_poll)
    serve("rail", [])
    restart(each(Stop.all))
    expect notices_on("12") == ["Lift open"]
    expect logged_after("bus", [closed]) == [
      `info: dropped a copy text="Lift closed" status=withdrawn first_feed="rail" feed="bus" route="12"`,
    ]
    expect notices_on("12") == ["Lift open"]
  })
}

// Each step is a text, or "B<A" for B replacing A.
fn entries_of(steps: Str) -> List<Text> {
  steps.words().map(step => {
    (text, target) = step.cut('<')
    listed(text, replaces: target else "")
  })
}

test "a restart replays the polls, and each poll's notices, in their order" with scenarios {
  play(Setup { pause: 10s }, () => {
    for steps in each("A B<A A<B", "A B<A, A<B").split(',') {
      serve("rail", entries_of(steps))
      wait(slow_poll)
    }

    serve("rail", [])
    restart(each(Stop.all))
    expect notices_on("12") == ["B"]
  })
}

test "a restart remembers a link that withdrew nothing" with scenarios {
  play(Setup { pause: 10s }, () => {
    for steps in ["A B<A C", "C<A"] {
      serve("rail", entries_of(steps))
      wait(slow_poll)
    }

    serve("rail", [])
    restart(each(Stop.all))

    serve("bus", entries_of("A<C"))
    wait(slow_poll)
    expect notices_on("12") == ["B", "C"]
    serve("bus", [])
    restart(:kill)
    expect notices_on("12") == ["B", "C"]
  })
}

test "whichever of two racing feeds wins, it has still won after a restart" with scenarios {
  play(Setup { pause: 10s }, () => {
    serve("rail", entries_of("B<A"))
    serve("bus", entries_of("A<B"))
    simulate(only: [], () => wait(slow_poll))
    seen = notices_on("12")
    expect seen == ["A"] or seen == ["B"]

    for feed in ["rail", "bus"] { serve(feed, []) }
    restart(:kill)
    expect notices_on("12") == seen
  })
}

type Agency = rail | bus
data Round { agency: Agency, entries: Poll, stop: Stop? }
type Rounds = List<Round> where it.size <= 5

test "readers see what the model says, before and after any restarts" (rounds: Rounds)
    with scenarios {
  play(Setup { pause: 10s }, () => {
    var model = Model {}
    for round in rounds {
      serve(round.agency.name, round.entries.map(entry => entry.json()))
      wait(slow_poll)
      model.apply_all(round.entries)
      for line in Line.all { expect notices_on(line.name) == model.active_on(line) }

      // The feed is emptied, so only the journal can bring its notices back.
      serve(round.agency.name, [])
      if round.stop is some(stop) { restart(stop) }
      for line in Line.all { expect notices_on(line.name) == model.active_on(line) }
    }
  })
}

test "the log credits each notice once, to its first feed, across any restarts" (rounds: Rounds)
    with scenarios {
  play(Setup { pause: 10s }, () => {
    since = checkpoint()
    var first_feeds = Map<(Line, Wording), Agency>(), listed = 0
    for round in rounds {
      entries = round.entries.map(entry => entry.json())
      serve(round.agency.name, entries)
      wait(slow_poll)
      for entry in round.entries {
        _ = first_feeds.get_or_insert((entry.line, entry.wording), round.agency)
      }

      listed += entries.size

      // An empty poll comes between the rounds, so that no entry is a repeat of the last poll's.
      serve(round.agency.name, [])
      wait(slow_poll)
      if round.stop is some(stop) { restart(stop) }
    }

    lines = since.log_lines()
    for (line, wording), agency in first_feeds {
      expect lines.count(logged => {
        logged.starts_with("info: first carried text=\"{wording.text}\"")
          and logged.ends_with(" feed=\"{agency.name}\" route=\"{line.name}\"")
      }) == 1
    }

    expect lines.count(logged => logged.contains("first carried")) == first_feeds.size
    expect lines.count(logged => logged.contains("dropped a copy")) == listed - first_feeds.size
  })
}

test "copies that change nothing aren't saved" with scenarios {
  play(Setup { pause: 10s }, () => {
    serve("rail", [closed, reopened])
    wait(slow_poll)
    writes = count_writes_containing("Lift")
    serve("bus", [closed_respaced, reopened])
    wait(slow_poll)
    expect writes > 0 and count_writes_containing("Lift") == writes
  })
}

test "a replacement that can't be saved isn't shown, and is tried again" with scenarios {
  play(Setup { pause: 10s }, () => {
    serve("rail", [closed])
    wait(slow_poll)
    set_disk_fault(each(:full, :error))
    serve("rail", [reopened])
    wait(slow_poll)
    expect notices_on("12") == ["Lift closed"]

    set_disk_fault(:ok)
    wait(slow_poll)
    expect notices_on("12") == ["Lift open"]
  })
}

test "whatever fails, a reader sees one of the two notices, and the old one never returns"
    with scenarios {
  play(Setup { pause: 10s }, () => {
    serve("rail", [closed])
    wait(slow_poll)
    serve("bus", [reopened])
    simulate(() => wait(slow_poll))

    // The replacement leaves its feed, and the other feed goes on sending the old notice.
    serve("bus", [])
    seen = notices_on("12")
    expect seen == ["Lift closed"] or seen == ["Lift open"]
    power_loss()
    start([])
    wait(slow_poll)
    if seen == ["Lift open"] { expect notices_on("12") == seen }

    serve("bus", [reopened])
    wait(slow_poll)
    expect notices_on("12") == ["Lift open"]
  })
}

test "whatever fails, the log credits each notice to its first feed" with scenarios {
  play(Setup { pause: 10s }, () => {
    since = checkpoint()
    serve("rail", [closed, reopened])
    simulate(() => wait(slow_poll))
    serve("rail", [])
    restart(:kill)
    first_feed = if notices_on("12").is_empty() { "bus" } else { "rail" }

    serve("bus", [closed, reopened])
    wait(slow_poll)
    for event in [
      `first carried text="Lift closed"`,
      `first carried text="Lift open"`,
      `withdrew text="Lift closed"`,
    ] {
      lines = since.log_lines().filter(line => line.contains(event))
      expect not lines.is_empty() and lines.all(line => line.contains(" feed=\"{first_feed}\""))
      expect lines.count(line => not line.ends_with("recovered=true")) <= 1
    }
  })
}

// Restarts the program, and returns what it logged about route 12.
fn logged_at_restart(stop: Stop) -> List<Text> {
  since = checkpoint()
  restart(stop)
  route_log(since)
}

test "a poll that's known to have been logged isn't logged again at a restart" with scenarios {
  play(Setup { pause: 10s }, () => {
    _ = logged_after("rail", [closed, reopened])
    serve("rail", [])
    expect logged_at_restart(each(Stop.all)).is_empty()
  })
}

test "a poll that isn't known to have been logged is logged at the next start only" with scenarios {
  play(Setup { pause: 10s }, () => {
    _ = logged_after("rail", [closed])

    // The poll is saved, but not the record that says it was logged.
    set_disk_fault(:error_after(1))
    lines = logged_after("bus", [reopened])
    expect lines.any(line => line.contains("a restart may log this poll again"))
    expect notices_on("12") == ["Lift open"]

    for feed in ["rail", "bus"] { serve(feed, []) }
    kill()
    set_disk_fault(:ok)
    since = checkpoint()
    start([])
    expect since.log_lines().filter(line => line.contains(`route="12"`)) == [
      `info: first carried text="Lift open" status=active feed="bus" route="12" recovered=true`,
      `info: withdrew text="Lift closed" replacement="Lift open" feed="bus" route="12" recovered=true`,
    ]
    expect logged_at_restart(:kill).is_empty()
  })
}

fn expect_refused(config: Str, message: Str) {
  write_file("feeds.json", config)
  result = run_command("feeds.json")
  expect result.exit_code != 0 and result.stderr.contains(message)
}

test "a second copy can't start on a journal that's in use" with scenarios {
  play(Setup { pause: 10s }, () => {
    _ = logged_after("rail", [closed])
    result = run_command("PORT=8091 feeds.json")
    expect result.exit_code != 0 and result.stderr.contains("another process is using the journal")
    expect notices_on("12") == ["Lift closed"]
  })
}

test "it won't start on a damaged journal, which may have lost a withdrawal" with scenarios {
  play(Setup { pause: 10s }, () => {
    _ = logged_after("rail", [closed])
    _ = logged_after("rail", [reopened])
    send_sigterm()
    main_host().edit_disk(disk => {
      for _, edit contents in disk.files { contents = contents.replace("Lift open", "Lift oxen") }
    })

    result = run_command("feeds.json")
    expect result.exit_code != 0 and result.stderr.contains("the journal is damaged")
  })
}

test "a bad config is refused with the reason" with scenarios {
  scenarios.run(main, autostart: false, () => {
    rail = `{"name": "rail", "url": "http://rail.example/"}`
    expect_refused("\{\"feeds\": [{rail}, {rail}]}", "two feeds are named")
    expect_refused(`{"feeds": [{"name": "rail", "url": "rail"}]}`, "isn't an http or https URL")
    expect_refused(`{"feeds": [], "seconds_between_polls": 0}`, "seconds_between_polls")
    expect run_command("").exit_code == 2
    expect run_command("--help").exit_code == 0
  })
}

// The tests from here on are of dated notices on route 12, and poll every second.
// A time on a day that's in the past.
fn at(time_of_day: Str) -> Text { "2026-03-01T{time_of_day}:00Z" }

fn from_now(offset: Duration) -> Text { "{now_in_scene() + offset}" }

fn listed(text: Str, replaces: Text? = none, issued: Text? = none, ends: Text? = none) -> Text {
  json.object()
    .put("route", "12")
    .put("text", text)
    .put("replaces", replaces)
    .put("issued", issued)
    .put("ends", ends)
    .finish()
}

// Has a feed serve these entries, and returns what readers see once it's been polled.
fn seen_after(feed: Str, entries: [Text]) -> List<Text> {
  serve(feed, entries)
  wait(quick_poll)
  notices_on("12")
}

test "an odd time is ignored, and an entry from the future waits for its time" with scenarios {
  play(() => {
    since = checkpoint()
    expect seen_after("rail", [
      listed("A", issued: "yesterday"),
      `{"route": "12", "text": "B", "issued": "2026-03-01T08:00:00Z", "ends": 5}`,
      listed("C", ends: at("09:00")),
      listed("D", issued: from_now(5s)),
    ]) == ["A", "B", "C"]
    expect since.log_lines().filter(line => line.starts_with("warn"))
      == [`warn: ignored unreadable times feed="rail" count=2 first=notices[0].issued`]

    expect consistently(2500ms, () => notices_on("12") == ["A", "B", "C"])
    wait(2500ms)
    expect notices_on("12") == ["A", "B", "C", "D"]
  })
}

test "an entry counts whatever its times are, and only a null isn't warned of" with scenarios {
  play(() => {
    since = checkpoint()
    field = each("issued", "ends")
    value = each("null", "true", `""`, `{"at": []}`, "1e999", `1, "issued": 2, "ends": 3`)
    entry = "\{\"route\": \"12\", \"text\": \"A\", \"{field}\": {value}}"
    expect seen_after("rail", [entry]) == ["A"]
    expect since.was_logged("ignored unreadable times") == (value != "null")
  })
}

// Returns what's been logged about route 12.
fn route_log(since: Checkpoint) -> List<Text> {
  since.log_lines().filter(line => line.contains(`route="12"`))
}

fn lift_entries() -> List<Text> {
  [
    listed("Lift closed", issued: at("08:00")),
    listed("Lift open", "Lift closed", at("09:00")),
    listed("Lift  closed", "Lift open", at("10:00")),
  ]
}

test "the lift fails again" with scenarios {
  play(() => {
    entries = lift_entries()
    expect seen_after("rail", entries[..1]) == ["Lift closed"]
    expect seen_after("rail", entries[1..2]) == ["Lift open"]
    since = checkpoint()
    expect seen_after("bus", entries[2..]) == ["Lift closed"]
    expect route_log(since) == [
      `info: first carried text="Lift closed" status=active feed="bus" route="12"`,
      `info: withdrew text="Lift open" replacement="Lift closed" feed="bus" route="12"`,
    ]

    expect seen_after("bus", entries[..2] + [listed("Lift open", "Lift closed")]) == ["Lift closed"]
    restart(:kill)
    expect consistently(2s, () => notices_on("12") == ["Lift closed"])
  })
}

test "dated entries leave the same notice in any order, in one poll or in four" with scenarios {
  play(() => {
    var entries = lift_entries() + [listed("Lift closed until Friday", "Lift closed", at("11:00"))]
    var order = List<Text>()
    while not entries.is_empty() { order.push(entries.remove(each(0..entries.size))) }
    for poll in order.chunks(each(1, 4)) { _ = seen_after("rail", poll) }
    expect notices_on("12") == ["Lift closed until Friday"]
  })
}

test "going back at an equal time is refused" with scenarios {
  play(() => {
    _ = seen_after("rail", [listed("Lift closed", issued: at("08:00"))])
    expect seen_after("rail", [listed("Lift open", "Lift closed", "2026-03-01T09:00:00+01:00")])
      == ["Lift open"]
    since = checkpoint()
    expect seen_after("bus", [listed("Lift closed", "Lift open", "2026-03-01T08:00:00.900Z")])
      == ["Lift open"]
    expect since.was_logged("refused to go back")
  })
}

// Goes on from "Lift open" having replaced "Lift closed", with no dates.
fn expect_only_a_later_closure_to_show(restarts: Bool) {
  expect seen_after("bus", [listed("Lift closed", issued: at("08:00"))]) == ["Lift open"]
  wait(2s)
  closed_again = listed("Lift closed", "Lift open", from_now(0s))
  if restarts {
    wait(2s)
    restart(:kill)
  }

  expect seen_after("bus", [closed_again]) == ["Lift closed"]
}

test "an undated replacement withdraws what was issued before it arrived" with scenarios {
  play(() => {
    _ = seen_after("rail", [listed("Lift open", "Lift closed")])
    expect_only_a_later_closure_to_show(restarts: each(false, true))
  })
}

test "a withdrawal from before notices had dates counts as made at the first start" with scenarios {
  play(() => {
    start_on_old(old_journal.undated_replacement())
    serve("rail", [reopened])
    expect_only_a_later_closure_to_show(restarts: each(false, true))
  })
}

test "a replacement that has ended is never shown, but withdraws its target" with scenarios {
  play(() => {
    other = "Step-free route by Mill Lane"
    _ = seen_after("rail", [listed("Lift closed"), listed(other)])
    since = checkpoint()
    serve("rail", [listed("Lift open", "Lift closed", at("09:00"), at("10:00"))])
    expect consistently(2s, () => not notices_on("12").has("Lift open"))
    expect notices_on("12") == [other]
    expect route_log(since) == [
      `info: first carried text="Lift open" status=ended feed="rail" route="12"`,
      `info: withdrew text="Lift closed" replacement="Lift open" feed="rail" route="12"`,
    ]
  })
}

fn diverted(issued: Str, ends: Text? = none) -> Text {
  listed("Diverted", issued: at(issued), ends: ends)
}

fn ends_logged(since: Checkpoint) -> List<Text> {
  since.log_lines().filter(line => line.starts_with("info: ended"))
}

test "a notice ends though the feeds are down, and only a later issue is shown" with scenarios {
  play(() => {
    since = checkpoint()
    expect seen_after("rail", [diverted("08:00", from_now(5s))]) == ["Diverted"]
    failure: scenarios.PeerResponse = each(:down, :stall)
    for feed in ["rail", "bus"] { set_peer(feed, failure) }
    wait(6s - quick_poll)
    expect anonymous().get("/routes/12/notices").body == `{"notices":[]}`
    expect ends_logged(since) == [ended("Diverted")]

    set_peer("bus", :ok)
    wait(10s)
    expect seen_after("bus", [listed("Diverted"), diverted("08:00", from_now(24h))]).is_empty()
    restart(each(Stop.all))
    expect consistently(2s, () => notices_on("12").is_empty())
    expect seen_after("bus", [diverted("08:30")]) == ["Diverted"]
    expect since.was_logged(`first carried text="Diverted" status=active feed="bus"`)
    expect ends_logged(since) == [ended("Diverted")]
  })
}

test "a notice is extended, and then canceled, by issuing it again" with scenarios {
  play(() => {
    since = checkpoint()
    first = diverted("08:00", from_now(5s))
    _ = seen_after("rail", [first])
    _ = seen_after("rail", [diverted("09:00", from_now(24h))])
    _ = seen_after("bus", [first])
    expect consistently(7s, () => notices_on("12") == ["Diverted"])
    expect route_log(since).count(line => line.contains("first carried")) == 1

    expect seen_after("rail", [diverted("10:00", at("10:00"))]).is_empty()
    expect ends_logged(since) == [`info: ended text="Diverted" feed="rail" route="12"`]
  })
}

test "a notice is up until its end, and off just after, however seldom feeds are polled"
    with scenarios {
  play(Setup { pause: 10s }, () => {
    end = now_in_scene().round_down(1s) + 15s
    serve("rail", [diverted("08:00", "{end + 900ms}")])
    wait_until(end - 100ms)
    expect notices_on("12") == ["Diverted"]
    wait(200ms)
    expect notices_on("12").is_empty()
  })
}

test "what ends while the program is stopped is in no answer, and is logged" with scenarios {
  play(() => {
    since = checkpoint()
    _ = seen_after("rail", [diverted("08:00", from_now(5s))])
    kill()
    wait(5s)
    start([])
    expect notices_on("12").is_empty() and ends_logged(since) == [ended("Diverted")]
  })
}

test "an ended notice stays down if the clock is set back" with scenarios {
  play(() => {
    entry = diverted("08:00", from_now(each(-5s, 3s)))
    was_shown = seen_after("rail", [entry]) == ["Diverted"]
    wait(3s)
    move_clock(-1h)
    expect seen_after("bus", [entry]).is_empty()

    // A later end only counts for an issue that readers never saw.
    if was_shown {
      expect seen_after("bus", [entry, diverted("08:00", from_now(24h))]).is_empty()
    }

    restart(each(Stop.all))
    expect consistently(2s, () => notices_on("12").is_empty())
  })
}

test "a failing disk doesn't keep a notice up, and its end is saved later" with scenarios {
  play(() => {
    since = checkpoint()
    _ = seen_after("rail", [diverted("08:00", from_now(3s))])
    set_disk_fault(each(:full, :error))
    wait(5s)
    expect notices_on("12").is_empty() and ends_logged(since) == [ended("Diverted")]
    expect since.log_lines().count(line => line.contains("an end couldn't be saved yet")) == 1

    move_clock(-1h)
    set_disk_fault(:ok)
    wait(quick_poll)
    serve("rail", [])
    restart(:power_loss)
    expect notices_on("12").is_empty()
    expect ends_logged(since) == [ended("Diverted"), "{ended("Diverted")} recovered=true"]
    expect logged_at_restart(:kill).is_empty()
  })
}

test "whatever fails, a notice ends for good, and the log says so" with scenarios {
  play(() => {
    since = checkpoint()
    _ = seen_after("rail", [diverted("08:00", from_now(3s))])
    simulate(() => wait(3s))
    expect seen_after("bus", [diverted("08:00")]).is_empty()

    move_clock(-1h)
    restart(:power_loss)
    expect consistently(2s, () => notices_on("12").is_empty())
    expect not ends_logged(since).is_empty()
  })
}

test "whether an extension or the end comes first, readers and a restart agree" with scenarios {
  play(() => {
    since = checkpoint()
    end = from_now(3s)
    _ = seen_after("rail", [diverted("08:00", end)])
    wait(each(0s, 500ms, 1s, 1500ms))
    serve("bus", [diverted("08:00", from_now(24h))])
    histories = simulate(only: [], () => tasks.map_index(2, reader => List.filled_by(5, _ => {
      wait(500ms + 1ms * reader)
      notices_on("12")
    })))

    seen = notices_on("12")
    expect seen.is_empty() == (ends_logged(since) == [ended("Diverted")])
    for history in histories {
      var changes = [["Diverted"]] + history + [seen]
      changes.dedup()
      expect changes == [["Diverted"]] or changes == [["Diverted"], []]
    }

    restart(:kill)
    expect notices_on("12") == seen
  })
}

// How long after its poll is served an entry ends.
table Lifetime | seconds: Int {
  over         | -100_000
  brief        | 3
  long         | 100_000
}

type Hour = Int where 1 <= it <= 4
data DatedEntry { wording: Wording, replaces: Wording?, issued: Hour?, lifetime: Lifetime? }
type DatedPoll = List<DatedEntry> where it.size <= 3
data DatedRound { agency: Agency, entries: DatedPoll, sets_clock_back: Bool, stop: Stop? }
type DatedRounds = List<DatedRound> where it.size <= 5

fn DatedEntry.json(self) -> Text {
  issued = @issued.map(hour => at("0{hour}:00"))
  ends = @lifetime.map(lifetime => from_now(1s * lifetime.seconds))
  listed(@wording.text, @replaces?.text, issued, ends)
}

fn DatedEntry.carried(self, now: Int) -> Carried {
  ends = @lifetime.map(lifetime => now + lifetime.seconds)
  Carried { line: :north, text: @wording.text, target: @replaces?.text, issued: @issued, ends, now }
}

test "dated notices do what the model says, across restarts and changes of the clock" (
  rounds: DatedRounds,
) with scenarios {
  play(() => {
    var model = Model {}, now = 1_000_000
    for round in rounds {
      seen = seen_after(round.agency.name, round.entries.map(entry => entry.json()))
      model.apply_poll(round.entries.map(entry => entry.carried(now)))
      expect seen == model.active_on(:north)

      // The feed is emptied, so only the journal can bring its notices back.
      serve(round.agency.name, [])
      wait(2s)
      now += 4
      model.look_at_clock(now)
      if round.sets_clock_back {
        move_clock(-1h)
        now -= 3600
      }

      if round.stop is some(stop) { restart(stop) }
      expect notices_on("12") == model.active_on(:north)
    }
  })
}

// The tests from here on are of `seconds_until_stale`.
fn seen_at(time: Moment) -> List<Text> {
  wait_until(time)
  notices_on("12")
}

fn start_with(stale_after: Int?) {
  write_file("feeds.json", Setup { stale_after }.json())
  start([])
}

fn ended(text: Str) -> Text { "info: ended text=\"{text}\" route=\"12\"" }

test "an undated notice goes stale, though feeds repeat and copy it" with scenarios {
  play(Setup { stale_after: 10 }, () => {
    zero = wait_for_whole_second()
    since = checkpoint()
    serve("rail", [listed("Signal failure")])
    _ = seen_at(zero + 5s)
    serve("bus", [listed("Signal  failure")])
    expect seen_at(zero + 8s) == ["Signal failure"]
    _ = seen_at(zero + 12s)
    expect anonymous().get("/routes/12/notices").body == `{"notices":[]}`
    expect ends_logged(since) == [ended("Signal failure")]
  })
}

test "a dated notice goes stale by its date, and isn't shown if it already has" with scenarios {
  play(Setup { stale_after: 10 }, () => {
    zero = wait_for_whole_second()
    serve("rail", [listed("A", issued: "{zero - 4s}"), listed("B", issued: "{zero - 1h}")])
    expect consistently(2500ms, () => not notices_on("12").has("B"))
    expect seen_at(zero + 3s) == ["A"]
    expect seen_at(zero + 5900ms) == ["A"]
    expect seen_at(zero + 6100ms).is_empty()
    expect seen_at(zero + 8s).is_empty()
  })
}

test "an agency's own end stands, whether it's sooner or later" with scenarios {
  play(Setup { stale_after: 10 }, () => {
    zero = wait_for_whole_second()
    serve("rail", [
      listed("A", issued: "{zero - 1h}", ends: "{zero + 24h}"),
      listed("B", issued: "{zero}", ends: "{zero + 4s}"),
    ])
    serve("bus", [listed("B", issued: "{zero}")])
    expect seen_at(zero + 2s) == ["A", "B"]
    expect seen_at(zero + 6s) == ["A"]
    expect seen_at(zero + 13s) == ["A"]
  })
}

test "a notice that's issued again goes stale by its new date" with scenarios {
  play(Setup { stale_after: 10 }, () => {
    zero = wait_for_whole_second()
    since = checkpoint()
    serve("rail", [listed("Diverted", issued: "{zero}")])
    _ = seen_at(zero + 6s)
    serve("rail", [listed("Diverted", issued: "{zero + 6s}")])
    expect seen_at(zero + 13s) == ["Diverted"]
    expect route_log(since).count(line => line.contains("first carried")) == 1
    expect seen_at(zero + 18s).is_empty()
  })
}

test "a replacement has its own count, and a stale one still withdraws its target" with scenarios {
  play(Setup { stale_after: 10 }, () => {
    zero = wait_for_whole_second()
    since = checkpoint()
    targets = [listed("Lift closed"), listed("Stop moved")]
    _ = seen_after("rail", targets)
    _ = seen_at(zero + 6s)
    _ = seen_after(
      "rail",
      targets
        + [listed("Lift open", "Lift closed"), listed("Stop back", "Stop moved", "{zero - 1h}")],
    )
    expect seen_at(zero + 8s) == ["Lift open"]
    expect seen_at(zero + 13s) == ["Lift open"]
    expect seen_at(zero + 18s).is_empty()
    expect ends_logged(since) == [ended("Lift open")]
  })
}

test "turning the setting on applies it to the notices that are up" with scenarios {
  play(() => {
    zero = wait_for_whole_second()
    since = checkpoint()
    serve("rail", [listed("Old")])
    _ = seen_at(zero + 12s)
    serve("rail", [listed("Old"), listed("New")])
    expect seen_at(zero + 15s) == ["New", "Old"]
    send_sigterm()
    wait(2s)
    start_with(10)
    expect notices_on("12") == ["New"] and ends_logged(since) == [ended("Old")]
    expect seen_at(zero + 20s) == ["New"]
    expect seen_at(zero + 24s).is_empty()
  })
}

test "a bad seconds_until_stale stops the start" with scenarios {
  scenarios.run(main, autostart: false, () => {
    value = each("0", "-1", "2.5", `"10"`, "null", "9223372036854775808")
    write_file("feeds.json", "\{\"feeds\": [], \"seconds_until_stale\": {value}}")
    result = run_command("feeds.json")
    expect result.exit_code == 2 and result.stderr.contains("seconds_until_stale")
  })
}

test "raising or removing the setting extends what's up, and brings nothing back" with scenarios {
  play(Setup { stale_after: 10 }, () => {
    zero = wait_for_whole_second()
    since = checkpoint()
    entries = [listed("Ended"), listed("Never shown", issued: "{zero - 10s}")]
    _ = seen_after("rail", entries)
    _ = seen_at(zero + 6s)
    expect seen_after("rail", entries + [listed("Up")]) == ["Ended", "Up"]
    expect seen_at(zero + 12s) == ["Up"]

    // "Up" may pass its old limit while the program is stopped.
    stop_by(each(Stop.all))
    wait(each(0s, 8s))
    seconds: Int? = each(30, none)
    start_with(seconds)
    expect notices_on("12") == ["Up"] and seen_at(zero + 35s) == ["Up"]
    restart(:kill)
    expect seen_at(zero + 38s).is_empty() == (seconds is not none)
    expect ends_logged(since).count(line => not line.contains(`"Up"`)) == 1
  })
}

test "a restart doesn't restart the count" with scenarios {
  play(Setup { stale_after: 10 }, () => {
    zero = wait_for_whole_second()
    _ = seen_after("rail", [listed("A")])
    _ = seen_at(zero + 5s)
    restart(each(Stop.all))
    expect seen_at(zero + 9900ms) == ["A"]
    expect seen_at(zero + 11100ms).is_empty()
  })
}

test "a notice from before dates counts from the first start, whenever the setting comes"
    with scenarios {
  play(Setup { stale_after: each(10, none) }, () => {
    zero = wait_for_whole_second()
    start_on_old(old_journal.undated_replacement(), start_at: zero + 1h)
    expect seen_at(zero + 1h + 5s) == ["Lift open"]

    kill()
    start_with(10)
    expect seen_at(zero + 1h + 9900ms) == ["Lift open"]
    expect seen_at(zero + 1h + 10100ms).is_empty()
  })
}

test "the setting applies though the disk is full, and what it ended is saved later"
    with scenarios {
  play(() => {
    zero = wait_for_whole_second()
    _ = seen_after("rail", [listed("Old")])
    _ = seen_at(zero + 12s)
    send_sigterm()
    set_disk_fault(:full)
    start_with(10)
    expect notices_on("12").is_empty()

    set_disk_fault(:ok)
    wait(quick_poll)
    power_loss()
    start_with(none)
    expect consistently(2s, () => notices_on("12").is_empty())
  })
}

test "whatever fails, a stale notice stays down without the setting, and the log says so"
    with scenarios {
  play(Setup { stale_after: 3 }, () => {
    wait_for_whole_second()
    since = checkpoint()
    _ = seen_after("rail", [listed("A")])
    simulate(() => wait(3s))
    expect seen_after("bus", [listed("A")]).is_empty()

    power_loss()
    start_with(none)
    expect consistently(2s, () => notices_on("12").is_empty())
    expect not ends_logged(since).is_empty()
  })
}

// A round lasts 10 s, and its poll comes in its first two. These limits keep clear of that doubt.
table Limit   | seconds: Int {
  this_round  | 5
  next_round  | 15
  third_round | 25
}

// An entry is issued some rounds before its own.
type RoundsAgo = Int where 0 <= it <= 3
data AgedEntry { wording: Wording, replaces: Wording?, age: RoundsAgo?, lifetime: Lifetime? }
type AgedPoll = List<AgedEntry> where it.size <= 3
data StaleRound { agency: Agency, entries: AgedPoll, restart: (Stop, Limit?)? }

test "notices go stale as the model says, across restarts that change the setting" (
  first_limit: Limit?,
  rounds: [StaleRound; 4],
) with scenarios {
  play(Setup { stale_after: first_limit?.seconds }, () => {
    zero = wait_for_whole_second()
    var model = Model { seconds_until_stale: first_limit?.seconds }
    for number, round in rounds {
      began = zero + 10s * number
      var entries = List<Text>(), carried = List<Carried>()
      _ = seen_at(began)
      for AgedEntry { wording, replaces, age, lifetime } in round.entries {
        issued = age.map(ago => began - 10s * ago)
        ends = lifetime.map(length => began + 1s * length.seconds)
        entries.push(
          listed(wording.text, replaces?.text, issued.map(t => "{t}"), ends.map(t => "{t}"))
        )
        carried.push(Carried {
          line: :north,
          text: wording.text,
          target: replaces?.text,
          issued: issued?.seconds(),
          ends: ends?.seconds(),
          now: began.seconds(),
        })
      }

      model.apply_poll(carried)
      expect seen_after(round.agency.name, entries) == model.active_on(:north)

      // The feed is emptied, so only the journal can bring its notices back.
      serve(round.agency.name, [])
      model.look_at_clock(began.seconds() + 8)
      expect seen_at(began + 8s) == model.active_on(:north)

      (stop, limit) = round.restart else continue
      stop_by(stop)
      start_with(limit?.seconds)
      model.seconds_until_stale = limit?.seconds
      model.look_at_clock(began.seconds() + 8)
      expect notices_on("12") == model.active_on(:north)
    }
  })
}

// The tests from here on are of copies of one issue that give different ends.
const week_in_seconds = 604_800

test "an end counts though another feed's copy was stale when it arrived" with scenarios {
  play(Setup { stale_after: week_in_seconds }, () => {
    zero = wait_for_whole_second()
    since = checkpoint()
    texts = ["Bridge closed", "Stop moved"]
    issued = "{zero - day * 30}"
    expect seen_after("bus", texts.map(text => listed(text, issued: issued))).is_empty()
    expect seen_after("bus", [listed("Stop back", "Stop moved", "{zero - 1h}")]) == ["Stop back"]
    with_ends = texts.map(text => listed(text, issued: issued, ends: "{zero + day * 30}"))
    expect seen_after("rail", with_ends) == ["Bridge closed", "Stop back"]

    serve("rail", [])
    restart(each(Stop.all))
    expect notices_on("12") == ["Bridge closed", "Stop back"]
    expect route_log(since).filter(line => line.contains(`"Bridge closed"`)) == [
      `info: first carried text="Bridge closed" status=ended feed="bus" route="12"`,
      `info: dropped a copy text="Bridge closed" status=active first_feed="bus" feed="rail" route="12"`,
    ]
    expect ends_logged(since).is_empty()
  })
}

test "of two periods in one poll, the later counts in either order" with scenarios {
  play(() => {
    zero = wait_for_whole_second()
    since = checkpoint()
    for (issued, first_end, second_end) in [
      (zero - day * 10, zero - day, zero + day * 5),
      (zero - 1h, zero - 1m, zero + day * 12),
    ] {
      var entries = [first_end, second_end].map(
        end => listed("No weekend trains", issued: "{issued}", ends: "{end}")
      )
      if each(false, true) { entries.reverse() }
      expect seen_after("rail", entries) == ["No weekend trains"]
    }

    serve("rail", [])
    restart(:kill)
    expect notices_on("12") == ["No weekend trains"] and ends_logged(since).is_empty()
    expect route_log(since).count(line => line.contains("first carried")) == 1
  })
}

test "an end is too late for an issue that has come off the answers" with scenarios {
  play(Setup { stale_after: 10 }, () => {
    zero = wait_for_whole_second()
    tomorrow = "{zero + day}"
    first = [listed("A", issued: "{zero}"), listed("B", issued: "{zero - 1h}", ends: tomorrow)]
    expect seen_after("rail", first) == ["A", "B"]
    expect seen_after("rail", [listed("B", issued: "{zero - 1m}", ends: "{zero - 1m}")]) == ["A"]
    expect seen_at(zero + 12s).is_empty()

    late = [
      listed("A", issued: "{zero}", ends: tomorrow),
      listed("B", issued: "{zero - 1m}", ends: tomorrow),
    ]
    expect seen_after("bus", late).is_empty()
    stop_by(each(Stop.all))
    start_with(none)
    expect consistently(2s, () => notices_on("12").is_empty())
  })
}

// Starts afresh on a journal that an earlier version saved. The scene's later starts use it too.
fn start_on_old(records: old_journal.Records, start_at: Moment? = none) {
  kill()
  main_host().run_function(() => old_journal.save("old", records))
  if start_at is some(time) { wait_until(time) }
  start(["DATA=old"])
}

test "a notice that an old journal hides goes up once its end is listed again" with scenarios {
  play(Setup { stale_after: week_in_seconds }, () => {
    zero = wait_for_whole_second()
    (issued, end) = (zero - day * 30, zero + day * 30)
    (date, now) = (issued.seconds(), zero.seconds())
    periods = [now - 1, end.seconds()].map(ends => Notice("12", "Works", issued: date, ends: ends))
    stale = ["Bridge closed", "Stop moved"].map(text => Notice("12", text, issued: date))
    start_on_old(old_journal.records_of([
      :stale_after(week_in_seconds),
      :poll("bus", stale + periods, now),
      :poll("bus", [Notice("12", "Stop back", "Stop moved", now - 3600)], now),
      :logged("bus"),
    ]))
    expect notices_on("12") == ["Stop back"]

    since = checkpoint()
    entries = ["Bridge closed", "Stop moved", "Works"].map(
      text => listed(text, issued: "{issued}", ends: "{end}")
    )
    expect seen_after("rail", entries) == ["Bridge closed", "Stop back", "Works"]
    expect not since.was_logged("first carried")

    serve("rail", [])
    restart(:kill)
    expect notices_on("12") == ["Bridge closed", "Stop back", "Works"]
  })
}

test "a notice that came off the answers in an old journal stays off" with scenarios {
  play(() => {
    zero = wait_for_whole_second()
    now = zero.seconds()
    up = [Notice("12", "A", issued: now - 90, ends: now - 20), Notice("12", "B", issued: now - 99)]

    // That version took B off at the first of these, and ignored the second.
    periods = [now - 60, now + 999].map(ends => Notice("12", "B", issued: now - 90, ends: ends))
    start_on_old(old_journal.records_of([
      :poll("rail", up, now - 40),
      :poll("rail", periods, now - 30),
      :ends(now - 20),
    ]))
    expect notices_on("12").is_empty()

    late = ["A", "B"].map(text => listed(text, issued: "{zero - 90s}", ends: "{zero + day}"))
    expect seen_after("bus", late).is_empty()
    expect seen_after("bus", [listed("B", issued: "{zero}")]) == ["B"]
  })
}

// The tests from here on are of a disk that's slow, and holds everything else up meanwhile.
test "readers who waited for a slow save aren't shown what ended meanwhile" with scenarios {
  is_stale = each(false, true)
  play(Setup { stale_after: if is_stale { 11 } else { none } }, () => {
    zero = wait_for_whole_second()
    first = listed("First", issued: "{zero}", ends: "{zero + 2s}")
    second = listed("Diverted", issued: "{zero}", ends: "{zero + 11s}")
    expect seen_after("rail", [first, if is_stale { listed("Diverted") } else { second }]).size == 2

    // The first end takes two saves, and "Diverted" ends during the second. No poll comes first.
    for feed in ["rail", "bus"] { set_peer(feed, :down) }
    set_disk_fault(:slow(7s))
    wait_until(zero + 15s)
    set_disk_fault(:ok)
    answers = tasks.map_index(12, _ => anonymous().get("/routes/12/notices").body)
    expect answers == List.filled(12, `{"notices":[]}`)
  })
}

type Second = Int where 2 <= it <= 20
type Ends = List<Second> where 1 <= it.size <= 4

// The longest is more than the server gives a request by default.
table Stall | length: Duration {
  short     | 1500ms
  long      | 7s
  very_long | 40s
}

test "however slow the disk, an answer has what's running, and nothing that ended a second ago" (
  ends: Ends,
  stall: Stall,
  slow_until: Second,
  asked: [Second; 3],
  has_feeds: Bool,
) with scenarios {
  play(Setup { stale_after: 9 }, () => {
    zero = wait_for_whole_second()
    var entries: List<Text> = [listed("Stale", issued: "{zero}")]
    var times: List<(Text, Moment)> = [("Stale", zero + 9s)]
    for number, end in ends {
      entries.push(listed("{number}", issued: "{zero}", ends: "{zero + 1s * end}"))
      times.push(("{number}", zero + 1s * end))
    }

    _ = seen_after("rail", entries)
    if not has_feeds {
      for feed in ["rail", "bus"] { set_peer(feed, :down, optional: true) }
    }

    set_disk_fault(:slow(stall.length), optional: true)
    (_, answers) = tasks.all(
      () => {
        wait_until(zero + 1s * slow_until)
        set_disk_fault(:ok)
      },
      () => tasks.map(asked, second => {
        wait_until(zero + 1s * second)
        began = now_in_scene()
        (began, anonymous().with_timeout(1h).get("/routes/12/notices").body, now_in_scene())
      }),
    )

    // A stall stops the scene too, so it only knows that an answer was sent between these times.
    // test/slow_disk.py checks the time at which it's sent.
    for (began, body, answered) in answers {
      seen = json.decode<ActiveNotices>(body).notices
      for (text, end) in times {
        if end > answered { expect seen.has(text) }
        if end + 1s < began { expect not seen.has(text) }
      }
    }
  })
}
