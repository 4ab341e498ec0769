// The fake agencies that a scene's program polls, and the entries that they list.
import json
import server/scenarios { FakeResponse, PeerRequest, Peers }
import ./scene { now_in_scene }

// Each feed has a site of its own name, and is at this path unless a test says otherwise.
pub const feed_path = "notices.json?key=k"

// What each site answers at each path, with its query. A feed lists nothing until it's served.
pub shared type Agencies { pub pages: Map<(Text, Text), FakeResponse> = Map() }

pub Agencies is Peers {
  fn respond(edit self, request: PeerRequest) -> FakeResponse {
    if request.route[0] != "GET" { return FakeResponse { status: 404 } }

    query = request.query.map((name, value) => "{name}={value}").join("&")
    path = "{request.route[1..].join("/")}?{query}".trim_suffix("?")
    if @pages.get((request.peer, path)) is some(page) { return page }
    if path == feed_path {
      FakeResponse { body: document([]) }
    } else {
      FakeResponse { status: 404 }
    }
  }
}

with Peers = Agencies {}

pub fn document(entries: [Text]) -> Text { "\{\"notices\": [{entries.join(",")}]}" }

pub fn serve(site: Str, entries: [Text], path: Str = feed_path) {
  respond_with(site, FakeResponse { body: document(entries) }, path)
}

// Has rail's site redirect from that path.
pub fn redirect(path: Str, location: Str, status: Int = 301) {
  respond_with("rail", FakeResponse { status, headers: [("location", location)] }, path)
}

pub fn respond_with(site: Str, page: FakeResponse, path: Str = feed_path) {
  Peers.pages[(site, path)] = page
}

pub const closed = `{"route": "12", "text": "Lift closed"}`
pub const closed_respaced = `{"route": "12", "text": " Lift\r\n  closed"}`
pub const reopened = `{"route": "12", "text": "Lift open", "replaces": "Lift  closed"}`
pub const delays = `{"route": "N 1/2", "text": "Delays", "replaces": null, "agency": "Buses Ltd"}`

pub fn listed(text: Str, replaces: Text? = none, issued: Text? = none, ends: Text? = none) -> Text {
  json.object()
    .put("route", "12")
    .put("text", text)
    .put("replaces", replaces)
    .put("issued", issued)
    .put("ends", ends)
    .finish()
}

// A time on a day that's in the past.
pub fn at(time_of_day: Str) -> Text { "2026-03-01T{time_of_day}:00Z" }

pub fn from_now(offset: Duration) -> Text { "{now_in_scene() + offset}" }
