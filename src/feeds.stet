// Fetches a feed, which is JSON such as
//
//     {"notices": [{"route": "12", "text": "Lift open", "replaces": "Lift closed"}]}
//
// An entry may also have the times `issued` and `ends`.
import cores
import json { Json }
import logging
import tasks
import web
import ./dates { Date, undated }
import ./notice { Notice }

pub data Feed { name: Text, url: Url }

// A notice as one feed lists it. `raw_text` has that feed's own spacing.
pub data Listing { notice: Notice, raw_text: Text }

// Each entry is decoded by itself, so that a bad one doesn't hide the rest.
data Document is Json { notices: List<json.RawJson> }
data Entry is Json { route: Text, text: Text, replaces: Text? }

// So is each of an entry's times, since the entry counts even if they can't be read.
data IssuedField is Json { issued: Text? }
data EndsField is Json { ends: Text? }

const time_limit = 10s

const request = web.Request {
  timeout: time_limit,
  max_body: 16 << 20,
  decompress: true,
  max_redirects: 3,
}

// A document's good entries, and a summary of what was wrong with it.
data Contents {
  listings: List<Listing> = [],
  bad_entries: Problems = Problems {},
  bad_times: Problems = Problems {},
}

data Problems { count: Int = 0, first: LogLine? = none }

fn Problems.add(edit self, describe: fn() -> LogLine) {
  if @count == 0 { @first = describe() }
  @count += 1
}

fn Problems.warn(self, message: LogLine, feed: Str) {
  first = @first else return
  logging.warn(message, [("feed", "{feed}"), ("count", "{@count}"), ("first", first)])
}

// Redirects may go to any path with the feed's own scheme, host and port, and share its time limit.
//
// `web.send` would only follow one below the feed's path. A `Client` and `web.send_listed` refuse
// some addresses that a feed may have, such as a path that begins with // or a host that ends in a
// dot.
fn Feed.download(self) -> List<u8> {
  own_site = web.Route { scope: "/", redirect_origins: [@url.origin()] }
  answer = tasks.limit_waits(time_limit, () => web.Http.send(@url, own_site, request))
  sent: web.SendResult = if take answer is :ok(outcome) { outcome } else { :timed_out }
  sent.require_success(request).body
}

pub fn Feed.fetch(self) -> List<Listing> {
  body = @download()

  // This runs on another thread, so that readers are answered meanwhile.
  contents = cores.compute(() => parse(body)) else fail NoAnswer {}
  contents.bad_entries.warn("skipped bad entries", @name)
  contents.bad_times.warn("ignored unreadable times", @name)
  contents.listings
}

fn parse(body: [u8]) -> Contents {
  var contents = Contents {}
  for position, raw in json.decode<Document>(body).notices {
    listing = parse_entry(raw, position, edit contents.bad_times) catch e {
      contents.bad_entries.add(() => "notices[{position}]: {e}")
      continue
    }

    contents.listings.push(listing)
  }

  contents
}

fn parse_entry(raw: json.RawJson, position: Size, edit bad_times: Problems) -> Listing {
  entry = raw.decode<Entry>()
  issued = parse_time(raw.decode<IssuedField>().issued) catch _ {
    bad_times.add(() => "notices[{position}].issued")
    none
  }

  ends = parse_time(raw.decode<EndsField>().ends) catch _ {
    bad_times.add(() => "notices[{position}].ends")
    none
  }

  notice = Notice(entry.route, entry.text, entry.replaces else "", issued else undated, ends)
  Listing { notice, raw_text: entry.text }
}

data UnreadableTime {}

fn parse_time(text: Text?) -> Date? {
  date = dates.parse(try text) else fail UnreadableTime {}
  date
}
