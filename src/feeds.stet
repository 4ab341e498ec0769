// Fetches a feed, which is JSON such as
//
//     {"notices": [{"route": "12", "text": "Lift open", "replaces": "Lift closed"}]}
import cores
import json { Json }
import logging
import web
import ./notice { Notice }

pub data Feed { name: Text, url: Url }

// A notice as one feed lists it. `raw_text` has that feed's own spacing.
pub data Listing { notice: Notice, raw_text: Text }

// Each entry is decoded by itself, so that a bad one doesn't hide the rest.
data Document is Json { notices: List<json.RawJson> }
data Entry is Json { route: Text, text: Text, replaces: Text? }

const request = web.Request { timeout: 10s, max_body: 16 << 20, decompress: true, max_redirects: 3 }

// A document's good entries, and a summary of its bad ones.
data Contents { listings: List<Listing> = [], skipped: Int = 0, first_problem: LogLine? = none }

pub fn Feed.fetch(self) -> List<Listing> {
  body = web.send(@url, request).require_success(request).body

  // This runs on another thread, so that readers are answered meanwhile.
  contents = cores.compute(() => parse(body)) else fail NoAnswer {}
  if contents.first_problem is some(problem) {
    logging.warn("skipped bad entries", [
      ("feed", "{@name}"),
      ("count", "{contents.skipped}"),
      ("first", problem),
    ])
  }

  contents.listings
}

fn parse(body: [u8]) -> Contents {
  var contents = Contents {}
  for position, raw in json.decode<Document>(body).notices {
    listing = parse_entry(raw) catch e {
      if contents.skipped == 0 { contents.first_problem = "notices[{position}]: {e}" }
      contents.skipped += 1
      continue
    }

    contents.listings.push(listing)
  }

  contents
}

fn parse_entry(raw: json.RawJson) -> Listing {
  entry = raw.decode<Entry>()
  Listing { notice: Notice(entry.route, entry.text, entry.replaces else ""), raw_text: entry.text }
}
