// Fetches a feed, which is JSON such as
//
//     {"notices": [{"route": "12", "text": "Lift open", "replaces": "Lift closed"}]}
import json { Json }
import logging
import web
import ./notice { Notice }

pub data Feed { name: Text, url: Url }

// A notice as one feed lists it. `raw_text` has that feed's own spacing.
pub data Listing { notice: Notice, raw_text: Text }

// Each entry is decoded by itself, so that a bad one doesn't hide the rest.
data Document is Json { notices: List<json.RawJson> }
data Entry is Json { route: Text, text: Text, replaces: Text? }

const request = web.Request { timeout: 10s, max_body: 16 << 20, decompress: true, max_redirects: 3 }

pub fn Feed.fetch(self) -> List<Listing> {
  response = web.send(@url, request).require_success(request)
  var listings = List<Listing>()
  for position, raw in json.decode<Document>(response.body).notices {
    listing = parse_entry(raw) catch e {
      logging.warn("skipped an entry", [
        ("feed", "{@name}"),
        ("position", "{position}"),
        ("problem", "{e}"),
      ])
      continue
    }

    listings.push(listing)
  }

  listings
}

fn parse_entry(raw: json.RawJson) -> Listing {
  entry = raw.decode<Entry>()
  Listing { notice: Notice(entry.route, entry.text, entry.replaces else ""), raw_text: entry.text }
}
