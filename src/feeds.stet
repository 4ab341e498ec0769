// Fetches a feed, which is JSON such as
//
//     {"notices": [{"route": "12", "text": "Lift open", "replaces": "Lift closed"}]}
import json { Json }
import logging
import web
import ./notice { Notice }

pub data Feed { name: Text, url: Url }

// Each entry is decoded by itself, so that a bad one doesn't hide the rest.
data Document is Json { notices: List<json.RawJson> }
data Entry is Json { route: Text, text: Text, replaces: Text? }

const request = web.Request { timeout: 10s, max_body: 16 << 20, decompress: true, max_redirects: 3 }

pub fn Feed.fetch(self) -> List<Notice> {
  response = web.send(@url, request).require_success(request)
  var notices = List<Notice>()
  for position, raw in json.decode<Document>(response.body).notices {
    notice = parse_entry(raw) catch e {
      logging.warn("skipped an entry", [
        ("feed", "{@name}"),
        ("position", "{position}"),
        ("problem", "{e}"),
      ])
      continue
    }

    notices.push(notice)
  }

  notices
}

fn parse_entry(raw: json.RawJson) -> Notice {
  entry = raw.decode<Entry>()
  Notice(entry.route, entry.text, entry.replaces else "")
}
