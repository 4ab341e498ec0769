// Generated polls, and a model of the rules to compare the program with.
import json
import ./notice { Notice }

// There are few routes and texts, so that generated notices often collide.
pub table Line {
  north
  south
}

pub table Wording | text: Str     | respaced: Str {
  closed          | "Lift closed" | " Lift\n closed"
  reopened        | "Lift open"   | "Lift \u{a0}open\r\n"
  delays          | "Long delays" | "Long\tdelays"
}

pub data Entry { line: Line, wording: Wording, replaces: Wording?, is_respaced: Bool }

fn Entry.raw_text(self) -> Text {
  if @is_respaced { @wording.respaced } else { @wording.text }
}

// The entry as a feed lists it.
pub fn Entry.json(self) -> Text {
  json.object()
    .put("route", @line.name)
    .put("text", @raw_text())
    .put("replaces", @replaces?.respaced else "")
    .finish()
}

pub fn Entry.notice(self) -> Notice {
  Notice(@line.name, @raw_text(), @replaces?.respaced else "") catch _ {
    panic("no line or wording is blank")
  }
}

pub type Poll = List<Entry> where it.size <= 3

// A slow and obvious version of the rules in NOTES.md, which never looks at spacing.
pub data Model { carried: List<Entry> = [], withdrawn: List<(Line, Wording)> = [] }

// Whether some chain of at most `links` replacements leads from one wording to the other.
fn Model.leads_to(self, line: Line, from: Wording, to: Wording, links: Int) -> Bool {
  from == to
    or (links > 0 and @carried.any(entry => {
      entry.line == line
        and entry.replaces == from
        and @leads_to(line, entry.wording, to, links - 1)
    }))
}

fn Model.apply(edit self, entry: Entry) {
  @carried.push(entry)
  target = entry.replaces else return
  goes_back = @withdrawn.has((entry.line, entry.wording))
    and @leads_to(entry.line, entry.wording, target, Wording.all.size - 1)
  if target != entry.wording and not goes_back { @withdrawn.push((entry.line, target)) }
}

pub fn Model.apply_all(edit self, entries: [Entry]) {
  for entry in entries { @apply(entry) }
}

pub fn Model.active_on(self, line: Line) -> List<Text> {
  Wording.all
    .filter(wording => @carried.any(entry => entry.line == line and entry.wording == wording))
    .filter(wording => not @withdrawn.has((line, wording)))
    .map(wording => "{wording.text}")
    .sorted()
}
