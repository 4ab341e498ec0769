// Generated polls, and a model of the rules to compare the program with.
import json
import ./notice { Notice }

// There are few routes and texts, so that generated notices often collide.
pub table Line {
  north
  south
}

pub table Wording | text: Str     | respaced: Str {
  closed          | "Lift closed" | " Lift\n closed"
  reopened        | "Lift open"   | "Lift \u{a0}open\r\n"
  delays          | "Long delays" | "Long\tdelays"
}

pub data Entry { line: Line, wording: Wording, replaces: Wording?, is_respaced: Bool }

fn Entry.raw_text(self) -> Text {
  if @is_respaced { @wording.respaced } else { @wording.text }
}

// The entry as a feed lists it.
pub fn Entry.json(self) -> Text {
  json.object()
    .put("route", @line.name)
    .put("text", @raw_text())
    .put("replaces", @replaces?.respaced else "")
    .finish()
}

pub fn Entry.notice(self) -> Notice {
  Notice(@line.name, @raw_text(), @replaces?.respaced else "") catch _ {
    panic("no line or wording is blank")
  }
}

pub type Poll = List<Entry> where it.size <= 3

// A slow and obvious version of the rules, which never looks at spacing. `replacements` has only
// those that took effect.
pub data Model { carried: List<Entry> = [], replacements: List<Entry> = [] }

fn Model.replacement_of(self, line: Line, wording: Wording) -> Wording? {
  @replacements.first_where(entry => entry.line == line and entry.replaces == wording)?.wording
}

fn Model.leads_to(self, line: Line, from: Wording, to: Wording) -> Bool {
  from == to or (@replacement_of(line, from) is some(next) and @leads_to(line, next, to))
}

fn Model.apply(edit self, entry: Entry) {
  @carried.push(entry)
  target = entry.replaces else return
  if @replacement_of(entry.line, target) is none
      and not @leads_to(entry.line, entry.wording, target) {
    @replacements.push(entry)
  }
}

pub fn Model.apply_all(edit self, entries: [Entry]) {
  for entry in entries { @apply(entry) }
}

pub fn Model.active_on(self, line: Line) -> List<Text> {
  Wording.all
    .filter(wording => @carried.any(entry => entry.line == line and entry.wording == wording))
    .filter(wording => @replacement_of(line, wording) is none)
    .map(wording => "{wording.text}")
    .sorted()
}
