// Generated polls, and a model of the rules to compare the program with.
import json
import ./notice { Notice }

// There are few routes and texts, so that generated notices often collide.
pub table Line {
  north
  south
}

pub table Wording | text: Str     | respaced: Str {
  closed          | "Lift closed" | " Lift\n closed"
  reopened        | "Lift open"   | "Lift \u{a0}open\r\n"
  delays          | "Long delays" | "Long\tdelays"
}

pub data Entry { line: Line, wording: Wording, replaces: Wording?, is_respaced: Bool }

fn Entry.raw_text(self) -> Text {
  if @is_respaced { @wording.respaced } else { @wording.text }
}

// The entry as a feed lists it.
pub fn Entry.json(self) -> Text {
  json.object()
    .put("route", @line.name)
    .put("text", @raw_text())
    .put("replaces", @replaces?.respaced else "")
    .finish()
}

pub fn Entry.notice(self) -> Notice {
  Notice(@line.name, @raw_text(), @replaces?.respaced else "") catch _ {
    panic("no line or wording is blank")
  }
}

pub type Poll = List<Entry> where it.size <= 3

// A slow and obvious version of the rules in NOTES.md, which never looks at spacing.
pub data Model { carried: List<Carried> = [], withdrawn: List<(Line, Text)> = [] }
pub data Carried { line: Line, text: Text, target: Text? }

// Whether some chain of replacements leads from one text to the other.
fn Model.leads_to(self, line: Line, from: Text, to: Text) -> Bool {
  var reached: List<Text> = [from]
  for _ in @carried {
    for notice in @carried {
      if notice.line == line and notice.target is some(target) and reached.has(target) {
        reached.push_unique(notice.text)
      }
    }
  }

  reached.has(to)
}

pub fn Model.apply(edit self, notice: Carried) {
  @carried.push(notice)
  target = notice.target else return
  goes_back =
    @withdrawn.has((notice.line, notice.text)) and @leads_to(notice.line, notice.text, target)
  if target != notice.text and not goes_back { @withdrawn.push_unique((notice.line, target)) }
}

pub fn Model.apply_all(edit self, entries: [Entry]) {
  for entry in entries {
    @apply(Carried { line: entry.line, text: entry.wording.text, target: entry.replaces?.text })
  }
}

pub fn Model.active_on(self, line: Line) -> List<Text> {
  texts = @carried.filter(notice => notice.line == line).map(notice => notice.text)
  Set.of(texts).keys().filter(text => not @withdrawn.has((line, text))).sorted()
}
