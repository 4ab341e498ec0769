// Generated polls, and a model of the rules to compare the program with.
import json
import ./notice { Notice }

pub type Agency = rail | bus

// There are few routes and texts, so that generated notices often collide.
pub table Line {
  north
  south
}

pub table Wording | text: Str     | respaced: Str {
  closed          | "Lift closed" | " Lift\n closed"
  reopened        | "Lift open"   | "Lift \u{a0}open\r\n"
  delays          | "Long delays" | "Long\tdelays"
}

pub data Entry { line: Line, wording: Wording, replaces: Wording?, is_respaced: Bool }

fn Entry.raw_text(self) -> Text {
  if @is_respaced { @wording.respaced } else { @wording.text }
}

// The entry as a feed lists it.
pub fn Entry.json(self) -> Text {
  json.object()
    .put("route", @line.name)
    .put("text", @raw_text())
    .put("replaces", @replaces?.respaced else "")
    .finish()
}

pub fn Entry.notice(self) -> Notice {
  Notice(@line.name, @raw_text(), @replaces?.respaced else "") catch _ {
    panic("no line or wording is blank")
  }
}

pub fn Entry.carried(self) -> Carried {
  Carried { line: @line, text: @wording.text, target: @replaces?.text }
}

pub type Poll = List<Entry> where it.size <= 3

// The test runs once for each order of the items.
pub fn each_order(items: [Text]) -> List<Text> {
  var left = copy items, order = List<Text>()
  while not left.is_empty() { order.push(left.remove(each(0..left.size))) }
  order
}

// A slow and obvious version of the rules, which never looks at spacing. In it, undated is -1.
pub data Model {
  carried: List<Carried> = [],
  replacements: List<Replacement> = [],
  withdrawn: List<(Line, Text)> = [],      // each time that a notice has been withdrawn
  ended: List<(Line, Text, Int)> = [],     // the issues whose ends have passed, by their dates
  came_off: List<(Line, Text, Int)> = [],  // and those under which a notice left the answers
  seconds_until_stale: Int? = none,
}

pub data Carried {
  line: Line,
  text: Text,
  target: Text?,
  issued: Int? = none,
  ends: Int? = none,
  now: Int = 0,
}

data Replacement { line: Line, text: Text, target: Text, date: Int, through: Int, is_refused: Bool }

fn Carried.date(self) -> Int { @issued else -1 }

fn Model.copies(self, line: Line, text: Str) -> List<Carried> {
  @carried.filter(notice => notice.line == line and notice.text == text)
}

fn Model.date_of(self, line: Line, text: Str) -> Int {
  @copies(line, text).map(notice => notice.date()).max() else -1
}

fn Model.is_withdrawn(self, line: Line, text: Str) -> Bool {
  @replacements.any(made => {
    (made.line == line and made.target == text and not made.is_refused)
      and made.through >= @date_of(line, text)
  })
}

fn Model.is_up(self, line: Line, text: Str) -> Bool {
  not @copies(line, text).is_empty()
    and not @is_withdrawn(line, text)
    and not @ended.has((line, text, @date_of(line, text)))
}

fn Model.end_of(self, line: Line, text: Str) -> Int? {
  copies = @copies(line, text)
  date = @date_of(line, text)
  ends = copies.filter(other => other.issued == date).filter_map(other => other.ends)
  if not ends.is_empty() { return ends.max() }

  is_undated = copies.all(other => other.issued is none)
  (if is_undated { copies[0].now } else { date }) + try @seconds_until_stale
}

// Returns the notices that end now.
pub fn Model.look_at_clock(edit self, now: Int) -> ignorable List<Text> {
  shown = @shown()
  texts = @end_issues(now)
  @note_what_came_off(shown)
  texts
}

fn Model.shown(self) -> List<(Line, Text)> {
  Line.all.flat_map(line => @active_on(line).map(text => (line, text)))
}

fn Model.note_what_came_off(edit self, shown: [(Line, Text)]) {
  for (line, text) in shown {
    if not @is_up(line, text) { @came_off.push((line, text, @date_of(line, text))) }
  }
}

fn Model.end_issues(edit self, now: Int) -> ignorable List<Text> {
  var texts = List<Text>()
  for Carried { line, text, .. } in copy @carried {
    if @is_up(line, text) and @end_of(line, text) is some(end) and end <= now {
      @ended.push((line, text, @date_of(line, text)))
      texts.push(text)
    }
  }

  texts.sorted()
}

// Whether some chain of replacements leads from the notice to its target, with each of them
// withdrawing the one before.
fn Model.leads_to(self, notice: Carried, target: Text) -> Bool {
  var reached: List<(Text, Int)> = [(notice.text, notice.date())]
  for _ in @replacements {
    for made in @replacements {
      if made.line == notice.line
          and reached.any(((text, date)) => text == made.target and date <= made.through) {
        reached.push_unique((made.text, made.date))
      }
    }
  }

  reached.any(((text, _)) => text == target)
}

// Readers only see the notices before a poll and after it. Returns whether each entry is a new
// notice, and not a copy.
pub fn Model.apply_poll(edit self, notices: [Carried]) -> ignorable List<Bool> {
  shown = @shown()
  are_new = notices.map(notice => @carry(notice))
  @note_what_came_off(shown)
  are_new
}

// One step of `apply_poll`.
fn Model.carry(edit self, notice: Carried) -> Bool {
  Carried { line, text, .. } = notice
  copies = @copies(line, text)
  was_up = @is_up(line, text)
  @carried.push(notice)
  is_new = copies.is_empty() or (not was_up and @is_up(line, text))

  // The latest end among an issue's copies wins, unless it has come off the answers.
  issue = (line, text, notice.date())
  if notice.issued is not none and notice.ends is some(given) and not @came_off.has(issue) {
    ends = copies.filter(other => other.issued == notice.issued).filter_map(other => other.ends)
    if ends.all(end => end < given) { @ended.retain(other => other != issue) }
  }

  @end_issues(notice.now)

  is_repeat = copies.any(earlier => {
    earlier.target == notice.target and (notice.issued is none or notice.issued == earlier.issued)
  })

  if notice.target is some(target) and target != text and not is_repeat { @replace(notice, target) }
  is_new
}

fn Model.replace(edit self, notice: Carried, target: Text) {
  Carried { line, text, .. } = notice
  was_withdrawn = @is_withdrawn(line, target)
  through = notice.issued else max(notice.now, @date_of(line, target))
  is_refused = @is_withdrawn(line, text) and @leads_to(notice, target)
  @replacements.push(Replacement { line, text, target, date: notice.date(), through, is_refused })
  if not was_withdrawn and @is_withdrawn(line, target) { @withdrawn.push((line, target)) }
}

pub fn Model.active_on(self, line: Line) -> List<Text> {
  texts = @carried.filter(notice => notice.line == line).map(notice => notice.text)
  Set.of(texts).keys().filter(text => @is_up(line, text)).sorted()
}
