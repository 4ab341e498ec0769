// One notice from a feed. Its spacing is normalized, so two copies have the same route and text.
import bytes { Bytes }
import ./dates { Date, undated }
import ./spacing { normalize }

pub type Notice {
  pub readonly route: Text,
  pub readonly text: Text,
  // If it's a replacement, the text of the notice that it withdraws from the same route.
  pub readonly target: Text?,
  pub readonly issued: Date = undated,
  pub readonly ends: Date? = none,
}

pub Notice is Bytes

// How a feed's entry for a notice reached the board.
pub data Arrival {
  feed: Str,
  now: Date,
  // Whether readers could see the notice's words just before its poll. If so, an entry that has
  // already ended takes them off the answers for good, and otherwise it's only held back.
  was_up_before_poll: Bool,
}

pub table Invalid | message: LogLine {
  blank_route     | "its route is blank"
  blank_text      | "its text is blank"
}

pub Invalid is Shown {
  fn text(self) -> LogLine { @message }
}

// A notice that replaces a blank text, or only respaces its own, isn't a replacement.
pub fn Notice.new(
  route: Str,
  text: Str,
  replaces: Str = "",
  issued: Date = undated,
  ends: Date? = none,
) -> Notice {
  claim fails == (normalize(route).is_empty() or normalize(text).is_empty())
  claim if succeeds {
    result.route == normalize(route) and result.text == normalize(text)
  }

  claim if succeeds {
    if result.target is some(target) {
      target == normalize(replaces)
    } else {
      normalize(replaces).is_empty() or normalize(replaces) == result.text
    }
  }

  // An end only counts beside a date, which says whether it's the agency's latest word.
  claim if succeeds {
    result.issued == issued and result.ends == if issued == undated { none } else { ends }
  }

  var notice = Notice { route: normalize(route), text: normalize(text), target: none, issued }
  if issued != undated { notice.ends = ends }
  if notice.route.is_empty() { fail Invalid.blank_route }
  if notice.text.is_empty() { fail Invalid.blank_text }

  target = normalize(replaces)
  if not target.is_empty() and target != notice.text { notice.target = target }
  notice
}

pub fn Notice.without_target(self) -> Notice { Notice { ..self, target: none } }

pub fn Notice.without_end(self) -> Notice { Notice { ..self, ends: none } }

fn Notice.issue(self) -> (Str, Str, Date) { (@route, @text, @issued) }

pub spec fn Notice.is_copy_of(self, other: Notice) -> Bool {
  @route == other.route and @text == other.text and @issued == other.issued
}

pub spec fn agree_on_ends(notices: [Notice]) -> Bool {
  every a in notices {
    every b in notices {
      if a.is_copy_of(b) { a.ends == b.ends }
    }
  }
}

// Gives each of a poll's entries the latest end among the poll's copies of that issue, so that
// their order doesn't matter.
pub fn share_latest_ends(take notices: List<Notice>) -> List<Notice> {
  spec given = old notices
  claim agree_on_ends(result) and result.size == given.size
  claim every at in 0..result.size {
    result[at] == Notice { ..given[at], ends: result[at].ends }
      and is_latest_end(result[at].ends, given[at], given)
  }

  ends = latest_ends(notices)
  for at, edit notice in notices { notice.ends = ends[at] }
  notices
}

spec fn is_latest_end(end: Date?, notice: Notice, notices: [Notice]) -> Bool {
  (end is none or any other in notices { other.is_copy_of(notice) and other.ends == end })
    and every other in notices {
      if other.is_copy_of(notice) and other.ends is some(given) {
        end is some(latest) and latest >= given
      }
    }
}

fn latest_ends(notices: [Notice]) -> List<Date?> {
  claim result.size == notices.size
  claim every at in 0..notices.size { is_latest_end(result[at], notices[at], notices) }

  var latest = Map<(Str, Str, Date), Date>()
  for at, notice in notices {
    invariant every issue, end in latest {
      any other in notices { other.issue() == issue and other.ends == end }
    }

    invariant every other in notices[..at] {
      if other.ends is some(given) { latest.get(other.issue()) is some(end) and end >= given }
    }

    end = notice.ends else continue
    edit known = latest.get_or_insert(notice.issue(), end)
    known = max(known, end)
  }

  notices.map(notice => latest.get(notice.issue()))
}

expect Notice(" 12", "Lift\n  closed") == Notice("12", "Lift closed")
expect Notice("12", "Lift closed") != Notice("12", "lift closed")
expect Notice("\t", "Lift closed") fails :blank_route
expect Notice("12", " \u{a0}") fails :blank_text
expect Notice("12", "Lift open", replaces: "Lift\nclosed").target == "Lift closed"
expect Notice("12", "Lift open", replaces: "Lift  open").target is none
expect Notice("12", "Lift open", replaces: " ").target is none
expect Notice("12", "Diverted", issued: 9, ends: 8).ends == 8
expect Notice("12", "Diverted", ends: 8).ends is none
