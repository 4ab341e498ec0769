// One notice from a feed. Its spacing is normalized, so two copies have the same route and text.
import ./spacing { normalize }

pub type Notice { pub readonly route: Text, pub readonly text: Text }

pub table Invalid | message: LogLine {
  blank_route     | "its route is blank"
  blank_text      | "its text is blank"
}

pub fn Notice.new(route: Str, text: Str) -> Notice {
  claim fails == (normalize(route).is_empty() or normalize(text).is_empty())
  claim if succeeds {
    result.route == normalize(route) and result.text == normalize(text)
  }

  notice = Notice { route: normalize(route), text: normalize(text) }
  if notice.route.is_empty() { fail Invalid.blank_route }
  if notice.text.is_empty() { fail Invalid.blank_text }
  notice
}

expect Notice(" 12", "Lift\n  closed") == Notice("12", "Lift closed")
expect Notice("12", "Lift closed") != Notice("12", "lift closed")
expect Notice("\t", "Lift closed") fails :blank_route
expect Notice("12", " \u{a0}") fails :blank_text
