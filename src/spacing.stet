// Whitespace is Unicode's White_Space, so it includes no-break spaces and line separators.
part proofs/spacing

// Trims both ends, and turns every run of whitespace into one space.
pub fn normalize(text: Str) -> Text {
  claim chars_of(result) == normalized(chars_of(text))

  chars = text.char_list()
  var kept = List<Char>(), follows_space = false
  for at, char in chars {
    invariant kept == normalized(chars[..at])
    invariant follows_space == (at > 0 and chars[at - 1].is_space())

    if not char.is_space() {
      if follows_space and not kept.is_empty() { kept.push(' ') }
      kept.push(char)
    }

    follows_space = char.is_space()
  }

  tidy = Text.from_chars(kept)

  // `from_chars` only speaks of code points, which determine the characters.
  proof same_code_points(tidy.char_list(), kept)
  tidy
}

spec fn chars_of(text: Str) -> [Char] { text.chars.remaining() }

// Every character that isn't whitespace is kept. One space goes before it if whitespace did, unless
// it's the first.
spec fn normalized(chars: [Char]) -> [Char] {
  last = chars.last() else return []
  before = chars[..chars.size - 1]
  kept = normalized(before)
  if last.is_space() { return kept }
  if kept.size > 0 and before.last() is some(previous) and previous.is_space() {
    kept + [' ', last]
  } else {
    kept + [last]
  }
}

// The only whitespace is single spaces, each between two other characters.
spec fn is_tidy(chars: [Char]) -> Bool {
  every at, char in chars {
    if char.is_space() {
      char == ' ' and 0 < at < chars.size - 1 and not chars[at + 1].is_space()
    }
  }
}

spec fn without_whitespace(chars: [Char]) -> [Char] { chars.filter(char => not char.is_space()) }

pub proof fn leaves_only_single_spaces(text: Str) {
  claim is_tidy(chars_of(normalize(text)))

  normalized_is_tidy(chars_of(text))
}

pub proof fn changes_no_other_character(text: Str) {
  claim without_whitespace(chars_of(normalize(text))) == without_whitespace(chars_of(text))

  normalized_keeps_the_rest(chars_of(text))
}

pub proof fn twice_is_the_same_as_once(text: Str) {
  claim normalize(normalize(text)) == normalize(text)

  normalized_is_tidy(chars_of(text))
  tidy_is_left_alone(chars_of(normalize(text)))
  same_chars(normalize(normalize(text)), normalize(text))
}
