part of spacing

import unicode

proof fn same_code_points(a: [Char], b: [Char]) {
  require a.map(char => Int(u32(char))) == b.map(char => Int(u32(char)))
  claim a == b
}

proof fn same_chars(a: Str, b: Str) {
  require chars_of(a) == chars_of(b)
  claim a == b
  prove a.char_list() == b.char_list()

  unicode.utf8_round_trips_text(a)
  unicode.utf8_round_trips_text(b)
}

proof fn normalized_is_tidy(chars: [Char]) {
  claim is_tidy(normalized(chars))

  if chars.size > 0 { normalized_is_tidy(chars[..chars.size - 1]) }
}

proof fn normalized_keeps_the_rest(chars: [Char]) {
  claim without_whitespace(normalized(chars)) == without_whitespace(chars)

  if chars.size > 0 { normalized_keeps_the_rest(chars[..chars.size - 1]) }
}

proof fn tidy_is_left_alone(chars: [Char]) {
  require is_tidy(chars)
  claim normalized(chars) == chars

  if chars.size > 1 and chars[chars.size - 2].is_space() {
    tidy_is_left_alone(chars[..chars.size - 2])
  } else if chars.size > 0 {
    tidy_is_left_alone(chars[..chars.size - 1])
  }
}
