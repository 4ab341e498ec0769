import unicode

expect normalize("  Lift\r\n\tclosed  at   Quay St.\n") == "Lift closed at Quay St."
expect normalize("") == "" and normalize(" \n ") == ""
expect normalize("\u{a0}Gare\u{a0}\u{2028}du\u{3000}Nord\u{85}") == "Gare du Nord"

// Case, accents and invisible characters that aren't whitespace are all left alone.
expect normalize("Cafe\u{301} CAFÉ a\u{200b}b") == "Cafe\u{301} CAFÉ a\u{200b}b"

table Piece      | text: Str {
  letter         | "a"
  accented       | "é"
  space          | " "
  line_break     | "\r\n"
  no_break_space | "\u{a0}"
}

test "it's the text's words, with one space between them" (pieces: List<Piece>, rest: Text) {
  text = pieces.map(piece => piece.text).join("") + rest
  expect normalize(text) == unicode.words(text).join(" ")
}
