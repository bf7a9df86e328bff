import ./helpers { group, mistake }
import ./notation { Mistake, read_book }

test "a line break that the book doesn't read can't hide a roll in a comment" {
  expect mistake("call work all\n# The roll\u{2028}present Magar Thapa")
    == "line 6: the line ends with something other than LF or CR LF"
}

test "a book whose lines end in CR alone isn't taken for one long comment" {
  expect read_book("# Our book\r{group.replace("\n", "\r")}") fails Mistake { line: 1, .. }
}

// All that Unicode counts as the end of a line.
table Ending     | text: Str {
  lf             | "\n"
  cr_lf          | "\r\n"
  cr             | "\r"
  vertical_tab   | "\u{b}"
  form_feed      | "\u{c}"
  next_line      | "\u{85}"
  line_separator | "\u{2028}"
  paragraph      | "\u{2029}"
}

// Lines that can go above a roll. One has a direction mark, as pasted text often does.
table Above | text: Str {
  comment   | "# The roll"
  pasted    | "  #\t\u{200e}Wet weather"
  call      | "2083-05-01 call work all"
  noted     | "2083-05-01 call work Magar: Thinning"
}

test "every line that an editor shows is read, or the book is refused there" (
  lines: List<(Above, Ending)>,
) {
  var text = "call work all\n", plain = "call work all\n"
  for (line, ending) in lines {
    text.add("{line.text}{ending.text}")
    plain.add("{line.text}\n")
  }

  if lines.find_where(((_, ending)) => ending is not :lf | :cr_lf) is some(at) {
    expect mistake("{text}present Magar").starts_with("line {6 + at}: ")
  } else {
    expect read_book("{group}2083-05-01 {text}present Magar").entries
      == read_book("{group}2083-05-01 {plain}present Magar").entries
  }
}
