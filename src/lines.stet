// Tells what kind of line one is, and splits it into its words and its note.
import unicode
import ./calendar { Date }
import ./problems { Unreadable }

internal type Line =
  | ignored                              // A blank line, or any other comment.
  | cancelled_call                       // A call's first line, commented out.
  | call_detail(words: List<Str>)        // It has no date, and adds to the call above it.
  | entry(words: List<Str>, note: Text)  // Anything else, which should begin with a date.

internal fn split_line(text: Str) -> Line {
  trimmed = unicode.trim(text)

  // An editor shows what follows as another line, so it mustn't pass for part of a comment.
  if trimmed.chars.any(char => is_line_break(char)) {
    fail Unreadable { message: "the line ends with something other than LF or CR LF" }
  }

  if trimmed.is_empty() { return :ignored }
  if trimmed.starts_with("#") {
    return if is_cancelled_call(trimmed) { :cancelled_call } else { :ignored }
  }

  if trimmed.chars.any(char => char != '\t' and char.is_unsafe_to_print()) {
    fail Unreadable { message: "the line has a control character" }
  }

  (fields, after_colon) = trimmed.cut(':')
  words = unicode.words(fields)
  if words is ["present" | "stand-in" | "worth", ..] { return :call_detail(words) }
  :entry(words, if after_colon is some(note) { unicode.words(note).join(" ") } else { "" })
}

fn is_line_break(char: Char) -> Bool {
  char is '\r' | '\u{b}' | '\u{c}' | '\u{85}' | '\u{2028}' | '\u{2029}'
}

// After its leading # signs and spaces, the comment begins as a call's first line does.
fn is_cancelled_call(comment: Str) -> Bool {
  var rest = comment
  while rest.strip_prefix("#") is some(after) { rest = unicode.trim(after) }
  words = unicode.words(rest.cut(':').0)
  words is [date, "call", ..] and Date.parse(date) is not none
}
