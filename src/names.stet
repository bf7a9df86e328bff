// Which words may be names, and which of them are the same name.
import unicode
import ./problems { Unreadable }

// Names match whatever their case, the way their accents were typed, or their invisible joiners,
// which Devanagari keyboards differ on.
pub fn name_key(name: Str) -> Text {
  var visible = ""
  for char in name.chars {
    if not unicode.is_default_ignorable(char) { visible.push_char(char) }
  }

  unicode.name_key(visible)
}

// The first spelling of each name in a book, by its key. Households, people, products and units are
// all in here together.
internal type Names { spellings: Map<Text, Text> }

internal fn Names.new() -> Names { Names { spellings: Map() } }

// Returns the name as it was first spelled. If it's new, that is this spelling.
internal fn Names.read(edit self, word: Str) -> Text {
  key = name_key(word)
  if key.is_empty()
      or key is "all" | "for"
      or word.chars.any(char => char is '/' | '=' | ',' | '#') {
    fail Unreadable {
      message: "\"{word}\" can't be a name, which is one word other than all and for, with no / = , or #",
    }
  }

  // A visarga looks like a colon, and the note after one would be read as more names.
  if key.ends_with("ः") {
    fail Unreadable {
      message: "\"{word}\" can't be a name, since it ends in a visarga (ः). "
        + "Write a colon (:) before a note, or spell the name without it",
    }
  }

  @spellings.get_or_insert(key, word)
}

// Returns the first spelling of this word, if it has been read as a name.
internal fn Names.find(self, word: Str) -> Text? { @spellings.get(name_key(word)) }
