import ./helpers { event, group, mistake, mistake_in }

test "another spelling of a name is the same name" {
  expect event("leave MAGAR") == :leave("Magar")
  expect mistake("join thapa") == "line 5: there is already a household named Thapa"
  expect event("join आचार्य\n2083-05-01 leave आचार्\u{200d}य") == :leave("आचार्य")
  expect mistake("call work all\npresent Thapa/Sita\nstand-in thapa/sita for Magar")
    .starts_with("line 7: Thapa/Sita is on the roll twice")
}

// The group's book with something of every kind to refer to, which ends in a call on line 9.
const with_every_kind = """
  {group}2083-04-01 allowance firewood 4 bhari month
  2083-04-01 product fodder limit 1
  2083-04-01 hardship Magar 2083-04-01 onward approved
  2083-04-01 join gita
  2083-04-01 call work all

  """

// Each place for a name is marked by an underscore.
const name_places: List<Text> = [
  "2083-05-01 join _",
  "2083-05-01 join maya _ sita",
  "2083-05-01 leave _",
  "2083-05-01 return _",
  "2083-05-01 divide _ maya",
  "2083-05-01 divide Magar _",
  "2083-05-01 divide Magar=1 _=1 maya=1",
  "2083-05-01 product _ limit 1",
  "2083-05-01 allowance _ any doko",
  "2083-05-01 allowance _ 1 doko day",
  "2083-05-01 allowance fodder any _",
  "2083-05-01 allowance fodder 1 _ day",
  "2083-05-01 collect _ firewood 1",
  "2083-05-01 collect Magar _ 1",
  "2083-05-01 call work Magar _",
  "2083-05-01 extra _ 1",
  "2083-05-01 extra Magar/_ 1",
  "2083-05-01 extra Magar 1 for _",
  "2083-05-01 pay _ 500",
  "2083-05-01 hardship _ 2083-05-01 onward pending",
  "2083-05-01 hardship _ ends 2083-05-01",
  "present Magar _",
  "present _/Sita",
  "present Magar/_",
  "stand-in _ for Magar",
  "stand-in Thapa/_ for Magar",
  "stand-in Thapa for _",
]

table Letter | text: Str {
  consonant  | "ख"
  vowel      | "ा"
  visarga    | "ः"
  joiner     | "\u{200d}"
  non_joiner | "\u{200c}"
}

test "a name of any kind may have a visarga anywhere but at its end" (letters: List<Letter>) {
  name = "द" + letters.map(letter => letter.text).join("")
  last = letters.last_where(letter => letter is not :joiner | :non_joiner)
  for place in name_places {
    found = mistake_in(with_every_kind + place.replace("_", name))
    if last == :visarga {
      expect found
        == "line 10: \"{name}\" can't be a name, since it ends in a visarga (ः). "
          + "Write a colon (:) before a note, or spell the name without it"
    } else {
      expect found is "no mistake" or found.contains("named {name} has")
    }
  }
}

test "a line whose colon is typed as a visarga is never accepted" (words: List<Letter>) {
  line = each(
    "2083-05-01 join maya",
    "2083-05-01 leave gita",
    "2083-05-01 divide Magar maya",
    "2083-05-01 divide Magar=2 maya=1",
    "2083-05-01 product timber limit none",
    "2083-05-01 allowance fodder any doko",
    "2083-05-01 call work all",
    "2083-05-01 extra Magar 1 for Thapa",
    "present Magar/Sita",
    "stand-in Thapa for Magar",
  )
  note = words.map(letter => " द{letter.text}").join("")
  expect mistake_in("{with_every_kind}{line}:{note}\n# {line}ः{note}") == "no mistake"
  expect mistake_in("{with_every_kind}{line}ः{each("", "\u{200c}")}{note}").starts_with("line 10: ")
}
