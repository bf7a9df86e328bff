import ./calendar { MonthDay, Season }
import ./entries { Product, Share }
import ./helpers { date, event, group, mistake, mistake_in }
import ./notation { read_book }

// A missing share

// Any word may be a name, so nothing but its share tells a household from a slip.
const dividing: List<Text> = ["Magar", "2", "into", "Kanchha", "and", "१"]

type WrittenShare = Int where 1 <= it <= 3

test "a division makes more than one household only if every share is written" (
  shares: [WrittenShare; 6],
  bare: List<u8>,
) {
  names = dividing[..each(2..=dividing.size)]
  var line = "divide", parties = List<Share>()
  for at, name in names {
    is_bare = bare.any(pick => pick % names.size == at)
    line.add(if is_bare { " {name}" } else { " {name}={shares[at]}" })
    parties.push(Share { name, weight: if is_bare { 1 } else { shares[at] } })
  }

  line.add(each("", ": Magar=1 is the eldest"))
  if names.size == 2 or bare.is_empty() {
    expect event(line) == :divide(Division { original: parties[0], branches: parties[1..] })
  } else {
    expect mistake(line)
      == "line 5: a division into three or more households has to give "
        + "every one its share, as in divide Magar=1 Kanchha=1 Saila=1"
  }
}

// A missing season

const winter = Season.between(MonthDay { month: 9, day: 1 }, MonthDay { month: 11, day: 30 })

table Opening | words: Str            | season: Season? {
  left_out    | ""                    | none
  open        | " open"               | :all_year
  closed      | " closed"             | :closed
  in_winter   | " season 09-01 11-30" | winter
}

// Two products, of which one has several spellings, and the other is named by a keyword.
table Spelled | text: Str          | product: Str {
  plain       | "firewood"         | "firewood"
  capital     | "FireWood"         | "firewood"
  joined      | "fire\u{200d}wood" | "firewood"
  other       | "open"             | "open"
}

test "a product's season is the last that was written, and no entry drops it in silence" (
  lines: List<(Spelled, Opening, Bool)>,
) {
  var text = "2083-04-01 product firewood limit 0\n"
  var products = Map<Text, Product>()
  products["firewood"] = Product { limit: 0 }
  for at, (name, opening, has_note) in lines {
    days = at % 5
    note = if has_note { "open to talks {at}" } else { "" }
    written = "2083-05-01 product {name.text} limit {days}{opening.words}: {note}\n"
    before = products.get(name.product)?.season else :all_year

    // The secretary comments out a line that is refused, and carries on.
    if opening == :left_out and before != :all_year {
      expect mistake_in(text + written)
        == "line {at + 2}: {name.product} is closed or has a season, "
          + "so write season MM-DD MM-DD, closed or open after its limit"
      text.add("#")
    } else {
      products[name.product] = Product { limit: days * 2, season: opening.season else before, note }
    }

    text.add(written)
    expect read_book(text).register_on(date("2083-05-01")).products == products
  }
}

// A rule in a note

// Around an entry on line 9 are a branch, a household that is away, one that joins below it, and
// names that aren't households. It has index 9 too, since line 4 is two entries.
fn among_names(entry: Str) -> Text {
  """
    {group}2083-04-01 divide Magar Shyam
    2083-04-01 leave Thapa
    2083-04-01 allowance firewood any bhari
    2083-04-01 extra Magar/Sita 1
    2083-05-01 {entry}
    2083-05-01 join gita
    """
}

table NoteWord | text: Str       | means: Str {
  for_lower    | "for"           | "for"
  for_upper    | "FOR"           | "for"
  forest       | "forest"        | ""
  magar        | "magar"         | "Magar"
  away         | "Tha\u{200d}pa" | "Thapa"
  branch       | "shyam"         | "Shyam"
  possessive   | "Thapa's"       | ""
  newcomer     | "gita"          | ""
  person       | "Sita"          | ""
  product      | "firewood"      | ""
  unit         | "bhari"         | ""
  closed       | "Closed"        | "closed"
  season       | "SEASON"        | "season"
  seasonal     | "seasonal"      | ""
}

test "extra work never goes to its worker while its note says that it's for a neighbor" (
  rest: List<NoteWord>,
) {
  (worker, own) = each(("Magar", "Magar"), ("MAGAR/Sita", "Magar"), ("shyam", "Shyam"))
  neighbor = each("", " for Magar", " for Thapa")
  words = each(List<NoteWord>(), [NoteWord.for_lower], [NoteWord.for_upper]) + rest
  note = words.map(word => word.text).join(" ")
  book = among_names("extra {worker} 1{neighbor}:{note}")
  meant = words.map(word => word.means)
  if neighbor == "" and meant is ["for", "Magar" | "Thapa" | "Shyam", ..] and meant[1] != own {
    expect mistake_in(book)
      == "line 9: a note doesn't credit {meant[1]}. "
        + "Write \"for {meant[1]}\" before the colon, or reword the note"
  } else {
    entry = read_book(book).entries[9]
    :extra_work(turn, _) = entry.event else panic("line 9 is extra work")
    expect turn.credited == (neighbor.strip_prefix(" for ") else own) and entry.note == note
  }
}

test "a product is never open by default while its note begins like a season" (
  words: List<NoteWord>,
) {
  name = each("firewood", "timber")
  opening = each(Opening.all)
  note = words.map(word => word.text).join(" ")
  book = among_names("product {name} limit 1{opening.words}:{note}")
  if opening == :left_out and words is [:closed | :season, ..] {
    expect mistake_in(book)
      == "line 9: a note doesn't close a product or give it a season. "
        + "Write season MM-DD MM-DD, closed or open before the colon"
  } else {
    expect read_book(book).entries[9].event
      == :set_product(name, Product { limit: 2, season: opening.season else :all_year, note })
  }
}
