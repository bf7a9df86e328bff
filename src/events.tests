import ./entries { Entry }
import ./helpers { date, event, mistake, own_turn, read_entry, turn_for }
import ./notation { Mistake, read_book }

// Rules, households and settlements

test "rules are read" {
  expect event("worth meeting 0.5") == :set_worth(:meeting, 1)
  expect event("fee ७५") == :set_fee(75) and event("fee none") == :set_fee(none)
  expect event("product fodder limit none") == :set_product("fodder", Product { limit: none })
  expect event("product timber limit 0 closed")
    == :set_product("timber", Product { limit: 0, season: :closed })
  expect event("product firewood limit 2 season 11-01 02-32: 4 bhari a month")
    == :set_product("firewood", Product {
      limit: 4,
      season: :between(MonthDay { month: 11, day: 1 }, MonthDay { month: 2, day: 32 }),
      note: "4 bhari a month",
    })
}

test "household changes are read" {
  expect event("join थापा") == :join("थापा") and event("leave Magar") == :leave("Magar")
  expect event("leave Magar\n2083-05-02 return Magar") == :come_back("Magar")
  expect event("divide Magar=2 shyam=1 gita=0") == :divide(Division {
    original: Share { name: "Magar", weight: 2 },
    branches: [Share { name: "shyam" }, Share { name: "gita", weight: 0 }],
  })
}

test "settlements and hardships are read" {
  expect event("extra Magar 1.5") == :extra_work(own_turn("Magar"), 3)
  expect event("extra Magar 1 for Thapa") == :extra_work(turn_for("Magar", "Thapa"), 2)
  expect event("pay Magar 750") == :pay("Magar", 750)
  period = Period { first: date("2083-04-05"), last: date("2083-06-01") }
  expect event("hardship Magar 2083-04-05 2083-06-01 pending")
    == :hardship(Hardship { name: "Magar", period, decision: :pending })
  expect event("hardship Magar 2083-04-05 onward approved") == :hardship(Hardship {
    name: "Magar",
    period: Period { ..period, last: none },
    decision: :approved,
  })
}

expect read_entry("pay\tMagar 500 :\treceipt #12: paid  in cash\r\n").note
  == "receipt #12: paid in cash"

// Hardships

const one_calendar = "a hardship's days have to be within 40 years of its entry. Keep to one calendar, and write onward for no end"

test "a hardship in the other calendar is a mistake, whatever its decision" {
  period = each("2026-08-17 2026-09-16", "2026-08-17 onward", "2083-05-01 2026-09-16")
  expect mistake("hardship Magar {period} {each(Decision.all).name}") == "line 5: {one_calendar}"
}

test "a hardship's years may be 40 from its entry's, and no more" {
  expect mistake("hardship Magar 2043-01-01 2123-12-30 approved") == "no mistake"
  period = each("2083-05-01 2124-01-01", "2042-12-30 2083-05-01", "2124-01-01 onward")
  expect mistake("hardship Magar {period} pending") == "line 5: {one_calendar}"
}

type BookYear = Int where 2000 <= it <= 2110
type YearsAway = Int where -60 <= it <= 60

// A branch's hardship may also be backward, or from before the division. The calendar comes first,
// since mending it mends those too.
test "a hardship is taken for the other calendar just if either end is over 40 years away" (
  year: BookYear,
  first: YearsAway,
  last: YearsAway?,
  decision: Decision,
) {
  name = each("Magar", "shyam")
  end = last.map(years => "{year + years}-12-30") else "onward"
  book = """
    1900-01-01 join Magar
    {year}-01-01 divide Magar shyam
    {year}-06-15 hardship {name} {year + first}-01-01 {end} {decision.name}
    """
  if first.abs() > 40 or (last is some(years) and years.abs() > 40) {
    expect read_book(book) fails Mistake { line: 3, message: one_calendar }
  } else if last is some(years) and years < first {
    expect read_book(book) fails Mistake { line: 3, message: "the exemption ends before it begins" }
  } else if name == "shyam" and first < 0 {
    expect read_book(book) fails Mistake { line: 3, .. }
  } else {
    expect read_book(book).entries.size == 3
  }
}

// Returns the lines of an approval that has no end for Magar, and then of this entry.
fn after_approval(entry: Str) -> Text {
  "hardship Magar 2043-01-01 onward approved\n2083-05-01 {entry}"
}

test "an ending is read, with a last day up to 40 years before or after its entry" {
  last = each("2043-01-01", "2083-05-01", "२०८३-०६-१४", "2123-12-30")
  expect read_entry(after_approval("hardship MAGAR ends {last}: Back from hospital")) == Entry {
    date: date("2083-05-01"),
    event: :end_exemption("Magar", date(last)),
    note: "Back from hospital",
  }
}

test "an ending in another form is a mistake" {
  rest = each("ends", "end 2083-06-14", "ends 2083-06-14 approved", "ends 2083-05-01 2083-06-14")
  expect mistake(after_approval("hardship Magar {rest}"))
    == "line 6: expected DATE hardship HOUSEHOLD FIRST-DAY LAST-DAY|onward approved|pending|declined, "
      + "or hardship HOUSEHOLD ends LAST-DAY"
  expect mistake(after_approval("hardship Magar ends onward"))
    == `line 6: expected a date such as 2083-04-01, but found "onward"`
}

test "an ending needs its household above it, its calendar, and an exemption to end" {
  expect mistake(after_approval("hardship gita ends 2083-06-14\n2083-05-01 divide Magar gita"))
    == "line 6: no household named gita has joined"
  expect mistake(after_approval("hardship Magar ends {each("2042-12-30", "2124-01-01")}"))
    == "line 6: the last exempt day has to be within 40 years of its entry. Keep to one calendar"
  expect mistake(after_approval("hardship Thapa ends 2083-06-14"))
    == "line 6: Thapa has no exemption that covers 2083-06-14 and was approved above this entry"
}

// Allowances and collections

fn bhari(cap: Cap?) -> Event { :set_allowance("firewood", Allowance { unit: "bhari", cap }) }

test "an allowance is read with its period, or with no cap" {
  expect event("allowance firewood 1 bhari day") == bhari(Cap { quantity: 1, cycle: :day })
  expect event("allowance Firewood ४ bhari month: Agreed at the assembly")
    == bhari(Cap { quantity: 4, cycle: :month })
  expect event("allowance firewood 1000000 bhari year 04-01")
    == bhari(Cap { quantity: 1_000_000, cycle: :year(MonthDay { month: 4, day: 1 }) })
  expect event("allowance firewood any bhari") == bhari(none)
}

test "an allowance in another form is a mistake" {
  rest = each(
    "",
    "any",
    "4 bhari",
    "4 month",
    "any bhari month",
    "4 bhari week",
    "4 bhari a month",
    "4 bhari month 04-01",
    "4 bhari year",
    "4 bhari year 13-01",
    "4 bhari year 04-01 03-32",
  )
  expect mistake("allowance firewood {rest}").starts_with("line 5: expected DATE allowance PRODUCT")
}

test "an allowance needs a whole amount, and a unit that could be a name" {
  amount = each("0", "1000001", "-1", "+1", "1.5", "1,000", "none", "99999999999999999999")
  expect mistake("allowance firewood {amount} bhari month")
    == "line 5: expected a whole amount from 1 to 1000000, but found \"{amount}\""
  unit = each("all", "kg/day")
  expect mistake("allowance firewood {each("any {unit}", "4 {unit} day")}")
    .starts_with("line 5: \"{unit}\" can't be a name")
}

test "an allowance needs its product above it, and keeps that product's unit" {
  expect mistake("allowance fodder any bhari\n2083-05-01 product fodder limit 1")
    == "line 5: no product named fodder has been entered"
  book = """
    allowance firewood 4 bhari month
    2083-05-02 {each("allowance firewood any Bhari", "product firewood limit 2")}
    2083-05-03 allowance firewood
    """
  expect mistake("{book} 5 BHARI day") == "no mistake"
  expect mistake("{book} {each("120 kg month", "any kg")}")
    == "line 7: firewood is counted in bhari, and its unit can't change"
}

// Returns the lines of an allowance of firewood, and then of this entry.
fn after_allowance(entry: Str) -> Text { "allowance firewood 4 bhari month\n2083-05-01 {entry}" }

test "a collection is read, even one that isn't allowed" {
  expect event(after_allowance("collect MAGAR Firewood ३: Wedding"))
    == :collect(Collection { name: "Magar", product: "firewood", quantity: 3 })
  expect event(after_allowance("leave Magar\n2083-05-01 collect Magar firewood 1000000"))
    == :collect(Collection { name: "Magar", product: "firewood", quantity: 1_000_000 })
}

test "a collection in another form, or of another amount, is a mistake" {
  expect mistake(after_allowance("collect Magar {each("firewood", "firewood 2 bhari")}"))
    == "line 6: expected DATE collect HOUSEHOLD PRODUCT AMOUNT"
  amount = each("0", "1000001", "0.5", "any")
  expect mistake(after_allowance("collect Magar firewood {amount}"))
    == "line 6: expected a whole amount from 1 to 1000000, but found \"{amount}\""
}

test "a collection needs its household, its product and an allowance above it" {
  expect mistake(after_allowance("collect gita firewood 1\n2083-05-01 join gita"))
    == "line 6: no household named gita has joined"
  expect mistake(after_allowance("collect Magar fodder 1"))
    == "line 6: no product named fodder has been entered"
  expect mistake("collect Magar firewood 1\n2083-05-01 allowance firewood any bhari")
    == "line 5: no allowance has been entered for firewood. "
      + "If it has no cap, enter allowance firewood any UNIT"
}
