import ./calendar { Period }
import ./entries { Decision, Event, Hardship }
import ./helpers { call_all, date, divide_equally, on, own_turn }

// What each household owes on that day, in half days, in the order that they joined.
fn Book.balances(self, day: Str) -> List<Int> {
  @register_on(date(day)).households.map((_, household) => household.owed)
}

fn founding() -> List<Entry> {
  [on("2083-01-01", :set_worth(:work, 2)), on("2083-01-01", :join("ram"))]
}

test "a register has the entries up to the end of its day, in the book's order" {
  book = Book.new(
    founding() + [
      on("2083-02-01", call_all(:work)),
      on("2083-02-01", :join("hari")),
      on("2083-03-01", call_all(:work)),
    ]
  )
  expect book.balances("2082-12-30") == []
  expect book.balances("2083-01-31") == [0]
  expect book.balances("2083-02-01") == [2, 0]
  expect book.balances("9999-01-01") == [4, 2]
}

test "a book with a bad entry is refused, and says which" {
  expect Book.new(founding() + [on("2082-01-01", :join("hari"))]) fails Refused {
    index: 2,
    problem: :out_of_order(_),
    turn: none,
  }

  expect Book.new(founding() + [on("2099-01-01", :leave("hari"))]) fails Refused {
    index: 2,
    problem: :unknown_household("hari"),
    turn: none,
  }
}

expect Book.new([]).balances("2083-01-01") == []

fn hardship(name: Str, first: Str, last: Str?, decision: Decision = :approved) -> Event {
  period = Period { first: date(first), last: last.map(day => date(day)) }
  :hardship(Hardship { name, period, decision })
}

fn missed_work(days: [Text]) -> List<Entry> { days.map(day => on(day, call_all(:work))) }

test "an exemption covers its first and last days, and only once it's approved" {
  decision = each(Decision.all)
  book = Book.new(
    founding()
      + [on("2083-01-01", hardship("ram", "2083-02-02", "2083-02-04", decision))]
      + missed_work(["2083-02-01", "2083-02-02", "2083-02-04", "2083-02-05"])
  )
  expect book.balances("2083-03-01") == [if decision == :approved { 4 } else { 8 }]
}

test "a late approval covers the past, and frees what was paid for it to settle other duties" {
  book = Book.new(
    founding()
      + [on("2083-01-01", :set_fee(500))]
      + missed_work(["2083-02-01"])
      + [on("2083-02-10", :pay("ram", 500))]
      + missed_work(["2083-03-01"])
      + [on("2083-04-01", hardship("ram", "2083-02-01", "2083-02-01"))]
  )
  expect book.balances("2083-02-01") == [0]
  expect book.balances("2083-02-10") == [-2]
  expect book.balances("2083-04-01") == [0]
}

test "work that is done while exempt is extra, and overlapping exemptions excuse a duty once" {
  book = Book.new(
    founding() + [
      on("2083-01-01", hardship("ram", "2083-01-01", none)),
      on("2083-01-01", hardship("ram", "2083-01-15", "2083-03-01")),
      on("2083-02-01", call_all(:work, [own_turn("ram")])),
      on("2099-02-01", call_all(:work)),
    ]
  )
  expect book.balances("2099-02-01") == [-2]
}

test "an approval after a division reaches the shares of every branch" {
  book = Book.new(
    founding() + missed_work(["2083-02-01", "2083-02-02", "2083-02-03", "2083-02-04"]) + [
      on("2083-03-01", divide_equally("ram", ["shyam"])),
      on("2083-03-02", divide_equally("shyam", ["gita"])),
      on("2083-04-01", hardship("ram", "2083-02-01", "2083-02-02")),
    ]
  )
  expect book.balances("2083-04-01") == [2, 1, 1]
}

test "a branch keeps an exemption that is in force, and a later one that was already approved" {
  book = Book.new(
    founding()
      + [
        on("2083-01-01", hardship("ram", "2083-02-01", "2083-03-10")),
        on("2083-01-01", hardship("ram", "2083-04-01", none)),
        on("2083-03-01", divide_equally("ram", ["shyam"])),
      ]
      + missed_work(["2083-03-10", "2083-03-11", "2083-04-01"])
  )
  expect book.balances("2083-03-10") == [0, 0]
  expect book.balances("2083-03-11") == [2, 2]
  expect book.balances("2083-04-01") == [2, 2]
}

test "a branch's own exemption can't begin before the division" {
  divided = founding() + [on("2083-03-01", divide_equally("ram", ["shyam"]))]
  expect Book.new(
    divided + [on("2083-04-01", hardship("shyam", "2083-02-30", none))]
  ) fails Refused { problem: :before_branching("shyam", _), .. }
  book = Book.new(
    divided
      + missed_work(["2083-03-01"])
      + [on("2083-04-01", hardship("shyam", "2083-03-01", none))]
  )
  expect book.balances("2083-04-01") == [2, 0]
}

// A work day is missed, and the household divides later that day.
fn divided_after_missed_work() -> List<Entry> {
  founding() + missed_work(["2083-03-01"]) + [on("2083-03-01", divide_equally("ram", ["shyam"]))]
}

test "a call above a division on the same day was the original's, and its exemption reaches it" {
  book =
    Book.new(divided_after_missed_work() + [on("2083-04-01", hardship("ram", "2083-03-01", none))])
  expect book.balances("2083-04-01") == [0, 0]
}

test "a branch can't be approved for a day whose missed duty it would still have a share of" {
  expect Book.new(
    divided_after_missed_work() + [on("2083-04-01", hardship("shyam", "2083-03-01", none))]
  ) fails Refused { index: 4, problem: :missed_before_branching("shyam", _), turn: none }
}

test "a branch can be approved once the original is exempt on the missed day, or from the next day" {
  approvals: List<Event> = each(
    [hardship("shyam", "2083-03-01", none), hardship("ram", "2083-03-01", "2083-03-01")],
    [hardship("shyam", "2083-03-02", none)],
  )
  book = Book.new(divided_after_missed_work() + approvals.map(event => on("2083-04-01", event)))
  expect book.balances("2083-04-01") == if approvals.size == 2 { [0, 0] } else { [1, 1] }
}

test "an exemption needs a household and some days" {
  expect Book.new(
    founding() + [on("2083-01-01", hardship("hari", "2083-01-01", none))]
  ) fails Refused { problem: :unknown_household("hari"), .. }
  expect Book.new(
    founding() + [on("2083-01-01", hardship("ram", "2083-01-02", "2083-01-01"))]
  ) fails Refused { problem: :backward_period, .. }
}

fn ending(name: Str, last: Str) -> Event { :end_exemption(name, date(last)) }

fn exempt_onward() -> List<Entry> {
  founding() + [on("2083-02-01", hardship("ram", "2083-02-01", none))]
}

test "an ended exemption covers its new last day, and no later one" {
  book = Book.new(
    exempt_onward()
      + [on(each("2083-02-01", "2083-02-10"), ending("ram", "2083-02-10"))]
      + missed_work(["2083-02-10", "2083-02-11"])
  )
  expect book.balances("2083-02-10") == [0]
  expect book.balances("2083-02-11") == [2]
}

test "a backdated ending leaves excused the calls above it, even on its own day" {
  book = Book.new(
    exempt_onward()
      + missed_work(["2083-02-12", "2083-02-13"])
      + [on("2083-02-14", divide_equally("ram", ["shyam"]))]
      + missed_work(["2083-02-20"])
      + [on("2083-02-20", ending("ram", "2083-02-10"))]
      + missed_work(["2083-02-20"])
  )
  expect book.balances("2083-02-19") == [0, 0]
  expect book.balances("2083-02-20") == [2, 0]
}

test "an exemption is ended for one household, and those that branch off from it afterwards" {
  book = Book.new(
    exempt_onward()
      + [
        on("2083-02-05", divide_equally("ram", ["shyam", "gita"])),
        on("2083-02-05", ending("shyam", "2083-02-10")),
        on("2083-02-05", divide_equally("shyam", ["maya"])),
      ]
      + missed_work(["2083-02-10", "2083-02-11"])
  )
  expect book.balances("2083-02-11") == [0, 2, 0, 2]
}

test "an ending leaves alone an exemption that begins later, or is approved below it" {
  book = Book.new(
    exempt_onward()
      + [
        on("2083-02-01", hardship("ram", "2083-02-20", "2083-02-20")),
        on("2083-02-01", ending("ram", "2083-02-10")),
      ]
      + missed_work(["2083-02-12", "2083-02-13", "2083-02-20"])
      + [on("2083-03-01", hardship("ram", "2083-02-01", "2083-02-12"))]
  )
  expect book.balances("2083-02-12") == [0]
  expect book.balances("2083-03-01") == [2]
}

test "an ending needs an exemption that was approved above it, and still covers its day" {
  ended = exempt_onward() + [on("2083-02-05", ending("ram", "2083-02-10"))]
  _ = Book.new(ended + [on("2083-03-01", ending("ram", each("2083-02-01", "2083-02-10")))])
  expect Book.new(
    ended + [
      on("2083-03-01", ending("ram", each("2083-01-32", "2083-02-11"))),
      on("2083-03-01", hardship("ram", "2083-01-01", none)),
    ]
  ) fails Refused { index: 4, problem: :nothing_to_end("ram", _), turn: none }
}
