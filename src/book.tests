import ./helpers { call_all, date, on }

// What each household owes on that day, in half days, in the order that they joined.
fn Book.balances(self, day: Str) -> List<Int> {
  @register_on(date(day)).households.map((_, household) => household.owed)
}

fn founding() -> List<Entry> {
  [on("2083-01-01", :set_worth(:work, 2)), on("2083-01-01", :join("ram"))]
}

test "a register has the entries up to the end of its day, in the book's order" {
  book = Book.new(
    founding() + [
      on("2083-02-01", call_all(:work)),
      on("2083-02-01", :join("hari")),
      on("2083-03-01", call_all(:work)),
    ]
  )
  expect book.balances("2082-12-30") == []
  expect book.balances("2083-01-31") == [0]
  expect book.balances("2083-02-01") == [2, 0]
  expect book.balances("9999-01-01") == [4, 2]
}

test "a book with a bad entry is refused, and says which" {
  expect Book.new(founding() + [on("2082-01-01", :join("hari"))]) fails Refused {
    index: 2,
    problem: :out_of_order(_),
  }

  expect Book.new(founding() + [on("2099-01-01", :leave("hari"))]) fails Refused {
    index: 2,
    problem: :unknown_household("hari"),
  }
}

expect Book.new([]).balances("2083-01-01") == []
