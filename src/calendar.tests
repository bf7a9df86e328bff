import ./helpers { date }

expect "{date("२०८३-०३-३२")}" == "2083-03-32"
expect date("2083-9-1") == date("2083-09-01")
expect date("2083-09-30") < date("2083-10-01") and date("2083-12-30") < date("2084-01-01")

test "what can't be a date in either calendar is refused" {
  expect Date.parse(each("", "2083", "2083-13-01", "2083-01-33", "2083-01-00", "01-09-27")) is none
  expect Date.parse("2083-01-01-01") is none
}

test "a date reads back as it is printed" (day: Date) { expect Date.parse("{day}") == day }

test "a period includes both its ends" {
  period = Period { first: date("2083-05-10"), last: date("2083-06-10") }
  expect period.covers(date(each("2083-05-10", "2083-05-32", "2083-06-10")))
  expect not period.covers(date(each("2083-05-09", "2083-06-11", "2084-05-20")))
  expect Period { ..period, last: none }.covers(date("9999-12-32"))
}

test "periods overlap if they share even one day" {
  period = Period { first: date("2083-05-10"), last: date("2083-06-10") }
  expect period.overlaps(Period { first: date("2083-06-10"), last: none })
  expect period.overlaps(Period { first: date("2082-01-01"), last: date("2083-05-10") })
  expect period.overlaps(Period { first: date("2083-05-20"), last: date("2083-05-20") })
  expect not period.overlaps(Period { first: date("2083-06-11"), last: none })
  expect not period.overlaps(Period { first: date("2082-01-01"), last: date("2083-05-09") })
  expect Period { ..period, last: none }.overlaps(Period { first: date("9999-12-32"), last: none })
}

test "a season comes back each year, and may run over the new year" {
  early = MonthDay { month: 2, day: 15 }
  late = MonthDay { month: 11, day: 1 }
  expect Season.between(early, late).covers(date(each("2083-02-15", "2090-11-01")))
  expect not Season.between(early, late).covers(date(each("2083-02-14", "2083-11-02")))
  expect Season.between(late, early).covers(date(each("2083-11-01", "2084-01-01", "2084-02-15")))
  expect not Season.between(late, early).covers(date(each("2083-10-30", "2084-02-16")))
}

test "a period begins on the day, on the first of its month, or on its day of the year" {
  expect Cycle.day.start(date("2083-05-10")) == date("2083-05-10")
  expect Cycle.month.start(date(each("2083-05-01", "2083-05-32"))) == date("2083-05-01")
  year = Cycle.year(MonthDay { month: 4, day: 15 })
  expect year.start(date(each("2083-04-15", "2083-12-32", "2084-04-14"))) == date("2083-04-15")
  expect year.start(date("0000-04-14")) == date("0000-01-01")
}
