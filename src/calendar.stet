// Dates as a secretary writes them, in Bikram Sambat or in the Gregorian calendar.
//
// The lengths of Bikram Sambat's months are published year by year, so nothing here counts days.
// Dates are only compared, which works the same way in both calendars.
import ./amounts

pub type Year = Int where 0 <= it <= 9999
pub type Month = Int where 1 <= it <= 12
pub type Day = Int where 1 <= it <= 32

pub data MonthDay { month: Month, day: Day }
pub data Date { year: Year, in_year: MonthDay }

pub const earliest = Date { year: 0, in_year: MonthDay { month: 1, day: 1 } }

pub MonthDay is Ordered
pub Date is Ordered

pub MonthDay is Shown {
  fn text(self) -> Text { "{@month.zero_pad(2)}-{@day.zero_pad(2)}" }
}

pub Date is Shown {
  fn text(self) -> Text { "{@year.zero_pad(4)}-{@in_year}" }
}

pub Date is FromText {
  misfit = "isn't a date such as 2083-04-01"
  fn read(text: Str) -> Date? { Date.parse(text) }
}

// Reads a day of the year, such as 09-01.
pub fn MonthDay.parse(text: Str) -> MonthDay? {
  (month, day) = text.cut('-')
  MonthDay {
    month: try Month.of(try amounts.read_whole(month)),
    day: try Day.of(try amounts.read_whole(try day)),
  }
}

// Reads a date, such as 2083-09-01. The year has four digits, so that 01-09-27 isn't misread.
pub fn Date.parse(text: Str) -> Date? {
  (year, rest) = text.cut('-')
  if year.char_count() != 4 { return none }
  Date { year: try Year.of(try amounts.read_whole(year)), in_year: try MonthDay.parse(try rest) }
}

// Bikram Sambat is 56 or 57 years ahead, so a date further off than this is taken for a mix-up.
pub const max_years_apart = 40

pub fn Date.is_far_from(self, other: Date) -> Bool { (@year - other.year).abs() > max_years_apart }

// A date as its digits read, such as 20830901.
spec fn Date.number(self) -> Int { @year * 10_000 + @in_year.month * 100 + @in_year.day }

// Includes both ends. A period with no last day goes on indefinitely.
pub data Period { first: Date, last: Date? }

pub fn Period.covers(self, date: Date) -> Bool {
  claim result
    == (@first.number() <= date.number()
      and not (@last is some(last) and last.number() < date.number()))

  @first <= date and (if @last is some(last) { date <= last } else { true })
}

pub fn Period.overlaps(self, other: Period) -> Bool {
  claim result == any day: Date { @covers(day) and other.covers(day) }

  start = if @first < other.first { other.first } else { @first }
  @covers(start) and other.covers(start)
}

// The part of each year when something may be collected. It includes both ends, and runs over the
// new year if its last day comes before its first.
pub type Season = all_year | between(first: MonthDay, last: MonthDay) | closed

// How far it is to the next such day, in a year of twelve months of 32 days.
spec fn MonthDay.steps_to(self, other: MonthDay) -> Int {
  ((other.month - @month) * 32 + other.day - @day).floor_mod(12 * 32)
}

pub fn Season.covers(self, date: Date) -> Bool {
  claim if self is :all_year | :closed { result == (self is :all_year) }

  // Going forward from the first day, and around the year, this day comes no later than the last.
  claim if self is :between(first, last) {
    result == (first.steps_to(date.in_year) <= first.steps_to(last))
  }

  day = date.in_year
  match self {
    :all_year => true
    :between(first, last) if first <= last => first <= day and day <= last
    :between(first, last) => first <= day or day <= last
    :closed => false
  }
}

// How often an allowance starts afresh.
pub type Cycle = day | month | year(first: MonthDay)

// Two dates are in one period just if they have the same number here.
spec fn Cycle.period_number(self, date: Date) -> Int {
  match self {
    :day => date.number()
    :month => date.year * 12 + date.in_year.month
    :year(first) => (date.number() - first.month * 100 - first.day).floor_div(10_000)
  }
}

// Returns the first day of the period that this date is in.
pub fn Cycle.start(self, date: Date) -> Date {
  claim result <= date
  claim every day: Date {
    if day <= date {
      (result <= day) == (@period_number(day) == @period_number(date))
    }
  }

  match self {
    :day => date
    :month => Date { ..date, in_year: MonthDay { ..date.in_year, day: 1 } }
    :year(first) if first <= date.in_year => Date { year: date.year, in_year: first }
    :year(first) if date.year > 0 => Date { year: date.year - 1, in_year: first }
    :year(_) => earliest
  }
}
