import ./amounts { Amount }
import ./calendar { MonthDay }
import ./helpers { date }
import ./household { Part, Source }

fn owing(worth: Amount) -> Household {
  var household = Household.new([])
  source = Source { index: 0, date: date("2083-01-01") }
  household.take_part(source, Part { worth, is_meeting: false, is_called: true, turns: 0 })
  household
}

const firewood = Product {
  limit: 4,
  season: :between(MonthDay { month: 9, day: 1 }, MonthDay { month: 11, day: 30 }),
}

test "a right is kept at the limit, and suspended above it in any season" {
  expect right_to(firewood, owing(4), date("2083-09-01")) == :allowed
  expect right_to(firewood, owing(4), date("2083-08-30")) == :out_of_season
  expect right_to(firewood, owing(5), date(each("2083-08-30", "2083-09-01"))) == :suspended(1)
}

test "a product with no limit is never suspended, and a closed one is never collected" {
  expect right_to(Product { limit: none }, owing(2000), date("2083-09-01")) == :allowed
  expect right_to(Product { limit: 0, season: :closed }, owing(0), date("2083-09-01"))
    == :out_of_season
}

test "a household that is away collects nothing" {
  var household = owing(each(0, 9))
  household.set_away(Source { index: 1, date: date("2083-01-02") }, true)
  expect right_to(firewood, household, date("2083-09-01")) == :away
}
