// The notice for the whole group: who may collect what, and how to regain a suspended right.
import unicode
import ./amounts { Fee, HalfDays, days_text, price, rupees_text }
import ./book { Book }
import ./calendar { Date, Period, Season }
import ./register { Register }
import ./rights { Right, right_to }

pub fn standing(book: Book, date: Date) -> Text {
  register = book.register_on(date)
  "Standing at the end of {date}\n"
    + section("The group's rules", rule_rows(register))
    + section("Who may collect what", household_rows(register, date))
    + section("How to regain a right", remedy_rows(register, date))
    + section("Hardship", hardship_rows(book, register, date))
}

// A section with no rows is left out.
internal fn section(title: Str, rows: [List<Text>]) -> Text {
  if rows.is_empty() { "" } else { "\n{title}\n{unicode.format_table(rows, [])}" }
}

internal fn balance_text(owed: HalfDays) -> Text {
  if owed > 0 {
    "owes {days_text(owed)}"
  } else if owed < 0 {
    "{days_text(-owed)} in hand"
  } else {
    "owes nothing"
  }
}

internal fn remedy_text(to_settle: HalfDays, fee: Fee?) -> Text {
  work = "do {days_text(to_settle)} of extra work"
  if fee is some(rate) { "{work}, or pay {rupees_text(price(to_settle, rate))}" } else { work }
}

internal table right_text(right: Right) -> Str {
  :allowed       => "yes"
  :out_of_season => "closed"
  :suspended(_)  => "SUSPENDED"
  :away          => "away"
}

fn season_text(season: Season) -> Text {
  match season {
    :all_year => "open all year"
    :between(first, last) => "open {first} to {last}"
    :closed => "closed"
  }
}

fn period_text(period: Period) -> Text {
  if period.last is some(last) { "{period.first} to {last}" } else { "{period.first} onward" }
}

fn rule_rows(register: Register) -> List<List<Text>> {
  register.products.map((name, product) => [
    name,
    season_text(product.season),
    if product.limit is some(limit) {
      "suspended above {days_text(limit)} owed"
    } else {
      "never suspended"
    },
    product.allowance,
  ])
}

fn household_rows(register: Register, date: Date) -> List<List<Text>> {
  if register.households.is_empty() { return [["No household has joined yet."]] }
  var rows: List<List<Text>> = [["household", "balance"] + register.products.keys()]
  for name, household in register.households {
    var row: List<Text> = [name, balance_text(household.owed)]
    for _, product in register.products { row.push(right_text(right_to(product, household, date))) }
    rows.push(row)
  }

  rows
}

fn remedy_rows(register: Register, date: Date) -> List<List<Text>> {
  var rows = List<List<Text>>()
  for name, household in register.households {
    for product_name, product in register.products {
      if right_to(product, household, date) is :suspended(to_settle) {
        rows.push([name, product_name, remedy_text(to_settle, register.fee)])
      }
    }
  }

  rows
}

// The notice is public, so it leaves out the reasons for a hardship.
fn hardship_rows(book: Book, register: Register, date: Date) -> List<List<Text>> {
  var rows = List<List<Text>>()
  for name, household in register.households {
    for period in household.exemptions {
      if period.covers(date) { rows.push([name, period_text(period), "exempt"]) }
    }
  }

  for request in book.waiting_on(date) {
    rows.push([request.name, period_text(request.period), "waiting for a decision"])
  }

  rows
}
