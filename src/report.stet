// The notice for the whole group: who may collect what, and how to regain a suspended right.
import ./amounts { days_text }
import ./book { Book }
import ./calendar { Date, Period, Season }
import ./meaning { approvals_in }
import ./register { Register }
import ./rights { right_to }
import ./tally { Left }
import ./wording { balance_text, remedy_text, right_text, section, terms_text }

pub fn standing(book: Book, date: Date) -> Text {
  // The rows are made from the accounts and rules that the book gives for this very day.
  claim before household_rows(shown, lefts, day) {
    day == date and is_register_for(shown, book, date) and book.leaves(lefts, date, shown)
  }

  claim before remedy_rows(shown, day) { day == date and is_register_for(shown, book, date) }

  register = book.register_on(date)
  "Standing at the end of {date}\n"
    + section("The group's rules", rule_rows(register))
    + section("Who may collect what", household_rows(register, book.left_on(date, register), date))
    + section("How to regain a right", remedy_rows(register, date))
    + section("Hardship", hardship_rows(book, register, date))
}

spec fn is_register_for(register: Register, book: Book, date: Date) -> Bool {
  register.follows(book.up_to(date), approvals_in(book.entries))
}

fn season_text(season: Season) -> Text {
  match season {
    :all_year => "open all year"
    :between(first, last) => "open {first} to {last}"
    :closed => "closed"
  }
}

fn period_text(period: Period) -> Text {
  if period.last is some(last) { "{period.first} to {last}" } else { "{period.first} onward" }
}

fn rule_rows(register: Register) -> List<List<Text>> {
  register.products.map((name, product) => [
    name,
    season_text(product.season),
    if product.limit is some(limit) {
      "suspended above {days_text(limit)} owed"
    } else {
      "never suspended"
    },
    terms_text(register.allowances.get(name), product.note),
  ])
}

fn household_rows(
  register: Register,
  lefts: Map<(Text, Text), Left>,
  date: Date,
) -> List<List<Text>> {
  // Under the heading, each household has one row, with its own balance, rights and allowances.
  claim result.size == register.households.size + 1
  claim if not register.households.is_empty() { result[0][2..] == register.products.keys() }
  claim every at, member in register.households.entry_list() {
    row = result[at + 1]
    row.size == register.products.size + 2
      and row[0] == member.key
      and row[1] == balance_text(member.value.owed)
      and every column, product in register.products.entry_list() {
        row[column + 2] == right_text(
          right_to(product.value, member.value, date),
          lefts.get((member.key, product.key)),
        )
      }
  }

  if register.households.is_empty() { return [["No household has joined yet."]] }
  var rows: List<List<Text>> = [["household", "balance"] + register.products.keys()]
  for name, household in register.households {
    var row: List<Text> = [name, balance_text(household.owed)]
    for product_name, product in register.products {
      row.push(right_text(right_to(product, household, date), lefts.get((name, product_name))))
    }

    rows.push(row)
  }

  rows
}

fn remedy_rows(register: Register, date: Date) -> List<List<Text>> {
  // Each suspension has a row, with its own days and the fee in force, and there are no other rows.
  claim every name, household in register.households {
    every product_name, product in register.products {
      if right_to(product, household, date) is :suspended(to_settle) {
        result.has([name, product_name, remedy_text(to_settle, register.fee)])
      }
    }
  }

  claim every row in result {
    row.size == 3
      and register.households.get(row[0]) is some(household)
      and register.products.get(row[1]) is some(product)
      and right_to(product, household, date) is :suspended(to_settle)
      and row[2] == remedy_text(to_settle, register.fee)
  }

  var rows = List<List<Text>>()
  for name, household in register.households {
    for product_name, product in register.products {
      if right_to(product, household, date) is :suspended(to_settle) {
        rows.push([name, product_name, remedy_text(to_settle, register.fee)])
      }
    }
  }

  rows
}

// The notice is public, so it leaves out the reasons for a hardship.
fn hardship_rows(book: Book, register: Register, date: Date) -> List<List<Text>> {
  var rows = List<List<Text>>()
  for name, household in register.households {
    var shown = Set<Period>()  // A period may have been approved more than once.
    for exemption in household.exemptions {
      period = exemption.period
      if period.covers(date) and shown.add(period) {
        rows.push([name, period_text(period), "exempt"])
      }
    }
  }

  for request in book.waiting_on(date) {
    rows.push([request.name, period_text(request.period), "waiting for a decision"])
  }

  rows
}
