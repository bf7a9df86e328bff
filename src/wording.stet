// The words and the layout that the notice, the statement and the report of collections share.
import unicode
import ./amounts { Fee, HalfDays, days_text, price, quantity_text, rupees_text }
import ./book { Judged }
import ./calendar { Cycle }
import ./entries { Allowance }
import ./register { Register }
import ./rights { Right, Verdict }
import ./tally { Left }

// A section with no rows is left out.
internal fn section(title: Str, rows: [List<Text>]) -> Text {
  if rows.is_empty() { "" } else { "\n{title}\n{unicode.format_table(rows, [])}" }
}

internal fn balance_text(owed: HalfDays) -> Text {
  if owed > 0 {
    "owes {days_text(owed)}"
  } else if owed < 0 {
    "{days_text(-owed)} in hand"
  } else {
    "owes nothing"
  }
}

internal fn remedy_text(to_settle: HalfDays, fee: Fee?) -> Text {
  // The price that is offered is for the same days as the work.
  claim before price(half_days, rate) { half_days == to_settle and fee == rate }

  work = "do {days_text(to_settle)} of extra work"
  if fee is some(rate) { "{work}, or pay {rupees_text(price(to_settle, rate))}" } else { work }
}

internal fn right_text(right: Right, left: Left?) -> Text {
  match right {
    :allowed => if left is some(capped) { left_text(capped) } else { "yes" }
    :out_of_season => "closed"
    :suspended(_) => "SUSPENDED"
    :away => "away"
  }
}

fn left_text(left: Left) -> Text {
  if left.quantity == 0 { return "used up" }
  "{quantity_text(left.quantity, left.unit)} left{if left.is_shared { ", shared" } else { "" }}"
}

// The note follows the verdict, in the same cell.
internal fn collection_row(
  register: Register,
  judged: Judged,
  names_household: Bool = false,
  note: Str = "",
) -> List<Text> {
  Judged { source, collection, verdict } = judged
  unit = register.allowances[collection.product].unit
  date = source.date.text()
  quantity = quantity_text(collection.quantity, unit)
  outcome = verdict_text(verdict, unit) + note
  if names_household {
    [date, collection.name, collection.product, quantity, outcome]
  } else {
    [date, collection.product, quantity, outcome]
  }
}

fn verdict_text(verdict: Verdict, unit: Str) -> Text {
  match verdict {
    :away => "away"
    :suspended => "suspended"
    :closed => "closed"
    :over(quantity) => "over by {quantity_text(quantity, unit)}"
    :allowed => "allowed"
  }
}

// A product's cap and its note, if it has them.
internal fn terms_text(allowance: Allowance?, note: Str) -> Text {
  some(Allowance { unit, cap: some(cap) }) = allowance else return note
  cap_text = "{quantity_text(cap.quantity, unit)} {cycle_text(cap.cycle)}"
  if note.is_empty() { cap_text } else { "{cap_text}; {note}" }
}

fn cycle_text(cycle: Cycle) -> Text {
  match cycle {
    :day => "a day"
    :month => "a month"
    :year(first) => "a year from {first}"
  }
}
