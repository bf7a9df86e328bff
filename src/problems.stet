// Why a line can't be read, or an entry is refused.
import ./amounts { Fee, max_days, price, rupees_text }
import ./calendar { Date, max_years_apart }
import ./entries { Duty, Worker }

// What is wrong with a line of the book's text, in words for the secretary.
internal data Unreadable { message: Text }

pub type Problem =
  | out_of_order(previous: Date)
  | unknown_household(Text)
  | unknown_product(Text)
  | unit_changed(product: Text, unit: Text)
  | no_allowance(product: Text)
  | name_taken(Text)
  | away(Text)
  | not_away(Text)
  | no_shares
  | no_worth(Duty)
  | counted_twice(Worker)
  | stand_in_at_meeting(Worker)
  | no_fee
  | uneven_payment(Fee)
  | other_calendar
  | backward_period
  | before_branching(name: Text, date: Date)
  | missed_before_branching(name: Text, date: Date)
  | ending_in_other_calendar
  | nothing_to_end(name: Text, last: Date)

// A problem on a call's roll, with the turn that has it, counting from 0.
pub data BadTurn { at: Size, problem: Problem }

pub Problem is Shown {
  fn text(self) -> Text {
    match self {
      :out_of_order(previous) => "entries go in order of date, and the one above is of {previous}"
      :unknown_household(name) => "no household named {name} has joined"
      :unknown_product(name) => "no product named {name} has been entered"
      :unit_changed(product, unit) => "{product} is counted in {unit}, and its unit can't change"
      :no_allowance(product) => "no allowance has been entered for {product}. "
        + "If it has no cap, enter allowance {product} any UNIT"
      :name_taken(name) => "there is already a household named {name}"
      :away(name) => "{name} has left and not returned"
      :not_away(name) => "{name} can't return, as it hasn't left"
      :no_shares => "a division needs a new household, and at least one share that isn't 0"
      :no_worth(duty) => "no rule says yet how many days a {duty.name} call is worth"
      :counted_twice(worker) =>
        "{worker} is on the roll twice, but one person's day counts for one household. "
          + "If two people came, name them, as in {worker.household}/Sita"
      :stand_in_at_meeting(worker) => "{worker} can't stand in for a neighbor at a meeting"
      :no_fee => "the group has no agreed fee, so days can only be settled by work"
      :uneven_payment(fee) =>
        "a payment has to be a multiple of {rupees_text(price(1, fee))}, the fee for half a day, "
          + "and for no more than {max_days} days"
      :other_calendar =>
        "a hardship's days have to be within {max_years_apart} years of its entry. "
          + "Keep to one calendar, and write onward for no end"
      :backward_period => "the exemption ends before it begins"
      :before_branching(name, date) => "{name} has only been a household since {date}. "
        + "Enter the days before that for the household that it came from"
      :missed_before_branching(name, date) => "a duty was missed on {date} before {name} branched off, and this exemption wouldn't reach it. "
        + "Approve that day for the household that was called, or begin on the next day"
      :ending_in_other_calendar =>
        "the last exempt day has to be within {max_years_apart} years of its entry. "
          + "Keep to one calendar"
      :nothing_to_end(name, last) =>
        "{name} has no exemption that covers {last} and was approved above this entry"
    }
  }
}
