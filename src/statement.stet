// One household's statement: how its balance came about, and what it may collect and has collected.
import ./amounts { HalfDays, days_number, rupees_text }
import ./book { Book }
import ./calendar { Date, Period, earliest }
import ./entries { Call, Duty, Entry }
import ./household { Household, Posting }
import ./names { name_key }
import ./register { Register }
import ./rights { right_to }
import ./wording { balance_text, collection_row, remedy_text, right_text, section, terms_text }

pub data NotAMember { name: Text, date: Date }

pub NotAMember is Shown {
  fn text(self) -> Text { "no household named {@name} had joined by {@date}" }
}

// The name may be in any spelling that the book would accept.
pub fn statement(book: Book, date: Date, typed_name: Str) -> Text fails NotAMember {
  register = book.register_on(date)
  name = find_name(register, typed_name) else fail NotAMember { name: typed_name, date }
  household = register.households[name]
  "At the end of {date}, {name}: {balance_text(household.owed)}\n"
    + section("History, in days", history_rows(book, name, household))
    + section("May collect", right_rows(book, register, name, date))
    + section("Collected", collected_rows(book, register, name, date))
}

fn find_name(register: Register, typed_name: Str) -> Text? {
  if register.households.has(typed_name) { return typed_name }
  key = name_key(typed_name)
  register.households.keys().first_where(name => name_key(name) == key)
}

fn history_rows(book: Book, name: Str, household: Household) -> List<List<Text>> {
  if household.history.is_empty() { return [] }
  var rows: List<List<Text>> = [["date", "due", "settled", "shared", "owed", "entry"]]
  var owed = 0
  for posting in household.history {
    entry = book.entries[posting.source.index]
    owed += posting.change()
    rows.push([
      "{entry.date}",
      blank_if_zero(posting.due),
      blank_if_zero(posting.settled),
      blank_if_zero(posting.shared),
      days_number(owed),
      describe(entry, name, posting) + note_text(entry),
    ])
  }

  rows
}

fn note_text(entry: Entry) -> Text {
  if entry.note.is_empty() { "" } else { ": {entry.note}" }
}

fn blank_if_zero(days: HalfDays) -> Text {
  if days == 0 { "" } else { days_number(days) }
}

fn describe(entry: Entry, name: Str, posting: Posting) -> Text {
  match entry.event {
    :call(call) => "{call.duty.name} ({call_remarks(call, name, posting).join(", ")})"
    :extra_work(turn, _) => if turn.is_stand_in() {
      "extra work by {turn.worker}"
    } else {
      "extra work"
    }
    :pay(_, payment) => "paid {rupees_text(payment)}"
    :divide(division) if division.original.name != name => "divided from {division.original.name}"
    :divide(division) => "divided with {division.branches.map(branch => branch.name).join(", ")}"
    :leave(_) => "left"
    :come_back(_) => "returned"
    :set_worth(_, _)
      | :set_fee(_)
      | :set_product(_, _)
      | :set_allowance(_, _)
      | :join(_)
      | :hardship(_)
      | :end_exemption(_, _)
      | :collect(_) => panic("this kind of entry makes no posting")
  }
}

fn call_remarks(call: Call, name: Str, posting: Posting) -> List<Text> {
  var remarks = List<Text>()
  if posting.is_excused {
    remarks.push("exempt")
  } else if not call.roll.any(turn => turn.credited == name) {
    remarks.push("missed")
  }

  for turn in call.roll {
    if turn.credited == name and turn.is_stand_in() {
      remarks.push("{turn.worker} stood in")
    } else if turn.credited == name {
      remarks.push(if turn.worker.person is some(person) { "{person} came" } else { "came" })
    } else if turn.worker.household == name {
      remarks.push("{turn.worker} stood in for {turn.credited}")
    }
  }

  remarks
}

fn right_rows(book: Book, register: Register, name: Str, date: Date) -> List<List<Text>> {
  lefts = book.left_on(date, register)
  register.products.map((product_name, product) => {
    right = right_to(product, register.households[name], date)
    detail: Text = match right {
      :allowed => terms_text(register.allowances.get(product_name), product.note)
      :suspended(to_settle) => "to regain it, {remedy_text(to_settle, register.fee)}"
      :out_of_season | :away => ""
    }

    [product_name, right_text(right, lefts.get((name, product_name))), detail]
  })
}

fn collected_rows(book: Book, register: Register, name: Str, date: Date) -> List<List<Text>> {
  book.collections_in(Period { first: earliest, last: date }).filter_map(judged => {
    if judged.collection.name != name { return none }
    collection_row(register, judged, note: note_text(book.entries[judged.source.index]))
  })
}
