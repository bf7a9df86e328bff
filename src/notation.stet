// Reads a book from the text that the secretary types. README.md describes the lines.
import ./amounts { Amount, Fee, Quantity, max_days, max_fee, max_quantity }
import ./book { Book }
import ./calendar { Cycle, Date, MonthDay, Period, Season }
import ./entries {
  Allowance, Call, Called, Cap, Collection, Decision, Division, Duty, Entry, Event, Hardship,
  Product, Share, Turn, Worker,
}
import ./lines { split_line }
import ./names { Names }
import ./problems { Unreadable }
import ./shares { Weight, max_weight }
import ./slips { SlipFinder, Written }

// The first line that can't be read, or else the first entry that makes no sense. A fault on a
// call's roll has the line of its turn.
pub data Mistake { line: Int, message: Text }

pub Mistake is Shown {
  fn text(self) -> Text { "line {@line}: {@message}" }
}

table Keyword | word: Str   | form: Str {
  worth       | "worth"     | "worth work|patrol|meeting DAYS"
  fee         | "fee"       | "fee RUPEES|none"
  product     | "product"   | "product NAME limit DAYS|none [season MM-DD MM-DD|closed|open]"
  join        | "join"      | "join HOUSEHOLD..."
  leave       | "leave"     | "leave HOUSEHOLD"
  come_back   | "return"    | "return HOUSEHOLD"
  divide      | "divide"    | "divide HOUSEHOLD[=SHARE] NEW[=SHARE]..."
  call        | "call"      | "call work|patrol|meeting all|HOUSEHOLD..."
  extra       | "extra"     | "extra WORKER DAYS [for HOUSEHOLD]"
  pay         | "pay"       | "pay HOUSEHOLD RUPEES"
  hardship    | "hardship"  | "hardship HOUSEHOLD FIRST-DAY LAST-DAY|onward approved|pending|declined, or hardship HOUSEHOLD ends LAST-DAY"
  allowance   | "allowance" | "allowance PRODUCT AMOUNT UNIT day|month|year MM-DD, or allowance PRODUCT any UNIT"
  collect     | "collect"   | "collect HOUSEHOLD PRODUCT AMOUNT"
}

pub fn read_book(text: Str) -> Book fails Mistake {
  var reader = Reader {}
  for index, line in text.lines() {
    reader.read_line(index + 1, line) catch e {
      fail Mistake { line: index + 1, message: e.message }
    }
  }

  Reader { entries, line_numbers, roll_lines, .. } = take reader
  Book.new(entries) catch e {
    line = if e.turn is some(turn) {
      line_of_turn(roll_lines, e.index, turn)
    } else {
      line_numbers[e.index]
    }

    fail Mistake { line, message: "{e.problem}" }
  }
}

// A line under the call that has this index, and how many turns its roll had by the end of it.
type RollLine { number: Int, index: Int, turns: Int }

fn line_of_turn(lines: [RollLine], index: Int, turn: Int) -> Int {
  lines.first_where(line => line.index == index and line.turns > turn)?.number
    else panic("every turn was read from a line")
}

type Reader {
  entries: List<Entry> = [],
  line_numbers: List<Int> = [],
  roll_lines: List<RollLine> = [],
  names: Names = Names.new(),
  slips: SlipFinder = SlipFinder.new(),
  is_under_cancelled_call: Bool = false,  // There has been one since the last entry.
}

fn Reader.read_line(edit self, number: Int, text: Str) {
  match split_line(text) {
    :ignored => {}
    :cancelled_call => @is_under_cancelled_call = true
    :call_detail(words) => {
      @read_call_detail(words)
      @roll_lines.push(RollLine { number, index: @entries.size - 1, turns: @last_call().roll.size })
    }
    :entry(words, note) => @read_entry(number, words, note)
  }
}

fn Reader.read_entry(edit self, number: Int, words: [Str], note: Str) {
  if words.size < 2 {
    fail Unreadable { message: "expected a date and an entry, as in 2083-04-01 join thapa" }
  }

  date = read_date(words[0])
  @is_under_cancelled_call = false
  for written in take @read_events(read_keyword(words[1]), words[2..], note) {
    @slips.check(written, note, @names)
    @entries.push(Entry { date, event: written.event, note })
    @line_numbers.push(number)
  }
}

// A line is one event, except that it may have several households join.
fn Reader.read_events(edit self, keyword: Keyword, words: [Str], note: Str) -> List<Written> {
  if keyword == :join and not words.is_empty() {
    return words.map(word => Written { event: :join(@names.read(word)) })
  }

  written = @read_event(keyword, words, note)
    else fail Unreadable { message: "expected DATE {keyword.form}" }
  [written]
}

// Returns none if the words don't have the keyword's form.
fn Reader.read_event(edit self, keyword: Keyword, words: [Str], note: Str) -> Written? {
  match (keyword, words) {
    (:product, [name, "limit", days]) => Written {
      event: :set_product(@names.read(name), Product { limit: read_limit(days), note }),
      left_out: :season,
    }
    (:extra, [worker, days]) => Written {
      event: :extra_work(@turn(worker, none), read_days(days)),
      left_out: :neighbor,
    }
    (:divide, [original, _, ..]) => Written {
      event: :divide(Division {
        original: @share(original),
        branches: words[1..].map(word => @share(word)),
      }),
      left_out: if words.all(word => word.has('=')) { none } else { :share },
    }
    else => Written { event: try @read_full_event(keyword, words, note) }
  }
}

// Reads the forms that leave nothing to a default.
fn Reader.read_full_event(edit self, keyword: Keyword, words: [Str], note: Str) -> Event? {
  match (keyword, words) {
    (:worth, [duty, days]) => :set_worth(try Duty.from_name(duty), read_days(days))
    (:fee, ["none"]) => :set_fee(none)
    (:fee, [rupees]) => :set_fee(read_fee(rupees))
    (:product, [name, "limit", days, ..]) => :set_product(@names.read(name), Product {
      limit: read_limit(days),
      season: try read_season(words[3..]),
      note,
    })
    (:allowance, [product, "any", unit]) =>
      :set_allowance(@names.read(product), Allowance { unit: @names.read(unit), cap: none })
    (:allowance, [product, amount, unit, ..]) if amount != "any" => :set_allowance(
      @names.read(product),
      Allowance {
        unit: @names.read(unit),
        cap: Cap { cycle: try read_cycle(words[3..]), quantity: read_quantity(amount) },
      },
    )
    (:collect, [name, product, amount]) => :collect(Collection {
      name: @names.read(name),
      product: @names.read(product),
      quantity: read_quantity(amount),
    })
    (:leave, [name]) => :leave(@names.read(name))
    (:come_back, [name]) => :come_back(@names.read(name))
    (:call, [duty, _, ..]) =>
      :call(Call { duty: try Duty.from_name(duty), called: @called(words[1..]) })
    (:extra, [worker, days, "for", name]) => :extra_work(@turn(worker, name), read_days(days))
    (:pay, [name, rupees]) => :pay(@names.read(name), try amounts.read_rupees(rupees))
    (:hardship, [name, "ends", last]) => :end_exemption(@names.read(name), read_date(last))
    (:hardship, [name, first, last, decision]) if first != "ends" => :hardship(Hardship {
      name: @names.read(name),
      period: Period {
        first: read_date(first),
        last: if last == "onward" { none } else { read_date(last) },
      },
      decision: try Decision.from_name(decision),
    })
    else => none
  }
}

// Reads a line with no date, which adds to the call above it.
fn Reader.read_call_detail(edit self, words: [Str]) {
  // Every line that is accepted here, but for the call's worth, counts somebody's attendance.
  claim if succeeds and words is not ["worth", ..] { @roll_size() > (old self).roll_size() }

  if @is_under_cancelled_call {
    fail Unreadable {
      message: "a line with no date is under a call that is commented out. Comment it out too",
    }
  }

  match words {
    ["present"] => fail Unreadable {
      message: "present names nobody. The names go before any colon. If nobody came, leave the line out",
    }
    ["present", ..] => for word in words[1..] {
      turn = @turn(word, none)
      @last_call().roll.push(turn)
    }
    ["stand-in", worker, "for", name] => {
      turn = @turn(worker, name)
      @last_call().roll.push(turn)
    }
    ["worth", days] => {
      worth = read_days(days)
      edit call = @last_call()
      if call.worth is not none {
        fail Unreadable { message: "this call already has a worth line. Keep just one of them" }
      }

      call.worth = worth
    }
    else => fail Unreadable {
      message: "expected a date, or under a call: present WORKER..., stand-in WORKER for HOUSEHOLD or worth DAYS",
    }
  }
}

spec fn Reader.roll_size(self) -> Int {
  if @entries.last() is some(Entry { event: :call(call), .. }) { call.roll.size } else { 0 }
}

fn Reader.last_call(self) -> edit Call fails Unreadable {
  if edit @entries.last() is some(Entry { event: :call(call), .. }) { return call }
  fail Unreadable { message: "a line with no date has to be right under its call" }
}

fn Reader.called(edit self, words: [Str]) -> Called {
  if words is ["all"] { :everyone } else { :only(Set.of(words.map(word => @names.read(word)))) }
}

// Reads a worker such as thapa or thapa/Sita, whose day is their own household's or a neighbor's.
fn Reader.turn(edit self, word: Str, neighbor: Str?) -> Turn {
  (household, person) = word.cut('/')
  worker = Worker {
    household: @names.read(household),
    person: person.map(name => @names.read(name)),
  }

  credited = if neighbor is some(name) { @names.read(name) } else { worker.household }
  Turn { worker, credited }
}

fn Reader.share(edit self, word: Str) -> Share {
  (name, some(digits)) = word.cut('=') else return Share { name: @names.read(word) }
  if amounts.read_whole(digits) is some(number) and Weight.of(number) is some(weight) {
    return Share { name: @names.read(name), weight }
  }

  fail expected("a share from 0 to {max_weight}", digits)
}

fn expected(what: Str, word: Str) -> Unreadable {
  Unreadable { message: "expected {what}, but found \"{word}\"" }
}

fn read_keyword(word: Str) -> Keyword {
  Keyword.all.first_where(keyword => keyword.word == word)
    else fail expected("one of {Keyword.all.map(keyword => keyword.word).join(", ")}", word)
}

fn read_date(word: Str) -> Date {
  Date.parse(word) else fail expected("a date such as 2083-04-01", word)
}

fn read_days(word: Str) -> Amount {
  amounts.read_days(word) else fail expected("whole or half days from 0 to {max_days}", word)
}

fn read_limit(word: Str) -> Amount? {
  if word == "none" { none } else { read_days(word) }
}

fn read_fee(word: Str) -> Fee {
  if amounts.read_whole(word) is some(number) and Fee.of(number) is some(fee) { return fee }
  fail expected("whole rupees from 1 to {max_fee}, or none", word)
}

fn read_quantity(word: Str) -> Quantity {
  if amounts.read_whole(word) is some(number) and Quantity.of(number) is some(quantity) {
    return quantity
  }

  fail expected("a whole amount from 1 to {max_quantity}", word)
}

fn read_cycle(words: [Str]) -> Cycle? {
  match words {
    ["day"] => :day
    ["month"] => :month
    ["year", first] => :year(try MonthDay.parse(first))
    else => none
  }
}

fn read_season(words: [Str]) -> Season? {
  match words {
    ["open"] => :all_year
    ["closed"] => :closed
    ["season", first, last] => :between(try MonthDay.parse(first), try MonthDay.parse(last))
    else => none
  }
}
