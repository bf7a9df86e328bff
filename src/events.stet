// Reads an entry's event from the words after its date. README.md describes the forms.
import ./amounts { Amount, Fee, Quantity, max_days, max_fee, max_quantity }
import ./calendar { Cycle, Date, MonthDay, Period, Season }
import ./entries {
  Allowance, Call, Called, Cap, Collection, Decision, Division, Duty, Event, Hardship, Product,
  Share, Turn, Worker,
}
import ./names { Names }
import ./problems { Unreadable }
import ./shares { Weight, max_weight }
import ./slips { Written }

table Keyword | word: Str   | form: Str {
  worth       | "worth"     | "worth work|patrol|meeting DAYS"
  fee         | "fee"       | "fee RUPEES|none"
  product     | "product"   | "product NAME limit DAYS|none [season MM-DD MM-DD|closed|open]"
  join        | "join"      | "join HOUSEHOLD..."
  leave       | "leave"     | "leave HOUSEHOLD"
  come_back   | "return"    | "return HOUSEHOLD"
  divide      | "divide"    | "divide HOUSEHOLD[=SHARE] NEW[=SHARE]..."
  call        | "call"      | "call work|patrol|meeting all|HOUSEHOLD..."
  extra       | "extra"     | "extra WORKER DAYS [for HOUSEHOLD]"
  pay         | "pay"       | "pay HOUSEHOLD RUPEES"
  hardship    | "hardship"  | "hardship HOUSEHOLD FIRST-DAY LAST-DAY|onward approved|pending|declined, or hardship HOUSEHOLD ends LAST-DAY"
  allowance   | "allowance" | "allowance PRODUCT AMOUNT UNIT day|month|year MM-DD, or allowance PRODUCT any UNIT"
  collect     | "collect"   | "collect HOUSEHOLD PRODUCT AMOUNT"
}

// A line is one event, except that it may have several households join.
internal fn read_events(
  edit names: Names,
  first_word: Str,
  words: [Str],
  note: Str,
) -> List<Written> {
  keyword = read_keyword(first_word)
  if keyword == :join and not words.is_empty() {
    return words.map(word => Written { event: :join(names.read(word)) })
  }

  written = read_event(edit names, keyword, words, note)
    else fail Unreadable { message: "expected DATE {keyword.form}" }
  [written]
}

// Returns none if the words don't have the keyword's form.
fn read_event(edit names: Names, keyword: Keyword, words: [Str], note: Str) -> Written? {
  match (keyword, words) {
    (:product, [name, "limit", days]) => Written {
      event: :set_product(names.read(name), Product { limit: read_limit(days), note }),
      left_out: :season,
    }
    (:extra, [worker, days]) => Written {
      event: :extra_work(read_turn(edit names, worker, none), read_days(days)),
      left_out: :neighbor,
    }
    (:divide, [original, _, ..]) => Written {
      event: :divide(Division {
        original: read_share(edit names, original),
        branches: words[1..].map(word => read_share(edit names, word)),
      }),
      left_out: if words.all(word => word.has('=')) { none } else { :share },
    }
    else => Written { event: try read_full_event(edit names, keyword, words, note) }
  }
}

// Reads the forms that leave nothing to a default.
fn read_full_event(edit names: Names, keyword: Keyword, words: [Str], note: Str) -> Event? {
  match (keyword, words) {
    (:worth, [duty, days]) => :set_worth(try Duty.from_name(duty), read_days(days))
    (:fee, ["none"]) => :set_fee(none)
    (:fee, [rupees]) => :set_fee(read_fee(rupees))
    (:product, [name, "limit", days, ..]) => :set_product(names.read(name), Product {
      limit: read_limit(days),
      season: try read_season(words[3..]),
      note,
    })
    (:allowance, [product, "any", unit]) =>
      :set_allowance(names.read(product), Allowance { unit: names.read(unit), cap: none })
    (:allowance, [product, amount, unit, ..]) if amount != "any" => :set_allowance(
      names.read(product),
      Allowance {
        unit: names.read(unit),
        cap: Cap { cycle: try read_cycle(words[3..]), quantity: read_quantity(amount) },
      },
    )
    (:collect, [name, product, amount]) => :collect(Collection {
      name: names.read(name),
      product: names.read(product),
      quantity: read_quantity(amount),
    })
    (:leave, [name]) => :leave(names.read(name))
    (:come_back, [name]) => :come_back(names.read(name))
    (:call, [duty, _, ..]) =>
      :call(Call { duty: try Duty.from_name(duty), called: read_called(edit names, words[1..]) })
    (:extra, [worker, days, "for", name]) =>
      :extra_work(read_turn(edit names, worker, name), read_days(days))
    (:pay, [name, rupees]) => :pay(names.read(name), try amounts.read_rupees(rupees))
    (:hardship, [name, "ends", last]) => :end_exemption(names.read(name), read_date(last))
    (:hardship, [name, first, last, decision]) if first != "ends" => :hardship(Hardship {
      name: names.read(name),
      period: Period {
        first: read_date(first),
        last: if last == "onward" { none } else { read_date(last) },
      },
      decision: try Decision.from_name(decision),
    })
    else => none
  }
}

fn read_called(edit names: Names, words: [Str]) -> Called {
  if words is ["all"] { :everyone } else { :only(Set.of(words.map(word => names.read(word)))) }
}

// Reads a worker such as thapa or thapa/Sita, whose day is their own household's or a neighbor's.
internal fn read_turn(edit names: Names, word: Str, neighbor: Str?) -> Turn {
  (household, person) = word.cut('/')
  worker = Worker { household: names.read(household), person: person.map(name => names.read(name)) }

  credited = if neighbor is some(name) { names.read(name) } else { worker.household }
  Turn { worker, credited }
}

fn read_share(edit names: Names, word: Str) -> Share {
  (name, some(digits)) = word.cut('=') else return Share { name: names.read(word) }
  if amounts.read_whole(digits) is some(number) and Weight.of(number) is some(weight) {
    return Share { name: names.read(name), weight }
  }

  fail expected("a share from 0 to {max_weight}", digits)
}

fn expected(what: Str, word: Str) -> Unreadable {
  Unreadable { message: "expected {what}, but found \"{word}\"" }
}

fn read_keyword(word: Str) -> Keyword {
  Keyword.all.first_where(keyword => keyword.word == word)
    else fail expected("one of {Keyword.all.map(keyword => keyword.word).join(", ")}", word)
}

internal fn read_date(word: Str) -> Date {
  Date.parse(word) else fail expected("a date such as 2083-04-01", word)
}

internal fn read_days(word: Str) -> Amount {
  amounts.read_days(word) else fail expected("whole or half days from 0 to {max_days}", word)
}

fn read_limit(word: Str) -> Amount? {
  if word == "none" { none } else { read_days(word) }
}

fn read_fee(word: Str) -> Fee {
  if amounts.read_whole(word) is some(number) and Fee.of(number) is some(fee) { return fee }
  fail expected("whole rupees from 1 to {max_fee}, or none", word)
}

fn read_quantity(word: Str) -> Quantity {
  if amounts.read_whole(word) is some(number) and Quantity.of(number) is some(quantity) {
    return quantity
  }

  fail expected("a whole amount from 1 to {max_quantity}", word)
}

fn read_cycle(words: [Str]) -> Cycle? {
  match words {
    ["day"] => :day
    ["month"] => :month
    ["year", first] => :year(try MonthDay.parse(first))
    else => none
  }
}

fn read_season(words: [Str]) -> Season? {
  match words {
    ["open"] => :all_year
    ["closed"] => :closed
    ["season", first, last] => :between(try MonthDay.parse(first), try MonthDay.parse(last))
    else => none
  }
}
