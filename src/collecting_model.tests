// Compares allowances with a plain model, on generated histories that cross days, months and years.
// Its duties are the simplest that lead to a suspension, since model.tests has the rest.
import ./calendar { Date, Period }
import ./collections { collections }
import ./helpers { date, rows_under }
import ./notation { read_book }
import ./report { standing }
import ./statement { statement }
import ./tally { Left }

// A Pick chooses among the households that exist at the time.
type Pick = Int where 0 <= it <= 5
type Load = Int where 1 <= it <= 4
type Most = Int where 1 <= it <= 9

table Good | unit: Str {
  timber   | "cft"
  firewood | "bhari"
}

// The model counts days, in months of 32. A period is so many days, from one of them on.
table Span  | length: Int | offset: Int | words: Str {
  day       | 1           | 0           | "day"
  month     | 32          | 0           | "month"
  new_year  | 384         | 0           | "year 01-01"
  mid_month | 384         | 33          | "year 02-02"
  year_end  | 384         | 383         | "year 12-32"
}

fn Span.period_of(self, day: Int) -> Int { (day - @offset).floor_div(@length) }

fn on_day(day: Int) -> Date {
  date("{2083 + day / 384}-{day / 32 % 12 + 1}-{day % 32 + 1}")
}

// How long it is since the step before.
table Gap     | days: Int {
  same_day    | 0
  next_day    | 1
  most_months | 31
  most_years  | 351
}

type Step =
  | set_cap(Good, (Most, Span)?)
  | set_product(Good, is_closed: Bool)
  | join
  | leave_or_return(Pick)
  | divide(Pick, in_three: Bool)
  | miss_or_settle(Pick)
  | collect(Pick, Good, Load)

// A step, and what is collected right after it.
data Line { step: Step, collections: List<(Pick, Good, Load)>, gap: Gap }

data House { is_away: Bool = false, is_owing: Bool = false }
data Link { day: Int, original: Int, branch: Int }
data Taken { day: Int, house: Int, good: Good, load: Int, verdict: Text }

fn Taken.words(self) -> Text { "{@good.name} {@load} {@good.unit} {@verdict}" }

type Model {
  day: Int = 0,
  houses: List<House> = [],
  closed: Map<Good, Bool> = Map(),
  caps: Map<Good, (Most, Span)?> = Map(),
  links: List<Link> = [],
  taken: List<Taken> = [],
  text: Text = "",
}

// Returns the model at the end of each day that has an entry, and on the day before the next.
fn run_model(lines: [Line]) -> List<Model> {
  var model = Model {}, evenings = List<Model>()
  for good in Good.all { model.take_step(:set_product(good, false)) }
  model.take_step(:set_cap(:firewood, (6, :month)))
  model.take_step(:set_cap(:timber, (9, :mid_month)))
  for _ in 0..2 { model.take_step(:join) }
  for line in lines {
    if line.gap.days > 0 { evenings.push(model) }
    if line.gap.days > 1 {
      evenings.push(Model { ..model, day: model.day + line.gap.days - 1 })
    }

    model.day += line.gap.days
    model.take_step(line.step)
    for (pick, good, load) in line.collections.first_items(2) {
      model.take_step(:collect(pick, good, load))
    }
  }

  evenings + [model]
}

fn Model.write(edit self, entry: Str) { @text.add("{on_day(@day)} {entry}\n") }

fn Model.take_step(edit self, step: Step) {
  count = @houses.size
  match step {
    :set_cap(good, cap) => {
      terms = cap.map(((most, span)) => "{most} {good.unit} {span.words}") else "any {good.unit}"
      @write("allowance {good.name} {terms}")
      @caps[good] = cap
    }
    :set_product(good, is_closed) => {
      opening = if is_closed { " closed" } else if @closed.get(good) == true { " open" } else { "" }
      @write("product {good.name} limit 0{opening}")
      @closed[good] = is_closed
    }
    :join => {
      @write("join h{count}")
      @houses.push(House {})
    }
    :leave_or_return(pick) => {
      is_away = @houses[pick % count].is_away
      @write("{if is_away { "return" } else { "leave" }} h{pick % count}")
      @houses[pick % count].is_away = not is_away
    }
    :divide(pick, in_three) => {
      // The original keeps any debt.
      @write("divide h{pick % count}=1 h{count}=0{if in_three { " h{count + 1}=0" } else { "" }}")
      for branch in count..count + if in_three { 2 } else { 1 } {
        @houses.push(House { is_away: @houses[pick % count].is_away })
        @links.push(Link { day: @day, original: pick % count, branch })
      }
    }
    :miss_or_settle(pick) => {
      House { is_away, is_owing } = @houses[pick % count]
      if is_away and not is_owing { return }
      @write(
        if is_owing { "extra h{pick % count} 1" } else { "call work h{pick % count}\nworth 1" }
      )
      @houses[pick % count].is_owing = not is_owing
    }
    :collect(pick, good, load) => {
      @write("collect h{pick % count} {good.name} {load}")
      house = pick % count
      beyond = load - (@left(house, good)?.quantity else load)
      verdict = @bar(house, good)
        else if beyond > 0 { "over by {beyond} {good.unit}" } else { "allowed" }
      @taken.push(Taken { day: @day, house, good, load, verdict })
    }
  }
}

// Follows the period's divisions, either way, until they lead to nobody new.
fn Model.linked_to(self, house: Int, span: Span) -> Set<Int> {
  links = @links.filter(link => span.period_of(link.day) == span.period_of(@day))
  var linked = Set.of([house])
  while links.first_where(link => linked.has(link.original) != linked.has(link.branch))
      is some(link) {
    linked.extend([link.original, link.branch])
  }

  linked
}

fn Model.left(self, house: Int, good: Good) -> Left? {
  (most, span) = try @caps[good]
  linked = @linked_to(house, span)
  counted = @taken.filter(taken => {
    taken.good == good
      and linked.has(taken.house)
      and span.period_of(taken.day) == span.period_of(@day)
  })

  quantity = max(most - counted.sum(taken => taken.load), 0)
  Left { quantity, unit: good.unit, is_shared: linked.size > 1 }
}

test "on every day, each household has left what the model says" (lines: List<Line>) {
  evenings = run_model(lines)
  book = read_book(evenings[evenings.size - 1].text)
  for evening in evenings {
    today = on_day(evening.day)
    left = book.left_on(today, book.register_on(today))
    for house in 0..evening.houses.size {
      for good in Good.all {
        expect left.get(("h{house}", good.name)) == evening.left(house, good)
      }
    }
  }
}

// Why the household may collect none of it at all, if there's a reason.
fn Model.bar(self, house: Int, good: Good) -> Text? {
  if @houses[house].is_away { return "away" }
  if @houses[house].is_owing { return "suspended" }
  if @closed[good] { "closed" } else { none }
}

fn Model.cell(self, house: Int, good: Good) -> Text {
  if @bar(house, good) is some(bar) { return bar.replace("suspended", "SUSPENDED") }
  match @left(house, good) {
    none => "yes"
    some(Left { quantity: 0, .. }) => "used up"
    some(left) => "{left.quantity} {good.unit} left{if left.is_shared { ", shared" } else { "" }}"
  }
}

test "every day's notice and statements say what the model does" (lines: List<Line>) {
  evenings = run_model(lines)
  book = read_book(evenings[evenings.size - 1].text)
  for evening in evenings {
    today = on_day(evening.day)
    rows = rows_under("Who may collect what", standing(book, today))
    for at, house in evening.houses {
      cells = Good.all.map(good => evening.cell(at, good))
      balance = if house.is_owing { "owes 1 day" } else { "owes nothing" }
      expect rows[at + 1] == "h{at} {balance} {cells.join(" ")}"
      text = statement(book, today, "h{at}")
      expect rows_under("Collected", text) == evening.taken
        .filter(taken => taken.house == at)
        .map(taken => "{on_day(taken.day)} {taken.words()}")
      own = rows_under("May collect", text)
      for column, good in Good.all {
        expect own[column].starts_with("{good.name} {cells[column]}")
      }
    }
  }
}

test "dividing, leaving or returning leaves everyone with what the family had" (
  lines: List<Line>,
  pick: Pick,
) {
  model = run_model(lines).last() else panic("there is always an evening")
  var changed = copy model
  changed.take_step(each(Step.divide(pick, true), Step.leave_or_return(pick)))
  today = on_day(model.day)
  book = read_book(model.text)
  before = book.left_on(today, book.register_on(today))
  changed_book = read_book(changed.text)
  for (name, product), left in changed_book.left_on(today, changed_book.register_on(today)) {
    had = before.get((name, product)) else before[("h{pick % model.houses.size}", product)]
    expect left.quantity == had.quantity
  }
}

// The collection goes into the middle of the book, above all the entries of later days.
test "collecting just what a statement says is left is allowed, and one more is over by one" (
  lines: List<Line>,
  pick: Pick,
  good: Good,
) {
  evenings = run_model(lines)
  text = evenings[evenings.size - 1].text
  book = read_book(text)
  for evening in evenings {
    today = on_day(evening.day)
    name = "h{pick % evening.houses.size}"
    row = rows_under("May collect", statement(book, today, name))[Int(good)]
    left = row.words().get(1)?.to_int() else continue
    for more in 0..=1 {
      entry = "{today} collect {name} {good.name} {left + more}\n"
      longer = read_book(evening.text + entry + text[evening.text.size..])
      expect longer.collections_in(Period { first: today, last: today }).last()?.verdict
        == if more == 0 { :allowed } else { :over(1) }
    }
  }
}

test "the committee's report has the model's totals and verdicts, for any days" (
  lines: List<Line>,
  one: u8,
  other: u8,
) {
  evenings = run_model(lines)
  model = evenings[evenings.size - 1]
  days = [one, other].map(pick => evenings[pick % evenings.size].day).sorted()
  text = collections(read_book(model.text), on_day(days[0]), on_day(days[1]))
  covered = model.taken.filter(taken => days[0] <= taken.day <= days[1])
  var totals = List<Text>()
  for good in Good.all {
    total = covered.filter(taken => taken.good == good).sum(taken => taken.load)
    if total > 0 { totals.push("{good.name} {total} {good.unit}") }
  }

  expect rows_under("Totals", text) == totals
  expect rows_under("Not allowed", text) == covered
    .filter(taken => taken.verdict != "allowed")
    .map(taken => "{on_day(taken.day)} h{taken.house} {taken.words()}")
}
