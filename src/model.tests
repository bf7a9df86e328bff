// Compares the library with a plain model, on generated histories that go through the book's text.
import ./amounts { Fee }
import ./book { Book }
import ./calendar { Date, Period }
import ./entries { Decision, Duty }
import ./helpers { date, rows_under }
import ./notation { read_book }
import ./report { standing }
import ./rights { Verdict, right_to }
import ./statement { statement }

// A Pick chooses among the households that exist at the time.
type Pick = Int where 0 <= it <= 5
type Small = Int where 0 <= it <= 4
type Share = Int where 1 <= it <= 3
type Offset = Int where -4 <= it <= 4  // Before or after the day of the entry.
type Good = firewood | fodder

type Step =
  | set_worth(Duty, half_days: Small)
  | set_fee(Fee?)
  | set_limit(Good, half_days: Small?)
  | join
  | leave_or_return(Pick)
  | divide(Pick, kept: Small, first: Share, second: Share?)
  | call(Duty, only: Pick?, own_worth: Small?, roll: List<(Pick, Pick)>)
  | missed_work
  | extra(worker: Pick, credited: Pick, half_days: Small)
  | pay(Pick, half_days: Share)
  | hardship(Pick, start: Offset, length: Small?, Decision)  // With no length, it's onward.
  | end_exemption(Pick, last: Offset)

// A step, on the day of the one above it or on the next.
data Line { step: Step, is_same_day: Bool = false }

fn daily(steps: [Step]) -> List<Line> { steps.map(step => Line { step }) }

const rules: List<Step> = [
  :set_worth(:work, 2),
  :set_worth(:patrol, 3),
  :set_worth(:meeting, 1),
  :set_fee(300),
  :set_limit(:firewood, 2),
]

// Every history starts with the group's rules, and two households that owe something.
const opening: List<Line> = rules.map(step => Line { step, is_same_day: true })
  + daily([:join, :join, :missed_work, :missed_work])

// The model counts days, and only the book has dates.
fn day_text(day: Int) -> Text { "{2083 + day / 360}-{day / 30 % 12 + 1}-{day % 30 + 1}" }

fn half_days_text(half_days: Int) -> Text { "{half_days / 2}.{half_days % 2 * 5}" }

// Stands for the end of an onward period. No history is this long.
const far_day = 100_000

data Exemption { house: Int, first: Int, last: Int, line: Int }
data Ending { house: Int, last: Int, line: Int }
data Request { entered: Int, asked: Exemption, words: Text }

fn Exemption.period_words(self) -> Text {
  until = if @last == far_day { "onward" } else { "to {date(day_text(@last))}" }
  "{date(day_text(@first))} {until}"
}

data House {
  owed: Int = 0,
  is_away: Bool = false,
  founded: Int = 0,
  founding_line: Int = 0,
  parent: Int? = none,
  absences: List<Absence> = [],  // Its own, and its parent's from before the division.
}

// Nobody came for a household that was called, whether or not it was exempt.
data Absence { house: Int, day: Int, is_excused: Bool }

// How things stand at the end of a day.
data Evening { houses: List<House>, fee: Int?, limits: Map<Good, Int?>, endings: List<Ending> }

fn Evening.balances(self) -> List<Int> { @houses.map(house => house.owed) }

type Model {
  exemptions: List<Exemption>,     // Those of the whole history, from an earlier run.
  approved: List<Exemption> = [],  // Those that this run has met.
  endings: List<Ending> = [],
  refused: List<Text> = [],  // The book as far as each ending that had nothing to end.
  unanswered: List<Request> = [],
  houses: List<House> = [],
  worths: Map<Duty, Int> = Map(),
  fee: Int? = none,
  limits: Map<Good, Int?> = Map(),
  text: Text = "",
  evenings: List<Evening> = [],
}

fn run_model(lines: [Line]) -> Model {
  Model { exemptions: Model { exemptions: [] }.run(lines).approved }.run(lines)
}

fn Model.run(take self, lines: [Line]) -> Model {
  for at, line in lines {
    if not line.is_same_day { @end_day() }
    day = @evenings.size
    @text.add("{day_text(day)} ")
    @take_step(day, at, line.step)
  }

  @end_day()
  self
}

fn Model.end_day(edit self) {
  @evenings.push(Evening { houses: @houses, fee: @fee, limits: @limits, endings: @endings })
}

// Those approved for the household by name, and then those handed down to it, after these endings.
fn Model.exemptions_of(
  self,
  house: Int,
  approved: [Exemption],
  endings: [Ending],
) -> List<Exemption> {
  var held = approved.filter(e => e.house == house)
  branch = @houses[house]
  if branch.parent is some(parent) {
    above = endings.filter(ending => ending.line < branch.founding_line)
    held += @exemptions_of(parent, approved, above).filter(e => {
      e.first <= branch.founded <= e.last
        or (e.first > branch.founded and e.line < branch.founding_line)
    })
  }

  held.map(e => {
    own = endings.filter(ending => ending.house == house and ending.line > e.line)
    days = own.map(ending => ending.last).filter(day => e.first <= day <= e.last)
    Exemption { ..e, last: days.min() else e.last }
  })
}

fn Model.is_exempt(self, house: Int, day: Int) -> Bool {
  @exemptions_of(house, @exemptions, @endings).any(e => e.first <= day <= e.last)
}

// The absences on this day of the households that this one came from, while it was part of them.
fn Model.inherited_absences(self, house: Int, day: Int) -> List<Absence> {
  @houses[house].absences.filter(absence => absence.house != house and absence.day == day)
}

fn Model.take_step(edit self, day: Int, line: Int, step: Step) {
  count = @houses.size
  match step {
    :set_worth(duty, half_days) => {
      @text.add("worth {duty.name} {half_days_text(half_days)}\n")
      @worths[duty] = half_days
    }
    :set_fee(fee) => {
      @text.add("fee {fee.map(rupees => "{rupees}") else "none"}\n")
      @fee = fee.map(rupees => Int(rupees))
    }
    :set_limit(good, limit) => {
      @text.add("product {good.name} limit {limit.map(days => half_days_text(days)) else "none"}\n")
      @limits[good] = limit.map(days => Int(days))
    }
    :join => {
      @text.add("join h{count}\n")
      @houses.push(House {})
    }
    :leave_or_return(pick) => {
      edit house = @houses[pick % count]
      house.is_away = not house.is_away
      @text.add("{if house.is_away { "leave" } else { "return" }} h{pick % count}\n")
    }
    :divide(pick, kept, first, second) => {
      shares: List<Int> = if second is some(share) { [first, share] } else { [first] }
      @divide(day, line, pick % count, kept, shares)
    }
    :call(duty, only, own_worth, roll) =>
      @call(day, duty, only.map(pick => pick % count), own_worth, roll)
    :missed_work => @call(day, :work, none, none, [])
    :extra(worker, credited, half_days) => {
      @text.add("extra h{worker % count} {half_days_text(half_days)} for h{credited % count}\n")
      @houses[credited % count].owed -= half_days
    }
    :pay(pick, half_days) => {
      // While the group has no fee, the household works instead.
      @text.add(
        if @fee is some(fee) {
          "pay h{pick % count} {half_days_text(half_days * fee)}\n"
        } else {
          "extra h{pick % count} {half_days_text(half_days)}\n"
        }
      )
      @houses[pick % count].owed -= half_days
    }
    :hardship(pick, start, length, decision) => {
      house = pick % count
      var first = max(day + start * 2, @houses[house].founded)

      // The book may refuse this approval, which has a test of its own below.
      if decision == :approved and not @inherited_absences(house, first).is_empty() { first += 1 }
      last = if length is some(days) { first + days * 3 } else { far_day }
      @hardship(day, Exemption { house, first, last, line }, decision)
    }
    :end_exemption(pick, offset) =>
      @end_exemption(Ending { house: pick % count, last: max(day + offset, 0), line })
  }
}

// In place of an ending that is a mistake, the book gets an entry that changes nothing.
fn Model.end_exemption(edit self, ending: Ending) {
  entry = "hardship h{ending.house} ends {day_text(ending.last)}\n"
  held = @exemptions_of(ending.house, @approved, @endings)
  if held.any(e => e.first <= ending.last <= e.last) {
    @text.add(entry)
    @endings.push(ending)
  } else {
    @refused.push(@text + entry)
    @text.add("worth work {half_days_text(@worths[:work])}\n")
  }
}

fn Model.hardship(edit self, day: Int, exemption: Exemption, decision: Decision) {
  Exemption { house, first, last, .. } = exemption
  end = if last == far_day { "onward" } else { day_text(last) }
  @text.add("hardship h{house} {day_text(first)} {end} {decision.name}\n")
  if decision == :approved { @approved.push(exemption) }
  if decision == :pending {
    words = "h{house} {exemption.period_words()} waiting for a decision"
    @unanswered.push(Request { entered: day, asked: exemption, words })
  } else {
    @unanswered.retain(request => {
      shared_days = min(request.asked.last, last) - max(request.asked.first, first) + 1
      request.asked.house != house or shared_days <= 0
    })
  }
}

fn Model.divide(edit self, day: Int, line: Int, parent: Int, kept: Int, shares: [Int]) {
  @text.add("divide h{parent}={kept}")
  for at, share in shares {
    @text.add(" h{@houses.size}={share}")
    left = @houses[parent].owed
    whole = kept + shares[at..].sum()

    // Counts up to the nearest half day.
    var size = 0
    while ((size + 1) * whole - left.abs() * share).abs()
        < (size * whole - left.abs() * share).abs() {
      size += 1
    }

    owed = size * left.sign()
    @houses[parent].owed -= owed
    @houses.push(House { ..@houses[parent], owed, founded: day, founding_line: line, parent })
  }

  @text.add("\n")
}

fn Model.call(
  edit self,
  day: Int,
  duty: Duty,
  named: Int?,
  own_worth: Small?,
  roll: [(Pick, Pick)],
) {
  only = if named is some(house) and not @houses[house].is_away { named } else { none }
  @text.add("call {duty.name} {if only is some(house) { "h{house}" } else { "all" }}\n")
  if own_worth is some(half_days) { @text.add("worth {half_days_text(half_days)}\n") }
  worth: Int = own_worth else @worths[duty]
  var came = List<Int>()
  for person, (worker_pick, credited_pick) in roll {
    worker = worker_pick % @houses.size
    credited = if duty == :meeting { worker } else { credited_pick % @houses.size }
    @text.add(
      if worker == credited {
        "present h{worker}/p{person}\n"
      } else {
        "stand-in h{worker}/p{person} for h{credited}\n"
      }
    )
    came.push(credited)
    if duty != :meeting { @houses[credited].owed -= worth }
  }

  for house in 0..@houses.size {
    if @houses[house].is_away or (only is not none and only != house) { continue }
    is_excused = @is_exempt(house, day)
    if worth > 0 and not came.has(house) {
      @houses[house].absences.push(Absence { house, day, is_excused })
    }

    if is_excused { continue }
    if duty != :meeting or not came.has(house) { @houses[house].owed += worth }
  }
}

fn balances_on(book: Book, day: Int) -> List<Int> {
  book.register_on(date(day_text(day))).households.map((_, household) => household.owed)
}

test "every day's balances and rights are the model's" (lines: List<Line>) {
  check_balances(run_model(opening + lines))
}

// With only these steps, most hardships meet a division.
type FamilyStep =
  | hardship(Pick, start: Offset, length: Small?, Decision)
  | end_exemption(Pick, last: Offset)
  | divide(Pick)
  | missed_work

// Ends with enough missed days to reach the latest exemption that can be drawn.
fn family_history(steps: [(FamilyStep, Bool)]) -> List<Line> {
  lines = steps.map(((step, is_same_day)) => Line {
    step: match step {
      :hardship(pick, start, length, decision) => :hardship(pick, start, length, decision)
      :end_exemption(pick, last) => :end_exemption(pick, last)
      :divide(pick) => :divide(pick, 1, 1, none)
      :missed_work => :missed_work
    },
    is_same_day,
  })

  opening + lines + daily(List.filled(9, Step.missed_work))
}

test "a book that is full of hardships and divisions has the model's balances and rights" (
  steps: List<(FamilyStep, Bool)>,
) {
  check_balances(run_model(family_history(steps)))
}

fn check_balances(model: Model) {
  book = read_book(model.text)
  for day, evening in model.evenings {
    expect balances_on(book, day) == evening.balances()
    check_rights(book, date(day_text(day)), evening)
  }
}

fn check_rights(book: Book, today: Date, evening: Evening) {
  register = book.register_on(today)
  var suspensions = 0
  for at, house in evening.houses {
    var own_suspensions = 0
    for good, limit in evening.limits {
      right = right_to(register.products[good.name], register.households["h{at}"], today)
      expect right
        == if house.is_away {
          :away
        } else if limit is some(most) and house.owed > most {
          :suspended(house.owed - most)
        } else {
          :allowed
        }

      if right is :suspended(_) { own_suspensions += 1 }
    }

    expect statement(book, today, "h{at}").count("SUSPENDED") == own_suspensions
    suspensions += own_suspensions
  }

  expect standing(book, today).count("SUSPENDED") == suspensions
}

fn number_words(half_days: Int) -> Text { half_days_text(half_days).trim_suffix(".0") }

fn days_words(half_days: Int) -> Text {
  if half_days == 2 { "1 day" } else { "{number_words(half_days)} days" }
}

fn Evening.balance_rows(self) -> List<Text> {
  var rows: List<Text> = ["household balance{@limits.map((good, _) => " {good.name}").join("")}"]
  for at, house in @houses {
    var row = match house.owed.sign() {
      1 => "h{at} owes {days_words(house.owed)}"
      0 => "h{at} owes nothing"
      else => "h{at} {days_words(-house.owed)} in hand"
    }

    for _, limit in @limits {
      is_over = limit is some(most) and house.owed > most
      row.add(if house.is_away { " away" } else if is_over { " SUSPENDED" } else { " yes" })
    }

    rows.push(row)
  }

  rows
}

fn Evening.remedy_rows(self) -> List<Text> {
  var rows = List<Text>()
  for at, house in @houses {
    for good, limit in @limits {
      if not house.is_away and limit is some(most) and house.owed > most {
        var row = "h{at} {good.name} do {days_words(house.owed - most)} of extra work"
        if @fee is some(fee) {
          doubled = (house.owed - most) * fee
          row.add(", or pay Rs {doubled / 2}{if doubled % 2 == 1 { ".50" } else { "" }}")
        }

        rows.push(row)
      }
    }
  }

  rows
}

// Each of a household's periods that covers the day has one row, where it first comes.
fn Model.exempt_rows(self, day: Int) -> List<Text> {
  var rows = List<Text>()
  for at in 0..@evenings[day].houses.size {
    for e in @exemptions_of(at, @exemptions, @evenings[day].endings) {
      if e.first <= day <= e.last { rows.push_unique("h{at} {e.period_words()} exempt") }
    }
  }

  rows
}

fn check_notices(model: Model) {
  book = read_book(model.text)
  for day in 1..model.evenings.size {
    evening = model.evenings[day]
    notice = standing(book, date(day_text(day)))
    expect rows_under("Who may collect what", notice) == evening.balance_rows()
    expect rows_under("How to regain a right", notice) == evening.remedy_rows()
    expect rows_under("Hardship", notice).filter(row => row.ends_with(" exempt"))
      == model.exempt_rows(day)
  }
}

test "every day's notice has the model's balances, remedies and exempt periods" (
  lines: List<Line>,
) {
  check_notices(run_model(opening + lines))
}

// An approval below an ending gives the days back, so this book has no endings.
test "entering every approval again changes no balance, remedy or exempt row" (
  steps: List<(FamilyStep, Bool)>,
) {
  model = run_model(family_history(steps.filter(((step, _)) => step is not :end_exemption(_, _))))
  var text = copy model.text
  for line in model.text.lines() {
    if line.ends_with(" approved") and line.cut(' ').1 is some(entry) {
      text.add("2099-01-01 {entry}\n")
    }
  }

  check_notices(Model { ..model, text })
}

test "copying a remedy from the notice into the book regains the right" (lines: List<Line>) {
  model = run_model(opening + lines)
  day = day_text(model.evenings.size - 1)
  for row in rows_under("How to regain a right", standing(read_book(model.text), date(day))) {
    words = row.words().list()
    [name, good, "do", days, ..] = words else panic("a remedy begins with its days")
    var remedies: List<Text> = ["extra {name} {days}"]
    if row.cut_text("pay Rs ").1 is some(rupees) { remedies.push("pay {name} {rupees}") }
    for remedy in remedies {
      register = read_book("{model.text}{day} {remedy}").register_on(date(day))
      product = register.products[good]
      expect right_to(product, register.households[name], date(day)) == :allowed
      expect product.limit == register.households[name].owed
    }
  }
}

// Reads the half days in a column of a statement's history, where a blank is 0.
fn column(header: Str, title: Str, row: Str) -> Int {
  start = header.find_bytes(title) else panic("the history has this column")
  cell = row[start..].cut(' ').0
  if cell.is_empty() { return 0 }
  ((cell.to_float() else panic("a cell is a number")) * 2).to_int() else panic("a cell is finite")
}

test "each row of a statement adds up, and its rows give the model's balance on every day" (
  lines: List<Line>,
) {
  model = run_model(opening + lines)
  book = read_book(model.text)
  for at in 0..model.houses.size {
    text = statement(book, date("2099-01-01"), "h{at}")
    table_lines = (text.cut_text("History, in days\n").1 else "").cut_text("\n\n").0.lines()
    header = table_lines.first() else ""
    rows = table_lines[min(1, table_lines.size)..]
    var owed = 0
    for row in rows {
      owed += column(header, "due", row) - column(header, "settled", row)
      owed += column(header, "shared", row)
      expect column(header, "owed", row) == owed
    }

    for day, evening in model.evenings {
      latest = rows.last_where(row => date(row[..10]) <= date(day_text(day)))
      expect (latest.map(row => column(header, "owed", row)) else 0)
        == (evening.houses.get(at)?.owed else 0)
    }
  }
}

fn check_waiting(model: Model) {
  book = read_book(model.text)
  for day in 0..=model.evenings.size {
    notice = standing(book, date(day_text(day)))
    shown = notice.lines().filter(line => line.contains("waiting"))
    expect shown.map(line => line.words().list().join(" "))
      == model.unanswered.filter(request => request.entered <= day).map(request => request.words)
  }
}

test "every day's notice shows as waiting just the requests that the model does" (
  lines: List<Line>,
) {
  check_waiting(run_model(opening + lines))
}

// With only hardships, and only a household, its neighbor and its branch, most entries meet others.
test "a book that is full of hardships shows as waiting just the requests that the model does" (
  hardships: List<(Pick, Offset, Small?, Decision)>,
) {
  steps =
    hardships.map(((pick, start, length, decision)) => Step.hardship(pick, start, length, decision))
  check_waiting(run_model(opening + daily([Step.divide(0, 1, 1, none)] + steps)))
}

test "approving a hardship never leaves any household owing more" (
  lines: List<Line>,
  pick: Pick,
  start: Offset,
  length: Small,
) {
  history = opening + lines
  declined = run_model(history + daily([:hardship(pick, start, length, :declined)]))
  approved = run_model(history + daily([:hardship(pick, start, length, :approved)]))
  last_day = approved.evenings.size - 1
  before = balances_on(read_book(declined.text), last_day)
  for at, owed in balances_on(read_book(approved.text), last_day) { expect owed <= before[at] }
}

test "an approval from a branch's first day is refused just if it inherited a duty missed that day" (
  lines: List<Line>,
  same_day: List<Step>,
) {
  model = run_model(opening + lines + same_day.map(step => Line { step, is_same_day: true }))
  for at, house in model.houses {
    text = "{model.text}2099-01-01 hardship h{at} {day_text(house.founded)} onward approved"
    absences = model.inherited_absences(at, house.founded)
    if absences.all(absence => absence.is_excused) {
      _ = read_book(text)
    } else {
      expect read_book(text) fails _
    }
  }
}

test "a later request or refusal changes no balance on any day" (lines: List<Line>) {
  model = run_model(opening + lines)
  decision = each("pending", "declined")
  var text = copy model.text
  for at, house in model.houses {
    text.add("2099-01-01 hardship h{at} {day_text(house.founded)} onward {decision}\n")
  }

  book = read_book(text)
  for day, evening in model.evenings { expect balances_on(book, day) == evening.balances() }
}

test "if everyone was exempt throughout, nobody is ever suspended" (lines: List<Line>) {
  model = run_model(opening + lines)
  var text = copy model.text
  for at, house in model.houses {
    if house.parent is none {
      text.add("2099-01-01 hardship h{at} 2083-01-01 onward approved\n")
    }
  }

  book = read_book(text)
  for day in 0..model.evenings.size { expect balances_on(book, day).all(owed => owed <= 0) }
}

// After each day's entries, every household collects some firewood, which has no cap.
fn check_verdicts(model: Model) {
  var text = "", day = 0
  for line in model.text.lines() + ["{day_text(model.evenings.size)} fee none"] {
    if line.starts_with("{day_text(day + 1)} ") {
      text.add("{day_text(day)} allowance firewood any bhari\n")
      for at in 0..model.evenings[day].houses.size {
        text.add("{day_text(day)} collect h{at} firewood 1\n")
      }

      day += 1
    }

    text.add("{line}\n")
  }

  book = read_book(text)
  for at, evening in model.evenings {
    today = date(day_text(at))
    expect book.collections_in(Period { first: today, last: today }).map(judged => judged.verdict)
      == evening.houses.map(house => evening.verdict(house))
    expect balances_on(book, at) == evening.balances()
  }
}

fn Evening.verdict(self, house: House) -> Verdict {
  if house.is_away { return :away }
  if @limits[:firewood] is some(most) and house.owed > most { :suspended } else { :allowed }
}

test "a collection is suspended just as the model's balance says, and changes no balance" (
  lines: List<Line>,
) {
  check_verdicts(run_model(opening + lines))
}

test "a book that is full of hardships and divisions has the model's verdicts" (
  steps: List<(FamilyStep, Bool)>,
) {
  check_verdicts(run_model(family_history(steps)))
}

// Both households begin with an exemption, so that most endings have one to end.
fn exempt_family(steps: [(FamilyStep, Bool)]) -> Model {
  approvals: List<(FamilyStep, Bool)> = [
    (:hardship(0, 0, none, :approved), false),
    (:hardship(1, 0, 4, :approved), true),
  ]
  run_model(family_history(approvals + steps))
}

test "a book that is full of endings has the model's notices, requests and verdicts" (
  steps: List<(FamilyStep, Bool)>,
) {
  model = exempt_family(steps)
  check_notices(model)
  check_waiting(model)
  check_verdicts(model)
}

test "an ending with nothing to end is a mistake, even if its day is approved below it" (
  steps: List<(FamilyStep, Bool)>,
) {
  for text in exempt_family(steps).refused {
    _ = read_book("{text}2099-01-01 hardship h0 2083-01-01 onward approved") catch mistake {
      expect mistake.line == text.lines().size and mistake.message.contains("has no exemption")
      continue
    }

    panic("the book was accepted")
  }
}

// Compares a book with the same one without that entry.
test "an ending exempts nobody, and changes no balance of another household that is in the book" (
  steps: List<(FamilyStep, Bool)>,
) {
  model = exempt_family(steps)
  book = read_book(model.text)
  days = List.filled_by(model.evenings.size, day => date(day_text(day)))
  for at, entry in book.entries {
    :end_exemption(ender, _) = entry.event else continue
    members = Book.new(copy book.entries[..at]).register_on(entry.date).households
    without = Book.new(book.entries[..at] + book.entries[at + 1..])
    for today in days {
      before = without.register_on(today).households
      for name, household in book.register_on(today).households {
        expect days.all(day => before[name].is_exempt(day) or not household.is_exempt(day))
        if today < entry.date or (name != ender and members.has(name)) {
          expect household.owed == before[name].owed
        }
      }
    }
  }
}

test "ending every exemption afterwards, on its first day, changes no statement" (
  steps: List<(FamilyStep, Bool)>,
) {
  model = exempt_family(steps)
  var text = copy model.text
  for at in 0..model.houses.size {
    held = model.exemptions_of(at, model.exemptions, model.endings)
    for e in reverse held.sorted_by(e => e.first) {
      text.add("2099-01-01 hardship h{at} ends {day_text(e.first)}\n")
    }
  }

  (book, ended) = (read_book(model.text), read_book(text))
  today = date("2099-01-01")
  for at in 0..model.houses.size {
    expect statement(ended, today, "h{at}") == statement(book, today, "h{at}")
  }
}
