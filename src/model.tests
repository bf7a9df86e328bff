// Compares the library with a plain model, on generated histories that go through the book's text.
import ./book { Book }
import ./entries { Decision, Duty }
import ./helpers { date }
import ./notation { read_book }
import ./report { standing }
import ./rights { right_to }
import ./statement { statement }

// A Pick chooses among the households that exist at the time.
type Pick = Int where 0 <= it <= 5
type Small = Int where 0 <= it <= 4
type Share = Int where 1 <= it <= 3

type Step =
  | join
  | leave_or_return(Pick)
  | divide(Pick, kept: Small, first: Share, second: Share?)
  | call(Duty, only: Pick?, roll: List<(Pick, Pick)>)
  | missed_work
  | extra(worker: Pick, credited: Pick, half_days: Small)
  | pay(Pick, half_days: Share)
  | hardship(Pick, days_before: Small, length: Small?, Decision)  // With no length, it's onward.

// Every history starts with two households that owe something.
const opening: List<Step> = [:join, :join, :missed_work, :missed_work]

const rules = """
  2083-01-01 worth work 1
  2083-01-01 worth patrol 1.5
  2083-01-01 worth meeting 0.5
  2083-01-01 fee 300
  2083-01-01 product firewood limit 1

  """

table worth(duty: Duty) -> Int {
  :work    => 2
  :patrol  => 3
  :meeting => 1
}

// Each step has a day of its own. The model counts days, and only the book has dates.
fn day_text(day: Int) -> Text { "{2083 + day / 360}-{day / 30 % 12 + 1}-{day % 30 + 1}" }

fn half_days_text(half_days: Int) -> Text { "{half_days / 2}.{half_days % 2 * 5}" }

// Stands for the end of an onward period. No history is this long.
const far_day = 100_000

data Exemption { house: Int, first: Int, last: Int }
data Request { entered: Int, asked: Exemption, words: Text }
data House { owed: Int = 0, is_away: Bool = false, founded: Int = 0, parent: Int? = none }

type Model {
  exemptions: List<Exemption>,     // Those of the whole history, from an earlier run.
  approved: List<Exemption> = [],  // Those that this run has met.
  unanswered: List<Request> = [],
  houses: List<House> = [],
  text: Text = rules,
  balances: List<List<Int>> = [],  // At the end of each day.
}

fn run_model(steps: [Step]) -> Model {
  Model { exemptions: Model { exemptions: [] }.run(steps).approved }.run(steps)
}

fn Model.run(take self, steps: [Step]) -> Model {
  for day, step in steps {
    @text.add("{day_text(day)} ")
    @take_step(day, step)
    @balances.push(@houses.map(house => house.owed))
  }

  self
}

// Whether one exemption of this household, or handed down to it, covers all these days.
fn Model.is_exempt(self, house: Int, days: [Int]) -> Bool {
  if @exemptions.any(e => e.house == house and days.all(day => e.first <= day <= e.last)) {
    return true
  }

  @houses[house].parent is some(parent) and @is_exempt(parent, days + [@houses[house].founded])
}

fn Model.take_step(edit self, day: Int, step: Step) {
  count = @houses.size
  match step {
    :join => {
      @text.add("join h{count}\n")
      @houses.push(House {})
    }
    :leave_or_return(pick) => {
      edit house = @houses[pick % count]
      house.is_away = not house.is_away
      @text.add("{if house.is_away { "leave" } else { "return" }} h{pick % count}\n")
    }
    :divide(pick, kept, first, second) =>
      @divide(day, pick % count, kept, if second is some(share) { [first, share] } else { [first] })
    :call(duty, only, roll) => @call(day, duty, only.map(pick => pick % count), roll)
    :missed_work => @call(day, :work, none, [])
    :extra(worker, credited, half_days) => {
      @text.add("extra h{worker % count} {half_days_text(half_days)} for h{credited % count}\n")
      @houses[credited % count].owed -= half_days
    }
    :pay(pick, half_days) => {
      @text.add("pay h{pick % count} {half_days * 150}\n")
      @houses[pick % count].owed -= half_days
    }
    :hardship(pick, days_before, length, decision) => {
      house = pick % count
      first = max(day - days_before * 2, @houses[house].founded)
      last = if length is some(days) { first + days * 3 } else { far_day }
      @hardship(day, Exemption { house, first, last }, decision)
    }
  }
}

fn Model.hardship(edit self, day: Int, exemption: Exemption, decision: Decision) {
  Exemption { house, first, last } = exemption
  end = if last == far_day { "onward" } else { day_text(last) }
  @text.add("hardship h{house} {day_text(first)} {end} {decision.name}\n")
  if decision == :approved { @approved.push(exemption) }
  if decision == :pending {
    until = if last == far_day { "onward" } else { "to {date(end)}" }
    words = "h{house} {date(day_text(first))} {until} waiting for a decision"
    @unanswered.push(Request { entered: day, asked: exemption, words })
  } else {
    @unanswered.retain(request => {
      shared_days = min(request.asked.last, last) - max(request.asked.first, first) + 1
      request.asked.house != house or shared_days <= 0
    })
  }
}

fn Model.divide(edit self, day: Int, parent: Int, kept: Int, shares: [Int]) {
  @text.add("divide h{parent}={kept}")
  for at, share in shares {
    @text.add(" h{@houses.size}={share}")
    left = @houses[parent].owed
    whole = kept + shares[at..].sum()

    // Counts up to the nearest half day.
    var size = 0
    while ((size + 1) * whole - left.abs() * share).abs()
        < (size * whole - left.abs() * share).abs() {
      size += 1
    }

    owed = size * left.sign()
    @houses[parent].owed -= owed
    @houses.push(House { owed, is_away: @houses[parent].is_away, founded: day, parent })
  }

  @text.add("\n")
}

fn Model.call(edit self, day: Int, duty: Duty, named: Int?, roll: [(Pick, Pick)]) {
  only = if named is some(house) and not @houses[house].is_away { named } else { none }
  @text.add("call {duty.name} {if only is some(house) { "h{house}" } else { "all" }}\n")
  var came = List<Int>()
  for person, (worker_pick, credited_pick) in roll {
    worker = worker_pick % @houses.size
    credited = if duty == :meeting { worker } else { credited_pick % @houses.size }
    @text.add(
      if worker == credited {
        "present h{worker}/p{person}\n"
      } else {
        "stand-in h{worker}/p{person} for h{credited}\n"
      }
    )
    came.push(credited)
    if duty != :meeting { @houses[credited].owed -= worth(duty) }
  }

  for house in 0..@houses.size {
    if @houses[house].is_away or @is_exempt(house, [day]) or (only is not none and only != house) {
      continue
    }

    if duty != :meeting or not came.has(house) { @houses[house].owed += worth(duty) }
  }
}

fn balances_on(book: Book, day: Int) -> List<Int> {
  book.register_on(date(day_text(day))).households.map((_, household) => household.owed)
}

test "every day's balances are the model's, and so are the rights at the end" (steps: List<Step>) {
  model = run_model(opening + steps)
  book = read_book(model.text)
  for day, balances in model.balances { expect balances_on(book, day) == balances }

  today = date(day_text(model.balances.size))
  register = book.register_on(today)
  notice = standing(book, today)
  for at, house in model.houses {
    right = right_to(register.products["firewood"], register.households["h{at}"], today)
    expect right
      == if house.is_away {
        :away
      } else if house.owed > 2 {
        :suspended(house.owed - 2)
      } else {
        :allowed
      }

    expect statement(book, today, "h{at}").contains("SUSPENDED") == (right is :suspended(_))
  }

  expect notice.count("SUSPENDED")
    == model.houses.count(house => not house.is_away and house.owed > 2)
}

fn check_waiting(model: Model) {
  book = read_book(model.text)
  for day in 0..=model.balances.size {
    notice = standing(book, date(day_text(day)))
    shown = notice.lines().filter(line => line.contains("waiting"))
    expect shown.map(line => line.words().list().join(" "))
      == model.unanswered.filter(request => request.entered <= day).map(request => request.words)
  }
}

test "every day's notice shows as waiting just the requests that the model does" (
  steps: List<Step>,
) {
  check_waiting(run_model(opening + steps))
}

// With only hardships, and only a household, its neighbor and its branch, most entries meet others.
test "so does the notice of a book that is full of hardships" (
  hardships: List<(Pick, Small, Small?, Decision)>,
) {
  steps = hardships.map(
    ((pick, days_before, length, decision)) => Step.hardship(pick, days_before, length, decision)
  )
  check_waiting(run_model(opening + [Step.divide(0, 1, 1, none)] + steps))
}

test "approving a hardship never leaves any household owing more" (
  steps: List<Step>,
  pick: Pick,
  days_before: Small,
  length: Small,
) {
  history = opening + steps
  declined =
    read_book(run_model(history + [Step.hardship(pick, days_before, length, :declined)]).text)
  approved =
    read_book(run_model(history + [Step.hardship(pick, days_before, length, :approved)]).text)
  before = balances_on(declined, history.size)
  for at, owed in balances_on(approved, history.size) { expect owed <= before[at] }
}

test "a later request or refusal changes no balance on any day" (steps: List<Step>) {
  model = run_model(opening + steps)
  decision = each("pending", "declined")
  var text = copy model.text
  for at, house in model.houses {
    text.add("2099-01-01 hardship h{at} {day_text(house.founded)} onward {decision}\n")
  }

  book = read_book(text)
  for day, balances in model.balances { expect balances_on(book, day) == balances }
}

test "if everyone was exempt throughout, nobody is ever suspended" (steps: List<Step>) {
  model = run_model(opening + steps)
  var text = copy model.text
  for at, house in model.houses {
    if house.parent is none {
      text.add("2099-01-01 hardship h{at} 2083-01-01 onward approved\n")
    }
  }

  book = read_book(text)
  for day in 0..model.balances.size { expect balances_on(book, day).all(owed => owed <= 0) }
}
