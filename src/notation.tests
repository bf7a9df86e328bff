import ./helpers { date, event, group, mistake, mistake_in, only, own_turn, read_entry, turn_for }

test "rules are read" {
  expect event("worth meeting 0.5") == :set_worth(:meeting, 1)
  expect event("fee ७५") == :set_fee(75) and event("fee none") == :set_fee(none)
  expect event("product fodder limit none") == :set_product("fodder", Product { limit: none })
  expect event("product timber limit 0 closed")
    == :set_product("timber", Product { limit: 0, season: :closed })
  expect event("product firewood limit 2 season 11-01 02-32: 4 bhari a month")
    == :set_product("firewood", Product {
      limit: 4,
      season: :between(MonthDay { month: 11, day: 1 }, MonthDay { month: 2, day: 32 }),
      note: "4 bhari a month",
    })
}

test "household changes are read" {
  expect event("join थापा") == :join("थापा") and event("leave Magar") == :leave("Magar")
  expect event("leave Magar\n2083-05-02 return Magar") == :come_back("Magar")
  expect event("divide Magar=2 shyam=1 gita=0") == :divide(Division {
    original: Share { name: "Magar", weight: 2 },
    branches: [Share { name: "shyam" }, Share { name: "gita", weight: 0 }],
  })
}

test "a call is read with the lines under it" {
  sita = Turn { worker: Worker { household: "Thapa", person: "Sita" }, credited: "Thapa" }
  expect event(
    "call work Magar Thapa\n  worth 2\n  present Magar Thapa/Sita\n\n# late\n  stand-in Thapa for Magar"
  )
    == :call(Call {
      duty: :work,
      called: only(["Magar", "Thapa"]),
      worth: 4,
      roll: [own_turn("Magar"), sita, turn_for("Thapa", "Magar")],
    })

  expect event("call work all") == :call(Call { duty: :work, called: :everyone })
}

table Piece | text: Str {
  magar     | " Magar"
  thapa     | "\tThapa"
  for_magar | " for Magar"
  colon     | ":"
  blank     | " \u{a0}"
}

test "a roll line counts the workers before its colon, or is a mistake" (pieces: List<Piece>) {
  keyword = each("present", "stand-in")
  lines = "call work all\n  {keyword}{pieces.map(piece => piece.text).join("")}"
  named = pieces[..pieces.find(:colon) else pieces.size].filter(piece => piece != :blank)
  roll: List<Turn>? = match (keyword, named[..]) {
    ("present", [:magar] | [:thapa] | [:magar, :thapa] | [:thapa, :magar]) =>
      named.map(piece => own_turn(piece.text.trim()))
    ("stand-in", [:magar | :thapa, :for_magar]) => [turn_for(named[0].text.trim(), "Magar")]
    else => none
  }

  if roll is some(turns) {
    expect event(lines) == :call(Call { duty: :work, called: :everyone, roll: turns })
  } else if keyword == "present" and named.size > 1 and not named.has(:for_magar) {
    expect mistake(lines).starts_with("line 6: ") and mistake(lines).contains("on the roll twice")
  } else {
    expect mistake(lines).starts_with("line 6: ")
  }
}

test "settlements and hardships are read" {
  expect event("extra Magar 1.5") == :extra_work(own_turn("Magar"), 3)
  expect event("extra Magar 1 for Thapa") == :extra_work(turn_for("Magar", "Thapa"), 2)
  expect event("pay Magar 750") == :pay("Magar", 750)
  period = Period { first: date("2083-04-05"), last: date("2083-06-01") }
  expect event("hardship Magar 2083-04-05 2083-06-01 pending")
    == :hardship(Hardship { name: "Magar", period, decision: :pending })
  expect event("hardship Magar 2083-04-05 onward approved") == :hardship(Hardship {
    name: "Magar",
    period: Period { ..period, last: none },
    decision: :approved,
  })
}

expect read_entry("pay\tMagar 500 :\treceipt #12: paid  in cash\r\n").note
  == "receipt #12: paid in cash"

test "an entry that makes no sense says why" {
  expect mistake("join gita\n2083-04-30 leave gita")
    == "line 6: entries go in order of date, and the one above is of 2083-05-01"
  expect mistake("leave Magar\n2083-05-01 call work Magar")
    == "line 6: Magar has left and not returned"
  expect mistake("divide Magar=0 shyam=0")
    == "line 5: a division needs a new household, and at least one share that isn't 0"
  expect mistake("call patrol all")
    == "line 5: no rule says yet how many days a patrol call is worth"
  expect mistake("call meeting all\nworth 1\nstand-in Magar for Thapa")
    == "line 7: Magar can't stand in for a neighbor at a meeting"
  expect mistake("fee none\n2083-05-01 pay Magar 500")
    == "line 6: the group has no agreed fee, so days can only be settled by work"
  expect mistake("pay Magar 300")
    == "line 5: a payment has to be a multiple of Rs 250, the fee for half a day, "
      + "and for no more than 1000 days"
  expect mistake("hardship Magar 2083-05-02 2083-05-01 approved")
    == "line 5: the exemption ends before it begins"
  expect mistake("divide Magar shyam\n2083-05-01 hardship shyam 2083-04-30 onward approved")
    == "line 6: shyam has only been a household since 2083-05-01. "
      + "Enter the days before that for the household that it came from"
  expect mistake(
    "call work all\n2083-05-01 divide Magar shyam\n2083-05-01 hardship shyam 2083-05-01 onward approved"
  )
    == "line 7: a duty was missed on 2083-05-01 before shyam branched off, "
      + "and this exemption wouldn't reach it. "
      + "Approve that day for the household that was called, or begin on the next day"
  expect mistake("product timber limit 0 season 09-01").starts_with("line 5: expected DATE product")
}

test "a mistake has its line, and says what was expected" {
  expect mistake("leave") == "line 5: expected DATE leave HOUSEHOLD"
  expect mistake("join") == "line 5: expected DATE join HOUSEHOLD..."
  expect mistake("call work") == "line 5: expected DATE call work|patrol|meeting all|HOUSEHOLD..."
  expect mistake("hardship Magar 2083-04-01 onward").starts_with("line 5: expected DATE hardship")
  expect mistake("dance").starts_with("line 5: expected one of worth, fee, product, join,")
  expect mistake("").starts_with("line 5: expected a date and an entry")
  expect mistake("extra Magar 0.25")
    == `line 5: expected whole or half days from 0 to 1000, but found "0.25"`
  expect mistake("fee 0").starts_with("line 5: expected whole rupees from 1 to 1000000")
  expect mistake("divide Magar shyam=-1").starts_with("line 5: expected a share from 0 to 1000")
  expect mistake("join gita, maya").starts_with(`line 5: "gita," can't be a name`)
  expect mistake("call work all Magar").starts_with(`line 5: "all" can't be a name`)
  expect mistake("join gita: \u{1b}[2J") == "line 5: the line has a control character"
  expect mistake("call work all\nstand-in Magar Thapa")
    .starts_with("line 6: expected a date, or under a call")
  expect mistake("call work all\n2083-05-01 fee 100\npresent Magar")
    == "line 7: a line with no date has to be right under its call"
  expect mistake("join gita\n\n2083-05-40 leave Magar")
    == `line 7: expected a date such as 2083-04-01, but found "2083-05-40"`
  expect mistake("join gita maya\n\n2083-05-02 leave sita")
    == "line 7: no household named sita has joined"
}

const one_calendar = "a hardship's days have to be within 40 years of its entry. Keep to one calendar, and write onward for no end"

test "a hardship in the other calendar is a mistake, whatever its decision" {
  period = each("2026-08-17 2026-09-16", "2026-08-17 onward", "2083-05-01 2026-09-16")
  expect mistake("hardship Magar {period} {each(Decision.all).name}") == "line 5: {one_calendar}"
}

test "a hardship's years may be 40 from its entry's, and no more" {
  expect mistake("hardship Magar 2043-01-01 2123-12-30 approved") == "no mistake"
  period = each("2083-05-01 2124-01-01", "2042-12-30 2083-05-01", "2124-01-01 onward")
  expect mistake("hardship Magar {period} pending") == "line 5: {one_calendar}"
}

type BookYear = Int where 2000 <= it <= 2110
type YearsAway = Int where -60 <= it <= 60

// A branch's hardship may also be backward, or from before the division. The calendar comes first,
// since mending it mends those too.
test "a hardship is taken for the other calendar just if either end is over 40 years away" (
  year: BookYear,
  first: YearsAway,
  last: YearsAway?,
  decision: Decision,
) {
  name = each("Magar", "shyam")
  end = last.map(years => "{year + years}-12-30") else "onward"
  book = """
    1900-01-01 join Magar
    {year}-01-01 divide Magar shyam
    {year}-06-15 hardship {name} {year + first}-01-01 {end} {decision.name}
    """
  if first.abs() > 40 or (last is some(years) and years.abs() > 40) {
    expect read_book(book) fails Mistake { line: 3, message: one_calendar }
  } else if last is some(years) and years < first {
    expect read_book(book) fails Mistake { line: 3, message: "the exemption ends before it begins" }
  } else if name == "shyam" and first < 0 {
    expect read_book(book) fails Mistake { line: 3, .. }
  } else {
    expect read_book(book).entries.size == 3
  }
}

const cancelled_above =
  "a line with no date is under a call that is commented out. Comment it out too"

const second_worth = "this call already has a worth line. Keep just one of them"

type LineKind = call | other_entry | cancelled_call | harmless | worth | present | stand_in

// Some ways to write each kind of line. The number is its days, or tells its worker from others.
fn spellings(kind: LineKind, number: Int) -> List<Text> {
  match kind {
    :call => ["2083-05-01 call work all", "  २०८३-०५-०१ call work all: # 2083-05-01 call"]
    :other_entry => ["2083-05-01 fee 100"]
    :cancelled_call => [
      "# 2083-05-01 call work all",
      "#2083-5-1 call patrol Magar: Rained off",
      "  ## #\t२०८३-०५-०१\u{a0}call meeting all",
      "#\u{a0}# 2099-01-01 call: Rained off",
      "# 2083-05-01 call",
    ]
    :harmless => [
      "",
      "#",
      "#  present Magar",
      "# 2083-05-01",
      "# 2083-05-01 fee 100",
      "# 2083-05-01 called off early",
      "# 2083-05-01: call Magar about this",
      "# roll call at nine",
      "# See 2083-05-01 call work all",
    ]
    :worth => ["  worth {number}", "worth {number}: A long day"]
    :present => ["  present Magar/{number}", "present Magar/{number}: Came late"]
    :stand_in => ["  stand-in Thapa/{number} for Magar"]
  }
}

// A line is under the nearest entry above it, or the nearest cancelled call.
test "a line with no date counts for just the call that it's under, or is a mistake" (
  lines: List<(LineKind, u8)>,
) {
  bare = Call { duty: :work, called: :everyone }
  var text = "{group}2083-05-01 call work all\n", calls: List<Call> = [bare]
  var under = LineKind.call
  for at, (kind, pick) in lines {
    line = at + 6
    days = pick % 3
    choices = spellings(kind, if kind == :worth { days } else { line })
    written = choices[pick % choices.size]
    if kind == :call { calls.push(bare) }
    edit call = calls[calls.size - 1]
    var refusal: Text? = none
    match kind {
      :call | :other_entry | :cancelled_call => under = kind
      :harmless => {}
      _ if under == :cancelled_call => refusal = cancelled_above
      _ if under == :other_entry => refusal = "a line with no date has to be right under its call"
      :worth if call.worth is not none => refusal = second_worth
      :worth => call.worth = days * 2
      :present | :stand_in => {
        household = if kind == :present { "Magar" } else { "Thapa" }
        call.roll.push(Turn { worker: Worker { household, person: "{line}" }, credited: "Magar" })
      }
    }

    // The secretary comments out a line that is refused, and carries on.
    if refusal is some(message) {
      expect mistake_in("{text}{written}\n") == "line {line}: {message}"
      text.add("#")
    }

    text.add("{written}\n")
  }

  events = read_book(text).entries.map(entry => entry.event).filter(event => event is :call(_))
  expect events == calls.map(call => Event.call(call))
}

fn bhari(cap: Cap?) -> Event { :set_allowance("firewood", Allowance { unit: "bhari", cap }) }

test "an allowance is read with its period, or with no cap" {
  expect event("allowance firewood 1 bhari day") == bhari(Cap { quantity: 1, cycle: :day })
  expect event("allowance Firewood ४ bhari month: Agreed at the assembly")
    == bhari(Cap { quantity: 4, cycle: :month })
  expect event("allowance firewood 1000000 bhari year 04-01")
    == bhari(Cap { quantity: 1_000_000, cycle: :year(MonthDay { month: 4, day: 1 }) })
  expect event("allowance firewood any bhari") == bhari(none)
}

test "an allowance in another form is a mistake" {
  rest = each(
    "",
    "any",
    "4 bhari",
    "4 month",
    "any bhari month",
    "4 bhari week",
    "4 bhari a month",
    "4 bhari month 04-01",
    "4 bhari year",
    "4 bhari year 13-01",
    "4 bhari year 04-01 03-32",
  )
  expect mistake("allowance firewood {rest}").starts_with("line 5: expected DATE allowance PRODUCT")
}

test "an allowance needs a whole amount, and a unit that could be a name" {
  amount = each("0", "1000001", "-1", "+1", "1.5", "1,000", "none", "99999999999999999999")
  expect mistake("allowance firewood {amount} bhari month")
    == "line 5: expected a whole amount from 1 to 1000000, but found \"{amount}\""
  unit = each("all", "kg/day")
  expect mistake("allowance firewood {each("any {unit}", "4 {unit} day")}")
    .starts_with("line 5: \"{unit}\" can't be a name")
}

test "an allowance needs its product above it, and keeps that product's unit" {
  expect mistake("allowance fodder any bhari\n2083-05-01 product fodder limit 1")
    == "line 5: no product named fodder has been entered"
  book = """
    allowance firewood 4 bhari month
    2083-05-02 {each("allowance firewood any Bhari", "product firewood limit 2")}
    2083-05-03 allowance firewood
    """
  expect mistake("{book} 5 BHARI day") == "no mistake"
  expect mistake("{book} {each("120 kg month", "any kg")}")
    == "line 7: firewood is counted in bhari, and its unit can't change"
}

// Returns the lines of an allowance of firewood, and then of this entry.
fn after_allowance(entry: Str) -> Text { "allowance firewood 4 bhari month\n2083-05-01 {entry}" }

test "a collection is read, even one that isn't allowed" {
  expect event(after_allowance("collect MAGAR Firewood ३: Wedding"))
    == :collect(Collection { name: "Magar", product: "firewood", quantity: 3 })
  expect event(after_allowance("leave Magar\n2083-05-01 collect Magar firewood 1000000"))
    == :collect(Collection { name: "Magar", product: "firewood", quantity: 1_000_000 })
}

test "a collection in another form, or of another amount, is a mistake" {
  expect mistake(after_allowance("collect Magar {each("firewood", "firewood 2 bhari")}"))
    == "line 6: expected DATE collect HOUSEHOLD PRODUCT AMOUNT"
  amount = each("0", "1000001", "0.5", "any")
  expect mistake(after_allowance("collect Magar firewood {amount}"))
    == "line 6: expected a whole amount from 1 to 1000000, but found \"{amount}\""
}

test "a collection needs its household, its product and an allowance above it" {
  expect mistake(after_allowance("collect gita firewood 1\n2083-05-01 join gita"))
    == "line 6: no household named gita has joined"
  expect mistake(after_allowance("collect Magar fodder 1"))
    == "line 6: no product named fodder has been entered"
  expect mistake("collect Magar firewood 1\n2083-05-01 allowance firewood any bhari")
    == "line 5: no allowance has been entered for firewood. "
      + "If it has no cap, enter allowance firewood any UNIT"
}

// Returns the lines of an approval that has no end for Magar, and then of this entry.
fn after_approval(entry: Str) -> Text {
  "hardship Magar 2043-01-01 onward approved\n2083-05-01 {entry}"
}

test "an ending is read, with a last day up to 40 years before or after its entry" {
  last = each("2043-01-01", "2083-05-01", "२०८३-०६-१४", "2123-12-30")
  expect read_entry(after_approval("hardship MAGAR ends {last}: Back from hospital")) == Entry {
    date: date("2083-05-01"),
    event: :end_exemption("Magar", date(last)),
    note: "Back from hospital",
  }
}

test "an ending in another form is a mistake" {
  rest = each("ends", "end 2083-06-14", "ends 2083-06-14 approved", "ends 2083-05-01 2083-06-14")
  expect mistake(after_approval("hardship Magar {rest}"))
    == "line 6: expected DATE hardship HOUSEHOLD FIRST-DAY LAST-DAY|onward approved|pending|declined, "
      + "or hardship HOUSEHOLD ends LAST-DAY"
  expect mistake(after_approval("hardship Magar ends onward"))
    == `line 6: expected a date such as 2083-04-01, but found "onward"`
}

test "an ending needs its household above it, its calendar, and an exemption to end" {
  expect mistake(after_approval("hardship gita ends 2083-06-14\n2083-05-01 divide Magar gita"))
    == "line 6: no household named gita has joined"
  expect mistake(after_approval("hardship Magar ends {each("2042-12-30", "2124-01-01")}"))
    == "line 6: the last exempt day has to be within 40 years of its entry. Keep to one calendar"
  expect mistake(after_approval("hardship Thapa ends 2083-06-14"))
    == "line 6: Thapa has no exemption that covers 2083-06-14 and was approved above this entry"
}

// Of these, gita hasn't joined.
table Member | text: Str {
  magar      | "Magar"
  thapa      | "Thapa"
  gita       | "gita"
}

// A worker is a household, with or without a person's name.
type RollStep =
  | present(first: (Member, Bool), second: (Member, Bool)?)
  | stand_in(worker: (Member, Bool), credited: Member)
  | comment
  | worth
  | next_call(is_meeting: Bool)

fn worker_text(worker: (Member, Bool)) -> Text {
  if worker.1 { "{worker.0.text}/Sita" } else { worker.0.text }
}

test "each mistake on a roll is reported at its own line, from the top down" (
  is_first_a_meeting: Bool,
  steps: List<RollStep>,
) {
  var lines = List<Text>(), mistakes = List<(Int, Text)>()
  var seen = List<Text>(), is_meeting = false, has_worth = false
  for at, step in [RollStep.next_call(is_first_a_meeting)] + steps {
    var turns = List<((Member, Bool), Member)>()
    match step {
      :present(first, second) => {
        turns.push((first, first.0))
        if second is some(worker) { turns.push((worker, worker.0)) }
        lines.push("present " + turns.map(turn => worker_text(turn.0)).join(" "))
      }
      :stand_in(worker, credited) => {
        turns.push((worker, credited))
        lines.push("stand-in {worker_text(worker)} for {credited.text}")
      }
      :comment => lines.push("# The upper hamlet")
      :worth => {
        lines.push(if has_worth { "" } else { "worth 2" })
        has_worth = true
      }
      :next_call(meeting) => {
        lines.push("2083-05-01 call {if meeting { "meeting" } else { "work" }} all")
        seen = []
        is_meeting = meeting
        has_worth = false
      }
    }

    // A line that is refused gets commented out, so its workers aren't on the roll.
    var roll = seen, refusal: Text? = none
    for (worker, credited) in turns {
      name = worker_text(worker)
      if worker.0 == :gita or credited == :gita {
        refusal = "no household named gita has joined"
      } else if roll.has(name) {
        refusal = "{name} is on the roll twice, but one person's day counts for one household. "
          + "If two people came, name them, as in {worker.0.text}/Sita"
      } else if is_meeting and credited != worker.0 {
        refusal = "{name} can't stand in for a neighbor at a meeting"
      }

      if refusal is not none { break }
      roll.push(name)
    }

    if refusal is some(message) { mistakes.push((at, message)) } else { seen = roll }
  }

  opening = "{group}2083-04-01 worth meeting 1\n"
  for (at, message) in mistakes {
    expect mistake_in(opening + lines.join("\n")) == "line {at + 6}: {message}"
    lines[at] = "# {lines[at]}"
  }

  expect mistake_in(opening + lines.join("\n")) == "no mistake"
}

test "a mistake in a call's own line comes before one on its roll" {
  (call, message) = each(
    ("2083-05-01 call work gita", "no household named gita has joined"),
    ("2083-05-01 call work Thapa", "Thapa has left and not returned"),
    ("2083-05-01 call patrol all", "no rule says yet how many days a patrol call is worth"),
    ("2083-04-01 call work all", "entries go in order of date, and the one above is of 2083-05-01"),
  )
  expect mistake("leave Thapa\n{call}\npresent gita") == "line 6: {message}"
}
