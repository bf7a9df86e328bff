import ./entries { Event, Turn, Worker }
import ./helpers { event, group, mistake, mistake_in, only, own_turn, turn_for }

// Mistakes and their lines

test "an entry that makes no sense says why" {
  expect mistake("join gita\n2083-04-30 leave gita")
    == "line 6: entries go in order of date, and the one above is of 2083-05-01"
  expect mistake("leave Magar\n2083-05-01 call work Magar")
    == "line 6: Magar has left and not returned"
  expect mistake("divide Magar=0 shyam=0")
    == "line 5: a division needs a new household, and at least one share that isn't 0"
  expect mistake("call patrol all")
    == "line 5: no rule says yet how many days a patrol call is worth"
  expect mistake("call meeting all\nworth 1\nstand-in Magar for Thapa")
    == "line 7: Magar can't stand in for a neighbor at a meeting"
  expect mistake("fee none\n2083-05-01 pay Magar 500")
    == "line 6: the group has no agreed fee, so days can only be settled by work"
  expect mistake("pay Magar 300")
    == "line 5: a payment has to be a multiple of Rs 250, the fee for half a day, "
      + "and for no more than 1000 days"
  expect mistake("hardship Magar 2083-05-02 2083-05-01 approved")
    == "line 5: the exemption ends before it begins"
  expect mistake("divide Magar shyam\n2083-05-01 hardship shyam 2083-04-30 onward approved")
    == "line 6: shyam has only been a household since 2083-05-01. "
      + "Enter the days before that for the household that it came from"
  expect mistake(
    "call work all\n2083-05-01 divide Magar shyam\n2083-05-01 hardship shyam 2083-05-01 onward approved"
  )
    == "line 7: a duty was missed on 2083-05-01 before shyam branched off, "
      + "and this exemption wouldn't reach it. "
      + "Approve that day for the household that was called, or begin on the next day"
  expect mistake("product timber limit 0 season 09-01").starts_with("line 5: expected DATE product")
}

test "a mistake has its line, and says what was expected" {
  expect mistake("leave") == "line 5: expected DATE leave HOUSEHOLD"
  expect mistake("join") == "line 5: expected DATE join HOUSEHOLD..."
  expect mistake("call work") == "line 5: expected DATE call work|patrol|meeting all|HOUSEHOLD..."
  expect mistake("hardship Magar 2083-04-01 onward").starts_with("line 5: expected DATE hardship")
  expect mistake("dance").starts_with("line 5: expected one of worth, fee, product, join,")
  expect mistake("").starts_with("line 5: expected a date and an entry")
  expect mistake("extra Magar 0.25")
    == `line 5: expected whole or half days from 0 to 1000, but found "0.25"`
  expect mistake("fee 0").starts_with("line 5: expected whole rupees from 1 to 1000000")
  expect mistake("divide Magar shyam=-1").starts_with("line 5: expected a share from 0 to 1000")
  expect mistake("join gita, maya").starts_with(`line 5: "gita," can't be a name`)
  expect mistake("call work all Magar").starts_with(`line 5: "all" can't be a name`)
  expect mistake("join gita: \u{1b}[2J") == "line 5: the line has a control character"
  expect mistake("call work all\nstand-in Magar Thapa")
    .starts_with("line 6: expected a date, or under a call")
  expect mistake("call work all\n2083-05-01 fee 100\npresent Magar")
    == "line 7: a line with no date has to be right under its call"
  expect mistake("join gita\n\n2083-05-40 leave Magar")
    == `line 7: expected a date such as 2083-04-01, but found "2083-05-40"`
  expect mistake("join gita maya\n\n2083-05-02 leave sita")
    == "line 7: no household named sita has joined"
}

// Rolls

test "a call is read with the lines under it" {
  sita = Turn { worker: Worker { household: "Thapa", person: "Sita" }, credited: "Thapa" }
  expect event(
    "call work Magar Thapa\n  worth 2\n  present Magar Thapa/Sita\n\n# late\n  stand-in Thapa for Magar"
  )
    == :call(Call {
      duty: :work,
      called: only(["Magar", "Thapa"]),
      worth: 4,
      roll: [own_turn("Magar"), sita, turn_for("Thapa", "Magar")],
    })

  expect event("call work all") == :call(Call { duty: :work, called: :everyone })
}

table Piece | text: Str {
  magar     | " Magar"
  thapa     | "\tThapa"
  for_magar | " for Magar"
  colon     | ":"
  blank     | " \u{a0}"
}

test "a roll line counts the workers before its colon, or is a mistake" (pieces: List<Piece>) {
  keyword = each("present", "stand-in")
  lines = "call work all\n  {keyword}{pieces.map(piece => piece.text).join("")}"
  named = pieces[..pieces.find(:colon) else pieces.size].filter(piece => piece != :blank)
  roll: List<Turn>? = match (keyword, named[..]) {
    ("present", [:magar] | [:thapa] | [:magar, :thapa] | [:thapa, :magar]) =>
      named.map(piece => own_turn(piece.text.trim()))
    ("stand-in", [:magar | :thapa, :for_magar]) => [turn_for(named[0].text.trim(), "Magar")]
    else => none
  }

  if roll is some(turns) {
    expect event(lines) == :call(Call { duty: :work, called: :everyone, roll: turns })
  } else if keyword == "present" and named.size > 1 and not named.has(:for_magar) {
    expect mistake(lines).starts_with("line 6: ") and mistake(lines).contains("on the roll twice")
  } else {
    expect mistake(lines).starts_with("line 6: ")
  }
}

const cancelled_above =
  "a line with no date is under a call that is commented out. Comment it out too"

const second_worth = "this call already has a worth line. Keep just one of them"

type LineKind = call | other_entry | cancelled_call | harmless | worth | present | stand_in

// Some ways to write each kind of line. The number is its days, or tells its worker from others.
fn spellings(kind: LineKind, number: Int) -> List<Text> {
  match kind {
    :call => ["2083-05-01 call work all", "  २०८३-०५-०१ call work all: # 2083-05-01 call"]
    :other_entry => ["2083-05-01 fee 100"]
    :cancelled_call => [
      "# 2083-05-01 call work all",
      "#2083-5-1 call patrol Magar: Rained off",
      "  ## #\t२०८३-०५-०१\u{a0}call meeting all",
      "#\u{a0}# 2099-01-01 call: Rained off",
      "# 2083-05-01 call",
    ]
    :harmless => [
      "",
      "#",
      "#  present Magar",
      "# 2083-05-01",
      "# 2083-05-01 fee 100",
      "# 2083-05-01 called off early",
      "# 2083-05-01: call Magar about this",
      "# roll call at nine",
      "# See 2083-05-01 call work all",
    ]
    :worth => ["  worth {number}", "worth {number}: A long day"]
    :present => ["  present Magar/{number}", "present Magar/{number}: Came late"]
    :stand_in => ["  stand-in Thapa/{number} for Magar"]
  }
}

// A line is under the nearest entry above it, or the nearest cancelled call.
test "a line with no date counts for just the call that it's under, or is a mistake" (
  lines: List<(LineKind, u8)>,
) {
  bare = Call { duty: :work, called: :everyone }
  var text = "{group}2083-05-01 call work all\n", calls: List<Call> = [bare]
  var under = LineKind.call
  for at, (kind, pick) in lines {
    line = at + 6
    days = pick % 3
    choices = spellings(kind, if kind == :worth { days } else { line })
    written = choices[pick % choices.size]
    if kind == :call { calls.push(bare) }
    edit call = calls[calls.size - 1]
    var refusal: Text? = none
    match kind {
      :call | :other_entry | :cancelled_call => under = kind
      :harmless => {}
      _ if under == :cancelled_call => refusal = cancelled_above
      _ if under == :other_entry => refusal = "a line with no date has to be right under its call"
      :worth if call.worth is not none => refusal = second_worth
      :worth => call.worth = days * 2
      :present | :stand_in => {
        household = if kind == :present { "Magar" } else { "Thapa" }
        call.roll.push(Turn { worker: Worker { household, person: "{line}" }, credited: "Magar" })
      }
    }

    // The secretary comments out a line that is refused, and carries on.
    if refusal is some(message) {
      expect mistake_in("{text}{written}\n") == "line {line}: {message}"
      text.add("#")
    }

    text.add("{written}\n")
  }

  events = read_book(text).entries.map(entry => entry.event).filter(event => event is :call(_))
  expect events == calls.map(call => Event.call(call))
}

// Of these, gita hasn't joined.
table Member | text: Str {
  magar      | "Magar"
  thapa      | "Thapa"
  gita       | "gita"
}

// A worker is a household, with or without a person's name.
type RollStep =
  | present(first: (Member, Bool), second: (Member, Bool)?)
  | stand_in(worker: (Member, Bool), credited: Member)
  | comment
  | worth
  | next_call(is_meeting: Bool)

fn worker_text(worker: (Member, Bool)) -> Text {
  if worker.1 { "{worker.0.text}/Sita" } else { worker.0.text }
}

test "each mistake on a roll is reported at its own line, from the top down" (
  is_first_a_meeting: Bool,
  steps: List<RollStep>,
) {
  var lines = List<Text>(), mistakes = List<(Int, Text)>()
  var seen = List<Text>(), is_meeting = false, has_worth = false
  for at, step in [RollStep.next_call(is_first_a_meeting)] + steps {
    var turns = List<((Member, Bool), Member)>()
    match step {
      :present(first, second) => {
        turns.push((first, first.0))
        if second is some(worker) { turns.push((worker, worker.0)) }
        lines.push("present " + turns.map(turn => worker_text(turn.0)).join(" "))
      }
      :stand_in(worker, credited) => {
        turns.push((worker, credited))
        lines.push("stand-in {worker_text(worker)} for {credited.text}")
      }
      :comment => lines.push("# The upper hamlet")
      :worth => {
        lines.push(if has_worth { "" } else { "worth 2" })
        has_worth = true
      }
      :next_call(meeting) => {
        lines.push("2083-05-01 call {if meeting { "meeting" } else { "work" }} all")
        seen = []
        is_meeting = meeting
        has_worth = false
      }
    }

    // A line that is refused gets commented out, so its workers aren't on the roll.
    var roll = seen, refusal: Text? = none
    for (worker, credited) in turns {
      name = worker_text(worker)
      if worker.0 == :gita or credited == :gita {
        refusal = "no household named gita has joined"
      } else if roll.has(name) {
        refusal = "{name} is on the roll twice, but one person's day counts for one household. "
          + "If two people came, name them, as in {worker.0.text}/Sita"
      } else if is_meeting and credited != worker.0 {
        refusal = "{name} can't stand in for a neighbor at a meeting"
      }

      if refusal is not none { break }
      roll.push(name)
    }

    if refusal is some(message) { mistakes.push((at, message)) } else { seen = roll }
  }

  opening = "{group}2083-04-01 worth meeting 1\n"
  for (at, message) in mistakes {
    expect mistake_in(opening + lines.join("\n")) == "line {at + 6}: {message}"
    lines[at] = "# {lines[at]}"
  }

  expect mistake_in(opening + lines.join("\n")) == "no mistake"
}

test "a mistake in a call's own line comes before one on its roll" {
  (call, message) = each(
    ("2083-05-01 call work gita", "no household named gita has joined"),
    ("2083-05-01 call work Thapa", "Thapa has left and not returned"),
    ("2083-05-01 call patrol all", "no rule says yet how many days a patrol call is worth"),
    ("2083-04-01 call work all", "entries go in order of date, and the one above is of 2083-05-01"),
  )
  expect mistake("leave Thapa\n{call}\npresent gita") == "line 6: {message}"
}
