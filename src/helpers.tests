// Short ways to write entries, and to read books and reports, in tests.
import ./calendar { Date }
import ./entries { Call, Called, Division, Duty, Entry, Event, Share, Turn, Worker }
import ./notation { read_book }

// The four lines that most tests' books begin with.
pub const group = """
  2083-04-01 worth work 1
  2083-04-01 fee 500
  2083-04-01 product firewood limit 0
  2083-04-01 join Magar Thapa

  """

pub fn date(text: Str) -> Date { Date.parse(text) else panic("the test has a bad date") }

pub fn turn_for(worker: Str, credited: Str) -> Turn {
  Turn { worker: Worker { household: worker }, credited }
}

pub fn own_turn(name: Str) -> Turn { turn_for(name, name) }

pub fn call_all(duty: Duty, take roll: List<Turn> = []) -> Event {
  :call(Call { duty, called: :everyone, roll })
}

pub fn only(names: [Text]) -> Called { :only(Set.of(names)) }

pub fn divide_equally(original: Str, names: [Text]) -> Event {
  :divide(Division {
    original: Share { name: original },
    branches: names.map(name => Share { name }),
  })
}

pub fn on(day: Str, take event: Event) -> Entry { Entry { date: date(day), event } }

// The rows under a title, with one space between their words.
pub fn rows_under(title: Str, report: Str) -> List<Text> {
  (_, some(below)) = report.cut_text("\n{title}\n") else return []
  below.cut_text("\n\n").0.lines().map(line => line.words().list().join(" "))
}

// Reads an entry of 2083-05-01, on line 5 of the group's book.
pub fn read_entry(lines: Str) -> Entry {
  read_book("{group}2083-05-01 {lines}").entries.last() else panic("the book has entries")
}

pub fn event(lines: Str) -> Event { read_entry(lines).event }

pub fn mistake(lines: Str) -> Text { mistake_in("{group}2083-05-01 {lines}") }

pub fn mistake_in(book: Str) -> Text {
  _ = read_book(book) catch e { return "{e}" }
  "no mistake"
}

const readme: Str = embed "../README.md"

// README.md has just these lines as one of its indented blocks.
pub fn readme_shows(text: Str) -> Bool {
  block = text.lines().map(line => if line.is_empty() { "\n" } else { "    {line}\n" }).join("")
  readme.contains("\n\n{block}\n")
}
