// Reads a book from the text that the secretary types, and traces a mistake to its line.
import ./book { Book, Refused }
import ./entries { Call, Entry }
import ./events { read_date, read_days, read_events, read_turn }
import ./lines { split_line }
import ./names { Names }
import ./problems { Unreadable }
import ./slips { SlipFinder }

// The first line that can't be read, or else the first entry that makes no sense. A fault on a
// call's roll has the line of its turn.
pub data Mistake { line: Int, message: Text }

pub Mistake is Shown {
  fn text(self) -> Text { "line {@line}: {@message}" }
}

pub fn read_book(text: Str) -> Book fails Mistake {
  lines = text.lines()
  var reader = Reader {}, progress = List<Progress>()
  progress.reserve(lines.size)
  for at, line in lines {
    reader.read_line(line) catch e { fail Mistake { line: at + 1, message: e.message } }
    progress.push(reader.progress())
  }

  Reader { entries, .. } = take reader
  Book.new(entries) catch refused {
    fail Mistake { line: line_of(refused, progress), message: "{refused.problem}" }
  }
}

// How far the book had got by the end of a line: its entries, and the turns on the last one's roll.
type Progress { entries: Int, turns: Int }

// Returns the first line by which the refused entry had been read as far as its fault.
fn line_of(refused: Refused, progress: [Progress]) -> Int {
  turns = if refused.turn is some(at) { at + 1 } else { 0 }
  above = progress.find_where(so_far => so_far.entries > refused.index and so_far.turns >= turns)
    else panic("every entry and turn was read from a line")
  above + 1
}

// Puts a book's lines together into entries.
type Reader {
  entries: List<Entry> = [],
  names: Names = Names.new(),
  slips: SlipFinder = SlipFinder.new(),
  is_under_cancelled_call: Bool = false,  // There has been one since the last entry.
}

fn Reader.progress(self) -> Progress {
  turns = if @entries.last() is some(Entry { event: :call(call), .. }) { call.roll.size } else { 0 }
  Progress { entries: @entries.size, turns }
}

fn Reader.read_line(edit self, text: Str) {
  match split_line(text) {
    :ignored => {}
    :cancelled_call => @is_under_cancelled_call = true
    :call_detail(words) => @read_call_detail(words)
    :entry(words, note) => @read_entry(words, note)
  }
}

fn Reader.read_entry(edit self, words: [Str], note: Str) {
  if words.size < 2 {
    fail Unreadable { message: "expected a date and an entry, as in 2083-04-01 join thapa" }
  }

  date = read_date(words[0])
  @is_under_cancelled_call = false
  for written in take read_events(edit @names, words[1], words[2..], note) {
    @slips.check(written, note, @names)
    @entries.push(Entry { date, event: written.event, note })
  }
}

// Reads a line with no date, which adds to the call above it.
fn Reader.read_call_detail(edit self, words: [Str]) {
  // Every line that is accepted here, but for the call's worth, counts somebody's attendance.
  claim if succeeds and words is not ["worth", ..] { @roll_size() > (old self).roll_size() }

  if @is_under_cancelled_call {
    fail Unreadable {
      message: "a line with no date is under a call that is commented out. Comment it out too",
    }
  }

  match words {
    ["present"] => fail Unreadable {
      message: "present names nobody. The names go before any colon. If nobody came, leave the line out",
    }
    ["present", ..] => for word in words[1..] {
      turn = read_turn(edit @names, word, none)
      @last_call().roll.push(turn)
    }
    ["stand-in", worker, "for", name] => {
      turn = read_turn(edit @names, worker, name)
      @last_call().roll.push(turn)
    }
    ["worth", days] => {
      worth = read_days(days)
      edit call = @last_call()
      if call.worth is not none {
        fail Unreadable { message: "this call already has a worth line. Keep just one of them" }
      }

      call.worth = worth
    }
    else => fail Unreadable {
      message: "expected a date, or under a call: present WORKER..., stand-in WORKER for HOUSEHOLD or worth DAYS",
    }
  }
}

spec fn Reader.roll_size(self) -> Int {
  if @entries.last() is some(Entry { event: :call(call), .. }) { call.roll.size } else { 0 }
}

fn Reader.last_call(self) -> edit Call fails Unreadable {
  if edit @entries.last() is some(Entry { event: :call(call), .. }) { return call }
  fail Unreadable { message: "a line with no date has to be right under its call" }
}
