// The library's way in: a checked list of entries, and the register that it gives on any date.
part book_left, book_requests, book_verdicts

import ./calendar { Date, Period }
import ./entries { Call, Collection, Entry, Hardship }
import ./household { Source }
import ./meaning {
  account_in, approvals_in, can_follow, is_first_bad_turn, is_in_order, is_sound, verdict_in,
}
import ./problems { BadTurn, Problem }
import ./register { Register, heeds }
import ./rights { Verdict, right_to, verdict_on }
import ./tally { Left, Tallies, Tally, is_left }

pub type Book { pub readonly entries: List<Entry> }
  claim is_in_order(@entries)
  claim is_sound(@entries, approvals_in(@entries))

// The first entry that was refused, counting from 0. If the fault is on a call's roll, `turn` is
// the first that has one, also from 0.
pub data Refused { index: Size, problem: Problem, turn: Size? = none }

pub Refused is Shown {
  fn text(self) -> Text { "entry {@index + 1}: {@problem}" }
}

// Entries go in order of date, which catches most mistyped dates. Those of one day take effect in
// the order that they are given.
pub fn Book.new(take entries: List<Entry>) -> Book {
  claim if succeeds { identical(result.entries, old entries) }

  // Every sound book is accepted, and a refusal names the first entry that makes no sense.
  claim succeeds == is_sound(old entries, approvals_in(old entries))
  claim if fails refused { is_first_mistake(old entries, refused.index) }
  claim if fails refused { names_right_turn(old entries, refused) }

  var replay = Replay.new(entries)
  replay.try_up_to(entries, entries.size)
  Book { entries }
}

spec fn is_first_mistake(entries: [Entry], at: Int) -> Bool {
  approvals = approvals_in(entries)
  0 <= at < entries.size
    and is_sound(entries[..at], approvals)
    and not can_follow(entries[..at], approvals, entries[at])
}

// A refusal names a turn just if the entry is a call that could follow with nobody on its roll, and
// then it's the first bad one.
spec fn names_right_turn(entries: [Entry], refused: Refused) -> Bool {
  entry = entries.get(refused.index) else return false
  :call(call) = entry.event else return refused.turn is none
  above = entries[..refused.index]
  approvals = approvals_in(entries)
  without_roll = Entry { ..entry, event: :call(Call { ..call, roll: [] }) }
  at = refused.turn else return not can_follow(above, approvals, without_roll)
  can_follow(above, approvals, without_roll)
    and is_first_bad_turn(call, at, name => account_in(above, approvals, name))
}

// The entries that have taken effect by the end of this day.
pub spec fn Book.up_to(self, date: Date) -> [Entry] {
  claim is_sound(result, approvals_in(@entries))
  claim result.size <= @entries.size and identical(result, @entries[..result.size])

  proof earliest_come_first(@entries, date)

  @entries.filter(entry => entry.date <= date)
}

// Those are the first ones in the book.
proof fn earliest_come_first(entries: [Entry], date: Date) {
  require is_in_order(entries)

  spec count = entries.count(entry => entry.date <= date)
  claim identical(entries.filter(entry => entry.date <= date), entries[..count])
  claim if entries.last() is some(last) and last.date <= date { count == entries.size }

  if entries.size > 0 { earliest_come_first(entries[..entries.size - 1], date) }
}

fn Book.count_up_to(self, date: Date) -> Size {
  claim result <= @entries.size and identical(@entries[..result], @up_to(date))

  @entries.count(entry => entry.date <= date)
}

// Returns the register as it stands at the end of this day.
pub fn Book.register_on(self, date: Date) -> Register {
  claim charges_nothing_while_exempt(@entries, result)
  claim result.follows(@up_to(date), approvals_in(@entries))

  var replay = Replay.new(@entries)
  replay.go_up_to(self, @count_up_to(date))
  replay.register
}

// A household has had something due only when it wasn't exempt, and its statement says "exempt"
// only when it was. That goes by its exemptions at the duty's place in the book, whatever was ended
// below.
spec fn charges_nothing_while_exempt(entries: [Entry], register: Register) -> Bool {
  every name, household in register.households {
    every posting in household.history {
      at = posting.source.index
      at < entries.size and heeds(posting, account_in(entries[..at], approvals_in(entries), name))
    }
  }
}

// A register that has had so many of the book's first entries.
type Replay { register: Register, count: Size }

// Those entries were sound, and the register has just what they give.
spec fn Replay.follows(self, entries: [Entry]) -> Bool {
  approvals = approvals_in(entries)
  @count <= entries.size
    and is_in_order(entries[..@count])
    and is_sound(entries[..@count], approvals)
    and @register.approvals() == approvals
    and @register.follows(entries[..@count], approvals)
    and charges_nothing_while_exempt(entries, @register)
}

fn Replay.new(entries: [Entry]) -> Replay {
  claim result.count == 0 and result.follows(entries)

  Replay { register: Register.new(entries), count: 0 }
}

// Applies the next entries until it has had this many, or one is refused.
fn Replay.try_up_to(edit self, entries: [Entry], count: Size) {
  proved require @count <= count <= entries.size, @follows(entries)
  claim if succeeds { @count == count and @follows(entries) }
  claim if fails refused {
    refused.index < count and is_first_mistake(entries, refused.index)
  }

  claim if fails refused { names_right_turn(entries, refused) }

  while @count < count {
    invariant @count <= count and @follows(entries)

    index = @count
    entry = entries[index]
    if index > 0 and entry.date < entries[index - 1].date {
      fail Refused { index, problem: :out_of_order(entries[index - 1].date) }
    }

    @register.apply(index, entry) catch e {
      fail match e {
        Problem(problem) => Refused { index, problem }
        BadTurn(bad) => Refused { index, problem: bad.problem, turn: bad.at }
      }
    }

    @count += 1
  }
}

// The same for a book that was accepted, in which nothing can be refused.
fn Replay.go_up_to(edit self, book: Book, count: Size) {
  proved require @count <= count <= book.entries.size, @follows(book.entries)
  claim @count == count and @follows(book.entries)

  @try_up_to(book.entries, count) catch _ {
    prove false  // A sound book has no first mistake.
    panic("Book.new accepted every entry")
  }
}
