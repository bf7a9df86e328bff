// The library's way in: a checked list of entries, and the register that it gives on any date.
import ./calendar { Date, Period }
import ./entries { Call, Collection, Entry, Hardship }
import ./household { Source }
import ./meaning {
  account_in, approvals_in, can_follow, is_first_bad_turn, is_in_order, is_sound, verdict_in,
}
import ./problems { BadTurn, Problem }
import ./register { Register, heeds }
import ./rights { Verdict, right_to, verdict_on }
import ./tally { Left, Tallies, is_left }

pub type Book { pub readonly entries: List<Entry> }
  claim is_in_order(@entries)
  claim is_sound(@entries, approvals_in(@entries))

// The first entry that was refused, counting from 0. If the fault is on a call's roll, `turn` is
// the first that has one, also from 0.
pub data Refused { index: Size, problem: Problem, turn: Size? = none }

pub Refused is Shown {
  fn text(self) -> Text { "entry {@index + 1}: {@problem}" }
}

// Entries go in order of date, which catches most mistyped dates. Those of one day take effect in
// the order that they are given.
pub fn Book.new(take entries: List<Entry>) -> Book {
  claim if succeeds { identical(result.entries, old entries) }

  // Every sound book is accepted, and a refusal names the first entry that makes no sense.
  claim succeeds == is_sound(old entries, approvals_in(old entries))
  claim if fails refused { is_first_mistake(old entries, refused.index) }
  claim if fails refused { names_right_turn(old entries, refused) }

  _ = replay(entries, entries.size)
  Book { entries }
}

spec fn is_first_mistake(entries: [Entry], at: Int) -> Bool {
  approvals = approvals_in(entries)
  0 <= at < entries.size
    and is_sound(entries[..at], approvals)
    and not can_follow(entries[..at], approvals, entries[at])
}

// A refusal names a turn just if the entry is a call that could follow with nobody on its roll, and
// then it's the first bad one.
spec fn names_right_turn(entries: [Entry], refused: Refused) -> Bool {
  entry = entries.get(refused.index) else return false
  :call(call) = entry.event else return refused.turn is none
  above = entries[..refused.index]
  approvals = approvals_in(entries)
  without_roll = Entry { ..entry, event: :call(Call { ..call, roll: [] }) }
  at = refused.turn else return not can_follow(above, approvals, without_roll)
  can_follow(above, approvals, without_roll)
    and is_first_bad_turn(call, at, name => account_in(above, approvals, name))
}

// The entries that have taken effect by the end of this day.
pub spec fn Book.up_to(self, date: Date) -> [Entry] {
  claim is_sound(result, approvals_in(@entries))
  claim result.size <= @entries.size and identical(result, @entries[..result.size])

  proof earliest_come_first(@entries, date)

  @entries.filter(entry => entry.date <= date)
}

// Those are the first ones in the book.
proof fn earliest_come_first(entries: [Entry], date: Date) {
  require is_in_order(entries)

  spec count = entries.count(entry => entry.date <= date)
  claim identical(entries.filter(entry => entry.date <= date), entries[..count])
  claim if entries.last() is some(last) and last.date <= date { count == entries.size }

  if entries.size > 0 { earliest_come_first(entries[..entries.size - 1], date) }
}

// Returns the register as it stands at the end of this day.
pub fn Book.register_on(self, date: Date) -> Register {
  claim charges_nothing_while_exempt(@entries, result)
  claim result.follows(@up_to(date), approvals_in(@entries))

  count = @entries.count(entry => entry.date <= date)
  replay(@entries, count) catch _ {
    prove false  // A sound book has no first mistake.
    panic("Book.new accepted every entry")
  }
}

// A household has had something due only when it wasn't exempt, and its statement says "exempt"
// only when it was. That goes by its exemptions at the duty's place in the book, whatever was ended
// below.
spec fn charges_nothing_while_exempt(entries: [Entry], register: Register) -> Bool {
  every name, household in register.households {
    every posting in household.history {
      at = posting.source.index
      at < entries.size and heeds(posting, account_in(entries[..at], approvals_in(entries), name))
    }
  }
}

// Returns what is left at the end of this day, by household and product, given that day's register.
// A product with no cap is left out.
pub fn Book.left_on(self, date: Date, register: Register) -> Map<(Text, Text), Left> {
  claim @leaves(result, date, register)

  count = @entries.count(entry => entry.date <= date)
  var tallies = Tallies.new(), lefts = Map<(Text, Text), Left>()
  for product, allowance in register.allowances {
    invariant tallies.follows(@entries, count)
    invariant every key, left in lefts {
      register.allowances.get(key.1) is some(rule)
        and is_left(left, @entries[..count], date, key.0, key.1, rule)
    }

    invariant every done, rule in register.allowances {
      _rest.has(done)
        or rule.cap is none
        or every name, _ in register.households { lefts.has((name, done)) }
    }

    spec before = lefts
    for name, _ in register.households {
      invariant tallies.follows(@entries, count)
      invariant every key, left in lefts {
        register.allowances.get(key.1) is some(rule)
          and is_left(left, @entries[..count], date, key.0, key.1, rule)
      }

      invariant every key, _ in before { lefts.has(key) }
      invariant every done, _ in register.households {
        _rest.has(done) or allowance.cap is none or lefts.has((done, product))
      }

      if tallies.left(@entries, count, date, name, product, allowance) is some(left) {
        lefts[(name, product)] = left
      }
    }
  }

  lefts
}

// Each of the register's households has just what the entries up to that day leave it.
pub spec fn Book.leaves(
  self,
  lefts: Map<(Text, Text), Left>,
  date: Date,
  register: Register,
) -> Bool {
  (every key, _ in lefts { register.allowances.has(key.1) })
    and every name, _ in register.households {
      every product, allowance in register.allowances {
        is_left(lefts.get((name, product)), @up_to(date), date, name, product, allowance)
      }
    }
}

// A collection, with its verdict as things stood at its place in the book.
pub data Judged { source: Source, collection: Collection, verdict: Verdict }

// Returns the collections of these days, in the book's order.
pub fn Book.collections_in(self, days: Period) -> List<Judged> {
  claim lists_collections(result, @entries, @entries.size, days)

  last = @entries.find_last_where(entry => entry.event is :collect(_) and days.covers(entry.date))
    else return []
  var register = Register.new(@entries), tallies = Tallies.new(), judged = List<Judged>()
  for index, entry in @entries[..last + 1] {
    invariant register.approvals() == approvals_in(@entries)
    invariant register.follows(@entries[..index], approvals_in(@entries))
    invariant lists_collections(judged, @entries, index, days)

    if entry.event is :collect(collection) and days.covers(entry.date) {
      Collection { name, product, quantity } = collection
      right = right_to(register.products[product], register.households[name], entry.date)
      left = tallies.left(@entries, index, entry.date, name, product, register.allowances[product])
      verdict = verdict_on(quantity, right, left)
      judged.push(Judged { source: Source { index, date: entry.date }, collection, verdict })
    }

    register.apply(index, entry) catch _ {
      prove false  // Every entry of a sound book makes sense.
      panic("Book.new accepted every entry")
    }
  }

  judged
}

// The list has each collection of those days among the book's first entries, once and in order.
spec fn lists_collections(judged: [Judged], entries: [Entry], count: Int, days: Period) -> Bool {
  (every each in judged {
    each.source.index < count and days.covers(each.source.date) and is_judged_in(entries, each)
  })
    and (every i in 1..judged.size { judged[i - 1].source.index < judged[i].source.index })
    and every at, entry in entries {
      if at < count and entry.event is :collect(_) and days.covers(entry.date) {
        any each in judged { each.source.index == at }
      }
    }
}

// The verdict comes from just the entries above the collection, and the book's approvals.
spec fn is_judged_in(entries: [Entry], judged: Judged) -> Bool {
  Source { index, date } = judged.source
  index < entries.size
    and entries[index].date == date
    and entries[index].event is :collect(collection)
    and collection == judged.collection
    and verdict_in(entries[..index], approvals_in(entries), date, collection) == judged.verdict
}

// Returns the hardship requests that are waiting for a decision on this day, in the book's order.
pub fn Book.waiting_on(self, date: Date) -> List<Hardship> {
  claim every request: Hardship {
    result.has(request) == any at in 0..@entries.size { is_waiting(@entries, at, request, date) }
  }

  // Reading upward meets each decision before the requests that it answers.
  var decided = Map<Text, List<Period>>(), waiting = List<Hardship>()
  for at, entry in reverse @entries {
    invariant every request: Hardship {
      (decided.get(request.name) is some(periods)
          and periods.any(period => period.overlaps(request.period)))
        == any below in at..@entries.size { answers(@entries[below], request) }
    }

    invariant every request: Hardship {
      waiting.has(request) == any i in at..@entries.size { is_waiting(@entries, i, request, date) }
    }

    :hardship(hardship) = entry.event else continue
    edit periods = decided.get_or_insert(hardship.name, [])
    if hardship.decision != :pending {
      periods.push(hardship.period)
    } else if entry.date <= date and not periods.any(period => period.overlaps(hardship.period)) {
      waiting.push(hardship)
    }
  }

  waiting.reversed()
}

// This entry is the request, it was made by that day, and no entry below it answers it.
spec fn is_waiting(entries: [Entry], at: Int, request: Hardship, date: Date) -> Bool {
  0 <= at < entries.size
    and entries[at].event == :hardship(request)
    and request.decision == :pending
    and entries[at].date <= date
    and every below in at + 1..entries.size { not answers(entries[below], request) }
}

spec fn answers(entry: Entry, request: Hardship) -> Bool {
  entry.event is :hardship(answer)
    and answer.decision is :approved | :declined
    and answer.name == request.name
    and any day: Date { answer.period.covers(day) and request.period.covers(day) }
}

// Applies the book's first entries to an empty register.
fn replay(entries: [Entry], count: Size) -> Register {
  claim if succeeds { is_sound(entries[..count], approvals_in(entries)) }
  claim if fails refused {
    refused.index < count and is_first_mistake(entries, refused.index)
  }

  claim if fails refused { names_right_turn(entries, refused) }
  claim if succeeds { charges_nothing_while_exempt(entries, result) }
  claim if succeeds {
    is_in_order(entries[..count]) and result.follows(entries[..count], approvals_in(entries))
  }

  var register = Register.new(entries)
  for index, entry in entries[..count] {
    invariant charges_nothing_while_exempt(entries, register)
    invariant is_in_order(entries[..index]) and is_sound(entries[..index], approvals_in(entries))
    invariant register.approvals() == approvals_in(entries)
    invariant register.follows(entries[..index], approvals_in(entries))

    if index > 0 and entry.date < entries[index - 1].date {
      fail Refused { index, problem: :out_of_order(entries[index - 1].date) }
    }

    register.apply(index, entry) catch e {
      fail match e {
        Problem(problem) => Refused { index, problem }
        BadTurn(bad) => Refused { index, problem: bad.problem, turn: bad.at }
      }
    }
  }

  register
}
