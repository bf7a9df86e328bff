// What members are promised about hardship, across any number of divisions. These are stated of the
// accounts in meaning.stet, which Book.register_on is proved to give. None of this runs.
import ./book { Book }
import ./calendar { Date, Period }
import ./entries { Call, Entry, Hardship, Product }
import ./meaning {
  Account, account_in, added_by_call, approvals_in, can_follow, fits_branching, is_called, is_sound,
  name_before, periods_of, rules_in, worth_of,
}
import ./rights { right_to }
import ./shares { less_gives_no_more, shares_are_within_total }

// The household that this one was part of, before the entries from this one on.
spec fn forebear(past: [Entry], at: Int, name: Text) -> Text {
  if at < 0 or at >= past.size { return name }
  forebear(past[..past.size - 1], at, name_before(past[past.size - 1], name))
}

spec fn approves(book: [Entry], name: Text, period: Period) -> Bool {
  any entry in book {
    entry.event is :hardship(hardship)
      and hardship.decision == :approved
      and hardship.name == name
      and hardship.period == period
  }
}

// The period was in force at each division, from this entry on, that led to the household.
spec fn is_handed_down(past: [Entry], at: Int, name: Text, period: Period) -> Bool {
  every i in max(at, 0)..past.size {
    forebear(past, i, name) == forebear(past, i + 1, name) or period.covers(past[i].date)
  }
}

spec fn is_granted(book: [Entry], past: [Entry], name: Text, period: Period) -> Bool {
  any at in 0..=past.size {
    approves(book, forebear(past, at, name), period) and is_handed_down(past, at, name, period)
  }
}

// A household has an exemption exactly when the book approves it, either for the household itself,
// or for one that it came from and it was in force at each division since.
pub proof fn exempt_just_as_approved(book: [Entry], past: [Entry], name: Text, period: Period) {
  require is_sound(past, approvals_in(book))
  claim if account_in(past, approvals_in(book), name) is some(account) {
    account.exemptions.has(period) == is_granted(book, past, name, period)
  }

  approvals = approvals_in(book)
  entry = past.last() else return
  earlier = past[..past.size - 1]
  parent = name_before(entry, name)
  sound_so_far(past, approvals)
  exempt_just_as_approved(book, earlier, parent, period)
  granted_step(book, past, name, period)
  newcomer_has_no_forebear(earlier, approvals, name)
  prove periods_of(approvals, name).has(period) == approves(book, name, period)
  prove if approves(book, parent, period) { is_granted(book, earlier, parent, period) } by {
    prove forebear(earlier, earlier.size, parent) == parent
      and is_handed_down(earlier, earlier.size, parent, period)
  }
}

// On that day, a call added to the balance of this household, or of one that it came from while it
// was part of it.
spec fn missed_on(past: [Entry], approvals: [Hardship], name: Text, day: Date) -> Bool {
  entry = past.last() else return false
  earlier = past[..past.size - 1]
  missed_on(earlier, approvals, name_before(entry, name), day)
    or (entry.date == day
      and entry.event is :call(call)
      and account_in(earlier, approvals, name) is some(account)
      and added_by_call(name, account, day, call, worth_of(call, rules_in(earlier))) > 0)
}

// A household never has a share of a duty that was missed on a day of its own exemption, whoever
// was called.
pub proof fn nothing_missed_while_exempt(book: Book, date: Date, name: Text, day: Date) {
  spec past = book.up_to(date)
  spec approvals = approvals_in(book.entries)
  claim if account_in(past, approvals, name) is some(account) and account.is_exempt(day) {
    not missed_on(past, approvals, name, day)
  }

  missed_only_outside_exemptions(book.entries, past.size, name, day)
}

// The periods that were approved for this household, or for one that it came from while it was
// still part of it. This doesn't look at what a division hands down.
spec fn approved_for_family(past: [Entry], name: Text) -> [Period] {
  entry = past.last() else return []
  before = approved_for_family(past[..past.size - 1], name_before(entry, name))
  if entry.event is :hardship(hardship)
      and hardship.decision == :approved
      and hardship.name == name {
    before + [hardship.period]
  } else {
    before
  }
}

// If an exemption was approved for a family before it divided, none of the resulting households
// ever misses a duty during it, or has a share of one.
pub proof fn nothing_missed_while_family_exempt(book: Book, date: Date, name: Text, day: Date) {
  spec past = book.up_to(date)
  claim if approved_for_family(past, name).any(period => period.covers(day)) {
    not missed_on(past, approvals_in(book.entries), name, day)
  }
}

// Adds up every call to this household, and to those that it came from while it was part of them,
// that fell outside both its own exemptions and those of the one that was called.
spec fn unexcused_duties(past: [Entry], approvals: [Hardship], name: Text, own: [Period]) -> Int {
  claim result >= 0

  entry = past.last() else return 0
  earlier = past[..past.size - 1]
  before = unexcused_duties(earlier, approvals, name_before(entry, name), own)
  if entry.event is :call(call)
      and is_called(call, name)
      and account_in(earlier, approvals, name) is some(account)
      and not account.is_exempt(entry.date)
      and not own.any(period => period.covers(entry.date)) {
    before + worth_of(call, rules_in(earlier))
  } else {
    before
  }
}

// Nobody is suspended unless those duties alone are over the limit, so a share in a division is no
// way around an exemption.
pub proof fn suspended_only_for_unexcused_duties(
  book: Book,
  date: Date,
  name: Text,
  product: Product,
) {
  claim if book.register_on(date).households.get(name) is some(household)
      and right_to(product, household, date) is :suspended(_) {
    product.limit is some(limit)
      and unexcused_duties(book.up_to(date), approvals_in(book.entries), name, household.exemptions)
        > limit
  }

  past = book.up_to(date)
  approvals = approvals_in(book.entries)
  account = account_in(past, approvals, name) else return
  prove every day: Date {
    not (account.is_exempt(day) and missed_on(past, approvals, name, day))
  } by {
    nothing_missed_while_exempt(book, date, name, day)
  }

  owes_no_more_than_unexcused(past, approvals, name, account.exemptions)
}

// Between these two histories, calls differ only in whether they name households that were exempt.
spec fn differ_only_in_exempt_duties(past: [Entry], other: [Entry], approvals: [Hardship]) -> Bool {
  other.size == past.size and every at in 0..past.size {
    identical(past[at], other[at])
      or differs_only_for_exempt(past[..at], approvals, past[at], other[at])
  }
}

spec fn differs_only_for_exempt(
  past: [Entry],
  approvals: [Hardship],
  entry: Entry,
  other: Entry,
) -> Bool {
  entry.event is :call(call)
    and other.event is :call(changed)
    and other.date == entry.date
    and changed.duty == call.duty
    and changed.worth == call.worth
    and changed.roll == call.roll
    and every name: Text {
      is_called(call, name) == is_called(changed, name)
        or (account_in(past, approvals, name) is some(account) and account.is_exempt(entry.date))
    }
}

// Whether a household was called during an exemption makes no difference to any account, ever: not
// to its own, and not to the shares of its branches. So it leads to no suspension.
pub proof fn exempt_duties_change_nothing(
  past: [Entry],
  other: [Entry],
  approvals: [Hardship],
  name: Text,
) {
  require differ_only_in_exempt_duties(past, other, approvals)
  claim account_in(other, approvals, name) == account_in(past, approvals, name)
  claim rules_in(other) == rules_in(past)

  entry = past.last() else return
  at = past.size - 1
  exempt_duties_change_nothing(past[..at], other[..at], approvals, name_before(entry, name))
}

// More approvals never leave any household owing more, on any day.
pub proof fn approving_never_adds_to_a_debt(
  past: [Entry],
  fewer: [Hardship],
  more: [Hardship],
  name: Text,
) {
  require every hardship in fewer { more.has(hardship) }
  claim is_no_worse(account_in(past, more, name), account_in(past, fewer, name))

  entry = past.last() else return
  earlier = past[..past.size - 1]
  parent = name_before(entry, name)
  approving_never_adds_to_a_debt(earlier, fewer, more, parent)
  prove every period in periods_of(fewer, name) { periods_of(more, name).has(period) }
  if entry.event is :divide(division)
      and account_in(earlier, more, parent) is some(better)
      and account_in(earlier, fewer, parent) is some(worse) {
    less_gives_no_more(
      better.owed,
      worse.owed,
      division.original.weight,
      division.branches.map(branch => branch.weight),
    )
  }
}

spec fn is_no_worse(account: Account?, than: Account?) -> Bool {
  better = account else return than is none
  worse = than else return false
  better.owed <= worse.owed
    and better.is_away == worse.is_away
    and every period in worse.exemptions { better.exemptions.has(period) }
}

proof fn owes_no_more_than_unexcused(
  past: [Entry],
  approvals: [Hardship],
  name: Text,
  own: [Period],
) {
  require is_sound(past, approvals)
  require every day: Date {
    not (own.any(period => period.covers(day)) and missed_on(past, approvals, name, day))
  }

  claim if account_in(past, approvals, name) is some(account) {
    account.owed <= unexcused_duties(past, approvals, name, own)
  }

  entry = past.last() else return
  earlier = past[..past.size - 1]
  parent = name_before(entry, name)
  owes_no_more_than_unexcused(earlier, approvals, parent, own)
  if entry.event is :divide(division) and account_in(earlier, approvals, parent) is some(account) {
    shares_are_within_total(
      account.owed,
      division.original.weight,
      division.branches.map(branch => branch.weight),
    )
  }
}

proof fn missed_only_outside_exemptions(book: [Entry], count: Int, name: Text, day: Date) {
  require is_sound(book, approvals_in(book)), 0 <= count <= book.size

  spec approvals = approvals_in(book)
  claim if missed_on(book[..count], approvals, name, day) {
    count > 0
      and account_in(book[..count], approvals, name) is some(account)
      and not account.is_exempt(day)
      and account.last_missed is some(latest)
      and day <= latest <= book[count - 1].date
  }

  if count == 0 { return }
  missed_only_outside_exemptions(book, count - 1, name_before(book[count - 1], name), day)
  prove can_follow(book[..count - 1], approvals, book[count - 1])
  account = account_in(book[..count], approvals, name) else return
  prove every hardship in approvals {
    hardship.name != name or fits_branching(account, hardship)
  } by {
    approval_fits_throughout(book, count, hardship)
  }
}

// An approval is checked where it's entered, but a household's branching is the same at any point.
proof fn approval_fits_throughout(book: [Entry], count: Int, hardship: Hardship) {
  require is_sound(book, approvals_in(book)), 0 <= count <= book.size
  require approvals_in(book).has(hardship)
  claim if account_in(book[..count], approvals_in(book), hardship.name) is some(account) {
    fits_branching(account, hardship)
  }

  approvals = approvals_in(book)
  at = book.find_where(entry => entry.event is :hardship(entered) and entered == hardship)
    else return
  branching_stays(book, approvals, min(at, count), max(at, count), hardship.name)
}

proof fn branching_stays(book: [Entry], approvals: [Hardship], start: Int, end: Int, name: Text) {
  require is_sound(book, approvals), 0 <= start <= end <= book.size
  claim if account_in(book[..start], approvals, name) is some(before) {
    account_in(book[..end], approvals, name) is some(after)
      and after.branched_on == before.branched_on
      and after.inherited_miss == before.inherited_miss
  }

  if start == end { return }
  branching_stays(book, approvals, start, end - 1, name)
}

proof fn granted_step(book: [Entry], past: [Entry], name: Text, period: Period) {
  require past.size > 0

  spec entry = past[past.size - 1]
  spec earlier = past[..past.size - 1]
  spec parent = name_before(entry, name)
  claim is_granted(book, past, name, period)
    == (approves(book, name, period)
      or (is_granted(book, earlier, parent, period)
        and (parent == name or period.covers(entry.date))))
}

proof fn newcomer_has_no_forebear(past: [Entry], approvals: [Hardship], name: Text) {
  require is_sound(past, approvals)
  claim if account_in(past, approvals, name) is none {
    every at in 0..=past.size { forebear(past, at, name) == name }
  }

  if past.size > 0 {
    newcomer_has_no_forebear(past[..past.size - 1], approvals, name)
  }
}

proof fn sound_so_far(past: [Entry], approvals: [Hardship]) {
  require past.size > 0, is_sound(past, approvals)

  spec earlier = past[..past.size - 1]
  claim is_sound(earlier, approvals) and can_follow(earlier, approvals, past[past.size - 1])
}
