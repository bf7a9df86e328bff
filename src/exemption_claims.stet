// What members are promised about hardship, across any number of divisions. These are stated of the
// accounts in meaning.stet, which Book.register_on is proved to give. None of this runs.
import ./book { Book, Judged }
import ./calendar { Date, Period }
import ./entries { Approval, Call, Entry, Exemption, Hardship, Product }
import ./household { Posting, Source }
import ./meaning {
  Account, account_in, added_by_call, after_ending, approvals_in, approves, can_follow,
  exemptions_for, fits_branching, is_called, is_sound, name_before, rules_in, worth_of,
}
import ./rights { right_to }
import ./shares { less_gives_no_more, shares_are_within_total }

// The household that this one was part of, before the entries from this one on.
spec fn forebear(past: [Entry], at: Int, name: Text) -> Text {
  if at < 0 or at >= past.size { return name }
  forebear(past[..past.size - 1], at, name_before(past[past.size - 1], name))
}

// An entry below the approval gave the exemption an earlier last day than this one, for the
// household or for one that it came from while it was still part of it.
spec fn is_ended_before(past: [Entry], name: Text, approved: Exemption, day: Date) -> Bool {
  entry = past.last() else return false
  earlier = past[..past.size - 1]
  is_ended_before(earlier, name_before(entry, name), approved, day)
    or (entry.event is :end_exemption(ender, last)
      and ender == name
      and approved.approved_at < earlier.size
      and approved.period.covers(last)
      and last < day)
}

// What those entries leave of an approved exemption.
spec fn as_ended(past: [Entry], name: Text, approved: Exemption) -> Exemption {
  claim result.approved_at == approved.approved_at and result.period.first == approved.period.first
  claim past.size > approved.approved_at or result == approved
  claim every day: Date {
    result.period.covers(day)
      == (approved.period.covers(day) and not is_ended_before(past, name, approved, day))
  }

  entry = past.last() else return approved
  earlier = past[..past.size - 1]
  before = as_ended(earlier, name_before(entry, name), approved)
  if entry.event is :end_exemption(ender, last) and ender == name {
    after_ending(before, earlier.size, last)
  } else {
    before
  }
}

// At each division that led to the household, from this entry on, what was left of the exemption
// was in force, or was still to come and had been approved.
spec fn is_handed_down(past: [Entry], at: Int, name: Text, exemption: Exemption) -> Bool {
  every i in max(at, 0)..past.size {
    parent = forebear(past, i, name)
    parent == forebear(past, i + 1, name)
      or reaches(as_ended(past[..i], parent, exemption), i, past[i].date)
  }
}

// The exemption passes through a division that is at this index and on this day.
spec fn reaches(exemption: Exemption, at: Int, date: Date) -> Bool {
  if date < exemption.period.first {
    exemption.approved_at < at
  } else {
    exemption.period.covers(date)
  }
}

// The book approves the exemption for this household, or for one that it came from and that handed
// it down.
spec fn is_granted(book: [Entry], past: [Entry], name: Text, exemption: Exemption) -> Bool {
  any at in 0..=past.size {
    approves(book, forebear(past, at, name), exemption)
      and is_handed_down(past, at, name, exemption)
  }
}

// A household has an exemption exactly when the book approves it, either for the household itself,
// or for one that it came from and it was handed down at each division since. It has the days that
// were approved, up to any ending.
pub proof fn exempt_just_as_approved(book: Book, count: Int, name: Text) {
  require 0 <= count <= book.entries.size

  spec past = book.entries[..count]
  spec account = account_in(past, approvals_in(book.entries), name)
  claim every approved: Exemption {
    if account is some(member) and is_granted(book.entries, past, name, approved) {
      member.exemptions.has(as_ended(past, name, approved))
    }
  } by {
    granted_is_held(book.entries, count, name, approved)
  }

  claim every held: Exemption {
    if account is some(member) and member.exemptions.has(held) {
      approved = as_approved(book.entries, held)
      is_granted(book.entries, past, name, approved) and held == as_ended(past, name, approved)
    }
  } by {
    held_is_granted(book.entries, count, name, held)
  }
}

// The exemption with the period that its approval gave it.
spec fn as_approved(book: [Entry], held: Exemption) -> Exemption {
  some(Entry { event: :hardship(hardship), .. }) = book.get(held.approved_at) else return held
  Exemption { ..held, period: hardship.period }
}

// Nothing is ever due for a day that the book approves for the household, wherever that approval
// is, unless the exemption was ended above the call.
pub proof fn nothing_due_unless_ended_above(
  book: Book,
  date: Date,
  name: Text,
  approved: Exemption,
) {
  require approves(book.entries, name, approved)
  claim every posting: Posting {
    if book.register_on(date).households.get(name) is some(household)
        and household.history.has(posting) {
      Source { index, date: day } = posting.source
      posting.due == 0
        or not approved.period.covers(day)
        or (index < book.entries.size
          and is_ended_before(book.entries[..index], name, approved, day))
    }
  } by {
    if posting.source.index < book.entries.size {
      keeps_own_exemption(book.entries, posting.source.index, name, approved)
    }
  }
}

// On that day, a call added to the balance of this household, or of one that it came from while it
// was part of it.
spec fn missed_on(past: [Entry], approvals: [Approval], name: Text, day: Date) -> Bool {
  entry = past.last() else return false
  earlier = past[..past.size - 1]
  missed_on(earlier, approvals, name_before(entry, name), day)
    or (entry.date == day
      and entry.event is :call(call)
      and account_in(earlier, approvals, name) is some(account)
      and added_by_call(name, account, day, call, worth_of(call, rules_in(earlier))) > 0)
}

// A household never has a share of a duty that was missed on a day of its own exemption, whoever
// was called.
pub proof fn nothing_missed_while_exempt(book: Book, date: Date, name: Text, day: Date) {
  spec past = book.up_to(date)
  spec approvals = approvals_in(book.entries)
  claim if account_in(past, approvals, name) is some(account) and account.is_exempt(day) {
    not missed_on(past, approvals, name, day)
  }

  missed_only_outside_exemptions(book.entries, past.size, name, day)
}

// The periods that were approved for this household, or for one that it came from while it was
// still part of it, less what was ended for any of those. This doesn't look at what a division
// hands down.
spec fn approved_for_family(past: [Entry], name: Text) -> [Period] {
  entry = past.last() else return []
  before = approved_for_family(past[..past.size - 1], name_before(entry, name))
  if entry.event is :hardship(hardship)
      and hardship.decision == :approved
      and hardship.name == name {
    before + [hardship.period]
  } else if entry.event is :end_exemption(ender, last) and ender == name {
    before.map(period => if period.covers(last) { Period { ..period, last } } else { period })
  } else {
    before
  }
}

// If an exemption was approved for a family before it divided, none of the resulting households
// misses a duty during it, or has a share of one, until it's ended for that household.
pub proof fn nothing_missed_while_family_exempt(book: Book, date: Date, name: Text, day: Date) {
  spec past = book.up_to(date)
  claim if approved_for_family(past, name).any(period => period.covers(day)) {
    not missed_on(past, approvals_in(book.entries), name, day)
  }

  family_exemption_lasts(book.entries, past.size, name, day)
}

// The periods of the exemptions that the household has, and those that were approved for its
// family.
spec fn own_and_family_periods(past: [Entry], name: Text, exemptions: [Exemption]) -> [Period] {
  exemptions.map(exemption => exemption.period) + approved_for_family(past, name)
}

// Adds up every call to this household, and to those that it came from while it was part of them,
// that fell outside both these periods and the exemptions of the one that was called.
spec fn unexcused_duties(
  past: [Entry],
  approvals: [Approval],
  name: Text,
  excused: [Period],
) -> Int {
  claim result >= 0

  entry = past.last() else return 0
  earlier = past[..past.size - 1]
  before = unexcused_duties(earlier, approvals, name_before(entry, name), excused)
  if entry.event is :call(call)
      and is_called(call, name)
      and account_in(earlier, approvals, name) is some(account)
      and not account.is_exempt(entry.date)
      and not excused.any(period => period.covers(entry.date)) {
    before + worth_of(call, rules_in(earlier))
  } else {
    before
  }
}

// Nobody is suspended unless those duties alone are over the limit, so a share in a division is no
// way around an exemption: its own, or one that was approved for its family before it divided.
pub proof fn suspended_only_for_unexcused_duties(
  book: Book,
  date: Date,
  name: Text,
  product: Product,
) {
  spec past = book.up_to(date)
  claim if book.register_on(date).households.get(name) is some(household)
      and right_to(product, household, date) is :suspended(_) {
    excused = own_and_family_periods(past, name, household.exemptions)
    product.limit is some(limit)
      and unexcused_duties(past, approvals_in(book.entries), name, excused) > limit
  }

  owes_only_unexcused_duties(book.entries, past.size, name)
}

// Nor is a collection marked suspended unless those duties, from above it, are over the limit.
pub proof fn collection_suspended_only_for_unexcused_duties(
  book: Book,
  days: Period,
  judged: Judged,
) {
  require judged.source.index < book.entries.size

  spec past = book.entries[..judged.source.index]
  spec approvals = approvals_in(book.entries)
  spec name = judged.collection.name
  claim if book.collections_in(days).has(judged) and judged.verdict == :suspended {
    account_in(past, approvals, name) is some(account)
      and rules_in(past).products.get(judged.collection.product) is some(product)
      and product.limit is some(limit)
      and unexcused_duties(
        past,
        approvals,
        name,
        own_and_family_periods(past, name, account.exemptions),
      ) > limit
  }

  owes_only_unexcused_duties(book.entries, past.size, name)
}

// Between these two histories, calls differ only in whether they name households that were exempt.
spec fn differ_only_in_exempt_duties(past: [Entry], other: [Entry], approvals: [Approval]) -> Bool {
  other.size == past.size and every at in 0..past.size {
    identical(past[at], other[at])
      or differs_only_for_exempt(past[..at], approvals, past[at], other[at])
  }
}

// The two entries are the same call, but for whether they name households that are exempt that day.
spec fn differs_only_for_exempt(
  past: [Entry],
  approvals: [Approval],
  entry: Entry,
  other: Entry,
) -> Bool {
  entry.event is :call(call)
    and other.event is :call(changed)
    and other.date == entry.date
    and changed.duty == call.duty
    and changed.worth == call.worth
    and changed.roll == call.roll
    and every name: Text {
      is_called(call, name) == is_called(changed, name)
        or (account_in(past, approvals, name) is some(account) and account.is_exempt(entry.date))
    }
}

// Whether a household was called during an exemption makes no difference to any account, ever: not
// to its own, and not to the shares of its branches. So it leads to no suspension.
pub proof fn exempt_duties_change_nothing(
  past: [Entry],
  other: [Entry],
  approvals: [Approval],
  name: Text,
) {
  require differ_only_in_exempt_duties(past, other, approvals)
  claim account_in(other, approvals, name) == account_in(past, approvals, name)
  claim rules_in(other) == rules_in(past)

  entry = past.last() else return
  at = past.size - 1
  exempt_duties_change_nothing(past[..at], other[..at], approvals, name_before(entry, name))
}

// More approvals never leave any household owing more, on any day.
pub proof fn approving_never_adds_to_a_debt(
  past: [Entry],
  fewer: [Approval],
  more: [Approval],
  name: Text,
) {
  require every approval in fewer { more.has(approval) }
  claim is_no_worse(account_in(past, more, name), account_in(past, fewer, name))

  entry = past.last() else return
  earlier = past[..past.size - 1]
  parent = name_before(entry, name)
  approving_never_adds_to_a_debt(earlier, fewer, more, parent)
  prove every exemption in exemptions_for(fewer, name) { exemptions_for(more, name).has(exemption) }
  if entry.event is :divide(division)
      and account_in(earlier, more, parent) is some(better)
      and account_in(earlier, fewer, parent) is some(worse) {
    less_gives_no_more(
      better.owed,
      worse.owed,
      division.original.weight,
      division.branches.map(branch => branch.weight),
    )
  }
}

// The first account owes no more than the second, and has all of its exemptions.
spec fn is_no_worse(account: Account?, than: Account?) -> Bool {
  better = account else return than is none
  worse = than else return false
  better.owed <= worse.owed
    and better.is_away == worse.is_away
    and every exemption in worse.exemptions { better.exemptions.has(exemption) }
}

// Both promises about suspensions come from this.
proof fn owes_only_unexcused_duties(book: [Entry], count: Int, name: Text) {
  require is_sound(book, approvals_in(book)), 0 <= count <= book.size

  spec past = book[..count]
  spec approvals = approvals_in(book)
  claim if account_in(past, approvals, name) is some(account) {
    account.owed <= unexcused_duties(
      past,
      approvals,
      name,
      own_and_family_periods(past, name, account.exemptions),
    )
  }

  account = account_in(past, approvals, name) else return
  excused = own_and_family_periods(past, name, account.exemptions)
  prove every day: Date {
    not (excused.any(period => period.covers(day)) and missed_on(past, approvals, name, day))
  } by {
    missed_only_outside_exemptions(book, count, name, day)
    family_exemption_lasts(book, count, name, day)
  }

  owes_no_more_than_unexcused(past, approvals, name, excused)
}

// If nothing was missed in these periods, a balance is at most the duties outside them. Only a call
// adds to a debt, since no share is more than the whole.
proof fn owes_no_more_than_unexcused(
  past: [Entry],
  approvals: [Approval],
  name: Text,
  excused: [Period],
) {
  require is_sound(past, approvals)
  require every day: Date {
    not (excused.any(period => period.covers(day)) and missed_on(past, approvals, name, day))
  }

  claim if account_in(past, approvals, name) is some(account) {
    account.owed <= unexcused_duties(past, approvals, name, excused)
  }

  entry = past.last() else return
  earlier = past[..past.size - 1]
  parent = name_before(entry, name)
  owes_no_more_than_unexcused(earlier, approvals, parent, excused)
  if entry.event is :divide(division) and account_in(earlier, approvals, parent) is some(account) {
    shares_are_within_total(
      account.owed,
      division.original.weight,
      division.branches.map(branch => branch.weight),
    )
  }
}

// A missed day is never one of the household's exempt days. A branch's own approval is the hard
// case. It can't begin before the division, and `last_missed` rules out the division's own day.
proof fn missed_only_outside_exemptions(book: [Entry], count: Int, name: Text, day: Date) {
  require is_sound(book, approvals_in(book)), 0 <= count <= book.size

  spec approvals = approvals_in(book)
  claim if missed_on(book[..count], approvals, name, day) {
    count > 0
      and account_in(book[..count], approvals, name) is some(account)
      and not account.is_exempt(day)
      and account.last_missed is some(latest)
      and day <= latest <= book[count - 1].date
  }

  if count == 0 { return }
  missed_only_outside_exemptions(book, count - 1, name_before(book[count - 1], name), day)
  prove can_follow(book[..count - 1], approvals, book[count - 1])
  account = account_in(book[..count], approvals, name) else return
  prove every exemption in exemptions_for(approvals, name) {
    fits_branching(account, Hardship { name, period: exemption.period, decision: :approved })
  } by {
    approval_fits_throughout(book, count, name, exemption)
  }
}

// Nothing is missed in a period that was approved for the family. For calls above the approval that
// follows from the approval covering the past, and for those below, from its being handed down.
proof fn family_exemption_lasts(book: [Entry], count: Int, name: Text, day: Date) {
  require is_sound(book, approvals_in(book)), 0 <= count <= book.size
  claim if approved_for_family(book[..count], name).any(period => period.covers(day)) {
    not missed_on(book[..count], approvals_in(book), name, day)
  }

  if count == 0 { return }
  family_exemption_lasts(book, count - 1, name_before(book[count - 1], name), day)
  missed_only_outside_exemptions(book, count, name, day)
  if book[count - 1].event is :hardship(hardship)
      and hardship.decision == :approved
      and hardship.name == name {
    exemption = Exemption { period: hardship.period, approved_at: count - 1 }
    keeps_own_exemption(book, count, name, exemption)
  } else if book[count - 1].event is :call(_)
      and approved_for_family(book[..count], name).first_where(period => period.covers(day))
        is some(period) {
    family_period_is_held(book, count, name, period)
  }
}

// Until the period is over, the household has an exemption for it that any division will hand down.
spec fn is_held_or_over(book: [Entry], count: Int, name: Text, period: Period) -> Bool {
  0 < count <= book.size
    and account_in(book[..count], approvals_in(book), name) is some(account)
    and ((period.last is some(last) and last < book[count - 1].date)
      or any exemption in account.exemptions {
        exemption.period == period and exemption.approved_at < count
      })
}

// The family's periods are worked out without looking at what divisions hand down. This ties them
// to the exemptions that the household really has.
proof fn family_period_is_held(book: [Entry], count: Int, name: Text, period: Period) {
  require is_sound(book, approvals_in(book)), 0 <= count <= book.size
  claim if approved_for_family(book[..count], name).has(period) {
    is_held_or_over(book, count, name, period)
  }

  if count == 0 { return }
  parent = name_before(book[count - 1], name)
  prove can_follow(book[..count - 1], approvals_in(book), book[count - 1])
  prove every before in approved_for_family(book[..count - 1], parent) {
    is_held_or_over(book, count - 1, parent, before)
  } by {
    family_period_is_held(book, count - 1, parent, before)
  }

  if book[count - 1].event is :hardship(hardship)
      and hardship.decision == :approved
      and hardship.name == name {
    exemption = Exemption { period: hardship.period, approved_at: count - 1 }
    prove approves(book, name, exemption)
    keeps_own_exemption(book, count, name, exemption)
  }
}

// A household has each exemption that is approved for it by name from the day that it exists, and
// only an ending changes it. That is why a late approval covers the past.
proof fn keeps_own_exemption(book: [Entry], count: Int, name: Text, approved: Exemption) {
  require is_sound(book, approvals_in(book)), 0 <= count <= book.size
  require approves(book, name, approved)
  claim if account_in(book[..count], approvals_in(book), name) is some(account) {
    account.exemptions.has(as_ended(book[..count], name, approved))
  }

  if count == 0 { return }
  prove can_follow(book[..count - 1], approvals_in(book), book[count - 1])
  keeps_own_exemption(book, count - 1, name, approved)
  approved_after_joining(book, count - 1, name, approved)
}

// One half of `exempt_just_as_approved`: no exemption is lost.
proof fn granted_is_held(book: [Entry], count: Int, name: Text, approved: Exemption) {
  require is_sound(book, approvals_in(book)), 0 <= count <= book.size

  spec past = book[..count]
  claim if account_in(past, approvals_in(book), name) is some(account)
      and is_granted(book, past, name, approved) {
    account.exemptions.has(as_ended(past, name, approved))
  }

  if count == 0 { return }
  if approves(book, name, approved) {
    keeps_own_exemption(book, count, name, approved)
    return
  }

  sound_so_far(past, approvals_in(book))
  granted_is_held(book, count - 1, name_before(book[count - 1], name), approved)
  granted_step(book, past, name, approved)
  newcomer_has_no_forebear(book[..count - 1], approvals_in(book), name)
}

// The other half: no exemption comes from nowhere.
proof fn held_is_granted(book: [Entry], count: Int, name: Text, held: Exemption) {
  require is_sound(book, approvals_in(book)), 0 <= count <= book.size

  spec past = book[..count]
  spec approved = as_approved(book, held)
  claim if account_in(past, approvals_in(book), name) is some(account)
      and account.exemptions.has(held) {
    is_granted(book, past, name, approved) and held == as_ended(past, name, approved)
  }

  if count == 0 { return }
  earlier = book[..count - 1]
  parent = name_before(book[count - 1], name)
  prove can_follow(earlier, approvals_in(book), book[count - 1])
  granted_step(book, past, name, approved)
  if approves(book, name, held) { approved_after_joining(book, count - 1, name, held) }
  account = account_in(earlier, approvals_in(book), parent) else return
  prove every before in account.exemptions {
    is_granted(book, earlier, parent, as_approved(book, before))
      and before == as_ended(earlier, parent, as_approved(book, before))
  } by {
    held_is_granted(book, count - 1, parent, before)
  }
}

// An approval is below the entry that made its household. So no ending from before a household
// existed can touch one of its own exemptions.
proof fn approved_after_joining(book: [Entry], count: Int, name: Text, approved: Exemption) {
  require is_sound(book, approvals_in(book)), 0 <= count <= book.size
  require approves(book, name, approved)
  claim account_in(book[..count], approvals_in(book), name) is not none
    or count < approved.approved_at
}

// An approval is checked where it's entered, but a household's branching is the same at any point.
proof fn approval_fits_throughout(book: [Entry], count: Int, name: Text, exemption: Exemption) {
  require is_sound(book, approvals_in(book)), 0 <= count <= book.size
  require approves(book, name, exemption)
  claim if account_in(book[..count], approvals_in(book), name) is some(account) {
    fits_branching(account, Hardship { name, period: exemption.period, decision: :approved })
  }

  at = exemption.approved_at
  branching_stays(book, approvals_in(book), min(at, count), max(at, count), name)
}

// No later entry changes when a household branched off, or the missed day that it inherited. That
// carries the check of an approval to any other place in the book.
proof fn branching_stays(book: [Entry], approvals: [Approval], start: Int, end: Int, name: Text) {
  require is_sound(book, approvals), 0 <= start <= end <= book.size
  claim if account_in(book[..start], approvals, name) is some(before) {
    account_in(book[..end], approvals, name) is some(after)
      and after.branched_on == before.branched_on
      and after.inherited_miss == before.inherited_miss
  }

  if start == end { return }
  branching_stays(book, approvals, start, end - 1, name)
}

// `is_granted` looks at the whole history at once. This restates it one entry at a time, which is
// how both halves go through the book.
proof fn granted_step(book: [Entry], past: [Entry], name: Text, exemption: Exemption) {
  require past.size > 0

  spec entry = past[past.size - 1]
  spec earlier = past[..past.size - 1]
  spec parent = name_before(entry, name)
  claim is_granted(book, past, name, exemption)
    == (approves(book, name, exemption)
      or (is_granted(book, earlier, parent, exemption)
        and (parent == name
          or reaches(as_ended(earlier, parent, exemption), earlier.size, entry.date))))
}

// A household that joins came from no other, so it can't be owed anyone else's exemption.
proof fn newcomer_has_no_forebear(past: [Entry], approvals: [Approval], name: Text) {
  require is_sound(past, approvals)
  claim if account_in(past, approvals, name) is none {
    every at in 0..=past.size { forebear(past, at, name) == name }
  }

  if past.size > 0 {
    newcomer_has_no_forebear(past[..past.size - 1], approvals, name)
  }
}

// Takes the last entry off a sound history, for the step back in `granted_is_held`.
proof fn sound_so_far(past: [Entry], approvals: [Approval]) {
  require past.size > 0, is_sound(past, approvals)

  spec earlier = past[..past.size - 1]
  claim is_sound(earlier, approvals) and can_follow(earlier, approvals, past[past.size - 1])
}
