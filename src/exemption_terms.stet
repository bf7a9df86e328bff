// The terms that the promises about hardship are stated in. None of this runs.
part of exemption_claims

// Which exemptions a household is granted

// The book approves the exemption for this household, or for one that it came from and that handed
// it down.
spec fn is_granted(book: [Entry], past: [Entry], name: Text, exemption: Exemption) -> Bool {
  any at in 0..=past.size {
    approves(book, forebear(past, at, name), exemption)
      and is_handed_down(past, at, name, exemption)
  }
}

// At each division that led to the household, from this entry on, what was left of the exemption
// was in force, or was still to come and had been approved.
spec fn is_handed_down(past: [Entry], at: Int, name: Text, exemption: Exemption) -> Bool {
  every i in max(at, 0)..past.size {
    parent = forebear(past, i, name)
    parent == forebear(past, i + 1, name)
      or reaches(as_ended(past[..i], parent, exemption), i, past[i].date)
  }
}

// The exemption passes through a division that is at this index and on this day.
spec fn reaches(exemption: Exemption, at: Int, date: Date) -> Bool {
  if date < exemption.period.first {
    exemption.approved_at < at
  } else {
    exemption.period.covers(date)
  }
}

// The household that this one was part of, before the entries from this one on.
spec fn forebear(past: [Entry], at: Int, name: Text) -> Text {
  if at < 0 or at >= past.size { return name }
  forebear(past[..past.size - 1], at, name_before(past[past.size - 1], name))
}

// The exemption with the period that its approval gave it.
spec fn as_approved(book: [Entry], held: Exemption) -> Exemption {
  some(Entry { event: :hardship(hardship), .. }) = book.get(held.approved_at) else return held
  Exemption { ..held, period: hardship.period }
}

// What those entries leave of an approved exemption.
spec fn as_ended(past: [Entry], name: Text, approved: Exemption) -> Exemption {
  claim result.approved_at == approved.approved_at and result.period.first == approved.period.first
  claim past.size > approved.approved_at or result == approved
  claim every day: Date {
    result.period.covers(day)
      == (approved.period.covers(day) and not is_ended_before(past, name, approved, day))
  }

  entry = past.last() else return approved
  earlier = past[..past.size - 1]
  before = as_ended(earlier, name_before(entry, name), approved)
  if entry.event is :end_exemption(ender, last) and ender == name {
    after_ending(before, earlier.size, last)
  } else {
    before
  }
}

// An entry below the approval gave the exemption an earlier last day than this one, for the
// household or for one that it came from while it was still part of it.
spec fn is_ended_before(past: [Entry], name: Text, approved: Exemption, day: Date) -> Bool {
  entry = past.last() else return false
  earlier = past[..past.size - 1]
  is_ended_before(earlier, name_before(entry, name), approved, day)
    or (entry.event is :end_exemption(ender, last)
      and ender == name
      and approved.approved_at < earlier.size
      and approved.period.covers(last)
      and last < day)
}

// Which duties count against it

// On that day, a call added to the balance of this household, or of one that it came from while it
// was part of it.
spec fn missed_on(past: [Entry], approvals: [Approval], name: Text, day: Date) -> Bool {
  entry = past.last() else return false
  earlier = past[..past.size - 1]
  missed_on(earlier, approvals, name_before(entry, name), day)
    or (entry.date == day
      and entry.event is :call(call)
      and account_in(earlier, approvals, name) is some(account)
      and added_by_call(name, account, day, call, worth_of(call, rules_in(earlier))) > 0)
}

// Adds up every call to this household, and to those that it came from while it was part of them,
// that fell outside both these periods and the exemptions of the one that was called.
spec fn unexcused_duties(
  past: [Entry],
  approvals: [Approval],
  name: Text,
  excused: [Period],
) -> Int {
  claim result >= 0

  entry = past.last() else return 0
  earlier = past[..past.size - 1]
  before = unexcused_duties(earlier, approvals, name_before(entry, name), excused)
  if entry.event is :call(call)
      and is_called(call, name)
      and account_in(earlier, approvals, name) is some(account)
      and not account.is_exempt(entry.date)
      and not excused.any(period => period.covers(entry.date)) {
    before + worth_of(call, rules_in(earlier))
  } else {
    before
  }
}

// The periods of the exemptions that the household has, and those that were approved for its
// family.
spec fn own_and_family_periods(past: [Entry], name: Text, exemptions: [Exemption]) -> [Period] {
  exemptions.map(exemption => exemption.period) + approved_for_family(past, name)
}

// The periods that were approved for this household, or for one that it came from while it was
// still part of it, less what was ended for any of those. This doesn't look at what a division
// hands down.
spec fn approved_for_family(past: [Entry], name: Text) -> [Period] {
  entry = past.last() else return []
  before = approved_for_family(past[..past.size - 1], name_before(entry, name))
  if entry.event is :hardship(hardship)
      and hardship.decision == :approved
      and hardship.name == name {
    before + [hardship.period]
  } else if entry.event is :end_exemption(ender, last) and ender == name {
    before.map(period => if period.covers(last) { Period { ..period, last } } else { period })
  } else {
    before
  }
}

// Comparing two histories

// Between these two histories, calls differ only in whether they name households that were exempt.
spec fn differ_only_in_exempt_duties(past: [Entry], other: [Entry], approvals: [Approval]) -> Bool {
  other.size == past.size and every at in 0..past.size {
    identical(past[at], other[at])
      or differs_only_for_exempt(past[..at], approvals, past[at], other[at])
  }
}

// The two entries are the same call, but for whether they name households that are exempt that day.
spec fn differs_only_for_exempt(
  past: [Entry],
  approvals: [Approval],
  entry: Entry,
  other: Entry,
) -> Bool {
  entry.event is :call(call)
    and other.event is :call(changed)
    and other.date == entry.date
    and changed.duty == call.duty
    and changed.worth == call.worth
    and changed.roll == call.roll
    and every name: Text {
      is_called(call, name) == is_called(changed, name)
        or (account_in(past, approvals, name) is some(account) and account.is_exempt(entry.date))
    }
}

// The first account owes no more than the second, and has all of its exemptions.
spec fn is_no_worse(account: Account?, than: Account?) -> Bool {
  better = account else return than is none
  worse = than else return false
  better.owed <= worse.owed
    and better.is_away == worse.is_away
    and every exemption in worse.exemptions { better.exemptions.has(exemption) }
}
