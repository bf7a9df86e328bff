// The steps that prove the promises about hardship. Most go back through the book one entry at a
// time, and follow a household into the one that it came from. None of this runs.
part of exemption_claims

// A household has just the exemptions that it was granted

// One half of `exempt_just_as_approved`: no exemption is lost.
proof fn granted_is_held(book: [Entry], count: Int, name: Text, approved: Exemption) {
  require is_sound(book, approvals_in(book)), 0 <= count <= book.size

  spec past = book[..count]
  claim if account_in(past, approvals_in(book), name) is some(account)
      and is_granted(book, past, name, approved) {
    account.exemptions.has(as_ended(past, name, approved))
  }

  if count == 0 { return }
  if approves(book, name, approved) {
    keeps_own_exemption(book, count, name, approved)
    return
  }

  sound_so_far(past, approvals_in(book))
  granted_is_held(book, count - 1, name_before(book[count - 1], name), approved)
  granted_step(book, past, name, approved)
  newcomer_has_no_forebear(book[..count - 1], approvals_in(book), name)
}

// The other half: no exemption comes from nowhere.
proof fn held_is_granted(book: [Entry], count: Int, name: Text, held: Exemption) {
  require is_sound(book, approvals_in(book)), 0 <= count <= book.size

  spec past = book[..count]
  spec approved = as_approved(book, held)
  claim if account_in(past, approvals_in(book), name) is some(account)
      and account.exemptions.has(held) {
    is_granted(book, past, name, approved) and held == as_ended(past, name, approved)
  }

  if count == 0 { return }
  earlier = book[..count - 1]
  parent = name_before(book[count - 1], name)
  prove can_follow(earlier, approvals_in(book), book[count - 1])
  granted_step(book, past, name, approved)
  if approves(book, name, held) { approved_after_joining(book, count - 1, name, held) }
  account = account_in(earlier, approvals_in(book), parent) else return
  prove every before in account.exemptions {
    is_granted(book, earlier, parent, as_approved(book, before))
      and before == as_ended(earlier, parent, as_approved(book, before))
  } by {
    held_is_granted(book, count - 1, parent, before)
  }
}

// A household has each exemption that is approved for it by name from the day that it exists, and
// only an ending changes it. That is why a late approval covers the past.
proof fn keeps_own_exemption(book: [Entry], count: Int, name: Text, approved: Exemption) {
  require is_sound(book, approvals_in(book)), 0 <= count <= book.size
  require approves(book, name, approved)
  claim if account_in(book[..count], approvals_in(book), name) is some(account) {
    account.exemptions.has(as_ended(book[..count], name, approved))
  }

  if count == 0 { return }
  prove can_follow(book[..count - 1], approvals_in(book), book[count - 1])
  keeps_own_exemption(book, count - 1, name, approved)
  approved_after_joining(book, count - 1, name, approved)
}

// `is_granted` looks at the whole history at once. This restates it one entry at a time, which is
// how both halves go through the book.
proof fn granted_step(book: [Entry], past: [Entry], name: Text, exemption: Exemption) {
  require past.size > 0

  spec entry = past[past.size - 1]
  spec earlier = past[..past.size - 1]
  spec parent = name_before(entry, name)
  claim is_granted(book, past, name, exemption)
    == (approves(book, name, exemption)
      or (is_granted(book, earlier, parent, exemption)
        and (parent == name
          or reaches(as_ended(earlier, parent, exemption), earlier.size, entry.date))))
}

// An approval is below the entry that made its household. So no ending from before a household
// existed can touch one of its own exemptions.
proof fn approved_after_joining(book: [Entry], count: Int, name: Text, approved: Exemption) {
  require is_sound(book, approvals_in(book)), 0 <= count <= book.size
  require approves(book, name, approved)
  claim account_in(book[..count], approvals_in(book), name) is not none
    or count < approved.approved_at
}

// A household that joins came from no other, so it can't be owed anyone else's exemption.
proof fn newcomer_has_no_forebear(past: [Entry], approvals: [Approval], name: Text) {
  require is_sound(past, approvals)
  claim if account_in(past, approvals, name) is none {
    every at in 0..=past.size { forebear(past, at, name) == name }
  }

  if past.size > 0 {
    newcomer_has_no_forebear(past[..past.size - 1], approvals, name)
  }
}

// Takes the last entry off a sound history, for the step back in `granted_is_held`.
proof fn sound_so_far(past: [Entry], approvals: [Approval]) {
  require past.size > 0, is_sound(past, approvals)

  spec earlier = past[..past.size - 1]
  claim is_sound(earlier, approvals) and can_follow(earlier, approvals, past[past.size - 1])
}

// It misses nothing during its own exemptions

// A missed day is never one of the household's exempt days. A branch's own approval is the hard
// case. It can't begin before the division, and `last_missed` rules out the division's own day.
proof fn missed_only_outside_exemptions(book: [Entry], count: Int, name: Text, day: Date) {
  require is_sound(book, approvals_in(book)), 0 <= count <= book.size

  spec approvals = approvals_in(book)
  claim if missed_on(book[..count], approvals, name, day) {
    count > 0
      and account_in(book[..count], approvals, name) is some(account)
      and not account.is_exempt(day)
      and account.last_missed is some(latest)
      and day <= latest <= book[count - 1].date
  }

  if count == 0 { return }
  missed_only_outside_exemptions(book, count - 1, name_before(book[count - 1], name), day)
  prove can_follow(book[..count - 1], approvals, book[count - 1])
  account = account_in(book[..count], approvals, name) else return
  prove every exemption in exemptions_for(approvals, name) {
    fits_branching(account, Hardship { name, period: exemption.period, decision: :approved })
  } by {
    approval_fits_throughout(book, count, name, exemption)
  }
}

// An approval is checked where it's entered, but a household's branching is the same at any point.
proof fn approval_fits_throughout(book: [Entry], count: Int, name: Text, exemption: Exemption) {
  require is_sound(book, approvals_in(book)), 0 <= count <= book.size
  require approves(book, name, exemption)
  claim if account_in(book[..count], approvals_in(book), name) is some(account) {
    fits_branching(account, Hardship { name, period: exemption.period, decision: :approved })
  }

  at = exemption.approved_at
  branching_stays(book, approvals_in(book), min(at, count), max(at, count), name)
}

// No later entry changes when a household branched off, or the missed day that it inherited. That
// carries the check of an approval to any other place in the book.
proof fn branching_stays(book: [Entry], approvals: [Approval], start: Int, end: Int, name: Text) {
  require is_sound(book, approvals), 0 <= start <= end <= book.size
  claim if account_in(book[..start], approvals, name) is some(before) {
    account_in(book[..end], approvals, name) is some(after)
      and after.branched_on == before.branched_on
      and after.inherited_miss == before.inherited_miss
  }

  if start == end { return }
  branching_stays(book, approvals, start, end - 1, name)
}

// It misses nothing during its family's exemptions

// Nothing is missed in a period that was approved for the family. For calls above the approval that
// follows from the approval covering the past, and for those below, from its being handed down.
proof fn family_exemption_lasts(book: [Entry], count: Int, name: Text, day: Date) {
  require is_sound(book, approvals_in(book)), 0 <= count <= book.size
  claim if approved_for_family(book[..count], name).any(period => period.covers(day)) {
    not missed_on(book[..count], approvals_in(book), name, day)
  }

  if count == 0 { return }
  family_exemption_lasts(book, count - 1, name_before(book[count - 1], name), day)
  missed_only_outside_exemptions(book, count, name, day)
  if book[count - 1].event is :hardship(hardship)
      and hardship.decision == :approved
      and hardship.name == name {
    exemption = Exemption { period: hardship.period, approved_at: count - 1 }
    keeps_own_exemption(book, count, name, exemption)
  } else if book[count - 1].event is :call(_)
      and approved_for_family(book[..count], name).first_where(period => period.covers(day))
        is some(period) {
    family_period_is_held(book, count, name, period)
  }
}

// Until the period is over, the household has an exemption for it that any division will hand down.
spec fn is_held_or_over(book: [Entry], count: Int, name: Text, period: Period) -> Bool {
  0 < count <= book.size
    and account_in(book[..count], approvals_in(book), name) is some(account)
    and ((period.last is some(last) and last < book[count - 1].date)
      or any exemption in account.exemptions {
        exemption.period == period and exemption.approved_at < count
      })
}

// The family's periods are worked out without looking at what divisions hand down. This ties them
// to the exemptions that the household really has.
proof fn family_period_is_held(book: [Entry], count: Int, name: Text, period: Period) {
  require is_sound(book, approvals_in(book)), 0 <= count <= book.size
  claim if approved_for_family(book[..count], name).has(period) {
    is_held_or_over(book, count, name, period)
  }

  if count == 0 { return }
  parent = name_before(book[count - 1], name)
  prove can_follow(book[..count - 1], approvals_in(book), book[count - 1])
  prove every before in approved_for_family(book[..count - 1], parent) {
    is_held_or_over(book, count - 1, parent, before)
  } by {
    family_period_is_held(book, count - 1, parent, before)
  }

  if book[count - 1].event is :hardship(hardship)
      and hardship.decision == :approved
      and hardship.name == name {
    exemption = Exemption { period: hardship.period, approved_at: count - 1 }
    prove approves(book, name, exemption)
    keeps_own_exemption(book, count, name, exemption)
  }
}

// It owes no more than the other duties

// Both promises about suspensions come from this.
proof fn owes_only_unexcused_duties(book: [Entry], count: Int, name: Text) {
  require is_sound(book, approvals_in(book)), 0 <= count <= book.size

  spec past = book[..count]
  spec approvals = approvals_in(book)
  claim if account_in(past, approvals, name) is some(account) {
    account.owed <= unexcused_duties(
      past,
      approvals,
      name,
      own_and_family_periods(past, name, account.exemptions),
    )
  }

  account = account_in(past, approvals, name) else return
  excused = own_and_family_periods(past, name, account.exemptions)
  prove every day: Date {
    not (excused.any(period => period.covers(day)) and missed_on(past, approvals, name, day))
  } by {
    missed_only_outside_exemptions(book, count, name, day)
    family_exemption_lasts(book, count, name, day)
  }

  owes_no_more_than_unexcused(past, approvals, name, excused)
}

// If nothing was missed in these periods, a balance is at most the duties outside them. Only a call
// adds to a debt, since no share is more than the whole.
proof fn owes_no_more_than_unexcused(
  past: [Entry],
  approvals: [Approval],
  name: Text,
  excused: [Period],
) {
  require is_sound(past, approvals)
  require every day: Date {
    not (excused.any(period => period.covers(day)) and missed_on(past, approvals, name, day))
  }

  claim if account_in(past, approvals, name) is some(account) {
    account.owed <= unexcused_duties(past, approvals, name, excused)
  }

  entry = past.last() else return
  earlier = past[..past.size - 1]
  parent = name_before(entry, name)
  owes_no_more_than_unexcused(earlier, approvals, parent, excused)
  if entry.event is :divide(division) and account_in(earlier, approvals, parent) is some(account) {
    shares_are_within_total(
      account.owed,
      division.original.weight,
      division.branches.map(branch => branch.weight),
    )
  }
}
