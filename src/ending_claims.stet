// What members are promised about ending an exemption. These are stated of the accounts in
// meaning.stet, which Book.register_on is proved to give. None of this runs.
import ./calendar { Date }
import ./entries { Approval, Entry, Exemption }
import ./meaning { Account, account_in, can_follow, is_sound, name_before, rules_in }

// Where the first history ends this household's exemption, the other has only a request. That does
// nothing, and keeps the entries below it in their places. Both may also stop above that entry.
spec fn differ_only_in_ending(past: [Entry], other: [Entry], at: Int, ender: Text) -> Bool {
  other.size == past.size and every i in 0..past.size {
    if i == at {
      past[i].event is :end_exemption(name, _)
        and name == ender
        and other[i].event is :hardship(request)
        and request.decision == :pending
    } else {
      identical(past[i], other[i])
    }
  }
}

// Ending an exemption never makes anyone exempt on a day when they weren't, whatever follows it.
pub proof fn ending_exempts_nobody(
  past: [Entry],
  other: [Entry],
  approvals: [Approval],
  at: Int,
  ender: Text,
  name: Text,
  day: Date,
) {
  require differ_only_in_ending(past, other, at, ender)
  claim if account_in(past, approvals, name) is some(account) and account.is_exempt(day) {
    account_in(other, approvals, name) is some(without) and without.is_exempt(day)
  }

  ending_only_shortens(past, other, approvals, at, ender, name)
}

// Any other household that is already in the book has the same balance and exemptions, then and
// after any later entries.
pub proof fn ending_changes_no_other_account(
  past: [Entry],
  other: [Entry],
  approvals: [Approval],
  at: Int,
  ender: Text,
  name: Text,
) {
  require is_sound(past, approvals), differ_only_in_ending(past, other, at, ender)
  require 0 <= at < past.size, name != ender
  claim if account_in(past[..at], approvals, name) is not none {
    account_in(past, approvals, name) is not none
      and account_in(past, approvals, name) == account_in(other, approvals, name)
  }

  claim rules_in(past) == rules_in(other)

  count = past.size - 1
  if count == at { return }

  prove can_follow(past[..count], approvals, past[count])
  ending_changes_no_other_account(past[..count], other[..count], approvals, at, ender, name)
}

spec fn is_shortened(exemption: Exemption, from: Exemption) -> Bool {
  exemption.approved_at == from.approved_at
    and exemption.period.first == from.period.first
    and (from.period.last is none
      or (exemption.period.last is some(last) and from.period.last is some(end) and last <= end))
}

proof fn ending_only_shortens(
  past: [Entry],
  other: [Entry],
  approvals: [Approval],
  at: Int,
  ender: Text,
  name: Text,
) {
  require differ_only_in_ending(past, other, at, ender)
  claim if account_in(past, approvals, name) is some(account) {
    account_in(other, approvals, name) is some(without) and every exemption in account.exemptions {
      any from in without.exemptions { is_shortened(exemption, from) }
    }
  }

  entry = past.last() else return
  count = past.size - 1
  parent = name_before(entry, name)
  ending_only_shortens(past[..count], other[..count], approvals, at, ender, parent)
}
