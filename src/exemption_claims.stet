// What members are promised about hardship, across any number of divisions. These are stated of the
// accounts in meaning.stet, which Book.register_on is proved to give. None of this runs.
part exemption_terms, exemption_lemmas

import ./book { Book, Judged }
import ./calendar { Date, Period }
import ./entries { Approval, Call, Entry, Exemption, Hardship, Product }
import ./household { Posting, Source }
import ./meaning {
  Account, account_in, added_by_call, after_ending, approvals_in, approves, can_follow,
  exemptions_for, fits_branching, is_called, is_sound, name_before, rules_in, worth_of,
}
import ./rights { right_to }
import ./shares { less_gives_no_more, shares_are_within_total }

// A household has an exemption exactly when the book approves it, either for the household itself,
// or for one that it came from and it was handed down at each division since. It has the days that
// were approved, up to any ending.
pub proof fn exempt_just_as_approved(book: Book, count: Int, name: Text) {
  require 0 <= count <= book.entries.size

  spec past = book.entries[..count]
  spec account = account_in(past, approvals_in(book.entries), name)
  claim every approved: Exemption {
    if account is some(member) and is_granted(book.entries, past, name, approved) {
      member.exemptions.has(as_ended(past, name, approved))
    }
  } by {
    granted_is_held(book.entries, count, name, approved)
  }

  claim every held: Exemption {
    if account is some(member) and member.exemptions.has(held) {
      approved = as_approved(book.entries, held)
      is_granted(book.entries, past, name, approved) and held == as_ended(past, name, approved)
    }
  } by {
    held_is_granted(book.entries, count, name, held)
  }
}

// Nothing is ever due for a day that the book approves for the household, wherever that approval
// is, unless the exemption was ended above the call.
pub proof fn nothing_due_unless_ended_above(
  book: Book,
  date: Date,
  name: Text,
  approved: Exemption,
) {
  require approves(book.entries, name, approved)
  claim every posting: Posting {
    if book.register_on(date).households.get(name) is some(household)
        and household.history.has(posting) {
      Source { index, date: day } = posting.source
      posting.due == 0
        or not approved.period.covers(day)
        or (index < book.entries.size
          and is_ended_before(book.entries[..index], name, approved, day))
    }
  } by {
    if posting.source.index < book.entries.size {
      keeps_own_exemption(book.entries, posting.source.index, name, approved)
    }
  }
}

// A household never has a share of a duty that was missed on a day of its own exemption, whoever
// was called.
pub proof fn nothing_missed_while_exempt(book: Book, date: Date, name: Text, day: Date) {
  spec past = book.up_to(date)
  spec approvals = approvals_in(book.entries)
  claim if account_in(past, approvals, name) is some(account) and account.is_exempt(day) {
    not missed_on(past, approvals, name, day)
  }

  missed_only_outside_exemptions(book.entries, past.size, name, day)
}

// If an exemption was approved for a family before it divided, none of the resulting households
// misses a duty during it, or has a share of one, until it's ended for that household.
pub proof fn nothing_missed_while_family_exempt(book: Book, date: Date, name: Text, day: Date) {
  spec past = book.up_to(date)
  claim if approved_for_family(past, name).any(period => period.covers(day)) {
    not missed_on(past, approvals_in(book.entries), name, day)
  }

  family_exemption_lasts(book.entries, past.size, name, day)
}

// Nobody is suspended unless their unexcused duties alone are over the limit, so a share in a
// division is no way around an exemption: its own, or one that was approved for its family before
// it divided.
pub proof fn suspended_only_for_unexcused_duties(
  book: Book,
  date: Date,
  name: Text,
  product: Product,
) {
  spec past = book.up_to(date)
  claim if book.register_on(date).households.get(name) is some(household)
      and right_to(product, household, date) is :suspended(_) {
    excused = own_and_family_periods(past, name, household.exemptions)
    product.limit is some(limit)
      and unexcused_duties(past, approvals_in(book.entries), name, excused) > limit
  }

  owes_only_unexcused_duties(book.entries, past.size, name)
}

// No collection is marked suspended unless the unexcused duties above it are over the limit.
pub proof fn collection_suspended_only_for_unexcused_duties(
  book: Book,
  days: Period,
  judged: Judged,
) {
  require judged.source.index < book.entries.size

  spec past = book.entries[..judged.source.index]
  spec approvals = approvals_in(book.entries)
  spec name = judged.collection.name
  claim if book.collections_in(days).has(judged) and judged.verdict == :suspended {
    account_in(past, approvals, name) is some(account)
      and rules_in(past).products.get(judged.collection.product) is some(product)
      and product.limit is some(limit)
      and unexcused_duties(
        past,
        approvals,
        name,
        own_and_family_periods(past, name, account.exemptions),
      ) > limit
  }

  owes_only_unexcused_duties(book.entries, past.size, name)
}

// Whether a household was called during an exemption makes no difference to any account, ever: not
// to its own, and not to the shares of its branches. So it leads to no suspension.
pub proof fn exempt_duties_change_nothing(
  past: [Entry],
  other: [Entry],
  approvals: [Approval],
  name: Text,
) {
  require differ_only_in_exempt_duties(past, other, approvals)
  claim account_in(other, approvals, name) == account_in(past, approvals, name)
  claim rules_in(other) == rules_in(past)

  entry = past.last() else return
  at = past.size - 1
  exempt_duties_change_nothing(past[..at], other[..at], approvals, name_before(entry, name))
}

// More approvals never leave any household owing more, on any day.
pub proof fn approving_never_adds_to_a_debt(
  past: [Entry],
  fewer: [Approval],
  more: [Approval],
  name: Text,
) {
  require every approval in fewer { more.has(approval) }
  claim is_no_worse(account_in(past, more, name), account_in(past, fewer, name))

  entry = past.last() else return
  earlier = past[..past.size - 1]
  parent = name_before(entry, name)
  approving_never_adds_to_a_debt(earlier, fewer, more, parent)
  prove every exemption in exemptions_for(fewer, name) { exemptions_for(more, name).has(exemption) }
  if entry.event is :divide(division)
      and account_in(earlier, more, parent) is some(better)
      and account_in(earlier, fewer, parent) is some(worse) {
    less_gives_no_more(
      better.owed,
      worse.owed,
      division.original.weight,
      division.branches.map(branch => branch.weight),
    )
  }
}
