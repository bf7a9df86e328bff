// What members are promised about their allowances. These are stated of the terms in meaning.stet,
// which Book.left_on and Book.collections_in are proved to give. None of this runs.
import ./amounts { Quantity }
import ./book { Book }
import ./calendar { Date }
import ./entries { Approval, Cap, Collection, Entry }
import ./meaning {
  account_in, approvals_in, can_follow, collected_in, family_in, is_party, is_sound, left_in,
  name_before, verdict_in,
}
import ./rights { right_to }

// Where the day's notice shows what is left, that much or less is allowed as the day's next entry,
// and any more is over by the difference.
pub proof fn what_is_left_is_allowed(
  book: Book,
  date: Date,
  name: Text,
  product: Text,
  quantity: Quantity,
) {
  spec register = book.register_on(date)
  spec past = book.up_to(date)
  spec approvals = approvals_in(book.entries)
  spec collection = Collection { name, product, quantity }
  claim if register.households.get(name) is some(household)
      and register.products.get(product) is some(rule)
      and right_to(rule, household, date) == :allowed
      and book.left_on(date, register).get((name, product)) is some(left) {
    can_follow(past, approvals, Entry { date, event: :collect(collection) })
      and verdict_in(past, approvals, date, collection)
        == if quantity <= left.quantity { :allowed } else { :over(quantity - left.quantity) }
  }
}

// Each division since that day has all its households in the group, or none of them.
spec fn is_closed_under_divisions(group: Set<Text>, past: [Entry], start: Date) -> Bool {
  every entry in past {
    if start <= entry.date and entry.event is :divide(division) {
      every branch in division.branches {
        group.has(branch.name) == group.has(division.original.name)
      }
    }
  }
}

// Households share an allowance only if the period's divisions link them.
pub proof fn only_linked_households_share(
  past: [Entry],
  start: Date,
  group: Set<Text>,
  name: Text,
) {
  require is_closed_under_divisions(group, past, start)
  claim group.has(family_in(past, start, name)) == group.has(name)

  entry = past.last() else return
  parent = if entry.date < start { name } else { name_before(entry, name) }
  only_linked_households_share(past[..past.size - 1], start, group, parent)
}

// All the households of a division share one for the rest of the period, whatever follows.
pub proof fn linked_households_share(
  past: [Entry],
  approvals: [Approval],
  start: Date,
  at: Int,
  name: Text,
) {
  require is_sound(past, approvals), 0 <= at < past.size, start <= past[at].date
  claim if past[at].event is :divide(division) and is_party(division, name) {
    family_in(past, start, name) == family_in(past, start, division.original.name)
  }

  prove can_follow(past[..at], approvals, past[at])

  family_stays(past, approvals, start, at + 1, name)
}

// A collection counts in full for every household that shares with its own, even one that branched
// off afterwards, and for no other.
pub proof fn collections_count_for_the_family(
  past: [Entry],
  approvals: [Approval],
  start: Date,
  product: Text,
  family: Text,
  count: Int,
) {
  require is_sound(past, approvals), 0 <= count <= past.size
  claim collected_in(past[..count], start, product, family) == past[..count].sum(entry => {
    if start <= entry.date
        and entry.event is :collect(collection)
        and collection.product == product
        and family_in(past, start, collection.name) == family {
      Int(collection.quantity)
    } else {
      0
    }
  })

  if count == 0 { return }
  collections_count_for_the_family(past, approvals, start, product, family, count - 1)
  if past[count - 1].event is :collect(collection) {
    family_stays(past, approvals, start, count - 1, collection.name)
  }
}

// Dividing, leaving or returning leaves each household just what it had, and a branch what the
// original had.
pub proof fn family_changes_add_nothing(
  past: [Entry],
  entry: Entry,
  name: Text,
  product: Text,
  cap: Cap,
) {
  require entry.event is :divide(_) | :leave(_) | :come_back(_)
  claim left_in(past + [entry], entry.date, name, product, cap)
    == left_in(past, entry.date, name_before(entry, name), product, cap)
}

// A household that is a member keeps its family, since a branch always has a new name.
proof fn family_stays(past: [Entry], approvals: [Approval], start: Date, count: Int, name: Text) {
  require is_sound(past, approvals), 0 <= count <= past.size
  claim if account_in(past[..count], approvals, name) is not none {
    account_in(past, approvals, name) is not none
      and family_in(past, start, name) == family_in(past[..count], start, name)
  }

  if count == past.size { return }
  earlier = past[..past.size - 1]
  family_stays(earlier, approvals, start, count, name)
}
