// What members are promised about regaining a right. None of this runs.
import ./amounts { Amount, is_price_of }
import ./book { Book }
import ./calendar { Date }
import ./entries { Entry }
import ./meaning { Account, account_in, approvals_in, can_follow, rules_in }
import ./rights { right_to }

// The entry gives these half days for the household: as any member's extra work, or as their price.
spec fn settles(entry: Entry, name: Text, half_days: Int, past: [Entry], book: Book) -> Bool {
  match entry.event {
    :extra_work(turn, amount) => turn.credited == name
      and amount == half_days
      and account_in(past, approvals_in(book.entries), turn.worker.household) is not none
    :pay(payer, payment) =>
      payer == name and rules_in(past).fee is some(fee) and is_price_of(payment, half_days, fee)
    else => false
  }
}

// An entry that does what the day's notice asks is accepted after that day's entries, and leaves
// the household owing just the limit. An Amount is as many days as one entry may name.
pub proof fn remedy_regains_the_right(
  book: Book,
  date: Date,
  name: Text,
  product: Text,
  to_settle: Amount,
  remedy: Entry,
) {
  spec register = book.register_on(date)
  spec past = book.up_to(date)
  spec approvals = approvals_in(book.entries)
  claim if register.households.get(name) is some(household)
      and register.products.get(product) is some(rule)
      and right_to(rule, household, date) == :suspended(to_settle)
      and date <= remedy.date
      and settles(remedy, name, to_settle, past, book) {
    can_follow(past, approvals, remedy)
      and rules_in(past + [remedy]).products.get(product) == rule
      and account_in(past + [remedy], approvals, name) is some(account)
      and not account.is_away
      and rule.limit is some(limit)
      and account.owed == limit
  }

  // The remedy is one more step from the day's accounts.
  prove identical((past + [remedy])[..past.size], past)

  // It changes no rule.
  prove if settles(remedy, name, to_settle, past, book) {
    rules_in(past + [remedy]) == rules_in(past)
  }

  prove if settles(remedy, name, to_settle, past, book)
      and account_in(past, approvals, name) is some(before) {
    account_in(past + [remedy], approvals, name)
      == Account { ..before, owed: before.owed - to_settle }
  }
}
