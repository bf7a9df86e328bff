// What a book's entries mean, worked out from the entries alone, with no register. The claims use
// it to say what a register has to hold. None of this runs.
//
// Throughout, `past` is the entries that have taken effect so far.
import ./amounts { Amount, Fee, is_price_of }
import ./calendar { Date, Period }
import ./entries {
  Allowance, Approval, Call, Cap, Collection, Division, Duty, Entry, Exemption, Hardship, Product,
  Turn,
}
import ./rights { Verdict }
import ./shares { left_after, share_at }

pub spec data Rules {
  fee: Fee?,
  worths: SpecMap<Duty, Amount>,
  products: SpecMap<Text, Product>,
  allowances: SpecMap<Text, Allowance>,
}

// The latest entry about each rule is the one in force.
pub spec fn rules_in(past: [Entry]) -> Rules {
  entry = past.last() else return Rules {
    fee: none,
    worths: SpecMap<Duty, Amount>(),
    products: SpecMap<Text, Product>(),
    allowances: SpecMap<Text, Allowance>(),
  }

  rules_after(rules_in(past[..past.size - 1]), entry)
}

pub spec fn rules_after(rules: Rules, entry: Entry) -> Rules {
  match entry.event {
    :set_fee(fee) => Rules { ..rules, fee }
    :set_worth(duty, worth) => Rules { ..rules, worths: rules.worths.with_entry(duty, worth) }
    :set_product(name, product) => Rules {
      ..rules,
      products: rules.products.with_entry(name, product),
    }
    :set_allowance(product, allowance) => Rules {
      ..rules,
      allowances: rules.allowances.with_entry(product, allowance),
    }
    else => rules
  }
}

// The hardships that the committee approved. Only these count before the day of their entry.
pub spec fn approvals_in(book: [Entry]) -> [Approval] {
  claim every approval: Approval {
    result.has(approval) == approves(book, approval.name, approval.exemption)
  }

  entry = book.last() else return []
  approved_at = book.size - 1
  earlier = approvals_in(book[..approved_at])
  if entry.event is :hardship(hardship) and hardship.decision == :approved {
    exemption = Exemption { period: hardship.period, approved_at }
    earlier + [Approval { name: hardship.name, exemption }]
  } else {
    earlier
  }
}

// The entry that the exemption points to approves its period for this household.
pub spec fn approves(book: [Entry], name: Text, exemption: Exemption) -> Bool {
  exemption.approved_at < book.size
    and book[exemption.approved_at].event is :hardship(hardship)
    and hardship.decision == :approved
    and hardship.name == name
    and hardship.period == exemption.period
}

pub spec fn exemptions_for(approvals: [Approval], name: Text) -> [Exemption] {
  claim every approval in approvals { approval.name != name or result.has(approval.exemption) }
  claim every exemption in result { approvals.has(Approval { name, exemption }) }

  approvals.filter(approval => approval.name == name).map(approval => approval.exemption)
}

// All that a household's standing depends on.
pub spec data Account {
  owed: Int = 0,
  is_away: Bool = false,
  exemptions: List<Exemption>,
  branched_on: Date? = none,
  last_missed: Date? = none,  // The last day that it missed a duty, or one that it came from did.
  inherited_miss: Date? = none,  // What that day was when it branched off.
}

pub spec fn Account.is_exempt(self, date: Date) -> Bool {
  any exemption in @exemptions { exemption.period.covers(date) }
}

// A household's account, or none if it hasn't joined or branched off yet.
pub spec fn account_in(past: [Entry], approvals: [Approval], name: Text) -> Account? {
  entry = past.last() else return none
  earlier = past[..past.size - 1]
  before = account_in(earlier, approvals, name_before(entry, name))
  account_after(
    before,
    earlier.size,
    entry,
    rules_in(earlier),
    exemptions_for(approvals, name),
    name,
  )
}

// The household that this one was part of before the entry: itself, unless it branches off here.
pub spec fn name_before(entry: Entry, name: Text) -> Text {
  if entry.event is :divide(division) and division.branches.any(branch => branch.name == name) {
    division.original.name
  } else {
    name
  }
}

// What the entry at this index does to a household. `before` is the account of the one that it was
// part of, and `approved` is the exemptions that the book approves for it by name.
pub spec fn account_after(
  before: Account?,
  index: Int,
  entry: Entry,
  rules: Rules,
  approved: [Exemption],
  name: Text,
) -> Account? {
  if entry.event is :join(joiner) and joiner == name { return Account { exemptions: approved } }

  account = try before
  match entry.event {
    :leave(leaver) if leaver == name => Account { ..account, is_away: true }
    :come_back(returner) if returner == name => Account { ..account, is_away: false }
    :divide(division) => after_division(account, index, entry.date, division, approved, name)
    :call(call) => after_call(
      account,
      entry.date,
      added_by_call(name, account, entry.date, call, worth_of(call, rules)),
    )
    :extra_work(turn, amount) if turn.credited == name => Account {
      ..account,
      owed: account.owed - amount,
    }
    :pay(payer, payment) if payer == name and rules.fee is some(fee) => Account {
      ..account,
      owed: account.owed - payment.units * 2 / (fee * 100),
    }
    :end_exemption(ender, last) if ender == name => Account {
      ..account,
      exemptions: account.exemptions.map(exemption => after_ending(exemption, index, last)),
    }
    else => account
  }
}

// The day becomes the last of an exemption that covers it and was approved above the entry.
pub spec fn after_ending(exemption: Exemption, index: Int, last: Date) -> Exemption {
  if exemption.period.covers(last) and exemption.approved_at < index {
    Exemption { ..exemption, period: Period { first: exemption.period.first, last } }
  } else {
    exemption
  }
}

// A branch takes its share, the exemptions that are in force on the day, and the later ones that
// were approved above the division. The original keeps the rest of the balance.
pub spec fn after_division(
  account: Account,
  index: Int,
  date: Date,
  division: Division,
  approved: [Exemption],
  name: Text,
) -> Account {
  original = division.original
  weights = division.branches.map(branch => branch.weight)
  if division.branches.find_where(branch => branch.name == name) is some(at) {
    inherited = account.exemptions.filter(exemption => {
      exemption.period.covers(date)
        or (exemption.period.first > date and exemption.approved_at < index)
    })

    Account {
      owed: share_at(account.owed, original.weight, weights, at),
      is_away: account.is_away,
      exemptions: approved + inherited,
      branched_on: date,
      last_missed: account.last_missed,
      inherited_miss: account.last_missed,
    }
  } else if name == original.name {
    Account { ..account, owed: left_after(account.owed, original.weight, weights, weights.size) }
  } else {
    account
  }
}

// A call that adds to a balance was missed.
pub spec fn after_call(account: Account, date: Date, added: Int) -> Account {
  Account {
    ..account,
    owed: account.owed + added,
    last_missed: if added > 0 { date } else { account.last_missed },
  }
}

// An accepted call always has a worth of its own, or a rule that gives it one.
pub spec fn worth_of(call: Call, rules: Rules) -> Amount {
  call.worth else rules.worths.get(call.duty) else 0
}

pub spec fn is_called(call: Call, name: Text) -> Bool {
  if call.called is :only(names) { names.has(name) } else { true }
}

pub spec fn added_by_call(name: Text, account: Account, date: Date, call: Call, worth: Int) -> Int {
  is_due = is_called(call, name) and not account.is_away and not account.is_exempt(date)
  due = if is_due { worth } else { 0 }
  turns = call.roll.count(turn => turn.credited == name)
  if call.duty != :meeting { due - turns * worth } else if turns == 0 { due } else { 0 }
}

// The household that this one was part of when the day `start` began. A newcomer is its own family.
pub spec fn family_in(past: [Entry], start: Date, name: Text) -> Text {
  entry = past.last() else return name
  earlier = past[..past.size - 1]
  family_in(earlier, start, if entry.date < start { name } else { name_before(entry, name) })
}

// The household has had a part in a division on that day or later.
pub spec fn has_divided(past: [Entry], start: Date, name: Text) -> Bool {
  entry = past.last() else return false
  has_divided(past[..past.size - 1], start, name)
    or (start <= entry.date and entry.event is :divide(division) and is_party(division, name))
}

pub spec fn is_party(division: Division, name: Text) -> Bool {
  name == division.original.name or division.branches.any(branch => branch.name == name)
}

// All that a family has collected of a product on that day or later, whatever the verdicts.
pub spec fn collected_in(past: [Entry], start: Date, product: Text, family: Text) -> Int {
  claim result >= 0

  entry = past.last() else return 0
  earlier = past[..past.size - 1]
  before = collected_in(earlier, start, product, family)
  if start <= entry.date
      and entry.event is :collect(collection)
      and collection.product == product
      and family_in(earlier, start, collection.name) == family {
    before + collection.quantity
  } else {
    before
  }
}

// What a household has left of a capped product on this day.
pub spec fn left_in(past: [Entry], date: Date, name: Text, product: Text, cap: Cap) -> Int {
  start = cap.cycle.start(date)
  max(cap.quantity - collected_in(past, start, product, family_in(past, start, name)), 0)
}

// The verdict that a collection gets as the next entry, or none if the book would refuse it.
pub spec fn verdict_in(
  past: [Entry],
  approvals: [Approval],
  date: Date,
  collection: Collection,
) -> Verdict? {
  account = try account_in(past, approvals, collection.name)
  product = try rules_in(past).products.get(collection.product)
  allowance = try rules_in(past).allowances.get(collection.product)
  if account.is_away { return :away }
  if product.limit is some(limit) and account.owed > limit { return :suspended }
  if not product.season.covers(date) { return :closed }
  cap = allowance.cap else return :allowed
  beyond = collection.quantity - left_in(past, date, collection.name, collection.product, cap)
  if beyond > 0 { :over(beyond) } else { :allowed }
}

pub spec fn is_in_order(entries: [Entry]) -> Bool {
  every i in 1..entries.size { entries[i - 1].date <= entries[i].date }
}

// Every entry makes sense after those above it.
pub spec fn is_sound(past: [Entry], approvals: [Approval]) -> Bool {
  every at in 0..past.size { can_follow(past[..at], approvals, past[at]) }
}

pub spec fn can_follow(past: [Entry], approvals: [Approval], entry: Entry) -> Bool {
  (past.is_empty() or past[past.size - 1].date <= entry.date)
    and makes_sense(past.size, entry, rules_in(past), name => account_in(past, approvals, name))
}

pub spec fn makes_sense(
  index: Int,
  entry: Entry,
  rules: Rules,
  account: fn(Text) -> Account?,
) -> Bool {
  match entry.event {
    :set_worth(_, _) | :set_fee(_) | :set_product(_, _) => true
    :set_allowance(product, allowance) => rules.products.has(product)
      and (rules.allowances.get(product)?.unit else allowance.unit) == allowance.unit
    :join(name) => account(name) is none
    :leave(name) => account(name) is some(leaver) and not leaver.is_away
    :come_back(name) => account(name) is some(returner) and returner.is_away
    :divide(division) => can_divide(division, account)
    :call(call) => can_call(call, rules, account)
    :extra_work(turn, _) => is_between_members(turn, account)
    :pay(name, payment) => account(name) is not none
      and rules.fee is some(fee)
      and any half_days: Amount { half_days > 0 and is_price_of(payment, half_days, fee) }
    :hardship(hardship) => account(hardship.name) is some(asker)
      and hardship.period.covers(hardship.period.first)
      and is_in_calendar_of(entry.date, hardship.period)
      and fits_branching(asker, hardship)
    :end_exemption(name, last) => account(name) is some(ender)
      and is_in_calendar_of(entry.date, Period { first: last, last })
      and any exemption in ender.exemptions {
        exemption.period.covers(last) and exemption.approved_at < index
      }
    :collect(collection) => account(collection.name) is not none
      and rules.products.has(collection.product)
      and rules.allowances.has(collection.product)
  }
}

// Neither end of the period has a year that is more than 40 from the entry's, either way.
spec fn is_in_calendar_of(date: Date, period: Period) -> Bool {
  every day in [period.first, period.last else period.first] {
    date.year - 40 <= day.year <= date.year + 40
  }
}

// A branch's own exemption doesn't reach the duties of the household that it came from. So it can't
// begin before the division, or be approved for a day on which one of those was missed.
pub spec fn fits_branching(asker: Account, hardship: Hardship) -> Bool {
  not (asker.branched_on is some(date) and hardship.period.first < date)
    and not (hardship.decision == :approved
      and asker.inherited_miss is some(day)
      and hardship.period.covers(day))
}

pub spec fn can_divide(division: Division, account: fn(Text) -> Account?) -> Bool {
  branches = division.branches
  account(division.original.name) is not none
    and not branches.is_empty()
    and (division.original.weight > 0 or any branch in branches { branch.weight > 0 })
    and every at, branch in branches {
      account(branch.name) is none and every i in 0..at { branches[i].name != branch.name }
    }
}

pub spec fn can_call(call: Call, rules: Rules, account: fn(Text) -> Account?) -> Bool {
  (call.worth is not none or rules.worths.has(call.duty))
    and (if call.called is :only(names) {
      every name in names { account(name) is some(called) and not called.is_away }
    } else {
      true
    })
    and is_sound_roll(call, account)
}

pub spec fn is_sound_roll(call: Call, account: fn(Text) -> Account?) -> Bool {
  has_no_worker_twice(call.roll) and every turn in call.roll {
    is_between_members(turn, account)
      and (call.duty != :meeting or turn.credited == turn.worker.household)
  }
}

// The roll would be sound if it were cut off above this turn, but not below it.
pub spec fn is_first_bad_turn(call: Call, at: Size, account: fn(Text) -> Account?) -> Bool {
  at < call.roll.size
    and is_sound_roll(Call { ..call, roll: call.roll[..at] }, account)
    and not is_sound_roll(Call { ..call, roll: call.roll[..at + 1] }, account)
}

spec fn is_between_members(turn: Turn, account: fn(Text) -> Account?) -> Bool {
  account(turn.worker.household) is not none and account(turn.credited) is not none
}

pub spec fn has_no_worker_twice(roll: [Turn]) -> Bool {
  every i in 0..roll.size {
    every j in 0..i { roll[i].worker != roll[j].worker }
  }
}
