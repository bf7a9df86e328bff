// The group's rules and households at one point in the book, and what each entry does to them.
part register_claims

import ./amounts { Amount, Fee, Rupees, days_bought }
import ./calendar { Date }
import ./entries {
  Allowance, Approval, Call, Collection, Division, Duty, Entry, Exemption, Hardship, Product, Turn,
  Worker,
}
import ./household { Household, Part, Posting, Source }
import ./meaning {
  Account, Rules, account_after, account_in, added_by_call, after_call, after_division,
  approvals_in, can_call, can_divide, exemptions_for, has_no_worker_twice, is_first_bad_turn,
  is_sound_roll, makes_sense, name_before, rules_after, rules_in, worth_of,
}
import ./problems { BadTurn, Problem }
import ./shares { left_after, share_at, share_out }

pub type Register {
  approved: List<Approval>,
  pub readonly households: Map<Text, Household> = Map(),
  pub readonly worths: Map<Duty, Amount> = Map(),
  pub readonly fee: Fee? = none,
  pub readonly products: Map<Text, Product> = Map(),
  pub readonly allowances: Map<Text, Allowance> = Map(),  // By the name of the product.
}

// Returns an empty register for a book. It takes the approved exemptions from the whole book at
// once, so that one that was approved late counts just as if it had been approved beforehand.
pub fn Register.new(entries: [Entry]) -> Register {
  claim result.approvals() == approvals_in(entries) and result.follows([], approvals_in(entries))
  claim result.households.is_empty()

  var approved = List<Approval>()
  for index, entry in entries {
    if entry.event is :hardship(hardship) and hardship.decision == :approved {
      exemption = Exemption { period: hardship.period, approved_at: index }
      approved.push(Approval { name: hardship.name, exemption })
    }
  }

  Register { approved }
}

// Applies the entry that is at this index in the book. If it fails, the entry may be partly
// applied, and the register has to be dropped.
pub fn Register.apply(edit self, index: Size, entry: Entry) {
  // The entry is accepted, and takes effect, just as meaning.stet says. The book's proofs rest on
  // this.
  claim succeeds == makes_sense(index, entry, (old self).rules(), name => (old self).account(name))
  claim if fails BadTurn(bad) {
    entry.event is :call(call)
      and (old self).can_hold_without_roll(call)
      and is_first_bad_turn(call, bad.at, name => (old self).account(name))
  }

  claim if fails Problem(_) and entry.event is :call(call) {
    not (old self).can_hold_without_roll(call)
  }

  claim if succeeds {
    heeds_exemptions(old self, self, Source { index, date: entry.date })
  }

  claim if succeeds { @rules() == rules_after((old self).rules(), entry) }
  claim if succeeds { accounts_match_entry(old self, self, index, entry) }

  // The rest are promises to members. Joining, leaving, returning and all the other entries leave
  // every balance as it was.
  claim if entry.event is not :call(_) | :divide(_) | :extra_work(_, _) | :pay(_, _) {
    every name: Text { @owed_by(name) == (old self).owed_by(name) }
  }

  // A day worked for a neighbor credits exactly one household.
  claim if succeeds and entry.event is :call(call) {
    credits_each_turn_once(old self, self, entry.date, call)
  }

  // When a household divides, the days owed are shared without any being gained or lost.
  claim if succeeds and entry.event is :divide(division) {
    gains_and_loses_no_days(old self, self, division)
      and divides_by_the_shares(old self, self, division)
  }

  // Extra work credits the one household that it was done for.
  claim if succeeds and entry.event is :extra_work(turn, amount) {
    @owed_by(turn.credited) == (old self).owed_by(turn.credited) - amount and every name: Text {
      name == turn.credited or @owed_by(name) == (old self).owed_by(name)
    }
  }

  // A payment settles exactly what it is worth at the fee of the day, for the payer alone.
  claim if succeeds and entry.event is :pay(payer, payment) {
    @fee is some(fee)
      and ((old self).owed_by(payer) - @owed_by(payer)) * fee * 50 == payment.units
      and every name: Text { name == payer or @owed_by(name) == (old self).owed_by(name) }
  }

  source = Source { index, date: entry.date }
  match entry.event {
    :set_worth(duty, worth) => @worths[duty] = worth
    :set_fee(fee) => @fee = fee
    :set_product(name, product) => @products[name] = product
    :set_allowance(product, allowance) => @set_allowance(product, allowance)
    :join(name) => @admit(name, Household.new(@exemptions_of(name)))
    :leave(name) => @set_away(source, name, true)
    :come_back(name) => @set_away(source, name, false)
    :divide(division) => @divide(source, division)
    :call(call) => @hold_call(source, call)
    :extra_work(turn, amount) => @credit_work(source, turn, amount)
    :pay(name, payment) => @take_payment(source, name, payment)
    :hardship(hardship) => @check_hardship(entry.date, hardship)
    :end_exemption(name, last) => @end_exemption(source, name, last)
    :collect(collection) => @check_collection(collection)
  }
}

fn Register.household(self, name: Str) -> edit Household fails Problem {
  @households.get(name) else fail Problem.unknown_household(name)
}

fn Register.exemptions_of(self, name: Str) -> List<Exemption> {
  claim result == exemptions_for(@approved, name)

  @approved.filter(approval => approval.name == name).map(approval => approval.exemption)
}

fn Register.set_allowance(edit self, product: Str, allowance: Allowance) {
  if not @products.has(product) { fail Problem.unknown_product(product) }
  if @allowances.get(product) is some(before) and before.unit != allowance.unit {
    fail Problem.unit_changed(product, before.unit)
  }

  @allowances[product] = allowance
}

fn Register.admit(edit self, name: Str, take household: Household) {
  if @households.has(name) { fail Problem.name_taken(name) }
  @households[name] = household
}

fn Register.set_away(edit self, source: Source, name: Str, is_away: Bool) {
  edit household = @household(name)
  if household.is_away == is_away {
    fail if is_away { Problem.away(name) } else { Problem.not_away(name) }
  }

  household.set_away(source, is_away)
}

fn Register.divide(edit self, source: Source, division: Division) {
  claim succeeds == can_divide(division, name => (old self).account(name))
  claim if succeeds {
    gains_and_loses_no_days(old self, self, division) and heeds_exemptions(old self, self, source)
  }

  claim if succeeds { divides_by_the_shares(old self, self, division) }
  claim if succeeds { accounts_match_division(old self, self, source, division) }

  original = division.original
  weights = division.branches.map(branch => branch.weight)
  if weights.is_empty() or (original.weight == 0 and weights.all(weight => weight == 0)) {
    fail Problem.no_shares
  }

  edit household = @household(original.name)
  spec parent = account_of(household)
  shares = share_out(household.owed, original.weight, weights)
  household.add_share(source, shares.kept - household.owed)
  for at, branch in division.branches {
    invariant @households.has(original.name) and @owed_by(original.name) == shares.kept
    invariant heeds_exemptions(old self, self, source)
    invariant @total_owed() == (old self).total_owed() - shares.given[at..].sum()
    invariant every name, before in old @households {
      @households.has(name) and (name == original.name or @owed_by(name) == before.owed)
    }

    invariant every i in 0..at {
      name = division.branches[i].name
      @households.has(name)
        and not (old @households).has(name)
        and @owed_by(name) == shares.given[i]
    }

    invariant @account(original.name) == Account { ..parent, owed: shares.kept }
    invariant every name: Text {
      if division.branches[..at].any(earlier => earlier.name == name) {
        @account(name) == after_division(
          parent,
          source.index,
          source.date,
          division,
          exemptions_for(@approved, name),
          name,
        )
      } else {
        name == original.name or @account(name) == (old self).account(name)
      }
    }

    var added = @household(original.name).branch(source, @exemptions_of(branch.name))
    added.add_share(source, shares.given[at])
    @admit(branch.name, added)
  }

  prove division.branches.map(branch => @owed_by(branch.name)) == shares.given
}

fn Register.hold_call(edit self, source: Source, call: Call) {
  claim succeeds == can_call(call, (old self).rules(), name => (old self).account(name))
  claim if fails BadTurn(bad) {
    (old self).can_hold_without_roll(call)
      and is_first_bad_turn(call, bad.at, name => (old self).account(name))
  }

  claim if fails Problem(_) { not (old self).can_hold_without_roll(call) }
  claim if succeeds {
    credits_each_turn_once(old self, self, source.date, call)
      and heeds_exemptions(old self, self, source)
  }

  claim if succeeds {
    every name: Text {
      @account(name) == (old self).account(name)
        .map(account => after_call(account, source.date, @owed_by(name) - account.owed))
    }
  }

  worth = call.worth else @worths.get(call.duty) else fail Problem.no_worth(call.duty)
  if call.called is :only(names) {
    for name in names {
      if @household(name).is_away { fail Problem.away(name) }
    }
  }

  @check_roll(call)
  turns = count_turns(call.roll)
  for name, edit household in @households {
    invariant every other, before in old @households {
      @households.has(other)
        and if _rest.has(other) {
          @households[other] == before
        } else {
          @households[other].owed
              == before.owed + added_by_call(other, account_of(before), source.date, call, worth)
            and account_of(@households[other])
              == after_call(account_of(before), source.date, @households[other].owed - before.owed)
            and every posting in @households[other].history {
              before.history.has(posting)
                or (posting.source == source and heeds(posting, account_of(before)))
            }
        }
    }

    household.take_part(source, Part {
      worth,
      is_meeting: call.duty == :meeting,
      is_called: call.called.includes(name),
      turns: turns.get(name) else 0,
    })
  }
}

fn Register.check_roll(self, call: Call) {
  claim succeeds == is_sound_roll(call, name => @account(name))
  claim if fails bad { is_first_bad_turn(call, bad.at, name => @account(name)) }

  var seen = Set<Worker>()
  for at, turn in call.roll {
    invariant every worker: Worker {
      seen.has(worker) == any earlier in 0..at { call.roll[earlier].worker == worker }
    }

    @check_turn(turn) catch problem { fail BadTurn { at, problem } }
    if not seen.add(turn.worker) {
      spec so_far = call.roll[..at + 1]
      prove any earlier in 0..at { so_far[earlier].worker == so_far[at].worker }
      fail BadTurn { at, problem: :counted_twice(turn.worker) }
    }

    if call.duty == :meeting and turn.is_stand_in() {
      fail BadTurn { at, problem: :stand_in_at_meeting(turn.worker) }
    }
  }
}

fn Register.check_turn(self, turn: Turn) {
  _ = @household(turn.worker.household)
  _ = @household(turn.credited)
}

fn count_turns(roll: [Turn]) -> Map<Text, Int> {
  claim every name: Text {
    (result.get(name) else 0) == roll.count(turn => turn.credited == name)
  }

  var turns = Map<Text, Int>()
  for turn in roll { turns.increment(turn.credited) }
  turns
}

fn Register.credit_work(edit self, source: Source, turn: Turn, amount: Amount) {
  @check_turn(turn)
  @household(turn.credited).settle(source, amount)
}

fn Register.take_payment(edit self, source: Source, name: Str, payment: Rupees) {
  fee = @fee else fail Problem.no_fee
  amount = days_bought(payment, fee) else fail Problem.uneven_payment(fee)
  @household(name).settle(source, amount)
}

fn Register.check_hardship(self, entered: Date, hardship: Hardship) {
  // This comes first, since a date from the other calendar can cause the mistakes below.
  period = hardship.period
  if period.first.is_far_from(entered)
      or (period.last is some(last) and last.is_far_from(entered)) {
    fail Problem.other_calendar
  }

  if period.last is some(last) and last < period.first { fail Problem.backward_period }

  // The duties of those days were another household's, and this exemption wouldn't reach them.
  household = @household(hardship.name)
  if household.branched_on is some(date) and period.first < date {
    fail Problem.before_branching(hardship.name, date)
  }

  // So was one that is entered above the division, on the division's own day.
  if hardship.decision == :approved
      and household.inherited_miss is some(date)
      and period.covers(date) {
    fail Problem.missed_before_branching(hardship.name, date)
  }
}

fn Register.end_exemption(edit self, source: Source, name: Str, last: Date) {
  if last.is_far_from(source.date) { fail Problem.ending_in_other_calendar }
  edit household = @household(name)
  if not household.can_end_exemption(source.index, last) { fail Problem.nothing_to_end(name, last) }
  household.end_exemptions(source.index, last)
}

// A collection that wasn't allowed still happened, so it's accepted.
fn Register.check_collection(self, collection: Collection) {
  _ = @household(collection.name)
  if not @products.has(collection.product) { fail Problem.unknown_product(collection.product) }
  if not @allowances.has(collection.product) { fail Problem.no_allowance(collection.product) }
}
