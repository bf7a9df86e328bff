// The terms that the register's claims are stated in. None of this runs.
part of register

// What members are promised, which Register.apply claims outright

// Every turn on the roll is credited to a household that exists, and nobody's day is there twice.
// At a work day or a patrol, it lowers the balance of that household and of no other: the worker's
// own household doesn't come into it. A meeting is owed if nobody came for the household.
spec fn credits_each_turn_once(before: Register, after: Register, date: Date, call: Call) -> Bool {
  worth = (call.worth else before.worths.get(call.duty)) else return false
  has_no_worker_twice(call.roll)
    and (every turn in call.roll { before.households.has(turn.credited) })
    and every name, household in before.households {
      after.owed_by(name)
        == household.owed + added_by_call(name, account_of(household), date, call, worth)
    }
}

// The resulting households owe together just what the original did, and nobody else's balance
// moves.
spec fn gains_and_loses_no_days(before: Register, after: Register, division: Division) -> Bool {
  original = division.original.name
  branches = division.branches
  after.owed_by(original) + branches.sum(branch => after.owed_by(branch.name))
      == before.owed_by(original)
    and after.total_owed() == before.total_owed()
    and (every branch in branches { not before.households.has(branch.name) })
    and every name, household in before.households {
      name == original or after.owed_by(name) == household.owed
    }
}

// Each of them owes the share that its own weight gives.
spec fn divides_by_the_shares(before: Register, after: Register, division: Division) -> Bool {
  original = division.original
  total = before.owed_by(original.name)
  weights = division.branches.map(branch => branch.weight)
  after.owed_by(original.name) == left_after(total, original.weight, weights, weights.size)
    and every at, branch in division.branches {
      after.owed_by(branch.name) == share_at(total, original.weight, weights, at)
    }
}

// What a household owes, for claims. One that hasn't joined owes nothing.
pub spec fn Register.owed_by(self, name: Text) -> Int {
  if @households.get(name) is some(household) { household.owed } else { 0 }
}

spec fn Register.total_owed(self) -> Int { @households.values().sum(household => household.owed) }

// Steps of the proof that a register holds just what meaning.stet says

// The register has just the rules and the households that these entries and approvals give.
pub spec fn Register.follows(self, past: [Entry], approvals: [Approval]) -> Bool {
  @rules() == rules_in(past)
    and every name: Text { @account(name) == account_in(past, approvals, name) }
}

pub spec fn Register.rules(self) -> Rules {
  Rules {
    fee: @fee,
    worths: SpecMap.of(@worths),
    products: SpecMap.of(@products),
    allowances: SpecMap.of(@allowances),
  }
}

pub spec fn Register.approvals(self) -> [Approval] { @approved }

pub spec fn account_of(household: Household) -> Account {
  Account {
    owed: household.owed,
    is_away: household.is_away,
    exemptions: household.exemptions,
    branched_on: household.branched_on,
    last_missed: household.last_missed,
    inherited_miss: household.inherited_miss,
  }
}

pub spec fn Register.account(self, name: Text) -> Account? {
  if @households.get(name) is some(household) { account_of(household) } else { none }
}

// The entry did to each household just what it means, and nothing else.
spec fn accounts_match_entry(before: Register, after: Register, index: Int, entry: Entry) -> Bool {
  every name: Text {
    after.account(name) == account_after(
      before.account(name_before(entry, name)),
      index,
      entry,
      before.rules(),
      exemptions_for(before.approved, name),
      name,
    )
  }
}

// A division did just what it means to its own households, and nothing to any other.
spec fn accounts_match_division(
  before: Register,
  after: Register,
  source: Source,
  division: Division,
) -> Bool {
  parent = before.account(division.original.name) else return false
  every name: Text {
    if name == division.original.name or division.branches.any(branch => branch.name == name) {
      after.account(name) == after_division(
        parent,
        source.index,
        source.date,
        division,
        exemptions_for(before.approved, name),
        name,
      )
    } else {
      after.account(name) == before.account(name)
    }
  }
}

pub spec fn Register.can_hold_without_roll(self, call: Call) -> Bool {
  can_call(Call { ..call, roll: [] }, @rules(), name => @account(name))
}

// Something is due only if this account isn't exempt on the day, and is excused only if it is.
pub spec fn heeds(posting: Posting, account: Account?) -> Bool {
  day = posting.source.date
  (posting.due == 0 or (account is some(charged) and not charged.is_exempt(day)))
    and (not posting.is_excused or (account is some(excused) and excused.is_exempt(day)))
}

// Each posting was there before, or else is this entry's and heeds the exemptions as they stood.
spec fn heeds_exemptions(before: Register, after: Register, source: Source) -> Bool {
  after.approved == before.approved and every name, household in after.households {
    every posting in household.history {
      (before.households.get(name) is some(was) and was.history.has(posting))
        or (posting.source == source and heeds(posting, before.account(name)))
    }
  }
}
