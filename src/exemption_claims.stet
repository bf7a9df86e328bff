// What members are promised about hardship, across any number of divisions. These are stated of the
// accounts in meaning.stet, which Book.register_on is proved to give. None of this runs.
import ./calendar { Period }
import ./entries { Entry, Hardship }
import ./meaning { account_in, approvals_in, can_follow, is_sound, name_before, periods_of }

// The household that this one was part of, before the entries from this one on.
spec fn forebear(past: [Entry], at: Int, name: Text) -> Text {
  if at < 0 or at >= past.size { return name }
  forebear(past[..past.size - 1], at, name_before(past[past.size - 1], name))
}

spec fn approves(book: [Entry], name: Text, period: Period) -> Bool {
  any entry in book {
    entry.event is :hardship(hardship)
      and hardship.decision == :approved
      and hardship.name == name
      and hardship.period == period
  }
}

// The period was in force at each division, from this entry on, that led to the household.
spec fn is_handed_down(past: [Entry], at: Int, name: Text, period: Period) -> Bool {
  every i in max(at, 0)..past.size {
    forebear(past, i, name) == forebear(past, i + 1, name) or period.covers(past[i].date)
  }
}

spec fn is_granted(book: [Entry], past: [Entry], name: Text, period: Period) -> Bool {
  any at in 0..=past.size {
    approves(book, forebear(past, at, name), period) and is_handed_down(past, at, name, period)
  }
}

// A household has an exemption exactly when the book approves it, either for the household itself,
// or for one that it came from and it was in force at each division since.
pub proof fn exempt_just_as_approved(book: [Entry], past: [Entry], name: Text, period: Period) {
  require is_sound(past, approvals_in(book))
  claim if account_in(past, approvals_in(book), name) is some(account) {
    account.exemptions.has(period) == is_granted(book, past, name, period)
  }

  approvals = approvals_in(book)
  entry = past.last() else return
  earlier = past[..past.size - 1]
  parent = name_before(entry, name)
  sound_so_far(past, approvals)
  exempt_just_as_approved(book, earlier, parent, period)
  granted_step(book, past, name, period)
  newcomer_has_no_forebear(earlier, approvals, name)
  prove periods_of(approvals, name).has(period) == approves(book, name, period)
  prove if approves(book, parent, period) { is_granted(book, earlier, parent, period) } by {
    prove forebear(earlier, earlier.size, parent) == parent
      and is_handed_down(earlier, earlier.size, parent, period)
  }
}

proof fn granted_step(book: [Entry], past: [Entry], name: Text, period: Period) {
  require past.size > 0

  spec entry = past[past.size - 1]
  spec earlier = past[..past.size - 1]
  spec parent = name_before(entry, name)
  claim is_granted(book, past, name, period)
    == (approves(book, name, period)
      or (is_granted(book, earlier, parent, period)
        and (parent == name or period.covers(entry.date))))

  prove forebear(past, past.size, name) == name and is_handed_down(past, past.size, name, period)
  prove every at in 0..past.size { forebear(past, at, name) == forebear(earlier, at, parent) }
  prove forebear(past, past.size - 1, name) == parent
  prove every at in 0..past.size {
    is_handed_down(past, at, name, period)
      == (is_handed_down(earlier, at, parent, period)
        and (parent == name or period.covers(entry.date)))
  }
}

proof fn newcomer_has_no_forebear(past: [Entry], approvals: [Hardship], name: Text) {
  require is_sound(past, approvals)
  claim if account_in(past, approvals, name) is none {
    every at in 0..=past.size { forebear(past, at, name) == name }
  }

  if past.size > 0 {
    sound_so_far(past, approvals)
    newcomer_has_no_forebear(past[..past.size - 1], approvals, name)
  }
}

proof fn sound_so_far(past: [Entry], approvals: [Hardship]) {
  require past.size > 0, is_sound(past, approvals)

  spec earlier = past[..past.size - 1]
  claim is_sound(earlier, approvals) and can_follow(earlier, approvals, past[past.size - 1])
}
