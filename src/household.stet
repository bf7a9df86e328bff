// One household's account. Its balance can only change by a posting to its history.
import ./amounts { Amount, HalfDays }
import ./calendar { Date }

// Where an entry stands in the book, and its date.
pub data Source { index: Size, date: Date }

// What one entry did to one household.
pub data Posting {
  source: Source,
  due: HalfDays = 0,  // For a duty that it was called to.
  settled: HalfDays = 0,
  shared: HalfDays = 0,  // Taken on in a division, or if negative, handed over.
}

pub fn Posting.change(self) -> HalfDays { @due - @settled + @shared }

pub type Household {
  pub readonly is_away: Bool = false,
  pub readonly owed: HalfDays = 0,  // Negative when the household has days in hand.
  pub readonly history: List<Posting> = [],
}
  // The history accounts for every day that is owed.
  claim @owed == @history.sum(posting => posting.due - posting.settled + posting.shared)

pub fn Household.new() -> Household { Household {} }

fn Household.post(edit self, posting: Posting) {
  @owed += posting.change()
  @history.push(posting)
}

pub fn Household.set_away(edit self, is_away: Bool) { @is_away = is_away }

pub fn Household.settle(edit self, source: Source, settled: Amount) {
  @post(Posting { source, settled })
}

pub fn Household.add_share(edit self, source: Source, shared: HalfDays) {
  @post(Posting { source, shared })
}

// What one household was asked for at a call, and how many turns on the roll count for it.
pub data Part { worth: Amount, is_meeting: Bool, is_called: Bool, turns: Size }

pub fn Household.take_part(edit self, source: Source, part: Part) {
  is_expected = part.is_called and not @is_away
  if not is_expected and part.turns == 0 { return }
  due: HalfDays = if is_expected { part.worth } else { 0 }

  // Every turn of work counts, but coming to a meeting only settles that meeting.
  settled = if part.is_meeting { min(part.turns, 1) * due } else { part.turns * part.worth }
  @post(Posting { source, due, settled })
}
