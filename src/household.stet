// One household's account. Its balance can only change by a posting to its history.
import ./amounts { Amount, HalfDays }
import ./calendar { Date }
import ./entries { Exemption }
import ./meaning { after_ending }

// Where an entry stands in the book, and its date.
pub data Source { index: Size, date: Date }

// What one entry did to one household.
pub data Posting {
  source: Source,
  due: Amount = 0,           // For a duty that it was called to.
  is_excused: Bool = false,  // It was called, but is exempt.
  settled: Size = 0,
  shared: HalfDays = 0,  // Taken on in a division, or if negative, handed over.
}

pub fn Posting.change(self) -> HalfDays { @due - @settled + @shared }

pub type Household {
  // All of them are known from the start, even those that the committee approves later.
  pub readonly exemptions: List<Exemption>,
  pub readonly branched_on: Date? = none,
  pub readonly is_away: Bool = false,

  // The last day on which it missed a duty, or a household that it came from did. It's kept only to
  // become the `inherited_miss` of a branch.
  pub readonly last_missed: Date? = none,

  // What that day was when it branched off. A duty that was missed above the division is in the
  // branch's share, where the branch's own exemption can't reach it. So an approval for that day is
  // refused, or the branch could be suspended for a duty that fell during its exemption.
  pub readonly inherited_miss: Date? = none,

  pub readonly owed: HalfDays = 0,  // Negative when the household has days in hand.
  pub readonly history: List<Posting> = [],
}
  // The history accounts for every day that is owed.
  claim @owed == @history.sum(posting => posting.due - posting.settled + posting.shared)

  // Nothing is ever due for a day that an exemption covers.
  claim every posting in @history {
    every exemption in @exemptions {
      posting.due == 0 or not exemption.period.covers(posting.source.date)
    }
  }

pub fn Household.new(take exemptions: List<Exemption>) -> Household { Household { exemptions } }

// Returns a household that branches off from this one, with nothing posted to it yet. Besides its
// own exemptions, it has those of this one that pass through the division.
pub fn Household.branch(self, division: Source, take exemptions: List<Exemption>) -> Household {
  inherited = @exemptions.filter(exemption => passes_through(division, exemption))
  Household {
    exemptions: exemptions + inherited,
    branched_on: division.date,
    is_away: @is_away,
    last_missed: @last_missed,
    inherited_miss: @last_missed,
  }
}

// An exemption that begins after a division passes through it only if it was approved first.
fn passes_through(division: Source, exemption: Exemption) -> Bool {
  exemption.period.covers(division.date)
    or (division.date < exemption.period.first and exemption.approved_at < division.index)
}

pub fn Household.is_exempt(self, date: Date) -> Bool {
  claim result == any exemption in @exemptions { exemption.period.covers(date) }

  @exemptions.any(exemption => exemption.period.covers(date))
}

pub fn Household.can_end_exemption(self, index: Size, last: Date) -> Bool {
  @exemptions.any(exemption => is_ended_by(index, last, exemption))
}

// What is already in the history stands, so a duty that was excused stays so, even after that day.
pub fn Household.end_exemptions(edit self, index: Size, last: Date) {
  claim @exemptions == (old @exemptions).map(exemption => after_ending(exemption, index, last))

  for edit exemption in @exemptions {
    if is_ended_by(index, last, exemption) { exemption.period.last = last }
  }
}

// The entry at this index ends the exemptions that cover its last day and were approved above it.
fn is_ended_by(index: Size, last: Date, exemption: Exemption) -> Bool {
  exemption.period.covers(last) and exemption.approved_at < index
}

fn Household.post(edit self, posting: Posting) {
  proved require posting.due == 0 or not @is_exempt(posting.source.date)
  proved require not posting.is_excused or @is_exempt(posting.source.date)

  @owed += posting.change()
  @history.push(posting)
}

// The posting is empty, and is there to explain the gap in the history.
pub fn Household.set_away(edit self, source: Source, is_away: Bool) {
  @is_away = is_away
  @post(Posting { source })
}

pub fn Household.settle(edit self, source: Source, settled: Amount) {
  @post(Posting { source, settled })
}

pub fn Household.add_share(edit self, source: Source, shared: HalfDays) {
  @post(Posting { source, shared })
}

// What one household was asked for at a call, and how many turns on the roll count for it.
pub data Part { worth: Amount, is_meeting: Bool, is_called: Bool, turns: Size }

pub fn Household.take_part(edit self, source: Source, part: Part) {
  is_expected = part.is_called and not @is_away
  if not is_expected and part.turns == 0 { return }
  is_excused = is_expected and @is_exempt(source.date)
  due: Amount = if is_expected and not is_excused { part.worth } else { 0 }

  // Every turn of work counts, but coming to a meeting only settles that meeting.
  settled = if part.is_meeting { min(part.turns, 1) * due } else { part.turns * part.worth }
  if settled < due { @last_missed = source.date }
  @post(Posting { source, due, is_excused, settled })
}
