// Whether a household may collect a product, and if it's suspended, what gets the right back.
import ./amounts { HalfDays, Quantity }
import ./calendar { Date }
import ./entries { Product }
import ./household { Household }
import ./tally { Left }

// A suspension shows even out of season, so that it can be settled before the forest opens.
pub type Right = allowed | out_of_season | suspended(to_settle: HalfDays) | away

pub fn right_to(product: Product, household: Household, date: Date) -> Right {
  claim (result is :away) == household.is_away
  claim (result is :allowed)
    == (not household.is_away
      and product.season.covers(date)
      and is_within_limit(product, household.owed))
  claim (result is :suspended(_))
    == (not household.is_away and not is_within_limit(product, household.owed))

  // Settling what the notice asks for lifts the suspension, and half a day less doesn't.
  claim if result is :suspended(to_settle) {
    is_within_limit(product, household.owed - to_settle)
      and not is_within_limit(product, household.owed - to_settle + 1)
  }

  // Nobody is suspended without a duty from outside their exemptions, or a share in a division.
  claim if result is :suspended(_) {
    any posting in household.history {
      posting.shared > 0 or (posting.due > 0 and not household.is_exempt(posting.source.date))
    }
  }

  if household.is_away { return :away }
  if product.limit is some(limit) and household.owed > limit {
    return :suspended(household.owed - limit)
  }

  if product.season.covers(date) { :allowed } else { :out_of_season }
}

spec fn is_within_limit(product: Product, owed: Int) -> Bool {
  if product.limit is some(limit) { owed <= limit } else { true }
}

// A collection that is over has the part of it that was beyond what was left.
pub type Verdict = away | suspended | closed | over(by: Quantity) | allowed

pub fn verdict_on(quantity: Quantity, right: Right, left: Left?) -> Verdict {
  match right {
    :away => :away
    :suspended(_) => :suspended
    :out_of_season => :closed
    :allowed if left is some(capped) and quantity > capped.quantity =>
      :over(quantity - capped.quantity)
    :allowed => :allowed
  }
}
