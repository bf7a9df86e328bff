// Shares a balance among the households that come of a division.
part shares_claims

import ./amounts { HalfDays }

pub const max_weight = 1000

pub type Weight = Int where 0 <= it <= max_weight

// What the original household keeps, and what each new one is given.
pub data Shares { kept: HalfDays, given: List<HalfDays> }

// Returns weight / whole of the total, to the nearest half day. A tie goes toward zero.
fn portion(total: HalfDays, weight: Weight, whole: Int) -> HalfDays {
  require weight <= whole
  claim min(total, 0) <= result <= max(total, 0)
  claim result == nearest(total, weight, whole)

  if weight == 0 { return 0 }
  size = (2 * total.abs() * weight + whole - 1) / (2 * whole)
  if total < 0 { -size } else { size }
}

// Each new household in turn takes its portion of what is left, and the original keeps the rest.
//
// Unlike the method of largest remainders, this never gives a larger share of a smaller total. That
// matters because an exemption that is approved late lowers a total that was already shared.
pub fn share_out(total: HalfDays, kept_weight: Weight, weights: [Weight]) -> Shares {
  claim result.given.size == weights.size
  claim result.kept + result.given.sum() == total

  // A debt is never made into days in hand for one and a larger debt for another.
  claim min(total, 0) <= result.kept <= max(total, 0)
  claim every share in result.given { min(total, 0) <= share <= max(total, 0) }

  // The shares follow the weights.
  claim result.kept == left_after(total, kept_weight, weights, weights.size)
  claim every at, share in result.given { share == share_at(total, kept_weight, weights, at) }

  var shares = Shares { kept: total, given: [] }
  var whole = kept_weight + weights.sum(weight => Int(weight))
  for at, weight in weights {
    invariant whole == weight_from(kept_weight, weights, at)
    invariant shares.kept == left_after(total, kept_weight, weights, at)

    share = portion(shares.kept, weight, whole)
    shares.given.push(share)
    shares.kept -= share
    whole -= weight
  }

  shares
}
