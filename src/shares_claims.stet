// The rule for a division's shares, and what follows from it. None of this runs.
part of shares

// The whole number that is nearest to total * weight / whole, with a tie toward zero.
spec fn nearest(total: Int, weight: Int, whole: Int) -> Int {
  if weight <= 0 or whole <= 0 { return 0 }
  exact = total.abs() * weight
  size = exact / whole + if 2 * (exact % whole) > whole { 1 } else { 0 }
  if total < 0 { -size } else { size }
}

// The weight of the original and of the branches from this one on.
spec fn weight_from(kept_weight: Int, weights: [Weight], at: Int) -> Int {
  if 0 <= at <= weights.size { kept_weight + weights[at..].sum() } else { 0 }
}

// What is left of the total once so many branches have taken their shares.
pub spec fn left_after(total: Int, kept_weight: Int, weights: [Weight], count: Int) -> Int {
  if count <= 0 or count > weights.size { return total }
  left = left_after(total, kept_weight, weights, count - 1)
  left - nearest(left, weights[count - 1], weight_from(kept_weight, weights, count - 1))
}

// What this branch takes.
pub spec fn share_at(total: Int, kept_weight: Int, weights: [Weight], at: Int) -> Int {
  weight = weights.get(at) else return 0
  left = left_after(total, kept_weight, weights, at)
  nearest(left, weight, weight_from(kept_weight, weights, at))
}

// The share is at most so many roundings, of a quarter day each, from total * weight / whole.
spec fn is_near(share: Int, total: Int, weight: Int, whole: Int, roundings: Int) -> Bool {
  -roundings * whole <= 2 * (share * whole - total * weight) <= roundings * whole
}

// No household is further from its exact proportion than a quarter day for each branch.
pub proof fn shares_are_in_proportion(total: Int, kept_weight: Weight, weights: [Weight]) {
  spec whole = kept_weight + weights.sum()
  spec kept = left_after(total, kept_weight, weights, weights.size)
  claim is_near(kept, total, kept_weight, whole, weights.size)
  claim every at, weight in weights {
    is_near(share_at(total, kept_weight, weights, at), total, weight, whole, at + 1)
  } by {
    in_proportion_up_to(total, kept_weight, weights, at + 1)
  }

  in_proportion_up_to(total, kept_weight, weights, weights.size)
}

// A household whose weight is 0 gets nothing, unless it's an original that nobody takes over from.
pub proof fn no_weight_gets_nothing(total: Int, kept_weight: Weight, weights: [Weight]) {
  claim every at, weight in weights { weight > 0 or share_at(total, kept_weight, weights, at) == 0 }
  claim if kept_weight == 0 and weights.sum() > 0 {
    left_after(total, kept_weight, weights, weights.size) == 0
  }
}

// Lowering a total, as a late approval does, never raises anyone's share of it.
pub proof fn less_gives_no_more(less: Int, more: Int, kept_weight: Weight, weights: [Weight]) {
  require less <= more
  claim left_after(less, kept_weight, weights, weights.size)
    <= left_after(more, kept_weight, weights, weights.size)
  claim every at in 0..weights.size {
    share_at(less, kept_weight, weights, at) <= share_at(more, kept_weight, weights, at)
  } by {
    no_more_up_to(less, more, kept_weight, weights, at + 1)
  }

  no_more_up_to(less, more, kept_weight, weights, weights.size)
}

// No share is more than the total, or makes a debt out of days in hand.
pub proof fn shares_are_within_total(total: Int, kept_weight: Weight, weights: [Weight]) {
  claim left_after(total, kept_weight, weights, weights.size) <= max(total, 0)
  claim every at in 0..weights.size {
    share_at(total, kept_weight, weights, at) <= max(total, 0)
  } by {
    within_total_up_to(total, kept_weight, weights, at + 1)
  }

  within_total_up_to(total, kept_weight, weights, weights.size)
}

proof fn within_total_up_to(total: Int, kept_weight: Weight, weights: [Weight], count: Int) {
  require 0 <= count <= weights.size
  claim left_after(total, kept_weight, weights, count) <= max(total, 0)
  claim if count > 0 {
    share_at(total, kept_weight, weights, count - 1) <= max(total, 0)
  }

  if count > 0 {
    at = count - 1
    within_total_up_to(total, kept_weight, weights, at)
    left = left_after(total, kept_weight, weights, at)
    nearest_keeps_order(
      min(left, 0),
      max(left, 0),
      weights[at],
      weight_from(kept_weight, weights, at),
    )
  }
}

proof fn no_more_up_to(less: Int, more: Int, kept_weight: Weight, weights: [Weight], count: Int) {
  require less <= more, 0 <= count <= weights.size
  claim left_after(less, kept_weight, weights, count)
    <= left_after(more, kept_weight, weights, count)
  claim if count > 0 {
    share_at(less, kept_weight, weights, count - 1)
      <= share_at(more, kept_weight, weights, count - 1)
  }

  if count > 0 {
    at = count - 1
    no_more_up_to(less, more, kept_weight, weights, at)
    nearest_keeps_order(
      left_after(less, kept_weight, weights, at),
      left_after(more, kept_weight, weights, at),
      weights[at],
      weight_from(kept_weight, weights, at),
    )
  }
}

proof fn nearest_keeps_order(less: Int, more: Int, weight: Int, whole: Int) {
  require less <= more, 0 <= weight <= whole
  claim 0 <= nearest(more, weight, whole) - nearest(less, weight, whole) <= more - less
}

proof fn weight_steps(kept_weight: Weight, weights: [Weight], at: Int) {
  require 0 <= at < weights.size
  claim weight_from(kept_weight, weights, at)
    == weights[at] + weight_from(kept_weight, weights, at + 1)
  claim weight_from(kept_weight, weights, at + 1) >= 0
}

proof fn in_proportion_up_to(total: Int, kept_weight: Weight, weights: [Weight], count: Int) {
  require 0 <= count <= weights.size

  spec whole = kept_weight + weights.sum()
  spec rest = weight_from(kept_weight, weights, count)
  claim is_near(left_after(total, kept_weight, weights, count), total, rest, whole, count)
  claim if count > 0 {
    is_near(
      share_at(total, kept_weight, weights, count - 1),
      total,
      weights[count - 1],
      whole,
      count,
    )
  }

  if count > 0 {
    at = count - 1
    in_proportion_up_to(total, kept_weight, weights, at)
    weight_steps(kept_weight, weights, at)
    left = left_after(total, kept_weight, weights, at)
    left_weight = weight_from(kept_weight, weights, at)
    share = nearest(left, weights[at], left_weight)
    if left_weight > 0 {
      one_more_rounding(total, whole, left, left_weight, share, weights[at], at)
      one_more_rounding(total, whole, left, left_weight, left - share, rest, at)
    }
  }
}

// A rounded part of a rounded part of the total.
proof fn one_more_rounding(
  total: Int,
  whole: Int,
  left: Int,
  left_weight: Int,
  part: Int,
  weight: Int,
  roundings: Int,
) {
  require 0 <= weight <= left_weight, left_weight > 0, whole >= 0, roundings >= 0
  require is_near(left, total, left_weight, whole, roundings),
    is_near(part, left, weight, left_weight, 1)
  claim is_near(part, total, weight, whole, roundings + 1)

  // The part inherits only a fraction of the earlier error, and adds its own.
  prove (part * whole - total * weight) * left_weight
    == (left * whole - total * left_weight) * weight + (part * left_weight - left * weight) * whole
}
