type SmallWeight = Int where 0 <= it <= 5
type PartCount = Int where 1 <= it <= 12

fn all_shares(total: HalfDays, kept_weight: Weight, weights: [Weight]) -> List<HalfDays> {
  shares = share_out(total, kept_weight, weights)
  [shares.kept] + shares.given
}

expect all_shares(12, 3, [2, 1]) == [6, 4, 2]
expect all_shares(7, 0, [1, 0]) == [0, 7, 0]

test "of two equal households, the original has the odd half day, owed or in hand" {
  expect all_shares(5, 1, [1]) == [3, 2]
  expect all_shares(-5, 1, [1]) == [-3, -2]
}

test "equal shares differ by half a day at most" (total: i16, count: PartCount) {
  shares = all_shares(total, 1, List<Weight>.filled(count, 1))
  expect shares.all(a => shares.all(b => a - b <= 1))
}

test "shares that can be exact are exact" (unit: i16, kept_weight: Weight, weights: List<Weight>) {
  exact = [Int(unit) * kept_weight] + weights.map(weight => Int(unit) * weight)
  expect all_shares(exact.sum(), kept_weight, weights) == exact
}

test "a smaller total never gives anyone a larger share" (
  kept_weight: SmallWeight,
  others: List<SmallWeight>,
) {
  weights: List<Weight> = others.map(weight => Weight(weight))
  for total in -30..30 {
    larger = all_shares(total + 1, kept_weight, weights)
    for at, share in all_shares(total, kept_weight, weights) { expect share <= larger[at] }
  }
}
