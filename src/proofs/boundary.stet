// The algebra behind the boundary's claims.
part of boundary

proof fn winnings_after_toss(heads: Int, tails: Int) {
  require heads >= 0 and tails >= 0

  claim winnings(heads + 1, tails) == 2 * (heads + 1) * winnings(heads, tails)
  claim winnings(heads, tails + 1) == 2 * (tails + 1) * winnings(heads, tails)
  claim factorial(heads + tails + 2) == (heads + tails + 2) * factorial(heads + tails + 1)
  claim winnings(heads, tails) >= 1
}

// Ville's inequality, by counting: from any tally, the share of futures with an alarm is at most
// the gambler's wealth.
proof fn alarms_are_bounded_by_wealth(error_rate: Int, heads: Int, tails: Int, left: Int) {
  require error_rate >= 0 and heads >= 0 and tails >= 0 and left >= 0
  decreases left

  claim false_alarms(error_rate, heads, tails, left) * 1_000_000 * factorial(heads + tails + 1)
    <= error_rate * winnings(heads, tails) * sequences(left)

  winnings_after_toss(heads, tails)
  if left > 0 and not is_lopsided(error_rate, heads, tails) {
    alarms_are_bounded_by_wealth(error_rate, heads + 1, tails, left - 1)
    alarms_are_bounded_by_wealth(error_rate, heads, tails + 1, left - 1)
    cancel(
      false_alarms(error_rate, heads, tails, left) * 1_000_000 * factorial(heads + tails + 1),
      error_rate * winnings(heads, tails) * sequences(left),
      heads + tails + 2,
    )
  }
}

proof fn cancel(a: Int, b: Int, factor: Int) {
  require factor > 0 and a * factor <= b * factor

  claim a <= b
}

proof fn toss_keeps_wealth_bound(wealth: Int, error_rate: Int, heads: Int, tails: Int) {
  require wealth >= 0 and heads >= 0 and tails >= 0
  require is_at_most_true_wealth(wealth, error_rate, heads, tails)

  claim is_at_most_true_wealth(
    wealth * 2 * (heads + 1) / (heads + tails + 2),
    error_rate,
    heads + 1,
    tails,
  )
  claim is_at_most_true_wealth(
    wealth * 2 * (tails + 1) / (heads + tails + 2),
    error_rate,
    heads,
    tails + 1,
  )

  winnings_after_toss(heads, tails)
  limit = wealth_per_ppm * error_rate * winnings(heads, tails)
  scale_rounding_down(
    wealth,
    factorial(heads + tails + 1),
    limit,
    2 * (heads + 1),
    heads + tails + 2,
  )
  scale_rounding_down(
    wealth,
    factorial(heads + tails + 1),
    limit,
    2 * (tails + 1),
    heads + tails + 2,
  )
}

proof fn scale_rounding_down(value: Int, unit: Int, limit: Int, up: Int, down: Int) {
  require value >= 0 and unit >= 0 and up >= 0 and down > 0 and value * unit <= limit

  claim (value * up / down) * (down * unit) <= limit * up

  mul_monotonic(value * up / down * down, value * up, unit)
}

proof fn goal_is_lopsided(wealth: Int, error_rate: Int, heads: Int, tails: Int) {
  require wealth >= goal and is_at_most_true_wealth(wealth, error_rate, heads, tails)

  claim is_lopsided(error_rate, heads, tails)
}

proof fn longer_lead_is_lopsided(error_rate: Int, rare: Int, common: Int) {
  require 0 <= rare <= common and is_lopsided(error_rate, rare, common)

  claim is_lopsided(error_rate, rare, common + 1)

  winnings_after_toss(rare, common)
}

proof fn more_uneven_is_lopsided(error_rate: Int, rare: Int, common: Int, moved: Int) {
  require error_rate >= 0 and 0 <= moved <= rare <= common and is_lopsided(error_rate, rare, common)
  decreases moved

  claim is_lopsided(error_rate, rare - moved, common + moved)

  if moved > 0 {
    winnings_after_toss(rare - 1, common)
    mul_monotonic(winnings(rare, common), winnings(rare - 1, common + 1), error_rate)
    more_uneven_is_lopsided(error_rate, rare - 1, common + 1, moved - 1)
  }
}
