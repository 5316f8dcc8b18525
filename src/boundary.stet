// How uneven a run of coin tosses has to be before it counts as evidence, if we look after every
// toss.
//
// Imagine a gambler who starts with the error rate as his wealth, and at each toss splits it
// between heads and tails in the proportion (heads so far + 1) : (tails so far + 1), at even odds.
// A tally is *lopsided* if it leaves him with 1 or more. With a fair coin his wealth can't be
// expected to grow, so the chance that the tally is ever lopsided is at most the error rate. That's
// Ville's inequality, and the test is Robbins's beta-binomial mixture.
part proofs/boundary

import ./percent { million }

// In parts per million.
pub type ErrorRate = Int where 1 <= it < million

// After n tosses the gambler has error_rate * winnings / (n + 1)! millionths.
pub spec fn is_lopsided(error_rate: Int, heads: Int, tails: Int) -> Bool {
  error_rate * winnings(heads, tails) >= 1_000_000 * factorial(heads + tails + 1)
}

pub spec fn winnings(heads: Int, tails: Int) -> Int {
  sequences(heads + tails) * factorial(heads) * factorial(tails)
}

pub spec fn factorial(n: Int) -> Int {
  claim result >= 1

  if n <= 0 { 1 } else { n * factorial(n - 1) }
}

// The number of ways that this many tosses can fall.
pub spec fn sequences(tosses: Int) -> Int {
  claim result >= 1

  if tosses <= 0 { 1 } else { 2 * sequences(tosses - 1) }
}

// The number of ways that `left` more tosses can fall so that the tally is lopsided at some point.
pub spec fn false_alarms(error_rate: Int, heads: Int, tails: Int, left: Int) -> Int {
  decreases left

  if is_lopsided(error_rate, heads, tails) { return sequences(left) }
  if left <= 0 { return 0 }
  false_alarms(error_rate, heads + 1, tails, left - 1)
    + false_alarms(error_rate, heads, tails + 1, left - 1)
}

// However long we go on looking after every toss, a fair coin raises a false alarm in no more than
// the error rate's share of the ways that it can fall.
pub proof fn peeking_is_safe(error_rate: ErrorRate, tosses: Size) {
  claim false_alarms(error_rate, 0, 0, tosses) * 1_000_000 <= error_rate * sequences(tosses)

  alarms_are_bounded_by_wealth(error_rate, 0, 0, tosses)
}

const wealth_per_ppm = 1_000_000_000
const goal = million * wealth_per_ppm

// The most uneven tally of the tosses so far that isn't yet lopsided. So a tally is lopsided if its
// rarer side came up fewer than `minority` times.
pub type Boundary {
  pub readonly error_rate: ErrorRate,
  pub readonly minority: Size,
  pub readonly majority: Size,
  // The gambler's wealth at this tally. It's rounded down, which can only delay an answer.
  wealth: Int where 0 <= it < goal,
}
  claim @minority <= @majority
  claim is_at_most_true_wealth(@wealth, @error_rate, @minority, @majority)
  claim @minority == 0 or is_lopsided(@error_rate, @minority - 1, @majority + 1)

spec fn is_at_most_true_wealth(wealth: Int, error_rate: Int, heads: Int, tails: Int) -> Bool {
  wealth * factorial(heads + tails + 1) <= wealth_per_ppm * error_rate * winnings(heads, tails)
}

pub proof fn beyond_is_lopsided(boundary: Boundary, rare: Int) {
  require 0 <= rare < boundary.minority

  claim is_lopsided(boundary.error_rate, rare, boundary.tosses() - rare)

  more_uneven_is_lopsided(
    boundary.error_rate,
    boundary.minority - 1,
    boundary.majority + 1,
    boundary.minority - 1 - rare,
  )
}

pub fn Boundary.new(error_rate: ErrorRate) -> Boundary {
  Boundary { error_rate, minority: 0, majority: 0, wealth: error_rate * wealth_per_ppm }
}

pub fn Boundary.tosses(self) -> Int { @minority + @majority }

// Moves the boundary on by one toss.
pub fn Boundary.advance(edit self) {
  claim @tosses() == old @tosses() + 1 and @error_rate == old @error_rate

  proof toss_keeps_wealth_bound(@wealth, @error_rate, @minority, @majority)
  if_majority = @wealth_after(@majority)
  if if_majority < goal {
    proof if @minority > 0 {
      longer_lead_is_lopsided(@error_rate, @minority - 1, @majority + 1)
    }

    @wealth = Int(if_majority)
    @majority += 1
  } else {
    proof goal_is_lopsided(if_majority, @error_rate, @minority, @majority + 1)
    @wealth = Int(@wealth_after(@minority))
    @minority += 1
  }
}

// The wealth if the next toss falls on a side that has come up `count` times.
fn Boundary.wealth_after(self, count: Size) -> i128 {
  i128(@wealth) * 2 * (count + 1) / (@tosses() + 2)
}
