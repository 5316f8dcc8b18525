// How uneven a run of coin tosses has to be before it counts as evidence, if we look after every
// toss.
//
// Imagine a gambler who starts with the error rate as his wealth, and at each toss splits it
// between heads and tails in the proportion (heads so far + 1) : (tails so far + 1), at even odds.
// A tally is *lopsided* if it leaves him with 1 or more. With a fair coin his wealth can't be
// expected to grow, so the chance that the tally is ever lopsided is at most the error rate. That's
// Ville's inequality, and the test is Robbins's beta-binomial mixture.
import ./percent { million }

// In parts per million.
pub type ErrorRate = Int where 1 <= it < million

const wealth_per_ppm = 1_000_000_000
const goal = million * wealth_per_ppm

// The most uneven tally of the tosses so far that isn't yet lopsided. So a tally is lopsided if its
// rarer side came up fewer than `minority` times.
pub type Boundary {
  pub readonly error_rate: ErrorRate,
  pub readonly minority: Size,
  pub readonly majority: Size,
  // The gambler's wealth at this tally. It's rounded down, which can only delay an answer.
  wealth: Int where 0 <= it < goal,
}

pub fn Boundary.new(error_rate: ErrorRate) -> Boundary {
  Boundary { error_rate, minority: 0, majority: 0, wealth: error_rate * wealth_per_ppm }
}

pub fn Boundary.tosses(self) -> Int { @minority + @majority }

// Moves the boundary on by one toss.
pub fn Boundary.advance(edit self) {
  if_majority = @wealth_after(@majority)
  if if_majority < goal {
    @wealth = Int(if_majority)
    @majority += 1
  } else {
    @wealth = Int(@wealth_after(@minority))
    @minority += 1
  }
}

// The wealth if the next toss falls on a side that has come up `count` times.
fn Boundary.wealth_after(self, count: Size) -> i128 {
  i128(@wealth) * 2 * (count + 1) / (@tosses() + 2)
}
