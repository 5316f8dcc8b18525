// What the pairs so far say about the two commands: an interval for the median gap between them,
// which stays valid however often it's looked at, and the verdict that follows from it.
import ./boundary { Boundary, ErrorRate, beyond_is_lopsided, is_lopsided }
import ./percent { Percent, million }

pub table Side | label: Str {
  a            | "A"
  b            | "B"
}

pub fn Side.other(self) -> Side {
  if self is :a { :b } else { :a }
}

// How long a run took, in microseconds.
pub type Elapsed = Int where 1 <= it <= 1 << 53

// How much longer the slower run of a pair took, in millionths of the faster one. It's positive if
// B was the slower. Unlike B / A - 1, it only changes its sign if the commands swap places.
pub fn gap(a: Elapsed, b: Elapsed) -> Int {
  claim if result > 0 { b > a }
  claim if result < 0 { a > b }

  // Its size is right to a millionth, and is rounded toward 0.
  claim if b >= a { result * a <= (b - a) * 1_000_000 < (result + 1) * a }
  claim if a >= b { -result * b <= (a - b) * 1_000_000 < (-result + 1) * b }

  Int(i128(b - a) * million / min(a, b))
}

// Neither command gains by being called A.
pub proof fn gap_is_even_handed(a: Elapsed, b: Elapsed) { claim gap(a, b) == -gap(b, a) }

pub data Estimate { low: Int, median: Int, high: Int }

pub type Verdict = faster(Side) | equal

pub fn Estimate.verdict(self, margin: Percent) -> Verdict? {
  // A verdict holds for every value in the interval.
  claim every truth in @low..=@high {
    match result {
      some(:faster(:a)) => truth > margin.ppm
      some(:faster(:b)) => -truth > margin.ppm
      some(:equal) => truth <= margin.ppm and -truth <= margin.ppm
      none => true
    }
  }

  // An answer is only withheld while the interval reaches across an end of the margin.
  claim if result is none { @low <= margin.ppm < @high or @low < -margin.ppm <= @high }

  if @low > margin.ppm { return :faster(:a) }
  if @high < -margin.ppm { return :faster(:b) }
  if -margin.ppm <= @low and @high <= margin.ppm { return :equal }
  none
}

pub type Evidence {
  pub readonly gaps: List<Int>,  // in ascending order
  pub readonly boundary: Boundary,
}
  claim @gaps.is_sorted() and @gaps.size == @boundary.tosses()

// Whether it would be a lopsided tally for a coin if `count` of the pairs, or any fewer, fell on
// one side. Saying "or fewer" covers every way of breaking ties.
pub spec fn Evidence.is_too_few(self, count: Int) -> Bool {
  every rare in 0..=count { is_lopsided(@boundary.error_rate, rare, @gaps.size - rare) }
}

pub fn Evidence.new(error_rate: ErrorRate) -> Evidence {
  Evidence { gaps: [], boundary: Boundary.new(error_rate) }
}

pub fn Evidence.add(edit self, new_gap: Int) {
  claim is_permutation(@gaps, old @gaps + [new_gap])
  claim @boundary.error_rate == old @boundary.error_rate

  @gaps.insert(@gaps.partition_point(each => each <= new_gap), new_gap)
  @boundary.advance()
}

// Each gap falls above or below the true median as a fair coin would. So the interval leaves out
// the values that split the gaps into a lopsided tally. It's none while it would leave out nothing.
pub fn Evidence.estimate(self) -> Estimate? {
  claim if result is some(found) { found.low <= found.median <= found.high }
  claim if result is some(found) { @is_too_few(@gaps.count(each => each < found.low)) }
  claim if result is some(found) { @is_too_few(@gaps.count(each => each > found.high)) }

  // It's given as soon as the boundary allows, and is no wider than the boundary needs.
  claim (result is none) == (@boundary.minority == 0)
  claim if result is some(found) {
    found.low == @gaps[@boundary.minority - 1]
      and found.high == @gaps[@gaps.size - @boundary.minority]
      and found.median == median(@gaps)
  }

  rank = @boundary.minority
  if rank == 0 { return none }
  prove every rare in 0..rank { is_lopsided(@boundary.error_rate, rare, @gaps.size - rare) } by {
    beyond_is_lopsided(@boundary, rare)
  }

  proof few_are_outside(@gaps, rank)
  Estimate { low: @gaps[rank - 1], median: median(@gaps), high: @gaps[@gaps.size - rank] }
}

proof fn few_are_outside(gaps: [Int], rank: Int) {
  require gaps.is_sorted() and 1 <= rank <= gaps.size

  claim gaps.count(each => each < gaps[rank - 1]) < rank
  claim gaps.count(each => each > gaps[gaps.size - rank]) < rank

  prove gaps[..gaps.size - rank + 1].count(each => each > gaps[gaps.size - rank]) == 0
}

pub fn Evidence.verdict(self, margin: Percent) -> Verdict? {
  // It's the verdict on the interval that the report shows, at this margin.
  claim if @estimate() is some(found) { result == found.verdict(margin) } else { result is none }

  // Whatever the interval, the pairs that speak against a verdict are too few to be chance.
  claim match result {
    some(:faster(:a)) => @is_too_few(@gaps.count(each => each <= margin.ppm))
    some(:faster(:b)) => @is_too_few(@gaps.count(each => each >= -margin.ppm))
    some(:equal) => @is_too_few(@gaps.count(each => each > margin.ppm))
      and @is_too_few(@gaps.count(each => each < -margin.ppm))
    none => true
  }

  // In a race against itself, which command takes a pair is a coin toss. So together with
  // `peeking_is_safe`, these say that neither wins more often than the error rate.
  claim if result == :faster(:a) { @is_too_few(@gaps.count(each => each <= 0)) }
  claim if result == :faster(:b) { @is_too_few(@gaps.count(each => each >= 0)) }

  (try @estimate()).verdict(margin)
}

pub fn median(ascending: [Int]) -> Int {
  require not ascending.is_empty()

  // No more than half of the values are on either side of it.
  claim if ascending.is_sorted() {
    ascending.count(each => each < result) * 2 <= ascending.size
      and ascending.count(each => each > result) * 2 <= ascending.size
  }

  Int((i128(ascending[(ascending.size - 1) / 2]) + ascending[ascending.size / 2]) / 2)
}
