// What the pairs so far say about the two commands: an interval for the median gap between them,
// which stays valid however often it's looked at, and the verdict that follows from it.
import ./boundary { Boundary, ErrorRate }
import ./percent { Percent, million }

pub table Side | label: Str {
  a            | "A"
  b            | "B"
}

pub fn Side.other(self) -> Side {
  if self is :a { :b } else { :a }
}

// How long a run took, in microseconds.
pub type Elapsed = Int where 1 <= it <= 1 << 53

// How much longer the slower run of a pair took, in millionths of the faster one. It's positive if
// B was the slower. Unlike B / A - 1, it only changes its sign if the commands swap places.
pub fn gap(a: Elapsed, b: Elapsed) -> Int {
  claim if result > 0 { b > a }
  claim if result < 0 { a > b }

  Int(i128(b - a) * million / min(a, b))
}

pub data Estimate { low: Int, median: Int, high: Int }

pub type Verdict = faster(Side) | equal

pub fn Estimate.verdict(self, margin: Percent) -> Verdict? {
  if @low > margin.ppm { return :faster(:a) }
  if @high < -margin.ppm { return :faster(:b) }
  if -margin.ppm <= @low and @high <= margin.ppm { return :equal }
  none
}

pub type Evidence {
  pub readonly gaps: List<Int>,  // in ascending order
  pub readonly boundary: Boundary,
}

pub fn Evidence.new(error_rate: ErrorRate) -> Evidence {
  Evidence { gaps: [], boundary: Boundary.new(error_rate) }
}

pub fn Evidence.add(edit self, new_gap: Int) {
  @gaps.insert(@gaps.partition_point(each => each <= new_gap), new_gap)
  @boundary.advance()
}

// Each gap falls above or below the true median as a fair coin would. So the interval leaves out
// the values that split the gaps into a lopsided tally. It's none while it would leave out nothing.
pub fn Evidence.estimate(self) -> Estimate? {
  rank = @boundary.minority
  if rank == 0 { return none }
  Estimate { low: @gaps[rank - 1], median: median(@gaps), high: @gaps[@gaps.size - rank] }
}

pub fn Evidence.verdict(self, margin: Percent) -> Verdict? { (try @estimate()).verdict(margin) }

pub fn median(ascending: [Int]) -> Int {
  require not ascending.is_empty()

  Int((i128(ascending[(ascending.size - 1) / 2]) + ascending[ascending.size / 2]) / 2)
}
