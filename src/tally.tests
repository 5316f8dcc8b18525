import ./runs { Timing, failed }

type Kind = quick | slow | delayed | crashed | hung

fn Kind.outcome(self) -> Outcome {
  match self {
    :quick => :timed(Timing { elapsed: 1000, waited: 10 })
    :slow => :timed(Timing { elapsed: 1_000_000, waited: 10 })
    :delayed => :timed(Timing { elapsed: 2000, waited: 1000 })
    :crashed => failed(:command, :killed(11))
    :hung => failed(:command, :hung)
  }
}

fn tally_of(pairs: [(Kind, Kind)]) -> Tally {
  var tally = Tally.new(50_000)
  for (a, b) in pairs { tally.add(a.outcome(), b.outcome(), Percent { ppm: 50_000 }) }
  tally
}

test "every pair is kept, set aside or failed" (pairs: List<(Kind, Kind)>) {
  tally = tally_of(pairs)
  timed = pairs.filter(((a, b)) => a is not :crashed | :hung and b is not :crashed | :hung)
  clean = timed.filter(((a, b)) => a != :delayed and b != :delayed)

  expect tally.pairs() == pairs.size
  expect tally.failed_pairs == pairs.size - timed.size
  expect tally.discards == Discards {
    only_a: timed.count(((a, b)) => a == :delayed and b != :delayed),
    only_b: timed.count(((a, b)) => a != :delayed and b == :delayed),
    both: timed.count(((a, b)) => a == :delayed and b == :delayed),
  }

  expect tally.evidence.gaps
    == clean
      .map(((a, b)) => if a == b { 0 } else if b == :slow { 999_000_000 } else { -999_000_000 })
      .sorted()
}

test "a run that's a thousand times slower is kept" {
  expect tally_of([(:quick, :quick), (:slow, :quick)]).kept
    == [KeptPair { a: 1000, b: 1000 }, KeptPair { a: 1_000_000, b: 1000 }]
}

test "a command is blamed only for more than half of the discards" {
  expect Discards {}.culprit() is none
  expect Discards { only_a: 3, only_b: 3 }.culprit() is none
  expect Discards { only_a: 3, both: 3 }.culprit() is none
  expect Discards { only_a: 4, only_b: 1, both: 2 }.culprit() == :a
  expect Discards { only_b: 1 }.culprit() == :b
}
