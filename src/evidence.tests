import random

const margin = Percent { ppm: 20_000 }

fn evidence_of(gaps: [Int]) -> Evidence {
  var evidence = Evidence.new(50_000)
  for each in gaps { evidence.add(each) }
  evidence
}

test gap {
  1000, 1000 => 0
  1000, 1100 => 100_000
  1100, 1000 => -100_000
  1, 1001    => 1_000_000_000
  3, 5       => 666_666
  5, 3       => -666_666
}

test median {
  [7]          => 7
  [1, 2, 9]    => 2
  [1, 2, 4, 9] => 3
}

test "there's no interval until there are enough pairs" {
  expect evidence_of([]).estimate() is none
  expect evidence_of([5, 3, 8, 1, 9, 2, 7]).estimate() is none
  expect evidence_of([5, 3, 8, 1, 9, 2, 7, 4]).estimate() == Estimate { low: 1, median: 4, high: 9 }
}

test "a verdict needs the whole interval on one side of the margin" {
  (low, high, expected): (Int, Int, Verdict?) = each(
    (20_001, 90_000, :faster(:a)),
    (-90_000, -20_001, :faster(:b)),
    (-20_000, 20_000, :equal),
    (5000, 15_000, :equal),
    (20_000, 90_000, none),
    (-90_000, -20_000, none),
    (-20_001, 0, none),
    (0, 20_001, none),
  )
  expect Estimate { low, median: (low + high) / 2, high }.verdict(margin) == expected
}

test "the pairs are judged against the margin" {
  (gap_of_all, expected): (Int, Verdict) =
    each((20_001, :faster(:a)), (20_000, :equal), (-20_000, :equal), (-20_001, :faster(:b)))
  expect evidence_of(List.filled(7, gap_of_all)).verdict(margin) is none
  expect evidence_of(List.filled(8, gap_of_all)).verdict(margin) == expected
}

test "pairs that disagree give no verdict, however many there are" {
  (one, other) = each((-90_000, 90_000), (0, 90_000), (-90_000, 0))
  expect evidence_of(List.filled_by(500, i => if i % 2 == 0 { one } else { other })).verdict(margin)
    is none
}

test "swapping the commands mirrors the estimate" (pairs: List<(u32, u32)>) {
  times = pairs.map(((a, b)) => (Int(a) + 1, Int(b) + 1))
  forward = evidence_of(times.map(((a, b)) => gap(a, b))).estimate()
  backward = evidence_of(times.map(((a, b)) => gap(b, a))).estimate()
  expect backward
    == forward.map(it => Estimate { low: -it.high, median: -it.median, high: -it.low })
}

// About 100 ms, with 5% of noise, and one run in twenty that takes several times as long.
fn noisy_time(edit rng: random.Rng, factor: F64) -> Elapsed {
  spike = if rng.chance(0.05) { 1.0 + 9.0 * rng.float() } else { 1.0 }
  (1e5 * factor * spike * (0.05 * rng.normal()).exp()).to_int(1, 1 << 53)
    else panic("it's in range")
}

test "the interval holds the true gap after every pair, in at least 95% of races" {
  (factor, true_gap) = each((1.0, 0), (1.1, 100_000))
  var rng = random.new(1), misses = 0
  for _ in 0..400 {
    var evidence = Evidence.new(50_000)
    for _ in 0..200 {
      evidence.add(gap(noisy_time(edit rng, 1.0), noisy_time(edit rng, factor)))
      if evidence.estimate() is some(estimate) and not estimate.low <= true_gap <= estimate.high {
        misses += 1
        break
      }
    }
  }

  expect misses <= 20
}

test "noisy races reach the right verdict soon" {
  (factor, expected, max_pairs): (F64, Verdict, Int) =
    each((1.5, :faster(:a), 30), (0.9, :faster(:b), 150), (1.0, :equal, 2000))
  var rng = random.new(each(0..10)), evidence = Evidence.new(50_000)
  while evidence.verdict(margin) is none and evidence.gaps.size < max_pairs {
    evidence.add(gap(noisy_time(edit rng, 1.0), noisy_time(edit rng, factor)))
  }

  expect evidence.verdict(margin) == expected
}
