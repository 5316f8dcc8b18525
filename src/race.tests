import random
import ./runs { Timing, failed }

const usual = Rules {
  margin: Percent { ppm: 20_000 },
  error_rate: 50_000,
  max_wait: Percent { ppm: 50_000 },
  warm_ups: 3,
  budget: 1m,
}

// Takes this many microseconds of simulated time, as a real run would.
fn run_for(elapsed: Int, waited: Size = 0) -> Outcome? {
  if tasks.sleep(elapsed * 1us) is not :woke { return none }
  :timed(Timing { elapsed, waited })
}

test "stops at the first pair that gives an answer" {
  (time_b, expected): (Int, Verdict) =
    each((11_000, :faster(:a)), (9000, :faster(:b)), (10_100, :equal))
  var race = Race.new(usual), count = 0
  ending = race.run(side => {
    count += 1
    run_for(if side is :a { 10_000 } else { time_b })
  })

  expect ending == :answered(expected)
  expect race.tally.kept.size == 8 and count == 2 * (3 + 8)
}

test "warm-ups aren't timed" {
  var race = Race.new(usual), count = 0
  _ = race.run(_ => {
    count += 1
    run_for(if count <= 6 { 900_000 } else { 10_000 })
  })

  expect race.tally.pairs() == 8
    and race.tally.kept.all(pair => pair.a == 10_000 and pair.b == 10_000)
}

test "each pair has both commands, in a random order" {
  var race = Race.new(Rules { ..usual, warm_ups: 1000 }), order = List<Side>()
  _ = race.run(side => {
    order.push(side)
    run_for(1000)
  })

  var a_first = 0, repeats = 0
  for at in 0..2000 by 2 {
    expect order[at] != order[at + 1]
    if order[at] == :a { a_first += 1 }
    if order[at] == order[at + 2] { repeats += 1 }
  }

  expect 420 < a_first < 580 and 420 < repeats < 580
}

// The margin is as small as it can be, so that the error rate alone holds the winners back.
test "a command raced against itself seldom wins, on a machine that drifts and favors going second" {
  var rng = random.new(7), winners = 0
  for _ in 0..200 {
    var race = Race.new(Rules { ..usual, margin: Percent { ppm: 1 } }), count = 0, speed = 1e5
    ending = race.run(_ => {
      count += 1
      if count > 300 { return none }
      speed *= 1.0 + 0.01 * rng.float()
      elapsed =
        (speed * if count % 2 == 1 { 1.2 } else { 1.0 }).to_int(1, 1 << 53) else panic("it fits")
      :timed(Timing { elapsed, waited: if rng.chance(0.2) { elapsed / 2 } else { 0 } })
    })

    if ending is :answered(:faster(_)) { winners += 1 }
  }

  expect winners <= 10
}

test "the budget ends the race, even in the middle of a run" {
  began = Clock.monotonic()
  var race = Race.new(Rules { ..usual, warm_ups: each(0, 100) })
  expect race.run(_ => run_for(7_000_000)) == :out_of_time
  expect 1m <= Clock.monotonic() - began < 1m + 10ms
  expect race.tally.pairs() == if race.rules.warm_ups == 0 { 4 } else { 0 }
  expect race.health(:a).failed == 0 and race.health(:b).failed == 0
}

test "no run starts after the budget, even if the last one's cleanup took it past the end" {
  // The budget runs out during the first run of a pair, or during the second.
  (cleanup, expected_runs) = each((25s, 3), (16s, 4))
  var race = Race.new(usual), count = 0
  ending = race.run(_ => {
    count += 1
    _ = tasks.uncanceled(forever, () => tasks.sleep(cleanup))
    :timed(Timing { elapsed: 1000, waited: 0 })
  })

  expect ending == :out_of_time and count == expected_runs
}

test "a cancel isn't taken for the end of the budget" {
  var race = Race.new(usual)
  expect tasks.limit_waits(1s, () => race.run(_ => run_for(400_000))) == :interrupted
}

test "a quick crash doesn't make a command look fast" {
  var race = Race.new(usual), runs_of_b = 0
  ending = race.run(side => {
    if side is :a { return run_for(10_000) }
    runs_of_b += 1
    if runs_of_b % 4 == 0 { run_for(20_000) } else { failed(:command, :killed(11)) }
  })

  expect ending == :answered(:faster(:a))
  expect race.health(:b) == Health {
    finished: 8,
    failed: 24,
    last_fault: Fault { part: :command, failure: :killed(11) },
  }

  expect race.tally.failed_pairs == 21
}

test "gives up on a command that has never worked" {
  culprit = each(Side.all)
  failure: Outcome = each(failed(:command, :exited(1)), failed(:check, :exited(1)))
  var race = Race.new(usual)
  expect race.run(side => if side == culprit { failure } else { run_for(1000) }) == :broken(culprit)
  expect race.health(culprit).failed == 5
}

test "a failed prepare step ends the race at once, and neither its run nor its pair is counted" {
  earlier_runs = each(0..22)
  var race = Race.new(usual), order = List<Side>()
  ending = race.run(side => {
    order.push(side)
    if order.size > earlier_runs { failed(:prepare, :exited(3)) } else { run_for(1000) }
  })

  expect order.size == earlier_runs + 1
  expect ending == :unprepared(Unprepared { side: order[earlier_runs], failure: :exited(3) })
  expect race.tally.pairs() == max(earlier_runs / 2 - 3, 0)
  for side in Side.all {
    expect race.health(side) == Health { finished: order[..earlier_runs].count(ran => ran == side) }
  }
}

test "a command that has worked once is tried until the budget ends" {
  culprit = each(Side.all)
  var race = Race.new(usual), has_worked = false
  ending = race.run(side => {
    outcome = try run_for(100_000)
    if side == culprit and replace(edit has_worked, true) {
      failed(:command, :exited(1))
    } else {
      outcome
    }
  })

  expect ending == :out_of_time and race.health(culprit).failed > 250
}

test "disturbed pairs never give an answer" {
  var race = Race.new(usual)
  expect race.run(side => if side is :a { run_for(100_000) } else { run_for(200_000, 100_000) })
    == :out_of_time
  expect race.tally.kept.is_empty() and race.tally.discards.culprit() == :b
}
