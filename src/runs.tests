test "a run is disturbed by its wait, and not by its length" {
  (elapsed, waited, expected) = each(
    (100_000, 5000, false),
    (100_000, 5001, true),
    (3_600_000_000, 0, false),
    (500, 200, false),
    (500, 201, true),
    (500, 900, true),
  )
  expect Timing { elapsed, waited }.is_disturbed(Percent { ppm: 50_000 }) == expected
}

test "says how a run failed" {
  expect "{Failure.exited(3)}" == "exited with code 3"
  expect "{Failure.killed(11)}" == "was killed by SIGSEGV"
  expect "{Failure.killed(32)}" == "was killed by signal 32"
}
