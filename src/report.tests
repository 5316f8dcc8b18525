import ./commands { Written }
import ./exit_codes { ExitCodes }
import ./race { Rules }
import ./runs { Failure, Outcome, Timing, Work, failed }

fn took(elapsed: Elapsed, waited: Size = 0) -> Outcome { :timed(Timing { elapsed, waited }) }

fn worked(used: Size, unwatched: Size, elapsed: Elapsed = 1000) -> Outcome {
  :timed(Timing { elapsed, waited: 0, work: Work { used, unwatched } })
}

const pipe_hint =
  "Code 141 usually means a broken pipe. To allow that, begin the line with \"set +o pipefail;\".\n"

// The report on a race whose commands have these outcomes, and whose time then runs out.
fn report_on(
  pairs: [(Outcome, Outcome)],
  margin: Size = 20_000,
  a: Written = Written { command: "./old" },
  b: Written = Written { command: "./new --fast" },
  codes: ExitCodes = ExitCodes {},
) -> Text {
  var runs_so_far = 0
  var result = Race.new(Rules {
    margin: Percent { ppm: margin },
    error_rate: 50_000,
    max_wait: Percent { ppm: 50_000 },
    warm_ups: 0,
    budget: 1m,
  })

  ending = result.run(side => {
    (of_a, of_b) = try pairs.get(runs_so_far / 2)
    runs_so_far += 1
    if side is :a { of_a } else { of_b }
  })

  write(result, ending, commands.parse(a, b, codes))
}

test "a winner" {
  expect report_on(List.filled_by(8, i => (took(11_000 + 10 * i), took(10_000)))) == """
    B is faster, by more than 2%.
    Typically, A takes 10.35% longer than B (95% interval: +10.00% to +10.70%).

          median       mean    slowest  command
    A  11.035 ms  11.035 ms  11.070 ms  ./old
    B  10.000 ms  10.000 ms  10.000 ms  ./new --fast

    8 pairs: 8 kept, 0 set aside for scheduling delays, 0 dropped for a failed run.

    """
}

test "a tie" {
  expect report_on(List.filled_by(8, i => (took(2_000_000), took(1_980_000 + 7001 * i))))
    .starts_with("""
      A and B are effectively equal, to within 2%.
      Typically, B takes 0.23% longer than A (95% interval: -1.00% to +1.46%).

          median     mean  slowest  command
      A  2.000 s  2.000 s  2.000 s  ./old
      """)
}

test "rounding doesn't leave a verdict saying more than its interval" {
  (margin, time_b, expected) = each(
    (20_000, 1_020_001, "+2.0001% to +2.01%"),  // faster by more than 2%
    (0, 1_000_050, "+0.0050% to +0.01%"),       // faster by more than 0%
    (1250, 1_001_260, "+0.1260% to +0.13%"),    // faster by more than 0.125%
    (1250, 1_001_240, "+0.12% to +0.1240%"),    // equal to within 0.125%
  )
  expect report_on(List.filled(8, (took(1_000_000), took(time_b))), margin).contains(expected)
}

test "no pair was kept" {
  expect report_on([(took(1000), failed(:command, :hung)), (took(1000, 900), took(1000, 900))])
    == """
      No answer: the time budget ran out.
      There's no estimate, since no pair was kept.

         median  mean  slowest  command
      A       -     -        -  ./old
      B       -     -        -  ./new --fast

      2 pairs: 0 kept, 1 set aside for scheduling delays, 1 dropped for a failed run.
      B failed in 1 of 2 runs, warm-ups included. The last to fail was still running at the timeout.

      """
}

test "an estimate from too few pairs says so" {
  expect report_on([(took(1000), took(3000))])
    .contains("B takes 200.00% longer than A (too few pairs for a 95% interval).")
}

test "names the command that caused most of the discards, and only then" (
  delays: List<(Bool, Bool)>,
) {
  // Seven pairs are too few to end the race early.
  pairs = delays.first_items(7)
    .map(((a, b)) => (took(1000, if a { 900 } else { 0 }), took(1000, if b { 900 } else { 0 })))
  text = report_on(pairs)
  discards = delays.first_items(7).filter(((a, b)) => a or b)
  expect text.contains("A caused most") == (discards.count(((_, b)) => not b) * 2 > discards.size)
  expect text.contains("B caused most") == (discards.count(((a, _)) => not a) * 2 > discards.size)
}

test "the blame is shown beside a verdict too, with its counts" {
  discards = List.filled(3, (took(1000), took(1000, 900)))
    + [(took(1000, 900), took(1000)), (took(1000, 900), took(1000, 900))]
  text = report_on(discards + List.filled(8, (took(2000), took(1000))))
  expect text.starts_with("B is faster")
  expect text.contains("13 pairs: 8 kept, 5 set aside for scheduling delays, 0 dropped")
  expect text.contains("\nB caused most of the discards (3 of 5).")
}

test "the table has the kept pairs' times, in whatever order they came" {
  text = report_on([
    (took(9000), took(1000)),
    (took(1000), took(5000)),
    (took(70_000), failed(:command, :hung)),
    (took(80_000), took(80_000, 40_000)),
    (took(2000), took(1500)),
  ])
  expect text.contains("""
         median      mean   slowest  command
    A  2.000 ms  4.000 ms  9.000 ms  ./old
    B  1.500 ms  2.500 ms  5.000 ms  ./new --fast
    """)
}

test "a command can't put control characters in the report" {
  expect report_on([], a: Written { command: "a\rb" }, b: Written { command: "c\rd" }).count("\r")
    == 0
}

test "names the command that never worked" {
  crash: Outcome = failed(:command, :killed(11))
  expect report_on(List.filled(5, (crash, took(1000)))).starts_with("No answer: A failed every")
  expect report_on(List.filled(5, (took(1000), crash))).starts_with("No answer: B failed every")
}

test "a broken pipe is explained just after the failure of a line that has a |, and only then" {
  (a, b): (Text, Text) = (each("yes | head", "old"), each("yes | head", "new"))
  (code_a, code_b) = (each(141, 1), each(141, 1))
  earlier: Outcome = failed(:command, :exited(each(141, 1)))
  text = report_on(
    [(earlier, earlier), (failed(:command, :exited(code_a)), failed(:command, :exited(code_b)))],
    a: Written { command: a },
    b: Written { command: b },
  )

  var expected = "dropped for a failed run.\n"
  for (label, line, code) in [("A", a, code_a), ("B", b, code_b)] {
    expected += "{label} failed in 2 of 2 runs, warm-ups included. "
      + "The last to fail exited with code {code}.\n"
    if line == "yes | head" and code == 141 { expected += pipe_hint }
  }

  expect text.ends_with(expected)
}

test "the failure line and its hint go by the last to fail, be it the command or its check" {
  (command, check): (Text, Text) = (each("yes | head", "new"), each("yes | head", "cmp a b"))
  (code, was_check) = (each(141, 1), each(false, true))
  earlier: Outcome = each(failed(:command, :exited(141)), failed(:check, :exited(141)))
  last = failed(if was_check { :check } else { :command }, :exited(code))
  text = report_on(
    [(took(1000), earlier), (took(1000), last), (took(1000), took(1000))],
    a: Written { command: "a | b", check: "c | d" },
    b: Written { command, check },
  )

  var expected = "2 dropped for a failed run.\n"
    + "B failed in 2 of 3 runs, warm-ups included. The last to fail "
  if was_check { expected += "didn't pass its check, which " }
  expected += "exited with code {code}.\n"
  if code == 141 and (if was_check { check } else { command }) == "yes | head" {
    expected += pipe_hint
  }

  expect text.ends_with(expected)
}

test "with a list, the hint for a command's broken pipe is to list 141, but a step's is as ever" {
  broken: Failure = :exited(141)
  (outcome, command, hint): (Outcome, Text, Text) = each(
    (
      failed(:command, broken),
      "a | b",
      "Code 141 usually means a broken pipe. To allow that, add 141 to --allow-exit.\n",
    ),
    (failed(:command, broken), "old", ""),
    (failed(:check, broken), "a | b", pipe_hint),
    (failed(:prepare, broken), "a | b", pipe_hint),
  )
  text = report_on(
    [(outcome, took(1000))],
    a: Written { command, prepare: "e | f", check: "g | h" },
    b: Written { command: "c | d" },
    codes: ExitCodes { listed: [1] },
  )
  expect text.ends_with("exited with code 141.\n{hint}")
}

test "a failed prepare step comes after the failures and before the warning, with its own hint" {
  (command, prepare): (Text, Text) = (each("yes | head", "new"), each("yes | head", "make clean"))
  code = each(141, 3)
  text = report_on(
    [
      (worked(9, 9), took(1000)),
      (failed(:command, :exited(141)), failed(:command, :hung)),
      (took(1000), failed(:prepare, :exited(code))),
    ],
    a: Written { command: "a | b", prepare: "c | d" },
    b: Written { command, prepare, check: "e | f" },
  )

  expect text.starts_with("No answer: B could not be prepared.\nTypically, ")
  expect text.contains("2 pairs: 1 kept, 0 set aside for scheduling delays, 1 dropped")
  expect text.contains(
    "The last to fail exited with code 141.\n{pipe_hint}"
      + "B failed in 1 of 2 runs, warm-ups included. "
      + "The last to fail was still running at the timeout.\n"
      + "The step to prepare B exited with code {code}.\n"
      + (if code == 141 and prepare == "yes | head" { pipe_hint } else { "" })
      + "Most of A's work"
  )
}

test "a winner that's slower on average isn't passed off as simply faster" {
  text = report_on(List.filled_by(50, i => (took(2000), took(if i == 0 { 37_000 } else { 1000 }))))
  expect text.starts_with("B is faster")
  expect text.ends_with("On average, B takes 100.00% longer than A.\n")
}

test "a command that's very slow now and then isn't passed off as equal" {
  text = report_on(List.filled_by(50, i => (took(1000), took(if i == 0 { 13_000 } else { 1000 }))))
  expect text.starts_with("A and B are effectively equal")
  expect text.ends_with(
    "The verdict is about the typical pair. On average, B takes 100.00% longer than A.\n"
  )
}

test "the warning of unwatched work goes by the total over the kept runs, and needs over half" {
  for (unwatched, is_warned) in [(300, false), (301, true)] {
    runs = [worked(100, 100), worked(100, 100), worked(800, unwatched)]
    expect report_on(runs.map(run => (run, took(1000)))).contains("Most of A's") == is_warned
  }
}

test "a pair that isn't kept neither brings that warning nor holds it back" {
  other = each(took(1000, 900), failed(:command, :hung))
  expect not report_on([(worked(900, 900), other), (other, worked(900, 900))]).contains("Most of")
  expect report_on([(other, worked(900, 0)), (took(1000), worked(9, 9))]).contains("Most of B's")
}

test "that warning comes after every other line" {
  text = report_on(
    [(took(1000), failed(:command, :hung))]
      + List.filled_by(50, i => (took(1000), worked(9, 9, if i == 0 { 13_000 } else { 1000 })))
  )
  expect text.ends_with("""
    On average, B takes 100.00% longer than A.
    Most of B's work was too brief for its waits to be read, so a busy processor could have
    gone unnoticed. If the line runs one program through a shell, begin it with "exec".

    """)
}

test "an interval is rounded outward, and is about the slower command" {
  (low, median_gap, high, expected) = each(
    (12_345, 12_345, 12_345, "+1.23% to +1.24%"),
    (-12_345, -12_345, -12_345, "+1.23% to +1.24%"),
    (0, 0, 0, "0.00% to 0.00%"),
    (-1, 0, 1, "-0.01% to +0.01%"),
    (-1_000_000, 0, 0, "-50.00% to 0.00%"),
    (-3000, -1, 1_000_000, "-50.00% to +0.30%"),
  )
  expect interval(Estimate { low, median: median_gap, high }, Percent { ppm: 20_000 }) == expected
}
