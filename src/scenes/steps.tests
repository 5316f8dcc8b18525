// The steps before and after each run.
import exec { Orphan, Script }
import tasks
import server/scenarios { CommandResult, run_command, start_command }
import ../main { Millis, register_step, set_every_wait, with_tool }

with scenarios

// Which of the shared option, A's and B's are given.
type Given { for_both: Bool, for_a: Bool, for_b: Bool }

// Each step's line is the name of its option.
fn Given.options(self, kind: Str) -> Text {
  var options = ""
  for (is_given, suffix) in [(@for_both, ""), (@for_a, "-a"), (@for_b, "-b")] {
    if is_given { options += " --{kind}{suffix} {kind}{suffix}" }
  }

  options
}

fn Given.starts(self, kind: Str, is_a: Bool) -> List<List<Text>> {
  if is_a and @for_a { return [["/bin/sh", "-c", "--", "{kind}-a"]] }
  if not is_a and @for_b { return [["/bin/sh", "-c", "--", "{kind}-b"]] }
  if @for_both { [["/bin/sh", "-c", "--", "{kind}"]] } else { [] }
}

test "with any mix of options, every run has just its own steps around it, and the same report" (
  prepare: Given,
  check: Given,
  length: Millis,
) {
  with_tool(() => {
    Exec.register("/bin/sh", Script {
      steps: [:sleep(length * 1ms)],
      resource_usage: (90_000, 0, none),  // This would bring the warning, if it counted.
    })

    options = prepare.options("prepare") + check.options("check")
    result = run_command("-m 2% -w 1 -t 61ms {options} slow quick")
    starts = copy Exec.calls
    var expected = List<List<Text>>()
    for command in starts.filter(words => words[0] != "/bin/sh") {
      is_a = command == ["/bin/slow"]
      expected += prepare.starts("prepare", is_a) + [copy command] + check.starts("check", is_a)
    }

    expect starts == expected
    expect result == run_command("-m 2% -w 1 -t 61ms slow quick") and result.exit_code == 0
  })
}

test "a check that fails once drops that one pair, and the race goes on" {
  with_tool(() => {
    for code in [0, 0, 0, 0, 1] { Exec.register_once("/bin/sh", Script { code }) }
    register_step("verify", Script { steps: [:sleep(100ms)] })
    expect run_command("-m 2% --check-b verify slow quick") == CommandResult {
      stdout: """
        B is faster, by more than 2%.
        Typically, A takes 50.00% longer than B (95% interval: +50.00% to +50.00%).

              median       mean    slowest  command
        A  15.000 ms  15.000 ms  15.000 ms  slow
        B  10.000 ms  10.000 ms  10.000 ms  quick

        9 pairs: 8 kept, 0 set aside for scheduling delays, 1 dropped for a failed run.
        B failed in 1 of 12 runs, warm-ups included. The last to fail didn't pass its check, which exited with code 1.

        """,
    }
  })
}

test "a disturbed run is checked too, and its failed check isn't called a discard" {
  with_tool(() => {
    set_every_wait(9000)
    register_step("verify", Script { code: 1 })
    expect run_command("-m 2% -w 0 --check-a verify slow quick").stdout
      .contains("5 pairs: 0 kept, 0 set aside for scheduling delays, 5 dropped for a failed run.")
  })
}

test "each step has the whole timeout to itself, and is hung just after it" {
  (option, ending) = each(
    ("--prepare-b", "The step to prepare B was still running at the timeout.\n"),
    ("--check-b", "didn't pass its check, which was still running at the timeout.\n"),
  )
  with_tool(() => {
    register_step("in-time", Script { steps: [:sleep(15ms)] })
    register_step("too-late", Script { steps: [:sleep(17ms)] })
    arguments = "-m 2% -t 16ms --prepare in-time --check in-time slow quick"
    expect run_command(arguments).stdout.ends_with(" 0 dropped for a failed run.\n")
    expect run_command("{option} too-late {arguments}").stdout.ends_with(ending)
  })
}

// A pair takes 36 ms, in six parts of 6 ms. The cut comes at an odd time, so it's inside a part.
test "a run that the budget or a signal cuts short, in any part, is neither timed nor failed" (
  moment: Millis,
  is_signaled: Bool,
) {
  with_tool(() => {
    for program in ["/bin/sh", "/bin/job"] {
      Exec.register(program, Script { steps: [:sleep(6ms)] })
    }

    cut_at = 2 * moment + 1  // An orphan from before the race would be spared.
    budget = if is_signaled { 1000 } else { cut_at }
    runner = start_command("-m 2% -w 0 -t 1s -b {budget}ms --prepare p --check c job job")
    _ = tasks.sleep((cut_at - 1) * 1ms)
    Exec.orphans.push(Orphan { pid: 77, is_running: true })
    _ = tasks.sleep(1ms)
    if is_signaled { runner.signal(:term) }

    expect runner.wait_for_exit(200us) == if is_signaled { 143 } else { 1 }
    expect runner.stdout().ends_with(
      ": {cut_at / 36} kept, 0 set aside for scheduling delays, 0 dropped for a failed run.\n"
    )
    expect Exec.calls.size == cut_at / 6 + 1 and Exec.orphans.is_empty()
  })
}
