// These tests run the real main on a simulated machine.
import exec { Orphan, Script }
import sim
import tasks
import unix
import server/scenarios { CommandResult, HostProcess, run_command, start_command, write_file }

with scenarios

fn with_tool(scene: fn()) {
  scenarios.run(main, autostart: false, () => {
    sim.set_max_delay(0ms)  // The reports have exact times.
    Exec.only_scripts = true
    Exec.register("/bin/quick", Script { steps: [:sleep(10ms)] })
    Exec.register("/bin/slow", Script { steps: [:sleep(15ms)] })
    Exec.register("/bin/fails", Script { code: 3 })
    Exec.register("/bin/hangs", Script { steps: [:sleep(1h)] })

    write_file("/proc/thread-self/schedstat", "1 0 1\n")
    write_file("/proc/self/status", "SigIgn:\t0000000000000000\n")
    set_every_wait(0)
    scene()
  })
}

// Each run will have waited for this many microseconds. The fake numbers the runs from
// 4,000,001.
fn set_every_wait(waited: Int) {
  for pid in 4_000_000..4_000_120 { write_file("/proc/{pid}/schedstat", "1 {waited * 1000} 1\n") }
}

test "names the faster command" {
  with_tool(() => {
    expect run_command("--margin 2% slow quick") == CommandResult {
      stdout: """
        B is faster, by more than 2%.
        Typically, A takes 50.00% longer than B (95% interval: +50.00% to +50.00%).

              median       mean    slowest  command
        A  15.000 ms  15.000 ms  15.000 ms  slow
        B  10.000 ms  10.000 ms  10.000 ms  quick

        8 pairs: 8 kept, 0 set aside for scheduling delays, 0 dropped for a failed run.

        """,
    }
  })
}

test "the options reach the race" {
  with_tool(() => {
    result = run_command("--margin 60% --error-rate 1% --warm-ups 1 slow quick")
    expect result.stdout.starts_with("A and B are effectively equal, to within 60%.")
    expect result.stdout.contains("(99% interval") and result.stdout.contains("11 pairs: 11 kept")
    expect Exec.calls.size == 24
  })
}

test "a run may wait for 5% of its time, unless --max-wait says otherwise" {
  (option, limit) = each(("", 500), ("--max-wait 20%", 2000))
  is_over = each(false, true)
  with_tool(() => {
    set_every_wait(limit + Int(is_over))
    report = run_command("-m 2% -w 0 -b 75ms {option} quick quick").stdout
    expect report.contains(if is_over { "0 kept, 3 set aside" } else { "3 kept, 0 set aside" })
  })
}

type Job { is_long: Bool, late: u8 }

fn unwatched_warning(label: Str) -> Text {
  "Most of {label}'s work was too brief for its waits to be read, so a busy processor could have\n"
    + "gone unnoticed. If the line runs one program through a shell, begin it with \"exec\".\n"
}

// All are in microseconds of processor time. Each command's first thread works for `own`, and its
// subprocess for `early` in the first 10 ms and `late` after that. Only a long run is ever sampled.
test "the report ends by warning of just the commands whose work was mostly unwatched" (
  own: u8,
  early: u8,
  jobs: [Job; 2],
  has_time_to_answer: Bool,
) {
  with_tool(() => {
    write_file("/proc/55/task/55/schedstat", "{Int(early) * 1000} 0 1\n")
    for pid in 4_000_001..=4_000_016 {
      write_file("/proc/{pid}/schedstat", "{Int(own) * 1000} 0 1\n")
      write_file("/proc/{pid}/task/{pid}/schedstat", "{Int(own) * 400} 0 1\n")
      write_file("/proc/{pid}/task/{pid}/children", "55 ")
    }

    var expected = "0 set aside for scheduling delays, 0 dropped for a failed run.\n"
    for at, job in jobs {
      label = ["A", "B"][at]
      used = Int(own) + early + job.late
      Exec.register("/bin/{label}", Script {
        steps: [:sleep(if job.is_long { 15ms } else { 5ms })],
        resource_usage: (used / 3, used - used / 3, none),
      })

      unwatched = Int(job.late) + if job.is_long { 0 } else { early }
      if unwatched > used - unwatched { expected += unwatched_warning(label) }
    }

    result = run_command("-m 2% -w 0 -t 1s -b {if has_time_to_answer { "1s" } else { "42ms" }} A B")
    expect result.exit_code == Int(not has_time_to_answer) and result.stdout.ends_with(expected)
  })
}

test "a run is hung after a quarter of the budget, unless --timeout says otherwise" {
  (options, timeout) = each(("", 15s), ("--budget 4s", 1s), ("--budget 4s --timeout 1.5s", 1.5s))
  with_tool(() => {
    Exec.register("/bin/in-time", Script { steps: [:sleep(timeout - 1ms)] })
    Exec.register("/bin/too-late", Script { steps: [:sleep(timeout + 1ms)] })
    report = run_command("-m 2% {options} in-time too-late").stdout
    expect report.contains("B failed in") and report.contains("still running at the timeout")
    expect not report.contains("A failed in")
  })
}

test "the budget is a minute, unless --budget says otherwise" {
  (option, budget) = each(("", 1m), ("--budget 5s", 5s))
  with_tool(() => {
    runner = start_command("-m 2% --timeout 2h {option} quick hangs")
    expect runner.wait_for_exit(budget - 10ms) is none
    expect runner.wait_for_exit(20ms) == 1
  })
}

test "three pairs warm up, unless --warm-ups says otherwise" {
  (option, pairs) = each(("", 3), ("--warm-ups 0", 0), ("--warm-ups 5", 5))
  with_tool(() => {
    expect run_command("-m 2% {option} slow quick").stdout.contains("8 pairs: 8 kept")
    expect Exec.calls.size == 2 * (pairs + 8)
  })
}

test "a kernel without scheduler statistics runs nothing" {
  with_tool(() => {
    write_file("/proc/thread-self/schedstat", "0 0 0\n")
    expect run_command("-m 2% slow quick") == CommandResult {
      exit_code: 2,
      stderr: "fair-race: this kernel doesn't report scheduling delays in /proc/PID/schedstat\n",
    }

    expect Exec.calls.is_empty()
  })
}

test "a kernel that doesn't list the ignored signals runs nothing" {
  with_tool(() => {
    write_file("/proc/self/status", each("", "SigIgn:\n", "SigIgn:\t00\n", "SigIgn:\tnone\n"))
    expect run_command("-m 2% slow quick") == CommandResult {
      exit_code: 2,
      stderr: "fair-race: this kernel doesn't list the ignored signals in /proc/self/status\n",
    }

    expect Exec.calls.is_empty()
  })
}

test "exits with 1 when the budget runs out" {
  with_tool(() => {
    result = run_command("-m 2% --budget 160ms slow quick")
    expect result.exit_code == 1 and result.stdout.contains("3 pairs: 3 kept")
  })
}

test "exits with 2 for a command that never works" {
  with_tool(() => {
    result = run_command("-m 2% --timeout 1s fails hangs")
    expect result.exit_code == 2
    expect result.stdout.contains(
      "A failed in 5 of 5 runs, warm-ups included. The last to fail exited with code 3."
    )
    expect result.stdout.contains("B failed in 5 of 5 runs")
    expect run_command("-m 2% quick typo") == CommandResult {
      exit_code: 2,
      stderr: "fair-race: can't run typo: no such file or folder\n",
    }
  })
}

test "each program is searched for once, and one that's nowhere ends the race before any step" {
  with_tool(() => {
    Exec.register("/bin/sh", Script {})
    expect run_command("-m 2% --prepare p quick typo").stderr
      == "fair-race: can't run typo: no such file or folder\n"
    expect Exec.calls.is_empty()

    // It's in an earlier folder of PATH, but only once the race has begun.
    runner = start_command("-m 2% slow quick")
    _ = tasks.sleep(1ms)
    searches = Exec.find.calls.size
    Exec.register("/usr/bin/quick", Script { code: 3 })
    expect runner.wait_for_exit(1s) == 0 and Exec.find.calls.size == searches
    expect Exec.calls.all(words => words == ["/bin/slow"] or words == ["/bin/quick"])
  })
}

test "without bash, a race with a | says that it needs it, and any other race runs" {
  with_tool(() => {
    Exec.register("/bin/sh", Script { steps: [:sleep(10ms)] })
    expect run_command("-m 2% 'quick > out' quick").exit_code == 0
    expect run_command(each("-m 2% 'quick | slow' quick", "-m 2% quick 'quick | slow'"))
      == CommandResult {
        exit_code: 2,
        stderr: "fair-race: a race with a | needs bash, for its pipefail: "
          + "can't run bash: no such file or folder\n",
      }
  })
}

test "without bash, a command or a step with a &> says that it needs it" {
  lines = each("'quick &> out' quick", "quick 'quick &> out'", "--check 'x &> out' slow quick")
  with_tool(() => {
    expect run_command("-m 2% {lines}") == CommandResult {
      exit_code: 2,
      stderr: "fair-race: a race with a &> needs bash: can't run bash: no such file or folder\n",
    }
  })
}

test "without bash, the reason is the whole race's, whichever line finds that it's missing" {
  pipe = "a race with a | needs bash, for its pipefail: "
  (lines, reason) = each(
    ("--check 'a | b' 'quick &> out' quick", pipe),
    ("--prepare 'x &> out' --check-b 'a | b' slow quick", pipe),
    ("--check 'a | b' 'bash x' quick", pipe),
    ("'bash x' quick", ""),
    ("--check 'a | b' --check-a x --check-b y 'bash x' quick", ""),
  )
  with_tool(() => {
    expect run_command("-m 2% {lines}") == CommandResult {
      exit_code: 2,
      stderr: "fair-race: {reason}can't run bash: no such file or folder\n",
    }
  })
}

test "without bash, a race goes on until it reaches a step that needs it" {
  with_tool(() => {
    result = run_command("-m 2% --check-a 'a | b' fails quick")
    expect result.stdout.starts_with("No answer: A failed every time.") and result.stderr == ""
  })
}

test "a signal kills the run in progress, gives the report so far, and then ends the program" {
  (signal, code): (unix.SignalKind, Int) =
    each((:hup, 129), (:int, 130), (:quit, 131), (:term, 143), (:xcpu, 152))
  with_tool(() => {
    runner = start_command("-m 2% -w 0 slow quick")
    _ = tasks.sleep(80ms)  // This is early in the fourth pair.
    runner.signal(signal)

    expect runner.wait_for_exit(2ms) == code
    expect runner.stdout().starts_with("No answer: the race was interrupted.")
    expect runner.stdout().ends_with(
      "3 pairs: 3 kept, 0 set aside for scheduling delays, 0 dropped for a failed run.\n"
    )
    expect Exec.calls.size == 7
  })
}

// By signal(7), these are the ones that don't end a process. The rest are taken from the runtime's
// list of what it can catch, and not from ours.
const fatal_signals = unix.SignalKind.all.filter(
  signal => signal.can_be_received and signal is not :chld | :cont | :tstp | :winch
)

test "any fatal signal that can be caught, at any moment, does just what SIGTERM does" (
  which: u8,
  moment: Millis,
  is_repeated: Bool,
) {
  signal = fatal_signals[Int(which) % fatal_signals.size]
  with_tool(() => {
    var reports = List<Text>()
    for sent in [:term, signal] {
      runner = start_command("-m 2% -w 0 quick quick")
      _ = tasks.sleep(moment * 1ms + 500us)
      Exec.orphans.push(Orphan { pid: 77, is_running: true })
      for _ in 0..=Int(is_repeated) { runner.signal(sent) }

      expect runner.wait_for_exit(100us) == 128 + sent.number
      expect runner.stdout().starts_with("No answer: the race was interrupted.")
      expect Exec.orphans.is_empty()
      reports.push(runner.stdout())
    }

    expect reports[0] == reports[1]
  })
}

test "time that the runner spends suspended isn't counted as a command's" {
  with_tool(() => {
    runner = start_command("-m 2% -w 0 -t 1s slow quick")
    _ = tasks.sleep(80ms)  // This is early in the fourth pair.
    runner.signal(:stop)
    _ = tasks.sleep(3s)
    runner.signal(:cont)

    expect runner.wait_for_exit(1s) == 0
    expect runner.stdout().contains("""
      A  15.000 ms  15.000 ms  15.000 ms  slow
      B  10.000 ms  10.000 ms  10.000 ms  quick
      """)
  })
}

type Millis = Int where 1 <= it <= 60

// Stops the runner for a while, a few times. Each pause has the time before it, and its length.
fn suspend(runner: HostProcess, pauses: [(Millis, Millis)]) {
  for (gap, length) in pauses.first_items(4) {
    _ = tasks.sleep(gap * 1ms)
    runner.signal(:stop)
    _ = tasks.sleep(length * 1ms)
    runner.signal(:cont)
  }
}

// "slow" is hung at the shorter timeout.
test "suspending the runner, at any moments, changes nothing in the report" (
  pauses: List<(Millis, Millis)>,
) {
  arguments = each("slow quick", "-t 12ms slow quick")
  with_tool(() => {
    expected = run_command("-m 2% -w 0 -b 700ms {arguments}")
    runner = start_command("-m 2% -w 0 -b 700ms {arguments}")
    suspend(runner, pauses)
    expect runner.wait_for_exit(1s) == expected.exit_code
    expect runner.stdout() == expected.stdout
  })
}

// Ctrl-C also ends the reader in `fair-race … | tee log`.
test "a signal still ends the program if nobody is left to read the report" {
  (signal, code): (unix.SignalKind, Int) = each((:int, 130), (:usr1, 138))
  with_tool(() => {
    runner = start_command("-m 2% slow quick")
    _ = tasks.sleep(80ms)
    runner.close_output()
    runner.signal(signal)
    expect runner.wait_for_exit(1s) == code
  })
}

test "a first Ctrl-C doesn't cut short the cleanup that another signal began" {
  signal = each(fatal_signals.filter(other => other is not :int))
  with_tool(() => {
    runner = start_command("-m 2% hangs hangs")
    _ = tasks.sleep(80ms)
    for _ in 0..3 { Exec.signal.answer_next(:done) }  // The kill has no effect.
    for sent in [signal, :int] {
      runner.signal(sent)
      expect runner.wait_for_exit(5s) is none
    }
  })
}

test "a second Ctrl-C ends the program during a slow cleanup" {
  with_tool(() => {
    runner = start_command("-m 2% hangs hangs")
    _ = tasks.sleep(80ms)
    for _ in 0..3 { Exec.signal.answer_next(:done) }  // The kill has no effect.
    runner.signal(:int)
    expect runner.wait_for_exit(5s) is none
    runner.signal(:int)
    expect runner.wait_for_exit(1ms) == 130
  })
}

test "a bad command line runs nothing" {
  with_tool(() => {
    for arguments in [
      "slow quick",
      "-m 2% slow",
      "-m 2 slow quick",
      "-m 2% slow ' '",
      "-m 2% -e 0% slow quick",
      "-m 2% -e 100% slow quick",
      "-m 2% -b 0s slow quick",
      "-m 2% -t 0s slow quick",
      "-m 2% -w -1 slow quick",
      "-m 2% --prepare ' ' slow quick",
      "-m 2% --prepare-a '' slow quick",
      "-m 2% --prepare-b ' ' slow quick",
      "-m 2% --prepare ' ' --prepare-a x --prepare-b y slow quick",
      "-m 2% --check ' ' slow quick",
      "-m 2% --check-a '' slow quick",
      "-m 2% --check-b ' ' slow quick",
    ] {
      expect run_command(arguments).exit_code == 2
    }

    expect run_command("-m 2 slow quick").stderr.contains("--margin has to be a percentage")
    expect Exec.calls.is_empty()
  })
}

fn register_step(line: Text, script: Script) { Exec.register("/bin/sh", script, [line]) }

test "a check that fails once drops that one pair, and the race goes on" {
  with_tool(() => {
    for code in [0, 0, 0, 0, 1] { Exec.register_once("/bin/sh", Script { code }) }
    register_step("verify", Script { steps: [:sleep(100ms)] })
    expect run_command("-m 2% --check-b verify slow quick") == CommandResult {
      stdout: """
        B is faster, by more than 2%.
        Typically, A takes 50.00% longer than B (95% interval: +50.00% to +50.00%).

              median       mean    slowest  command
        A  15.000 ms  15.000 ms  15.000 ms  slow
        B  10.000 ms  10.000 ms  10.000 ms  quick

        9 pairs: 8 kept, 0 set aside for scheduling delays, 1 dropped for a failed run.
        B failed in 1 of 12 runs, warm-ups included. The last to fail didn't pass its check, which exited with code 1.

        """,
    }
  })
}

test "a disturbed run is checked too, and its failed check isn't called a discard" {
  with_tool(() => {
    set_every_wait(9000)
    register_step("verify", Script { code: 1 })
    expect run_command("-m 2% -w 0 --check-a verify slow quick").stdout
      .contains("5 pairs: 0 kept, 0 set aside for scheduling delays, 5 dropped for a failed run.")
  })
}

// Which of the shared option, A's and B's are given.
type Given { for_both: Bool, for_a: Bool, for_b: Bool }

// Each step's line is the name of its option.
fn Given.options(self, kind: Str) -> Text {
  var options = ""
  for (is_given, suffix) in [(@for_both, ""), (@for_a, "-a"), (@for_b, "-b")] {
    if is_given { options += " --{kind}{suffix} {kind}{suffix}" }
  }

  options
}

fn Given.starts(self, kind: Str, is_a: Bool) -> List<List<Text>> {
  if is_a and @for_a { return [["/bin/sh", "-c", "--", "{kind}-a"]] }
  if not is_a and @for_b { return [["/bin/sh", "-c", "--", "{kind}-b"]] }
  if @for_both { [["/bin/sh", "-c", "--", "{kind}"]] } else { [] }
}

test "with any mix of options, every run has just its own steps around it, and the same report" (
  prepare: Given,
  check: Given,
  length: Millis,
) {
  with_tool(() => {
    Exec.register("/bin/sh", Script {
      steps: [:sleep(length * 1ms)],
      resource_usage: (90_000, 0, none),  // This would bring the warning, if it counted.
    })

    options = prepare.options("prepare") + check.options("check")
    result = run_command("-m 2% -w 1 -t 61ms {options} slow quick")
    starts = copy Exec.calls
    var expected = List<List<Text>>()
    for command in starts.filter(words => words[0] != "/bin/sh") {
      is_a = command == ["/bin/slow"]
      expected += prepare.starts("prepare", is_a) + [copy command] + check.starts("check", is_a)
    }

    expect starts == expected
    expect result == run_command("-m 2% -w 1 -t 61ms slow quick") and result.exit_code == 0
  })
}

test "without bash, a step with a | says that it needs it, but isn't blamed for a command's typo" {
  option = each("--prepare", "--prepare-a", "--prepare-b", "--check", "--check-a", "--check-b")
  with_tool(() => {
    expect run_command("-m 2% {option} 'quick | slow' slow quick") == CommandResult {
      exit_code: 2,
      stderr: "fair-race: a race with a | needs bash, for its pipefail: "
        + "can't run bash: no such file or folder\n",
    }

    Exec.register("bash", Script {})
    expect run_command("-m 2% {option} 'quick | slow' quick typo") == CommandResult {
      exit_code: 2,
      stderr: "fair-race: can't run typo: no such file or folder\n",
    }
  })
}

test "each step has the whole timeout to itself, and is hung just after it" {
  (option, ending) = each(
    ("--prepare-b", "The step to prepare B was still running at the timeout.\n"),
    ("--check-b", "didn't pass its check, which was still running at the timeout.\n"),
  )
  with_tool(() => {
    register_step("in-time", Script { steps: [:sleep(15ms)] })
    register_step("too-late", Script { steps: [:sleep(17ms)] })
    arguments = "-m 2% -t 16ms --prepare in-time --check in-time slow quick"
    expect run_command(arguments).stdout.ends_with(" 0 dropped for a failed run.\n")
    expect run_command("{option} too-late {arguments}").stdout.ends_with(ending)
  })
}

// A pair takes 36 ms, in six parts of 6 ms. The cut comes at an odd time, so it's inside a part.
test "a run that the budget or a signal cuts short, in any part, is neither timed nor failed" (
  moment: Millis,
  is_signaled: Bool,
) {
  with_tool(() => {
    for program in ["/bin/sh", "/bin/job"] {
      Exec.register(program, Script { steps: [:sleep(6ms)] })
    }

    cut_at = 2 * moment + 1  // An orphan from before the race would be spared.
    budget = if is_signaled { 1000 } else { cut_at }
    runner = start_command("-m 2% -w 0 -t 1s -b {budget}ms --prepare p --check c job job")
    _ = tasks.sleep((cut_at - 1) * 1ms)
    Exec.orphans.push(Orphan { pid: 77, is_running: true })
    _ = tasks.sleep(1ms)
    if is_signaled { runner.signal(:term) }

    expect runner.wait_for_exit(200us) == if is_signaled { 143 } else { 1 }
    expect runner.stdout().ends_with(
      ": {cut_at / 36} kept, 0 set aside for scheduling delays, 0 dropped for a failed run.\n"
    )
    expect Exec.calls.size == cut_at / 6 + 1 and Exec.orphans.is_empty()
  })
}

test "a run is prepared again after a pause in any of its parts, and the report is the same" (
  pauses: List<(Millis, Millis)>,
) {
  arguments = "-m 2% -w 0 -t 20ms -b 2s --prepare p --check c slow quick"
  with_tool(() => {
    Exec.register("/bin/sh", Script { steps: [:sleep(12ms)] })
    expected = run_command(arguments)
    runner = start_command(arguments)
    suspend(runner, pauses)
    expect runner.wait_for_exit(2s) == 0 and runner.stdout() == expected.stdout
    for at, words in Exec.calls {
      if words[0] != "/bin/sh" { expect Exec.calls[at - 1][3] == "p" }
    }
  })
}

test "a bad list of exit codes runs nothing, and the error names the option" {
  codes = each("''", "1,", "'1, 2'", "256", "1,5-3", "-1")
  with_tool(() => {
    result = run_command("-m 5% --allow-exit {codes} slow quick")
    expect result.exit_code == 2 and result.stdout == "" and result.stderr.contains("--allow-exit")
    expect Exec.calls.is_empty()
  })
}

test "with a list, a command that isn't one plain pipeline runs nothing, and the error says why" {
  (lines, label) = each(("'a; b | c' quick", "A"), ("'a | b' 'a; b | c'", "B"))
  with_tool(() => {
    expect run_command("-m 5% --allow-exit 1 --prepare p {lines}") == CommandResult {
      exit_code: 2,
      stderr: "fair-race: with --allow-exit, a command with a | has to be one plain pipeline, "
        + "but {label} has a ; in it: a; b | c\n",
    }

    expect Exec.calls.is_empty()
  })
}

test "runs that exit with any mix of listed codes are checked, and reported as if they gave 0" (
  codes: List<(u8, u8)>,
) {
  with_tool(() => {
    register_step("verify", Script {})
    for (a, b) in codes.first_items(11) {
      Exec.register_once("/bin/slow", Script { steps: [:sleep(15ms)], code: a })
      Exec.register_once("/bin/quick", Script { steps: [:sleep(10ms)], code: b })
    }

    result = run_command("-m 2% --allow-exit 1-255 --check verify slow quick")
    expect Exec.calls.count(words => words[0] == "/bin/sh") == 22
    expect result == run_command("-m 2% --check verify slow quick") and result.exit_code == 0
  })
}

test "a pause repeats a run that exits with a listed code, as it does one that exits with 0" (
  pauses: List<(Millis, Millis)>,
) {
  with_tool(() => {
    expected = run_command("-m 2% -w 0 slow quick")
    Exec.register("/bin/slow", Script { steps: [:sleep(15ms)], code: 1 })
    runner = start_command("-m 2% -w 0 --allow-exit 1 slow quick")
    suspend(runner, pauses)
    expect runner.wait_for_exit(1s) == 0 and runner.stdout() == expected.stdout
    expect run_command("-m 2% slow quick").stdout.starts_with("No answer: A failed every time.")
  })
}
