// These tests run the real main on a simulated machine.
import exec { Script }
import sim
import tasks
import unix
import server/scenarios { CommandResult, run_command, start_command, write_file }

with scenarios

fn with_tool(scene: fn()) {
  scenarios.run(main, autostart: false, () => {
    sim.set_max_delay(0ms)  // The reports have exact times.
    Exec.only_scripts = true
    Exec.register("quick", Script { steps: [:sleep(10ms)] })
    Exec.register("slow", Script { steps: [:sleep(15ms)] })
    Exec.register("fails", Script { code: 3 })
    Exec.register("hangs", Script { steps: [:sleep(1h)] })

    // The fake numbers its children from 4,000,000.
    write_file("/proc/thread-self/schedstat", "1 0 1\n")
    for pid in 4_000_000..4_000_040 { write_file("/proc/{pid}/schedstat", "1 0 1\n") }
    scene()
  })
}

test "names the faster command" {
  with_tool(() => {
    expect run_command("--margin 2% slow quick") == CommandResult {
      stdout: """
        B is faster, by more than 2%.
        Typically, A takes 50.00% longer than B (95% interval: +50.00% to +50.00%).

              median       mean    slowest  command
        A  15.000 ms  15.000 ms  15.000 ms  slow
        B  10.000 ms  10.000 ms  10.000 ms  quick

        8 pairs: 8 kept, 0 set aside for scheduling delays, 0 dropped for a failed run.

        """,
    }
  })
}

test "the options reach the race" {
  with_tool(() => {
    result = run_command("--margin 60% --error-rate 1% --warm-ups 1 slow quick")
    expect result.stdout.starts_with("A and B are effectively equal, to within 60%.")
    expect result.stdout.contains("(99% interval") and result.stdout.contains("11 pairs: 11 kept")
    expect Exec.calls.size == 24
  })
}

test "exits with 1 when the budget runs out" {
  with_tool(() => {
    result = run_command("-m 2% --budget 160ms slow quick")
    expect result.exit_code == 1 and result.stdout.contains("3 pairs: 3 kept")
  })
}

test "exits with 2 for a command that never works" {
  with_tool(() => {
    result = run_command("-m 2% --timeout 1s fails hangs")
    expect result.exit_code == 2
    expect result.stdout.contains(
      "A failed in 5 of 5 runs, warm-ups included. The last to fail exited with code 3."
    )
    expect result.stdout.contains("B failed in 5 of 5 runs")
    expect run_command("-m 2% quick typo") == CommandResult {
      exit_code: 2,
      stderr: "fair-race: can't run typo: no such file or folder\n",
    }
  })
}

test "a signal kills the run in progress, gives the report so far, and then ends the program" {
  (signal, code): (unix.SignalKind, Int) =
    each((:hup, 129), (:int, 130), (:quit, 131), (:term, 143), (:xcpu, 152))
  with_tool(() => {
    runner = start_command("-m 2% -w 0 slow quick")
    _ = tasks.sleep(80ms)  // This is early in the fourth pair.
    runner.signal(signal)

    expect runner.wait_for_exit(2ms) == code
    expect runner.stdout().starts_with("No answer: the race was interrupted.")
    expect runner.stdout().ends_with(
      "3 pairs: 3 kept, 0 set aside for scheduling delays, 0 dropped for a failed run.\n"
    )
    expect Exec.calls.size == 7
  })
}

// Ctrl-C also ends the reader in `fair-race … | tee log`.
test "a signal still ends the program if nobody is left to read the report" {
  with_tool(() => {
    runner = start_command("-m 2% slow quick")
    _ = tasks.sleep(80ms)
    runner.close_output()
    runner.signal(:int)
    expect runner.wait_for_exit(1s) == 130
  })
}

test "a bad command line runs nothing" {
  with_tool(() => {
    for arguments in [
      "slow quick",
      "-m 2% slow",
      "-m 2 slow quick",
      "-m 2% slow ' '",
      "-m 2% -e 0% slow quick",
      "-m 2% -e 100% slow quick",
      "-m 2% -b 0s slow quick",
      "-m 2% -t 0s slow quick",
      "-m 2% -w -1 slow quick",
    ] {
      expect run_command(arguments).exit_code == 2
    }

    expect run_command("-m 2 slow quick").stderr.contains("--margin has to be a percentage")
    expect Exec.calls.is_empty()
  })
}
