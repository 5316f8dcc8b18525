// Pauses of the runner, as by Ctrl-Z.
import exec { Script }
import tasks
import server/scenarios { run_command, start_command }
import ../main { Millis, suspend, with_tool }

with scenarios

test "time that the runner spends suspended isn't counted as a command's" {
  with_tool(() => {
    runner = start_command("-m 2% -w 0 -t 1s slow quick")
    _ = tasks.sleep(80ms)  // This is early in the fourth pair.
    runner.signal(:stop)
    _ = tasks.sleep(3s)
    runner.signal(:cont)

    expect runner.wait_for_exit(1s) == 0
    expect runner.stdout().contains("""
      A  15.000 ms  15.000 ms  15.000 ms  slow
      B  10.000 ms  10.000 ms  10.000 ms  quick
      """)
  })
}

// "slow" is hung at the shorter timeout.
test "suspending the runner, at any moments, changes nothing in the report" (
  pauses: List<(Millis, Millis)>,
) {
  arguments = each("slow quick", "-t 12ms slow quick")
  with_tool(() => {
    expected = run_command("-m 2% -w 0 -b 700ms {arguments}")
    runner = start_command("-m 2% -w 0 -b 700ms {arguments}")
    suspend(runner, pauses)
    expect runner.wait_for_exit(1s) == expected.exit_code
    expect runner.stdout() == expected.stdout
  })
}

test "a run is prepared again after a pause in any of its parts, and the report is the same" (
  pauses: List<(Millis, Millis)>,
) {
  arguments = "-m 2% -w 0 -t 20ms -b 2s --prepare p --check c slow quick"
  with_tool(() => {
    Exec.register("/bin/sh", Script { steps: [:sleep(12ms)] })
    expected = run_command(arguments)
    runner = start_command(arguments)
    suspend(runner, pauses)
    expect runner.wait_for_exit(2s) == 0 and runner.stdout() == expected.stdout
    for at, words in Exec.calls {
      if words[0] != "/bin/sh" { expect Exec.calls[at - 1][3] == "p" }
    }
  })
}

test "a pause repeats a run that exits with a listed code, as it does one that exits with 0" (
  pauses: List<(Millis, Millis)>,
) {
  with_tool(() => {
    expected = run_command("-m 2% -w 0 slow quick")
    Exec.register("/bin/slow", Script { steps: [:sleep(15ms)], code: 1 })
    runner = start_command("-m 2% -w 0 --allow-exit 1 slow quick")
    suspend(runner, pauses)
    expect runner.wait_for_exit(1s) == 0 and runner.stdout() == expected.stdout
    expect run_command("-m 2% slow quick").stdout.starts_with("No answer: A failed every time.")
  })
}
