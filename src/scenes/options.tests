// The options, their defaults, and those that are refused.
import exec { Script }
import server/scenarios { run_command, start_command }
import ../main { set_every_wait, with_tool }

with scenarios

test "the options reach the race" {
  with_tool(() => {
    result = run_command("--margin 60% --error-rate 1% --warm-ups 1 slow quick")
    expect result.stdout.starts_with("A and B are effectively equal, to within 60%.")
    expect result.stdout.contains("(99% interval") and result.stdout.contains("11 pairs: 11 kept")
    expect Exec.calls.size == 24
  })
}

test "a run may wait for 5% of its time, unless --max-wait says otherwise" {
  (option, limit) = each(("", 500), ("--max-wait 20%", 2000))
  is_over = each(false, true)
  with_tool(() => {
    set_every_wait(limit + Int(is_over))
    report = run_command("-m 2% -w 0 -b 75ms {option} quick quick").stdout
    expect report.contains(if is_over { "0 kept, 3 set aside" } else { "3 kept, 0 set aside" })
  })
}

test "a run is hung after a quarter of the budget, unless --timeout says otherwise" {
  (options, timeout) = each(("", 15s), ("--budget 4s", 1s), ("--budget 4s --timeout 1.5s", 1.5s))
  with_tool(() => {
    Exec.register("/bin/in-time", Script { steps: [:sleep(timeout - 1ms)] })
    Exec.register("/bin/too-late", Script { steps: [:sleep(timeout + 1ms)] })
    report = run_command("-m 2% {options} in-time too-late").stdout
    expect report.contains("B failed in") and report.contains("still running at the timeout")
    expect not report.contains("A failed in")
  })
}

test "the budget is a minute, unless --budget says otherwise" {
  (option, budget) = each(("", 1m), ("--budget 5s", 5s))
  with_tool(() => {
    runner = start_command("-m 2% --timeout 2h {option} quick hangs")
    expect runner.wait_for_exit(budget - 10ms) is none
    expect runner.wait_for_exit(20ms) == 1
  })
}

test "three pairs warm up, unless --warm-ups says otherwise" {
  (option, pairs) = each(("", 3), ("--warm-ups 0", 0), ("--warm-ups 5", 5))
  with_tool(() => {
    expect run_command("-m 2% {option} slow quick").stdout.contains("8 pairs: 8 kept")
    expect Exec.calls.size == 2 * (pairs + 8)
  })
}

test "a bad command line runs nothing" {
  with_tool(() => {
    for arguments in [
      "slow quick",
      "-m 2% slow",
      "-m 2 slow quick",
      "-m 2% slow ' '",
      "-m 2% -e 0% slow quick",
      "-m 2% -e 100% slow quick",
      "-m 2% -b 0s slow quick",
      "-m 2% -t 0s slow quick",
      "-m 2% -w -1 slow quick",
      "-m 2% --prepare ' ' slow quick",
      "-m 2% --prepare-a '' slow quick",
      "-m 2% --prepare-b ' ' slow quick",
      "-m 2% --prepare ' ' --prepare-a x --prepare-b y slow quick",
      "-m 2% --check ' ' slow quick",
      "-m 2% --check-a '' slow quick",
      "-m 2% --check-b ' ' slow quick",
    ] {
      expect run_command(arguments).exit_code == 2
    }

    expect run_command("-m 2 slow quick").stderr.contains("--margin has to be a percentage")
    expect Exec.calls.is_empty()
  })
}
