// The list of --allow-exit.
import exec { Script }
import server/scenarios { CommandResult, run_command }
import ../main { register_step, with_tool }

with scenarios

test "a bad list of exit codes runs nothing, and the error names the option" {
  codes = each("''", "1,", "'1, 2'", "256", "1,5-3", "-1")
  with_tool(() => {
    result = run_command("-m 5% --allow-exit {codes} slow quick")
    expect result.exit_code == 2 and result.stdout == "" and result.stderr.contains("--allow-exit")
    expect Exec.calls.is_empty()
  })
}

test "with a list, a command that isn't one plain pipeline runs nothing, and the error says why" {
  (lines, label) = each(("'a; b | c' quick", "A"), ("'a | b' 'a; b | c'", "B"))
  with_tool(() => {
    expect run_command("-m 5% --allow-exit 1 --prepare p {lines}") == CommandResult {
      exit_code: 2,
      stderr: "fair-race: with --allow-exit, a command with a | has to be one plain pipeline, "
        + "but {label} has a ; in it: a; b | c\n",
    }

    expect Exec.calls.is_empty()
  })
}

test "runs that exit with any mix of listed codes are checked, and reported as if they gave 0" (
  codes: List<(u8, u8)>,
) {
  with_tool(() => {
    register_step("verify", Script {})
    for (a, b) in codes.first_items(11) {
      Exec.register_once("/bin/slow", Script { steps: [:sleep(15ms)], code: a })
      Exec.register_once("/bin/quick", Script { steps: [:sleep(10ms)], code: b })
    }

    result = run_command("-m 2% --allow-exit 1-255 --check verify slow quick")
    expect Exec.calls.count(words => words[0] == "/bin/sh") == 22
    expect result == run_command("-m 2% --check verify slow quick") and result.exit_code == 0
  })
}
