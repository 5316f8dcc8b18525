// What the race needs of the machine: the kernel's files, the programs and bash.
import exec { Script }
import tasks
import server/scenarios { CommandResult, run_command, start_command, write_file }
import ../main { with_tool }

with scenarios

test "a kernel without scheduler statistics runs nothing" {
  with_tool(() => {
    write_file("/proc/thread-self/schedstat", "0 0 0\n")
    expect run_command("-m 2% slow quick") == CommandResult {
      exit_code: 2,
      stderr: "fair-race: this kernel doesn't report scheduling delays in /proc/PID/schedstat\n",
    }

    expect Exec.calls.is_empty()
  })
}

test "a kernel that doesn't list the ignored signals runs nothing" {
  with_tool(() => {
    write_file("/proc/self/status", each("", "SigIgn:\n", "SigIgn:\t00\n", "SigIgn:\tnone\n"))
    expect run_command("-m 2% slow quick") == CommandResult {
      exit_code: 2,
      stderr: "fair-race: this kernel doesn't list the ignored signals in /proc/self/status\n",
    }

    expect Exec.calls.is_empty()
  })
}

test "each program is searched for once, and one that's nowhere ends the race before any step" {
  with_tool(() => {
    Exec.register("/bin/sh", Script {})
    expect run_command("-m 2% --prepare p quick typo").stderr
      == "fair-race: can't run typo: no such file or folder\n"
    expect Exec.calls.is_empty()

    // It's in an earlier folder of PATH, but only once the race has begun.
    runner = start_command("-m 2% slow quick")
    _ = tasks.sleep(1ms)
    searches = Exec.find.calls.size
    Exec.register("/usr/bin/quick", Script { code: 3 })
    expect runner.wait_for_exit(1s) == 0 and Exec.find.calls.size == searches
    expect Exec.calls.all(words => words == ["/bin/slow"] or words == ["/bin/quick"])
  })
}

test "without bash, a race with a | says that it needs it, and any other race runs" {
  with_tool(() => {
    Exec.register("/bin/sh", Script { steps: [:sleep(10ms)] })
    expect run_command("-m 2% 'quick > out' quick").exit_code == 0
    expect run_command(each("-m 2% 'quick | slow' quick", "-m 2% quick 'quick | slow'"))
      == CommandResult {
        exit_code: 2,
        stderr: "fair-race: a race with a | needs bash, for its pipefail: "
          + "can't run bash: no such file or folder\n",
      }
  })
}

test "without bash, a command or a step with a &> says that it needs it" {
  lines = each("'quick &> out' quick", "quick 'quick &> out'", "--check 'x &> out' slow quick")
  with_tool(() => {
    expect run_command("-m 2% {lines}") == CommandResult {
      exit_code: 2,
      stderr: "fair-race: a race with a &> needs bash: can't run bash: no such file or folder\n",
    }
  })
}

test "without bash, a step with a | says that it needs it, but isn't blamed for a command's typo" {
  option = each("--prepare", "--prepare-a", "--prepare-b", "--check", "--check-a", "--check-b")
  with_tool(() => {
    expect run_command("-m 2% {option} 'quick | slow' slow quick") == CommandResult {
      exit_code: 2,
      stderr: "fair-race: a race with a | needs bash, for its pipefail: "
        + "can't run bash: no such file or folder\n",
    }

    Exec.register("bash", Script {})
    expect run_command("-m 2% {option} 'quick | slow' quick typo") == CommandResult {
      exit_code: 2,
      stderr: "fair-race: can't run typo: no such file or folder\n",
    }
  })
}

test "without bash, the reason is the whole race's, whichever line finds that it's missing" {
  pipe = "a race with a | needs bash, for its pipefail: "
  (lines, reason) = each(
    ("--check 'a | b' 'quick &> out' quick", pipe),
    ("--prepare 'x &> out' --check-b 'a | b' slow quick", pipe),
    ("--check 'a | b' 'bash x' quick", pipe),
    ("'bash x' quick", ""),
    ("--check 'a | b' --check-a x --check-b y 'bash x' quick", ""),
  )
  with_tool(() => {
    expect run_command("-m 2% {lines}") == CommandResult {
      exit_code: 2,
      stderr: "fair-race: {reason}can't run bash: no such file or folder\n",
    }
  })
}

test "without bash, a race goes on until it reaches a step that needs it" {
  with_tool(() => {
    result = run_command("-m 2% --check-a 'a | b' fails quick")
    expect result.stdout.starts_with("No answer: A failed every time.") and result.stderr == ""
  })
}
