// The verdict, the report and the exit code.
import exec { Script }
import server/scenarios { CommandResult, run_command, write_file }
import ../main { with_tool }

with scenarios

type Workload { is_long: Bool, late: u8 }

fn unwatched_warning(label: Str) -> Text {
  "Most of {label}'s work was too brief for its waits to be read, so a busy processor could have\n"
    + "gone unnoticed. If the line runs one program through a shell, begin it with \"exec\".\n"
}

test "names the faster command" {
  with_tool(() => {
    expect run_command("--margin 2% slow quick") == CommandResult {
      stdout: """
        B is faster, by more than 2%.
        Typically, A takes 50.00% longer than B (95% interval: +50.00% to +50.00%).

              median       mean    slowest  command
        A  15.000 ms  15.000 ms  15.000 ms  slow
        B  10.000 ms  10.000 ms  10.000 ms  quick

        8 pairs: 8 kept, 0 set aside for scheduling delays, 0 dropped for a failed run.

        """,
    }
  })
}

test "exits with 1 when the budget runs out" {
  with_tool(() => {
    result = run_command("-m 2% --budget 160ms slow quick")
    expect result.exit_code == 1 and result.stdout.contains("3 pairs: 3 kept")
  })
}

test "exits with 2 for a command that never works" {
  with_tool(() => {
    result = run_command("-m 2% --timeout 1s fails hangs")
    expect result.exit_code == 2
    expect result.stdout.contains(
      "A failed in 5 of 5 runs, warm-ups included. The last to fail exited with code 3."
    )
    expect result.stdout.contains("B failed in 5 of 5 runs")
    expect run_command("-m 2% quick typo") == CommandResult {
      exit_code: 2,
      stderr: "fair-race: can't run typo: no such file or folder\n",
    }
  })
}

// All are in microseconds of processor time. Each command's first thread works for `own`, and its
// subprocess for `early` in the first 10 ms and `late` after that. Only a long run is ever sampled.
test "the report ends by warning of just the commands whose work was mostly unwatched" (
  own: u8,
  early: u8,
  jobs: [Workload; 2],
  has_time_to_answer: Bool,
) {
  with_tool(() => {
    write_file("/proc/55/task/55/schedstat", "{Int(early) * 1000} 0 1\n")
    for pid in 4_000_001..=4_000_016 {
      write_file("/proc/{pid}/schedstat", "{Int(own) * 1000} 0 1\n")
      write_file("/proc/{pid}/task/{pid}/schedstat", "{Int(own) * 400} 0 1\n")
      write_file("/proc/{pid}/task/{pid}/children", "55 ")
    }

    var expected = "0 set aside for scheduling delays, 0 dropped for a failed run.\n"
    for at, job in jobs {
      label = ["A", "B"][at]
      used = Int(own) + early + job.late
      Exec.register("/bin/{label}", Script {
        steps: [:sleep(if job.is_long { 15ms } else { 5ms })],
        resource_usage: (used / 3, used - used / 3, none),
      })

      unwatched = Int(job.late) + if job.is_long { 0 } else { early }
      if unwatched > used - unwatched { expected += unwatched_warning(label) }
    }

    result = run_command("-m 2% -w 0 -t 1s -b {if has_time_to_answer { "1s" } else { "42ms" }} A B")
    expect result.exit_code == Int(not has_time_to_answer) and result.stdout.ends_with(expected)
  })
}
