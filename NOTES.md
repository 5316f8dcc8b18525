# Notes

## Open questions
- **Should a busy processor be noticed when many threads take turns, and several run at once?** Here
  it may not be. The ticket asks for one simple rule where it can't be known whether threads waited
  together, and README.md gives the rule and its limit. Adding up those waits too would leave some
  races on an idle machine with no answer.

## Rules that must always hold
1. A command raced against itself wins no more often than the error rate, however long the race.
2. A verdict never says more than the interval that's shown with it.
3. A run is never set aside just for being slow, and a pair is kept or set aside as a whole, in the
   same way whichever command was disturbed.
4. If one command causes most of the discards, the report says so.
5. A run that crashed, hung or was cut short never counts as a timing, and nor does a warm-up, or a
   run during which the runner was suspended, or one whose line fails because any stage of a
   pipeline crashed.
6. Nothing that a run started is still alive when the next run starts, or when the race ends.
7. The race stops at the first pair that gives an answer, and never runs on past its budget.
8. If most of a command's work, as the kernel counts it, went unwatched, the report says so.
9. No signal that the runner can catch, short of a second Ctrl-C, leaves a run's processes alive.
   SIGABRT and the others that README.md lists count as signals that it can't catch.
10. No part of a step ever counts in a run's time or its waits.
11. Where steps are given, a run only counts as a timing if it was prepared just before and passed
    its check just after.
12. Nothing that a step started is alive when the next step or command starts, or when the race ends.
13. A run whose command exits with a code that's neither 0 nor listed never counts as a timing.
14. The list of `--allow-exit` never excuses a prepare step or a check.
15. A time is that of the command that was asked for, plus at most a small fixed cost that both
    commands pay.
16. A busy processor doesn't go unnoticed just because a command has many threads. README.md gives
    the limit, for waits that can't be told from ones that overlapped.
17. With a list, a pipeline never counts as a timing if a stage crashed, or exited with a code that's
    neither 0 nor listed. A shell's code for a crash is never excused, even if it's listed.

## Other rules
- A margin is a share of the faster command's time. With 0%, any consistent difference wins.
- Any `|` or `&>` in a line calls for bash, even one that's quoted or is part of `||`. Bash is looked
  for in PATH alone, and doesn't read ~/.bashrc.
- A plain command whose program isn't in PATH at the start ends the race before any step. If a
  prepare step makes the program, name it by a path. If PATH isn't set, dash's default is searched.
- A code in `--allow-exit` may have leading zeros, and is still decimal.
- With a list, a pipeline is refused for `<&`, `|&` and `\>&` too. The last has a `>&` in it, but bash
  would put the pipeline in the background. If both commands are refused, the error names A.
- With a list, a pipeline's own code has to be allowed as well as its stages', which matters after a
  `!`. If all of its stages are bash's `[[ ]]` tests, only its own code is checked.
- The race ends with exit code 2 once a command has failed five times without ever working. One that
  has worked is tried until the budget ends.
- A program or a step's shell that can't be started, a kernel that doesn't give scheduler statistics
  or the ignored signals, or a process that can't be killed ends the race at once, with exit code 2
  and no report.
- The budget doesn't cut a cleanup short, so rule 6 comes before rule 7.
- A run that the budget or a signal cuts short, in its command or in a step, is neither a timing nor
  a failure.
- A run includes its steps, so by rule 5 Ctrl-Z during a step repeats the whole run. As with a
  command, a step that crashed still fails, and one that reached the timeout doesn't.
- When a prepare step fails, the other command's run in that pair, if it came first, still counts in
  that command's failure line.
- The line about a failed prepare step comes after the failure lines and their hints, and before any
  warning. The hint about code 141 goes by the line that ended with that code, a step's or a
  command's.
- A step is a background job to the terminal, as a command is. So one that asks for a password there,
  or that writes an error under `stty tostop`, is stopped until the timeout.
- A blank step is refused even if both commands have their own in its place.
- A run that has already ended when the runner checks the timeout isn't called hung, even if it took
  a little longer.
- A run's orphans are reaped at the next sample of its waits, so a command that waits for one to go
  is held up until then.
- A command's processor time includes that of its orphans, and of what the cleanup has to kill.
- A discard where both commands waited too long is blamed on neither.
- The printed interval is rounded outward, to a hundredth of a percent. An end that this would take
  to the other side of the margin is printed with four decimal places.
- Children that the runner had before the race, as after a shell's `exec`, are left alone. But an
  orphan of theirs that appears during the race can't be told from a run's, and is killed.
- After a signal that stops the race, the program ends by that signal even if others follow, or the
  report can't be written. It waits about a minute for a reader that's stuck.
