# Notes

## Rules that must always hold
1. A command raced against itself wins no more often than the error rate, however long the race.
2. A verdict never says more than the interval that's shown with it.
3. A run is never set aside just for being slow, and a pair is kept or set aside as a whole, in the
   same way whichever command was disturbed.
4. The report says so if one command causes most of the discards, or if most of a command's work, as
   the kernel counts it, went unwatched.
5. A run never counts as a timing if:
   - it's a warm-up, it crashed, hung or was cut short, or the runner was suspended during it;
   - its command exits with a code that's neither 0 nor listed, or with a shell's code for a crash,
     even a listed one;
   - its line fails because a stage of a pipeline crashed, or, with a list, any stage crashed or
     exited with a code that's neither 0 nor listed;
   - it has steps, and wasn't prepared just before or didn't pass its check just after. The list of
     `--allow-exit` never excuses a step.
6. Nothing that a command or a step started is alive when the next one starts, or when the race
ends. That includes an end by any signal that the runner can catch, short of a second Ctrl-C.
README.md lists the signals that count as ones that it can't catch. 7. The race stops at the first
pair that gives an answer, and never runs on past its budget, except to finish a cleanup. 8. A time
is that of the command that was asked for, plus at most a small fixed cost that both commands pay.
No part of a step ever counts in a run's time or its waits. 9. A busy processor doesn't go unnoticed
just because a command has many threads. README.md gives the limit, for waits that can't be told
from ones that overlapped.

## Other rules
### Options and lines
- A margin is a share of the faster command's time. With 0%, any consistent difference wins.
- A code in `--allow-exit` may have leading zeros, and is still decimal.
- A blank step is refused even if both commands have their own in its place.
- Any `|` or `&>` in a line calls for bash, even one that's quoted or is part of `||`. Bash is
  looked for in PATH alone, and doesn't read ~/.bashrc.
- A plain command whose program isn't in PATH at the start ends the race before any step. If a
  prepare step makes the program, name it by a path. If PATH isn't set, dash's default is searched.
- With a list, a pipeline is refused for `\>&` too. That has a `>&` in it, but bash would put the
  pipeline in the background. If both commands are refused, the error names A.
- With a list, a pipeline's own code has to be allowed as well as its stages', which matters after a
  `!`. If all of its stages are bash's `[[ ]]` tests, only its own code is checked.

### Runs
- A run that the budget or a signal cuts short, in its command or in a step, is neither a timing nor
  a failure.
- Ctrl-Z during a step repeats the whole run. As with a command, a step that failed by itself still
  fails, and one that reached the timeout doesn't.
- A run that has already ended when the runner checks the timeout isn't called hung, even if it took
  a little longer.
- A command's processor time includes that of its orphans, and of what the cleanup has to kill.
- Children that the runner had before the race, as after a shell's `exec`, are left alone. But an
  orphan of theirs that appears during the race can't be told from a run's, and is killed.

### The end of a race
- The race ends with exit code 2 once a command has failed five times without ever working. One that
  has worked is tried until the budget ends.
- A program or a step's shell that can't be started, a kernel that doesn't give scheduler statistics
  or the ignored signals, or a process that can't be killed ends the race at once, with exit code 2
  and no report.
- After a signal that stops the race, the program ends by that signal even if others follow, or the
  report can't be written. It waits about a minute for a reader that's stuck.

### The report
- The printed interval is rounded outward, to a hundredth of a percent. An end that this would take
  to the other side of the margin is printed with four decimal places.
- When a prepare step fails, the other command's run in that pair, if it came first, still counts in
  that command's failure line.
- The line about a failed prepare step comes after the failure lines and their hints, and before any
  warning. The hint about code 141 goes by the line that ended with that code, a step's or a
  command's.
