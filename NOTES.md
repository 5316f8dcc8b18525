# Notes

## Open questions
- **Is it enough to warn of the unwatched work that the kernel counts?** It keeps no total for a
  subprocess whose parent ignores SIGCHLD, so rule 8 can't cover that one's work. Counting it needs
  ptrace, or a cgroup for each run, which would slow the command or need privileges.
- **Do SIGABRT and the like count as signals that can't be caught?** Here they do. A C program could
  catch most of those that README.md lists, but Stet's runtime doesn't hand them over, so rules 6
  and 9 don't cover them.

## Rules that must always hold
1. A command raced against itself wins no more often than the error rate, however long the race.
2. A verdict never says more than the interval that's shown with it.
3. A run is never set aside just for being slow, and a pair is kept or set aside as a whole, in the
   same way whichever command was disturbed.
4. If one command causes most of the discards, the report says so.
5. A run that crashed, hung or was cut short never counts as a timing, and nor does a warm-up, or a
   run during which the runner was suspended, or one whose line fails because any stage of a
   pipeline crashed.
6. Nothing that a run started is still alive when the next run starts, or when the race ends.
7. The race stops at the first pair that gives an answer, and never runs on past its budget.
8. If most of a command's work went unwatched, the report says so.
9. No signal that the runner can catch, short of a second Ctrl-C, leaves a run's processes alive.

## Other rules
- A margin is a share of the faster command's time. With 0%, any consistent difference wins.
- Any `|` in a line calls for bash, even one that's quoted or is part of `||`. Bash is looked for in
  PATH alone, and doesn't read ~/.bashrc.
- The race ends with exit code 2 once a command has failed five times without ever working. One that
  has worked is tried until the budget ends.
- A program that can't be started, a kernel that doesn't give scheduler statistics or the ignored
  signals, or a process that can't be killed ends the race at once, with exit code 2 and no report.
- The budget doesn't cut a cleanup short, so rule 6 comes before rule 7.
- A run that the budget or a signal cuts short is neither a timing nor a failure.
- A run that has already ended when the runner checks the timeout isn't called hung, even if it took
  a little longer.
- A run's orphans are reaped at the next sample of its waits, so a command that waits for one to go
  is held up until then.
- A command's processor time includes that of its orphans, and of what the cleanup has to kill.
- A discard where both commands waited too long is blamed on neither.
- The printed interval is rounded outward, to a hundredth of a percent. An end that this would take
  to the other side of the margin is printed with four decimal places.
- Children that the runner had before the race, as after a shell's `exec`, are left alone. But an
  orphan of theirs that appears during the race can't be told from a run's, and is killed.
- After a signal that stops the race, the program ends by that signal even if others follow, or the
  report can't be written. It waits about a minute for a reader that's stuck.
