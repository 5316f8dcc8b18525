# Fair race
Is the new build really faster? This Linux program times two commands in shuffled pairs, sets aside
the pairs that the scheduler disturbed, and stops as soon as the evidence supports an answer.

    stet build -o tmp/fair-race
    tmp/fair-race --margin 2% 'sleep 0.012' 'sleep 0.01'

```text
B is faster, by more than 2%.
Typically, A takes 16.88% longer than B (95% interval: +14.62% to +20.16%).

      median       mean    slowest  command
A  13.318 ms  13.409 ms  13.639 ms  sleep 0.012
B  11.481 ms  11.472 ms  11.663 ms  sleep 0.01

8 pairs: 8 kept, 0 set aside for scheduling delays, 0 dropped for a failed run.
```

| Option | Default | What it is |
|-|-|-|
| `-m`, `--margin` | required | The smallest difference worth caring about |
| `-b`, `--budget` | 60s | The longest that the race may take, warm-ups included |
| `-t`, `--timeout` | a quarter of the budget | When to call a run hung, and kill it |
| `-w`, `--warm-ups` | 3 | How many untimed pairs to run first |
| `-e`, `--error-rate` | 5% | The most that the chance of a wrong answer may be |
| `--max-wait` | 5% | How much of a run may be spent waiting for a processor. 100% keeps every run |
| `--allow-exit` | 0 | Exit codes with which a command has worked, as well as 0, such as `1` or `1,3-5` |
| `--prepare` | none | An untimed step before every run. `--prepare-a` and `--prepare-b` give one command its own |
| `--check` | none | An untimed step after every run, which the run has to pass. `--check-a` and `--check-b` give one command its own |

It exits with 0 for an answer, 1 if the budget ran out first, and 2 for an error. Ctrl-C stops the
run in progress and prints the report so far. Ctrl-Z suspends the runner, but not the command or the
budget. That run is repeated afterward, unless it crashed.

Each command is one argument. Plain words are run directly, by the program that /bin/sh would find in
PATH at the race's start, and that search isn't timed. If either command has shell syntax, such as
quotes or a `>`, or begins with `exit` or `exec`, both are run by /bin/sh, and both times include its
start. Their input and output are /dev/null. Three things to know about a shell line:
- **If either line has a `|` or a `&>`, both are run by bash, with `pipefail` on.** A pipeline then
  fails when any stage does, with the code of the last stage to fail. So does `yes | head`, unless
  the line begins with `set +o pipefail;`, which the report suggests after a code of 141. Without
  bash, such a race ends with exit code 2.
- **Only the line's exit code is seen.** In `./new; true` or `./new || true`, a crash of ./new is
  timed as a quick run. So is one in a pipeline of a script or another shell that the line starts.
- **The real work is in a subprocess,** whose wait is only sampled. For one program, write
  `exec ./new > out`, and its wait is exact.

## Exit codes other than 0
Some programs do their whole job and then exit with another code, as `diff` does on files that differ:

    tmp/fair-race --margin 5% --allow-exit 1 'diff old new' 'diff --minimal old new'

The list has codes from 0 to 255 and ranges of them, separated by commas, with no spaces. A command
that exits with a listed code has worked, just as with 0. The list serves both commands, in the
warm-ups too, but steps still have to exit with 0. Keep it short: `1-255` also times a shell's
"not found", which is 127.

**Under a shell, a code that could mean a kill still fails,** even if it's listed. A shell exits with
128 + N when signal N kills its program. That's 129 to 192, apart from 141, a broken pipe, and 145 to
151 and 156, whose signals don't kill. To allow such a code, write `exec ./new > out`, with no other
command in the line. The list also holds in full for a lone `exit`, and in a race with no shell.
There, a script that passes on its own program's crash as a listed code is timed.

**A command with a `|` has to be one plain pipeline,** if the list has a code other than 0:
- If its line also has `;`, `(`, a backquote, a newline, `||`, or an `&` that isn't part of `>&` or
  `&>`, even quoted, the race is refused before anything is run, with exit code 2.
- Its run works only if every stage exits with 0 or a listed code. If not, it fails with the code of
  the last stage that didn't. So `./crashes | grep x` fails, and `yes | head` needs 141 in the list.
- The check adds about 0.2 ms to both commands' times, whatever they do.
- **A script's own pipelines aren't seen,** nor those inside `sh -c` or `eval`. There, a later stage's
  listed code can hide a crash.

This rule doesn't touch steps, commands with no `|`, or races with no list. To race any other line, do
without the list, and allow the code where it's expected:

    tmp/fair-race --margin 5% './old | { grep x || [ $? = 1 ]; }' './new | { grep x || [ $? = 1 ]; }'

## Steps before and after each run
A job that changes its own files needs them put back, and a build shouldn't win by being wrong. This
races two clean builds, and tests what each one made:

    tmp/fair-race --margin 5% --budget 20m --prepare 'make clean' --check './app --self-test' \
      'make debug' 'make release'

Each run, warm-ups included, goes prepare, command, check. The check only follows a command that
worked. Each of the three is cleaned up before the next, so a step can't leave a server
running. A run that's repeated after Ctrl-Z is prepared again.

- **Steps aren't timed.** Their time, waits and processor time never reach the report. They do use up
  the budget, and each has the whole timeout to itself.
- **A step is run by /bin/sh,** or by bash with `pipefail` on if its own line has a `|` or a `&>`.
  It never changes how another line is run. Its input and output are /dev/null, and its error output
  is the runner's.
- **A step fails as a command does,** but only code 0 works. A failed check makes its run a failed
  run. A failed prepare step ends the race at once, with the report so far and exit code 2, since
  later runs would start from an unknown state.

## How it decides
**The estimate** is the median, over the pairs, of how much longer one command took than the other.
Its interval is a *confidence sequence*, so the error rate covers all the looks together, and not
each one. It assumes nothing about the shape of the noise. A command wins once the whole interval is
beyond the margin, and they're effectively equal once it's all within the margin. At 5%, that takes
at least 8 pairs. src/boundary.stet has the method.

**A run is disturbed** if it waited for a processor for more than `--max-wait` of its time, and for
more than 0.2 ms. Its pair is then set aside. The wait comes from /proc/PID/schedstat, and includes
the runner's own waits to start or stop the clock, as far as the command's work leaves room for
them. The first thread's wait is exact. Other threads and subprocesses, orphans included, are
sampled, at most every 10 ms and less often if there are many. Their waits after the last sample are
missed, and so is the whole wait of one that lives and dies between two samples. Nothing here sees a
hypervisor's pauses, or contention for caches or disks, which count as noise.

**Threads are taken to have waited in turn, as far as there was time.** The kernel doesn't say whether
their waits overlapped. So between two samples, the waits are added up, to at most the time that
passed less all the threads' processor time, and never to less than the longest one. That rule has a
limit on each side:
- Where the threads together keep a whole processor's worth of work going, only the longest wait
  counts. So a busy processor can still go unnoticed if a command has many threads that take turns,
  and runs several of them at once.
- Threads that wake together and wait for each other, in a command that otherwise sleeps, count as
  having waited in turn. Its pairs may be set aside on an idle machine, until `--max-wait` is raised.

Samples take about 1% of a processor, so with 200 threads they're some 400 ms apart. Between the early
ones, the runner also adds up the waits whenever the run has got four times as old. So that sum covers
about a quarter or more of any run, however many threads it has.

**The report ends with a warning if sampling saw too little** of a command: that is, if over its kept
runs, more than half of its processor time was used after a thread's waits were last read, or by one
that was never read. Expect it when the work is in subprocesses or other threads that each live for
under about 10 ms, or longer if there are many. It changes no verdict, discard or exit code, and a
busy processor may still have picked the winner. Without it, up to half of the work may have gone
unwatched. The kernel keeps no total for a subprocess whose parent ignores SIGCHLD, so its work
can't bring the warning.

**A run has failed** if it's killed, exits with a code that's neither 0 nor allowed, or reaches the
timeout. Its pair is dropped, and the report says so. After every run, its process group is killed,
and so is any process that left the group. The cleanup may run past the budget, since it gives each
process 30 s to die. If one doesn't, the race ends with an error, and others may be left too.

**A signal that would end the runner** stops the run instead, be it SIGTERM, SIGUSR1, SIGALRM or any
other that it can catch. The runner cleans up, prints the report so far, and ends by that signal. One
that was ignored at the start stays ignored. It can't catch SIGKILL, SIGABRT, SIGBUS, SIGFPE, SIGILL,
SIGSEGV, SIGSTKFLT, SIGSYS, SIGTRAP, or signals 32 and 33. After those, only the command's first
process dies with it. A second Ctrl-C cuts the cleanup short.

## What's proved
The proofs take the kernel's answers on trust. They don't show that the program never panics, or
that a race gets as far as an answer, which is only tested. Two more gaps apply throughout:
- For a shell line, the proofs only cover how the shell itself ended. Noticing a crash inside the
  line is only tested, and the sections above say which are missed.
- Single runs and the race's use of them are proved separately. That each run's result reaches the
  race unchanged is only tested.

Within those limits, these rules are proved:
- **Looking after every pair doesn't manufacture a winner.** Each pair has its own toss to pick who
  goes first, and swapping two times only changes the sign of their gap. A command only wins if the
  count of pairs that it took by more than the margin is lopsided. And of all the ways that any
  number of coin tosses can fall, no more than the error rate's share are ever lopsided. That these
  add up to a fair toss for each pair of a command against itself is only tested, and relies on the
  system's random numbers.
- **A verdict says no more than its interval.** A pair's gap is right to a millionth. A race's
  answer is the verdict on the interval of its kept pairs, at its margin, and holds for every value
  in that interval. "Effectively equal" needs a lopsided count at both ends of the margin. The
  interval's rounded ends cover it, and still bear out the verdict. Turning them into text is only
  tested.
- **The race stops at the first pair that gives an answer.** A verdict is only withheld while
  there's no interval, or it reaches across an end of the margin. That the interval narrows as fast
  as the method allows is only tested, and so is the budget.
- **A run isn't set aside for being slow.** One that waited no more than the limit isn't called
  disturbed, and taking longer with the same wait never makes it so. Measuring the time and the wait
  is only tested.
- **Threads' waits are added up by the rule above.** Between two samples, waits that fit in the time
  to spare count in full, however many threads share them. Otherwise the result is that time, or
  the longest wait if that's more. Reading the threads, working out the time to spare, and the extra
  sums early in a run are only tested.
- **Only clean pairs count.** Warm-ups never do. A later pair adds to the times and the estimate
  exactly when both of its runs finished undisturbed. A run only has a time if it was seen to end,
  and the cleanup found that it exited with 0 or a listed code. The timeout, that a run which is cut
  short is dropped, and that one which Ctrl-Z interrupts is repeated, are only tested.
- **`--allow-exit` excuses only what it lists, and never a step.** A code that's neither 0 nor listed
  never gives a command a time, and a step has to exit with 0. It's only tested that the list is read
  as you wrote it, and that a run with a listed code does get timed.
- **The list doesn't excuse a shell's usual codes for a crash.** Under a shell, 129 to 140 and 143 fail
  even if listed, unless the line is a lone `exec` or `exit`. Telling which lines need a shell, and
  which are a lone `exec` or `exit`, is only tested. The other crash codes, up to 192, aren't proved.
- **A run is timed only between its steps.** Its prepare step, its command and its check start in
  that order, each with the whole timeout, and none follows one that failed, was cut short or
  couldn't be cleaned up. The run only has a time if all of them ran and worked. Its time, waits
  and work are then those measured for the command alone. A pair in which a command couldn't be
  prepared is never counted. It's only tested that the race then ends at once, that each command
  gets the steps that the options give it, and that measuring a command picks up nothing of a step's.
- **Blame goes where it's due.** Each discard is counted against the run that was disturbed, or
  against neither if both were. A command is picked for blame exactly when it alone caused more than
  half of them. The printing is only tested.
- **Unwatched work is added up fairly.** A command's totals are those of its own kept runs, and its
  work is called mostly unwatched exactly when more than half of it was. Measuring that work, and
  printing the warning, are only tested.
- **Every command and step is cleaned up.** Only one function starts processes, each in a new group.
  Once one has started, that function can't return or fail without calling the cleanup, and it fails
  if the cleanup does. The cleanup sends SIGKILL to that process, and only returns once the kernel,
  asked after the last kill, lists no child but those on a list to spare, which it never kills. It's
  only tested that this list has just the children from before the race, that every descendant is
  then gone, and that a signal leads to the cleanup.

## What's only tested
The rest is only tested, including the options and their defaults, which command line is run for A
and for B, which program is found in PATH, which shell runs a command or a step and where its output
goes, which pipelines are refused, that a stage's crash or unlisted code fails its line, what a list
adds to a time, and the report. The tests in src/ check the interval's coverage and the races on
simulated noise, and run the whole program on a simulated machine. The scripts in test/ use real
processes that crash, hang, leave their group three generations deep, compete for a processor, take
turns in hundreds of threads and end too soon to be sampled. They also suspend the runner, and send
it each fatal signal that it can catch. slow/threads.sh needs an idle machine, so it's run by hand.

The ranges of the options are checked at run time, and so is that the kernel reports its waits.
