# Fair race
Is the new build really faster? This Linux program answers that for any two commands. It times them
in shuffled pairs, sets aside the pairs that the scheduler disturbed, and stops as soon as the
evidence shows that one is faster or that they're effectively equal.

## Running a race
Build the program, and give it the smallest difference that you care about and two commands. Each
command is one argument, and they're called A and B.

    stet build -o tmp/fair-race
    tmp/fair-race --margin 2% 'sleep 0.012' 'sleep 0.01'

It prints a report like this one, though your figures will differ:

```text
B is faster, by more than 2%.
Typically, A takes 16.88% longer than B (95% interval: +14.62% to +20.16%).

      median       mean    slowest  command
A  13.318 ms  13.409 ms  13.639 ms  sleep 0.012
B  11.481 ms  11.472 ms  11.663 ms  sleep 0.01

8 pairs: 8 kept, 0 set aside for scheduling delays, 0 dropped for a failed run.
```

## Reading the report
- **The first line is the verdict.** It names the faster command, calls the two effectively equal,
  or says why there's no answer.
- **The second line is the estimate.** It gives the difference in a typical pair, and an interval
  that holds the true difference with the stated confidence.
- **The table** gives each command's times, over the pairs that were kept.
- **The count of pairs** says what became of each. A pair is set aside if either of its runs waited
  too long for a processor. It's dropped if either failed, by being killed, exiting with a code that
  isn't allowed or reaching the timeout.
- **Any further lines are warnings,** so read them before you trust the verdict. They say if a
  command failed, if one caused most of the discards, if the means disagree with the verdict, or if
  a command's work was too brief for its waits to be read.

The program exits with 0 for an answer, 1 if the budget ran out first, and 2 for an error. Ctrl-C
stops the run in progress and prints the report so far. Some commands can fool a race, so see
[Limits](#limits) too.

## Options
| Option | Default | What it is |
|-|-|-|
| `-m`, `--margin` | required | The smallest difference worth caring about |
| `-b`, `--budget` | 60s | The longest that the race may take, warm-ups included |
| `-t`, `--timeout` | a quarter of the budget | When to call a run hung, and kill it |
| `-w`, `--warm-ups` | 3 | How many untimed pairs to run first |
| `-e`, `--error-rate` | 5% | The most that the chance of a wrong answer may be |
| `--max-wait` | 5% | How much of a run may be spent waiting for a processor. 100% keeps every run |
| `--allow-exit` | 0 | Exit codes with which a command has worked, as well as 0, such as `1` or `1,3-5` |
| `--prepare` | none | An untimed step before every run. `--prepare-a` and `--prepare-b` give one command its own |
| `--check` | none | An untimed step after every run, which the run has to pass. `--check-a` and `--check-b` give one command its own |

## How commands are run
A command's input and output are /dev/null. Both commands are started in the same way, so that
neither pays for a shell that the other doesn't.
- **Plain words are run directly,** by the program that /bin/sh would find in PATH at the race's
  start. That search isn't timed.
- **If either command has shell syntax, both are run by /bin/sh,** and both times include its start.
  Quotes and `>` are shell syntax, and so is a first word of `exit` or `exec`.
- **If either has a `|` or a `&>`, both are run by bash, with `pipefail` on.** A pipeline then fails
  when any stage does, with the code of the last stage to fail. So does `yes | head`, unless the
  line begins with `set +o pipefail;`, which the report suggests after a code of 141. Without bash,
  such a race ends with exit code 2.

Under a shell, the real work is in a subprocess, whose wait is only sampled. If the line runs one
program, write `exec ./new > out`, and its wait is exact.

## Steps before and after each run
A job that changes its own files needs them put back, and a command shouldn't win by being wrong.
This races two levels of compression, removes the output before each run, and tests it afterward:

    seq 400000 > tmp/data
    tmp/fair-race --margin 5% --prepare 'rm -f tmp/data.gz' --check 'gzip -t tmp/data.gz' \
      'gzip -1 -k tmp/data' 'gzip -9 -k tmp/data'

Each run, warm-ups included, is prepared first and checked last. The check only follows a command
that worked. Each of the three is cleaned up before the next, so a step can't leave a server
running.

- **Steps aren't timed.** Their time, waits and processor time never reach the report. They do use
  up the budget, and each has the whole timeout to itself.
- **A step is run by /bin/sh,** or by bash with `pipefail` on if its own line has a `|` or a `&>`.
  It never changes how another line is run. Its input and output are /dev/null, and its error output
  is the runner's.
- **A step fails as a command does,** but only code 0 works. A failed check makes its run a failed
  run. A failed prepare step ends the race at once, with the report so far and exit code 2, since
  later runs would start from an unknown state.

## Exit codes other than 0
Some programs do their whole job and then exit with another code, as `grep` does if it finds
nothing:

    seq 400000 > tmp/data
    tmp/fair-race --margin 5% --allow-exit 1 'grep zebra tmp/data' 'grep -v . tmp/data'

The list has codes from 0 to 255 and ranges of them, separated by commas, with no spaces. A command
that exits with a listed code has worked, just as with 0. The list serves both commands, in the
warm-ups too, but steps still have to exit with 0.

**Under a shell, a code that could mean a kill still fails,** even if it's listed. A shell exits
with 128 + N when signal N kills its program. That's 129 to 192, apart from 141, a broken pipe, and
145 to 151 and 156, whose signals don't kill. To allow such a code, write `exec ./new > out`, with
no other command in the line. The list also holds in full for a lone `exit`, and in a race with no
shell.

**A command with a `|` has to be one plain pipeline,** if the list has a code other than 0:
- If its line also has `;`, `(`, a backquote, a newline, `||`, or an `&` that isn't part of `>&` or
  `&>`, even quoted, the race is refused before anything is run, with exit code 2.
- Its run works only if every stage exits with 0 or a listed code. If not, it fails with the code of
  the last stage that didn't. So `./crashes | grep x` fails, and `yes | head` needs 141 in the list.
- Checking the stages adds about 0.2 ms to both commands' times, whatever they do.

This rule doesn't touch steps, commands with no `|`, or races with no list. To race any other line,
do without the list, and allow the code where it's expected, as in
`./new | { grep x || [ $? = 1 ]; }`.

## How it decides
**The estimate** is the median, over the pairs, of how much longer one command took than the other.
Its interval is a *confidence sequence*, so the error rate holds even though the race looks for a
verdict after every pair. It assumes nothing about the shape of the noise. A command wins once the
whole interval is beyond the margin, and they're effectively equal once it's all within the margin.
At an error rate of 5%, that takes at least 8 pairs. src/boundary.stet has the method.

**A run is disturbed** if it waited for a processor for more than `--max-wait` of its time, and for
more than 0.2 ms. Its pair is then set aside. The wait comes from /proc/PID/schedstat, and includes
the runner's own waits to start or stop the clock, as far as the command's work leaves room for
them. The first thread's wait is exact. Other threads and subprocesses, orphans included, are
sampled, at most every 10 ms and less often if there are many.

**Threads are taken to have waited in turn, as far as there was time.** The kernel doesn't say
whether their waits overlapped. So between two samples, the waits are added up, to at most the time
that passed less all the threads' processor time, and never to less than the longest one.

Samples take about 1% of a processor, so with 200 threads they're some 400 ms apart. Between the
early ones, the runner also peeks at the waits whenever the run has got four times as old. So the
sum covers about a quarter or more of any run, however many threads it has.

**The report ends with a warning if sampling saw too little** of a command: that is, if over its
kept runs, more than half of its processor time was used after a thread's waits were last read, or
by one that was never read. Expect it when the work is in subprocesses or other threads that each
live for under about 10 ms, or longer if there are many. It changes no verdict, discard or exit
code, and a busy processor may still have picked the winner.

## Cleanup and signals
After every run, its process group is killed, and so is any process that left the group.

A signal that would end the runner stops the run instead, be it SIGTERM, SIGUSR1, SIGALRM or any
other that it can catch. The runner cleans up, prints the report so far, and ends by that signal.
One that was ignored at the start stays ignored.

Ctrl-Z suspends the runner, but not the command or the budget. That run is prepared and run again
afterward, unless it was killed or exited with a code that isn't allowed.

## Limits
### A broken command can win
- Only a line's exit code is seen. In `./new; true` or `./new || true`, a crash of ./new is timed as
  a quick run.
- A script's own pipelines aren't seen, and nor are those inside `sh -c` or `eval`. There, a later
  stage can hide a crash by exiting with 0 or a listed code.
- Work that's left in the background is killed, and isn't timed. So `sleep 1 &` beats `sleep 0.02`.
- A command that hangs in most runs can win on the rest, with exit code 0. The report does count its
  failures, below the table.
- Bash's own errors, such as a bad redirection, can give a listed code such as 1, and the run is
  then timed. Keep the list short, since `1-255` also times a shell's "not found", which is 127.
- In a race with no shell, or after a lone `exec`, a script that passes on its own program's crash
  as a listed code is timed.
- The check `! cat out | grep -q ERROR` can pass on long bad output, because `pipefail` makes cat's
  broken pipe fail the pipeline. Write `! grep -q ERROR out`.
- An option that's given twice keeps only its last value, `--check` and `--prepare` too. Join two
  steps with `&&`.

### A time can be disturbed, and still count
- Sampling misses the waits after the last sample, and the whole wait of a thread or a subprocess
  that lives and dies between two samples. Even with no warning, up to half of the work may have
  gone unwatched.
- The kernel keeps no total for a subprocess whose parent ignores SIGCHLD, so its work can't bring
  the warning.
- Where the threads together keep a whole processor's worth of work going, only the longest wait
  counts. So a busy processor can go unnoticed if a command has many threads that take turns, and
  runs several of them at once.
- Nothing here sees a hypervisor's pauses, or contention for caches or disks, which count as noise.
- A run's orphans are only reaped at the next sample. So a command that waits for its own orphan to
  go can be held up for hundreds of milliseconds, and that's timed.

### A good command can get no answer
- Commands with more busy threads than processors wait for themselves, so they need a higher
  `--max-wait`.
- So may a command whose threads wake together and wait for each other, and that otherwise sleeps.
  They count as having waited in turn, even on an idle machine.
- A lone `exec` isn't allowed a listed code such as 130 if an argument has a quoted `;`, `&` or `|`.
- From a terminal, an interactive shell such as `bash -i` is stopped until the timeout. So is a
  command or a step that asks for a password there, or a step that writes an error under
  `stty tostop`, since each is a background job to the terminal.

### The cleanup can run late, or be missed
- The cleanup may run past the budget, since it gives each process 30 s to die. If one doesn't, the
  race ends with an error, and others may be left too.
- A second Ctrl-C cuts the cleanup short.
- The runner can't catch SIGKILL, SIGABRT, SIGBUS, SIGFPE, SIGILL, SIGSEGV, SIGSTKFLT, SIGSYS,
  SIGTRAP, or signals 32 and 33. After those, only the command's first process dies with it.

## What's proved
The proofs take the kernel's answers on trust. They don't show that the program never panics, or
that a race gets as far as an answer, which is only tested. Two more gaps apply throughout:
- For a shell line, the proofs only cover how the shell itself ended. Noticing a crash inside the
  line is only tested, and [Limits](#limits) says which are missed.
- Single runs and the race's use of them are proved separately. That each run's result reaches the
  race unchanged is only tested.

Within those limits, these rules are proved:
- **Looking for a verdict after every pair doesn't manufacture a winner.** Each pair has its own
  toss to pick who goes first, and swapping two times only changes the sign of their gap. A command
  only wins if the count of pairs that it took by more than the margin is lopsided. And of all the
  ways that any number of coin tosses can fall, no more than the error rate's share are ever
  lopsided. That these add up to a fair toss for each pair of a command against itself is only
  tested, and relies on the system's random numbers.
- **A verdict says no more than its interval.** A pair's gap is right to a millionth. A race's
  answer is the verdict on the interval of its kept pairs, at its margin, and holds for every value
  in that interval. "Effectively equal" needs a lopsided count at both ends of the margin. The
  interval's rounded ends cover it, and still bear out the verdict. Turning them into text is only
  tested.
- **The race stops at the first pair that gives an answer.** A verdict is only withheld while
  there's no interval, or it reaches across an end of the margin. That the interval narrows as fast
  as the method allows is only tested, and so is the budget.
- **A run isn't set aside for being slow.** One that waited no more than the limit isn't called
  disturbed, and taking longer with the same wait never makes it so. Measuring the time and the wait
  is only tested.
- **Threads' waits are added up by the rule above.** Between two samples, waits that fit in the time
  to spare count in full, however many threads share them. Otherwise the result is that time, or
  the longest wait if that's more. Reading the threads, working out the time to spare, and the peeks
  early in a run are only tested.
- **Only clean pairs count.** Warm-ups never do. A later pair adds to the times and the estimate
  exactly when both of its runs finished undisturbed. A run only has a time if it was seen to end,
  and the cleanup found that it exited with 0 or a listed code. The timeout, that a run which is cut
  short is dropped, and that one which Ctrl-Z interrupts is repeated, are only tested.
- **`--allow-exit` excuses only what it lists, and never a step.** A code that's neither 0 nor
  listed never gives a command a time, and a step has to exit with 0. It's only tested that the list
  is read as you wrote it, and that a run with a listed code does get timed.
- **The list doesn't excuse a shell's usual codes for a crash.** Under a shell, 129 to 140 and 143
  fail even if listed, unless the line is a lone `exec` or `exit`. Telling which lines need a shell,
  and which are a lone `exec` or `exit`, is only tested. The other crash codes, up to 192, aren't
  proved.
- **A run is timed only between its steps.** Its prepare step, its command and its check start in
  that order, each with the whole timeout, and none follows one that failed, was cut short or
  couldn't be cleaned up. The run only has a time if all of them ran and worked. Its time, waits and
  work are then those measured for the command alone. A pair in which a command couldn't be prepared
  is never counted. It's only tested that the race then ends at once, that each command gets the
  steps that the options give it, and that measuring a command picks up nothing of a step's.
- **Blame goes where it's due.** Each discard is counted against the run that was disturbed, or
  against neither if both were. A command is picked for blame exactly when it alone caused more than
  half of them. The printing is only tested.
- **Unwatched work is added up fairly.** A command's totals are those of its own kept runs, and its
  work is called mostly unwatched exactly when more than half of it was. Measuring that work, and
  printing the warning, are only tested.
- **Every command and step is cleaned up.** Only one function starts processes, each in a new group.
  Once one has started, that function can't return or fail without calling the cleanup, and it fails
  if the cleanup does. The cleanup sends SIGKILL to that process, and only returns once the kernel,
  asked after the last kill, lists no child but those on a list to spare, which it never kills. It's
  only tested that this list has just the children from before the race, that every descendant is
  then gone, and that a signal leads to the cleanup.

## What's only tested
The rest is only tested, including the options and their defaults, which command line is run for A
and for B, which program is found in PATH, which shell runs a command or a step and where its output
goes, which pipelines are refused, that a stage's crash or unlisted code fails its line, what a list
adds to a time, and the report.

The tests in src/ check the interval's coverage and the races on simulated noise, and those in
src/scenes run the whole program on a simulated machine. The scripts in test/ use real processes
that crash, hang, leave their group three generations deep, compete for a processor, take turns in
hundreds of threads and end too soon to be sampled. They also suspend the runner, and send it each
fatal signal that it can catch. `stet prove` checks the proofs, and `stet test --scripts` runs the
tests and the scripts. slow/threads.sh needs an idle machine, so it's run by hand.

The ranges of the options are checked at run time, and so is that the kernel reports its waits.
