# Fair race
Is the new build really faster? This Linux program times two commands in shuffled pairs, sets aside
the pairs that the scheduler disturbed, and stops as soon as the evidence supports an answer.

    stet build -o tmp/fair-race
    tmp/fair-race --margin 2% 'sleep 0.012' 'sleep 0.01'

```text
B is faster, by more than 2%.
Typically, A takes 16.88% longer than B (95% interval: +14.62% to +20.16%).

      median       mean    slowest  command
A  13.318 ms  13.409 ms  13.639 ms  sleep 0.012
B  11.481 ms  11.472 ms  11.663 ms  sleep 0.01

8 pairs: 8 kept, 0 set aside for scheduling delays, 0 dropped for a failed run.
```

| Option | Default | What it is |
|-|-|-|
| `-m`, `--margin` | required | The smallest difference worth caring about |
| `-b`, `--budget` | 60s | The longest that the race may take, warm-ups included |
| `-t`, `--timeout` | a quarter of the budget | When to call a run hung, and kill it |
| `-w`, `--warm-ups` | 3 | How many untimed pairs to run first |
| `-e`, `--error-rate` | 5% | The most that the chance of a wrong answer may be |
| `--max-wait` | 5% | How much of a run may be spent waiting for a processor. 100% keeps every run |

It exits with 0 for an answer, 1 if the budget ran out first, and 2 for an error. Ctrl-C stops the
run in progress and prints the report so far.

Each command is one argument. Plain words are run directly. If either command has shell syntax, such
as quotes or a pipe, both are run by /bin/sh, and both times include its start. Their input and
output are /dev/null.

## How it decides
**The estimate** is the median, over the pairs, of how much longer one command took than the other.
Its interval is a *confidence sequence*, so the error rate covers all the looks together, and not
each one. It assumes nothing about the shape of the noise. A command wins once the whole interval is
beyond the margin, and they're effectively equal once it's all within the margin. At 5%, that takes
at least 8 pairs. src/boundary.stet has the method.

**A run is disturbed** if it waited for a processor for more than `--max-wait` of its time, and for
more than 0.2 ms. Its pair is then set aside. The wait comes from /proc/PID/schedstat, and includes
any time that the runner itself waited to start or stop the clock. The first thread's wait is exact.
Other threads and subprocesses are sampled, at most every 10 ms, so their last or briefest waits can
be missed. Nothing here sees a hypervisor's pauses, or contention for caches or disks, which count
as noise.

**A run has failed** if it's killed, exits with anything but 0, or reaches the timeout. Its pair is
dropped, and the report says so. After every run, its process group is killed, and so is any process
that left the group. If the runner itself gets SIGKILL, only the command's first process dies too.

## What's proved
- **Looking after every pair doesn't manufacture a winner.** A command only wins if the count of
  pairs that it took is lopsided. And of all the ways that any number of coin tosses can fall, no
  more than the error rate's share are ever lopsided. That the shuffle makes each pair of a command
  against itself a fair toss is only tested.
- A verdict holds for every value in its interval, and a race's answer is the verdict of its pairs.
- A run that waited no more than the limit isn't called disturbed, and taking longer with the same
  wait never makes it so.
- A pair adds to the times and the estimate exactly when both of its runs finished undisturbed.
- A command is picked for blame exactly when it alone caused more than half of the counted discards.
  The counting and the printing are only tested.
- A run only has a time if the cleanup found that it exited with 0. Once a command has started, the
  run can't return or fail without calling the cleanup. That the cleanup leaves nothing alive is
  only tested.

The rest is only tested. The tests in src/ check the interval's coverage and the races on simulated
noise, along with the warm-ups, the budget, stopping at the first answer and the report. The scripts
in test/ use real processes that crash, hang, leave their group and compete for a processor.
