# Reviews

## 2027-01-06, at 5e651fc (after `--allow-exit`)
Three bugs, all with `--allow-exit`. I ran the built program, with dash as /bin/sh and bash 5.2.

I tried about 60 shapes of line around a crash, and compared times with and without a list. These
were right: odd and huge lists, the options' extremes, steps that exit with a listed code, commands
that hang, stop, kill their group or leave 300 daemons, a program deleted during the race, six
signals, a suspended runner, and a busy processor. A command raced against itself at a margin of 0%
won 3 of 200 short races, and didn't win one of 12,856 pairs.

The cases below use these files:

    printf 'ant\nbee\n' > words; echo ant > fewer
    echo 'ulimit -c 0; kill -SEGV $$' > crash.sh
    echo 'sleep 0.02; cat words' > ok.sh

### Bug 1: `--allow-exit` can make the slower command win

    fair-race -m 5% --allow-exit 1 \
      'f() { :; }; for i in {1..10000}; do f; done | cat' 'for i in {1..40000}; do :; done | cat'

**Right:** "A is faster", which is the answer without the option, and when both are timed in plain
bash. Both lines exit with 0, and README.md says that the option adds about a millisecond to each.

**Seen:** "B is faster", in every try, with exit code 0 and no warning. The other races here were
reversed too. The times are the medians of A and B, in ms.

| A | B | No list | `--allow-exit 1` |
|-|-|-|-|
| as above | as above | 33, 58 | 136, 58 |
| `seq 20001 \| while read n; do ((odd = n % 2)); done` | `seq 20001 \| while read n; do odd=$((n % 2)); odd=$((n % 2)); done` | 101, 145 | 221, 148 |
| `f() { (($1<2)) \|\| { f $(($1-1)); f $(($1-2)); }; }; f 16` | `sleep 0.06` | 23, 63 | 252, 65 |

It also makes a winner of one of two equal lines. At `-m 1%`, `echo " do done " | cat` and
`echo " to dine " | cat` were 0.16% apart over 2,190 pairs. With the option, A won by 8% in 31 pairs.

### Bug 2: a crash in a pipeline is timed, and wins, in lines that README.md doesn't except
Race each line with `-m 5% --allow-exit 1`, against the same line with ok.sh in place of crash.sh:

    diff <(sh crash.sh | sort) fewer
    echo "$(sh crash.sh | sort)" | grep zebra
    [ -n "$(sh crash.sh | grep zebra)" ]
    { sh crash.sh | sort; echo end; } | grep zebra
    sh crash.sh | grep -q zebra && echo found; (diff words fewer)
    sh crash.sh | grep -q " do it or be done " && echo found; diff words fewer

**Right:** "No answer: A failed every time.", and exit code 2. Each line exits with 1, and NOTES.md
says that a line which exits with a listed code other than 0 "fails if a stage of any of its
pipelines crashed, even an earlier one's". None has a trap, a `&` job, an `exec` or a loop, which are
the ways to hide such a crash that README.md lists.

**Seen:** "A is faster, by more than 5%.", with exit code 0 and no failed run, for all six. The fifth
fails as it should without its parentheses, and so does the sixth with the pattern `" do it "`.

### Bug 3: a lone `exec` is refused a listed code if an argument has a quoted `;`, `&` or `|`

    fair-race -m 10000% --allow-exit 130 'exec python3 -c "import sys; sys.exit(130)"' true

**Right:** A is timed. The ticket says that a listed code works, and README.md says to allow a code
such as 130 by writing `exec` "with no other command in the line", as this does.

**Seen:** "No answer: A failed every time.", "The last to fail exited with code 130", and exit code 2.
With `"raise SystemExit(130)"` it's timed. A lone `exec` also fails in this way with `<&-`, a final
newline, or a tab after `exec`.

### Gaps for the owner to decide
These follow from what README.md or NOTES.md says, so they aren't counted as bugs. I saw each one.
In the first four, the broken command wins, with exit code 0 and no failed run.
- **A later stage's listed code hides any failure but a kill.** With `--allow-exit 1`,
  `./missing | grep zebra` wins, though 127 isn't listed. So does a first stage that exits with 101,
  as a Rust panic does, or one that crashes under `xargs`. Should every stage need an allowed code?
- **The shell's own errors can be listed codes.** With `--allow-exit 1`, `exec sh ok.sh > nodir/out`
  wins without running if its rival has a `|`, since bash exits with 1 there and dash with 2. With
  `1-255`, `./missing > out` wins.
- **A crash outside a pipeline isn't seen.** `sh crash.sh; true` wins. With `--allow-exit 1`, so do
  `sh crash.sh > out; diff out fewer` and a script that turns its program's crash into 1.
- **The four listed ways to hide a pipeline's crash all do.** The likeliest by accident is a loop:
  `for f in 1 2; do sh crash.sh | grep -q zebra && echo $f; done | sort`.
- **A command that mostly hangs can win.** One that reached the timeout in 15 of 23 runs, and was
  quick in the rest, got "A is faster" and exit code 0. The report does list the failures, but a
  script that reads the exit code or the first line won't know.
- **Work in the background is killed, and the report doesn't say so.** `setsid sleep 1` and
  `sleep 1 &` both beat `sleep 0.02`.
- **Whether a listed code works can depend on the rival.** A plain command that exits with a listed
  130 fails every time once the other line calls for a shell. That's the open question in NOTES.md.
- **Brief subprocesses' waits are missed.** On a busy processor, 3 of 67 pairs with a loop of short
  programs were kept. The report gave its warning.

## 2027-01-07, at 02344c0 (a second look, away from `--allow-exit`)
Two more bugs, each of which gives a wrong verdict with exit code 0. I ran the built program on four
processors, with dash as /bin/sh. The code hasn't changed since the review above, whose cases I
didn't try again.

These were right:
- **Cleanup:** a program whose first thread exits before its others, as the command or as an orphan;
  one that joins the runner's group; one under `strace -DDD`; 8,000 orphans; a race inside a race.
- **Pauses and terminals:** over 1,000 suspensions at random moments, none of which reached a time;
  Ctrl-Z and then `fg`, `kill` or a closed terminal; Ctrl-C.
- **Discards:** commands of 0.5 to 50 ms on one idle processor or four, with at most 2% set aside.
- **Surroundings:** lines and variables that aren't UTF-8, an empty environment, all signals ignored
  or blocked at the start, and an output that's full or closed.

### Bug 4: with many threads, a busy processor picks the winner, and no pair is set aside
The threads of this program take turns at jobs of 1 ms, as a pool's workers do with one request at
a time. They all live until it ends.

```c
// turns THREADS JOBS. Build it with gcc -O2 -pthread turns.c -o turns
#include <pthread.h>
#include <semaphore.h>
#include <stdlib.h>
#include <time.h>
sem_t turn[999];
int threads, jobs;
long now() {
  struct timespec t;
  clock_gettime(CLOCK_THREAD_CPUTIME_ID, &t);
  return t.tv_sec * 1000000000 + t.tv_nsec;
}
void *work(void *id) {
  for (long i = (long)id;; sem_post(&turn[(i + 1) % threads])) {
    sem_wait(&turn[i]);
    for (long end = now() + 1000000; now() < end;) {}
    if (--jobs == 0) exit(0);
  }
}
int main(int argc, char **argv) {
  pthread_t t;
  threads = atoi(argv[1]), jobs = atoi(argv[2]);
  for (int i = 0; i < threads; i++) sem_init(&turn[i], 0, i == 0);
  for (long i = 1; i < threads; i++) pthread_create(&t, 0, work, (void *)i);
  work(0);
}
```

A does less work than B, but has to share its processor:

    timeout 30 taskset -c 2 sh -c 'while :; do :; done' &
    fair-race -m 5% -b 30s 'taskset -c 2 ./turns 128 500' 'taskset -c 3 ./turns 128 650'

**Right:** the pairs are set aside, A is blamed, and there's no answer, as with 1, 32 or 64 threads.
Without the busy loop, A takes 515 ms and B 666 ms, and A wins. With it, A loses over 40% of its time
to waiting, and README.md says that a run is disturbed above 5%. The waits that README.md says are
missed don't account for that, since by the report most of the work was watched.

**Seen:** "B is faster, by more than 5%.", with 924 ms for A and 664 ms for B, "8 kept, 0 set aside",
and no warning, in four tries of five. The fifth set one pair aside, and gave the same verdict. It's
the same with 200 threads. Nor does it need `taskset`: with six busy loops on the four processors,
`./turns 200 500` against `./turns 200 650` kept 8 pairs of 8, though both took over twice as long as
their work. With one thread each, it kept 0 of 7.

### Bug 5: with a relative folder in PATH, another program of the same name is timed

    mkdir build; printf 'b\na\n' > words
    printf '#!/bin/sh\nsleep 0.05; exec /usr/bin/sort "$@"\n' > build/sort; chmod +x build/sort
    PATH=build:$PATH fair-race -m 20% 'sort words' '/usr/bin/sort words'

**Right:** "B is faster". With that PATH, `sort` is build/sort, which takes 50 ms longer. That's the
answer once `> /dev/null` is added to B, and by README.md that should only add a shell's start to
each time. Refusing the race would be fair too.

**Seen:** "A and B are effectively equal, to within 20%.", with 1.1 ms for each. The system's sort
was raced against itself. The report has no hint of it, though a line on the error output says
"Exec: build/sort was skipped". A check does find build/sort, so it passes a build that was never
timed. `./build`, `.` and an empty entry in PATH are skipped too. If there's no other program of that
name, the race ends with "can't run mytool: no such file or folder".

### More gaps for the owner to decide
I saw each one. They follow from README.md or NOTES.md, or could fairly be wanted. The first four
give a wrong answer with exit code 0.
- **`&>` doesn't do what a bash user expects.** Dash reads it as `&` and then `>`, so the program
  is killed as background work. `sleep 0.1 &> /dev/null` beats `sleep 0.01`, and is "effectively
  equal" to `sleep 0.01 &> /dev/null`, with no warning. It loses, as it should, once the rival has a
  `|`. Should `&>` call for bash, or be refused?
- **An option that's given twice loses its first value, without a word.** With
  `--check false --check true`, every run passes. With `--prepare X --prepare Y`, X is never run.
  Should a repeat be refused?
- **`pipefail` can make a check pass on bad output.** `--check '! cat out | grep -q ERROR'` passes
  when out is long and begins with ERROR, since cat's broken pipe fails the pipeline. The same line
  fails in /bin/sh.
- **A command that waits for its daemon to go can be held up for 300 ms, and it's timed.** A script
  that polls until an orphan with 200 threads is gone takes 114 ms if that's reaped at once, and its
  rival takes 207 ms. In a race they took 417 and 219 ms, and the rival won. The only warning was
  the one about brief work.
- **Two commands with more threads than processors get no answer, and no advice.** On an idle
  machine, `xz -T8` against `xz -T6` had 60 of 60 pairs set aside. The report only suggests
  `--max-wait` when one command is to blame.
- **From a terminal, an interactive shell's start can't be raced.** `bash --norc -i -c true` is
  "still running at the timeout" in every run, until the budget ends.
