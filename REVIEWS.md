# Reviews

## 2027-01-06, at 5e651fc (after `--allow-exit`)
Three bugs, all with `--allow-exit`. I ran the built program, with dash as /bin/sh and bash 5.2.

I tried about 60 shapes of line around a crash, and compared times with and without a list. These
were right: odd and huge lists, the options' extremes, steps that exit with a listed code, commands
that hang, stop, kill their group or leave 300 daemons, a program deleted during the race, six
signals, a suspended runner, and a busy processor. A command raced against itself at a margin of 0%
won 3 of 200 short races, and didn't win one of 12,856 pairs.

The cases below use these files:

    printf 'ant\nbee\n' > words; echo ant > fewer
    echo 'ulimit -c 0; kill -SEGV $$' > crash.sh
    echo 'sleep 0.02; cat words' > ok.sh

### Bug 1: `--allow-exit` can make the slower command win

    fair-race -m 5% --allow-exit 1 \
      'f() { :; }; for i in {1..10000}; do f; done | cat' 'for i in {1..40000}; do :; done | cat'

**Right:** "A is faster", which is the answer without the option, and when both are timed in plain
bash. Both lines exit with 0, and README.md says that the option adds about a millisecond to each.

**Seen:** "B is faster", in every try, with exit code 0 and no warning. The other races here were
reversed too. The times are the medians of A and B, in ms.

| A | B | No list | `--allow-exit 1` |
|-|-|-|-|
| as above | as above | 33, 58 | 136, 58 |
| `seq 20001 \| while read n; do ((odd = n % 2)); done` | `seq 20001 \| while read n; do odd=$((n % 2)); odd=$((n % 2)); done` | 101, 145 | 221, 148 |
| `f() { (($1<2)) \|\| { f $(($1-1)); f $(($1-2)); }; }; f 16` | `sleep 0.06` | 23, 63 | 252, 65 |

It also makes a winner of one of two equal lines. At `-m 1%`, `echo " do done " | cat` and
`echo " to dine " | cat` were 0.16% apart over 2,190 pairs. With the option, A won by 8% in 31 pairs.

### Bug 2: a crash in a pipeline is timed, and wins, in lines that README.md doesn't except
Race each line with `-m 5% --allow-exit 1`, against the same line with ok.sh in place of crash.sh:

    diff <(sh crash.sh | sort) fewer
    echo "$(sh crash.sh | sort)" | grep zebra
    [ -n "$(sh crash.sh | grep zebra)" ]
    { sh crash.sh | sort; echo end; } | grep zebra
    sh crash.sh | grep -q zebra && echo found; (diff words fewer)
    sh crash.sh | grep -q " do it or be done " && echo found; diff words fewer

**Right:** "No answer: A failed every time.", and exit code 2. Each line exits with 1, and NOTES.md
says that a line which exits with a listed code other than 0 "fails if a stage of any of its
pipelines crashed, even an earlier one's". None has a trap, a `&` job, an `exec` or a loop, which are
the ways to hide such a crash that README.md lists.

**Seen:** "A is faster, by more than 5%.", with exit code 0 and no failed run, for all six. The fifth
fails as it should without its parentheses, and so does the sixth with the pattern `" do it "`.

### Bug 3: a lone `exec` is refused a listed code if an argument has a quoted `;`, `&` or `|`

    fair-race -m 10000% --allow-exit 130 'exec python3 -c "import sys; sys.exit(130)"' true

**Right:** A is timed. The ticket says that a listed code works, and README.md says to allow a code
such as 130 by writing `exec` "with no other command in the line", as this does.

**Seen:** "No answer: A failed every time.", "The last to fail exited with code 130", and exit code 2.
With `"raise SystemExit(130)"` it's timed. A lone `exec` also fails in this way with `<&-`, a final
newline, or a tab after `exec`.

### Gaps for the owner to decide
These follow from what README.md or NOTES.md says, so they aren't counted as bugs. I saw each one.
In the first four, the broken command wins, with exit code 0 and no failed run.
- **A later stage's listed code hides any failure but a kill.** With `--allow-exit 1`,
  `./missing | grep zebra` wins, though 127 isn't listed. So does a first stage that exits with 101,
  as a Rust panic does, or one that crashes under `xargs`. Should every stage need an allowed code?
- **The shell's own errors can be listed codes.** With `--allow-exit 1`, `exec sh ok.sh > nodir/out`
  wins without running if its rival has a `|`, since bash exits with 1 there and dash with 2. With
  `1-255`, `./missing > out` wins.
- **A crash outside a pipeline isn't seen.** `sh crash.sh; true` wins. With `--allow-exit 1`, so do
  `sh crash.sh > out; diff out fewer` and a script that turns its program's crash into 1.
- **The four listed ways to hide a pipeline's crash all do.** The likeliest by accident is a loop:
  `for f in 1 2; do sh crash.sh | grep -q zebra && echo $f; done | sort`.
- **A command that mostly hangs can win.** One that reached the timeout in 15 of 23 runs, and was
  quick in the rest, got "A is faster" and exit code 0. The report does list the failures, but a
  script that reads the exit code or the first line won't know.
- **Work in the background is killed, and the report doesn't say so.** `setsid sleep 1` and
  `sleep 1 &` both beat `sleep 0.02`.
- **Whether a listed code works can depend on the rival.** A plain command that exits with a listed
  130 fails every time once the other line calls for a shell. That's the open question in NOTES.md.
- **Brief subprocesses' waits are missed.** On a busy processor, 3 of 67 pairs with a loop of short
  programs were kept. The report gave its warning.
