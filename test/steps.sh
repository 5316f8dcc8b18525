#!/bin/sh
# Races real commands that have steps before and after them.
set -eu

. "$(dirname "$0")/helpers.sh"

echo 42 > want
race 2 -m 5% --check 'cmp got want' 'echo 42 > got' 'echo 41 > got'
expect_no_answer 'B failed every time' 'echo 42 > got' 'echo 41 > got' 2 \
  "B $always didn't pass its check, which exited with code 1."

# A command that failed isn't checked.
race 2 -m 5% -w 0 --check 'kill -KILL $$' 'exit 3' true
expect_no_answer 'A failed every time' 'exit 3' true 5 \
  "A $always exited with code 3." \
  "B $always didn't pass its check, which was killed by SIGKILL."

# An option that's given twice keeps its last value.
expect_failure B "didn't pass its check, which exited with code 4" \
  --check-b 'exit 3' --check-b 'exit 4' true true

# One step's | changes the shell of no other line.
race 2 -m 5% -w 0 --check 'test $0 = /bin/sh' --check-b 'yes | head -n 1' 'test $0 = /bin/sh' true
expect_no_answer 'B failed every time' 'test $0 = /bin/sh' true 5 \
  "B $always didn't pass its check, which exited with code 141." "$pipefail_hint"

race 1 -m 5% -w 0 -b 1s -t 20s --check 'sleep 15' true true
expect_no_answer 'the time budget ran out' true true 0

# A step can't read our input, or write in the report, but its errors are ours.
echo input | race 2 -m 5% --check-a 'cat >> seen; echo unseen; echo wrong >&2; false' true true
[ ! -s seen ] || stop "a step read our input"
! grep -q unseen out errors || stop "a step's output was shown"
[ "$(grep -cx wrong errors)" = 5 ] || stop "a step's errors weren't shown"

# Each warm-up is prepared too, by the command's own step if it has one.
race 2 -m 5% --prepare 'echo >> a.log' --prepare-b 'echo >> b.log; echo >> b.log' \
  'exit $(wc -l < a.log)' 'exit $(wc -l < b.log)'
expect_no_answer 'A failed every time' 'exit $(wc -l < a.log)' 'exit $(wc -l < b.log)' 2 \
  "A $always exited with code 5." "B $always exited with code 10."

race 2 -m 5% --prepare-b 'echo unwritable >&2; echo unseen; exit 3' true false
expect_no_answer 'B could not be prepared' true false 0 'The step to prepare B exited with code 3.'
[ "$(cat errors)" = unwritable ] || stop "expected just the step's errors"

race 2 -m 5% -t 1s --prepare-a 'sleep 30' true true
expect_no_answer 'A could not be prepared' true true 0 \
  'The step to prepare A was still running at the timeout.'

race 2 -m 5% --prepare-a 'yes | head -n 1' true true
expect_no_answer 'A could not be prepared' true true 0 \
  'The step to prepare A exited with code 141.' "$pipefail_hint"

# A step can't leave a server running.
cat > gone.sh <<'END'
read pid < pid || exit 7
if kill -0 $pid; then exit 8; fi
exit 6
END
expect_failure B 'exited with code 6' --prepare-b 'setsid sleep 30 & echo $! > pid' true 'sh gone.sh'

# A job that changes its own files. The machine may be busy, so these races keep every pair.
seq 400000 > data
race 0 -m 5% --max-wait 100% -w 1 --prepare 'rm -f data.gz' \
  --check 'gzip -dc data.gz | cmp - data' 'gzip -1 -k data' 'gzip -9 -k data'
expect_text 'A is faster'
expect_text ' 0 dropped'

# Either of A's steps would take its median past 100 ms.
race 0 -m 20% --max-wait 100% --prepare-a 'sleep 0.1' --check-a 'sleep 0.1' \
  'sleep 0.02' 'sleep 0.02'
expect_text 'effectively equal'
[ "$(grep -c '^[AB]  *[23][0-9]\.[0-9]* ms ' out)" = 2 ] || stop 'expected medians near 20 ms'

# A step's brief programs bring no warning, and its crowded processor brings no discards. A busy
# machine may set a few pairs aside, but the crowd's wait would set aside every one.
echo 'left=6000; while [ $left -gt 0 ]; do left=$((left - 1)); done' > work.sh
for step in \
  'for _ in $(seq 100); do /bin/true; done' \
  "for _ in 1 2 3 4 5 6 7 8; do taskset -c $first_cpu sh -c 'while :; do :; done' & done; sleep 0.05"
do
  race 0 -m 1000% --max-wait 40% -w 0 --prepare "$step" --check "$step" 'sh work.sh' 'sh work.sh'
  ! grep -q '^Most of' out || stop 'expected no warning'
done

# Each part looks for survivors of the earlier ones, and then leaves its own.
cat > messy.sh <<'END'
for pid in $(cat pids); do [ ! -e "/proc/$pid" ] || exit 9; done
sleep 60 & echo $! >> pids
setsid sleep 60 & echo $! >> pids
END

: > pids
race 0 -m 1000% --max-wait 100% --prepare '. ./messy.sh' --check '. ./messy.sh' \
  'sh messy.sh' 'sh messy.sh'
expect_text ' 0 dropped'
expect_all_gone

for option in --prepare --check; do
  : > pids
  race 143 -m 5% $option '. ./messy.sh; kill -TERM $PPID; sleep 60' true true
  expect_no_answer 'the race was interrupted' true true 0
  expect_all_gone
done

# The first run suspends the runner. Its repeat needs the file again.
cat > suspend.sh <<'END'
rm ready || exit 1
[ ! -e suspended ] || exit 0
: > suspended
kill -STOP "$PPID"; sleep 0.2; kill -CONT "$PPID"
END
expect_both_work --prepare 'touch ready' 'sh suspend.sh' 'sh suspend.sh'
