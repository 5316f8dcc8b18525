#!/bin/sh
# Races real pipelines, some of whose stages fail.
set -eu

# Runs a race, saves what it prints in the file out, and checks its exit code.
race() {
  expected_code=$1
  shift
  raced=$*
  code=0
  "$PROGRAM" "$@" > out 2>&1 || code=$?
  [ "$code" = "$expected_code" ] || stop "expected exit code $expected_code, but got $code"
}

expect_text() { grep -qF -- "$1" out || stop "expected '$1'"; }

stop() {
  echo "$raced: $1. The report was:"
  cat out
  exit 1
}

# Checks that a side always failed with this code, that the other never did, and that the report
# ends there, or with the fourth argument.
expect_failure() {
  expect_text "No answer: $1 failed every time."
  expect_text "$2 pairs: 0 kept, 0 set aside for scheduling delays, $2 dropped for a failed run."
  ending="$1 failed in 5 of 5 runs, warm-ups included. The last to fail exited with code $3.${4:+
$4}"
  [ "$(sed '1,/ pairs: /d' out)" = "$ending" ] || stop "expected it to end with '$ending'"
}

echo 'ulimit -c 0; kill -SEGV $$' > crash.sh
echo 'exit $1' > ends.sh

race 2 -m 5% 'sh crash.sh | wc -l' 'sleep 0.02 | wc -l'
expect_failure A 2 139

race 2 -m 5% -w 0 true 'cd . && sh ends.sh 3 | sh ends.sh 4 | cat && true'
expect_failure B 5 4

race 2 -m 5% -w 0 'yes | head -n 1' true
expect_failure A 5 141 \
  'Code 141 usually means a broken pipe. To allow that, begin the line with "set +o pipefail;".'

# What a line passes over on purpose isn't a failure.
race 2 -m 5% -w 0 'false | cat || true' 'exit 141'
expect_failure B 5 141

race 2 -m 5% -w 0 'false; true' 'exit 7'
expect_failure B 5 7

race 2 -m 5% -w 0 'set +o pipefail; yes | head -n 1' false
expect_failure B 5 1

# The machine may be busy, so this keeps every pair that works.
race 0 -m 1000% --max-wait 100% 'seq 100000 | wc -l' 'seq 100000 | wc -l'
expect_text ' 0 dropped for a failed run'

raced='with no bash' code=0
env PATH="$PWD" "$PROGRAM" -m 5% ': | :' : > out 2>&1 || code=$?
[ "$code" = 2 ] || stop "expected exit code 2, but got $code"
expect_text 'needs bash'

# Every way that three stages can each work, fail or crash, wherever the pipeline is in its line, and
# on either side. The line has the code of the last stage to fail, and is timed only if none did.
for first in 0 3 139; do for second in 0 4 139; do for third in 0 5 139; do
  pipeline= last_failure=0
  for ending in $first $second $third; do
    if [ $ending = 139 ]; then stage='sh crash.sh'; else stage="sh ends.sh $ending"; fi
    pipeline=${pipeline:+$pipeline|}$stage
    [ $ending = 0 ] || last_failure=$ending
  done

  for line in "$pipeline" "true; ($pipeline) && true" "x=\$($pipeline)" "f() { $pipeline; }; f"; do
    if [ $last_failure = 0 ]; then
      race 0 -m 1000% --max-wait 100% -w 0 "$line" "$line"
      expect_text ' 0 dropped for a failed run'
    else
      race 2 -m 5% -w 0 "$line" true
      expect_failure A 5 $last_failure
      race 2 -m 5% -w 0 true "$line"
      expect_failure B 5 $last_failure
    fi
  done
done; done; done
