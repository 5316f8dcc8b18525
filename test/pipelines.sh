#!/bin/sh
# Races real pipelines, some of whose stages fail.
set -eu

. "$(dirname "$0")/helpers.sh"

a='sh crash.sh | wc -l' b='sleep 0.02 | wc -l'
race 2 -m 5% "$a" "$b"
expect_no_answer 'A failed every time' "$a" "$b" 2 "A $always exited with code 139."

expect_failure B 'exited with code 4' true 'cd . && sh ends.sh 3 | sh ends.sh 4 | cat && true'

a='yes | head -n 1'
race 2 -m 5% -w 0 "$a" true
expect_no_answer 'A failed every time' "$a" true 5 "A $always exited with code 141." "$pipefail_hint"

# What a line passes over on purpose isn't a failure.
expect_failure B 'exited with code 141' 'false | cat || true' 'exit 141'
expect_failure B 'exited with code 7' 'false; true' 'exit 7'
expect_failure B 'exited with code 1' 'set +o pipefail; yes | head -n 1' false

expect_both_work 'seq 100000 | wc -l' 'seq 100000 | wc -l'

(PATH=$PWD race 2 -m 5% ': | :' :)
expect_error 'needs bash'

# Every way that three stages can each work, fail or crash, wherever the pipeline is in its line, and
# on either side. The line has the code of the last stage to fail, and is timed only if none did.
for first in 0 3 139; do for second in 0 4 139; do for third in 0 5 139; do
  pipeline= last_failure=0
  for ending in $first $second $third; do
    if [ $ending = 139 ]; then stage='sh crash.sh'; else stage="sh ends.sh $ending"; fi
    pipeline=${pipeline:+$pipeline|}$stage
    [ $ending = 0 ] || last_failure=$ending
  done

  for line in "$pipeline" "true; ($pipeline) && true" "x=\$($pipeline)" "f() { $pipeline; }; f"; do
    if [ $last_failure = 0 ]; then
      expect_both_work "$line" "$line"
    else
      expect_failure A "exited with code $last_failure" "$line" true
      expect_failure B "exited with code $last_failure" true "$line"
    fi
  done
done; done; done
