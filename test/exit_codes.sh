#!/bin/sh
# Races real commands that end with codes other than 0. Those with a | are in pipelines.sh.
set -eu

. "$(dirname "$0")/helpers.sh"

expect_failure B 'exited with code 1' 'exec true' 'exec false'

expect_both_work --allow-exit 1 'diff words fewer' 'diff --minimal words fewer'

race 2 -m 5% --allow-exit 1 'grep -q zebra words' 'grep -q zebra missing'
expect_no_answer 'B failed every time' 'grep -q zebra words' 'grep -q zebra missing' 2 \
  "B $always exited with code 2."

# Exits with each of the codes after its first argument, in turn.
cat > next.sh <<'END'
echo >> $1.log
shift $(wc -l < $1.log)
exit $1
END
expect_failure A 'exited with code 6' \
  --allow-exit 3-5,1,4 'sh next.sh a 2 6 7 2 6' 'sh next.sh b 0 1 3 4 5'

rm a.log
a='sh next.sh a 12 1 12 2 12 > unseen'
race 2 -m 5% -w 0 --allow-exit 0,12-12 "$a" 'exit 13'
expect_no_answer 'B failed every time' "$a" 'exit 13' 5 \
  'A failed in 2 of 5 runs, warm-ups included. The last to fail exited with code 2.' \
  "B $always exited with code 13."

# The list excuses no step.
expect_failure B "didn't pass its check, which exited with code 1" \
  --allow-exit 1 --check-a true --check-b 'exit 1' false false

race 2 -m 5% --allow-exit 3 --prepare-a 'exit 3' true true
expect_no_answer 'A could not be prepared' true true 0 'The step to prepare A exited with code 3.'

# Nor does it excuse a crash.
expect_failure A 'was killed by SIGSEGV' --allow-exit 1-255 'sh crash.sh' true
expect_failure A 'was killed by SIGSEGV' --allow-exit 1-255 'exec sh crash.sh' true
for signal in 6 9 11 15 64; do
  expect_failure A "exited with code $((128 + signal))" \
    --allow-exit 1-255 "sh crash.sh $signal && true" true
done

# These high codes aren't crashes.
expect_both_work --allow-exit 1-255 'sh ends.sh 139' 'sh ends.sh 130'
expect_both_work --allow-exit 1-255 'exec sh ends.sh 139' 'exit 139'
expect_both_work --allow-exit 1-255 'sh ends.sh 128;' 'sh ends.sh 193;'
expect_both_work --allow-exit 1-255 'sh ends.sh 145;' 'sh ends.sh 255;'

# A lone exec keeps such a code, though it gives its rival a shell, which doesn't.
expect_failure B 'exited with code 130' --allow-exit 130 'exec sh ends.sh 130' 'sh ends.sh 130'
