#!/bin/sh
# Races real pipelines, some of whose stages fail, with and without --allow-exit.
set -eu

. "$(dirname "$0")/helpers.sh"

## With no list, a pipeline fails when any stage does

a='sh crash.sh | wc -l' b='sleep 0.02 | wc -l'
race 2 -m 5% "$a" "$b"
expect_no_answer 'A failed every time' "$a" "$b" 2 "A $always exited with code 139."

expect_failure B 'exited with code 4' true 'cd . && sh ends.sh 3 | sh ends.sh 4 | cat && true'

# What a line passes over on purpose isn't a failure.
expect_failure B 'exited with code 141' 'false | cat || true' 'exit 141'
expect_failure B 'exited with code 7' 'false; true' 'exit 7'

expect_both_work 'seq 100000 | wc -l' 'seq 100000 | wc -l'

# Every way that three stages can each work, fail or crash, wherever the pipeline is in its line, and
# on either side. The line has the code of the last stage to fail, and is timed only if none did.
for first in 0 3 139; do for second in 0 4 139; do for third in 0 5 139; do
  pipeline= last_failure=0
  for ending in $first $second $third; do
    if [ $ending = 139 ]; then stage='sh crash.sh'; else stage="sh ends.sh $ending"; fi
    pipeline=${pipeline:+$pipeline|}$stage
    [ $ending = 0 ] || last_failure=$ending
  done

  for line in "$pipeline" "true; ($pipeline) && true" "x=\$($pipeline)" "f() { $pipeline; }; f"; do
    if [ $last_failure = 0 ]; then
      expect_both_work "$line" "$line"
    else
      expect_failure A "exited with code $last_failure" "$line" true
      expect_failure B "exited with code $last_failure" true "$line"
    fi
  done
done; done; done

# It takes bash to see that.
(PATH=$PWD race 2 -m 5% ': | :' :)
expect_error 'needs bash'

## With a list, every stage has to exit with 0 or a listed code

# Every way that three stages can end. The line is timed just if each code is 0 or listed, and no
# crash, and otherwise it has the last code that isn't.
for first in 0 1 3 139; do for second in 0 1 127 139; do for third in 0 1 11 139; do
  line= last_failure=
  for code in $first $second $third; do
    case $code in
      139) stage='sh crash.sh' ;;
      127) stage=./missing ;;
      *) stage="sh ends.sh $code" ;;
    esac
    line=${line:+$line | }$stage
    [ $code -le 1 ] || last_failure=$code
  done

  if [ -z "$last_failure" ]; then
    expect_both_work --allow-exit 1,139 "$line" "$line"
  else
    expect_failure A "exited with code $last_failure" --allow-exit 1,139 "$line" true
  fi
done; done; done

# Nothing that a plain pipeline, @, can have around it hides a stage's crash.
for shape in '! @' 'time @' 'exec @' 'N=1 @' '@ # comment' '@ <<END' '@ | true \' '@ 2>&1' \
  '@ &> log' '@ &>> log' '@ >| log' '@ | exit 1' '@ | exec false' '@ | trap : EXIT' \
  '@ | [[ a == b ]]'
do
  line="${shape%@*}sh crash.sh | grep -q zebra${shape#*@}"
  expect_failure A 'exited with code 139' --allow-exit 1 "$line" true
done

expect_failure B 'exited with code 127' \
  --allow-exit 1 'cat words 2>&1 | grep -E "zebra|yak" &> /dev/null' './missing | grep zebra'

expect_failure A 'exited with code 4' --allow-exit 1 'sh crash.sh | sh ends.sh 4' true

# A shell's code for a crash fails even if it's listed.
for signal in 6 9 11 15 64; do
  expect_failure A "exited with code $((128 + signal))" \
    --allow-exit 1-255 "sh crash.sh $signal | cat" true
done
expect_failure A 'exited with code 137' --allow-exit 1-255 'sh crash.sh KILL | yes | head -n 1' true

a='sh ends.sh 152 | grep zebra' b='sh ends.sh 153 | cat'
race 2 -m 5% -w 0 --allow-exit 1,152,153 "$a" "$b"
expect_no_answer 'A failed every time' "$a" "$b" 5 \
  "A $always exited with code 152." "B $always exited with code 153."

# The line's own code has to be allowed, as well as its stages'. A quoted | makes just one stage.
expect_failure A 'exited with code 1' --allow-exit 3 '! true | true' true
expect_failure A 'exited with code 3' --allow-exit 1 'sh ends.sh 3 "|"' true
expect_failure A 'exited with code 139' --allow-exit 1,139 'sh crash.sh SEGV "|" > log' true

# A step and a command with no | are left alone.
expect_failure B 'exited with code 101' --allow-exit 1 --check 'true; echo x | cat' \
  'true; exit 1' 'sh ends.sh 3 | sh ends.sh 101 | grep zebra'

for line in '! false' 'sleep 9 & sleep 0.01; kill $!; wait $!; exit 7' '(exit 3); true' \
  'trap "exit 7" EXIT; false' '[ "$? $0 $# $(trap)" = "0 bash 0 " ]'
do
  expect_both_work --allow-exit 7 "$line" 'true | true'
done

# Bash still replaces itself with a rival's lone program.
expect_failure A 'was killed by SIGSEGV' --allow-exit 1-255 'sh crash.sh' 'true | false'

## With a list, a line with a | has to be one plain pipeline

expect_refused() {
  race 2 -m 5% --allow-exit 1 --prepare 'touch prepared' "$@"
  [ ! -s out ] && [ ! -e prepared ] || stop 'expected a refusal'
  expect_error --allow-exit
}

for shape in 'true; @' '(@)' 'x=$(@)' 'x=`@`' '@ && true' '@ || exit 1' '@ & wait' '@ |& cat' \
  '@ \>& true' 'f() { @; }; f' 'trap : EXIT; @' 'for _ in 1 2; do @; done' '@
false'
do
  expect_refused "${shape%@*}sh crash.sh | grep -q zebra${shape#*@}" true
done

expect_refused true 'true | cat \>& true'
expect_error 'B has an &'

# In each of these, a listed code could hide the crash. With no list, they're raced, and fail.
for line in \
  'diff <(sh crash.sh | sort) fewer' \
  'echo "$(sh crash.sh | sort)" | grep zebra' \
  '[ -n "$(sh crash.sh | grep zebra)" ]' \
  '{ sh crash.sh | sort; echo end; } | grep zebra' \
  'sh crash.sh | grep -q zebra && echo found; (diff words fewer)' \
  'sh crash.sh | grep -q " do it or be done " && echo found; diff words fewer'
do
  expect_refused "$line" 'diff words fewer'
  expect_refused 'grep zebra words' "$line"
  race 2 -m 5% -w 0 --allow-exit 0 "$line" true
  expect_text 'No answer: A failed every time.'
done

# README.md's way to do without a list.
expect_both_work 'cat words | { grep zebra || [ $? = 1 ]; }' true
expect_failure A 'exited with code 139' \
  --allow-exit 0 'sh crash.sh | { grep zebra || [ $? = 1 ]; }' true

## A broken pipe fails until the user allows it

a='yes | head -n 1'
race 2 -m 5% -w 0 "$a" true
expect_no_answer 'A failed every time' "$a" true 5 "A $always exited with code 141." "$pipefail_hint"
expect_failure B 'exited with code 1' 'set +o pipefail; yes | head -n 1' false

a='yes | head -n 1 | grep zebra' b='sh ends.sh 1 | cat'
race 2 -m 5% -w 0 --allow-exit 1 "$a" "$b"
expect_no_answer 'A failed every time' "$a" "$b" 5 "A $always exited with code 141." "$list_hint"
expect_both_work --allow-exit 1,141 "$a" "$b"
expect_both_work --allow-exit 141 'yes | head -n 1' true

# The list doesn't serve a step, so a step's hint is never to add to it.
race 2 -m 5% --allow-exit 1,141 --prepare-a 'yes | head -n 1' 'true | cat' true
expect_no_answer 'A could not be prepared' 'true | cat' true 0 \
  'The step to prepare A exited with code 141.' "$pipefail_hint"
