#!/bin/sh
# Races real pipelines under --allow-exit.
set -eu

. "$(dirname "$0")/helpers.sh"

expect_refused() {
  race 2 -m 5% --allow-exit 1 --prepare 'touch prepared' "$@"
  [ ! -s out ] && [ ! -e prepared ] || stop 'expected a refusal'
  expect_error --allow-exit
}

for line in \
  'diff <(sh crash.sh | sort) fewer' \
  'echo "$(sh crash.sh | sort)" | grep zebra' \
  '[ -n "$(sh crash.sh | grep zebra)" ]' \
  '{ sh crash.sh | sort; echo end; } | grep zebra' \
  'sh crash.sh | grep -q zebra && echo found; (diff words fewer)' \
  'sh crash.sh | grep -q " do it or be done " && echo found; diff words fewer'
do
  expect_refused "$line" 'diff words fewer'
  expect_refused 'grep zebra words' "$line"
  race 2 -m 5% -w 0 --allow-exit 0 "$line" true
  expect_text 'No answer: A failed every time.'
done

# Every way that three stages can end. The line is timed just if each code is 0 or listed, and no
# crash, and otherwise it has the last code that isn't.
for first in 0 1 3 139; do for second in 0 1 127 139; do for third in 0 1 11 139; do
  line= last_failure=
  for code in $first $second $third; do
    case $code in
      139) stage='sh crash.sh' ;;
      127) stage=./missing ;;
      *) stage="sh ends.sh $code" ;;
    esac
    line=${line:+$line | }$stage
    [ $code -le 1 ] || last_failure=$code
  done

  if [ -z "$last_failure" ]; then
    expect_both_work --allow-exit 1,139 "$line" "$line"
  else
    expect_failure A "exited with code $last_failure" --allow-exit 1,139 "$line" true
  fi
done; done; done

# Nothing that a plain pipeline, @, can have around it hides a stage's crash.
for shape in '! @' 'time @' 'exec @' 'N=1 @' '@ # comment' '@ <<END' '@ | true \' '@ 2>&1' \
  '@ &> log' '@ &>> log' '@ >| log' '@ | exit 1' '@ | exec false' '@ | trap : EXIT' \
  '@ | [[ a == b ]]'
do
  line="${shape%@*}sh crash.sh | grep -q zebra${shape#*@}"
  expect_failure A 'exited with code 139' --allow-exit 1 "$line" true
done

# Any other line with a | is refused.
for shape in 'true; @' '(@)' 'x=$(@)' 'x=`@`' '@ && true' '@ || exit 1' '@ & wait' '@ |& cat' \
  '@ \>& true' 'f() { @; }; f' 'trap : EXIT; @' 'for _ in 1 2; do @; done' '@
false'
do
  expect_refused "${shape%@*}sh crash.sh | grep -q zebra${shape#*@}" true
done

expect_failure B 'exited with code 127' \
  --allow-exit 1 'cat words 2>&1 | grep -E "zebra|yak" &> /dev/null' './missing | grep zebra'

# A step and a command with no | are left alone.
expect_failure B 'exited with code 101' --allow-exit 1 --check 'true; echo x | cat' \
  'true; exit 1' 'sh ends.sh 3 | sh ends.sh 101 | grep zebra'

for line in '! false' 'sleep 9 & sleep 0.01; kill $!; wait $!; exit 7' '(exit 3); true' \
  'trap "exit 7" EXIT; false' '[ "$? $0 $# $(trap)" = "0 bash 0 " ]'
do
  expect_both_work --allow-exit 7 "$line" 'true | true'
done

# A broken pipe has to be listed too.
a='yes | head -n 1 | grep zebra' b='sh ends.sh 1 | cat'
race 2 -m 5% -w 0 --allow-exit 1 "$a" "$b"
expect_no_answer 'A failed every time' "$a" "$b" 5 "A $always exited with code 141." "$list_hint"
expect_both_work --allow-exit 1,141 "$a" "$b"

a='sh ends.sh 152 | grep zebra' b='sh ends.sh 153 | cat'
race 2 -m 5% -w 0 --allow-exit 1,152,153 "$a" "$b"
expect_no_answer 'A failed every time' "$a" "$b" 5 \
  "A $always exited with code 152." "B $always exited with code 153."

# The line's own code has to be allowed, as well as its stages'. A quoted | makes just one stage.
expect_failure A 'exited with code 1' --allow-exit 3 '! true | true' true
expect_failure A 'exited with code 3' --allow-exit 1 'sh ends.sh 3 "|"' true
expect_failure A 'exited with code 139' --allow-exit 1,139 'sh crash.sh SEGV "|" > log' true

# README.md's way to do without a list.
expect_both_work 'cat words | { grep zebra || [ $? = 1 ]; }' true
expect_failure A 'exited with code 139' \
  --allow-exit 0 'sh crash.sh | { grep zebra || [ $? = 1 ]; }' true
