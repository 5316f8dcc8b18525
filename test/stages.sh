#!/bin/sh
# Races real pipelines under --allow-exit.
set -eu

. "$(dirname "$0")/helpers.sh"

printf 'ant\nbee\n' > words
echo ant > fewer
echo 'ulimit -c 0; kill -SEGV $$' > crash.sh
echo 'exit $1' > ends.sh

expect_refused() {
  race 2 -m 5% --allow-exit 1 --prepare 'touch prepared' "$@"
  [ ! -s out ] && [ ! -e prepared ] && grep -q -- --allow-exit errors || stop 'expected a refusal'
}

for line in \
  'diff <(sh crash.sh | sort) fewer' \
  'echo "$(sh crash.sh | sort)" | grep zebra' \
  '[ -n "$(sh crash.sh | grep zebra)" ]' \
  '{ sh crash.sh | sort; echo end; } | grep zebra' \
  'sh crash.sh | grep -q zebra && echo found; (diff words fewer)' \
  'sh crash.sh | grep -q " do it or be done " && echo found; diff words fewer'
do
  expect_refused "$line" 'diff words fewer'
  expect_refused 'grep zebra words' "$line"
  race 2 -m 5% -w 0 --allow-exit 0 "$line" true
  expect_text 'No answer: A failed every time.'
done

# The machine may be busy, so this keeps every pair that works.
expect_both_work() {
  race 0 -m 10000% --max-wait 100% -w 0 "$@"
  expect_text ' 0 dropped for a failed run'
}

# The arguments are the list, the line, its code, and any further lines of the report.
expect_failure() {
  list=$1 failing=$2 ending="A $always exited with code $3."
  shift 3
  race 2 -m 5% -w 0 --allow-exit "$list" "$failing" true
  expect_no_answer 'A failed every time' "$failing" true 5 "$ending" "$@"
}

# Every way that three stages can end. The line is timed just if each code is 0 or listed, and no
# crash, and otherwise it has the last code that isn't.
for first in 0 1 3 139; do for second in 0 1 127 139; do for third in 0 1 11 139; do
  line= last_failure=
  for code in $first $second $third; do
    case $code in
      139) stage='sh crash.sh' ;;
      127) stage=./missing ;;
      *) stage="sh ends.sh $code" ;;
    esac
    line=${line:+$line | }$stage
    [ $code -le 1 ] || last_failure=$code
  done

  if [ -z "$last_failure" ]; then
    expect_both_work --allow-exit 1,139 "$line" "$line"
  else
    expect_failure 1,139 "$line" $last_failure
  fi
done; done; done

# Nothing that a plain pipeline, @, can have around it hides a stage's crash.
for shape in '! @' 'time @' 'exec @' 'N=1 @' '@ # comment' '@ <<END' '@ | true \' '@ 2>&1' \
  '@ &> log' '@ &>> log' '@ >| log' '@ | exit 1' '@ | exec false' '@ | trap : EXIT' \
  '@ | [[ a == b ]]'
do
  expect_failure 1 "${shape%@*}sh crash.sh | grep -q zebra${shape#*@}" 139
done

# Any other line with a | is refused.
for shape in 'true; @' '(@)' 'x=$(@)' 'x=`@`' '@ && true' '@ || exit 1' '@ & wait' '@ |& cat' \
  '@ \>& true' 'f() { @; }; f' 'trap : EXIT; @' 'for _ in 1 2; do @; done' '@
false'
do
  expect_refused "${shape%@*}sh crash.sh | grep -q zebra${shape#*@}" true
done

a='cat words 2>&1 | grep -E "zebra|yak" &> /dev/null' b='./missing | grep zebra'
race 2 -m 5% -w 0 --allow-exit 1 "$a" "$b"
expect_no_answer 'B failed every time' "$a" "$b" 5 "B $always exited with code 127."

# A step and a command with no | are left alone.
a='true; exit 1' b='sh ends.sh 3 | sh ends.sh 101 | grep zebra'
race 2 -m 5% -w 0 --allow-exit 1 --check 'true; echo x | cat' "$a" "$b"
expect_no_answer 'B failed every time' "$a" "$b" 5 "B $always exited with code 101."

for line in '! false' 'sleep 9 & sleep 0.01; kill $!; wait $!; exit 7' '(exit 3); true' \
  'trap "exit 7" EXIT; false' '[ "$? $0 $# $(trap)" = "0 bash 0 " ]'
do
  expect_both_work --allow-exit 7 "$line" 'true | true'
done

# A broken pipe has to be listed too.
a='yes | head -n 1 | grep zebra' b='sh ends.sh 1 | cat'
race 2 -m 5% -w 0 --allow-exit 1 "$a" "$b"
expect_no_answer 'A failed every time' "$a" "$b" 5 "A $always exited with code 141." \
  'Code 141 usually means a broken pipe. To allow that, add 141 to --allow-exit.'
expect_both_work --allow-exit 1,141 "$a" "$b"

a='sh ends.sh 152 | grep zebra' b='sh ends.sh 153 | cat'
race 2 -m 5% -w 0 --allow-exit 1,152,153 "$a" "$b"
expect_no_answer 'A failed every time' "$a" "$b" 5 \
  "A $always exited with code 152." "B $always exited with code 153."

# The line's own code has to be allowed, as well as its stages'. A quoted | makes just one stage.
expect_failure 3 '! true | true' 1
expect_failure 1 'sh ends.sh 3 "|"' 3
expect_failure 1,139 'sh crash.sh "|" > log' 139

# README.md's way to do without a list.
expect_both_work 'cat words | { grep zebra || [ $? = 1 ]; }' true
expect_failure 0 'sh crash.sh | { grep zebra || [ $? = 1 ]; }' 139
