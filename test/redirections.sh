#!/bin/sh
# Races real lines that redirect their output.
set -eu

. "$(dirname "$0")/helpers.sh"

# The machine may be busy, so this keeps every pair.
race 0 -m 5% --max-wait 100% 'sleep 0.1 &> /dev/null' 'sleep 0.01'
expect_text 'B is faster'
grep -q '^A  *[1-9][0-9][0-9]\.[0-9]* ms ' out || stop "expected A's median to be over 100 ms"

# A command's &> gives both commands bash, and a step's gives it to that step alone.
expect_failure B 'exited with code 3' 'test -n "$BASH_VERSION"' 'sh ends.sh 3 &> /dev/null'
expect_failure B "didn't pass its check, which exited with code 4" \
  --check-b 'sh ends.sh 4 &>> log' 'test $0 = /bin/sh' true

# Whichever of bash's redirections a line has, its program's failure is never taken for success, as a
# command, a prepare step or a check.
for redirection in '<ends.sh' '>log' '>>log' '>|log' '<>log' '&>log' '&>>log' '>&log' '2>&1' '<&0' \
  '>&-' '<&-' '3>&1-' '<<<text' '<<END' '> >(cat)' '< <(true)' '{fd}>log'
do
  for line in "sh ends.sh 3 $redirection" "sh ends.sh 3 2>log $redirection # comment"; do
    race 2 -m 5% -w 0 -b 5s "$line" true
    expect_text 'No answer: A failed every time.'
    race 2 -m 5% -w 0 -b 5s --check-b "$line" true true
    expect_text 'No answer: B failed every time.'
    race 2 -m 5% -w 0 -b 5s --prepare-a "$line" true true
    expect_text 'No answer: A could not be prepared.'
  done
done
