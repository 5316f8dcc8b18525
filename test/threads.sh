#!/bin/sh
# Races a real program whose many threads take turns on a busy processor.
set -eu

. "$(dirname "$0")/helpers.sh"

command -v gcc > /dev/null || { echo 'there is no gcc' > "$SKIP_FILE"; exit 0; }
gcc -O2 -pthread "$(dirname "$0")/turns.c" -o turns

timeout 60 taskset -c "$last_cpu" sh -c 'while :; do :; done' &
trap "kill $!" EXIT

# The rival only sleeps, so it's hardly ever disturbed, even if the machine is busy.
for work in '32 500' '128 500' '200 500' '900 500'; do
  race 1 -m 5% -w 0 -b 5s -t 5s "taskset -c $last_cpu ./turns $work" 'sleep 0.4'
  expect_text ': 0 kept'
done
