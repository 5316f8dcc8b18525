#!/bin/sh
# Races commands that have many threads, with and without busy loops. It needs gcc, xz and four idle
# processors, and takes about four minutes. Run it in an empty folder, with the program in $PROGRAM.
set -eu

tests=$(dirname "$0")/../test
. "$tests/helpers.sh"
gcc -O2 -pthread "$tests/turns.c" -o turns

loops=
start_loop() {
  timeout 200 taskset -c "$1" sh -c 'while :; do :; done' &
  loops="$loops $!"
}
stop_loops() { [ -z "$loops" ] || kill $loops; loops=; }
trap stop_loops EXIT

for threads in 32 128 200 900; do
  a="taskset -c 2 ./turns $threads 500" b="taskset -c 3 ./turns $threads 650"
  race 0 -m 5% -b 30s "$a" "$b"
  expect_text 'A is faster'

  start_loop 2
  race 1 -m 5% -b 30s "$a" "$b"
  expect_text ': 0 kept'
  expect_text 'A caused most of the discards'
  stop_loops
done

race 0 -m 5% -b 30s './turns 200 500' './turns 200 650'
expect_text 'A is faster'

for _ in 1 2 3 4 5 6; do start_loop 0-3; done
race 1 -m 5% -b 30s './turns 200 500' './turns 200 650'
expect_text ': 0 kept'
stop_loops

# Threads that work side by side.
head -c 8M /dev/urandom | od -An -tx4 | head -c 16M > data
race 0 -m 5% 'xz -0 -T2 -c data' 'xz -0 -T3 -c data'
grep -q ' kept, [01] set aside' out || stop 'expected the pairs to be kept'
