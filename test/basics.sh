#!/bin/sh
# Races real commands that win, tie, crash, hang or are missing.
set -eu

. "$(dirname "$0")/helpers.sh"

# The machine may be busy, so races that aren't about discards keep every pair.
race 0 --margin 10% --max-wait 100% 'sleep 0.06' 'sleep 0.01'
expect_text 'B is faster'

race 0 --margin 50% --max-wait 100% 'sleep 0.02' 'sleep 0.02'
expect_text 'effectively equal'

# A command can't read our input, or write in the report.
echo input | race 0 --margin 1000% --max-wait 100% 'cat >> seen' 'echo noise; echo noise >&2'
[ ! -s seen ] || stop "a command read our input"
! grep -qx noise out errors || stop "a command's output was shown"

race 2 --margin 2% true ./missing
expect_error "can't run ./missing"

race 2 --margin 2% true 'kill -SEGV $$'
expect_text 'B failed in 5 of 5 runs'
expect_text SIGSEGV

expect_failure B 'was still running at the timeout' -t 700ms true 'sleep 30'
