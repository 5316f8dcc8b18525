#!/bin/sh
# Checks that a run's real processes are all killed and reaped, and that no others are.
set -eu

. "$(dirname "$0")/helpers.sh"
cp "$(dirname "$0")"/messy/* .

# Nothing outlives its run, however the run ends.
: > pids
race 2 --margin 2% --timeout 500ms 'sh messy.sh crash' 'sh messy.sh hang'
expect_text '0 kept'
expect_text 'still running at the timeout'
race 0 --margin 1000% --max-wait 100% 'sh messy.sh succeed' 'sh messy.sh succeed'
race 1 --margin 2% --budget 500ms --timeout 1m true 'sh messy.sh hang'
expect_text 'the time budget ran out'
[ ! -e survivors ] || stop "a process outlived its run"
expect_all_gone

# A command starts a daemon, stops it, and waits until it's gone. The daemon is in the group of a
# starter that exits first, and has to outlive it.
cat > daemon.sh <<'END'
set -e
wait_until_gone() { while [ -e "/proc/$1" ]; do sleep 0.01; done; }
starter=$(setsid sh -c 'sleep 60 > /dev/null & echo $! > daemon; echo $$; sleep 0.02' &)
wait_until_gone "$starter"
sleep 0.02
daemon=$(cat daemon)
grep -q '^State:.[^Z]' "/proc/$daemon/status"
kill "$daemon"
wait_until_gone "$daemon"
END
expect_both_work --timeout 3s 'sh daemon.sh' 'sh daemon.sh'

# A shell that replaces itself with the program hands over its children, which aren't ours to kill.
raced='after exec'
sh -c 'sleep 60 & echo $! > bystander; exec "$PROGRAM" -m 1000% --max-wait 100% true true' > out
kill "$(cat bystander)" || stop "a process that no run started was killed"
