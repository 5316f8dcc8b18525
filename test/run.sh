#!/bin/sh
# Races real commands.
set -eu

. "$(dirname "$0")/helpers.sh"

# The machine may be busy, so races that aren't about discards keep every pair.
race 0 --margin 10% --max-wait 100% 'sleep 0.06' 'sleep 0.01'
expect_text 'B is faster'

race 0 --margin 50% --max-wait 100% 'sleep 0.02' 'sleep 0.02'
expect_text 'effectively equal'

# A command can't read our input, or write in the report.
echo input | race 0 --margin 1000% --max-wait 100% 'cat >> seen' 'echo noise; echo noise >&2'
[ ! -s seen ] || stop "a command read our input"
! grep -qx noise out errors || stop "a command's output was shown"

race 2 --margin 2% true ./missing
expect_error "can't run ./missing"

race 2 --margin 2% true 'kill -SEGV $$'
expect_text 'B failed in 5 of 5 runs'
expect_text SIGSEGV

# Each run first looks for survivors of earlier runs. Then it leaves one process in its group, one
# outside it, and a line of three that each leave their parent's group. Last, it either succeeds,
# crashes or hangs.
cat > nest.sh <<'END'
echo $$ >> pids
if [ "$1" -gt 1 ]; then setsid sh nest.sh $(($1 - 1)) & fi
exec sleep 60 > /dev/null
END
cat > messy.sh <<'END'
for pid in $(cat pids); do
  if [ -e "/proc/$pid" ]; then echo "$pid" >> survivors; fi
done
trap '' TERM
sleep 60 & echo $! >> pids
setsid sleep 60 & echo $! >> pids
echo $$ >> pids
: "$(setsid sh nest.sh 3 &)"  # This waits until all three have started.
case $1 in
  crash) kill -KILL $$ ;;
  hang) kill -STOP $$ ;;
esac
END
: > pids
race 2 --margin 2% --timeout 500ms 'sh messy.sh crash' 'sh messy.sh hang'
expect_text '0 kept'
expect_text 'still running at the timeout'
race 0 --margin 1000% --max-wait 100% 'sh messy.sh succeed' 'sh messy.sh succeed'
race 1 --margin 2% --budget 500ms --timeout 1m true 'sh messy.sh hang'
expect_text 'the time budget ran out'
[ ! -e survivors ] || stop "a process outlived its run"
expect_all_gone

# A command starts a daemon, stops it, and waits until it's gone. The daemon is in the group of a
# starter that exits first, and has to outlive it.
cat > daemon.sh <<'END'
set -e
wait_until_gone() { while [ -e "/proc/$1" ]; do sleep 0.01; done; }
starter=$(setsid sh -c 'sleep 60 > /dev/null & echo $! > daemon; echo $$; sleep 0.02' &)
wait_until_gone "$starter"
sleep 0.02
daemon=$(cat daemon)
grep -q '^State:.[^Z]' "/proc/$daemon/status"
kill "$daemon"
wait_until_gone "$daemon"
END
expect_both_work --timeout 3s 'sh daemon.sh' 'sh daemon.sh'

# A shell that replaces itself with the program hands over its children, which aren't ours to kill.
sh -c 'sleep 60 & echo $! > bystander; exec "$PROGRAM" -m 1000% --max-wait 100% true true' > out
kill "$(cat bystander)" || stop "a process that no run started was killed"

# The first run suspends the runner, and leaves a process that resumes it once the timeout is past.
cat > suspend.sh <<'END'
[ ! -e suspended ] || exit 0
: > suspended
kill -STOP "$PPID"
(sleep 2; kill -CONT "$PPID") &
END
expect_both_work --timeout 1.5s 'sh suspend.sh' 'sh suspend.sh'
! grep -q '[0-9] s ' out || stop "the pause was counted as a command's time"

# A signal stops the run in progress, and still gives the report so far. A shell has its background
# jobs ignore SIGINT and SIGQUIT, which env undoes. The signals that are skipped are those that don't
# end the runner, and then those that it can't catch.
ulimit -c 0
for number in $(seq 64); do
  signal=$(kill -l "$number")
  case $signal in
    CHLD | CONT | STOP | TSTP | TTIN | TTOU | URG | WINCH | PIPE | XFSZ) continue ;;
    KILL | ILL | TRAP | ABRT | BUS | FPE | SEGV | SYS | STKFLT | 16 | 32 | 33) continue ;;
  esac
  : > pids
  env --default-signal "$PROGRAM" --margin 2% true 'sh messy.sh hang' > out &
  runner=$!
  for _ in $(seq 200); do
    [ "$(wc -l < pids)" -lt 6 ] || break
    sleep 0.05
  done
  kill "-$number" "$runner"
  code=0
  wait "$runner" || code=$?
  [ "$code" -gt 128 ] && [ "$(kill -l "$code")" = "$signal" ] ||
    stop "expected to end by SIG$signal, but got exit code $code"
  expect_text 'the race was interrupted'
  expect_all_gone
done

# A signal that wouldn't end the runner doesn't stop the race. Each run sends it.
for signal in CHLD URG WINCH PIPE XFSZ; do
  race 0 --margin 1000% --max-wait 100% "kill -s $signal \$PPID" "kill -s $signal \$PPID"
done

# A signal that was ignored at the start stays ignored. Each run sends it.
for signal in HUP USR1 RTMAX; do
  (
    trap '' "$signal"
    race 0 --margin 1000% --max-wait 100% "kill -s $signal \$PPID" "kill -s $signal \$PPID"
  )
done
