#!/bin/sh
# Sends the runner real signals, which stop it, pause it or should do nothing.
set -eu

. "$(dirname "$0")/helpers.sh"
cp "$(dirname "$0")"/messy/* .

# A signal stops the run in progress, and still gives the report so far. A shell has its background
# jobs ignore SIGINT and SIGQUIT, which env undoes. The signals that are skipped are those that don't
# end the runner, and then those that it can't catch.
ulimit -c 0
for number in $(seq 64); do
  signal=$(kill -l "$number")
  case $signal in
    CHLD | CONT | STOP | TSTP | TTIN | TTOU | URG | WINCH | PIPE | XFSZ) continue ;;
    KILL | ILL | TRAP | ABRT | BUS | FPE | SEGV | SYS | STKFLT | 16 | 32 | 33) continue ;;
  esac
  : > pids
  raced="with SIG$signal"
  env --default-signal "$PROGRAM" --margin 2% true 'sh messy.sh hang' > out 2> errors &
  runner=$!
  for _ in $(seq 200); do
    [ "$(wc -l < pids)" -lt 6 ] || break
    sleep 0.05
  done
  kill "-$number" "$runner"
  code=0
  wait "$runner" || code=$?
  [ "$code" -gt 128 ] && [ "$(kill -l "$code")" = "$signal" ] ||
    stop "expected to end by SIG$signal, but got exit code $code"
  expect_text 'the race was interrupted'
  expect_all_gone
done

# A signal that wouldn't end the runner doesn't stop the race. Each run sends it.
for signal in CHLD URG WINCH PIPE XFSZ; do
  race 0 --margin 1000% --max-wait 100% "kill -s $signal \$PPID" "kill -s $signal \$PPID"
done

# A signal that was ignored at the start stays ignored. Each run sends it.
for signal in HUP USR1 RTMAX; do
  (
    trap '' "$signal"
    race 0 --margin 1000% --max-wait 100% "kill -s $signal \$PPID" "kill -s $signal \$PPID"
  )
done

# The first run suspends the runner, and leaves a process that resumes it once the timeout is past.
cat > suspend.sh <<'END'
[ ! -e suspended ] || exit 0
: > suspended
kill -STOP "$PPID"
(sleep 2; kill -CONT "$PPID") &
END
expect_both_work --timeout 1.5s 'sh suspend.sh' 'sh suspend.sh'
! grep -q '[0-9] s ' out || stop "the pause was counted as a command's time"
