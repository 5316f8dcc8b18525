# Shared by all the scripts. Each starts in an empty folder, with the built program in $PROGRAM.

# Things to race. crash.sh dies by the signal that it's given, and ends.sh exits with that code.
echo 'ulimit -c 0; kill -${1-SEGV} $$' > crash.sh
echo 'exit $1' > ends.sh
printf 'ant\nbee\n' > words
echo ant > fewer

# The scripts run side by side, so a brief crowd goes on the first processor, and a lasting one on
# the last.
cpus=$(sed -n 's/^Cpus_allowed_list:[^0-9]*//p' /proc/self/status)
first_cpu=${cpus%%[!0-9]*}
last_cpu=${cpus##*[!0-9]}

# Parts of a report.
always='failed in 5 of 5 runs, warm-ups included. The last to fail'
broken_pipe='Code 141 usually means a broken pipe. To allow that,'
pipefail_hint="$broken_pipe begin the line with \"set +o pipefail;\"."
list_hint="$broken_pipe add 141 to --allow-exit."

# Runs a race, saves what it prints in the files out and errors, and checks its exit code.
race() {
  expected_code=$1
  shift
  raced=$*
  code=0
  "$PROGRAM" "$@" > out 2> errors || code=$?
  [ "$code" = "$expected_code" ] || stop "expected exit code $expected_code, but got $code"
}

stop() {
  echo "$raced: $1. The report was:"
  cat out errors
  exit 1
}

expect_text() { grep -qF -- "$1" out || stop "expected '$1'"; }
expect_error() { grep -qF -- "$1" errors || stop "expected the error '$1'"; }
expect_no_errors() { [ ! -s errors ] || stop 'expected no errors'; }

# Checks the whole report of a race that kept no pair. The arguments are why there's no answer, the
# two commands, the number of pairs, and then any further lines.
expect_no_answer() {
  {
    echo "No answer: $1."
    echo "There's no estimate, since no pair was kept."
    echo
    echo '   median  mean  slowest  command'
    echo "A       -     -        -  $2"
    echo "B       -     -        -  $3"
    echo
    echo "$4 pairs: 0 kept, 0 set aside for scheduling delays, $4 dropped for a failed run."
    shift 4
    for further; do echo "$further"; done
  } > expected
  diff expected out || stop 'expected another report'
}

# Races its arguments, and checks that no run fails. The machine may be busy, so every pair is kept.
expect_both_work() {
  race 0 -m 10000% --max-wait 100% -w 0 "$@"
  expect_text ' 0 dropped for a failed run'
}

# expect_failure SIDE HOW [OPTION...] A B
# Races A and B, and checks that SIDE always fails as HOW says, and that the other never does.
expect_failure() (
  side=$1 how=$2 a= b=
  shift 2
  for argument; do a=$b b=$argument; done
  race 2 -m 5% -w 0 "$@"
  expect_no_answer "$side failed every time" "$a" "$b" 5 "$side $always $how."
  expect_no_errors
)

# Checks that the processes whose IDs are in the file pids are gone, and aren't even zombies.
expect_all_gone() {
  for pid in $(cat pids); do
    [ ! -e "/proc/$pid" ] || stop "process $pid was left behind"
  done
}
