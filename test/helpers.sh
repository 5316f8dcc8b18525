# Shared by the scripts that check whole reports.

# Runs a race, saves what it prints in the files out and errors, and checks its exit code.
race() {
  expected_code=$1
  shift
  raced=$*
  code=0
  "$PROGRAM" "$@" > out 2> errors || code=$?
  [ "$code" = "$expected_code" ] || stop "expected exit code $expected_code, but got $code"
}

expect_text() { grep -qF -- "$1" out || stop "expected '$1'"; }

stop() {
  echo "$raced: $1. The report was:"
  cat out errors
  exit 1
}

# Checks the whole report of a race that kept no pair. The arguments are why there's no answer, the
# two commands, the number of pairs, and then any further lines.
expect_no_answer() {
  {
    echo "No answer: $1."
    echo "There's no estimate, since no pair was kept."
    echo
    echo '   median  mean  slowest  command'
    echo "A       -     -        -  $2"
    echo "B       -     -        -  $3"
    echo
    echo "$4 pairs: 0 kept, 0 set aside for scheduling delays, $4 dropped for a failed run."
    shift 4
    for line; do echo "$line"; done
  } > expected
  diff expected out || stop 'expected another report'
}

always='failed in 5 of 5 runs, warm-ups included. The last to fail'
