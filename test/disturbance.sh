#!/bin/sh
# Makes real processes compete for one processor, and checks who gets the blame.
set -eu

cpu=$(sed -n 's/^Cpus_allowed_list:[^0-9]*\([0-9]*\).*/\1/p' /proc/self/status)

# The leader only sleeps, so all the waiting is done by its children.
cat > crowd.sh <<END
for _ in 1 2 3 4; do taskset -c $cpu sh -c 'while :; do :; done' & done
sleep 0.2
END

expect_text() { grep -qF -- "$1" out || { echo "expected '$1' in:"; cat out; exit 1; }; }

# The machine may be busy, so the limit on waiting is one that only the crowd goes over.
race() {
  code=0
  "$PROGRAM" --margin 2% --max-wait 40% --budget 4s --warm-ups 0 "$@" > out || code=$?
  [ "$code" = 1 ] || { echo "expected no answer, but got exit code $code:"; cat out; exit 1; }
}

race 'sleep 0.2' 'sh crowd.sh'
expect_text 'B caused most of the discards'

race 'sh crowd.sh' 'sleep 0.2'
expect_text 'A caused most of the discards'

# The same crowd, whose parent exits at once.
echo '(sh -c "$(head -n 1 crowd.sh)" &); sleep 0.2' > orphans.sh
race 'sleep 0.2' 'sh orphans.sh'
expect_text 'B caused most of the discards'
