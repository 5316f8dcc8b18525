#!/bin/sh
# Makes real processes compete for one processor, and checks who gets the blame.
set -eu

. "$(dirname "$0")/helpers.sh"

# The leader only sleeps, so all the waiting is done by its children.
cat > crowd.sh <<END
for _ in 1 2 3 4; do taskset -c $first_cpu sh -c 'while :; do :; done' & done
sleep 0.2
END

# The arguments are the side to blame and the two commands. The machine may be busy, so the limit on
# waiting is one that only the crowd goes over.
expect_blame() {
  race 1 --margin 2% --max-wait 40% --budget 4s --warm-ups 0 "$2" "$3"
  expect_text "$1 caused most of the discards"
}

expect_blame B 'sleep 0.2' 'sh crowd.sh'
expect_blame A 'sh crowd.sh' 'sleep 0.2'

# The same crowd, whose parent exits at once.
echo '(sh -c "$(head -n 1 crowd.sh)" &); sleep 0.2' > orphans.sh
expect_blame B 'sleep 0.2' 'sh orphans.sh'
