#!/bin/sh
# Checks that --allow-exit doesn't change how long real lines take.
set -eu

. "$(dirname "$0")/helpers.sh"

# The machine may be busy, so this keeps every pair.
expect_equal() {
  race 0 --max-wait 100% -w 0 --allow-exit 1 -m "$@"
  expect_text 'effectively equal'
}

echo 'for ((i=0;i<30000;i++)); do :; done' > loop.sh
expect_equal 20% '. ./loop.sh | cat' 'bash ./loop.sh | cat'
