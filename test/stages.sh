#!/bin/sh
# Races real pipelines under --allow-exit.
set -eu

. "$(dirname "$0")/helpers.sh"

printf 'ant\nbee\n' > words
echo ant > fewer
echo 'ulimit -c 0; kill -SEGV $$' > crash.sh
echo 'exit $1' > ends.sh

expect_refused() {
  race 2 -m 5% --allow-exit 1 --prepare 'touch prepared' "$@"
  [ ! -s out ] && [ ! -e prepared ] && grep -q -- --allow-exit errors || stop 'expected a refusal'
}

for line in \
  'diff <(sh crash.sh | sort) fewer' \
  'echo "$(sh crash.sh | sort)" | grep zebra' \
  '[ -n "$(sh crash.sh | grep zebra)" ]' \
  '{ sh crash.sh | sort; echo end; } | grep zebra' \
  'sh crash.sh | grep -q zebra && echo found; (diff words fewer)' \
  'sh crash.sh | grep -q " do it or be done " && echo found; diff words fewer'
do
  expect_refused "$line" 'diff words fewer'
  expect_refused 'grep zebra words' "$line"
  race 2 -m 5% -w 0 --allow-exit 0 "$line" true
  expect_text 'No answer: A failed every time.'
done
