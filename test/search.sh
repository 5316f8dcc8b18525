#!/bin/sh
# Races real programs that have to be found in PATH.
set -eu

. "$(dirname "$0")/helpers.sh"

mkdir build
printf 'b\na\n' > words
sort=$(command -v sort)
printf '#!/bin/sh\nsleep 0.05; exec %s "$@"\n' "$sort" > build/sort
chmod +x build/sort

# The arguments are the verdict, the working folder and PATH. The machine may be busy, so this keeps
# every pair.
expect_verdict() (
  words=$PWD/words
  cd "$2"
  cp "$words" input
  PATH=$3 race 0 -m 20% --max-wait 100% 'sort input' "$sort input"
  expect_text "$1"
)

expect_verdict 'B is faster' . "build:$PATH"
expect_verdict 'B is faster' . "./build:$PATH"
expect_verdict 'B is faster' build ".:$PATH"
expect_verdict 'B is faster' build ":$PATH"
expect_verdict 'effectively equal' . "$PATH:build"
chmod -x build/sort
expect_verdict 'effectively equal' . "build:$PATH"
