#!/bin/sh
# Races real programs that have to be found in PATH.
set -eu

. "$(dirname "$0")/helpers.sh"

mkdir build
sort=$(command -v sort)
printf '#!/bin/sh\nsleep 0.05; exec %s "$@"\n' "$sort" > build/sort
chmod +x build/sort

# The arguments are the verdict, the working folder and PATH. The machine may be busy, so this keeps
# every pair.
expect_verdict() (
  words=$PWD/words
  cd "$2"
  cp "$words" input
  PATH=$3 race 0 -m 20% --max-wait 100% 'sort input' "$sort input"
  expect_text "$1"
)

expect_verdict 'B is faster' . "build:$PATH"
expect_verdict 'B is faster' . "./build:$PATH"
expect_verdict 'B is faster' build ".:$PATH"
expect_verdict 'B is faster' build ":$PATH"
expect_verdict 'effectively equal' . "$PATH:build"
chmod -x build/sort
expect_verdict 'effectively equal' . "build:$PATH"

# Each folder's tool exits with a code of its own, so a report shows which one was run.
make_tool() {
  mkdir -p "$1"
  printf '#!/bin/sh\nexit %s\n' "$2" > "$1/tool"
  chmod +x "$1/tool"
}
odd=$(printf 'a b\377')
make_tool . 10
make_tool absolute 11
make_tool relative 12
make_tool open 13 && chmod 777 open
make_tool locked 14 && chmod -x locked/tool
make_tool ./-dash 15
make_tool "$odd" 16
mkdir -p folder/tool dangling linked
ln -s nowhere dangling/tool
ln -s ../relative/tool linked/tool

expect_as_in_shell() (
  expected=0
  PATH=$1 /bin/sh -c tool 2> /dev/null || expected=$?
  PATH=$1 race 2 -m 5% -w 0 tool tool
  raced="with PATH=$1"
  if [ "$expected" -lt 126 ]; then
    expect_text "A $always exited with code $expected."
    expect_text "B $always exited with code $expected."
    expect_no_errors
  else
    expect_error "can't run tool: "
  fi
)

# Whatever PATH holds, the program is the one that /bin/sh runs.
set -- '' . "$PWD/absolute" relative ./relative/ "$PWD/open" locked -dash "$odd" folder dangling \
  linked missing words
for first; do
  expect_as_in_shell "$first"
  for second; do expect_as_in_shell "$first:$second"; done
done

# The search is made once, before any step, and so isn't part of a run.
PATH=late:relative:$PATH race 2 -m 5% -w 0 --prepare 'mkdir -p late; cp tool late' tool tool
expect_text "A $always exited with code 12."

race 2 -m 5% --prepare 'exit 3' true no-such-program
expect_error "can't run no-such-program"
[ ! -s out ] || stop 'expected no report'

# A path needs no search, so a step can make its program.
race 2 -m 5% -w 0 --prepare 'cp tool made' ./made ./made
expect_text "A $always exited with code 10."
rm made
expect_failure A 'exited with code 10' --prepare-a 'cp tool made && chmod +x made' ./made true

# The program is told its name as it was written.
echo 'xargs -0 < /proc/$$/cmdline > name' > name.sh
expect_both_work 'sh name.sh' true
[ "$(cat name)" = 'sh name.sh' ] || stop "the program was called $(cat name)"

# Bash is found in the same way, for a command and for a step.
cp relative/tool relative/bash
PATH=relative:$PATH race 2 -m 5% -w 0 ': | :' true
expect_text "A $always exited with code 12."
PATH=relative:$PATH race 2 -m 5% -w 0 --check ': | :' true true
expect_text "A $always didn't pass its check, which exited with code 12."
