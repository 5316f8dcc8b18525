#!/bin/sh
# Checks that --allow-exit doesn't change how long real lines take.
set -eu

. "$(dirname "$0")/helpers.sh"

# The machine may be busy, so this keeps every pair.
expect_equal() {
  race 0 --max-wait 100% -w 0 --allow-exit 1 -m "$@"
  expect_text 'effectively equal'
}

echo 'for ((i=0;i<30000;i++)); do :; done' > loop.sh
expect_equal 20% '. ./loop.sh | cat' 'bash ./loop.sh | cat'
expect_equal 5% 'echo " do done " | cat' 'echo " to dine " | cat'

# No kind of work is slowed, in a stage or in a rival that has no |. A bash of its own can't be
# reached by the list, so that gives the true time.
for work in ':' 'false' 'f' '((0))' 'true | false' '(false)' '. /dev/null'; do
  case $work in *'|'* | '(f'*) count=40 ;; *) count=5000 ;; esac
  echo "f() { :; }; for ((i=0;i<$count;i++)); do $work; done; true" > work.sh
  expect_equal 60% '. ./work.sh | cat' 'bash work.sh | cat'
  expect_equal 60% '. ./work.sh' 'bash work.sh | cat'
done

# Bash replaces itself with a line's last program, which saves a fork. A list doesn't take that from
# either command, since its rival might not have had it to lose.
echo 'cat /proc/$PPID/comm >> $1' > parent.sh
for line in 'sh parent.sh seen' 'sh parent.sh seen "|"' 'cd .; sh parent.sh seen'; do
  for list in 0 1; do
    expect_both_work --allow-exit $list "$line" 'true | true'
    sort -u seen > parents.$list
    rm seen
  done
  cmp -s parents.0 parents.1 || stop "the list gave its program another parent"
done

# The rival of a line with a | really makes the check of stages, whose loop leaves this variable set.
expect_both_work --allow-exit 1 '/bin/true "|"' 'echo "$_race_code" >> checked'
[ "$(sort -u checked)" = 0 ] || stop "B didn't make the check in every run"
