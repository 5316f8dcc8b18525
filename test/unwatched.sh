#!/bin/sh
# Races real work that's too brief to be sampled, and checks who the report warns of.
set -eu

. "$(dirname "$0")/helpers.sh"

# Computes for about as many milliseconds as its argument says, and starts no other process.
cat > work <<'END'
#!/bin/sh
left=$(($1 * 300))
while [ $left -gt 0 ]; do left=$((left - 1)); done
END
chmod +x work

warnings() {
  for side; do
    echo "Most of $side's work was too brief for its waits to be read, so a busy processor could have"
    echo 'gone unnoticed. If the line runs one program through a shell, begin it with "exec".'
  done
}

# Races the second and third arguments, and checks that the report ends with a warning for just the
# sides in the first. The machine may be busy, so every pair is kept, unless a fourth argument limits
# the wait. Brief work needs that, since a long wait would make it last until a sample.
expect_warnings() {
  race 0 --margin 100000% --max-wait "${4:-100%}" --warm-ups 0 "$2" "$3"
  [ "$(sed -n '/^Most of/,$p' out)" = "$(warnings $1)" ] || stop "expected warnings for '$1'"
}

expect_warnings A './work 3 > out' 'exec ./work 3 > out' 40%
expect_warnings B 'exec ./work 3 > out' './work 3 > out' 40%
expect_warnings '' './work 3' './work 3'
expect_warnings '' './work 300 > out' './work 300 > out'

# Wherever the brief work is: in a pipeline, in many pieces that make a long run, or in an orphan
# that's reaped during the run or after it.
expect_warnings A './work 3 | cat' 'exec ./work 3' 40%
expect_warnings A '(./work 4 &) | cat' 'exec ./work 3' 40%
for line in \
  'for _ in $(seq 40); do ./work 1; done' \
  '(for _ in $(seq 40); do ./work 1; done &) | cat; sleep 0.3' \
  '(while :; do ./work 1; done &); sleep 0.1'
do
  expect_warnings A "$line" 'exec ./work 3'
done

# Long work is watched, even in an orphan.
expect_warnings '' '(./work 300 &) | cat' './work 1000000 & sleep 0.3'
