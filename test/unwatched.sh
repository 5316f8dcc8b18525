#!/bin/sh
# Races real work that's too brief to be sampled, and checks who the report warns of.
set -eu

# Computes for about as many milliseconds as its argument says, and starts no other process.
cat > work <<'END'
#!/bin/sh
left=$(($1 * 800))
while [ $left -gt 0 ]; do left=$((left - 1)); done
END
chmod +x work

warnings() {
  for side; do
    echo "Most of $side's work was too brief for its waits to be read, so a busy processor could have"
    echo 'gone unnoticed. If the line runs one program through a shell, begin it with "exec".'
  done
}

# Races the second and third arguments, and checks that the report ends with a warning for just the
# sides in the first. The machine may be busy, so every pair is kept.
expect_warnings() {
  "$PROGRAM" --margin 100000% --max-wait 100% --warm-ups 0 "$2" "$3" > report
  [ "$(sed -n '/^Most of/,$p' report)" = "$(warnings $1)" ] ||
    { echo "expected warnings for '$1' in:"; cat report; exit 1; }
}

expect_warnings A './work 3 > out' 'exec ./work 3 > out'
expect_warnings B 'exec ./work 3 > out' './work 3 > out'
expect_warnings '' './work 3' './work 3'
expect_warnings '' './work 300 > out' './work 300 > out'
