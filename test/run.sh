#!/bin/sh
# Tests the output and exit codes of the built program, $PROGRAM. It runs in an empty folder.
# Lost output is in lost.sh, pipes as inputs in pipes.sh, and an --out that's a stream in streams.sh.
set -e
set -u

# Runs a command, saves what it prints in the files out and err, and checks its exit code.
expect_exit() {
  expected_code=$1
  shift
  code=0
  "$@" > out 2> err || code=$?
  if [ "$code" != "$expected_code" ]; then
    echo "$*: expected exit code $expected_code, but got $code: $(cat err)"
    exit 1
  fi
}

expect_text() {
  grep -qF -- "$2" "$1" || { echo "expected '$2' in $1, but got: $(cat "$1")"; exit 1; }
}

cat > quotes <<'END'
start outside
state outside
  '"' -> inside open
  else -> outside
state inside
  '"' -> outside close
  else -> inside
  end unclosed
END

printf 'a"b' > sample
expect_exit 0 "$PROGRAM" trace quotes sample --chunk 2
expect_text out '3 end inside unclosed'

# The input that shows a difference can be saved, and traced through either form of a table.
grep -v 'end unclosed' quotes > lax
expect_exit 1 "$PROGRAM" compare quotes lax --out shown
expect_exit 0 "$PROGRAM" pack quotes --out packed
expect_exit 0 "$PROGRAM" compare quotes packed
expect_exit 0 "$PROGRAM" trace packed shown --actions
expect_text out '1 end unclosed'

# A table is safe from --out under its other names too.
cp lax original
ln -s lax soft
ln lax hard
for name in soft hard; do
  expect_exit 2 "$PROGRAM" compare quotes lax --out "$name"
  expect_text err 'would overwrite'
  expect_exit 2 "$PROGRAM" compare "$name" quotes --out lax
  expect_text err 'would overwrite'
  expect_exit 2 "$PROGRAM" pack lax --out "$name"
  expect_text err 'would overwrite'
done
cmp lax original

expect_exit 2 "$PROGRAM" trace missing sample
expect_text err 'no such file or folder'

expect_exit 0 "$PROGRAM" --help
expect_text out usage
