#!/bin/sh
# A pipe can be read only once, so a command refuses to take both of its inputs from the same one.
set -u

printf 'start s\nstate s\n  else -> s\n' > table
failures=0

# run ARGS: runs a command, and keeps what it prints and its exit code.
run() {
  timeout 20 "$PROGRAM" "$@" > out 2> err
  echo $? > code
}

# check WAY: runs a line of shell, and compares what its `run` kept with the expected_ files.
check() {
  rm -f out err code
  eval "$1"
  for part in out err code; do
    cmp -s "$part" "expected_$part" || wrong "$1: wrong $part"
  done
}

wrong() {
  echo "$1"
  failures=$((failures + 1))
}

: > expected_out
echo "scantab: two inputs can't come from the same pipe" > expected_err
echo 2 > expected_code
check 'cat table | run trace /dev/stdin'
check 'cat table | run compare /dev/stdin /dev/stdin'

[ "$failures" = 0 ]
