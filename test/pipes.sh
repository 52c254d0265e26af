#!/bin/sh
# A pipe can be read only once, so a command refuses to take two of its inputs from the same one.
set -u
. "$(dirname "$0")/helpers.sh"

printf 'start s\nstate s\n  else -> s\n' > table

# run ARGS: runs a command, and keeps what it prints and its exit code.
run() {
  timeout 20 "$PROGRAM" "$@" > out 2> err
  echo $? > code
}

# check WAY: runs a line of shell, and compares what its `run` kept with the expected_ files.
check() {
  rm -f out err code
  eval "$1"
  for part in out err code; do
    cmp -s "$part" "expected_$part" || wrong "$1: wrong $part"
  done
}

: > expected_out
echo "scantab: two inputs can't come from the same pipe" > expected_err
echo 2 > expected_code
check 'cat table | run trace /dev/stdin'
check 'cat table | run compare /dev/stdin /dev/stdin'

# The refusal doesn't wait for a writer.
mkfifo named other
check 'run trace named named'
check 'run compare named named'

# each_command NAMES FEED: tries each command on each pair of a pipe's names. FEED is a function
# that runs its arguments with the table in that pipe, as their standard input.
each_command() {
  for first in $1; do
    for second in $1; do
      check_untouched "$2" "compare $first $second --out saved"
      check_untouched "$2" "compare $first $second --all --out saved"
      check_untouched "$2" "compare $first table --accept $second --out saved"
      check_untouched "$2" "compare table $first --accept $second --out saved"
    done

    for sample in $1 - ''; do
      check_untouched "$2" "trace $first $sample"
    done
  done
}

check_untouched() {
  rm -f left saved
  check "$1 run_and_keep_rest $2"
  cmp -s left table || wrong "$1: $2: the pipe was read"
  [ ! -e saved ] || wrong "$1: $2: something was saved"
}

run_and_keep_rest() {
  run "$@" 3<&0
  cat > left
}

by_pipe() { cat table | "$@"; }

by_named_pipe() {
  cat table > named &
  "$@" < named
  wait
}

ln -s /dev/stdin to_stdin
ln -s named soft
ln named hard
each_command '/dev/stdin /dev/fd/0 /dev/fd/3 to_stdin' by_pipe
each_command '/dev/stdin named soft hard' by_named_pipe

# fill PIPE: writes the table into a named pipe, once that's opened.
fill() { timeout 20 sh -c 'cat table > "$0"' "$1" & }

# Any other two inputs give the answer that two plain files do.
cp table copy
for command in compare trace; do
  "$PROGRAM" $command table copy > expected_out 2> expected_err
  echo 0 > expected_code
  check "run $command table table"
  check "cat table | run $command table table"
  check "run $command /dev/stdin /dev/stdin < table"
  check "cat table | run $command /dev/stdin table"
  check "cat table | run $command table /dev/stdin"
  check "cat table | { cat table | run $command /dev/fd/3 /dev/stdin; } 3<&0"
  check "fill named; fill other; run $command named other; wait"
  [ $command = trace ] || continue

  for sample in - ''; do
    check "run trace table $sample < table"
    check "run trace /dev/stdin $sample < table"
    check "cat table | run trace table $sample"
    check "cat table | run trace /dev/fd/3 $sample 3<&0 < table"
    check "cat table | { cat table | run trace /dev/fd/3 $sample; } 3<&0"
    check "fill named; cat table | run trace named $sample; wait"
  done
done

# An accept file can be a pipe of its own.
printf 'start s\nstate s\n  else -> s\n  end x\n' > changed
echo 'allow s s end -> - x' > meant
echo 'accepted: every difference that was reached is meant' > expected_out
check 'cat meant | run compare table changed --accept /dev/stdin'
check 'fill named; cat meant | run compare named changed --accept /dev/stdin; wait'

finish
