#!/bin/sh
# Tries each command with each way of losing each stream. If it prints anything there, it ends with
# 2, or with 141 for a closed pipe on standard output. If it doesn't, it ends as usual.
set -u
. "$(dirname "$0")/helpers.sh"

printf 'start a\nstate a\nelse -> a\n' > quiet
printf 'start a\nstate a\n0xff -> a high\nelse -> a\n' > loud
echo 'allow a a 0xff -> - high' > meant

# Descriptor 4 is a pipe whose reader has gone.
mkfifo named
exec 3<> named 4> named 3<&-

# lose STREAM TARGET CODE: runs $command with that stream's number redirected to the target.
lose() {
  if [ -s "printed_$1" ]; then expected=$3; else expected=$usual; fi
  : > saved
  eval "\"\$PROGRAM\" $command > out 2> err $1>$2"
  code=$?
  [ "$code" = "$expected" ] || wrong "$command $1>$2: expected $expected, but got $code"
  cmp -s saved expected_saved || wrong "$command $1>$2: what was saved isn't whole"
}

# prints_on STREAM COMMANDS: tries each command, which has to print on the stream with that number.
prints_on() {
  printing=$1
  shift
  for command in "$@"; do
    : > saved
    "$PROGRAM" $command > printed_1 2> printed_2
    usual=$?
    mv saved expected_saved
    [ -s "printed_$printing" ] || wrong "$command: nothing was printed on $printing"

    lose 1 '&4' 141
    lose 2 '&4' 2
    for stream in 1 2; do
      lose $stream '&-' 2
      if [ -w /dev/full ]; then lose $stream /dev/full 2; fi
    done
  done
}

"$PROGRAM" pack loud -o packed 2> err

prints_on 1 --help -h help 'help pack' 'compare --help' 'shrink -h' 'pack --help' 'trace -h' \
  'compare quiet quiet' 'compare loud packed' 'compare quiet loud' 'compare quiet loud -o saved' \
  'compare --all quiet quiet' 'compare --all quiet loud' 'compare --all quiet loud -o saved' \
  'compare --accept meant quiet loud' 'shrink loud' 'trace loud quiet' 'pack loud -o /dev/stderr'

prints_on 2 'compare quiet loud -o /dev/stdout' 'compare --all quiet loud -o /dev/stdout' \
  'pack loud -o saved' 'pack loud -o /dev/stdout' 'shrink missing' 'shrink --wrong'

# A file that can't be saved ends a command with 2 as well, and then there's no verdict.
for command in 'compare quiet loud' 'pack loud'; do
  "$PROGRAM" $command --out missing/saved > out 2> err
  [ $? = 2 ] && [ ! -s out ] || wrong "$command: a failed save wasn't trouble"
done

finish
