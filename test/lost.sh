#!/bin/sh
# Tries each command with each way of losing each stream. If it prints anything there, it ends with
# 2, or with 141 for a closed pipe on standard output. If it doesn't, it ends as usual.
set -u
. "$(dirname "$0")/helpers.sh"

printf 'start a\nstate a\nelse -> a\n' > quiet
printf 'start a\nstate a\n0xff -> a high\nelse -> a\n' > loud
echo 'allow a a 0xff -> - high' > meant

# Descriptor 4 is a pipe whose reader has gone.
mkfifo named
exec 3<> named 4> named 3<&-

# lose STREAM TARGET CODE: runs $command with that stream's number redirected to the target.
lose() {
  if [ -s "printed_$1" ]; then expected=$3; else expected=$usual; fi
  : > saved
  eval "\"\$PROGRAM\" $command > out 2> err $1>$2"
  code=$?
  [ "$code" = "$expected" ] || wrong "$command $1>$2: expected $expected, but got $code"
  cmp -s saved expected_saved || wrong "$command $1>$2: what was saved isn't whole"
}

for command in --help -h help 'help pack' 'compare --help' 'shrink -h' 'pack --help' 'trace -h' \
  'compare quiet quiet' 'compare quiet loud -o saved' 'compare quiet loud -o /dev/stdout' \
  'compare --all quiet quiet' 'compare --all quiet loud -o saved' \
  'compare --all quiet loud -o /dev/stdout' 'compare --accept meant quiet loud' \
  'shrink loud' 'trace loud quiet' \
  'pack loud -o saved' 'pack loud -o /dev/stdout' 'pack loud -o /dev/stderr' \
  'shrink missing' 'shrink --wrong'
do
  : > saved
  "$PROGRAM" $command > printed_1 2> printed_2
  usual=$?
  mv saved expected_saved

  lose 1 '&4' 141
  lose 2 '&4' 2
  for stream in 1 2; do
    lose $stream '&-' 2
    if [ -w /dev/full ]; then lose $stream /dev/full 2; fi
  done
done

finish
