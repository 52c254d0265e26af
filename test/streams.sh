#!/bin/sh
# Whatever --out leads to gets just the bytes that a plain file would, and the command's own words
# still arrive whole somewhere else. This tries each command with each way of sharing a stream.
set -u

printf 'start a\nstate a\nelse -> a\n' > quiet
printf 'start a\nstate a\n0xff -> a high\nelse -> a\n' > loud
echo 'allow a a end -> - high' > unused
ln -s /dev/stdout to_stdout
ln -s /dev/stderr to_stderr

# run OUT: runs $command, and keeps its exit code.
run() {
  "$PROGRAM" $command --out "$1"
  echo $? > code
}

failures=0
for command in 'compare quiet loud' 'compare quiet quiet' 'compare --all quiet loud' \
  'compare --accept=unused quiet loud' 'pack loud'
do
  : > expected_saved
  run expected_saved > expected_words 2>&1
  mv code expected_code

  for way in \
    'run /dev/stdout 2> words | cat > saved' \
    'run /dev/stdout 2> words > saved' \
    'run /dev/fd/1 2> words | cat > saved' \
    'run to_stdout 2> words | cat > saved' \
    'run saved 2> words > saved' \
    'run /dev/stderr 2>&1 > words | cat > saved' \
    'run /dev/stderr > words 2> saved' \
    'run to_stderr 2>&1 > words | cat > saved' \
    'run saved > words 2> saved'
  do
    rm -f saved words code
    eval "$way"
    for part in saved words code; do
      cmp -s "$part" "expected_$part" && continue
      echo "$command: $way: wrong $part"
      failures=$((failures + 1))
    done
  done

  # Nobody reads /dev/null, so words that were sent there aren't moved.
  case $command in
    pack*) run /dev/null 2> /dev/null > words ;;
    *) run /dev/null > /dev/null 2> words ;;
  esac
  [ ! -s words ] || { echo "$command: words came back from /dev/null"; exit 1; }
done

[ "$failures" = 0 ]
