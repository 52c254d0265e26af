#!/bin/sh
# Whatever --out leads to gets just the bytes that a plain file would, and the command's own words
# still arrive whole somewhere else, or it's refused. This tries each command with each way of
# sharing a stream.
set -u
. "$(dirname "$0")/helpers.sh"

printf 'start a\nstate a\nelse -> a\n' > quiet
printf 'start a\nstate a\n0xff -> a high\nelse -> a\n' > loud
echo 'allow a a end -> - high' > unused
echo 'allow a a 0xff -> - high' > meant
ln -s /dev/stdout to_stdout
ln -s /dev/stderr to_stderr
mkfifo named

# run OUT: runs $command, and keeps its exit code.
run() {
  "$PROGRAM" $command --out "$1"
  echo $? > code
}

for command in 'compare quiet loud' 'compare quiet quiet' 'compare --all quiet loud' \
  'compare --all quiet quiet' 'compare --accept=unused quiet loud' \
  'compare --accept=meant quiet loud' 'pack loud'
do
  : > expected_saved
  run expected_saved > expected_words 2>&1
  mv code expected_code

  for way in \
    'run /dev/stdout 2> words | cat > saved' \
    'run /dev/stdout 2> words > saved' \
    'run /dev/fd/1 2> words | cat > saved' \
    'run to_stdout 2> words | cat > saved' \
    'run saved 2> words > saved' \
    'run /dev/stderr 2>&1 > words | cat > saved' \
    'run /dev/stderr > words 2> saved' \
    'run to_stderr 2>&1 > words | cat > saved' \
    'run saved > words 2> saved'
  do
    rm -f saved words code
    eval "$way"
    for part in saved words code; do
      cmp -s "$part" "expected_$part" || wrong "$command: $way: wrong $part"
    done
  done

  # If both streams lead there, it gets the refusal and nothing else.
  for way in \
    'run /dev/stdout > saved 2>&1' \
    'run /dev/stdout 2>&1 | cat > saved' \
    'run /dev/stderr > saved 2>&1' \
    'run to_stderr 2>&1 | cat > saved' \
    'run /dev/fd/3 2>&1 3>&1 | cat > saved' \
    'run saved > saved 2>&1' \
    'run saved >> saved 2>> saved' \
    'run named > named 2>&1 & cat named > saved; wait'
  do
    rm -f saved code
    eval "$way"
    set -- $way
    echo "scantab: $2: --out can't be where both standard output and standard error go" \
      | cmp -s - saved && [ "$(cat code)" = 2 ] || wrong "$command: $way: not refused"
  done

  run /dev/null > /dev/null 2>&1
  cmp -s code expected_code || wrong "$command: /dev/null was refused"

  # Nobody reads /dev/null, so words that were sent there aren't moved.
  case $command in
    pack*) run /dev/null 2> /dev/null > words ;;
    *) run /dev/null > /dev/null 2> words ;;
  esac
  [ ! -s words ] || wrong "$command: words came back from /dev/null"
done

# So a packed table can go down a pipe, with nothing mixed in.
"$PROGRAM" pack loud --out packed 2> words
"$PROGRAM" pack loud --out /dev/stdout 2> words | cmp -s - packed || wrong 'piped pack: wrong table'
grep -qF 'packed 1 state into 1' words || wrong 'piped pack: no summary'

# The input that shows a difference can too, straight into a trace.
"$PROGRAM" compare quiet loud --out /dev/stdout 2> words | "$PROGRAM" trace loud > traced
printf '0 0xff a -> a high\n1 end a\n' | cmp -s - traced || wrong 'piped input: wrong trace'
grep -qF 'different: ' words || wrong 'piped input: no verdict'

# A mistake in a table or an accept file is reported ahead of the refusal of --out.
echo nonsense > bad
for command in 'pack bad' 'compare quiet bad' 'compare --all quiet bad' \
  'compare --accept=bad quiet loud'
do
  run /dev/stdout 2>&1 | grep -q '^scantab: bad:1: ' || wrong "$command: no mistake"
done

finish
