#!/bin/sh
# Runs the built program, $PROGRAM, on inputs so large that a quadratic step would never finish.
set -e
set -u

expect_same() {
  [ "$1" = "$2" ] || { echo "expected '$2', but got '$1'"; exit 1; }
}

# ring SIZE PERIOD: counts bytes in a ring of states. Every PERIOD-th has an action at the end.
ring() {
  awk -v size="$1" -v period="$2" 'BEGIN {
    print "start s0"
    for (i = 0; i < size; i++) {
      printf "state s%d\nelse -> s%d\n", i, (i + 1) % size
      if (period > 0 && i % period == period - 1) print "end mark"
    }
  }'
}

# wide SIZE COPIES: a rule for each byte in each state, with that many copies of every state.
wide() {
  awk -v size="$1" -v copies="$2" 'BEGIN {
    print "start s0"
    for (i = 0; i < size * copies; i++) {
      printf "state s%d\nend e%d\n", i, i % size
      for (b = 0; b < 256; b++) printf "0x%02x -> s%d\n", b, (i * 7 + b * 13) % (size * copies)
    }
  }'
}

# These two reach half a trillion pairs of states, and are equivalent.
ring 1000000 0 > million
ring 499979 0 > prime
"$PROGRAM" compare million prime > out

# It takes half a million bytes to tell this one from them, and as many splits to shrink it.
ring 1000000 500000 > marked
code=0
"$PROGRAM" compare marked prime --out shown > out || code=$?
expect_same "$code" 1
expect_same "$("$PROGRAM" trace marked shown --actions)" "499999 end mark"
"$PROGRAM" pack marked --out packed 2> summary
expect_same "$(cat summary)" "packed 1,000,000 states into 500,000 (500,000 merged, 0 unreachable) \
and 1 byte class, in 1,312,522 bytes"

# Text is preferred at that length too. "a\x00" comes first, and "0a" leads to the same state.
behind_lexer() {
  printf 'start top\nstate top\n"a" -> word\n"0" -> number\nelse -> top\n'
  printf 'state word\n0x00 -> s0\nelse -> word\nstate number\n"a" -> s0\nelse -> number\n'
  sed 1d "$1"
}
behind_lexer marked > lexed
behind_lexer prime > unmarked
code=0
"$PROGRAM" compare lexed unmarked --out shown > out || code=$?
expect_same "$code $(($(wc -c < shown))) $(tr -s a < shown)" "1 500001 0a"

# A few changed actions among a million states are all listed.
code=0
"$PROGRAM" compare --all million marked > out || code=$?
expect_same "$code" 1
expect_same "$(grep -v '^different' out)" "at its end:
  million:1000000: state s499999 gives no action
  marked:1000002: state s499999 gives mark
  allow s499999 s499999 end -> - mark
at its end:
  million:2000000: state s999999 gives no action
  marked:2000003: state s999999 gives mark
  allow s999999 s999999 end -> - mark
2 differences"

# The half trillion pairs aren't visited for a list, even if they lie behind a difference.
"$PROGRAM" compare --all million prime > out
{ printf 'start top\nstate top\nelse -> s0 begin\n'; sed 1d million; } > begins
{ printf 'start top\nstate top\nelse -> s0 open\n'; sed 1d prime; } > opens
echo 'allow * * 0x00..0xff -> begin open' > meant
expect_same "$("$PROGRAM" compare begins opens --accept meant)" \
  "accepted: every difference that was reached is meant"

wide 2003 1 > narrow
wide 2003 3 > tripled
"$PROGRAM" compare narrow tripled > out
"$PROGRAM" shrink tripled > shrunk
expect_same "$(grep -c '^state' shrunk)" 2003
"$PROGRAM" pack narrow --out a 2> summary
"$PROGRAM" pack shrunk --out b 2> summary
cmp a b

# More states and actions than 16 bits can number, and each state has its own actions and bytes.
awk 'BEGIN {
  print "start s0"
  for (i = 0; i < 70000; i++) {
    printf "state s%d\n0x%02x -> s%d a%d\n", i, i % 7 + 1, i, i
    printf "0x08 -> s%d\nelse -> s%d\nend e%d\n", (i + 1) % 70000, (i + 1) % 70000, i
  }
}' > named
"$PROGRAM" shrink named > shrunk
"$PROGRAM" pack shrunk --out a 2> summary
expect_same "$(cut -d ' ' -f 2-12 summary)" \
  "70,000 states into 70,000 (0 merged, 0 unreachable) and 8 byte"
sed 's/ a69999$/ a4463/' named > renamed
code=0
"$PROGRAM" compare a renamed --out shown > out || code=$?
expect_same "$code" 1
expect_same "$(tail -n 3 out)" "on its last byte, 0x07:
  a: state packed_69999 gives a69999
  renamed: state s69999 gives a4463"
expect_same "$("$PROGRAM" trace named shown --actions)" "69999 0x07 a69999
70000 end e69999"

# The leaves of this tree differ only in their actions, and only the last has a use for 0x09.
awk 'BEGIN {
  print "start s0"
  for (i = 0; i < 100001; i++) {
    printf "state s%d\nelse -> s0 a%d\n", i, i
    if (i < 25000) for (b = 1; b <= 4; b++) printf "0x%02x -> s%d\n", b, i * 4 + b
  }
  print "0x09 -> s1 a100000"
}' > tree
"$PROGRAM" pack tree --out a 2> summary
expect_same "$(cut -d ' ' -f 2-12 summary)" \
  "100,001 states into 100,001 (0 merged, 0 unreachable) and 6 byte"

# With every action renamed, it takes an accept file with a line for each state.
sed 's/ a\([0-9]*\)$/ b\1/' tree > renamed
code=0
"$PROGRAM" compare --all tree renamed > out || code=$?
expect_same "$code $(tail -n 1 out)" "1 100,001 differences"
grep '^  allow' out > meant
expect_same "$("$PROGRAM" compare tree renamed --accept meant)" \
  "accepted: every difference that was reached is meant"

# A sample streams through a pipe, whose reads don't line up with the chunks.
head -c 99999999 /dev/zero | "$PROGRAM" trace packed --actions --chunk 1000003 > out
expect_same "$(grep -c '^# chunk' out)" 100
expect_same "$(tail -n 1 out)" "99999999 end mark"

# The wrong file gets a short message, however large it is.
code=0
head -c 100000000 /dev/zero | "$PROGRAM" shrink /dev/stdin 2> message || code=$?
expect_same "$code" 2
expect_same "$(($(wc -c < message)))" 395
