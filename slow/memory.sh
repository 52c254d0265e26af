#!/bin/sh
# Measures the memory that a review adds to plain compare's, and holds it to README.md's worst case.
# Each case presses on one line of that table, mostly at a size where a list has just doubled.
#
# It takes about a minute and needs GNU time. Run it by hand, with the built program in $PROGRAM.
set -e
set -u

PROGRAM=$(realpath "$PROGRAM")
folder=$(mktemp -d)
trap 'rm -r "$folder"' EXIT
cd "$folder"

# peak OPTIONS: compares the tables old and new, and prints the most bytes that it held.
peak() {
  code=0
  env time -o usage -f %M "$PROGRAM" compare old new "$@" > out || code=$?
  [ "$code" -le 1 ] || exit 1
  echo $(($(tail -n 1 usage) * 1024))
}

count_actions() {
  awk '$1 == "end" || (NF > 2 && $(NF - 2) == "->") { print $NF }' "$1" | sort -u | wc -l
}

failures=0

# check NAME OLD_CLASSES NEW_CLASSES PAIRS DIFFERENCES [ACCEPT_FILE]
check() {
  m=$(grep -c '^state' old)
  n=$(grep -c '^state' new)
  rules=$(cat old new | grep -c -- '->')
  parts=$((m + n + rules + $(count_actions old) + $(count_actions new)))
  limit=$((10000000 + 60 * $4 + 250 * $5 + 200 * parts + 20 * (m * $2 + n * $3)))
  plain=$(peak)
  if [ $# = 6 ]; then
    full=$(peak --accept "$6")
    limit=$((limit + 500 * $(wc -l < "$6") + 2 * $(cat old new "$6" | wc -c)))
  else
    full=$(peak --all)
  fi

  limit=$((limit + 8 * ($(wc -L < out) + $(grep '^unused' out | wc -c))))
  echo "$1: added $(((full - plain) / 1000000)) MB, of at most $((limit / 1000000))"
  [ $((full - plain)) -le "$limit" ] || failures=$((failures + 1))
}

# ring SIZE: states that count bytes.
ring() {
  awk -v n="$1" 'BEGIN { for (i = 0; i < n; i++) printf "state s%d\nelse -> s%d\n", i, (i + 1) % n }'
}

# funnel SIZE: states that all lead to the first, each with its own action.
funnel() {
  awk -v n="$1" 'BEGIN { for (i = 0; i < n; i++) printf "state s%d\nelse -> s0 a%d\n", i, i }'
}

# fan COUNT: a start with a class for each byte, which leads to the first COUNT states of a ring.
fan() {
  awk -v count="$1" 'BEGIN {
    print "start top\nstate top"
    for (b = 0; b < 256; b++) printf "0x%02x -> s%d\n", b, b % count
  }'
}

{ echo 'start s0'; ring 1000000; echo 'end hit'; } > old
{ fan 2; printf 'state s0\nelse -> s0\nstate s1\nelse -> s1\n'; } > new
check 'many states beside many classes' 1 256 2000001 2

{ fan 1; ring 132000; echo 'end hit'; } > old
{ fan 3; ring 132000; echo 'end hit'; } > new
check 'many states and classes in both' 256 256 396001 4

# loop SIZE ACTION FIRST_EXIT: counts zero bytes. From FIRST_EXIT on, others lead to the action.
loop() {
  awk -v n="$1" -v action="$2" -v first_exit="$3" 'BEGIN {
    print "start t0\nstate dead\nelse -> dead\nstate done\nelse -> done\nend " action
    for (i = 0; i < n; i++)
      printf "state t%d\n0x00 -> t%d\nelse -> %s\n", i, (i + 1) % n, i < first_exit ? "dead" : "done"
  }'
}

for size in 8200 33000 132000; do
  { loop 600 x 0; fan 1 | sed 1d; funnel $size; } > old
  { loop 601 y 0; fan 1 | sed 1d; funnel $size; } > new
  check "an action for each of $size states" 256 256 360601 1
done

for size in 1449 1775 2048; do
  loop $size x 0 > old
  loop $((size + 1)) y 0 > new
  check "loops of $size states" 2 2 $((size * (size + 1) + 1)) 1
done

loop 1775 x 1774 > old
loop 1776 y 1775 > new
check 'an input as long as there are pairs' 2 2 $((1775 * 1776 + 4)) 3

# noisy SIZE BYTE: counts that byte, which is 0 or 1, and has its own action for each higher one.
noisy() {
  awk -v n="$1" -v counted="$2" 'BEGIN {
    print "start s0"
    for (i = 0; i < n; i++) {
      printf "state s%d\n0x%02x -> s%d\nelse -> s%d\n", i, counted, (i + 1) % n, i
      for (b = 2; b < 256; b++) printf "0x%02x -> s0 a%d_%d\n", b, counted, b
    }
  }'
}

noisy 65 0 > old
noisy 65 1 | sed 's/^state.*/&\nend hit/' > new
check 'many differences' 256 256 4225 $((4225 * 255))

awk 'BEGIN {
  print "start s0"
  for (i = 0; i < 4100; i++) {
    printf "state s%d\nelse -> s0\n", i
    for (b = 0; b < 64; b++)
      printf "0x%02x 0x%02x 0x%02x -> s0\n", b, 64 + (b + i) % 64, 128 + (b + int(i / 64)) % 64
  }
}' > old
sed 's/^state s0$/&\nend hit/' old > new
check 'many rules, with their own sets of bytes' 193 193 1 1

{ echo 'start s0'; ring 1025; } > old
{ echo 'start s0'; ring 1025; echo 'end hit'; } > new
awk 'BEGIN {
  for (i = 0; i < 1025; i++) for (j = 0; j < 1025; j++) printf "stop s%d s%d end -> - hit\n", i, j
}' > meant
check 'a long accept file' 1 1 1025 1 meant

[ "$failures" = 0 ]
