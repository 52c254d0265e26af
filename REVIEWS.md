# Reviews

## 2027-01-08, at 76aebea
I found no wrong verdict, list, trace, or shrunk or packed table, and no panic. One exit code breaks NOTES.md.

### What I tried
- 8,212 random pairs of tables, against a model that was written for this review. They had copied states,
  keywords as names, edge bytes, CR LF and comments that look like rules. I checked the whole output of
  `compare`, `--all`, `--accept` and `trace`, the saved input, and that `shrink` and `pack` give the smallest table.
- Packed tables that were cut short, doubled or had a bit flipped, also with the checksum mended. Damaged texts.
- Links, pipes, sockets, a terminal, closed and full streams, a save that fails, a table that's replaced in
  use, commands piped into each other, and a trace that's appended to its own sample.
- A million states, each with its own set of bytes: 18 s to compare, 14 s to pack and 24 s to shrink.

### Bug (minor): `pack` exits with 0 when its summary can't be written

    scantab pack examples/numbers.table --out saved 2> /dev/full

It should exit with 2, since NOTES.md says "Output that can't be written ends a command with 2", and it does
when the same summary is lost on standard output. It exits with 0. The saved table is whole and right.

### For the owner to decide
1. **Should a longer text beat a shorter input that can't be typed?** This is NOTES.md's open question.
   Compare the table below with a copy that lacks its last line. You get `"\x00"`, and no hint that `"0a"`
   shows the difference too. The ticket's words call for `"0a"`, but SPEC.md's "shortest" calls for `"\x00"`.

       start top
       state top
         0x00 -> bad
         '0' -> number
         else -> top
       state number
         'a' -> bad
         else -> number
       state bad
         else -> bad
         end error

2. **Should `--all` warn, or stop at a limit?** README.md gives its worst case, but changing one rule's next
   state is enough to get there. Make two tables with this, one with `x=0` and one with `x=1`:

       awk -v n=20011 -v x=0 'BEGIN { print "start s0"; for (i = 0; i < n; i++)
         printf "state s%d\n\"a\" -> s%d\nelse -> s%d\n", i, i ? 2 * i % n : x, (i + 1) % n
         print "end hit" }'

   They have 800 KB each, and plain `compare` takes 0.04 s. `--all` had printed nothing, and held 5 GB, when I
   stopped it after 60 s. With `n=5003`, it took 9 s and 860 MB to list 10,004 differences.
3. **Should `--out` be refused if both streams lead to it?** NOTES.md promises it only the saved bytes, but
   then there's no other stream for the words. With `--out /dev/stdout > saved 2>&1`, `pack` exits with 0 and
   leaves a table that's refused for its checksum, and `compare` leaves its verdict after the input.
4. **Should a second `--accept` be read, or refused?** With `--accept a --accept b`, `a` is ignored without a
   word, so its meant differences are listed. A second `--out` replaces the first in the same way.
5. **Should `accepted` say that a `stop` was used?** As README.md warns, a wrong action behind a `stop` passes
   with exit code 0. The closing line is the same as if every input had been compared.

I also tried these, which are settled by earlier tickets and behave as documented: a text that's cut short can
be a good table, a comment can hold terminal escapes, and an old `--out` file stays if no difference is shown.

## 2027-01-08, at 928b268
This looked where the review above didn't. I found no wrong verdict, list, trace or table either, and no lost
data. There are three bugs, of which two are minor. The bug and the questions above still stand.

### What I tried
- 1,453 pairs of keyword scanners with up to about 770 states, against a new model. Keywords were added, dropped
  or given other actions. I pasted each list back as `allow` and `stop` lines until the change was accepted, and
  read each packed table by indexing it as src/packed.stet describes.
- README.md's review from start to end, misused options, odd file names, the wrong kind of file, and rules that
  are written as in other notations.
- Pipes that stall for 75 s or don't block, signals, a kill during a save, eight saves to one file at once,
  limits on memory and file size, and a sample of 4.3 GB.

### Bug 1: `--all` can take 50 times the extra memory that README.md gives as its worst case

    awk 'BEGIN { print "start s0"; n = 1000000
      for (i = 0; i < n; i++) printf "state s%d\nelse -> s%d\n", i, (i + 1) % n
      print "end hit" }' > large
    awk 'BEGIN { print "start top\nstate top"
      for (b = 0; b < 256; b++) printf "0x%02x -> s%d\n", b, b % 2
      print "state s0\nelse -> s0\nstate s1\nelse -> s1" }' > small
    scantab compare large small --all

Plain `compare` takes 196 MB. There are 2,000,001 pairs and 2 differences, so by README.md's "about 40 bytes for
each pair", `--all` should add about 80 MB. Its ticket asked README.md for the worst case, and a user would size
a machine by it. It adds 4.3 GB. Two tables of a million states and 256 classes, with 3 million pairs and 4
differences, went from 4.2 GB to 12.9 GB in the same way.

### Bug 2 (minor): a later mistake is reported ahead of a misspelled state

    start a
    state a
      else -> typo
    state b
      "x" -> a

`shrink` should report line 3, "there's no state named typo", since NOTES.md says "Only a table's first mistake
is reported". It reports the gap on line 4, and line 3 only once that's mended. The table is refused either way.

### Bug 3 (minor): `scantab --help > /dev/full` exits with 101
It should exit with 2, since NOTES.md says "Output that can't be written ends a command with 2". README.md gives
101 only for a panic.

### For the owner to decide
1. **Should an accept file that names a packed table's states get a warning?** Packing numbers the states anew,
   as NOTES.md says. If the text calls them s0, s1 and so on too, its accept file is still read, but means other
   states. Take this as `old`, a copy without its last line as `new`, and accept `allow s1 s1 end -> emit -`.
   The texts exit with 1, and list the lost `emit` in s2. Packed, they print `accepted` and exit with 0.

       start s0
       state s0
         'a' -> s1
         '0' -> s2
         else -> s0
       state s1
         else -> s1
         end emit
       state s2
         else -> s2
         end emit

2. **Should `"a-z"` get a warning?** As documented, it's three bytes, though a contributor who knows regular
   expressions would mean 26. An `else` takes the other letters without a word.
3. **Should README.md warn about piping `compare --out /dev/stdout` into `trace`?** If the tables are
   equivalent, no input is sent, and `trace` prints `0 end between` for examples/numbers.table and exits with 0.
   It's the same trace as for a difference on the empty input. The verdict on standard error tells them apart.
