# Reviews

## 2027-01-08, at 76aebea
I found no wrong verdict, list, trace, or shrunk or packed table, and no panic. One exit code breaks NOTES.md.

### What I tried
- 8,212 random pairs of tables, against a model that was written for this review. They had copied states,
  keywords as names, edge bytes, CR LF and comments that look like rules. I checked the whole output of
  `compare`, `--all`, `--accept` and `trace`, the saved input, and that `shrink` and `pack` give the smallest table.
- Packed tables that were cut short, doubled or had a bit flipped, also with the checksum mended. Damaged texts.
- Links, pipes, sockets, a terminal, closed and full streams, a save that fails, a table that's replaced in
  use, commands piped into each other, and a trace that's appended to its own sample.
- A million states, each with its own set of bytes: 18 s to compare, 14 s to pack and 24 s to shrink.

### Bug (minor): `pack` exits with 0 when its summary can't be written

    scantab pack examples/numbers.table --out saved 2> /dev/full

It should exit with 2, since NOTES.md says "Output that can't be written ends a command with 2", and it does
when the same summary is lost on standard output. It exits with 0. The saved table is whole and right.

### For the owner to decide
1. **Should a longer text beat a shorter input that can't be typed?** This is NOTES.md's open question.
   Compare the table below with a copy that lacks its last line. You get `"\x00"`, and no hint that `"0a"`
   shows the difference too. The ticket's words call for `"0a"`, but SPEC.md's "shortest" calls for `"\x00"`.

       start top
       state top
         0x00 -> bad
         '0' -> number
         else -> top
       state number
         'a' -> bad
         else -> number
       state bad
         else -> bad
         end error

2. **Should `--all` warn, or stop at a limit?** README.md gives its worst case, but changing one rule's next
   state is enough to get there. Make two tables with this, one with `x=0` and one with `x=1`:

       awk -v n=20011 -v x=0 'BEGIN { print "start s0"; for (i = 0; i < n; i++)
         printf "state s%d\n\"a\" -> s%d\nelse -> s%d\n", i, i ? 2 * i % n : x, (i + 1) % n
         print "end hit" }'

   They have 800 KB each, and plain `compare` takes 0.04 s. `--all` had printed nothing, and held 5 GB, when I
   stopped it after 60 s. With `n=5003`, it took 9 s and 860 MB to list 10,004 differences.
3. **Should `--out` be refused if both streams lead to it?** NOTES.md promises it only the saved bytes, but
   then there's no other stream for the words. With `--out /dev/stdout > saved 2>&1`, `pack` exits with 0 and
   leaves a table that's refused for its checksum, and `compare` leaves its verdict after the input.
4. **Should a second `--accept` be read, or refused?** With `--accept a --accept b`, `a` is ignored without a
   word, so its meant differences are listed. A second `--out` replaces the first in the same way.
5. **Should `accepted` say that a `stop` was used?** As README.md warns, a wrong action behind a `stop` passes
   with exit code 0. The closing line is the same as if every input had been compared.

I also tried these, which are settled by earlier tickets and behave as documented: a text that's cut short can
be a good table, a comment can hold terminal escapes, and an old `--out` file stays if no difference is shown.
