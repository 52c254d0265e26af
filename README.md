# scantab

scantab shows what a change to a scanner's state table really does. Many parsers read their input a byte at a
time by looking it up in a *state table*, which gives, for each state and each byte, the next state and an action
such as "a number ends here". Contributors tune these tables by hand, and a reviewer can't tell from the diff
whether some input is now read differently.

Give scantab the table from before the change and the one from after it. It either proves that they give the same
actions on every input, or shows a shortest input on which they differ. It can also list every difference that you
didn't mean, shrink a table without changing what it does, and trace a sample through one.

## Reviewing a change

Run all of this page's examples from the project's top folder. First build the command:

    $ stet build -o tmp/scantab
    $ export PATH="$PWD/tmp:$PATH"

examples/numbers.table scans numbers such as `-1.5e3`, and is written in [the notation](#the-notation) below. A
contributor sends examples/signed.table, which is meant to allow a leading `+` and to rename the action `begin`
to `open`. Ask for all of the differences:

    $ scantab compare examples/numbers.table examples/signed.table --all
    different: a shortest input that shows it is "0" (1 byte)
    on its last byte, '0':
      examples/numbers.table:10: state between gives begin
      examples/signed.table:10: state between gives open
      allow between between '-' '0'..'9' -> begin open
    different: a shortest input that shows it is "+" (1 byte)
    on its last byte, '+':
      examples/numbers.table:12: state between gives error
      examples/signed.table:9: state between gives open
      allow between between '+' -> error open
    2 differences

Both are meant. But each input is followed only until its actions first differ, so a meant change can hide an
accidental one. To look further, paste each entry's last line into an *accept file*, and edit it as you like. This
one is ready:

    $ cat examples/signed.accept
    allow * * 0x00..0xff -> begin open      # Only a new name.
    stop between between '+' -> error open  # New syntax.

Both lines accept a difference. After `allow`, comparing goes on, but **nothing after a `stop` is checked.** Here
that's all that follows a leading `+`, so try such inputs with `trace`. Now the review shows what the new name was
hiding:

    $ scantab compare examples/numbers.table examples/signed.table --accept examples/signed.accept
    different: a shortest input that shows it is "0.0" (3 bytes)
    at its end:
      examples/numbers.table:45: state fraction gives emit_float
      examples/signed.table:40: state fraction gives no action
      allow fraction fraction end -> emit_float -
    1 difference

That one is a mistake: the contributor lost the line `end emit_float`. examples/mended.table has it back, and
passes the review:

    $ scantab compare examples/numbers.table examples/mended.table --accept examples/signed.accept
    accepted: every difference that was reached is meant

`compare` exits with 0 if the tables are equivalent or every difference is accepted, with 1 if it shows a
difference, and with 2 if a table, a file or an option is bad.

## The other commands

**Plain `compare`** suits a change that should make no difference. It proves that, or shows one shortest input.
`--out FILE` saves that input, ready to be traced.

    $ scantab compare examples/numbers.table examples/tuned.table
    equivalent: the actions match on every input, including at its end
    $ scantab compare examples/numbers.table examples/overtuned.table
    different: a shortest input that shows it is "0e++" (4 bytes)
    on its last byte, '+':
      examples/numbers.table: state e_sign gives error
      examples/overtuned.table: state e gives no action

**`shrink`** prints the smallest table that behaves the same, with comments on what was merged or dropped.

    $ scantab shrink examples/tuned.table | grep '#'
    # No input reaches hex.
    state one_digit  # Also stands for two_digits integer.

**`pack`** saves that table in a compact binary form, which every command can read.

    $ scantab pack examples/tuned.table --out tmp/numbers.packed
    packed 13 states into 10 (2 merged, 1 unreachable) and 8 byte classes, in 223 bytes

**`trace`** feeds a file or standard input through a table, and prints each byte's offset, step and action.
`--chunk N` cuts the sample into chunks of N bytes, and `--actions` prints only the actions.

    $ printf '1.5' | scantab trace examples/numbers.table --chunk 2
    # chunk 1 starts in between
    0 '1' between -> integer begin
    1 '.' integer -> point
    # chunk 2 starts in point
    2 '5' point -> fraction
    3 end fraction emit_float

## The notation

    set digit = '0'..'9'              # Names some bytes, for the lines below it.
    start text                        # The state that every input starts in.

    state text
      digit      -> number  begin     # BYTES -> NEXT_STATE ACTION
      else       -> text              # Every byte that has no other rule. An action is optional.

    state number
      digit "._" -> number
      else       -> text    finish
      end finish                      # The action if the input ends here. This is optional too.

BYTES is one or more of: a byte (`'a'`, `'\n'`, `0x80`), a range (`'a'..'z'`), any byte of a string
(`"+-"`), or a set's name. Quotes hold printable ASCII, and the escapes `\n \r \t \\ \' \" \x80`. A name
has ASCII letters, digits and underscores, and doesn't start with a digit. Each state needs exactly one
rule for every byte, so the order of its rules never matters. A string has no ranges, so `"a-z"` is three
bytes, and gets no warning.

## What is proved, and what is only tested

You can rely on a verdict, a list of differences, or a shrunk or packed table, for the tables as they were read.
That a file is read as it was written, and the wording of what's printed, are mostly only tested.

### Checked on every run
The search for one difference and the shrinking have no proofs of their own. Instead, their answers are checked
before anything is printed or saved, by checks that are proved never to pass a wrong one. If one failed, the
command would panic and exit with 101.
- Tables that are called equivalent give the same actions on every input, including at its end.
- Tables that plain `compare` calls different do differ on the input that's shown, and on no shorter one.
- No difference lies at or beyond a pair of states that `--all` skips.
- A packed or shrunk table, read back from its finished bytes, behaves like its source and has no more
  states.

### Proved for all inputs
- **Verdicts.** Plain `compare` ends with 0 only after printing that the two files' tables are equivalent, and
  with 1 only after reporting a checked difference. So preferring text can't change a verdict.
- **Lists.** `--all` and `--accept` follow each input until its actions differ in a way that no `allow` line
  matches. They find all of the differences on the way that you haven't accepted, and no others, each with the
  shortest such input, and print an entry for each.
- **Accepting.** If `--accept` ends with 0, then on every input, up to any `stop` that applies, the actions differ
  only where a line that was read from the file matches. The closing line says `equivalent` exactly if the tables
  are, whatever is accepted.
- **Reports.** Plain `compare`'s report opens with its input. The states and actions that it looks up are the ones
  where the tables first part on that input, each paired with its own file's name.
- **Traces.** The tracer writes the lines that the table's steps call for, and feeding it a sample in parts gives
  the same text as feeding it whole. Scanning in chunks gives the actions of the whole input.
- **Files.** Each table is read from all of its file. `shrink` prints, and `pack` saves, only a checked table.
  Plain `compare` gives `--out` the input that it reports.
- **Reading.** No file's contents can make the reader of a text, a packed table or an accept file panic or loop
  forever, though a large one can still run out of memory.
- **Gaps and clashes.** If a text is accepted, the rules that were read from it give each state exactly one step
  for every byte, and the table has that step. A rule has all of the bytes of the ranges, strings and sets that
  were read for it, and no others, and only a state's own `else` fills its gaps.
- **Line breaks.** A table's text or an accept file is refused if a line holds one of the line breaks that
  [a comment](#comments) can't, in a comment or anywhere else.
- **Messages.** What's said about a mistake, after the file's name and line, never has more than 3,000 bytes.
- **Pipes and `--out`.** No pipe is read as two inputs, and `--out` never overwrites a table or an accept file
  that was read. Both rest on asking the system first, so they don't hold if another program moves files during
  the run. If a command saves to `--out`, its verdict, list or summary goes only to a stream that was found not to
  lead there.
- **Lost output.** If a write fails for a verdict, a list, a table, a trace, a summary or the help, the command
  never ends with 0 or 1.

### Only tested
Most tests compare with a plain model on random tables, some with rules for any of the 256 bytes. They write those
tables in all of the ways that the notation allows, and pack them with a second, plain writer.
- **Reading.** Each table and each accept line is read as it was written, and a good table is never refused. That
  covers going through the lines, turning their characters into ranges, strings and sets, reading `start`, `set`
  and `end` lines, and letting a comment hold all other bytes.
- **Mistakes.** A damaged packed table is refused, and each mistake gets the right message and line. Words and
  names are cut at just 80 bytes, and lists of bytes aren't.
- **Always an answer.** The checks above always pass, and nothing else panics.
- **Ties.** The right one of several shortest inputs is shown, and it's a text whenever there's one among them.
  That includes which bytes are text.
- **Wording.** Inputs and bytes are spelled correctly, and what a report looks up is put into the right words. All
  that a list's entry says is only tested, including its input as it's printed and the `allow` line that you paste.
- **Lists.** The differences are in order, none is listed twice, and the right accept lines are called unused.
- **Shrinking.** A shrunk table has the fewest states and byte classes, and the right names and comments.
  Equivalent tables pack alike.
- **The command.** The command line is read correctly, and `trace` reads and prints all of its sample. The saved
  bytes are written, and a file is replaced whole or not at all. Trouble gets the right exit code, including 141
  for a closed pipe.
- **Pipes and `--out`.** A shared pipe is refused before anything is read, and other inputs aren't refused. Where
  a stream leads is found correctly, and just the right uses of `--out` are refused.
- **Memory.** A review stays within the worst case below, which slow/memory.sh measures.

## The finer rules

### Which input is shown
Of the shortest inputs that show a difference, plain `compare` prefers one that you can type. An input is *text*
if each of its bytes is printable ASCII (0x20 to 0x7e), a tab, an LF or a CR, so the empty input is text too.
Other bytes are shown only if no text of that length shows a difference, though a longer one still may. A longer
text never replaces a shortest input, and gets no line of its own. `--all` and `--accept` don't prefer text, so
their first input can be another than plain `compare`'s.

### Lists and accept files
`--all` lists each pair of states with each pair of unequal actions that they give, shortest input first.
`--accept` implies `--all`. With either, `--out` saves the first listed input.

A line is `allow` or `stop`, and then `BEFORE_STATE AFTER_STATE BYTES -> BEFORE_ACTION AFTER_ACTION`. A
state may be `*`, for any, and `-` is no action. BYTES is as in a table, without named sets, or is `end`
alone. Blanks, comments and line endings are as in a table too. What a line matches isn't listed.
- After `allow`, each table takes its own step, and comparing goes on.
- After `stop`, neither the rest of that input nor its end is checked. The `accepted` line doesn't say that a
  `stop` applied.
- Where both match, `allow` wins. The order of lines never matters.
- A line that matches nothing that was reached is shown after the list as `unused: FILE:LINE`, which doesn't
  change the exit code.
- A malformed line, a state that its table lacks, or two equal actions exits with 2.

### Packed tables
The packed form is described at the top of src/packed.stet, and equivalent tables pack to the same bytes. It has a
step for every state and byte class, so that a scanner can index it, and so it can be larger than the text: about
15 times, for a sparse table with 256 classes.

The names of states aren't packed. In every command, and in an accept file, they're `packed_0`, `packed_1` and
so on, in `shrink`'s order. **Such a name is only a position in one packed table.** Once the table is changed
and packed again, it can mean another state, and an accept line that uses it gets no warning. The same goes for
packing a text whose own states have such names, as one that `shrink` printed from a packed table does.

### Comments
A comment can't hold a line break, since an editor could show the rest as a rule. That means CR, VT
(0x0b), FF (0x0c), and U+0085, U+2028 or U+2029 in UTF-8, though one CR just before an LF or at the end
of the file ends its line. It may hold all other bytes, UTF-8 or not. So other characters that change how
text is shown, such as terminal escapes and right-to-left marks, aren't refused in a comment.

### Pipes
Any input can be a pipe. But a pipe can be read only once, so if two of a command's inputs are the same
one, by whatever names, it refuses before reading any. `--out` can be a pipe too, but it's refused if standard
output and standard error both lead to its pipe or file, as with `--out /dev/stdout > saved 2>&1`.

With `--out /dev/stdout`, `compare` can be piped into `trace`, and the verdict goes to standard error. Equivalent
tables send nothing down that pipe, and `trace` then traces the empty input.

### Exit codes and options
A bad table, file or option exits with 2, and running out of memory with 102. Output that can't be written ends
a command with 2 as well, but a closed pipe on standard output ends it with 141.

`--accept`, `--out` (or `-o`), `--chunk` and `--all` are each refused if they're given twice, even with the same
value, before anything is read. A second `--actions` replaces nothing, so it's accepted.

## Time and memory

Plain comparing and shrinking take time and memory that are close to linear in states × byte classes. On
one core, two random tables of 1,000,000 states (120 MB of text each) were compared in 8 s and 550 MB,
mostly spent reading them. With all 256 classes, a table of 1,000,000 states (40 MB of text) took 4 GB to
compare with itself, and 7 GB to pack. If the first input that's found isn't text, looking for one takes a
second search, which added under 2 s to such a table's 6 s. A trace holds the lines for at most 64 KB of its
sample at a time, and with `--actions` ran at 170 MB/s.

**With `--all` or `--accept`,** equivalent tables take about as long as with plain `compare`. Otherwise it visits
each pair of states that's reached, and soon starts to skip those that no input tells apart. If only actions were
changed, that's one pair for each state: three changes among 1,000,000 states were listed in 8 s and 700 MB,
nearly all spent reading the two tables (120 MB each).

**The worst case** for tables of m and n states is m × n pairs, even if the list is short, as when they
count the same bytes in loops of different lengths. Changing one rule's next state can bring it on, and
`--all` has no limit or warning. Time then grows as m × n × 256. Loops of 10,007 and 10,009 states, which make
100 million pairs, took 21 s and 3.4 GB. Printing takes time for each byte of each listed input, which can be up
to m × n bytes long, but holds only one at a time.

**To size a machine,** take the memory that plain `compare` needs for the same tables. For any two tables,
`--all` adds at most 10 MB, and:

| Bytes | For each |
|-:|-|
| 60 | pair of states that's reached |
| 250 | difference that's reached, accepted or not, of which a pair can have 257 |
| 200 | state, rule and action of either table |
| 20 | step of either table, which has one for each of its states and each of its own byte classes |
| 8 | byte of the longest entry in the list, where a byte of the input can take four |

A table's byte classes are the groups of bytes that none of its rules tells apart, so it has up to 256.
`--accept` also adds up to 500 bytes for each line of its file, 8 for each byte of the `unused` lines, and twice
the size of the three files.

So a million states of one class, beside three states of 256 classes, with 2 million pairs, add at most 560 MB.
They took 200 MB in all, as plain `compare` did. Two tables of a million states and 256 classes add at most
11.3 GB, and went from 4.2 GB to 8.9 GB.
