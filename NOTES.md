# Notes

## Rules that must always hold
1. Two tables are called equivalent exactly if they give the same actions on every input, including at its
   end, whatever I accept and whichever input is preferred.
2. If plain `compare` shows me a difference, the tables really differ on that input, and on no shorter one.
3. The list from `--all` or `--accept` leaves out no difference that's reached and isn't meant. Each really
   shows on its input, and on no shorter one that's followed. So if `--accept` exits with 0, then on every
   input, up to any `stop` that applies, the actions differ only where my file says they may.
4. My packed table behaves like its source, and never has more states.
5. A trace shows the same steps however the sample is cut into chunks.
6. A table with a gap, a clash or damage is refused. It's never guessed at, and it never crashes the command.
   The message for a mistake in a table or an accept file stays short, however long its words are.
7. A table or an accept file with a line break inside a comment is refused, and nothing else in a comment
   changes how either is read.
8. I never get an answer about an input that's empty only because the command had already read it.
9. `--out` gets exactly the packed table, the input that's shown or the first one of a list, with none of the
   command's messages mixed in if it exits with 0 or 1. A file is replaced whole or not at all, and never if
   it's a table or an accept file that the command reads.
10. No option that I give is silently replaced by a later one.
11. If something that a command prints can't be written, it never exits with 0 or 1.

## Other rules that a user would notice

### Comparing
- Actions are compared by name, and byte for byte, so a table that gives the same action one byte later is
  different. The names of states never matter, and no action stops the scanner, not even one named `error`.
- The end adds nothing to an input's length. A difference at the end of `ab` is two bytes long, and so is one
  on its `b`.
- Any tie between inputs that's left goes to the first in dictionary order, where bytes rank as a–z, A–Z, 0–9,
  punctuation by value, space, LF, tab, CR, and then the rest by value.

### Reviewing
- A difference at the end is listed apart from one on bytes, even with the same states and actions. It hides no
  longer input, so `allow` and `stop` mean the same for `end`.
- If only some of a difference's bytes are meant, its input ends in the first-ranked of the others.
- A line that matches something that was reached is used, even if another line matches it too or wins. If the
  tables are equivalent, every line is unused.

### Output
- `compare` prints on standard output, and `pack` on standard error. If `--out` leads to the same pipe or file,
  they use the other stream. It may lead to a terminal or /dev/null even if both streams do.
- A refusal of `--out` doesn't depend on the verdict, and comes after any mistake in the tables or the accept
  file. Its file is left alone if no difference is shown, and stays whole if later output is lost.
- A merged state keeps the name of the member that the shortest input reaches, with ties going to lower bytes.
  `shrink` lists states in that order, and doesn't keep the source's comments or named sets.

### Reading a table
- A table's file is read as packed if its first byte is 0x89, whatever its name.
- Lines may end in LF or CR LF, and are counted by LFs. A byte-order mark is skipped. The notation has no closing
  line, so a text that's cut short can be a good table.
- `start` and `set` lines may come anywhere, even among a state's rules.
- A set can't be named `start`, `set`, `state`, `else` or `end`, but a state or an action can.
- Two rules for one byte clash even if they agree, but one rule may list a byte twice.
- Only a table's first mistake is reported, even if it's in an unreachable state. One before a comment comes
  ahead of a line break in that comment. A state that's named but never declared is reported only once no line
  has another mistake and no state has a gap.
- A mistake's message shows a word or a name of over 80 bytes as its first 80 and then `...`, after any closing
  quote. Nothing else that's printed is ever cut.
