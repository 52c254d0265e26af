# Notes

## Open question
- Should `trace --actions --actions` be refused, as `--all --all` is? It's the one option that the ticket "Five
  faults" doesn't list, and a second one replaces nothing, so today it's accepted.

## Rules that must always hold
1. If I'm told that two tables are equivalent, they give the same actions on every input, including
   at its end, whatever I accept.
2. If plain `compare` shows me a difference, the tables really differ on that input, and on no shorter one.
3. My packed table behaves like its source, and never has more states.
4. A trace shows the same steps however the sample is cut into chunks.
5. A table with a gap, a clash or damage is refused with a message. It's never guessed at, and it
   never crashes the command.
6. A table or an accept file with a line break inside a comment is refused, and nothing else in a
   comment changes how either is read.
7. I never get an answer about an input that's empty only because the command had already read it.
8. However long the words of a table or an accept file are, the message for its mistake stays short.
9. If `--accept` exits with 0, then on every input, up to any `stop` that applies, the actions differ
   only where my file says they may.
10. The list from `--all` or `--accept` leaves out no difference that's reached and isn't meant. Each
    really shows on its input, and on no shorter one that's followed.
11. Preferring text never changes whether two tables are called equivalent or different.
12. `--out` saves exactly the input that's shown, or the first one of a list.
13. If a command saves to `--out` and exits with 0 or 1, what's there has none of its messages mixed in.
14. No option that I give is silently replaced by a later one.
15. If something that a command prints can't be written, it never exits with 0 or 1.

## Other rules that a user would notice
- Actions are compared by name. The names of states never matter.
- Actions have to match byte for byte. A table that gives the same action one byte later is different.
- The end adds nothing to an input's length. A difference at the end of `ab` is two bytes long, and so
  is one on its `b`.
- No action stops the scanner, not even one named `error`.
- Of several shortest inputs, plain `compare` shows the first that's text, or the first of all if none is.
  `--all` and `--accept` show the first of all, text or not.
- Inputs of one length are in dictionary order, where bytes rank as a–z, A–Z, 0–9, punctuation by value,
  space, LF, tab, CR, and then the rest by value.
- An input is followed past a byte only if the actions match there or an `allow` line does. A difference
  at an input's end hides no longer input, so `allow` and `stop` mean the same for `end`.
- A difference at the end is listed apart from one on bytes, even with the same states and actions.
- If only some of a difference's bytes are meant, its input ends in the first-ranked of the others.
- A line that matches something that was reached is used, even if another line matches it too or wins.
  If the tables are equivalent, every line is unused.
- `compare --out` leaves its file alone when no difference is shown.
- `--out` is refused if it names a table or an accept file that the command reads, though their own
  mistakes are reported first. A file is replaced whole or not at all.
- `compare` prints its verdict or list on standard output, and `pack` its summary on standard error. If
  `--out` leads to the same pipe or file, they use the other stream, so that it gets only the saved bytes.
- If both streams lead there, `--out` is refused, whatever the verdict would be, unless it's a terminal or
  /dev/null. Mistakes in the tables or the accept file are reported first.
- Output that can't be written ends a command with 2, but a closed pipe on standard output ends it with 141.
  What was already saved to `--out` stays, whole.
- A merged state keeps the name of the member that the shortest input reaches, with ties going to lower
  bytes. `shrink` lists states in that order, and doesn't keep the source's comments or named sets.
- A packed table has a step for every state and byte class, so that a scanner can index it, even where
  that makes it larger than its text.
- The notation has no closing line, so a text that's cut short can be a good table.
- A table's file is read as packed if its first byte is 0x89, whatever its name.
- Only one of a table's mistakes is reported. It's the first, except that a state that's named but never
  declared is reported only once no line has another mistake and no state has a gap.
- Unreachable states have to be free of mistakes too.
- A mistake's message shows a word or a name of over 80 bytes as its first 80 and then `...`, after any
  closing quote. File names, lists of bytes, and names in any other output are never cut.
- Two rules for one byte clash even if they agree, but one rule may list a byte twice.
- `start` and `set` lines may come anywhere, even among a state's rules.
- A set can't be named `start`, `set`, `state`, `else` or `end`, but a state or an action can.
- Lines may end in LF or CR LF, and the last in CR. They're counted by LFs. A byte-order mark is skipped.
- If a line has a mistake before its comment, that's reported and not a line break in the comment.
