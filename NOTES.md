# Notes

## Open questions about the spec
- **Do actions have to match byte for byte?** We say yes. A table that gives the same action one byte
  later is different, because a parser uses the position of an action to cut out its token. This is
  the stricter reading, so it never hides a change.
- **Is the end of the input counted in an input's length?** We say no. A difference at the end of `ab`
  is two bytes long, and so is one on its `b`.
- **Does any action stop the scanner?** We say no, not even one named `error`. A table that gives up
  goes to a state that it never leaves.

## Rules that must always hold
1. If I'm told that two tables are equivalent, they give the same actions on every input, including
   at its end.
2. If I'm shown a difference, the tables really differ on that input, and on no shorter one.
3. My packed table behaves like its source, and never has more states.
4. A trace shows the same steps however the sample is cut into chunks.
5. A table with a gap, a clash or damage is refused with a message. It's never guessed at, and it
   never crashes the command.
