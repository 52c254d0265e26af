// The words that a reviewer reads. Each public text is made of whole lines, ready to print.
import printf
import ./line_numbers { Lines }
import ./reviews { Difference, Review }
import ./shrinking { Shrunk }
import ./spelling
import ./tables { Event, State, Table }
import ./verdicts

pub const equivalent = "equivalent: the actions match on every input, including at its end\n"

const accepted = "accepted: every difference that was reached is meant\n"

// A table and the file that it was read from. A packed one has no lines, and nor has one that
// was loaded without them.
pub data Source { name: Text, table: Table, lines: Lines? }

// An action that a table gave, and the state that it was in.
type Reaction { state: Text, action: Text }

// Describes a shortest input on which two tables differ.
pub fn difference(input: [u8], left: Source, right: Source) -> Text {
  proved require verdicts.is_shortest_difference(left.table, right.table, input)

  // The report opens with all of this input, and no other.
  claim result.starts_with(
    "different: a shortest input that shows it is {spelling.of_bytes(input)}"
  )

  // Each name goes with what its own table does where the two part.
  claim any parting_offset(shown, a, b) returned at {
    (shown == input and a == left.table and b == right.table)
      and has_side(left, input, at)
      and has_side(right, input, at)
  }

  at = parting_offset(input, left.table, right.table)
  heading(input, input.get(at))
    + side(left.name, reaction(left.table, input, at))
    + side(right.name, reaction(right.table, input, at))
}

fn heading(input: [u8], shown_on: Event) -> Text {
  size = input.size.with_noun("byte", "bytes")
  place = match shown_on {
    some(byte) => "on its last byte, {spelling.of_byte(byte)}"
    none => "at its end"
  }

  "different: a shortest input that shows it is {spelling.of_bytes(input)} ({size})\n{place}:\n"
}

// Whether a line was written that gives the file's name to its table's reaction at this offset.
spec fn has_side(source: Source, input: [u8], at: Size) -> Bool {
  any reaction(asked, fed, offset) returned given {
    asked == source.table and fed == input and offset == at and side(source.name, given) called
  }
}

// Returns where the tables' actions first differ. Since they agree on every shorter input, that's
// either on this one's last byte or at its end.
fn parting_offset(input: [u8], left: Table, right: Table) -> Size {
  proved require verdicts.is_shortest_difference(left, right, input)
  claim input.size - 1 <= result <= input.size
  claim left.actions(input)[result] != right.actions(input)[result]
  claim every at in 0..result { left.actions(input)[at] == right.actions(input)[at] }

  prove every at in 0..input.size - 1 { left.actions(input)[at] == right.actions(input)[at] } by {
    spec shorter = input[..input.size - 1]
    left.action_at(shorter, at)
    right.action_at(shorter, at)
  }

  last = Size.of(input.size - 1) else return 0
  if reaction(left, input, last).action != reaction(right, input, last).action {
    last
  } else {
    input.size
  }
}

// Returns what the table does with the byte at this offset, or at the end if there's none.
fn reaction(source: Table, input: [u8], at: Size) -> Reaction {
  require at <= input.size
  claim result.state == source.state_names[source.state_after(source.start, input[..at])]
  claim result.action == source.actions(input)[at]

  proof source.action_at(input, at)
  var state = source.start
  for done, byte in input[..at] {
    invariant state == source.state_after(source.start, input[..done])

    state = source.step(state, byte).next
  }

  reaction_to(source, state, input.get(at))
}

fn reaction_to(source: Table, state: State, event: Event) -> Reaction {
  action = source.action_for(state, event)
  Reaction { state: source.state_names[state], action: source.action_names[action] }
}

fn side(file_name: Str, given: Reaction) -> Text {
  action = if given.action.is_empty() { "no action" } else { given.action[..] }
  "  {printf.replace_control_chars(file_name)}: state {given.state} gives {action}\n"
}

// Describes one of a review's differences, and gives the line that would accept it.
pub fn listed(input: [u8], found: Difference, left: Source, right: Source) -> Text {
  pair = found.change.pair
  before = reaction_to(left.table, pair.left, found.shown_on)
  after = reaction_to(right.table, pair.right, found.shown_on)
  events = if found.shown_on is none { "end" } else { spelling.of_set(found.events.bytes) }
  actions = "{name_or_dash(before.action)} {name_or_dash(after.action)}"
  heading(input, found.shown_on)
    + side(left.place_of(pair.left, found.shown_on), before)
    + side(right.place_of(pair.right, found.shown_on), after)
    + "  allow {before.state} {after.state} {events} -> {actions}\n"
}

fn name_or_dash(action: Str) -> Str {
  if action.is_empty() { "-" } else { action }
}

// Returns FILE:LINE, or just FILE for a packed table.
fn Source.place_of(self, state: State, event: Event) -> Text {
  lines = @lines else return @name
  "{@name}:{lines.number_for(state, event)}"
}

// Returns the line that comes after a review's differences.
pub fn closing(review: Review) -> Text {
  claim (result == equivalent) == review.is_equivalent

  if review.is_equivalent { return equivalent }
  if review.differences.is_empty() { return accepted }
  "{review.differences.size.with_noun("difference", "differences")}\n"
}

pub fn unused(file_name: Str, line_numbers: [Int]) -> Text {
  name = printf.replace_control_chars(file_name)
  line_numbers.map(number => "unused: {name}:{number}\n").join("")
}

// Says how much packing saved.
pub fn packing(shrunk: Shrunk, packed_size: Size) -> Text {
  before = shrunk.homes.size
  after = shrunk.smallest.state_count()
  unreachable = shrunk.homes.count(home => home is none)
  states = "{before.with_noun("state", "states")} into {after.with_commas()}"
  merged = before - unreachable - after
  savings = "{merged.with_commas()} merged, {unreachable.with_commas()} unreachable"
  classes = shrunk.smallest.class_count.with_noun("byte class", "byte classes")
  "packed {states} ({savings}) and {classes}, in {packed_size.with_commas()} bytes\n"
}
