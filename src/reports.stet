// The words that a reviewer reads.
import printf
import ./shrinking { Shrunk }
import ./spelling
import ./tables { Table }

pub const equivalent = "equivalent: the actions match on every input, including at its end\n"

// An action that a table gave, and the state that it was in.
type Reaction { state: Text, action: Text }

// Describes a shortest input on which two tables differ. Since no shorter one does, they part
// either on its last byte or at its end.
pub fn difference(input: [u8], left_name: Str, left: Table, right_name: Str, right: Table) -> Text {
  size = input.size.with_noun("byte", "bytes")
  var text = "different: a shortest input that shows it is {spelling.of_bytes(input)} ({size})\n"
  var at = input.size
  if input.last() is some(byte)
      and reaction(left, input, at - 1).action != reaction(right, input, at - 1).action {
    at -= 1
    text.add("on its last byte, {spelling.of_byte(byte)}:\n")
  } else {
    text.add("at its end:\n")
  }

  "{text}{side(left_name, reaction(left, input, at))}{side(right_name, reaction(right, input, at))}"
}

// Returns what the table does with the byte at this offset, or at the end if there's none.
fn reaction(source: Table, input: [u8], at: Int) -> Reaction {
  var state = source.start
  for byte in input[..at] { state = source.step(state, byte).next }
  action = if input.get(at) is some(byte) {
    source.step(state, byte).action
  } else {
    source.end_actions[state]
  }

  Reaction { state: source.state_names[state], action: source.action_names[action] }
}

fn side(file_name: Str, given: Reaction) -> Text {
  action = if given.action.is_empty() { "no action" } else { given.action[..] }
  "  {printf.replace_control_chars(file_name)}: state {given.state} gives {action}\n"
}

// Says how much packing saved.
pub fn packing(shrunk: Shrunk, packed_size: Size) -> Text {
  before = shrunk.homes.size
  after = shrunk.smallest.state_count()
  unreachable = shrunk.homes.count(home => home is none)
  states = "{before.with_noun("state", "states")} into {after.with_commas()}"
  merged = before - unreachable - after
  savings = "{merged.with_commas()} merged, {unreachable.with_commas()} unreachable"
  classes = shrunk.smallest.class_count.with_noun("byte class", "byte classes")
  "packed {states} ({savings}) and {classes}, in {packed_size.with_commas()} bytes"
}
