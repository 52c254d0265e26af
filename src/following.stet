// The terms that claims about a review are stated in. They rest only on what a table and an accept
// file mean, and not on the code that compares them.
import ./accepting { AcceptFile, Ruling }
import ./pairs { Change, Pair }
import ./tables { Event, Table }

pub spec fn pair_after(left: Table, right: Table, input: [u8]) -> Pair {
  Pair { left: left.state_after(left.start, input), right: right.state_after(right.start, input) }
}

pub spec fn change_after(left: Table, right: Table, input: [u8], event: Event) -> Change {
  pair = pair_after(left, right, input)
  Change {
    pair,
    left_action: left.action_for(pair.left, event),
    right_action: right.action_for(pair.right, event),
  }
}

pub spec fn extended(input: [u8], event: Event) -> [u8] {
  if event is some(byte) { input + [byte] } else { input }
}

// Whether the tables give unequal actions for an event that comes after this input.
pub spec fn differs_after(left: Table, right: Table, input: [u8], event: Event) -> Bool {
  whole = extended(input, event)
  left.actions(whole)[input.size] != right.actions(whole)[input.size]
}

// Whether each byte of the input gets equal actions, or ones that the file allows.
pub spec fn is_followed(left: Table, right: Table, accepted: AcceptFile, input: [u8]) -> Bool {
  decreases input.size

  byte = input.last() else return true
  before = input[..input.size - 1]
  is_followed(left, right, accepted, before)
    and (not differs_after(left, right, before, byte)
      or accepted.says(:allow, change_after(left, right, before, byte), byte))
}

// Whether actions differ depends only on the pair that's reached, and on the event.
pub proof fn differs_by_names(left: Table, right: Table, input: [u8], event: Event) {
  spec change = change_after(left, right, input, event)
  claim differs_after(left, right, input, event)
    == (left.action_names[change.left_action] != right.action_names[change.right_action])

  prove extended(input, event)[..input.size] == input
  left.action_at(extended(input, event), input.size)
  right.action_at(extended(input, event), input.size)
}
