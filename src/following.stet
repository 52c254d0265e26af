// The terms that claims about a review are stated in. They rest only on what a table and an accept
// file mean, and not on the code that compares them.
import ./accepting { AcceptFile }
import ./pairs { Change, Pair }
import ./tables { Event, Table }

pub spec fn pair_after(left: Table, right: Table, input: [u8]) -> Pair {
  Pair { left: left.state_after(left.start, input), right: right.state_after(right.start, input) }
}

pub spec fn change_after(left: Table, right: Table, input: [u8], event: Event) -> Change {
  pair = pair_after(left, right, input)
  Change {
    pair,
    left_action: left.action_for(pair.left, event),
    right_action: right.action_for(pair.right, event),
  }
}

pub spec fn extended(input: [u8], event: Event) -> [u8] {
  if event is some(byte) { input + [byte] } else { input }
}

// Whether the tables give unequal actions for an event that comes after this input.
pub spec fn differs_after(left: Table, right: Table, input: [u8], event: Event) -> Bool {
  whole = extended(input, event)
  left.actions(whole)[input.size] != right.actions(whole)[input.size]
}

// Whether each byte of the input gets equal actions, or ones that the file allows.
pub spec fn is_followed(left: Table, right: Table, accepted: AcceptFile, input: [u8]) -> Bool {
  decreases input.size

  byte = input.last() else return true
  before = input[..input.size - 1]
  is_followed(left, right, accepted, before)
    and (not differs_after(left, right, before, byte)
      or accepted.says(:allow, change_after(left, right, before, byte), byte))
}

// Whether a review has to list this event after this input.
pub spec fn is_unmeant(
  left: Table,
  right: Table,
  accepted: AcceptFile,
  input: [u8],
  event: Event,
) -> Bool {
  is_followed(left, right, accepted, input)
    and differs_after(left, right, input, event)
    and not accepted.means(change_after(left, right, input, event), event)
}

// Whether, on every input, the actions differ only where the file says they may, or after a stop.
pub spec fn differ_only_as_meant(left: Table, right: Table, accepted: AcceptFile) -> Bool {
  every input: [u8] {
    every at in 0..=input.size { is_no_surprise(left, right, accepted, input, at) }
  }
}

spec fn is_no_surprise(
  left: Table,
  right: Table,
  accepted: AcceptFile,
  input: [u8],
  at: Int,
) -> Bool {
  require 0 <= at <= input.size

  left.actions(input)[at] == right.actions(input)[at]
    or accepted.means(change_after(left, right, input[..at], input.get(at)), input.get(at))
    or any earlier in 0..at { stops_at(left, right, accepted, input, earlier) }
}

spec fn stops_at(left: Table, right: Table, accepted: AcceptFile, input: [u8], at: Int) -> Bool {
  require 0 <= at < input.size

  change = change_after(left, right, input[..at], input[at])
  accepted.says(:stop, change, input[at]) and not accepted.says(:allow, change, input[at])
}

// Whether actions differ depends only on the pair that's reached, and on the event.
pub proof fn differs_by_names(left: Table, right: Table, input: [u8], event: Event) {
  spec change = change_after(left, right, input, event)
  claim differs_after(left, right, input, event)
    == (left.action_names[change.left_action] != right.action_names[change.right_action])

  left.action_at(extended(input, event), input.size)
  right.action_at(extended(input, event), input.size)
}

// If there's nothing to list, then every difference is one that the file means.
pub proof fn nothing_unmeant(left: Table, right: Table, accepted: AcceptFile) {
  require every input: [u8], event: Event { not is_unmeant(left, right, accepted, input, event) }
  claim differ_only_as_meant(left, right, accepted)

  prove every input: [u8] {
    every at in 0..=input.size { is_no_surprise(left, right, accepted, input, at) }
  } by {
    followed_until_stop(left, right, accepted, input, at)
    differs_by_names(left, right, input[..at], input.get(at))
    left.action_at(input, at)
    right.action_at(input, at)
  }
}

proof fn followed_until_stop(
  left: Table,
  right: Table,
  accepted: AcceptFile,
  input: [u8],
  at: Int,
) {
  require 0 <= at <= input.size
  require every done in 0..at {
    not is_unmeant(left, right, accepted, input[..done], input[done])
  }

  claim is_followed(left, right, accepted, input[..at])
    or any earlier in 0..at { stops_at(left, right, accepted, input, earlier) }
  decreases at

  if at > 0 { followed_until_stop(left, right, accepted, input, at - 1) }
}
