// Checks that two tables agree, from the links that a search left behind. The search is tuned and
// has no proof. This check is small, and is proved to be right whatever links it's given.
//
// The `limit` is a length: the check is about all inputs that are shorter, or about all inputs if
// it's none. A link of depth d says that its two states agree on inputs that are d bytes shorter
// still. That follows by induction on the input, if the two states of each link give the same
// actions, and each byte takes them to states that are joined by links of depth d + 1 or less.
import ./joint { Joint }
import ./search { Link }
import ./tables { State }

// A tree that's joined by size is no higher than this, since states are numbered in 32 bits.
const max_height = 32

pub fn shows_agreement(joint: Joint, links: [Link], limit: Int?) -> Bool {
  claim if result {
    every input: [u8] {
      if is_under(input.size, limit) {
        joint.pairing.left.actions(input) == joint.pairing.right.actions(input)
      }
    }
  }

  if links.size != joint.state_count() { return false }
  if links.any(link => link.parent >= links.size) { return false }
  if root(links, joint.pairing.left.start, 0) != root(links, joint.right_start(), 0) {
    return false
  }

  for state in 0..links.size {
    if not check_link(joint, links, limit, State(state)) { return false }
  }

  prove every input: [u8] {
    if is_under(input.size, limit) {
      joint.pairing.left.actions(input) == joint.pairing.right.actions(input)
    }
  } by {
    starts_agree(joint, links, limit, input)
  }

  true
}

fn is_under(length: Int, limit: Int?) -> Bool {
  if limit is some(end) { length < end } else { true }
}

fn check_link(joint: Joint, links: [Link], limit: Int?, state: State) -> Bool {
  proved require is_forest(joint, links) and state < links.size
  claim if result { is_justified(joint, links, limit, state) }

  parent = links[state].parent
  depth = Int(links[state].depth)
  if parent == state or not is_under(depth, limit) { return true }
  if joint.end_action(state) != joint.end_action(parent) { return false }
  if not is_under(depth + 1, limit) { return true }
  for byte in joint.pairing.probes {
    a = joint.step(state, byte)
    b = joint.step(parent, byte)
    if a.action != b.action { return false }
    if root(links, a.next, depth + 1) != root(links, b.next, depth + 1) { return false }
  }

  true
}

// Follows the links that are no deeper than `depth`.
fn root(links: [Link], state: State, depth: Int) -> State {
  proved require state < links.size and every link in links { link.parent < links.size }
  claim result == ancestor(links, state, depth, max_height)

  var at = state
  for hops in 0..max_height {
    invariant ancestor(links, at, depth, max_height - hops)
      == ancestor(links, state, depth, max_height)

    if links[at].parent == at or links[at].depth > depth { return at }
    at = links[at].parent
  }

  at
}

// The rest of this file is the proof.

spec fn ancestor(links: [Link], state: State, depth: Int, hops: Int) -> State {
  decreases hops

  link = links.get(state) else return state
  if hops <= 0 or link.parent == state or link.depth > depth { return state }
  ancestor(links, link.parent, depth, hops - 1)
}

spec fn is_forest(joint: Joint, links: [Link]) -> Bool {
  links.size == joint.state_count() and every link in links { link.parent < links.size }
}

spec fn are_joined(links: [Link], a: State, b: State, depth: Int) -> Bool {
  ancestor(links, a, depth, max_height) == ancestor(links, b, depth, max_height)
}

spec fn steps_match(joint: Joint, links: [Link], state: State, byte: u8) -> Bool {
  require is_forest(joint, links), state < links.size

  a = joint.step(state, byte)
  b = joint.step(links[state].parent, byte)
  a.action == b.action and are_joined(links, a.next, b.next, links[state].depth + 1)
}

spec fn is_justified(joint: Joint, links: [Link], limit: Int?, state: State) -> Bool {
  require is_forest(joint, links), state < links.size

  link = links[state]
  if link.parent == state or not is_under(link.depth, limit) { return true }
  if joint.end_action(state) != joint.end_action(link.parent) { return false }
  not is_under(link.depth + 1, limit)
    or every byte in joint.pairing.probes { steps_match(joint, links, state, byte) }
}

spec fn all_are_justified(joint: Joint, links: [Link], limit: Int?) -> Bool {
  is_forest(joint, links)
    and every state in 0..links.size { is_justified(joint, links, limit, State(state)) }
}

// Whether this many bytes, after an input of `depth` bytes, are under the limit.
spec fn fits(length: Int, depth: Int, limit: Int?) -> Bool {
  if limit is some(end) { depth + length < end } else { true }
}

proof fn link_holds(joint: Joint, links: [Link], limit: Int?, input: [u8], state: State) {
  require all_are_justified(joint, links, limit), state < links.size
  require fits(input.size, links[state].depth, limit)
  claim joint.actions_from(state, input) == joint.actions_from(links[state].parent, input)
  decreases input.size * (max_height + 1)

  link = links[state]
  joint.one_step(state, input)
  joint.one_step(link.parent, input)
  if link.parent != state and not input.is_empty() {
    probe = joint.pairing.probe_for(input[0])

    // The probe takes both states into one tree, where they agree on the rest of the input.
    prove steps_match(joint, links, state, probe)
    a = joint.step(state, probe).next
    b = joint.step(link.parent, probe).next
    ancestor_agrees(joint, links, limit, input[1..], a, link.depth + 1, max_height)
    ancestor_agrees(joint, links, limit, input[1..], b, link.depth + 1, max_height)
  }
}

proof fn ancestor_agrees(
  joint: Joint,
  links: [Link],
  limit: Int?,
  input: [u8],
  state: State,
  depth: Int,
  hops: Int,
) {
  require all_are_justified(joint, links, limit), state < links.size
  require fits(input.size, depth, limit), 0 <= hops <= max_height
  claim ancestor(links, state, depth, hops) < links.size
  claim joint.actions_from(state, input)
    == joint.actions_from(ancestor(links, state, depth, hops), input)
  decreases input.size * (max_height + 1) + hops

  link = links[state]
  if hops > 0 and link.parent != state and link.depth <= depth {
    link_holds(joint, links, limit, input, state)
    ancestor_agrees(joint, links, limit, input, link.parent, depth, hops - 1)
  }
}

proof fn starts_agree(joint: Joint, links: [Link], limit: Int?, input: [u8]) {
  require all_are_justified(joint, links, limit)
  require are_joined(links, joint.pairing.left.start, joint.right_start(), 0)
  claim if fits(input.size, 0, limit) {
    joint.pairing.left.actions(input) == joint.pairing.right.actions(input)
  }

  if fits(input.size, 0, limit) {
    ancestor_agrees(joint, links, limit, input, joint.pairing.left.start, 0, max_height)
    ancestor_agrees(joint, links, limit, input, joint.right_start(), 0, max_height)
  }
}
