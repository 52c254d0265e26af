// Looks for a shortest input on which two tables differ, by exploring pairs of states breadth
// first.
//
// This is Hopcroft and Karp's method. The two states of each pair are linked in a union-find
// forest, and a pair whose states are already in one tree is skipped: any input that tells them
// apart also tells apart an earlier pair, which is no further from the start. So tables of m and n
// states take fewer than m + n pairs, where a plain search may take m × n.
import ./joint { Joint }
import ./pairs { Pair, Visit }
import ./ranking
import ./tables { State }

// A state's link toward the root of its tree. A root is its own parent. `depth` is the length of
// the input that led to the pair which made the link.
pub data Link { parent: State, depth: u32 }

pub data Finding {
  difference: List<u8>?,
  links: List<Link>,  // One for each of the Joint's states.
}

type Reached { pair: Pair, visit: Visit }

// Paths are never compressed, since that would lose the depths. Joining by size keeps them short.
type Forest { links: List<Link>, tree_sizes: List<u32> }

fn Forest.new(count: Size) -> Forest {
  links = List.filled_by(count, state => Link { parent: State(state), depth: 0 })
  Forest { links, tree_sizes: List.filled(count, u32(1)) }
}

fn Forest.root(self, state: State) -> State {
  var at = state
  while @links[at].parent != at { at = @links[at].parent }
  at
}

// Returns false if the states were already in one tree.
fn Forest.join(edit self, left: State, right: State, depth: u32) -> Bool {
  a = @root(left)
  b = @root(right)
  if a == b { return false }
  (child, parent) = if @tree_sizes[a] < @tree_sizes[b] { (a, b) } else { (b, a) }
  @links[child] = Link { parent, depth }
  @tree_sizes[parent] += @tree_sizes[child]
  true
}

pub fn explore(joint: Joint) -> Finding {
  var forest = Forest.new(joint.state_count())
  difference = first_difference(joint, joint.pairing.probes, none, edit forest)
  Finding { difference, links: take forest.links }
}

// Returns the first of the shortest texts that show a difference, if they're no longer than this.
pub fn text_difference(joint: Joint, max_length: Size) -> List<u8>? {
  var forest = Forest.new(joint.state_count())
  first_difference(joint, joint.pairing.probes_among(ranking.text_bytes()), max_length, edit forest)
}

// Tries only the inputs that are made of these probes.
fn first_difference(
  joint: Joint,
  probes: [u8],
  max_length: Size?,
  edit forest: Forest,
) -> List<u8>? {
  start = joint.pairing.start()
  _ = forest.join(start.left, joint.right_state(start.right), 0)
  if differ_at_end(joint, start) { return [] }

  var queue: List<Reached> = [Reached { pair: start, visit: Visit { depth: 0, from: 0, byte: 0 } }]
  var at: u32 = 0
  while queue.get(at) is some(current) {
    if max_length is some(length) and current.visit.depth >= length { break }
    for byte in probes {
      left = joint.pairing.left.step(current.pair.left, byte)
      right = joint.pairing.right.step(current.pair.right, byte)
      visit = Visit { depth: current.visit.depth + 1, from: at, byte }
      if left.action != joint.right_action(right.action) { return input_to(visit, queue) }
      if not forest.join(left.next, joint.right_state(right.next), visit.depth) { continue }

      // This can't wait for the pair's turn, when a difference that's a byte longer could come
      // first.
      pair = Pair { left: left.next, right: right.next }
      if differ_at_end(joint, pair) { return input_to(visit, queue) }
      queue.push(Reached { pair, visit })
    }

    at += 1
  }

  none
}

fn differ_at_end(joint: Joint, pair: Pair) -> Bool {
  joint.end_action(pair.left) != joint.end_action(joint.right_state(pair.right))
}

// Returns the input that led from the start to this visit.
fn input_to(last: Visit, queue: [Reached]) -> List<u8> {
  var input = List<u8>(), visit = last
  while visit.depth > 0 {
    input.push(visit.byte)
    visit = queue[visit.from].visit
  }

  input.reverse()
  input
}
