// Looks for a shortest input on which two tables differ, by exploring pairs of states breadth
// first.
//
// This is Hopcroft and Karp's method. The two states of each pair are linked in a union-find
// forest, and a pair whose states are already in one tree is skipped: any input that tells them
// apart also tells apart an earlier pair, which is no further from the start. So tables of m and n
// states take fewer than m + n pairs, where a plain search may take m × n.
import ./joint { Joint }
import ./ranking
import ./tables { State }

// A state's link toward the root of its tree. A root is its own parent. `depth` is the length of
// the input that led to the pair which made the link.
pub data Link { parent: State, depth: u32 }

pub data Finding {
  difference: List<u8>?,
  links: List<Link>,  // One for each state.
}

// A pair of states, which the search reached by `byte` from the pair at position `from`.
type Pair { left: State, right: State, depth: u32, from: u32, byte: u8 }

// Paths are never compressed, since that would lose the depths. Joining by size keeps them short.
type Forest { links: List<Link>, tree_sizes: List<u32> }

fn Forest.new(count: Size) -> Forest {
  links = List.filled_by(count, state => Link { parent: State(state), depth: 0 })
  Forest { links, tree_sizes: List.filled(count, u32(1)) }
}

fn Forest.root(self, state: State) -> State {
  var at = state
  while @links[at].parent != at { at = @links[at].parent }
  at
}

// Returns false if the states were already in one tree.
fn Forest.join(edit self, pair: Pair) -> Bool {
  a = @root(pair.left)
  b = @root(pair.right)
  if a == b { return false }
  (child, parent) = if @tree_sizes[a] < @tree_sizes[b] { (a, b) } else { (b, a) }
  @links[child] = Link { parent, depth: pair.depth }
  @tree_sizes[parent] += @tree_sizes[child]
  true
}

pub fn explore(joint: Joint) -> Finding {
  var forest = Forest.new(joint.state_count())
  difference = first_difference(joint, joint.pairing.probes, none, edit forest)
  Finding { difference, links: take forest.links }
}

// Returns the first of the shortest texts that show a difference, if they're no longer than this.
pub fn text_difference(joint: Joint, max_length: Size) -> List<u8>? {
  var forest = Forest.new(joint.state_count())
  first_difference(joint, joint.pairing.probes_among(ranking.text_bytes()), max_length, edit forest)
}

// Tries only the inputs that are made of these probes.
fn first_difference(
  joint: Joint,
  probes: [u8],
  max_length: Size?,
  edit forest: Forest,
) -> List<u8>? {
  start = Pair {
    left: joint.pairing.left.start,
    right: joint.right_start(),
    depth: 0,
    from: 0,
    byte: 0,
  }

  _ = forest.join(start)
  if differ_at_end(joint, start) { return [] }

  var pairs: List<Pair> = [start], at: u32 = 0
  while pairs.get(at) is some(pair) {
    if max_length is some(length) and pair.depth >= length { break }
    for byte in probes {
      left = joint.step(pair.left, byte)
      right = joint.step(pair.right, byte)
      next = Pair { left: left.next, right: right.next, depth: pair.depth + 1, from: at, byte }
      if left.action != right.action { return input_to(next, pairs) }
      if not forest.join(next) { continue }

      // This can't wait for the pair's turn, when a difference that's a byte longer could come
      // first.
      if differ_at_end(joint, next) { return input_to(next, pairs) }
      pairs.push(next)
    }

    at += 1
  }

  none
}

fn differ_at_end(joint: Joint, pair: Pair) -> Bool {
  joint.end_action(pair.left) != joint.end_action(pair.right)
}

// Returns the input that led from the start to this pair.
fn input_to(last: Pair, pairs: [Pair]) -> List<u8> {
  var input = List<u8>(), pair = last
  while pair.depth > 0 {
    input.push(pair.byte)
    pair = pairs[pair.from]
  }

  input.reverse()
  input
}
