import random
import ./model
import ./notation
import ./pairs { Pairing }
import ./search

// The proof says that the check accepts nothing false. This shows that it accepts what's true.
test "a search's links show all of the agreement that there is" (seed: u32) {
  (a, b) = model.random_rewrite(seed)
  left = notation.parse(a.text())
  right = notation.parse(b.text())
  joint = Joint.new(Pairing.new(left, right))
  links = search.explore(joint).links
  shortest = model.shortest_difference(a, b)
  expect shows_agreement(joint, links, shortest)
  if shortest is some(length) {
    expect not shows_agreement(joint, links, length + 1) and not shows_agreement(joint, links, none)
  }
}

test "made-up links show nothing about tables that differ" (seed: u32, count: u8) {
  (a, b) = model.random_rewrite(seed)
  length = model.shortest_difference(a, b) else return
  left = notation.parse(a.text())
  right = notation.parse(b.text())
  joint = Joint.new(Pairing.new(left, right))

  // The links may form cycles, or lead to a state that doesn't exist.
  var rng = random.new(seed), links = search.explore(joint).links
  for _ in 0..count {
    parent = State(rng.below(links.size + 1))
    links[rng.below(links.size)] = Link { parent, depth: u32(rng.below(4)) }
  }

  expect not shows_agreement(joint, links, length + 1)
}
