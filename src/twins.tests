import ./model { Model }
import ./notation

test "two states are twins exactly if no input tells them apart" (seed: u32) {
  (a, b) = model.random_rewrite(seed)
  left = notation.parse(a.text())
  right = notation.parse(b.text())
  found = Twins.find(Pairing.new(left, right))
  for p in 0..a.states.size {
    for q in 0..b.states.size {
      length = model.shortest_difference(Model { ..a, start: p }, Model { ..b, start: q })
      expect found.has(Pair { left: State(p), right: State(q) }) == (length is none)
    }
  }
}
