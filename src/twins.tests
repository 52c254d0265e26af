import random
import sim
import ./helpers { ring, table_of }
import ./model { Model }
import ./notation
import ./tables { Table }

test "two states are twins exactly if no input tells them apart" (seed: u32) {
  (a, b) = model.random_rewrite(seed)
  left = notation.parse(a.text())
  right = notation.parse(b.text())
  found = Twins.find(Pairing.new(left, right))
  for p in 0..a.states.size {
    for q in 0..b.states.size {
      length = model.shortest_difference(Model { ..a, start: p }, Model { ..b, start: q })
      expect found.has(Pair { left: State(p), right: State(q) }) == (length is none)
    }
  }
}

test "twins are found between tables whose classes of bytes differ" (seed: u32) {
  (a, b) = model.wide_rewrite(seed)
  (first, second) = each((a, b), (b, a))
  left = notation.parse(first.text())
  right = notation.parse(second.text())
  found = Twins.find(Pairing.new(left, right))
  for p in 0..first.states.size {
    for q in 0..second.states.size {
      input = model.first_difference(Model { ..first, start: p }, Model { ..second, start: q })
      expect found.has(Pair { left: State(p), right: State(q) }) == (input is none)
    }
  }
}

// Returns a ring of states, which take turns with this many actions. The last makes the classes.
fn table_with(size: Int, class_count: Int, action_count: Int) -> Table {
  var text = "start s0;" + ring(size, state => "a{state % action_count}")
  for byte in 1..class_count { text.add("0x{byte.hex(2)} -> s0;") }
  table_of(text)
}

// This counts memory that's freed again too. slow/memory.sh measures the real peak.
fn bytes_to_find(left: Table, right: Table) -> Int {
  pairing = Pairing.new(left, right)
  sim.bytes_allocated(() => { _ = Twins.find(pairing) })
}

test "a small table's many classes take no memory for each state of a large one" {
  large = table_with(2000, 1, 1)
  expect bytes_to_find(large, table_with(3, 256, 1))
    < bytes_to_find(large, table_with(3, 1, 1)) + 100_000
}

test "memory grows only with each table's own states and steps" (seed: u32) {
  var rng = random.new(seed)
  rings = List.filled_by(2, _ => {
    table_with(1 << rng.below(10), 1 << rng.below(9), 1 << rng.below(10))
  })

  allowance = rings.sum(one => 500 * one.state_count() + 30 * one.steps.size)
  expect bytes_to_find(rings[0], rings[1]) < 100_000 + allowance
}
