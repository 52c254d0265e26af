import random
import ./helpers { table_of }
import ./model

fn shrunk(text: Str) -> Shrunk { shrink(table_of(text)) }

test "states are merged or dropped, and then their bytes and actions are too" {
  result = shrunk(
    "start a;state dead;'?' -> a unused;else -> a;state a;'x' -> b go;else -> c go;"
      + "state b;else -> a;state c;else -> a"
  )
  expect result.homes == [none, 0, 1, 1]
  expect result.smallest.state_names == ["a", "c"]
  expect result.smallest.action_names == ["", "go"]
  expect result.smallest.class_count == 1
}

test "a shrunk table gives the model's actions" (seed: u32) {
  (_, plain) = model.random_rewrite(seed)
  smallest = shrunk(plain.text()).smallest
  var rng = random.new(seed)
  for _ in 0..20 {
    input = model.random_input(edit rng)
    expect smallest.run(input) == plain.run(input)
  }
}

test "no state or class is left over" (seed: u32) {
  (_, plain) = model.random_rewrite(seed)
  var needed: List<Int> = [plain.start], at = 0
  while needed.get(at) is some(state) {
    for byte in model.probes {
      next = plain.move(state, byte).next
      if not needed.any(known => plain.are_alike(known, next)) { needed.push(next) }
    }

    at += 1
  }

  smallest = shrunk(plain.text()).smallest
  expect smallest.state_count() == needed.size
  columns = List.filled_by(256, byte => {
    List.filled_by(needed.size, state => smallest.step(State(state), u8(byte)))
  })

  expect smallest.class_count == Set.of(columns).size
}

test "tables that behave alike shrink to the same table" (seed: u32) {
  (a, b) = model.random_rewrite(seed)
  left = shrunk(a.text()).smallest
  right = shrunk(b.text()).smallest
  is_same = left.state_count() == right.state_count()
    and left == Table { ..right, state_names: left.state_names }
  expect is_same == (model.shortest_difference(a, b) is none)
}
