import random
import ./helpers { table_of }
import ./model { Model }
import ./outlines
import ./tables { State, Step }

test "shrunk text says what became of each state" {
  source = table_of(
    "start a;state dead;else -> a;state a;'0'..'4' -> b go;'5'..'9' '_' -> c go;else -> a;"
      + "state b;else -> a;end stop;state c;else -> a;end stop"
  )
  expect shrunk_text(source).lines() == [
    "# No input reaches dead.",
    "start a",
    "",
    "state a",
    "  '0'..'9' '_' -> b go",
    "  else -> a",
    "",
    "state b  # Also stands for c.",
    "  else -> a",
    "  end stop",
  ]
}

test "shrunk text reads back as the shrunk table, which shrinks no further" (seed: u32) {
  (_, plain) = model.random_rewrite(seed)
  source = table_of(plain.text())
  smallest = shrinking.shrink(source).smallest
  read_back = table_of(shrunk_text(source))
  expect read_back.state_names == smallest.state_names
  expect shrinking.shrink(read_back).smallest == smallest
}

test "a packed table gives the model's actions, and packs to the same bytes again" (seed: u32) {
  (_, plain) = model.random_rewrite(seed)
  source = table_of(plain.text())
  bytes = packed_bytes(source, shrinking.shrink(source))
  read_back = packed.decode(bytes)
  expect read_back.state_count() <= plain.states.size
  expect packed_bytes(read_back, shrinking.shrink(read_back)) == bytes

  var rng = random.new(seed)
  input = model.random_input(edit rng)
  expect read_back.run(input) == plain.run(input)
}

// Returns the states that a shrunk table keeps, in order. For each state of the model, also returns
// the place of the one that stands for it, or none if no input reaches it.
fn plain_shrink(plain: Model) -> (List<Int>, List<Int?>) {
  var kept = List<Int>(), homes = List<Int?>.filled(plain.states.size, none)
  for state in plain.reachable() {
    from_here = Model { ..plain, start: state }
    home = kept.find_where(
      other => model.first_difference(from_here, Model { ..plain, start: other }) is none
    )
    homes[state] = home else kept.size
    if home is none { kept.push(state) }
  }

  (kept, homes)
}

test "shrunk text has the model's states, names, order and comments" (seed: u32, is_wide: Bool) {
  (_, plain) = if is_wide { model.wide_rewrite(seed) } else { model.random_rewrite(seed) }
  (kept, homes) = plain_shrink(plain)
  var expected = List<Text>()
  for state, home in homes {
    if home is none { expected.push("# No input reaches q{state}.") }
  }

  expected.push("start q{plain.start}")
  for place, leader in kept {
    var others = ""
    for state, home in homes {
      if home == place and state != leader { others.add(" q{state}") }
    }

    expected.push(
      "state q{leader}" + if others == "" { "" } else { "  # Also stands for{others}." }
    )
  }

  lines = shrunk_text(table_of(plain.text())).lines()
  expect lines.filter(line => line != "" and not line.starts_with(" ")).map(line => copy line)
    == expected
}

test "a packed table has the model's steps on all 256 bytes, in the fewest classes" (seed: u32) {
  (_, plain) = model.wide_rewrite(seed)
  (kept, homes) = plain_shrink(plain)
  source = table_of(plain.text())
  read_back = packed.decode(packed_bytes(source, shrinking.shrink(source)))
  expect read_back.end_actions.map(action => copy read_back.action_names[action])
    == kept.map(state => copy plain.states[state].end)

  var columns = Set<List<Step>>()
  for byte in u8(0)..=255 {
    column = List.filled_by(kept.size, place => read_back.step(State(place), byte))
    for place, step in column {
      move = plain.move(kept[place], byte)
      expect homes[move.next] == Int(step.next)
        and move.action == read_back.action_names[step.action]
    }

    columns.add(column)
  }

  expect read_back.class_count == columns.size
}

test "a table packs to the same bytes however it's written or unrolled" (seed: u32) {
  var rng = random.new(seed)
  plain = model.wide_model(edit rng)
  a = notation.parse(outlines.of_model(plain, edit rng).write(edit rng).text)
  b = table_of(plain.unrolled(edit rng).text())
  expect packed_bytes(a, shrinking.shrink(a)) == packed_bytes(b, shrinking.shrink(b))
  expect verdicts.compare(notation.parse(shrunk_text(a)), b) == :equivalent
}
