import random
import ./model

fn parsed(text: Str) -> Table { notation.parse(text.replace(";", "\n")) }

test "shrunk text says what became of each state" {
  source = parsed(
    "start a;state dead;else -> a;state a;'0'..'4' -> b go;'5'..'9' '_' -> c go;else -> a;"
      + "state b;else -> a;end stop;state c;else -> a;end stop"
  )
  expect shrunk_text(source).lines() == [
    "# No input reaches dead.",
    "start a",
    "",
    "state a",
    "  '0'..'9' '_' -> b go",
    "  else -> a",
    "",
    "state b  # Also stands for c.",
    "  else -> a",
    "  end stop",
  ]
}

test "shrunk text reads back as the shrunk table, which shrinks no further" (seed: u32) {
  (_, plain) = model.random_rewrite(seed)
  source = parsed(plain.text())
  smallest = shrinking.shrink(source).smallest
  read_back = parsed(shrunk_text(source))
  expect read_back.state_names == smallest.state_names
  expect shrinking.shrink(read_back).smallest == smallest
}

test "a packed table gives the model's actions, and packs to the same bytes again" (seed: u32) {
  (_, plain) = model.random_rewrite(seed)
  source = parsed(plain.text())
  bytes = packed_bytes(source, shrinking.shrink(source))
  read_back = packed.decode(bytes)
  expect read_back.state_count() <= plain.states.size
  expect packed_bytes(read_back, shrinking.shrink(read_back)) == bytes

  var rng = random.new(seed)
  input = model.random_input(edit rng)
  expect read_back.run(input) == plain.run(input)
}
