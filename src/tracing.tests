import random
import ./model
import ./notation

fn traced(text: Str, parts: [[u8]], style: Style) -> Text {
  source = notation.parse(text)
  var tracer = Tracer.new(source, style), out = ""
  for part in parts { tracer.feed(part, edit out) }
  tracer.finish(edit out)
  out
}

const quotes = """
  start outside
  state outside
    '"' -> inside open
    else -> outside
  state inside
    '"' -> outside close
    else -> inside
    end unclosed
  """

test "a trace has a line for each byte, each chunk and the end" {
  expect traced(quotes, ["a\"\n".bytes], Style { chunk_size: 2 }).lines() == [
    "# chunk 1 starts in outside",
    "0 'a' outside -> outside",
    `1 '"' outside -> inside open`,
    "# chunk 2 starts in inside",
    `2 '\n' inside -> inside`,
    "3 end inside unclosed",
  ]
}

test "an empty sample has only its end" {
  expect traced(quotes, [], Style { chunk_size: 1 }) == "0 end outside\n"
  expect traced(quotes, [], Style { actions_only: true }) == ""
}

test "a trace has the model's actions" (seed: u32) {
  var rng = random.new(seed), expected = ""
  plain = model.random_model(edit rng)
  input = model.random_input(edit rng)
  for at, action in plain.run(input) {
    place = if at < input.size { spelling.of_byte(input[at]) } else { "end" }
    if action != "" { expected.add("{at} {place} {action}\n") }
  }

  expect traced(plain.text(), [input[..]], Style { actions_only: true }) == expected
}

test "a trace is the same however the sample is cut" (seed: u32, actions_only: Bool) {
  var rng = random.new(seed)
  text = model.random_model(edit rng).text()
  input = model.random_input(edit rng)
  cut = rng.between(0, input.size)
  size = rng.between(1, 8)
  style = Style { actions_only, chunk_size: size }
  chunked = traced(text, [input[..cut], input[cut..]], style)
  expect chunked == traced(text, [input[..]], style)
  expect chunked.lines().count(line => line.starts_with("#")) == input.size.ceil_div(size)
  expect chunked.lines().filter(line => not line.starts_with("#"))
    == traced(text, [input[..]], Style { actions_only }).lines()
}

// Writes the trace that README.md describes, from the model.
fn plain_trace(plain: model.Model, input: [u8], style: Style) -> Text {
  var text = ""
  for at, action in plain.run(input) {
    state = plain.state_after(input[..at])
    var words: List<Text> = ["{at}"]
    if input.get(at) is some(byte) {
      if style.chunk_size is some(size) and at % size == 0 {
        place = if style.actions_only { "" } else { " starts in q{state}" }
        text.add("# chunk {at / size + 1}{place}\n")
      }

      words.push(spelling.of_byte(byte))
      if not style.actions_only { words.push("q{state} -> q{plain.move(state, byte).next}") }
    } else {
      words.push(if style.actions_only { "end" } else { "end q{state}" })
    }

    if action != "" { words.push(action) }
    if action != "" or not style.actions_only { text.add(words.join(" ") + "\n") }
  }

  text
}

test "every line of a trace is the model's, in every style" (seed: u32, is_wide: Bool) {
  var rng = random.new(seed)
  plain = if is_wide { model.wide_model(edit rng) } else { model.random_model(edit rng) }
  input = if is_wide { rng.bytes(rng.below(60)) } else { model.random_input(edit rng) }

  // A part may be empty, and may be longer or shorter than the one before it.
  var parts = List<[u8]>(), rest = input[..]
  while not rest.is_empty() {
    size = rng.between(0, rest.size)
    parts.push(rest[..size])
    rest = rest[size..]
  }

  for actions_only in [false, true] {
    sizes: List<ChunkSize?> = [none, 1, rng.between(2, 40), Int.max_value()]
    for chunk_size in sizes {
      style = Style { actions_only, chunk_size }
      expect traced(plain.text(), parts, style) == plain_trace(plain, input, style)
    }
  }
}
