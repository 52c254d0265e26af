import random
import ./model
import ./notation

fn traced(text: Str, parts: [[u8]], style: Style) -> Text {
  source = notation.parse(text)
  var tracer = Tracer.new(source, style), out = ""
  for part in parts { tracer.feed(part, edit out) }
  tracer.finish(edit out)
  out
}

const quotes = """
  start outside
  state outside
    '"' -> inside open
    else -> outside
  state inside
    '"' -> outside close
    else -> inside
    end unclosed
  """

test "a trace has a line for each byte, each chunk and the end" {
  expect traced(quotes, ["a\"\n".bytes], Style { chunk_size: 2 }).lines() == [
    "# chunk 1 starts in outside",
    "0 'a' outside -> outside",
    `1 '"' outside -> inside open`,
    "# chunk 2 starts in inside",
    `2 '\n' inside -> inside`,
    "3 end inside unclosed",
  ]
}

test "an empty sample has only its end" {
  expect traced(quotes, [], Style { chunk_size: 1 }) == "0 end outside\n"
  expect traced(quotes, [], Style { actions_only: true }) == ""
}

test "a trace has the model's actions" (seed: u32) {
  var rng = random.new(seed), expected = ""
  plain = model.random_model(edit rng)
  input = model.random_input(edit rng)
  for at, action in plain.run(input) {
    place = if at < input.size { spelling.of_byte(input[at]) } else { "end" }
    if action != "" { expected.add("{at} {place} {action}\n") }
  }

  expect traced(plain.text(), [input[..]], Style { actions_only: true }) == expected
}

test "a trace is the same however the sample is cut" (seed: u32, actions_only: Bool) {
  var rng = random.new(seed)
  text = model.random_model(edit rng).text()
  input = model.random_input(edit rng)
  cut = rng.between(0, input.size)
  size = rng.between(1, 8)
  style = Style { actions_only, chunk_size: size }
  chunked = traced(text, [input[..cut], input[cut..]], style)
  expect chunked == traced(text, [input[..]], style)
  expect chunked.lines().count(line => line.starts_with("#")) == input.size.ceil_div(size)
  expect chunked.lines().filter(line => not line.starts_with("#"))
    == traced(text, [input[..]], Style { actions_only }).lines()
}
