import ./helpers { ring, table_of }
import ./model { Model }
import ./notation

// Tries every input of this many more bytes.
fn any_differs(a: Model, b: Model, prefix: List<u8>, more: Int) -> Bool {
  if more == 0 { return a.run(prefix) != b.run(prefix) }
  model.probes.any(byte => any_differs(a, b, prefix + [byte], more - 1))
}

test "a verdict agrees with trying every short input" (seed: u32) {
  (a, b) = model.random_rewrite(seed)
  left = notation.parse(a.text())
  right = notation.parse(b.text())
  verdict = compare(left, right)
  expect compare(right, left) == verdict
  if verdict is :different(input) { expect a.run(input) != b.run(input) }
  for length in 0..4 {
    expect any_differs(a, b, [], length) == (verdict is :different(input) and input.size <= length)
    if verdict is :different(input) and input.size == length { break }
  }
}

test "the input that's found is the first of the shortest, on any bytes" (
  seed: u32,
  is_wide: Bool,
) {
  (a, b) = if is_wide { model.wide_rewrite(seed) } else { model.random_rewrite(seed) }
  expected: Verdict = if model.first_difference(a, b) is some(input) {
    :different(input)
  } else {
    :equivalent
  }

  expect compare(notation.parse(a.text()), notation.parse(b.text())) == expected
}

fn shown(left: Table, right: Table) -> List<u8>? {
  :different(found) = compare(left, right) else return none
  prefer_text(left, right, found)
}

test "the input that's shown is the first of the shortest texts, or else the one that was found" {
  set_time_limit(120s)
  var seen = Map<Text, Int>()
  for seed in u32(0)..900 {
    (a, b) = match seed % 4 {
      0 => model.wide_rewrite(seed)
      1 => model.random_rewrite(seed)
      else => model.layered_rewrite(seed)
    }

    left = notation.parse(a.text())
    right = notation.parse(b.text())
    expected = model.shown_difference(a, b)
    expect shown(left, right) == expected and shown(right, left) == expected

    first = model.first_difference(a, b) else continue
    seen.increment(match model.first_difference(a, b, model.text_bytes) {
      none => "no text"
      some(text) if text == first => "text comes first"
      some(text) if text.size == first.size => "text is as short"
      some(_) => "text is longer"
    })
  }

  // The random tables meet each of the four cases often enough to mean something.
  expect seen.count((_, times) => times >= 30) == 4
}

fn quiet_ring(size: Int) -> Text { "start s0;" + ring(size, _ => "") }

test "a difference can take a long input" {
  expect compare(table_of(quiet_ring(1000) + "end last"), table_of(quiet_ring(7)))
    == :different("a".repeat(999).into_bytes())
}

test "rings that reach a hundred million pairs of states are compared without visiting them" {
  expect compare(table_of(quiet_ring(10_007)), table_of(quiet_ring(10_009))) == :equivalent
}
