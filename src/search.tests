import ./helpers { table_of }
import ./model
import ./pairs { Pairing }

fn difference(left_text: Str, right_text: Str) -> List<u8>? {
  left = table_of(left_text)
  right = table_of(right_text)
  explore(Joint.new(Pairing.new(left, right))).difference
}

const quiet = "start a;state a;else -> a"

test "the empty input can be the difference" { expect difference(quiet, "{quiet};end done") == [] }

test "a difference at the end beats a longer one that's met first" {
  other = "start a;state a;'a' -> b;'b' -> c;else -> a;state b;else -> a x;state c;else -> a;end x"
  expect difference(quiet, other) == "b".bytes
}

test "actions are compared by name, in whatever order they were written" {
  left = "start a;state a;'1' -> a x;else -> a y"
  expect difference(left, "start b;state b;else -> b y;'1' -> b x") is none
  expect difference(left, "start b;state b;else -> b x;'1' -> b y") == "a".bytes
  expect difference(left, "start b;state b;'1' -> b z;else -> b y") == "1".bytes
}

test "the same action one byte later is a difference" {
  late = "start a;state a;else -> b;state b;else -> c x;end x;state c;else -> c"
  expect difference("start a;state a;else -> b x;state b;else -> b", late) == "a".bytes
}

test "a difference on any one byte is found" {
  byte = u8(each(0..256))
  expect difference(quiet, "{quiet};0x{byte.hex(2)} -> a x") == [byte]
}

test "of several bytes that show a difference, the one that ranks first is shown" {
  first = each(0..256)
  var text = "{quiet}"
  for byte in model.ranked_bytes[first..] { text.add(";0x{byte.hex(2)} -> a x") }
  expect difference(quiet, text) == [model.ranked_bytes[first]]
  expect difference(text, quiet) == [model.ranked_bytes[first]]
}

test "the search agrees with one that visits every pair" {
  var lengths = Set<Int?>()
  for seed in u32(0)..1500 {
    (a, b) = model.random_rewrite(seed)
    found = difference(a.text(), b.text())
    length = found.map(input => Int(input.size))
    expect length == model.shortest_difference(a, b)
    if found is some(input) { expect a.run(input) != b.run(input) }
    lengths.add(length)
  }

  // The random tables are varied enough to mean something.
  expect lengths.has(none) and lengths.has(0) and lengths.has(8)
}

fn text_difference_of(left_text: Str, right_text: Str, max_length: Size) -> List<u8>? {
  left = table_of(left_text)
  right = table_of(right_text)
  text_difference(Joint.new(Pairing.new(left, right)), max_length)
}

test "the empty input is text" {
  expect ranking.is_text([]) and text_difference_of(quiet, "{quiet};end done", 0) == []
}

test "text is printable ASCII, tab, LF and CR" {
  byte = u8(each(0..256))
  found = text_difference_of(quiet, "{quiet};0x{byte.hex(2)} -> a x", 1)
  if model.text_bytes.has(byte) { expect found == [byte] } else { expect found is none }
  expect ranking.is_text(['a', byte, 'a']) == model.text_bytes.has(byte)
}

test "a byte of text is found among other bytes that act as it does" {
  expect text_difference_of(quiet, "{quiet};0x00..0x09 0x7f..0xff -> a x", 1) == "\t".bytes
}

test "the search for text agrees with one that visits every pair, up to any length" (
  seed: u32,
  is_wide: Bool,
) {
  (a, b) = if is_wide { model.wide_rewrite(seed) } else { model.random_rewrite(seed) }
  expected = model.first_difference(a, b, model.text_bytes)
  expect text_difference_of(a.text(), b.text(), 10_000) == expected
  input = expected else return
  expect text_difference_of(a.text(), b.text(), input.size) == input
  if input.size > 0 {
    expect text_difference_of(a.text(), b.text(), input.size - 1) is none
  }
}
