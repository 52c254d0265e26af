import random
import ./accepting
import ./helpers { table_of }
import ./model
import ./model_reviews
import ./notation
import ./reviews
import ./shrinking

fn smallest(text: Str) -> Table { shrinking.shrink(table_of(text)).smallest }

fn with_checksum(bytes: [u8]) -> List<u8> { concat([bytes, crc.crc32(0, bytes).le_bytes()]) }

// Three states, classes and actions, so that each has a number that fits its bits and doesn't
// exist.
const small =
  "start a;state a;0x01 -> b x;0x02 -> c;else -> a;state b;else -> c;end y;state c;else -> c"

// The bytes of `small`, without the checksum.
fn small_bytes() -> List<u8> {
  header: [u8] = [0x89, 'S', 'T', 1, 3, 0, 0, 0, 3, 0, 0, 0, 2]
  classes = concat([[0b00_10_01_00], [u8(0); 63]])

  // In pairs of bits: a has 0 0, 1 1, 2 0 and 0, b has 2 0, 2 0, 2 0 and 2, and c has 2 0, 2 0, 2 0
  // and 0.
  rows: [u8] = [0b01_01_00_00, 0b10_00_00_10, 0b10_00_10_00, 0b00_10_10_00, 0b00_10_00_10, 0]
  concat([header, classes, rows, ['x', 0, 'y', 0]])
}

test "the format, worked by hand" {
  expect encode(smallest(small)) == with_checksum(small_bytes())
}

fn expect_round_trip(source: Table) {
  expect encode(source) == plain_bytes(source)
  read_back = decode(encode(source))
  state_names = List.filled_by(source.state_count(), state => "packed_{state}")
  expect read_back == Table { ..source, state_names }
}

test "decoding undoes encoding" (seed: u32) {
  (_, plain) = model.random_rewrite(seed)
  expect_round_trip(smallest(plain.text()))
}

// The layout, as the top of packed.stet gives it. A round trip would miss a change to
// both the writer and the reader, after which old files would be misread.
fn plain_bytes(source: Table) -> List<u8> {
  states = source.state_count()
  actions = source.action_names.size
  var bits = List<Int>()
  for class in source.class_of { add_field(edit bits, class, source.class_count) }
  for state in 0..states {
    for class in 0..source.class_count {
      step = source.steps[state * source.class_count + class]
      add_field(edit bits, step.next, states)
      add_field(edit bits, step.action, actions)
    }

    add_field(edit bits, source.end_actions[state], actions)
  }

  var bytes: List<u8> = [0x89, 'S', 'T', 1]
  for count in [states, actions] {
    for place in 0..4 { bytes.push(u8(count / 256.pow(place) % 256)) }
  }

  bytes.push(u8(source.class_count - 1))
  bytes.grow_by(bits.size.ceil_div(8), 0)
  for at, bit in bits { bytes[13 + at / 8] += u8(bit << (at % 8)) }
  for name in source.action_names[1..] { bytes.extend(concat([name, [0]])) }
  with_checksum(bytes)
}

// Adds a bit for each binary digit of the highest number that there could be.
fn add_field(edit bits: List<Int>, number: Int, count: Int) {
  var weight = 1
  while weight < count {
    bits.push(number / weight % 2)
    weight *= 2
  }
}

test "a table with any bytes packs to the documented layout" (seed: u32) {
  (_, plain) = model.wide_rewrite(seed)
  expect_round_trip(smallest(plain.text()))
}

test "counts on each side of a power of two, up to a class for every byte" {
  count = each(1, 2, 3, 4, 5, 255, 256, 257)
  var text = "start s0"
  for i in 0..count {
    text.add(";state s{i};0x{(i % 256).hex(2)} -> s0 a{i};else -> s{(i + 1) % count}")
  }

  source = smallest(text)
  expect source.state_count() == count and source.class_count == min(count + 1, 256)
  expect_round_trip(source)
}

test "a table that does nothing is only a header and a checksum" {
  source = smallest("start a;state a;else -> a")
  expect encode(source).size == 17
  expect_round_trip(source)
}

test "a file that's cut short or has a flipped bit is refused" {
  bytes = encode(smallest(small))
  for size in 0..bytes.size { expect decode(bytes[..size]) fails _ }
  for bit in 0..bytes.size * 8 {
    var damaged = copy bytes
    damaged[bit / 8] ^= u8(1) << (bit % 8)
    expect decode(damaged) fails _
  }
}

// Changes a byte of `small`, and mends the checksum as a forger would.
fn forged(at: Int, byte: u8) -> List<u8> {
  var bytes = small_bytes()
  bytes[at] = byte
  with_checksum(bytes)
}

test "a forged file is refused with the reason" {
  expect decode(forged(1, 'P')) fails :not_packed
  expect decode(forged(3, each(0, 2))) fails :unknown_version
  expect decode(forged(each(4, 8), 0)) fails :out_of_range
  expect decode(forged(7, 0xff)) fails :too_short
  expect decode(forged(13, each(0b00_01_10_00, 0b00_00_01_00, 0b11_10_01_00))) fails :bad_classes
  expect decode(forged(13, 0b10_01_10_00)) fails :bad_classes
  expect decode(forged(77, each(0b0011, 0b1100))) fails :out_of_range
  expect decode(forged(78, 0b10_11_00_10)) fails :out_of_range
  expect decode(forged(8, 4)) fails :bad_names
  expect decode(with_checksum(small_bytes() + "z\0".bytes)) fails :bad_names
  expect decode(with_checksum(small_bytes() + "x\0".bytes)) fails :bad_names
  expect decode(forged(82, 0b100)) fails :bad_padding
  expect decode(forged(83, each('y', '1', 0x1b, 0))) fails :bad_names
  expect decode(forged(each(84, 86), 'z')) fails :bad_names
}

test "a forged file that's accepted is just what its table packs to" (edits: List<(u8, u8)>) {
  var bytes = small_bytes()
  for (position, byte) in edits.first_items(3) { bytes[Int(position) % bytes.size] = byte }
  accepted = decode(with_checksum(bytes)) catch _ { return }
  expect encode(accepted) == with_checksum(bytes)
}

// Returns the input that a review would list first, or none if it would pass the change.
fn first_listed(left: Table, right: Table, accept_text: Str) -> List<u8>? {
  found = reviews.review(left, right, accepting.parse(accept_text, left, right))
  found.input_for(try found.differences.first())
}

test "once tables are packed, a line for their texts is refused or means the same" (seed: u32) {
  var rng = random.new(seed)
  (a, b) = model_reviews.changed_tables(seed, false)

  // These are ways in which a generator might number the states.
  prefix = each("s", "S", "q", "state", "state_", "_")
  left = notation.parse(a.text().replace("q", prefix))
  right = notation.parse(b.text().replace("q", prefix))
  packed_left = decode(encode(shrinking.shrink(left).smallest))
  packed_right = decode(encode(shrinking.shrink(right).smallest))
  for line in model_reviews.random_lines(a, b, edit rng) {
    text = model_reviews.text([line]).replace("q", prefix)
    shown = first_listed(packed_left, packed_right, text) catch mistake {
      expect line.states != (none, none) and mistake.message.starts_with("there's no state named")
      continue
    }

    expect shown == first_listed(left, right, text)
  }
}
