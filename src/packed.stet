// The packed form of a table. Numbers are little-endian, and the start is always state 0.
//
//   4 bytes  0x89 'S' 'T', and the version, which is 1
//   4 bytes  the number of states
//   4 bytes  the number of actions, counting action 0, which is no action
//   1 byte   the number of byte classes, less one
//   bits     each byte's class, for all 256 bytes
//            then for each state: the next state and the action for each class, and the end action
//            then zeros, up to a whole byte
//   names    the name of each action from 1 on, each with a zero byte after it
//   4 bytes  the CRC-32 of everything before it
//
// Bits are packed lowest first. A class, a state or an action takes the fewest bits that can hold
// the highest one, so a scanner can work out where any step is without unpacking the rest.
import crc
import cursor/low_bits
import ./tables { Action, ClassCount, State, Step, Table }
import ./tokens

const magic: [u8] = [0x89, 'S', 'T']
const version: u8 = 1
const header_size = 13
const checksum_size = 4

pub table Damage  | message: Str {
  not_packed      | "it doesn't start as a packed table does"
  unknown_version | "it's in a version of the format that this program doesn't know"
  too_short       | "it's cut short"
  bad_checksum    | "its checksum doesn't match"
  out_of_range    | "it refers to a state or an action that it doesn't have"
  bad_classes     | "its byte classes aren't numbered in order"
  bad_padding     | "its padding isn't zero"
  bad_names       | "its action names aren't one valid, different name for each action"
}

type Count = Int where 1 <= it <= u32.max_value()

type Shape { states: Count, actions: Count, classes: ClassCount }

// Returns the bits that it takes to tell this many things apart.
fn width(count: Count) -> Int { u32(count - 1).bit_width() }

fn Shape.bit_count(self) -> Int {
  row = @classes * (width(@states) + width(@actions)) + width(@actions)
  256 * width(@classes) + @states * row
}

// No table in the notation starts with this byte.
pub fn looks_packed(bytes: [u8]) -> Bool { bytes.first() == magic[0] }

pub fn encode(source: Table) -> List<u8> {
  require source.start == 0

  shape = Shape {
    states: source.state_count(),
    actions: source.action_names.size,
    classes: source.class_count,
  }

  var header = concat([magic, [version]])
  header.put_le32(u32(shape.states))
  header.put_le32(u32(shape.actions))
  header.push(u8(shape.classes - 1))

  var bits = low_bits.Writer.append_to(header)
  for class in source.class_of { bits.put(class, width(shape.classes)) }
  for state, end_action in source.end_actions {
    for step in source.row(State(state)) {
      bits.put(step.next, width(shape.states))
      bits.put(step.action, width(shape.actions))
    }

    bits.put(end_action, width(shape.actions))
  }

  var bytes = bits.finish()
  for name in source.action_names[1..] {
    bytes.extend(name)
    bytes.push(0)
  }

  bytes.put_le32(crc.crc32(0, bytes))
  bytes
}

// The names of states aren't packed, so they come back as packed_0, packed_1 and so on. With names
// that a text is likely to have, its accept file would still be read, but would mean other states.
pub fn decode(bytes: [u8]) -> Table fails Damage {
  claim never panics
  claim terminates

  (shape, body) = read_header(bytes)

  // This comes before anything is allocated, so that a small file can't ask for a huge table.
  names_at = shape.bit_count().ceil_div(8)
  if names_at > body.size { fail :too_short }
  action_names = read_names(body[names_at..], shape.actions)

  var bits = low_bits.reader(body[..names_at])
  class_of = read_classes(edit bits, shape.classes)
  var steps = List<Step>(), end_actions = List<Action>()
  steps.reserve(shape.states * shape.classes)
  spec step_bits = width(shape.states) + width(shape.actions)
  spec row_bits = shape.classes * step_bits + width(shape.actions)
  for state in 0..shape.states {
    invariant bits.remaining() >= (shape.states - state) * row_bits
    invariant steps.size == state * shape.classes and end_actions.size == state
    invariant every step in steps { step.next < shape.states and step.action < shape.actions }
    invariant every action in end_actions { action < shape.actions }

    for class in 0..shape.classes {
      invariant bits.remaining() >= (shape.states - state) * row_bits - class * step_bits
      invariant steps.size == state * shape.classes + class
      invariant every step in steps { step.next < shape.states and step.action < shape.actions }

      next = read_below(edit bits, shape.states)
      steps.push(Step { next, action: read_below(edit bits, shape.actions) })
    }

    end_actions.push(read_below(edit bits, shape.actions))
  }

  if bits.align() != 0 { fail :bad_padding }
  state_names = List.filled_by(shape.states, state => "packed_{state}")
  Table {
    state_names,
    action_names,
    start: 0,
    class_of,
    class_count: shape.classes,
    steps,
    end_actions,
  }
}

// Also tests the checksum, and returns what lies between it and the header.
fn read_header(bytes: [u8]) -> (Shape, [u8]) fails Damage {
  if bytes.size < header_size + checksum_size { fail :too_short }
  if not bytes.starts_with(magic) { fail :not_packed }
  if bytes[3] != version { fail :unknown_version }
  end = bytes.size - checksum_size
  if crc.crc32(0, bytes[..end]) != bytes.load_le32(end) { fail :bad_checksum }

  states = Count.of(bytes.load_le32(4)) else fail :out_of_range
  actions = Count.of(bytes.load_le32(8)) else fail :out_of_range
  (Shape { states, actions, classes: Int(bytes[12]) + 1 }, bytes[header_size..end])
}

fn read_names(bytes: [u8], count: Count) -> List<Text> fails Damage {
  claim if succeeds { result.size == count }

  var names = Set<Text>.of([""]), rest = bytes
  while not rest.is_empty() {
    (name, some(after)) = rest.cut(0) else fail :bad_names
    if not tokens.is_name(name) { fail :bad_names }
    if not names.add(name.utf8() else panic("a name is ASCII")) { fail :bad_names }
    rest = after
  }

  if names.size != count { fail :bad_names }
  names.into_list()
}

fn read_classes(edit bits: low_bits.Reader, count: ClassCount) -> [u8; 256] fails Damage {
  proved require bits.remaining() >= 256 * width(count)
  claim if succeeds {
    bits.remaining() == (old bits).remaining() - 256 * width(count)
  }

  claim if succeeds {
    every class in result { class < count }
  }

  var class_of = [u8(0); 256], seen = 0
  for byte in 0..256 {
    invariant bits.remaining() == (old bits).remaining() - byte * width(count)
    invariant every done in 0..byte { class_of[done] < seen }

    class = u8(read_field(edit bits, count))
    class_of[byte] = class
    if class > seen { fail :bad_classes }
    if class == seen { seen += 1 }
  }

  if seen != count { fail :bad_classes }
  class_of
}

fn read_below(edit bits: low_bits.Reader, count: Count) -> u32 fails Damage {
  proved require bits.remaining() >= width(count)
  claim if succeeds {
    result < count and bits.remaining() == (old bits).remaining() - width(count)
  }

  number = read_field(edit bits, count)
  if number >= count { fail :out_of_range }
  u32(number)
}

fn read_field(edit bits: low_bits.Reader, count: Count) -> Int {
  proved require bits.remaining() >= width(count)
  claim bits.remaining() == (old bits).remaining() - width(count)
  claim 0 <= result < 1 << width(count)

  bits.unsigned(width(count)) catch _ { panic("the size was checked against the shape") }
}
