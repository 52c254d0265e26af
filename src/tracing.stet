// Feeds a sample through a table, and writes a line for each step.
import ./spelling
import ./tables { State, Step, Table, no_action }

pub type ChunkSize = Int where it >= 1, "must be at least 1"

pub data Style {
  // Leaves out the states and the bytes that have no action, so equivalent tables trace alike.
  actions_only: Bool = false,

  // Cuts the sample into chunks of this size, and marks where each one starts.
  chunk_size: ChunkSize? = none,
}

// `state` and `offset` are all that's carried from one chunk to the next.
pub type Tracer {
  source: read Table,
  style: Style,
  state: State,
  offset: Int = 0,
  steps: List<Step> = [],  // Scratch space for a scan.
}
  claim @state < @source.state_count() and @offset >= 0

// Each byte with a space on both sides.
const byte_columns: List<Text> = List.filled_by(256, byte => " {spelling.of_byte(u8(byte))} ")

pub fn Tracer.new(source: Table, style: Style) -> Tracer {
  claim result.source == source and result.style == style
  claim result.state == source.start and result.offset == 0

  Tracer { source, style, state: source.start }
}

// Traces the next part of the sample, which needn't start or end where a chunk does.
pub fn Tracer.feed(edit self, part: [u8], edit out: Text) {
  claim out.bytes == old out.bytes + lines(@source, @style, old @offset, old @state, part)
  claim @offset == old @offset + part.size and @state == @source.state_after(old @state, part)
  claim @source == old @source and @style == old @style

  size = @style.chunk_size else return @scan(part, edit out)
  var rest = part
  while not rest.is_empty() {
    spec done = part[..part.size - rest.size]

    invariant rest.size <= part.size and rest == part[part.size - rest.size..]

    // It's as if the chunks so far had been traced as one.
    invariant out.bytes == old out.bytes + lines(@source, @style, old @offset, old @state, done)
    invariant @offset == old @offset + done.size and @state == @source.state_after(old @state, done)

    count = min(size - @offset % size, rest.size)
    proof cuts_do_not_matter(@source, @style, old @offset, old @state, done, rest[..count])
    @scan(rest[..count], edit out)
    rest = rest[count..]
  }
}

// Writes a line if a chunk starts here.
fn Tracer.mark_chunk(self, edit out: Text) {
  claim out.bytes == old out.bytes + chunk_line(@source, @style, @offset, @state)

  size = @style.chunk_size else return
  if @offset % size != 0 { return }
  out.add("# chunk {@offset / size + 1}")
  if not @style.actions_only { out.add(" starts in {@source.state_names[@state]}") }
  out.push('\n')
}

// Traces bytes that are all in one chunk.
fn Tracer.scan(edit self, bytes: [u8], edit out: Text) {
  proved require if @style.chunk_size is some(size) { @offset % size + bytes.size <= size }
  claim out.bytes == old out.bytes + lines(@source, @style, old @offset, old @state, bytes)
  claim @offset == old @offset + bytes.size and @state == @source.state_after(old @state, bytes)
  claim @source == old @source and @style == old @style

  if bytes.is_empty() { return }
  @mark_chunk(edit out)
  spec marked = out.bytes
  @steps.grow_to(bytes.size, Step { next: 0, action: no_action })
  last = @source.scan(@state, bytes, edit @steps[..bytes.size])
  for at, step in @steps[..bytes.size] {
    invariant out.bytes
      == if at == 0 {
        marked
      } else {
        old out.bytes + lines(@source, @style, @offset, @state, bytes[..at])
      }

    prove if at > 0 and @style.chunk_size is some(size) { (@offset + at) % size != 0 }
    if @style.actions_only and step.action == no_action { continue }
    out.add("{@offset + at}{byte_columns[bytes[at]]}")
    if not @style.actions_only {
      from = if at == 0 { @state } else { @steps[at - 1].next }
      out.add("{@source.state_names[from]} -> {@source.state_names[step.next]}")
      if step.action != no_action { out.push(' ') }
    }

    out.add("{@source.action_names[step.action]}\n")
  }

  @state = last
  @offset += bytes.size
}

// Traces the end of the sample.
pub fn Tracer.finish(self, edit out: Text) {
  claim out.bytes == old out.bytes + end_line(@source, @style, @offset, @state)

  action = @source.end_actions[@state]
  if @style.actions_only and action == no_action { return }
  out.add("{@offset} end")
  if not @style.actions_only { out.add(" {@source.state_names[@state]}") }
  if action != no_action { out.add(" {@source.action_names[action]}") }
  out.push('\n')
}

// The rest of this file is for proofs, and says what a trace's text is, one byte at a time.

// The lines for a part of the sample that starts at this offset and in this state.
pub spec fn lines(source: Table, style: Style, offset: Int, from: State, part: [u8]) -> [u8] {
  require from < source.state_count()
  decreases part.size

  byte = part.last() else return []
  before = part[..part.size - 1]
  state = source.state_after(from, before)
  lines(source, style, offset, from, before)
    + chunk_line(source, style, offset + before.size, state)
    + step_line(source, style, offset + before.size, state, byte)
}

spec fn chunk_line(source: Table, style: Style, offset: Int, state: State) -> [u8] {
  require state < source.state_count()

  size = style.chunk_size else return []
  if offset % size != 0 { return [] }
  place = if style.actions_only {
    []
  } else {
    " starts in ".bytes + source.state_names[state].bytes
  }

  "# chunk ".bytes + signed_decimal(offset / size + 1) + place + ['\n']
}

spec fn step_line(source: Table, style: Style, offset: Int, state: State, byte: u8) -> [u8] {
  require state < source.state_count()

  step = source.step(state, byte)
  head = signed_decimal(offset) + byte_columns[byte].bytes
  action = source.action_names[step.action].bytes
  if style.actions_only {
    return if step.action == no_action { [] } else { head + action + ['\n'] }
  }

  move = source.state_names[state].bytes + " -> ".bytes + source.state_names[step.next].bytes
  head + move + (if step.action == no_action { [] } else { [' '] }) + action + ['\n']
}

pub spec fn end_line(source: Table, style: Style, offset: Int, state: State) -> [u8] {
  require state < source.state_count()

  action = source.end_actions[state]
  if style.actions_only and action == no_action { return [] }
  place = if style.actions_only { [] } else { [' '] + source.state_names[state].bytes }
  given = if action == no_action { [] } else { [' '] + source.action_names[action].bytes }
  signed_decimal(offset) + " end".bytes + place + given + ['\n']
}

// Feeding two parts writes the same lines, and ends in the same state, as feeding them as one.
pub proof fn cuts_do_not_matter(
  source: Table,
  style: Style,
  offset: Int,
  from: State,
  first: [u8],
  second: [u8],
) {
  require from < source.state_count()

  spec middle = source.state_after(from, first)
  claim source.state_after(from, first + second) == source.state_after(middle, second)
  claim lines(source, style, offset, from, first + second)
    == lines(source, style, offset, from, first)
      + lines(source, style, offset + first.size, middle, second)

  decreases second.size

  if not second.is_empty() {
    cuts_do_not_matter(source, style, offset, from, first, second[..second.size - 1])
  }
}
