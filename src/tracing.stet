// Feeds a sample through a table, and writes a line for each step.
import ./spelling
import ./tables { State, Step, Table, no_action }

pub type ChunkSize = Int where it >= 1, "must be at least 1"

pub data Style {
  // Leaves out the states and the bytes that have no action, so equivalent tables trace alike.
  actions_only: Bool = false,

  // Cuts the sample into chunks of this size, and marks where each one starts.
  chunk_size: ChunkSize? = none,
}

// `state` and `offset` are all that's carried from one chunk to the next.
pub type Tracer {
  source: read Table,
  style: Style,
  state: State,
  offset: Int = 0,
  steps: List<Step> = [],  // Scratch space for a scan.
}

// Each byte with a space on both sides.
const byte_columns: List<Text> = List.filled_by(256, byte => " {spelling.of_byte(u8(byte))} ")

pub fn Tracer.new(source: Table, style: Style) -> Tracer {
  Tracer { source, style, state: source.start }
}

// Traces the next part of the sample, which needn't start or end where a chunk does.
pub fn Tracer.feed(edit self, part: [u8], edit out: Text) {
  size = @style.chunk_size else return @scan(part, edit out)
  var rest = part
  while not rest.is_empty() {
    used = @offset % size
    if used == 0 { @mark_chunk(size, edit out) }
    count = min(size - used, rest.size)
    @scan(rest[..count], edit out)
    rest = rest[count..]
  }
}

fn Tracer.mark_chunk(self, size: ChunkSize, edit out: Text) {
  out.add("# chunk {@offset / size + 1}")
  if not @style.actions_only { out.add(" starts in {@source.state_names[@state]}") }
  out.push('\n')
}

fn Tracer.scan(edit self, bytes: [u8], edit out: Text) {
  @steps.grow_to(bytes.size, Step { next: 0, action: no_action })
  last = @source.scan(@state, bytes, edit @steps[..bytes.size])
  for at, step in @steps[..bytes.size] {
    if @style.actions_only and step.action == no_action { continue }
    out.add("{@offset + at}{byte_columns[bytes[at]]}")
    if not @style.actions_only {
      from = if at == 0 { @state } else { @steps[at - 1].next }
      out.add("{@source.state_names[from]} -> {@source.state_names[step.next]}")
      if step.action != no_action { out.push(' ') }
    }

    out.add("{@source.action_names[step.action]}\n")
  }

  @state = last
  @offset += bytes.size
}

// Traces the end of the sample.
pub fn Tracer.finish(self, edit out: Text) {
  action = @source.end_actions[@state]
  if @style.actions_only and action == no_action { return }
  out.add("{@offset} end")
  if not @style.actions_only { out.add(" {@source.state_names[@state]}") }
  if action != no_action { out.add(" {@source.action_names[action]}") }
  out.push('\n')
}
