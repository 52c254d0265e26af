// Sets of bytes that may also hold the end of the input.
import ./byte_sets { ByteSet }
import ./tables { Event }

pub data EventSet { bytes: ByteSet = ByteSet.empty(), has_end: Bool = false }

pub fn EventSet.has(self, event: Event) -> Bool {
  if event is some(byte) { @bytes.has(byte) } else { @has_end }
}

pub fn EventSet.union(self, other: EventSet) -> EventSet {
  claim every event: Event { result.has(event) == (@has(event) or other.has(event)) }

  EventSet { bytes: @bytes.union(other.bytes), has_end: @has_end or other.has_end }
}

pub fn EventSet.overlaps(self, other: EventSet) -> Bool {
  (@has_end and other.has_end) or not @bytes.intersection(other.bytes).is_empty()
}
