// Picks probes. A probe is a byte that stands for a whole group of bytes which behave alike, so
// that trying each probe is as good as trying every byte.
import ./byte_sets { ByteSet }
import ./ranking
import ./tables { Table }

pub fn are_alike(left: Table, right: Table, a: u8, b: u8) -> Bool {
  left.class_of[a] == left.class_of[b] and right.class_of[a] == right.class_of[b]
}

// Returns each byte's group: the bytes that neither table tells from it.
pub fn groups_of(left: Table, right: Table) -> List<ByteSet> {
  claim result.size == 256
    and every a: u8, b: u8 { result[a].has(b) == are_alike(left, right, a, b) }

  in_left = byte_sets.by_class(left)
  in_right = byte_sets.by_class(right)
  List.filled_by(256, byte => {
    in_left[left.class_of[byte]].intersection(in_right[right.class_of[byte]])
  })
}

// Returns the first of these bytes from each group, in rank order.
pub fn choose(groups: [ByteSet], bytes: ByteSet) -> List<u8> {
  proved require groups.size == 256 and every byte: u8 { groups[byte].has(byte) }
  claim every probe in result { bytes.has(probe) }
  claim every byte: u8 {
    if bytes.has(byte) {
      any probe in result { groups[probe].has(byte) }
    }
  }

  proof ranking.ranks_every_byte()
  var probes = List<u8>(), rest = bytes
  for byte in ranking.ranked_bytes {
    invariant every other: u8 {
      if rest.has(other) {
        bytes.has(other)
      } else if bytes.has(other) {
        any probe in probes { groups[probe].has(other) }
      }
    }

    if not rest.has(byte) { continue }
    probes.push(byte)
    rest = rest.without(groups[byte])
  }

  probes
}

// Returns a probe for each of one table's classes.
pub fn of_table(source: Table) -> List<u8> { choose(groups_of(source, source), ByteSet.full()) }
