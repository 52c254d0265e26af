// Follows every input through both tables, for as long as their actions match or are allowed to
// differ, by visiting pairs of states breadth first.
//
// Unlike search.stet, this can't skip a pair because another one stands for it, since each pair's
// differences are listed under its own states. It can only skip twins, beyond which there's no
// difference. So tables of m and n states may take m × n pairs.
import ./accepting { AcceptFile }
import ./byte_sets { ByteSet }
import ./pairs { Mismatch, Pair, Pairing }
import ./tables { Event }
import ./twins { Twins }

// A pair's first input has `depth` bytes. It ends with `byte`, from the pair at position `from`.
type Visit { depth: u32, from: u32, byte: u8 }

// The visits are in the order of their inputs: by length, and then in dictionary order.
pub type Walk { visits: Map<Pair, Visit>, pub readonly mismatches: List<Mismatch> }

pub fn Walk.empty() -> Walk { Walk { visits: Map(), mismatches: [] } }

pub fn explore(both: Pairing, accepted: AcceptFile) -> Walk {
  var walk = Walk.empty(), known_twins: Twins? = none, at = 0
  walk.visits[both.start()] = Visit { depth: 0, from: 0, byte: 0 }
  while at < walk.visits.size {
    // Finding twins costs more than most walks do, so it waits until pairs outnumber states.
    if known_twins is none
        and walk.visits.size > both.left.state_count() + both.right.state_count() {
      known_twins = Twins.find(both.left, both.right)
    }

    pair = walk.visits.key_at(at)
    if known_twins?.has(pair) != true {
      followed = inspect(both, accepted, pair, edit walk.mismatches)
      follow(both, at, followed, edit walk.visits)
    }

    at += 1
  }

  walk
}

// Adds the pair's mismatches, and returns the bytes that can be followed from it.
fn inspect(
  both: Pairing,
  accepted: AcceptFile,
  pair: Pair,
  edit mismatches: List<Mismatch>,
) -> ByteSet {
  var blocked = ByteSet.empty()
  for change, events in both.mismatches(pair) {
    mismatches.push(Mismatch { change, events })
    blocked = blocked.union(events.bytes.without(accepted.events_for(:allow, change).bytes))
  }

  blocked.complement()
}

// Adds the new pairs that these bytes lead to from the one at position `from`.
fn follow(both: Pairing, from: Size, bytes: ByteSet, edit visits: Map<Pair, Visit>) {
  pair = visits.key_at(from)
  depth = visits.value_at(from).depth + 1
  var previous = pair
  for byte in both.probes_among(bytes) {
    next = both.next(pair, byte)
    if next == previous { continue }  // This saves most lookups in a sparse table.
    _ = visits.position_or_insert(next, Visit { depth, from: u32(from), byte })
    previous = next
  }
}

// Returns the first of the shortest inputs that lead to a pair that was visited.
pub fn Walk.input_to(self, pair: Pair) -> List<u8> {
  var input = List<u8>(), visit = @visits[pair]
  while visit.depth > 0 {
    input.push(visit.byte)
    visit = @visits.value_at(visit.from)
  }

  input.reverse()
  input
}

// Splits the input that meets this event at this pair into the position of the visit that comes
// before its last byte, and that byte. Returns none for the empty input.
pub fn Walk.last_step(self, pair: Pair, event: Event) -> (Int, u8)? {
  position = @visits.position(pair) else panic("the pair was visited")
  if event is some(byte) { return (position, byte) }
  visit = @visits.value_at(position)
  if visit.depth > 0 { (visit.from, visit.byte) } else { none }
}
