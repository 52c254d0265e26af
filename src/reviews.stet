// Lists every difference between two tables that an accept file doesn't mean.
import ./accepting { AcceptFile }
import ./events { EventSet }
import ./pairs { Change, Mismatch, Pairing }
import ./tables { Event, Table }
import ./verdicts
import ./walks { Walk }

// `events` is either some bytes or just the end. `shown_on` is the one that its input shows it on.
pub data Difference { change: Change, events: EventSet, shown_on: Event }

pub type Review {
  pub readonly is_equivalent: Bool,
  pub readonly differences: List<Difference>,
  pub readonly unused_lines: List<Int>,

  // Inputs are spelled out one at a time, since together they can be far larger than the tables.
  walk: Walk,
}

pub fn review(left: Table, right: Table, accepted: AcceptFile) -> Review {
  both = Pairing.new(left, right)
  is_equivalent = verdicts.compare(left, right) is :equivalent
  walk = if is_equivalent { Walk.empty() } else { walks.explore(both, accepted) }

  var differences = unmeant(both, accepted, walk.mismatches)
  differences.sort_by_int(difference => input_order(both, walk, difference))
  Review { is_equivalent, differences, unused_lines: accepted.unused_lines(walk.mismatches), walk }
}

fn unmeant(both: Pairing, accepted: AcceptFile, mismatches: [Mismatch]) -> List<Difference> {
  var differences = List<Difference>()
  for mismatch in mismatches {
    change = mismatch.change
    meant = accepted.events_for(:allow, change).union(accepted.events_for(:stop, change))
    if mismatch.events.has_end and not meant.has_end {
      differences.push(Difference { change, events: EventSet { has_end: true }, shown_on: none })
    }

    bytes = mismatch.events.bytes.without(meant.bytes)
    if both.ranked_bytes.first_where(byte => bytes.has(byte)) is some(first) {
      differences.push(Difference { change, events: EventSet { bytes }, shown_on: first })
    }
  }

  differences
}

// Numbers a difference by its input's length, and then in dictionary order.
fn input_order(both: Pairing, walk: Walk, difference: Difference) -> Int {
  (before, byte) = walk.last_step(difference.change.pair, difference.shown_on) else return -1
  before * 256 + (both.ranked_bytes.find(byte) else panic("every byte has a rank"))
}

// Returns the first of the shortest inputs that show one of this review's differences.
pub fn Review.input_for(self, difference: Difference) -> List<u8> {
  var input = @walk.input_to(difference.change.pair)
  if difference.shown_on is some(byte) { input.push(byte) }
  input
}
