// Lists every difference between two tables that an accept file doesn't mean.
import ./accepting { AcceptFile }
import ./events { EventSet }
import ./following { change_after, is_unmeant }
import ./pairs { Change, Mismatch, Pairing }
import ./ranking
import ./tables { Event, Table }
import ./verdicts
import ./walks { Walk }

// `events` is either some bytes or just the end. `shown_on` is the one that its input shows it on.
pub data Difference { change: Change, events: EventSet, shown_on: Event }

pub type Review {
  pub readonly is_equivalent: Bool,
  pub readonly differences: List<Difference>,
  pub readonly unused_lines: List<Int>,

  // Inputs are spelled out one at a time, since together they can be far larger than the tables.
  walk: Walk,
}

pub fn review(left: Table, right: Table, accepted: AcceptFile) -> Review {
  claim result.is_equivalent == verdicts.behave_alike(left, right)
  claim if result.is_equivalent {
    result.differences.is_empty()
  } else {
    result.is_complete(left, right, accepted)
  }

  claim every difference in result.differences {
    result.really_shows(left, right, accepted, difference)
  }

  claim if result.differences.is_empty() { following.differ_only_as_meant(left, right, accepted) }

  if verdicts.compare(left, right) is :equivalent {
    all_lines = accepted.unused_lines([])
    return Review {
      is_equivalent: true,
      differences: [],
      unused_lines: all_lines,
      walk: Walk.empty(),
    }
  }

  pairing = Pairing.new(left, right)
  walk = walks.explore(pairing, accepted)
  var differences = unmeant(accepted, walk.mismatches)
  differences.sort_by_int(difference => input_order(walk, difference))
  unused_lines = accepted.unused_lines(walk.mismatches)
  found = Review { is_equivalent: false, differences, unused_lines, walk }
  proof found.is_right(pairing, accepted)
  found
}

fn unmeant(accepted: AcceptFile, mismatches: [Mismatch]) -> List<Difference> {
  claim lists_unmeant(accepted, mismatches, result)

  var differences = List<Difference>()
  for at, mismatch in mismatches {
    invariant every done in 0..at { is_listed(accepted, mismatches[done], differences) }
    invariant every difference in differences { is_from(accepted, mismatches, difference) }

    change = mismatch.change
    meant = accepted.events_for(:allow, change).union(accepted.events_for(:stop, change))
    if mismatch.events.has_end and not meant.has_end {
      differences.push(Difference { change, events: EventSet { has_end: true }, shown_on: none })
    }

    bytes = mismatch.events.bytes.without(meant.bytes)
    if ranking.first_of(bytes) is some(first) {
      differences.push(Difference { change, events: EventSet { bytes }, shown_on: first })
    }
  }

  differences
}

// Numbers a difference by its input's length, and then in dictionary order.
fn input_order(walk: Walk, difference: Difference) -> Int {
  (before, byte) = walk.last_step(difference.change.pair, difference.shown_on) else return -1
  before * 256 + ranking.rank_of(byte)
}

// Returns the first of the shortest inputs that show one of this review's differences.
pub fn Review.input_for(self, difference: Difference) -> List<u8> {
  claim result == following.extended(@lead_up(difference), difference.shown_on)

  var input = @walk.input_to(difference.change.pair)
  if difference.shown_on is some(byte) { input.push(byte) }
  input
}

// The part of a difference's input that comes before the event that shows it.
spec fn Review.lead_up(self, difference: Difference) -> [u8] {
  @walk.path_to(difference.change.pair)
}

// Whether all that has to be listed is, with an input that's no longer than any other for it.
spec fn Review.is_complete(self, left: Table, right: Table, accepted: AcceptFile) -> Bool {
  every input: [u8], event: Event {
    if is_unmeant(left, right, accepted, input, event) {
      @lists(change_after(left, right, input, event), event, input.size)
    }
  }
}

spec fn Review.lists(self, change: Change, event: Event, length: Int) -> Bool {
  any difference in @differences {
    difference.change == change
      and difference.events.has(event)
      and @lead_up(difference).size <= length
  }
}

// Whether the difference's input reaches its states, where each of its events has to be listed.
spec fn Review.really_shows(
  self,
  left: Table,
  right: Table,
  accepted: AcceptFile,
  difference: Difference,
) -> Bool {
  input = @lead_up(difference)
  difference.is_well_formed() and every event: Event {
    if difference.events.has(event) {
      is_unmeant(left, right, accepted, input, event)
        and change_after(left, right, input, event) == difference.change
    }
  }
}

// Whether it's shown on one of its own events, and those are all bytes or just the end.
spec fn Difference.is_well_formed(self) -> Bool {
  @events.has(@shown_on) and @events.has_end == @events.bytes.is_empty()
}

// The rest of this file is the proof.

spec fn lists_unmeant(
  accepted: AcceptFile,
  mismatches: [Mismatch],
  differences: [Difference],
) -> Bool {
  (every mismatch in mismatches { is_listed(accepted, mismatch, differences) })
    and every difference in differences { is_from(accepted, mismatches, difference) }
}

spec fn is_listed(accepted: AcceptFile, mismatch: Mismatch, differences: [Difference]) -> Bool {
  every event: Event {
    if mismatch.events.has(event) and not accepted.means(mismatch.change, event) {
      any difference in differences {
        difference.change == mismatch.change and difference.events.has(event)
      }
    }
  }
}

spec fn is_from(accepted: AcceptFile, mismatches: [Mismatch], difference: Difference) -> Bool {
  difference.is_well_formed() and every event: Event {
    if difference.events.has(event) {
      walks.is_recorded(mismatches, difference.change, event)
        and not accepted.means(difference.change, event)
    }
  }
}

proof fn Review.is_right(self, pairing: Pairing, accepted: AcceptFile) {
  require @walk.is_finished(pairing, accepted),
    lists_unmeant(accepted, @walk.mismatches, @differences)

  spec left = pairing.left
  spec right = pairing.right
  claim @is_complete(left, right, accepted)
  claim every difference in @differences { @really_shows(left, right, accepted, difference) }
  claim if @differences.is_empty() { following.differ_only_as_meant(left, right, accepted) }

  prove every input: [u8], event: Event {
    if is_unmeant(left, right, accepted, input, event) {
      @lists(change_after(left, right, input, event), event, input.size)
    }
  } by {
    @walk.misses_nothing(pairing, accepted, input, event)
  }

  prove every difference in @differences {
    every event: Event {
      if difference.events.has(event) {
        is_unmeant(left, right, accepted, @lead_up(difference), event)
          and change_after(left, right, @lead_up(difference), event) == difference.change
      }
    }
  } by {
    @walk.invents_nothing(pairing, accepted, difference.change, event)
  }

  if @differences.is_empty() { following.nothing_unmeant(left, right, accepted) }
}
