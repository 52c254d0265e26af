// Two tables run side by side, and the ways in which a pair of their states can differ.
//
// Use a Pairing to feed both tables the same input. Each keeps its own numbers for its states and
// actions. To put the states of both into one list, build a Joint on it (joint.stet).
import ./byte_sets { ByteSet }
import ./events { EventSet }
import ./probing
import ./tables { Action, Event, State, Table }

pub data Pair { left: State, right: State }

// How a breadth-first search first reached a pair. The input has `depth` bytes, and ends with
// `byte`, from the pair at position `from`, which comes earlier unless this is the start.
pub data Visit { depth: u32, from: u32, byte: u8 }

// A state of each table, and an action that each gives there.
pub data Change { pair: Pair, left_action: Action, right_action: Action }

// Unequal actions, and the events that they're given for.
pub data Mismatch { change: Change, events: EventSet }

pub type Pairing {
  pub readonly left: read Table,
  pub readonly right: read Table,

  // For each byte, the ones that neither table tells from it.
  groups: List<ByteSet>,

  // The probes among all of the bytes, with the most readable first.
  pub readonly probes: List<u8>,
}
  claim @groups.size == 256
    and every a: u8, b: u8 { @groups[a].has(b) == probing.are_alike(@left, @right, a, b) }
  claim every byte: u8 {
    any probe in @probes { @groups[probe].has(byte) }
  }

pub fn Pairing.has(self, pair: Pair) -> Bool {
  pair.left < @left.state_count() and pair.right < @right.state_count()
}

pub fn Pairing.new(left: Table, right: Table) -> Pairing {
  groups = probing.groups_of(left, right)
  probes = probing.choose(groups, ByteSet.full())
  Pairing { left, right, groups, probes }
}

pub fn Pairing.start(self) -> Pair { Pair { left: @left.start, right: @right.start } }

pub fn Pairing.next(self, pair: Pair, byte: u8) -> Pair {
  Pair { left: @left.step(pair.left, byte).next, right: @right.step(pair.right, byte).next }
}

pub fn Pairing.change(self, pair: Pair, event: Event) -> Change {
  Change {
    pair,
    left_action: @left.action_for(pair.left, event),
    right_action: @right.action_for(pair.right, event),
  }
}

pub fn Pairing.differs(self, change: Change) -> Bool {
  @left.action_names[change.left_action] != @right.action_names[change.right_action]
}

// Returns the first of these bytes from each group that neither table tells apart, in rank order.
pub fn Pairing.probes_among(self, bytes: ByteSet) -> List<u8> {
  claim every probe in result { bytes.has(probe) }
  claim every byte: u8 {
    if bytes.has(byte) {
      any probe in result { probing.are_alike(@left, @right, probe, byte) }
    }
  }

  if bytes == ByteSet.full() { @probes } else { probing.choose(@groups, bytes) }
}

pub spec fn Pairing.probe_for(self, byte: u8) -> u8 {
  claim @probes.has(result) and probing.are_alike(@left, @right, result, byte)

  @probes.first_where(probe => probing.are_alike(@left, @right, probe, byte)) else byte
}

// Returns the unequal actions that the two states give, each with the events that it's given for.
pub fn Pairing.mismatches(self, pair: Pair) -> Map<Change, EventSet> {
  require @has(pair)
  claim every change, given_for in result {
    change.pair == pair and every event: Event {
      if given_for.has(event) { change == @change(pair, event) and @differs(change) }
    }
  }

  claim every event: Event {
    change = @change(pair, event)
    if @differs(change) {
      result.get(change) is some(given_for) and given_for.has(event)
    }
  }

  var found = Map<Change, EventSet>()
  at_end = @change(pair, none)
  if @differs(at_end) { found[at_end] = EventSet { has_end: true } }
  for at, byte in @probes {
    invariant if @differs(at_end) { found.get(at_end)?.has_end == true }
    invariant every done in 0..at {
      every other: u8 {
        if @groups[@probes[done]].has(other) and @differs(@change(pair, other)) {
          found.get(@change(pair, other)) is some(so_far) and so_far.has(other)
        }
      }
    }

    change = @change(pair, byte)
    if not @differs(change) { continue }
    edit given_for = found.get_or_insert(change, EventSet {})
    given_for.bytes = given_for.bytes.union(@groups[byte])
  }

  found
}
