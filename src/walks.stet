// Follows every input through both tables, for as long as their actions match or are allowed to
// differ, by visiting pairs of states breadth first.
//
// Unlike search.stet, this can't skip a pair because another one stands for it, since each pair's
// differences are listed under its own states. It can only skip twins, beyond which there's no
// difference. So tables of m and n states may take m × n pairs.
import ./accepting { AcceptFile }
import ./byte_sets { ByteSet }
import ./following { change_after, differs_after, is_followed, pair_after }
import ./pairs { Change, Mismatch, Pair, Pairing, Visit }
import ./tables { Event }
import ./twins { Twins }

// The visits are in the order of their inputs: by length, and then in dictionary order.
pub type Walk {
  visits: Map<Pair, Visit>,
  pub readonly mismatches: List<Mismatch>,
  twins: Twins? = none,
}

pub fn Walk.empty() -> Walk { Walk { visits: Map(), mismatches: [] } }

pub fn explore(pairing: Pairing, accepted: AcceptFile) -> Walk {
  claim result.is_finished(pairing, accepted)

  var walk = Walk.empty(), at = 0
  walk.visits[pairing.start()] = Visit { depth: 0, from: 0, byte: 0 }
  while at < walk.visits.size {
    invariant 0 <= at <= walk.visits.size
    invariant is_tree(pairing, accepted, walk.visits) and is_queue(walk.visits, at)
    invariant every mismatch in walk.mismatches {
      walk.visits.has(mismatch.change.pair) and is_real(pairing, mismatch)
    }

    invariant if walk.twins is some(known) { known.hide_nothing(pairing) }
    invariant every done in 0..at { walk.is_done(pairing, accepted, done) }

    // Finding twins costs more than most walks do, so it waits until pairs outnumber states.
    if walk.twins is none
        and walk.visits.size > pairing.left.state_count() + pairing.right.state_count() {
      walk.twins = Twins.find(pairing)
    }

    spec before = walk
    pair = walk.visits.key_at(at)
    if not walk.skips(pair) {
      followed = inspect(pairing, accepted, pair, edit walk.mismatches)
      follow(pairing, at, followed, edit walk.visits)
      prove is_queue(walk.visits, at)
      prove is_expanded(pairing, accepted, walk.visits, at)
      prove every done in 0..at { walk.is_done(pairing, accepted, done) } by {
        stays_done(pairing, accepted, before, walk, done)
      }
    }

    prove walk.is_done(pairing, accepted, at)
    at += 1
  }

  walk
}

fn Walk.skips(self, pair: Pair) -> Bool { @twins is some(known) and known.has(pair) }

// Adds the pair's mismatches, and returns the bytes that can be followed from it.
fn inspect(
  pairing: Pairing,
  accepted: AcceptFile,
  pair: Pair,
  edit mismatches: List<Mismatch>,
) -> ByteSet {
  proved require pairing.has(pair)
  claim every byte: u8 {
    result.has(byte) == can_follow(pairing, accepted, pair, byte)
  }

  claim is_inspected(pairing, mismatches, pair)
  claim (old mismatches).is_prefix_of(mismatches)
  claim every at in (old mismatches).size..mismatches.size {
    mismatches[at].change.pair == pair and is_real(pairing, mismatches[at])
  }

  var blocked = ByteSet.empty()
  found = pairing.mismatches(pair)
  for change, events in found {
    invariant every byte: u8 {
      own = pairing.change(pair, byte)
      blocked.has(byte) == (not _rest.has(own) and not can_follow(pairing, accepted, pair, byte))
    }

    invariant every done, given_for in found {
      _rest.has(done) or mismatches.has(Mismatch { change: done, events: given_for })
    }

    mismatches.push(Mismatch { change, events })
    blocked = blocked.union(events.bytes.without(accepted.events_for(:allow, change).bytes))
  }

  blocked.complement()
}

// Adds the new pairs that these bytes lead to from the one at position `from`.
fn follow(pairing: Pairing, from: Size, bytes: ByteSet, edit visits: Map<Pair, Visit>) {
  proved require from < visits.size and pairing.has(visits.key_at(from))
  proved require is_queue(visits, from)
  claim starts_with(visits, old visits)
  claim every at in (old visits).size..visits.size {
    visit = visits.value_at(at)
    visit.from == from
      and visit.depth == visits.value_at(from).depth + 1
      and bytes.has(visit.byte)
      and visits.key_at(at) == pairing.next(visits.key_at(from), visit.byte)
  }

  claim every byte: u8 {
    if bytes.has(byte) { visits.has(pairing.next(visits.key_at(from), byte)) }
  }

  pair = visits.key_at(from)
  depth = visits.value_at(from).depth + 1
  var previous = pair
  probes = pairing.probes_among(bytes)
  for count, byte in probes {
    invariant starts_with(visits, old visits) and visits.has(previous)
    invariant every done in 0..count { visits.has(pairing.next(pair, probes[done])) }

    next = pairing.next(pair, byte)
    if next == previous { continue }  // This saves most lookups in a sparse table.
    _ = visits.position_or_insert(next, Visit { depth, from: u32(from), byte })
    previous = next
  }
}

// Returns the first of the shortest inputs that lead to a pair that was visited.
pub fn Walk.input_to(self, pair: Pair) -> List<u8> {
  claim result == @path_to(pair)

  var input = List<u8>(), at = @position_of(pair)
  while @visits.value_at(at).from < at {
    invariant 0 <= at < @visits.size and path(@visits, at) + input.reversed() == @path_to(pair)

    visit = @visits.value_at(at)
    input.push(visit.byte)
    at = visit.from
  }

  input.reverse()
  input
}

// Splits the input that meets this event at this pair into the position of the visit that comes
// before its last byte, and that byte. Returns none for the empty input.
pub fn Walk.last_step(self, pair: Pair, event: Event) -> (Int, u8)? {
  position = @position_of(pair)
  if event is some(byte) { return (position, byte) }
  visit = @visits.value_at(position)
  if visit.depth > 0 { (visit.from, visit.byte) } else { none }
}

fn Walk.position_of(self, pair: Pair) -> Int {
  @visits.position(pair) else panic("the pair was visited")
}

// The rest of this file is the proof. Its last two lemmas say what a finished walk has found.

spec fn can_follow(pairing: Pairing, accepted: AcceptFile, pair: Pair, byte: u8) -> Bool {
  require pairing.has(pair)

  not pairing.differs(pairing.change(pair, byte))
    or accepted.says(:allow, pairing.change(pair, byte), byte)
}

spec fn starts_with(visits: Map<Pair, Visit>, earlier: Map<Pair, Visit>) -> Bool {
  earlier.size <= visits.size and every at in 0..earlier.size {
    visits.key_at(at) == earlier.key_at(at) and visits.value_at(at) == earlier.value_at(at)
  }
}

// Whether the first visit is the start, and each other one follows a byte from an earlier one.
spec fn is_tree(pairing: Pairing, accepted: AcceptFile, visits: Map<Pair, Visit>) -> Bool {
  visits.size > 0
    and visits.key_at(0) == pairing.start()
    and visits.value_at(0).depth == 0
    and (every at in 0..visits.size { pairing.has(visits.key_at(at)) })
    and every at in 1..visits.size { has_parent(pairing, accepted, visits, at) }
}

spec fn has_parent(
  pairing: Pairing,
  accepted: AcceptFile,
  visits: Map<Pair, Visit>,
  at: Int,
) -> Bool {
  require 0 <= at < visits.size

  Visit { depth, from, byte } = visits.value_at(at)
  from < at
    and depth == visits.value_at(from).depth + 1
    and pairing.has(visits.key_at(from))
    and can_follow(pairing, accepted, visits.key_at(from), byte)
    and visits.key_at(at) == pairing.next(visits.key_at(from), byte)
}

// Whether depths never fall, and rise by at most one from the front on.
spec fn is_queue(visits: Map<Pair, Visit>, front: Int) -> Bool {
  every later in 0..visits.size {
    every at in 0..later {
      rise = Int(visits.value_at(later).depth) - visits.value_at(at).depth
      rise >= 0 and (at < front or rise <= 1)
    }
  }
}

spec fn is_real(pairing: Pairing, mismatch: Mismatch) -> Bool {
  change = mismatch.change
  pairing.has(change.pair) and every event: Event {
    if mismatch.events.has(event) {
      change == pairing.change(change.pair, event) and pairing.differs(change)
    }
  }
}

pub spec fn is_recorded(mismatches: [Mismatch], change: Change, event: Event) -> Bool {
  any mismatch in mismatches { mismatch.change == change and mismatch.events.has(event) }
}

spec fn is_inspected(pairing: Pairing, mismatches: [Mismatch], pair: Pair) -> Bool {
  pairing.has(pair) and every event: Event {
    if pairing.differs(pairing.change(pair, event)) {
      is_recorded(mismatches, pairing.change(pair, event), event)
    }
  }
}

// Whether each byte that can be followed from this visit leads to one that's at most one deeper.
spec fn is_expanded(
  pairing: Pairing,
  accepted: AcceptFile,
  visits: Map<Pair, Visit>,
  at: Int,
) -> Bool {
  require 0 <= at < visits.size

  pair = visits.key_at(at)
  pairing.has(pair) and every byte: u8 {
    if can_follow(pairing, accepted, pair, byte) {
      visits.get(pairing.next(pair, byte)) is some(next)
        and next.depth <= visits.value_at(at).depth + 1
    }
  }
}

spec fn Walk.is_done(self, pairing: Pairing, accepted: AcceptFile, at: Int) -> Bool {
  require 0 <= at < @visits.size

  pair = @visits.key_at(at)
  @skips(pair)
    or (is_inspected(pairing, @mismatches, pair) and is_expanded(pairing, accepted, @visits, at))
}

proof fn stays_done(pairing: Pairing, accepted: AcceptFile, before: Walk, after: Walk, at: Int) {
  require 0 <= at < before.visits.size, before.is_done(pairing, accepted, at)
  require after.twins == before.twins
  require starts_with(after.visits, before.visits), before.mismatches.is_prefix_of(after.mismatches)
  claim after.is_done(pairing, accepted, at)
}

pub spec fn Walk.is_finished(self, pairing: Pairing, accepted: AcceptFile) -> Bool {
  is_tree(pairing, accepted, @visits)
    and (if @twins is some(known) { known.hide_nothing(pairing) } else { true })
    and (every at in 0..@visits.size { @is_done(pairing, accepted, at) })
    and every mismatch in @mismatches {
      @visits.has(mismatch.change.pair) and is_real(pairing, mismatch)
    }
}

spec fn path(visits: Map<Pair, Visit>, at: Int) -> [u8] {
  require 0 <= at < visits.size
  decreases at

  visit = visits.value_at(at)
  if visit.from < at { path(visits, visit.from) + [visit.byte] } else { [] }
}

pub spec fn Walk.path_to(self, pair: Pair) -> [u8] {
  if @visits.position(pair) is some(at) { path(@visits, at) } else { [] }
}

proof fn path_leads_there(
  pairing: Pairing,
  accepted: AcceptFile,
  visits: Map<Pair, Visit>,
  at: Int,
) {
  require is_tree(pairing, accepted, visits), 0 <= at < visits.size

  spec input = path(visits, at)
  claim input.size == visits.value_at(at).depth
  claim pair_after(pairing.left, pairing.right, input) == visits.key_at(at)
  claim is_followed(pairing.left, pairing.right, accepted, input)

  decreases at

  if at > 0 {
    visit = visits.value_at(at)
    prove has_parent(pairing, accepted, visits, at)
    path_leads_there(pairing, accepted, visits, visit.from)
    prove input[..input.size - 1] == path(visits, visit.from)
    following.differs_by_names(pairing.left, pairing.right, path(visits, visit.from), visit.byte)
  }
}

proof fn Walk.reaches(self, pairing: Pairing, accepted: AcceptFile, input: [u8]) {
  require @is_finished(pairing, accepted), is_followed(pairing.left, pairing.right, accepted, input)

  spec pair = pair_after(pairing.left, pairing.right, input)
  claim @skips(pair) or (@visits.get(pair) is some(visit) and visit.depth <= input.size)

  decreases input.size

  if input.last() is some(byte) {
    before = input[..input.size - 1]
    from = pair_after(pairing.left, pairing.right, before)
    @reaches(pairing, accepted, before)
    following.differs_by_names(pairing.left, pairing.right, before, byte)
    prove pair == pairing.next(from, byte)
    prove can_follow(pairing, accepted, from, byte)
    if @skips(from) {
      prove @twins is some(known) and known.stay_twins(pairing, from, byte)
    } else {
      prove @visits.position(from) is some(at) and @is_done(pairing, accepted, at)
    }
  }
}

// Wherever a followed input meets unequal actions, they're recorded, with a path that's no longer.
pub proof fn Walk.misses_nothing(
  self,
  pairing: Pairing,
  accepted: AcceptFile,
  input: [u8],
  event: Event,
) {
  require @is_finished(pairing, accepted), is_followed(pairing.left, pairing.right, accepted, input)
  require differs_after(pairing.left, pairing.right, input, event)

  spec change = change_after(pairing.left, pairing.right, input, event)
  claim is_recorded(@mismatches, change, event) and @path_to(change.pair).size <= input.size

  @reaches(pairing, accepted, input)
  following.differs_by_names(pairing.left, pairing.right, input, event)
  if @skips(change.pair) {
    prove @twins is some(known) and known.stay_twins(pairing, change.pair, event)
  } else if @visits.position(change.pair) is some(at) {
    prove @is_done(pairing, accepted, at)
    path_leads_there(pairing, accepted, @visits, at)
  }
}

// Whatever is recorded really happens after its path, which is followed.
pub proof fn Walk.invents_nothing(
  self,
  pairing: Pairing,
  accepted: AcceptFile,
  change: Change,
  event: Event,
) {
  require @is_finished(pairing, accepted), is_recorded(@mismatches, change, event)

  spec input = @path_to(change.pair)
  claim is_followed(pairing.left, pairing.right, accepted, input)
  claim change_after(pairing.left, pairing.right, input, event) == change
  claim differs_after(pairing.left, pairing.right, input, event)

  if @visits.position(change.pair) is some(at) { path_leads_there(pairing, accepted, @visits, at) }
  following.differs_by_names(pairing.left, pairing.right, input, event)
}
