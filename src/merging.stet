// Finds the states that behave alike, by Hopcroft's method, in time n × classes × log n.
//
// States start out in blocks by the actions that they give at once. A block is split whenever a
// byte takes some of its states into a given block, the splitter, and the others elsewhere.
//
// Two tables can be merged together. Each keeps its own classes, since the two can have 256 between
// them where the larger has just one.
import ./byte_sets { ByteSet }
import ./joint { Joint }
import ./probing
import ./tables { Action, State, Table, no_action }

pub type BlockId = u32

// Returns each state's block. Two states share one exactly if no input tells them apart.
pub fn find_blocks(source: Table) -> List<BlockId> {
  partition = Partition.new(ActionBlocks.new(source).of_states)
  arrivals = Arrivals.new(source, 0)
  refine(partition, [Predecessors.new(source, arrivals)], probing.of_table(source))
}

// The same, for the states of two tables together.
pub fn find_joint_blocks(joint: Joint) -> List<BlockId> {
  partition = Partition.new(joint_action_blocks(joint))
  left = Arrivals.new(joint.pairing.left, 0)
  right = Arrivals.new(joint.pairing.right, joint.pairing.left.state_count())
  sides = [Predecessors.new(joint.pairing.left, left), Predecessors.new(joint.pairing.right, right)]
  refine(partition, sides, joint.pairing.probes)
}

// There's a side for each table, and `probes` has a byte from each group that none tells apart.
fn refine<n>(
  take partition: Partition,
  take sides: [Predecessors; n],
  probes: [u8],
) -> List<BlockId> {
  var probe_set = ByteSet.empty()
  for byte in probes { probe_set.add(byte) }

  // Each block is a splitter once. That's enough even if it's split afterward, since the smaller
  // part becomes a new block, and what the whole and one part can't split, the other part can't
  // either.
  var splitter = 0
  while splitter < partition.blocks.size {
    var bytes = ByteSet.empty()
    for edit side in sides {
      bytes = bytes.union(side.gather(partition.members_of(splitter)))
    }

    var previous: u8? = none
    bytes.intersection(probe_set).each(byte => {
      // In a sparse table, most bytes bring the same states, which can't split anything again.
      if previous is some(last) and sides.all(side => side.agree(byte, last)) { return }
      previous = byte
      for side in sides {
        for state in side.on_byte(byte) { partition.mark(state) }
      }

      partition.split_marked()
    })

    splitter += 1
  }

  partition.places.map(place => place.block)
}

// A table's states, in blocks by the actions that they give at once. A key of `by_actions` has the
// end action, and then the one for each class.
type ActionBlocks { of_states: List<BlockId>, by_actions: Map<List<Action>, BlockId> }

fn ActionBlocks.new(source: Table) -> ActionBlocks {
  var by_actions = Map<List<Action>, BlockId>(), of_states = List<BlockId>()
  var actions = List<Action>()
  for state, end_action in source.end_actions {
    actions.clear()
    actions.push(end_action)
    for step in source.row(State(state)) { actions.push(step.action) }
    new_block = BlockId(by_actions.size)
    of_states.push(by_actions.get_or_insert(actions[..], new_block))
  }

  ActionBlocks { of_states, by_actions }
}

fn ActionBlocks.count(self) -> Size { @by_actions.size }

// Returns one state from each block.
fn ActionBlocks.samples(self) -> List<State> {
  var samples = List.filled(@count(), State(0))
  for state, block in @of_states { samples[block] = State(state) }
  samples
}

// Returns each state's block by the actions that it gives at once, numbered from 0 with no gaps.
//
// The left table's blocks keep their numbers. Each of the right one's joins the left block that
// gives the same actions, or else takes the next free number.
fn joint_action_blocks(joint: Joint) -> List<BlockId> {
  left = ActionBlocks.new(joint.pairing.left)
  right = ActionBlocks.new(joint.pairing.right)
  var renumbered = List<BlockId>(), next_free = left.count()
  for sample in right.samples() {
    actions = actions_by_left_class(joint, joint.right_state(sample))
    if actions is some(key) and left.by_actions.get(key) is some(block) {
      renumbered.push(block)
    } else {
      renumbered.push(BlockId(next_free))
      next_free += 1
    }
  }

  var blocks = take left.of_states
  for block in right.of_states { blocks.push(renumbered[block]) }
  blocks
}

// Returns the key that a state would have in the left table, or none if it tells apart two bytes
// that are in one class there.
fn actions_by_left_class(joint: Joint, state: State) -> List<Action>? {
  var actions = List.filled(1 + joint.pairing.left.class_count, no_action), seen = ByteSet.empty()
  actions[0] = joint.end_action(state)
  for byte in joint.pairing.probes {
    class = joint.pairing.left.class_of[byte]
    action = joint.step(state, byte).action
    if seen.has(class) and actions[1 + Int(class)] != action { return none }
    seen.add(class)
    actions[1 + Int(class)] = action
  }

  actions
}

type Arrival { from: State, class: u8 }

// Every step of a table, sorted by the state that it leads to. Its states are numbered from
// `shift`.
type Arrivals { shift: Size, all: List<Arrival>, starts: List<Int> }

fn Arrivals.new(source: Table, shift: Size) -> Arrivals {
  // Each start begins at the end of its state's run, and moves down as the run is filled.
  var starts = List.filled(source.state_count() + 1, 0)
  for step in source.steps { starts[step.next] += 1 }
  for state in 1..starts.size { starts[state] += starts[state - 1] }

  var all = List.filled(source.steps.size, Arrival { from: 0, class: 0 })
  for from in 0..source.state_count() {
    for class, step in source.row(State(from)) {
      starts[step.next] -= 1
      all[starts[step.next]] = Arrival { from: State(shift + from), class: u8(class) }
    }
  }

  Arrivals { shift, all, starts }
}

// Returns the steps that lead to a state, which are none if it's the other table's.
fn Arrivals.at(self, state: State) -> [Arrival] {
  own = state - @shift
  if 0 <= own < @starts.size - 1 { @all[@starts[own]..@starts[own + 1]] } else { [] }
}

// Scratch space for the states that each of a table's classes takes into the latest splitter.
type Predecessors {
  arrivals: read Arrivals,
  class_of: [u8; 256],
  class_bytes: List<ByteSet>,
  by_class: List<List<State>>,
  classes_met: List<u8> = [],  // The classes whose lists aren't empty.
}

fn Predecessors.new(source: Table, arrivals: Arrivals) -> Predecessors {
  Predecessors {
    arrivals,
    class_of: source.class_of,
    class_bytes: byte_sets.by_class(source),
    by_class: List.filled(source.class_count, List<State>()),
  }
}

// Starts again with this splitter, and returns the bytes that take any state into it.
fn Predecessors.gather(edit self, splitter: [State]) -> ByteSet {
  for class in @classes_met { @by_class[class].clear() }
  @classes_met.clear()

  for member in splitter {
    for arrival in @arrivals.at(member) {
      if @by_class[arrival.class].is_empty() { @classes_met.push(arrival.class) }
      @by_class[arrival.class].push(arrival.from)
    }
  }

  var bytes = ByteSet.empty()
  for class in @classes_met { bytes = bytes.union(@class_bytes[class]) }
  bytes
}

fn Predecessors.on_byte(self, byte: u8) -> [State] { @by_class[@class_of[byte]] }

fn Predecessors.agree(self, a: u8, b: u8) -> Bool { @on_byte(a) == @on_byte(b) }

// A block is the run first..end of `Partition.members`. During a split, its first `marked` members
// are the ones that are leaving the others.
type Block { first: u32, end: u32, marked: u32 = 0 }

type Place { block: BlockId, position: u32 }

type Partition {
  members: List<State>,
  places: List<Place>,  // One for each state.
  blocks: List<Block>,
  touched: List<BlockId> = [],  // The blocks that have marked members.
}

fn Partition.new(block_of: [BlockId]) -> Partition {
  var members = List.filled_by(block_of.size, state => State(state))
  members.sort_by_int(state => block_of[state])

  var places = List.filled(members.size, Place { block: 0, position: 0 }), blocks = List<Block>()
  for position, state in members {
    block = block_of[state]
    if block == blocks.size {
      blocks.push(Block { first: u32(position), end: u32(position) })
    }

    blocks[block].end += 1
    places[state] = Place { block, position: u32(position) }
  }

  Partition { members, places, blocks }
}

fn Partition.members_of(self, block: Int) -> [State] {
  @members[@blocks[block].first..@blocks[block].end]
}

// Separates the marked states, none of which was marked twice, from the others in their blocks.
fn Partition.split_marked(edit self) {
  while @touched.pop() is some(block) { @split(block) }
}

fn Partition.mark(edit self, state: State) {
  place = @places[state]
  edit block = @blocks[place.block]
  if block.end - block.first == 1 { return }
  if block.marked == 0 { @touched.push(place.block) }

  front = block.first + block.marked
  block.marked += 1
  @places[@members[front]].position = place.position
  @places[state].position = front
  @members.swap(front, place.position)
}

fn Partition.split(edit self, id: BlockId) {
  whole = @blocks[id]
  @blocks[id].marked = 0
  middle = whole.first + whole.marked
  if middle == whole.end { return }

  front = Block { first: whole.first, end: middle }
  back = Block { first: middle, end: whole.end }
  (smaller, larger) = if whole.marked <= whole.end - middle { (front, back) } else { (back, front) }
  for state in @members[smaller.first..smaller.end] { @places[state].block = BlockId(@blocks.size) }
  @blocks[id] = larger
  @blocks.push(smaller)
}
