// Finds the states that behave alike, by Hopcroft's method, in time n × classes × log n.
//
// States start out in blocks by the actions that they give at once. A block is split whenever a
// byte takes some of its states into a given block, the splitter, and the others elsewhere.
import ./joint { Joint }
import ./tables { Action, ClassCount, State, Step, Table }

pub type BlockId = u32

// The steps and end actions of one table, or of two that are seen as one.
type Rows { class_count: ClassCount, steps: [Step], end_actions: [Action] }

fn Rows.state_count(self) -> Size { @end_actions.size }

fn Rows.row(self, state: State) -> [Step] {
  first = Int(state) * @class_count
  @steps[first..first + @class_count]
}

// Returns each state's block. Two states share one exactly if no input tells them apart.
pub fn find_blocks(source: Table) -> List<BlockId> {
  refine(Rows {
    class_count: source.class_count,
    steps: source.steps,
    end_actions: source.end_actions,
  })
}

// The same, for the states of two tables together.
pub fn find_joint_blocks(both: Joint) -> List<BlockId> {
  var steps = List<Step>()
  steps.reserve(both.state_count() * both.probes.size)
  for state in 0..both.state_count() {
    for byte in both.probes { steps.push(both.step(State(state), byte)) }
  }

  end_actions = List.filled_by(both.state_count(), state => both.end_action(State(state)))
  refine(Rows { class_count: both.probes.size, steps, end_actions })
}

fn refine(source: Rows) -> List<BlockId> {
  var partition = Partition.new(blocks_by_actions(source))
  arrivals = Arrivals.new(source)
  var by_class = List.filled(source.class_count, List<State>()), classes_met = List<u8>()

  // Each block is a splitter once. That's enough even if it's split afterward, since the smaller
  // part becomes a new block, and what the whole and one part can't split, the other part can't
  // either.
  var splitter = 0
  while splitter < partition.blocks.size {
    for state in partition.members_of(splitter) {
      for arrival in arrivals.into(state) {
        if by_class[arrival.class].is_empty() { classes_met.push(arrival.class) }
        by_class[arrival.class].push(arrival.from)
      }
    }

    for class in classes_met {
      partition.split_off(by_class[class])
      by_class[class].clear()
    }

    classes_met.clear()
    splitter += 1
  }

  partition.places.map(place => place.block)
}

// Numbers the blocks from 0, with no gaps.
fn blocks_by_actions(source: Rows) -> List<BlockId> {
  var known = Map<List<Action>, Bool>(), actions = List<Action>(), blocks = List<BlockId>()
  for state, end_action in source.end_actions {
    actions.clear()
    actions.push(end_action)
    for step in source.row(State(state)) { actions.push(step.action) }
    blocks.push(BlockId(known.position_or_insert(actions[..], true)))
  }

  blocks
}

type Arrival { from: State, class: u8 }

// Every step of a table, sorted by the state that it leads to.
type Arrivals { all: List<Arrival>, starts: List<Int> }

fn Arrivals.new(source: Rows) -> Arrivals {
  // Each start begins at the end of its state's run, and moves down as the run is filled.
  var starts = List.filled(source.state_count() + 1, 0)
  for step in source.steps { starts[step.next] += 1 }
  for state in 1..starts.size { starts[state] += starts[state - 1] }

  var all = List.filled(source.steps.size, Arrival { from: 0, class: 0 })
  for from in 0..source.state_count() {
    for class, step in source.row(State(from)) {
      starts[step.next] -= 1
      all[starts[step.next]] = Arrival { from: State(from), class: u8(class) }
    }
  }

  Arrivals { all, starts }
}

fn Arrivals.into(self, state: State) -> [Arrival] { @all[@starts[state]..@starts[state + 1]] }

// A block is the run first..end of `Partition.members`. During a split, its first `marked` members
// are the ones that are leaving the others.
type Block { first: u32, end: u32, marked: u32 = 0 }

type Place { block: BlockId, position: u32 }

type Partition {
  members: List<State>,
  places: List<Place>,  // One for each state.
  blocks: List<Block>,
  touched: List<BlockId> = [],  // The blocks that have marked members.
}

fn Partition.new(block_of: [BlockId]) -> Partition {
  var members = List.filled_by(block_of.size, state => State(state))
  members.sort_by_int(state => block_of[state])

  var places = List.filled(members.size, Place { block: 0, position: 0 }), blocks = List<Block>()
  for position, state in members {
    block = block_of[state]
    if block == blocks.size {
      blocks.push(Block { first: u32(position), end: u32(position) })
    }

    blocks[block].end += 1
    places[state] = Place { block, position: u32(position) }
  }

  Partition { members, places, blocks }
}

fn Partition.members_of(self, block: Int) -> [State] {
  @members[@blocks[block].first..@blocks[block].end]
}

// Separates these states, none of which is listed twice, from the others in their blocks.
fn Partition.split_off(edit self, states: [State]) {
  for state in states { @mark(state) }
  while @touched.pop() is some(block) { @split(block) }
}

fn Partition.mark(edit self, state: State) {
  place = @places[state]
  edit block = @blocks[place.block]
  if block.end - block.first == 1 { return }
  if block.marked == 0 { @touched.push(place.block) }

  front = block.first + block.marked
  block.marked += 1
  @places[@members[front]].position = place.position
  @places[state].position = front
  @members.swap(front, place.position)
}

fn Partition.split(edit self, id: BlockId) {
  whole = @blocks[id]
  @blocks[id].marked = 0
  middle = whole.first + whole.marked
  if middle == whole.end { return }

  front = Block { first: whole.first, end: middle }
  back = Block { first: middle, end: whole.end }
  (smaller, larger) = if whole.marked <= whole.end - middle { (front, back) } else { (back, front) }
  for state in @members[smaller.first..smaller.end] { @places[state].block = BlockId(@blocks.size) }
  @blocks[id] = larger
  @blocks.push(smaller)
}
