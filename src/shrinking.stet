// Makes the smallest table that behaves like a given one.
//
// States, classes and actions are all numbered in the order in which a breadth-first walk meets
// them. So apart from the names of states, tables that behave alike shrink to the very same table.
import ./byte_sets { Classes }
import ./merging
import ./tables { Action, State, Step, Table, no_action }

pub data Shrunk {
  smallest: Table,

  // What each of the source's states became, or none if no input reaches it.
  homes: List<State?>,
}

pub fn shrink(source: Table) -> Shrunk {
  blocks = merging.find_blocks(source)

  // The first state that's reached in each block stands for the whole block.
  var kept = Renumbering.new(source.state_count()), leaders = List<State>()
  var homes = List<State?>.filled(source.state_count(), none)
  for state in reachable_states(source) {
    home = kept.number_for(blocks[state])
    if home == leaders.size { leaders.push(state) }
    homes[state] = home
  }

  var actions = Renumbering.new(source.action_names.size)
  _ = actions.number_for(no_action)
  var steps = List<Step>(), end_actions = List<Action>()
  for state in leaders {
    for step in source.row(state) {
      steps.push(Step {
        next: kept.number_for(blocks[step.next]),
        action: actions.number_for(step.action),
      })
    }

    end_actions.push(actions.number_for(source.end_actions[state]))
  }

  merged = Table {
    state_names: leaders.map(state => copy source.state_names[state]),
    action_names: actions.originals.map(action => copy source.action_names[action]),
    start: 0,
    class_of: source.class_of,
    class_count: source.class_count,
    steps,
    end_actions,
  }

  Shrunk { smallest: group_bytes(merged), homes }
}

// Gives out new numbers from 0, in the order in which the old ones are asked about.
type Renumbering { numbers: List<u32?>, originals: List<u32> = [] }

fn Renumbering.new(count: Size) -> Renumbering { Renumbering { numbers: List.filled(count, none) } }

fn Renumbering.number_for(edit self, original: u32) -> u32 {
  if @numbers[original] is some(number) { return number }
  number = u32(@originals.size)
  @numbers[original] = number
  @originals.push(original)
  number
}

// Lists them breadth first.
fn reachable_states(source: Table) -> List<State> {
  var seen = Renumbering.new(source.state_count()), at = 0
  _ = seen.number_for(source.start)
  while seen.originals.get(at) is some(state) {
    for step in source.row(state) { _ = seen.number_for(step.next) }
    at += 1
  }

  take seen.originals
}

// Joins the classes of bytes that take the same step in every state.
fn group_bytes(take source: Table) -> Table {
  var groups = Classes.new(), leader_of = leading_classes(source, groups)
  for state in 0..source.state_count() {
    row = source.row(State(state))

    // A split is slow, but there can only be 255 of them.
    if every class in 0..row.size { row[class] == row[leader_of[class]] } { continue }
    groups.split_by(byte => row.find(row[source.class_of[byte]]) else panic("it's from this row"))
    leader_of = leading_classes(source, groups)
  }

  if groups.count == source.class_count { return source }
  var steps = List<Step>()
  lowest_bytes = groups.lowest_bytes()
  for state in 0..source.state_count() {
    lowest_bytes.each(byte => steps.push(source.step(State(state), byte)))
  }

  Table { ..source, class_of: groups.class_of, class_count: groups.count, steps }
}

// For each of the table's classes, returns one class that stands for all of those in its group.
fn leading_classes(source: Table, groups: Classes) -> [u8; 256] {
  var by_group = [u8(0); 256], by_class = [u8(0); 256]
  for byte in 0..256 { by_group[groups.class_of[byte]] = source.class_of[byte] }
  for byte in 0..256 {
    by_class[source.class_of[byte]] = by_group[groups.class_of[byte]]
  }

  by_class
}
