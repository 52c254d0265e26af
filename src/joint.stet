// Two tables seen as one, so that any state of either can be compared with any other.
//
// Use a Joint to link or merge states whichever table they're in. To follow an input through both
// tables, its Pairing is enough.
import ./pairs { Pairing }
import ./tables { Action, State, Step, Table }

// The left table's states keep their numbers, and the right one's come after them. Actions are
// numbered the same way, except that one which both tables have takes its number from the left.
pub type Joint { pub readonly pairing: Pairing, right_actions: List<Action> }
  where pairing.left.state_count() + pairing.right.state_count() <= u32.max_value()
  claim keeps_names(@pairing.left, @pairing.right, @right_actions)

pub fn Joint.new(take pairing: Pairing) -> Joint {
  right_actions = match_actions(pairing.left, pairing.right)
  Joint { pairing, right_actions }
}

fn match_actions(left: Table, right: Table) -> List<Action> {
  claim keeps_names(left, right, result)

  var in_left = Map<Text, Int>()
  for at, name in left.action_names {
    invariant every known, number in in_left { left.action_names.get(number) == known }

    in_left[name] = at
  }

  var numbers = List<Action>()
  for at, name in right.action_names {
    numbers.push(Action(in_left.get(name) else (left.action_names.size + at)))
  }

  numbers
}

pub fn Joint.state_count(self) -> Int { @pairing.left.state_count() + @pairing.right.state_count() }

// These two turn the right table's own numbers into joint ones.
pub fn Joint.right_state(self, state: State) -> State { State(@pairing.left.state_count() + state) }
pub fn Joint.right_action(self, action: Action) -> Action { @right_actions[action] }

pub fn Joint.right_start(self) -> State { @right_state(@pairing.right.start) }

pub fn Joint.step(self, state: State, byte: u8) -> Step {
  require state < @state_count()
  claim result.next < @state_count()

  shift = @pairing.left.state_count()
  if state < shift { return @pairing.left.step(state, byte) }
  step = @pairing.right.step(State(state - shift), byte)
  Step { next: @right_state(step.next), action: @right_action(step.action) }
}

pub fn Joint.end_action(self, state: State) -> Action {
  require state < @state_count()
  claim never panics

  shift = @pairing.left.state_count()
  if state < shift {
    @pairing.left.end_actions[state]
  } else {
    @right_action(@pairing.right.end_actions[state - shift])
  }
}

// The rest of this file is for proofs, and ties the joint numbers to what each table means.

spec fn action_name(left: Table, right: Table, action: Action) -> Text {
  left.action_names.get(action) else right.action_names.get(action - left.action_names.size) else ""
}

spec fn keeps_names(left: Table, right: Table, numbers: [Action]) -> Bool {
  numbers.size == right.action_names.size and every at in 0..numbers.size {
    action_name(left, right, numbers[at]) == right.action_names[at]
  }
}

pub spec fn Joint.name_of(self, action: Action) -> Text {
  action_name(@pairing.left, @pairing.right, action)
}

pub spec fn Joint.actions_from(self, state: State, input: [u8]) -> [Text] {
  require state < @state_count()

  shift = @pairing.left.state_count()
  if state < shift {
    @pairing.left.actions_from(state, input)
  } else {
    @pairing.right.actions_from(State(state - shift), input)
  }
}

// An input's first byte acts as its probe does.
pub proof fn Joint.one_step(self, state: State, input: [u8]) {
  require state < @state_count()
  claim if input.is_empty() {
    @actions_from(state, input) == [@name_of(@end_action(state))]
  } else {
    step = @step(state, @pairing.probe_for(input[0]))
    @actions_from(state, input) == [@name_of(step.action)] + @actions_from(step.next, input[1..])
  }
}
