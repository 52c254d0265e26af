// Two tables seen as one, so that any state of either can be compared with any other.
import ./tables { Action, State, Step, Table }

// The left table's states keep their numbers, and the right one's come after them. Actions are
// numbered the same way, except that one which both tables have takes its number from the left.
pub type Joint {
  pub readonly left: read Table,
  pub readonly right: read Table,

  // One byte from each group that neither table tells apart, with the most readable first.
  pub readonly probes: List<u8>,

  right_actions: List<Action>,
}

pub fn Joint.new(left: Table, right: Table) -> Joint {
  Joint {
    left,
    right,
    probes: choose_probes(left, right),
    right_actions: match_actions(left, right),
  }
}

fn match_actions(left: Table, right: Table) -> List<Action> {
  in_left = Set.of(left.action_names)
  var numbers = List<Action>()
  for at, name in right.action_names {
    numbers.push(Action(in_left.position(name) else (left.action_names.size + at)))
  }

  numbers
}

const readable_bytes: [u8] = "abcdefghijklmnopqrstuvwxyzABCDEFGHIJKLMNOPQRSTUVWXYZ0123456789"
  + "!\"#$%&'()*+,-./:;<=>?@[\\]^_`\{|}~ \n\t\r"

fn choose_probes(left: Table, right: Table) -> List<u8> {
  var probes = List<u8>()
  for byte in readable_bytes + List.filled_by(256, i => u8(i)) {
    if not probes.any(probe => are_alike(left, right, probe, byte)) { probes.push(byte) }
  }

  probes
}

fn are_alike(left: Table, right: Table, a: u8, b: u8) -> Bool {
  left.class_of[a] == left.class_of[b] and right.class_of[a] == right.class_of[b]
}

pub fn Joint.state_count(self) -> Int { @left.state_count() + @right.state_count() }

pub fn Joint.right_start(self) -> State { State(@left.state_count() + @right.start) }

pub fn Joint.step(self, state: State, byte: u8) -> Step {
  shift = @left.state_count()
  if state < shift { return @left.step(state, byte) }
  step = @right.step(State(state - shift), byte)
  Step { next: State(shift + step.next), action: @right_actions[step.action] }
}

pub fn Joint.end_action(self, state: State) -> Action {
  shift = @left.state_count()
  if state < shift {
    @left.end_actions[state]
  } else {
    @right_actions[@right.end_actions[state - shift]]
  }
}
