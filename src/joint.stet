// Two tables seen as one, so that any state of either can be compared with any other.
import ./ranking
import ./tables { Action, State, Step, Table }

// The left table's states keep their numbers, and the right one's come after them. Actions are
// numbered the same way, except that one which both tables have takes its number from the left.
pub type Joint {
  pub readonly left: read Table,
  pub readonly right: read Table,

  // One byte from each group that neither table tells apart, with the most readable first.
  pub readonly probes: List<u8>,

  right_actions: List<Action>,
} where left.state_count() + right.state_count() <= u32.max_value()
  claim every byte: u8 { has_probe(@left, @right, @probes, byte) }
  claim keeps_names(@left, @right, @right_actions)

pub fn Joint.new(left: Table, right: Table) -> Joint {
  Joint {
    left,
    right,
    probes: choose_probes(left, right, ranking.ranked_bytes),
    right_actions: match_actions(left, right),
  }
}

fn match_actions(left: Table, right: Table) -> List<Action> {
  claim keeps_names(left, right, result)

  var in_left = Map<Text, Int>()
  for at, name in left.action_names {
    invariant every known, number in in_left { left.action_names.get(number) == known }

    in_left[name] = at
  }

  var numbers = List<Action>()
  for at, name in right.action_names {
    numbers.push(Action(in_left.get(name) else (left.action_names.size + at)))
  }

  numbers
}

// Like `probes`, but for inputs that are text.
pub fn Joint.text_probes(self) -> List<u8> {
  text = ranking.text_bytes()
  choose_probes(@left, @right, ranking.ranked_bytes.filter(byte => text.has(byte)))
}

fn choose_probes(left: Table, right: Table, bytes: [u8]) -> List<u8> {
  claim every byte in bytes { has_probe(left, right, result, byte) }

  var probes = List<u8>()
  for byte in bytes { add_probe(left, right, edit probes, byte) }
  probes
}

fn add_probe(left: Table, right: Table, edit probes: List<u8>, byte: u8) {
  if not has_probe(left, right, probes, byte) { probes.push(byte) }
}

fn has_probe(left: Table, right: Table, probes: [u8], byte: u8) -> Bool {
  probes.any(probe => are_alike(left, right, probe, byte))
}

pub fn are_alike(left: Table, right: Table, a: u8, b: u8) -> Bool {
  left.class_of[a] == left.class_of[b] and right.class_of[a] == right.class_of[b]
}

pub fn Joint.state_count(self) -> Int { @left.state_count() + @right.state_count() }

pub fn Joint.right_start(self) -> State { State(@left.state_count() + @right.start) }

pub fn Joint.step(self, state: State, byte: u8) -> Step {
  require state < @state_count()
  claim result.next < @state_count()

  shift = @left.state_count()
  if state < shift { return @left.step(state, byte) }
  step = @right.step(State(state - shift), byte)
  Step { next: State(shift + step.next), action: @right_actions[step.action] }
}

pub fn Joint.end_action(self, state: State) -> Action {
  require state < @state_count()
  claim never panics

  shift = @left.state_count()
  if state < shift {
    @left.end_actions[state]
  } else {
    @right_actions[@right.end_actions[state - shift]]
  }
}

// The rest of this file is for proofs, and ties the joint numbers to what each table means.

spec fn action_name(left: Table, right: Table, action: Action) -> Text {
  left.action_names.get(action) else right.action_names.get(action - left.action_names.size) else ""
}

spec fn keeps_names(left: Table, right: Table, numbers: [Action]) -> Bool {
  numbers.size == right.action_names.size and every at in 0..numbers.size {
    action_name(left, right, numbers[at]) == right.action_names[at]
  }
}

pub spec fn Joint.name_of(self, action: Action) -> Text { action_name(@left, @right, action) }

pub spec fn Joint.actions_from(self, state: State, input: [u8]) -> [Text] {
  require state < @state_count()

  shift = @left.state_count()
  if state < shift {
    @left.actions_from(state, input)
  } else {
    @right.actions_from(State(state - shift), input)
  }
}

pub spec fn Joint.probe_for(self, byte: u8) -> u8 {
  claim @probes.has(result) and are_alike(@left, @right, result, byte)

  @probes.first_where(probe => are_alike(@left, @right, probe, byte)) else byte
}

// An input's first byte acts as its probe does.
pub proof fn Joint.one_step(self, state: State, input: [u8]) {
  require state < @state_count()
  claim if input.is_empty() {
    @actions_from(state, input) == [@name_of(@end_action(state))]
  } else {
    step = @step(state, @probe_for(input[0]))
    @actions_from(state, input) == [@name_of(step.action)] + @actions_from(step.next, input[1..])
  }
}
