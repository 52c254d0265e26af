// A byte-scanning state table, and what it means to run one.

pub type State = u32
pub type Action = u32

// What a table does with one byte in one state.
pub data Step { next: State, action: Action }

// What a table gives an action for: a byte, or none for the end of the input.
pub type Event = u8?

// This is action 0 of every table. Its name is empty.
pub const no_action: Action = 0

// States and actions are positions in the lists of their names. Bytes that are known to behave
// alike share a class, and `steps` has a row for each state, with a column for each class.
//
// Whatever makes a table also sees to it that no name is listed twice, and that each class has a
// byte and is numbered in the order of its lowest one.
pub data Table {
  state_names: List<Text>,
  action_names: List<Text>,
  start: State,
  class_of: [u8; 256],
  class_count: ClassCount,
  steps: List<Step>,
  end_actions: List<Action>,
}
  where start < state_names.size <= u32.max_value(),
    action_names.size <= u32.max_value(),
    steps.size == state_names.size * class_count,
    end_actions.size == state_names.size,
    every byte in 0..256 { class_of[byte] < class_count },
    every step in steps {
      step.next < state_names.size and step.action < action_names.size
    },
    every action in end_actions { action < action_names.size }

pub type ClassCount = Int where 1 <= it <= 256

pub fn Table.state_count(self) -> Size { @state_names.size }

// Returns the state's step for each class of bytes.
pub fn Table.row(self, state: State) -> [Step] {
  first = Int(state) * @class_count
  @steps[first..first + @class_count]
}

pub fn Table.step(self, state: State, byte: u8) -> Step {
  require state < @state_count()
  claim result.next < @state_count() and result.action < @action_names.size

  @steps[Int(state) * @class_count + @class_of[byte]]
}

pub fn Table.action_for(self, state: State, event: Event) -> Action {
  require state < @state_count()
  claim result < @action_names.size

  if event is some(byte) { @step(state, byte).action } else { @end_actions[state] }
}

// The meaning of a table, which every claim about behavior rests on: the name of the action for
// each byte of the input, and then the name of the action at its end.
pub spec fn Table.actions_from(self, state: State, input: [u8]) -> [Text] {
  require state < @state_count()
  claim result.size == input.size + 1
  decreases input.size

  if input.is_empty() { return [@action_names[@end_actions[state]]] }
  step = @step(state, input[0])
  [@action_names[step.action]] + @actions_from(step.next, input[1..])
}

pub spec fn Table.actions(self, input: [u8]) -> [Text] { @actions_from(@start, input) }

pub spec fn Table.state_after(self, from: State, input: [u8]) -> State {
  require from < @state_count()
  claim result < @state_count()
  decreases input.size

  last = input.last() else return from
  @step(@state_after(from, input[..input.size - 1]), last).next
}

// The actions from an offset on are those of the state that's reached there.
pub proof fn Table.actions_after(self, input: [u8], at: Int) {
  require 0 <= at <= input.size
  claim @actions(input)[at..] == @actions_from(@state_after(@start, input[..at]), input[at..])
  decreases at

  if at > 0 { @actions_after(input, at - 1) }
}

// The action at an offset depends only on the state that's reached there, and on the byte.
pub proof fn Table.action_at(self, input: [u8], at: Int) {
  require 0 <= at <= input.size

  spec state = @state_after(@start, input[..at])
  claim @actions(input)[at]
    == @action_names[
      if at < input.size { @step(state, input[at]).action } else { @end_actions[state] }
    ]

  @actions_after(input, at)
}

pub spec fn Table.names_of(self, steps: [Step]) -> [Text] {
  steps.map(step => @action_names.get(step.action) else "")
}

// Feeds one chunk of an input to the table, and writes down the step that each byte takes. Returns
// the state that the next chunk starts in.
pub fn Table.scan(self, from: State, chunk: [u8], edit steps: [Step]) -> State {
  require from < @state_count(), steps.size == chunk.size
  claim result < @state_count()
  claim result == @state_after(from, chunk)
  claim every at, byte in chunk { steps[at] == @step(@state_after(from, chunk[..at]), byte) }

  // Stopping after this chunk and going on from the result gives the actions of the whole input.
  claim every rest: [u8] {
    @actions_from(from, chunk + rest) == @names_of(steps) + @actions_from(result, rest)
  }

  var state = from
  for at, byte in chunk {
    invariant state == @state_after(from, chunk[..at])

    invariant every rest: [u8] {
      @actions_from(from, chunk + rest)
        == @names_of(steps[..at]) + @actions_from(state, chunk[at..] + rest)
    }

    step = @step(state, byte)
    steps[at] = step
    state = step.next
  }

  state
}

// Runs a whole input, and returns the name of each action, including the one at the end.
pub fn Table.run(self, input: [u8]) -> List<Text> {
  claim result == @actions(input)

  var steps = List.filled(input.size, Step { next: 0, action: no_action })
  last = @scan(@start, input, edit steps)
  prove @actions_from(@start, input + []) == @names_of(steps) + @actions_from(last, [])
  steps.map(step => copy @action_names[step.action]) + [@action_names[@end_actions[last]]]
}
