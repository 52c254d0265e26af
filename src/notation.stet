// Reads a table from its text. README.md describes the notation.
import ./byte_sets { ByteSet, Classes }
import ./spelling
import ./tables { Action, State, Step, Table, no_action }
import ./tokens { Line, Mistake }

// These start a line, so a set that had one as its name couldn't start a rule.
const keywords: List<Text> = ["start", "set", "state", "else", "end"]

const byte_order_mark: [u8] = [0xef, 0xbb, 0xbf]

// A state can be named before it's declared, so until the end it's known by its position in
// `Draft.mentions`.
type MentionId = u32

type Mention { first_line: Int, declared_as: State? = none }

// `bytes` is a position in `Draft.used_sets`.
type Rule { state: State, bytes: u32, next: MentionId, action: Action }

// The state whose rules are being read.
type OpenState {
  state: State,
  line: Int,
  covered: ByteSet = ByteSet.empty(),
  otherwise: (MentionId, Action)? = none,
}

// What the lines so far have said.
type Draft {
  start: MentionId? = none,
  named_sets: Map<Text, ByteSet> = Map(),
  used_sets: Set<ByteSet> = Set(),
  mentions: Map<Text, Mention> = Map(),
  action_names: Set<Text> = Set.of([""]),
  state_names: List<Text> = [],
  end_actions: List<Action> = [],
  rules: List<Rule> = [],
  open: OpenState? = none,
}

pub fn parse(text: [u8]) -> Table fails Mistake {
  var draft = Draft {}, number = 0
  for bytes in (text.strip_prefix(byte_order_mark) else text).split('\n') {
    number += 1
    var line = Line.new(number, bytes.strip_suffix("\r") else bytes)
    if line.is_done() { continue }
    draft.read_line(edit line)
    line.expect_done()
  }

  draft.close_state()
  draft.finish()
}

fn Draft.read_line(edit self, edit line: Line) {
  if line.eat_keyword("state") {
    @open_state(edit line)
  } else if line.eat_keyword("start") {
    if @start is not none { fail line.mistake("the table already has a `start`") }
    @start = @read_mention(edit line)
  } else if line.eat_keyword("set") {
    @read_named_set(edit line)
  } else {
    var open = @open else fail line.expected("`start`, `set` or `state`")
    @read_rule(edit line, edit open)
    @open = open
  }
}

fn Draft.read_named_set(edit self, edit line: Line) {
  name = line.name() else fail line.expected("the set's name")
  if keywords.has(name) {
    fail line.mistake("`{name}` is a keyword, so it can't name a set")
  }

  if @named_sets.has(name) { fail line.mistake("there's already a set named {name}") }
  if not line.eat("=") { fail line.expected("`=`") }
  @named_sets[name] = @read_bytes(edit line)
}

fn Draft.open_state(edit self, edit line: Line) {
  @close_state()
  id = @read_mention(edit line)
  name = @mentions.key_at(id)
  if @mentions.value_at(id).declared_as is not none {
    fail line.mistake("there's already a state named {name}")
  }

  state = State(@state_names.size)
  @state_names.push(name)
  @end_actions.push(no_action)
  @mentions.value_at(id).declared_as = state
  @open = OpenState { state, line: line.number }
}

// Gives the `else` rule every byte that the state's other rules left.
fn Draft.close_state(edit self) {
  open = @open.take() else return
  left = open.covered.complement()
  if left.is_empty() { return }
  target = open.otherwise else fail Mistake {
    line: open.line,
    message: "state {@state_names[open.state]} has no rule for {spelling.of_set(left)}",
  }

  @add_rule(open.state, left, target)
}

fn Draft.read_rule(edit self, edit line: Line, edit open: OpenState) {
  if line.eat_keyword("end") {
    if @end_actions[open.state] != no_action { fail line.mistake("the state already has an `end`") }
    @end_actions[open.state] = @read_action(edit line) else fail line.expected("an action's name")
  } else if line.eat_keyword("else") {
    if open.otherwise is not none { fail line.mistake("the state already has an `else`") }
    open.otherwise = @read_target(edit line)
  } else {
    bytes = @read_bytes(edit line)
    clash = bytes.intersection(open.covered)
    if not clash.is_empty() {
      fail line.mistake("the state already has a rule for {spelling.of_set(clash)}")
    }

    open.covered = open.covered.union(bytes)
    @add_rule(open.state, bytes, @read_target(edit line))
  }
}

fn Draft.add_rule(edit self, state: State, bytes: ByteSet, target: (MentionId, Action)) {
  @used_sets.add(bytes)
  position = @used_sets.position(bytes) else panic("it was just added")
  @rules.push(Rule { state, bytes: u32(position), next: target.0, action: target.1 })
}

// Reads one or more bytes, ranges, strings and names of sets.
fn Draft.read_bytes(self, edit line: Line) -> ByteSet {
  var all = ByteSet.empty()
  loop {
    if line.bytes() is some(bytes) {
      all = all.union(bytes)
    } else if line.name() is some(name) {
      bytes = @named_sets.get(name) else fail line.mistake("no set named {name} comes before this")
      all = all.union(bytes)
    } else {
      if all.is_empty() {
        fail line.expected("a byte, a range, a string or a set's name")
      }

      return all
    }
  }
}

// Reads `-> STATE` or `-> STATE ACTION`.
fn Draft.read_target(edit self, edit line: Line) -> (MentionId, Action) {
  if not line.eat("->") { fail line.expected("`->`") }
  next = @read_mention(edit line)
  (next, @read_action(edit line) else no_action)
}

fn Draft.read_mention(edit self, edit line: Line) -> MentionId {
  name = line.name() else fail line.expected("a state's name")
  MentionId(@mentions.position_or_insert(name, Mention { first_line: line.number }))
}

fn Draft.read_action(edit self, edit line: Line) -> Action? {
  name = try line.name()
  @action_names.add(name)
  Action(@action_names.position(name) else panic("it was just added"))
}

fn Draft.finish(take self) -> Table {
  var states = List<State>()
  for name, mention in @mentions {
    state = mention.declared_as
      else fail Mistake { line: mention.first_line, message: "there's no state named {name}" }
    states.push(state)
  }

  start = @start else fail Mistake { line: 1, message: "the table has no `start` line" }

  var classes = Classes.new()
  for set in @used_sets {
    if classes.count < 256 { classes.split_by(byte => Int(set.has(byte))) }
  }

  // Each state's rules cover every byte once, so this writes every step once.
  var steps = List.filled(@state_names.size * classes.count, Step { next: 0, action: no_action })
  lowest_bytes = classes.lowest_bytes()
  for rule in @rules {
    step = Step { next: states[rule.next], action: rule.action }
    @used_sets.key_at(rule.bytes).intersection(lowest_bytes).each(byte => {
      steps[Int(rule.state) * classes.count + classes.class_of[byte]] = step
    })
  }

  Table {
    state_names: take @state_names,
    action_names: @action_names.keys(),
    start: states[start],
    class_of: classes.class_of,
    class_count: classes.count,
    steps,
    end_actions: take @end_actions,
  }
}
