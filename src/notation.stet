// Reads a table from its text. README.md describes the notation.
import ./byte_sets { ByteSet }
import ./layout
import ./line_numbers { Lines }
import ./rules { MentionId, Rule, Target, covers, has_no_clash, is_ruled }
import ./spelling
import ./tables { Action, State, Table, no_action }
import ./tokens { Line, Mistake }

// These start a line, so a set that had one as its name couldn't start a rule.
const keywords: List<Text> = ["start", "set", "state", "else", "end"]

// A state's name that has been met. Its position in `Draft.mentions` is its MentionId.
type Mention { first_line: Int, declared_as: State? = none }

// A state's `else`, which becomes a rule once it's known which bytes are left for it.
type Fallback { target: Target, line: Int }

// The state whose rules are being read.
type OpenState {
  state: State,
  line: Int,
  covered: ByteSet = ByteSet.empty(),
  otherwise: Fallback? = none,
}

// What the lines so far have said.
type Draft {
  start: MentionId? = none,
  named_sets: Map<Text, ByteSet> = Map(),
  used_sets: Set<ByteSet> = Set(),
  mentions: Map<Text, Mention> = Map(),
  action_names: Set<Text> = Set.of([""]),
  state_names: List<Text> = [],
  end_actions: List<Action> = [],
  end_lines: List<Int> = [],
  rules: List<Rule> = [],
  open: OpenState? = none,
}
  // Whatever is referred to exists.
  claim @end_actions.size == @state_names.size and @end_lines.size == @state_names.size
  claim @state_names.size == @mentions.values().count(mention => mention.declared_as is not none)
  claim @action_names.size > 0 and every action in @end_actions { action < @action_names.size }
  claim if @start is some(id) { id < @mentions.size }
  claim every name, mention in @mentions {
    if mention.declared_as is some(state) {
      state < @state_names.size and @state_names[state] == name
    }
  }
  claim every rule in @rules {
    rule.state < @state_names.size
      and rule.bytes < @used_sets.size
      and rule.target.next < @mentions.size
      and rule.target.action < @action_names.size
  }
  claim if @open is some(open) {
    open.state == @state_names.size - 1
      and if open.otherwise is some(fallback) {
        fallback.target.next < @mentions.size and fallback.target.action < @action_names.size
      }
  }

  // There's no clash.
  claim has_no_clash(@rules, @used_sets)

  // There's no gap, except in the state that's still being read.
  claim every state in 0..@state_names.size {
    every byte: u8 {
      is_ruled(@rules, @used_sets, state, byte)
        == if @open is some(open) and open.state == state { open.covered.has(byte) } else { true }
    }
  }

pub data Parsed { table: Table, lines: Lines }

pub fn parse(text: [u8]) -> Table fails Mistake { parse_with_lines(text).table }

pub fn parse_with_lines(text: [u8]) -> Parsed fails Mistake {
  claim never panics
  claim terminates

  // No line of an accepted table can be shown as two.
  claim if succeeds { tokens.hides_no_line(text) }

  var draft = Draft {}
  tokens.read_lines(text, (edit line) => draft.read_line(edit line))
  draft.close_state()
  draft.finish()
}

fn Draft.read_line(edit self, edit line: Line) {
  if line.eat_keyword("state") {
    @open_state(edit line)
  } else if line.eat_keyword("start") {
    if @start is not none { fail line.mistake("the table already has a `start`") }
    @start = @read_mention(edit line)
  } else if line.eat_keyword("set") {
    @read_named_set(edit line)
  } else {
    @read_rule(edit line)
  }
}

fn Draft.read_named_set(edit self, edit line: Line) {
  name = line.name() else fail line.expected("the set's name")
  if keywords.has(name) {
    fail line.mistake("`{name}` is a keyword, so it can't name a set")
  }

  if @named_sets.has(name) {
    fail line.mistake("there's already a set named {tokens.brief_name(name)}")
  }

  if not line.eat("=") { fail line.expected("`=`") }
  @named_sets[name] = @read_bytes(edit line)
}

fn Draft.open_state(edit self, edit line: Line) {
  claim if succeeds { @open is some(open) and open.otherwise is none }

  @close_state()
  id = @read_mention(edit line)
  name = @mentions.key_at(id)
  if @mentions.value_at(id).declared_as is not none {
    fail line.mistake("there's already a state named {tokens.brief_name(name)}")
  }

  state = State(@state_names.size)
  @state_names.push(name)
  @end_actions.push(no_action)
  @end_lines.push(line.number)
  @mentions.value_at(id).declared_as = state
  @open = OpenState { state, line: line.number }
}

// Gives the `else` rule every byte that the state's other rules left.
fn Draft.close_state(edit self) {
  claim if succeeds { @open is none }

  // A gap is never guessed at: only the state's own `else` can fill it.
  claim before Draft.add_rule(_, _, _, target, _) {
    (old @open) is some(open) and open.otherwise?.target == target
  }

  open = @open else return
  left = open.covered.complement()
  if not left.is_empty() {
    name = @state_names[open.state]
    fallback = open.otherwise else fail Mistake {
      line: open.line,
      message: "state {tokens.brief_name(name)} has no rule for {spelling.of_set(left)}",
    }

    @add_rule(open, left, fallback.target, fallback.line)
  }

  @open = none
}

fn Draft.read_rule(edit self, edit line: Line) {
  // A clash is never settled by dropping bytes or a line: all that was read becomes a rule.
  claim if succeeds {
    after Draft.read_bytes returned bytes {
      any Draft.read_target returned target { Draft.add_rule(_, _, bytes, target, _) returned _ }
    }
  }

  // Only an `else` line changes what will fill the gaps, and a state has at most one.
  claim if succeeds {
    (old @open) is some(was)
      and @open is some(now)
      and if now.otherwise != was.otherwise {
        was.otherwise is none
          and Line.eat_keyword(_, "else") returned true
          and any Draft.read_target returned target { now.otherwise?.target == target }
      }
  }

  open = @open else fail line.expected("`start`, `set` or `state`")
  if line.eat_keyword("end") {
    if @end_actions[open.state] != no_action { fail line.mistake("the state already has an `end`") }
    @end_actions[open.state] = @read_action(edit line) else fail line.expected("an action's name")
    @end_lines[open.state] = line.number
  } else if line.eat_keyword("else") {
    if open.otherwise is not none { fail line.mistake("the state already has an `else`") }
    fallback = Fallback { target: @read_target(edit line), line: line.number }
    @open = OpenState { ..open, otherwise: fallback }
  } else {
    bytes = @read_bytes(edit line)
    clash = bytes.intersection(open.covered)
    if not clash.is_empty() {
      fail line.mistake("the state already has a rule for {spelling.of_set(clash)}")
    }

    @add_rule(open, bytes, @read_target(edit line), line.number)
  }
}

fn Draft.add_rule(edit self, open: OpenState, bytes: ByteSet, target: Target, line: Int) {
  proved require @open == open
    and target.next < @mentions.size
    and target.action < @action_names.size
  proved require every byte: u8 { not (bytes.has(byte) and open.covered.has(byte)) }
  claim @open == OpenState { ..open, covered: open.covered.union(bytes) }

  // The rule is kept just as it was given, and so are the earlier ones.
  claim @rules.last() is some(rule)
    and @rules == old @rules + [rule]
    and rule.state == open.state
    and @used_sets.key_at(rule.bytes) == bytes
    and rule.target == target
  claim every at in 0..(old @used_sets).size {
    @used_sets.key_at(at) == (old @used_sets).key_at(at)
  }

  @used_sets.add(bytes)
  position = @used_sets.position(bytes) else panic("it was just added")
  @rules.push(Rule { state: open.state, bytes: u32(position), target, line })
  @open = OpenState { ..open, covered: open.covered.union(bytes) }
}

// Reads one or more bytes, ranges, strings and names of sets.
fn Draft.read_bytes(self, edit line: Line) -> ByteSet {
  claim if succeeds {
    every byte: u8 {
      result.has(byte)
        == any Draft.read_part returned part { part is some(bytes) and bytes.has(byte) }
    }
  }

  var all = ByteSet.empty()
  while @read_part(edit line) is some(bytes) { all = all.union(bytes) }
  if all.is_empty() {
    fail line.expected("a byte, a range, a string or a set's name")
  }

  all
}

// Reads a byte, a range, a string or a set's name if one comes next.
fn Draft.read_part(self, edit line: Line) -> ByteSet? {
  if line.bytes() is some(bytes) { return bytes }
  name = try line.name()
  @named_sets.get(name)
    else fail line.mistake("no set named {tokens.brief_name(name)} comes before this")
}

// Reads `-> STATE` or `-> STATE ACTION`.
fn Draft.read_target(edit self, edit line: Line) -> Target {
  claim if succeeds {
    result.next < @mentions.size and result.action < @action_names.size
  }

  if not line.eat("->") { fail line.expected("`->`") }
  next = @read_mention(edit line)
  Target { next, action: @read_action(edit line) else no_action }
}

fn Draft.read_mention(edit self, edit line: Line) -> MentionId {
  claim if succeeds { result < @mentions.size }
  claim if succeeds {
    any Line.name returned name { name == @mentions.key_at(result) }
  }

  claim @mentions.size >= (old @mentions).size

  name = line.name() else fail line.expected("a state's name")
  MentionId(@mentions.position_or_insert(name, Mention { first_line: line.number }))
}

fn Draft.read_action(edit self, edit line: Line) -> Action? {
  claim if result is some(action) { action < @action_names.size }
  claim if result is some(action) {
    any Line.name returned name { name == @action_names.key_at(action) }
  }

  name = try line.name()
  @action_names.add(name)
  Action(@action_names.position(name) else panic("it was just added"))
}

fn Draft.finish(take self) -> Parsed {
  proved require @open is none

  // Each state and byte has a rule, and the table takes that rule's step.
  claim if succeeds {
    result.table.state_names == old @state_names
      and result.table.end_actions == old @end_actions
      and result.table.action_names == (old @action_names).keys()
      and (old @start) is some(start)
      and result.table.state_names[result.table.start] == (old @mentions).key_at(start)
  }

  claim if succeeds {
    every state in 0..result.table.state_count() {
      every byte: u8 { is_ruled(old @rules, old @used_sets, state, byte) }
    }
  }

  claim if succeeds {
    every rule in old @rules {
      every byte: u8 {
        step = result.table.step(rule.state, byte)
        if covers(rule, old @used_sets, rule.state, byte) {
          result.table.state_names[step.next] == (old @mentions).key_at(rule.target.next)
            and step.action == rule.target.action
        }
      }
    }
  }

  states = @mentioned_states()
  start = @start else fail Mistake { line: 1, message: "the table has no `start` line" }
  classes = layout.classes_of(@used_sets)
  steps = layout.lay_out(@rules, @used_sets, classes, states, @state_names.size)

  // allow(slow-guard): it's one pass over each table that's read.
  built = Table {
    state_names: take @state_names,
    action_names: @action_names.keys(),
    start: states[start],
    class_of: classes.class_of,
    class_count: classes.count,
    steps,
    end_actions: take @end_actions,
  }

  lines = Lines { rules: take @rules, used_sets: take @used_sets, end_lines: take @end_lines }
  Parsed { table: built, lines }
}

// Returns the state that each mention stands for.
fn Draft.mentioned_states(self) -> List<State> {
  claim if succeeds {
    result.size == @mentions.size and every id, state in result {
      state < @state_names.size and @state_names[state] == @mentions.key_at(id)
    }
  }

  var states = List<State>()
  for name, mention in @mentions {
    state = mention.declared_as else fail Mistake {
      line: mention.first_line,
      message: "there's no state named {tokens.brief_name(name)}",
    }

    states.push(state)
  }

  states
}
