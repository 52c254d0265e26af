// Reads an accept file, and says which differences it means. README.md describes its lines.
import ./byte_sets { ByteSet }
import ./events { EventSet }
import ./pairs { Change, Mismatch, Pair }
import ./tables { Action, Event, State, Table }
import ./tokens { Line, Mistake }

pub type Ruling = allow | stop

// The changes that a line is about. A state is none for `*`. An action is none if its table lacks
// it, and then nothing matches.
data Pattern { left: State?, right: State?, left_action: Action?, right_action: Action? }

// One line of the file.
data Entry { line: Int, ruling: Ruling, pattern: Pattern, events: EventSet }

// The index keeps a lookup quick even if a very long list was pasted into the file.
pub type AcceptFile { entries: List<Entry>, index: Map<(Ruling, Pattern), EventSet> }
  claim every key: (Ruling, Pattern), event: Event {
    (@index.get(key) is some(indexed) and indexed.has(event)) == any entry in @entries {
      (entry.ruling, entry.pattern) == key and entry.events.has(event)
    }
  }

// The meaning of an accept file: whether a line with this ruling matches the change on this event.
pub spec fn AcceptFile.says(self, ruling: Ruling, change: Change, event: Event) -> Bool {
  opaque

  any entry in @entries {
    entry.ruling == ruling
      and (entry.pattern.left is none or entry.pattern.left == change.pair.left)
      and (entry.pattern.right is none or entry.pattern.right == change.pair.right)
      and entry.pattern.left_action == change.left_action
      and entry.pattern.right_action == change.right_action
      and entry.events.has(event)
  }
}

pub spec fn AcceptFile.means(self, change: Change, event: Event) -> Bool {
  @says(:allow, change, event) or @says(:stop, change, event)
}

pub fn AcceptFile.empty() -> AcceptFile {
  claim every change: Change, event: Event { not result.means(change, event) }

  AcceptFile { entries: [], index: Map() }
}

fn AcceptFile.add(edit self, entry: Entry) {
  edit indexed = @index.get_or_insert((entry.ruling, entry.pattern), EventSet {})
  indexed = indexed.union(entry.events)
  @entries.push(entry)
}

// Returns the events on which a line with this ruling matches the change.
pub fn AcceptFile.events_for(self, ruling: Ruling, change: Change) -> EventSet {
  claim every event: Event { result.has(event) == @says(ruling, change, event) }

  var matched = EventSet {}
  for pattern in patterns_for(change) {
    if @index.get((ruling, pattern)) is some(more) { matched = matched.union(more) }
  }

  matched
}

// Returns the numbers of the lines that match none of these, in order.
pub fn AcceptFile.unused_lines(self, mismatches: [Mismatch]) -> List<Int> {
  var reached = Map.of(@entries, entry => (entry.pattern, EventSet {}))
  for mismatch in mismatches {
    for pattern in patterns_for(mismatch.change) {
      if edit reached.get(pattern) is some(so_far) { so_far = so_far.union(mismatch.events) }
    }
  }

  @entries
    .filter(entry => not entry.events.overlaps(reached[entry.pattern]))
    .map(entry => entry.line)
}

fn patterns_for(change: Change) -> [Pattern; 4] {
  Change { pair: Pair { left, right }, left_action, right_action } = change
  [
    Pattern { left, right, left_action, right_action },
    Pattern { left, right: none, left_action, right_action },
    Pattern { left: none, right, left_action, right_action },
    Pattern { left: none, right: none, left_action, right_action },
  ]
}

pub fn parse(text: [u8], left: Table, right: Table) -> AcceptFile fails Mistake {
  claim never panics
  claim terminates
  claim if succeeds { tokens.hides_no_line(text) }

  left_names = Names.new("first", left)
  right_names = Names.new("second", right)
  var file = AcceptFile.empty()
  tokens.read_lines(text, (edit line) => file.add(read_entry(edit line, left_names, right_names)))
  file
}

fn read_entry(edit line: Line, left_names: Names, right_names: Names) -> Entry {
  ruling = read_ruling(edit line)
  left = left_names.read_state(edit line)
  right = right_names.read_state(edit line)
  listed = read_events(edit line)
  if not line.eat("->") { fail line.expected("`->`") }
  left_action = read_action(edit line)
  right_action = read_action(edit line)
  if left_action == right_action { fail line.mistake("the two actions are the same") }

  pattern = Pattern {
    left,
    right,
    left_action: left_names.actions.get(left_action),
    right_action: right_names.actions.get(right_action),
  }

  Entry { line: line.number, ruling, pattern, events: listed }
}

fn read_ruling(edit line: Line) -> Ruling {
  if line.eat_keyword("allow") { return :allow }
  if line.eat_keyword("stop") { return :stop }
  fail line.expected("`allow` or `stop`")
}

fn read_events(edit line: Line) -> EventSet {
  if line.eat_keyword("end") { return EventSet { has_end: true } }
  var bytes = ByteSet.empty()
  while line.bytes() is some(more) { bytes = bytes.union(more) }
  if bytes.is_empty() { fail line.expected("a byte, a range, a string or `end`") }
  EventSet { bytes }
}

// Returns the action's name, which is empty for `-`, as it is in a table.
fn read_action(edit line: Line) -> Text {
  if line.eat("-") { return "" }
  line.name() else fail line.expected("an action's name or `-`")
}

// The numbers of one table's states and actions. `side` is what a message calls the table.
type Names { side: Str, states: Map<Text, State>, actions: Map<Text, Action> }

fn Names.new(side: Str, source: Table) -> Names {
  Names { side, states: numbered(source.state_names), actions: numbered(source.action_names) }
}

fn numbered(names: [Text]) -> Map<Text, u32> {
  var numbers = Map<Text, u32>()
  numbers.reserve(names.size)
  for number, name in names { numbers[name] = u32(number) }
  numbers
}

// Returns none for `*`.
fn Names.read_state(self, edit line: Line) -> State? {
  if line.eat("*") { return none }
  name = line.name() else fail line.expected("a state's name or `*`")
  state = @states.get(name)
    else fail line.mistake("there's no state named {tokens.brief_name(name)} in the {@side} table")
  state
}
