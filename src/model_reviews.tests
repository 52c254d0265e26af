// A slow and obvious model of `compare --accept`. Like the model of a table, it's written from the
// owner's words, and calls none of the program's code.
import random { Rng }
import ./model { Model }

// A state of each table, and their unequal actions on a byte, or at the end if that's none.
pub data Parting { states: (Int, Int), actions: (Text, Text), byte: u8? }

// A state is none for `*`, and a line with no bytes is for the end.
pub data AcceptLine { is_allow: Bool, states: (Int?, Int?), bytes: List<u8>, actions: (Text, Text) }

// A difference with no bytes is at the end.
pub data Listed { input: List<u8>, states: (Int, Int), actions: (Text, Text), bytes: Set<u8> }

pub data ModelReview { listed: List<Listed>, unused_lines: List<Int> }

pub fn AcceptLine.matches(self, parting: Parting) -> Bool {
  (@states.0 is none or @states.0 == parting.states.0)
    and (@states.1 is none or @states.1 == parting.states.1)
    and @actions == parting.actions
    and if parting.byte is some(byte) { @bytes.has(byte) } else { @bytes.is_empty() }
}

// Tries inputs by length and then in dictionary order, and only extends the first one that reaches
// each pair of states.
pub fn review(a: Model, b: Model, lines: [AcceptLine]) -> ModelReview {
  var inputs = Map<(Int, Int), List<u8>>(), reached = List<(Parting, List<u8>)>(), at = 0
  inputs[(a.start, b.start)] = []
  while at < inputs.size {
    (p, q) = inputs.key_at(at)
    input = copy inputs.value_at(at)
    if a.states[p].end != b.states[q].end {
      actions = (copy a.states[p].end, copy b.states[q].end)
      reached.push((Parting { states: (p, q), actions, byte: none }, input))
    }

    for byte in model.ranked_bytes {
      left = a.move(p, byte)
      right = b.move(q, byte)
      if left.action != right.action {
        parting = Parting { states: (p, q), actions: (left.action, right.action), byte }
        reached.push((parting, input + [byte]))
        if not lines.any(line => line.is_allow and line.matches(parting)) { continue }
      }

      if not inputs.has((left.next, right.next)) {
        inputs[(left.next, right.next)] = input + [byte]
      }
    }

    at += 1
  }

  var listed = Map<((Int, Int), (Text, Text), Bool), Listed>()
  for (parting, input) in reached {
    if lines.any(line => line.matches(parting)) { continue }
    first = Listed { input, states: parting.states, actions: parting.actions, bytes: Set() }
    edit one = listed.get_or_insert((parting.states, parting.actions, parting.byte is none), first)
    if parting.byte is some(byte) { one.bytes.add(byte) }
  }

  var unused_lines = List<Int>()
  for number, line in lines {
    if not reached.any(((parting, _)) => line.matches(parting)) { unused_lines.push(number + 1) }
  }

  ModelReview { listed: listed.values().sorted_by(one => ranks(one.input)), unused_lines }
}

fn ranks(input: [u8]) -> (Int, List<Int>) {
  (input.size, input.map(byte => Int(model.ranked_bytes.find(byte) else panic("it has all bytes"))))
}

// Returns two tables that mostly differ in several places.
pub fn changed_tables(seed: u32, is_wide: Bool) -> (Model, Model) {
  var rng = random.new(seed)
  (a, rewrite) = if is_wide { model.wide_rewrite(seed) } else { model.random_rewrite(seed) }
  var b = copy rewrite
  for _ in 0..rng.below(6) { b.tweak(edit rng) }
  (a, b)
}

// Works as a reviewer might: pastes some listed lines, edits them, and looks again.
pub fn random_lines(a: Model, b: Model, edit rng: Rng) -> List<AcceptLine> {
  var lines = List<AcceptLine>()
  for _ in 0..rng.below(4) {
    listed = review(a, b, lines).listed
    for _ in 0..rng.between(1, 4) {
      if rng.choice(listed) is some(one) { lines.push(edited_line(one, edit rng)) }
    }
  }

  if rng.chance(0.3) {
    lines.push(AcceptLine { is_allow: true, states: (0, none), bytes: ['a'], actions: ("x", "") })
  }

  rng.shuffle(edit lines)
  lines
}

fn edited_line(one: Listed, edit rng: Rng) -> AcceptLine {
  var bytes = one.bytes.keys()
  if bytes.size > 1 and rng.chance(0.4) {
    later = bytes.split_off(rng.between(1, bytes.size - 1))
    if rng.chance(0.5) { bytes = later }
  }

  var states: (Int?, Int?) = (one.states.0, one.states.1)
  if rng.chance(0.4) {
    states.0 = if rng.chance(0.8) { none } else { 0 }
  }

  if rng.chance(0.4) {
    states.1 = if rng.chance(0.8) { none } else { 0 }
  }

  AcceptLine { is_allow: rng.chance(0.6), states, bytes, actions: one.actions }
}

// Writes the lines as an accept file.
pub fn text(lines: [AcceptLine]) -> Text {
  var file = ""
  for line in lines {
    file.add(if line.is_allow { "allow" } else { "stop" })
    for state in [line.states.0, line.states.1] {
      file.add(if state is some(number) { " q{number}" } else { " *" })
    }

    for byte in line.bytes { file.add(" 0x{byte.hex(2)}") }
    file.add(if line.bytes.is_empty() { " end ->" } else { " ->" })
    for action in [line.actions.0, line.actions.1] {
      file.add(if action == "" { " -" } else { " {action}" })
    }

    file.add("\n")
  }

  file
}
