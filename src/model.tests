// A slow and obvious model of a table, which the tests of the other modules compare with. It's
// written from the spec, and calls none of the program's code.
import random { Rng }

// An empty action is no action.
pub data Move { next: Int, action: Text }
pub data ModelState { rules: Map<u8, Move>, otherwise: Move, end: Text }
pub data Model { start: Int, states: List<ModelState> }

// Random tables have rules for only these bytes, so that random inputs often meet them.
const ruled_bytes: [u8] = [0, '\'', 'a', 0xff]

// These stand for all of the bytes, since any that isn't ruled behaves like 'z'.
pub const probes: [u8] = [0, '\'', 'a', 'z', 0xff]

pub fn Model.move(self, state: Int, byte: u8) -> Move {
  @states[state].rules.get(byte) else @states[state].otherwise
}

// Returns the action for each byte, and then the one at the end.
pub fn Model.run(self, input: [u8]) -> List<Text> {
  var actions = List<Text>(), state = @start
  for byte in input {
    move = @move(state, byte)
    actions.push(move.action)
    state = move.next
  }

  actions + [@states[state].end]
}

pub fn Model.state_after(self, input: [u8]) -> Int {
  var state = @start
  for byte in input { state = @move(state, byte).next }
  state
}

// Writes the table in the notation.
pub fn Model.text(self) -> Text {
  var text = "start q{@start}\n"
  for number, state in @states {
    text.add("state q{number}\n")
    for byte, move in state.rules { text.add("0x{byte.hex(2)} -> q{move.next} {move.action}\n") }
    text.add("else -> q{state.otherwise.next} {state.otherwise.action}\n")
    if state.end != "" { text.add("end {state.end}\n") }
  }

  text
}

// Actions are rare in some tables, so that it takes a long input to tell their states apart.
pub fn random_model(edit rng: Rng) -> Model {
  size = rng.between(1, 12)
  rarity = rng.between(1, 20)
  var states = List<ModelState>()
  for from in 0..size {
    var rules = Map<u8, Move>()
    for byte in ruled_bytes {
      if rng.chance(0.4) { rules[byte] = random_move(edit rng, from, size, rarity) }
    }

    otherwise = random_move(edit rng, from, size, rarity)
    states.push(ModelState { rules, otherwise, end: random_action(edit rng, rarity) })
  }

  Model { start: rng.below(size), states }
}

// Most moves go to a nearby state, so that some states are far from the start.
fn random_move(edit rng: Rng, from: Int, size: Int, rarity: Int) -> Move {
  next = if rng.chance(0.8) { (from + rng.below(2)) % size } else { rng.below(size) }
  Move { next, action: random_action(edit rng, rarity) }
}

fn random_action(edit rng: Rng, rarity: Int) -> Text {
  if rng.below(rarity) > 0 { "" } else if rng.chance(0.5) { "x" } else { "y" }
}

// Names that a careless reader would mix up with each other, or with keywords.
const awkward_actions: List<Text> = ["", "x", "X", "x1", "_", "end", "else", "ending"]

// Returns a table of up to eight states, with rules for any bytes at all. `probes` don't stand for
// its bytes.
pub fn wide_model(edit rng: Rng) -> Model {
  size = rng.between(1, 8)
  var states = List<ModelState>()
  for _ in 0..size {
    var rules = Map<u8, Move>()
    for _ in 0..rng.below(7) {
      low = if rng.chance(0.5) { rng.below(128) } else { rng.below(256) }
      count = if rng.chance(0.5) { 1 } else { rng.between(2, 70) }
      move = wide_move(edit rng, size)
      for byte in low..min(low + count, 256) { rules[u8(byte)] = move }
    }

    if rng.chance(0.03) {
      for byte in u8(0)..=255 { rules[byte] = wide_move(edit rng, size) }
    }

    otherwise = wide_move(edit rng, size)
    states.push(ModelState { rules, otherwise, end: wide_move(edit rng, size).action })
  }

  Model { start: rng.below(size), states }
}

fn wide_move(edit rng: Rng, size: Int) -> Move {
  Move { next: rng.below(size), action: awkward_actions[rng.below(awkward_actions.size)] }
}

pub fn random_input(edit rng: Rng) -> List<u8> {
  List.filled_by(rng.below(30), _ => probes[rng.below(probes.size)])
}

// Returns a table that behaves the same, with up to three copies of each state.
pub fn Model.unrolled(self, edit rng: Rng) -> Model {
  size = @states.size
  copies = rng.between(1, 3)
  var states = List<ModelState>()
  for number in 0..size * copies {
    var state = copy @states[number % size]
    for _, edit move in state.rules { move.next += size * rng.below(copies) }
    state.otherwise.next += size * rng.below(copies)
    states.push(state)
  }

  Model { start: @start + size * rng.below(copies), states }
}

// Makes one small change, which may or may not matter.
pub fn Model.tweak(edit self, edit rng: Rng) {
  size = @states.size
  edit state = @states[rng.below(size)]
  byte = ruled_bytes[rng.below(ruled_bytes.size)]
  match rng.below(4) {
    0 => state.end = "z"
    1 => state.otherwise.next = rng.below(size)
    2 => state.rules[byte] = Move { next: rng.below(size), action: "" }
    else => state.rules[byte] = Move { next: state.otherwise.next, action: "x" }
  }
}

// Returns a table and a rewrite of it, which is equivalent about half of the time.
pub fn random_rewrite(seed: u32) -> (Model, Model) {
  var rng = random.new(seed)
  original = random_model(edit rng)
  var rewrite = original.unrolled(edit rng)
  for _ in 0..rng.below(4) { rewrite.tweak(edit rng) }
  (original.unrolled(edit rng), rewrite)
}

// Returns a table with rules for any bytes, and a rewrite that may differ on a few runs of them.
pub fn wide_rewrite(seed: u32) -> (Model, Model) {
  var rng = random.new(seed)
  original = wide_model(edit rng)
  var rewrite = original.unrolled(edit rng)
  size = rewrite.states.size
  for _ in 0..rng.below(4) {
    low = rng.below(256)
    state = rng.below(size)
    move = Move { ..rewrite.move(state, u8(low)), next: rng.below(size) }
    for byte in low..min(low + rng.between(1, 9), 256) {
      rewrite.states[state].rules[u8(byte)] = move
    }
  }

  (original, rewrite)
}

// Bytes on each side of the edges of text.
const edge_bytes: [u8] = "a ~\t\n\r".bytes + [0x08, 0x0b, 0x0c, 0x0e, 0x1f, 0x7f]

// Returns a ring of layers of states, and a rewrite that changes some in the last layer. Many
// inputs of one length lead there, so texts often tie with the others.
pub fn layered_rewrite(seed: u32) -> (Model, Model) {
  var rng = random.new(seed)
  width = rng.between(3, 8)
  size = width * rng.between(3, 6)
  var states = List<ModelState>()
  for from in 0..size {
    next_layer = (from / width + 1) * width % size
    var rules = Map<u8, Move>()
    for byte in edge_bytes {
      if rng.chance(0.3) {
        rules[byte] = Move { next: next_layer + rng.below(width), action: "" }
      }
    }

    states.push(ModelState { rules, otherwise: Move { next: from, action: "" }, end: "" })
  }

  original = Model { start: 0, states }
  var rewrite = copy original
  for _ in 0..rng.between(1, 3) {
    edit state = rewrite.states[size - 1 - rng.below(width)]
    if rng.chance(0.5) { state.end = "z" } else { state.otherwise.action = "z" }
  }

  (original.unrolled(edit rng), rewrite.unrolled(edit rng))
}

// Returns the length of the shortest input on which the tables differ. It visits every pair of
// states that an input can reach, a whole level at a time.
pub fn shortest_difference(a: Model, b: Model) -> Int? {
  var level: List<(Int, Int)> = [(a.start, b.start)], length = 0
  var seen = Set.of(level)
  while not level.is_empty() {
    if level.any(((p, q)) => a.states[p].end != b.states[q].end) { return length }
    var next = List<(Int, Int)>()
    for (p, q) in level {
      for byte in probes {
        if a.move(p, byte).action != b.move(q, byte).action { return length + 1 }
        pair = (a.move(p, byte).next, b.move(q, byte).next)
        if seen.add(pair) { next.push(pair) }
      }
    }

    level = next
    length += 1
  }

  none
}

// All of the bytes, in the order that NOTES.md gives for choosing among shortest inputs.
pub const ranked_bytes: List<u8> =
  List.filled_by(256, byte => u8(byte)).sorted_by(byte => rank(byte))

table rank(byte: u8) -> Int {
  'a'..='z' => 0
  'A'..='Z' => 1
  '0'..='9' => 2
  '!'..='~' => 3
  ' '       => 4
  '\n'      => 5
  '\t'      => 6
  '\r'      => 7
  else      => 8
}

// The bytes that README.md counts as text, in the same order.
pub const text_bytes: List<u8> =
  ranked_bytes.filter(byte => 0x20 <= byte <= 0x7e or byte == 0x09 or byte == 0x0a or byte == 0x0d)

// Returns the first input of these bytes that shows a difference. It tries inputs by length and
// then in dictionary order, and only extends the first one that reaches each pair of states.
pub fn first_difference(a: Model, b: Model, bytes: [u8] = ranked_bytes) -> List<u8>? {
  if a.run([]) != b.run([]) { return [] }
  var inputs = Map<(Int, Int), List<u8>>(), at = 0
  inputs[(a.start, b.start)] = []
  while at < inputs.size {
    (p, q) = inputs.key_at(at)
    for byte in bytes {
      left = a.move(p, byte)
      right = b.move(q, byte)
      differs = left.action != right.action or a.states[left.next].end != b.states[right.next].end
      if differs { return inputs.value_at(at) + [byte] }
      if not inputs.has((left.next, right.next)) {
        inputs[(left.next, right.next)] = inputs.value_at(at) + [byte]
      }
    }

    at += 1
  }

  none
}

// Returns the input that plain `compare` should show: a shortest one, and text if it can be.
pub fn shown_difference(a: Model, b: Model) -> List<u8>? {
  first = try first_difference(a, b)
  text = first_difference(a, b, text_bytes) else return first
  if text.size == first.size { text } else { first }
}

// Lists the states that an input can reach, by their shortest inputs, with lower bytes first.
pub fn Model.reachable(self) -> List<Int> {
  var states: List<Int> = [@start], at = 0
  while states.get(at) is some(state) {
    for byte in u8(0)..=255 { states.push_unique(@move(state, byte).next) }
    at += 1
  }

  states
}

// Whether no input tells two states of the table apart.
pub fn Model.are_alike(self, a: Int, b: Int) -> Bool {
  shortest_difference(Model { ..self, start: a }, Model { ..self, start: b }) is none
}
