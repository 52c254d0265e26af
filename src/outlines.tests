// Writes a model's table in the notation, in any of the ways that README.md and NOTES.md allow.
// Like the model, it calls none of the program's code, so it can tell when a table is misread.
import random { Rng }
import ./model { Model, Move }

// One line of a state.
pub type Entry = rule(List<u8>, Move) | otherwise(Move) | end(Text)

// What each line says, before it's spelled out. A test can put a gap or a clash in it.
pub data Outline { start: Int, states: List<List<Entry>> }

// Each state of a model has the name at its own number.
pub const state_names: List<Text> = ["a", "A", "end", "a1", "state", "_", "x", "else"]

// Each set's name starts with one of these, which could be taken for a keyword or a byte.
const set_prefixes: List<Text> = ["end", "else_", "set", "state", "start", "x", "_", "A"]

// Besides LF, these are all that a comment can't hold.
pub const line_breaks: List<Text> = ["\r", "\u{b}", "\u{c}", "\u{85}", "\u{2028}", "\u{2029}"]

pub fn of_model(plain: Model, edit rng: Rng) -> Outline {
  var states = List<List<Entry>>()
  for number, state in plain.states {
    var by_move = Map<Move, List<u8>>(), entries = List<Entry>()
    for byte in u8(0)..=255 {
      by_move.get_or_insert(plain.move(number, byte), []).push(byte)
    }

    // The `else` may stand for all of a move's bytes, for some of them or for none.
    otherwise = if rng.chance(0.7) { rng.below(by_move.size) } else { -1 }
    for at, group in by_move.entry_list() {
      var bytes = copy group.value
      if at == otherwise {
        entries.push(:otherwise(group.key))
        bytes.truncate(if rng.chance(0.6) { 0 } else { rng.between(0, bytes.size) })
      }

      while not bytes.is_empty() {
        cut = if rng.chance(0.7) { 0 } else { rng.below(bytes.size) }
        entries.push(:rule(bytes.split_off(cut), group.key))
      }
    }

    if state.end != "" { entries.push(:end(state.end)) }
    rng.shuffle(edit entries)
    states.push(entries)
  }

  Outline { start: plain.start, states }
}

pub data Page {
  text: List<u8> = [],
  line_count: Int = 0,
  sets: List<(Text, List<u8>)> = [],

  // For each state, the number of its `state` line and then of each entry's line.
  line_numbers: Map<Int, List<Int>> = Map(),

  // Where each comment starts and ends in the text.
  comments: List<(Int, Int)> = [],
}

pub fn Outline.write(self, edit rng: Rng) -> Page {
  var page = Page {}, order = List.filled_by(@states.size, number => number)
  if rng.chance(0.2) { page.text.extend([0xef, 0xbb, 0xbf]) }
  rng.shuffle(edit order)

  // The `start` line may come anywhere, even among a state's rules.
  var lines_before_start = rng.between(0, @states.sum(entries => entries.size + 1))
  start = "start {blanks(edit rng)}{state_names[@start]}"
  if lines_before_start == 0 { page.add_line(start, edit rng) }
  for number in order {
    for at in 0..=@states[number].size {
      line = if at == 0 {
        "state\t{state_names[number]}"
      } else {
        page.spell_entry(@states[number][at - 1], edit rng)
      }

      page.add_line(line, edit rng)
      page.line_numbers.get_or_insert(number, []).push(page.line_count)
      lines_before_start -= 1
      if lines_before_start == 0 { page.add_line(start, edit rng) }
    }
  }

  if rng.chance(0.3) { _ = page.text.pop() }
  page
}

fn Page.add_line(edit self, line: Str, edit rng: Rng) {
  if rng.chance(0.1) { @add_line("", edit rng) }
  @text.extend("{blanks(edit rng)}{line}{blanks(edit rng)}")
  if rng.chance(0.2) {
    start = @text.size
    @text.extend(comment(edit rng))
    @comments.push((start, @text.size))
  }

  @text.extend(if rng.chance(0.3) { "\r\n" } else { "\n" })
  @line_count += 1
}

// Holds any bytes, often the pieces of a line break, and sometimes what looks like a rule.
fn comment(edit rng: Rng) -> List<u8> {
  pieces: [u8] = [0xc2, 0x85, 0xe2, 0x80, 0xa8, 0xa9]
  var text: List<u8> = ['#']
  for _ in 0..rng.below(9) {
    text.push(if rng.chance(0.5) { pieces[rng.below(pieces.size)] } else { u8(rng.below(256)) })
    if text.ends_with("\n") or line_breaks.any(mark => text.ends_with(mark)) { _ = text.pop() }
  }

  if rng.chance(0.5) { text.extend("'a' -> a x") }
  text
}

fn blanks(edit rng: Rng) -> Text { ["", "", " ", "\t", "  \t "][rng.below(5)] }

// Also adds a line for each new set that the entry names.
fn Page.spell_entry(edit self, entry: Entry, edit rng: Rng) -> Text {
  match entry {
    :rule(bytes, move) => @spell_bytes(bytes, edit rng) + spell_move(move, edit rng)
    :otherwise(move) => "else" + spell_move(move, edit rng)
    :end(action) => "end {blanks(edit rng)}{action}"
  }
}

fn spell_move(move: Move, edit rng: Rng) -> Text {
  "{blanks(edit rng)}->{blanks(edit rng)}{state_names[move.next]} {move.action}"
}

// Mixes bytes, ranges, strings and the names of old and new sets, in any order. They may overlap.
fn Page.spell_bytes(edit self, bytes: [u8], edit rng: Rng) -> Text {
  var parts = List<Text>(), left = bytes.sorted()
  wanted = Set.of(bytes)
  for (name, members) in @sets {
    if members.all(byte => wanted.has(byte)) and rng.chance(0.2) {
      parts.push(name)
      left.retain(byte => not members.has(byte))
    }
  }

  while not left.is_empty() {
    (part, count) = @spell_first_bytes(left, edit rng)
    parts.push(part)
    left.remove_range(0, if count > 1 and rng.chance(0.1) { count - 1 } else { count })
  }

  rng.shuffle(edit parts)
  parts.join(" {blanks(edit rng)}")
}

// Spells one or more of the first of these sorted bytes, and says how many.
fn Page.spell_first_bytes(edit self, bytes: [u8], edit rng: Rng) -> (Text, Int) {
  var count = rng.between(1, bytes.size)
  match rng.below(5) {
    0 => (spell_byte(bytes[0], edit rng), 1)
    1 => {
      var some_bytes = copy bytes.first_items(min(count, 12)), text = ""
      rng.shuffle(edit some_bytes)
      for byte in some_bytes { text.add(in_quotes(byte, '"', edit rng)) }
      ("\"{text}\"", some_bytes.size)
    }
    2 => {
      members = @spell_bytes(bytes[..count], edit rng)
      name = "{set_prefixes[rng.below(set_prefixes.size)]}{@sets.size}"
      @add_line("set {name}{blanks(edit rng)}={blanks(edit rng)}{members}", edit rng)
      @sets.push((name, copy bytes[..count]))
      (name, count)
    }
    else => {
      if rng.chance(0.7) { count = bytes.size }
      while bytes[count - 1] - bytes[0] != count - 1 { count -= 1 }
      dots = "{blanks(edit rng)}..{blanks(edit rng)}"
      ("{spell_byte(bytes[0], edit rng)}{dots}{spell_byte(bytes[count - 1], edit rng)}", count)
    }
  }
}

fn spell_byte(byte: u8, edit rng: Rng) -> Text {
  if rng.chance(0.3) { "0x{hex(byte, edit rng)}" } else { "'{in_quotes(byte, '\'', edit rng)}'" }
}

fn hex(byte: u8, edit rng: Rng) -> Text {
  if rng.chance(0.5) { byte.hex(2) } else { byte.hex(2).upper_ascii() }
}

fn in_quotes(byte: u8, quote: u8, edit rng: Rng) -> Text {
  if rng.chance(0.1) { return "\\x{hex(byte, edit rng)}" }
  match byte {
    9 => `\t`
    10 => `\n`
    13 => `\r`
    _ if byte == quote or byte == '\\' => "\\{Char(byte)}"
    '\'' | '"' if rng.chance(0.5) => "\\{Char(byte)}"
    32..=126 => "{Char(byte)}"
    else => "\\x{hex(byte, edit rng)}"
  }
}
