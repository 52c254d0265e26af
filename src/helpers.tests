// What the tests of several modules share. Unlike the models, this calls the program's code.
import ./notation
import ./tables { Table }
import ./tokens { Mistake }

// Lets a test write a short file on one line, where each semicolon stands for a new line.
pub fn unfold(text: Str) -> Text { text.replace(";", "\n") }

// Reads a table, where each semicolon stands for a new line.
pub fn table_of(text: Str) -> Table { notation.parse(unfold(text)) }

// Returns the lines of states s0, s1 and so on, which count bytes in a ring. `more` gives what
// comes after a state's `else -> NEXT`, such as an action, or a semicolon and another line.
pub fn ring(size: Int, more: fn(Int) -> Text) -> Text {
  List.filled_by(size, at => "state s{at};else -> s{(at + 1) % size} {more(at)};").join("")
}

// Returns the line and the message that a reader fails with, or "none".
pub fn mistake_from<T>(read: fn() -> T fails Mistake) -> Text {
  _ = read() catch mistake { return "{mistake.line}: {mistake.message}" }
  "none"
}

// A position in a text, and a new byte for it, or none to cut the text short after it.
pub type Damage = (u16, u8?)

// Expects the damaged sample to be read, or refused at one of its own lines.
pub fn check_damaged<T>(sample: Str, edits: [Damage], read: fn([u8]) -> T fails Mistake) {
  var text = copy sample.bytes
  for (position, new_byte) in edits.first_items(4) {
    at = Int(position) % text.size
    if new_byte is some(byte) { text[at] = byte } else { text.truncate(at + 1) }
  }

  _ = read(text) catch mistake {
    expect 1 <= mistake.line <= text.count(byte => byte == '\n') + 1
  }
}

// Expects a message to show at most 80 bytes of a long word, wherever that's put in the sample.
pub fn check_long_words<T>(sample: Str, read: fn([u8]) -> T fails Mistake) {
  for piece in ["z", "7", "!"] {
    for at in 0..=sample.size {
      text = "{sample[..at]}{piece.repeat(5000)}{sample[at..]}"
      expect not mistake_from(() => read(text)).contains(piece.repeat(81))
    }
  }
}
