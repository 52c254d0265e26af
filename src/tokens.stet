// Reads the words, bytes and ranges on one line of the notation.
import ./byte_sets { ByteSet }
import ./spelling

// Something that's wrong with a table's text. Lines are counted from 1.
pub data Mistake { line: Int, message: Message }

// A message stays short, however long a table's words are. This leaves room for any list of bytes.
pub type Message = Text where it.size <= 3000

// The most of a word or a name that a message shows.
const max_shown_bytes = 80

pub fn brief_name(name: Str) -> Text { "{name.first_bytes(max_shown_bytes)}{dots_if_cut(name)}" }

fn brief_quote(word: [u8]) -> Text {
  spelling.of_bytes(word.first_items(max_shown_bytes)) + dots_if_cut(word)
}

fn dots_if_cut(word: [u8]) -> Text {
  if word.size > max_shown_bytes { "..." } else { "" }
}

// `rest` is what hasn't been read, and always starts at a token, a comment or the line's end.
pub type Line { pub readonly number: Int, rest: [u8], pub readonly whole: ProofOnly<List<u8>> }
  // Nothing reads past a line break.
  claim if is_one_line(@rest) { is_one_line(@whole) }

// Whether the text has none of CR, VT, FF, U+0085, U+2028 and U+2029, where an editor may show a
// new line.
pub spec fn is_one_line(text: [u8]) -> Bool {
  every at, byte in text {
    match byte {
      '\r' | 0x0b | 0x0c => false
      0xc2 => text.get(at + 1) != 0x85
      0xe2 => not (text.get(at + 1) == 0x80 and text.get(at + 2) is some(0xa8 | 0xa9))
      else => true
    }
  }
}

// Whether no line of a file can be shown as two.
pub spec fn hides_no_line(text: [u8]) -> Bool {
  every line in (text.strip_prefix(byte_order_mark) else text).parts('\n') {
    is_one_line(line.strip_suffix("\r") else line)
  }
}

// Passes on each line that has more than blanks and a comment. `read_line` has to read all of it.
pub fn read_lines(text: [u8], read_line: fn(edit Line) fails Mistake) fails Mistake {
  claim if succeeds { hides_no_line(text) }

  var number = 0
  for bytes in (text.strip_prefix(byte_order_mark) else text).split('\n') {
    number += 1
    var line = Line.new(number, bytes.strip_suffix("\r") else bytes)
    if not line.is_done() { read_line(edit line) }
    line.expect_done()
  }
}

const byte_order_mark: [u8] = [0xef, 0xbb, 0xbf]
const blanks = ascii_set(" \t")
const name_bytes = ascii_set_where(c => c is 'a'..='z' | 'A'..='Z' | '0'..='9' | '_')

// A name has ASCII letters, digits and underscores, and doesn't start with a digit.
pub fn is_name(text: [u8]) -> Bool {
  not text.is_empty() and not text[0].is_digit() and text.skip(0, name_bytes) == text.size
}

pub fn Line.new(number: Int, text: [u8]) -> Line {
  Line { number, rest: text[text.skip(0, blanks)..], whole: proof_only(text) }
}

pub fn Line.mistake(self, message: Str) -> Mistake { Mistake { line: @number, message } }

pub fn Line.expected(self, what: Str) -> Mistake {
  found = if @is_done() { "the end of the line" } else { brief_quote(@next_word()) }
  @mistake("expected {what}, but found {found}")
}

fn Line.next_word(self) -> [u8] { @rest[..@rest.find_in_or_end(blanks)] }

fn Line.advance(edit self, count: Size) {
  proved require count <= @rest.size and every at in 0..count { @rest[at] is ' '..='~' }

  @rest = @rest[@rest.skip(count, blanks)..]
}

pub fn Line.is_done(self) -> Bool { @rest.is_empty() or @rest[0] == '#' }

pub fn Line.expect_done(self) {
  claim if succeeds { is_one_line(@whole) }

  if not @is_done() { fail @expected("the end of the line") }
  if has_line_break(@rest) { fail @mistake("a comment can't hold a line break") }
}

fn has_line_break(comment: [u8]) -> Bool {
  claim result == not is_one_line(comment)

  for at in 0..comment.size {
    match comment[at..] {
      ['\r' | 0x0b | 0x0c, ..] | [0xc2, 0x85, ..] | [0xe2, 0x80, 0xa8 | 0xa9, ..] => return true
      else => {}
    }
  }

  false
}

// Reads this punctuation if it comes next.
pub fn Line.eat(edit self, symbol: Str) -> Bool {
  proved require every byte in symbol.bytes { byte is ' '..='~' }

  if not @rest.starts_with(symbol) { return false }
  @advance(symbol.size)
  true
}

// Reads this word if it comes next, and isn't just the start of a longer one.
pub fn Line.eat_keyword(edit self, keyword: Str) -> Bool {
  @rest.starts_with(keyword) and @rest.skip(0, name_bytes) == keyword.size and @eat(keyword)
}

// Reads a name if one comes next.
pub fn Line.name(edit self) -> Str? {
  word = @rest[..@rest.skip(0, name_bytes)]
  if not is_name(word) { return none }
  @advance(word.size)
  word.utf8() else panic("a name is ASCII")
}

// Reads a byte, a range or a string if one comes next, and returns the bytes that it stands for.
pub fn Line.bytes(edit self) -> ByteSet? {
  if @rest.starts_with("\"") { return @string() }
  low = try @byte()
  if not @eat("..") { return ByteSet.of_range(low, low) }
  high = @byte() else fail @expected("the last byte of the range")
  if low > high {
    fail @mistake("the range {spelling.of_byte(low)}..{spelling.of_byte(high)} runs backward")
  }

  ByteSet.of_range(low, high)
}

// Reads 'a' or 0x61 if either comes next.
fn Line.byte(edit self) -> u8? {
  if @rest.starts_with("0x") {
    digits = @rest[2..@rest.skip(2, name_bytes)]
    byte = hex_byte(digits) else fail @expected("0x and two hexadecimal digits")
    @advance(4)
    return byte
  }

  if not @rest.starts_with("'") { return none }
  [byte] = @quoted('\'') else fail @mistake("single quotes must hold exactly one byte")
  byte
}

fn Line.string(edit self) -> ByteSet {
  proved require @rest.first() == '"'

  var set = ByteSet.empty()
  for byte in @quoted('"') { set.add(byte) }
  if set.is_empty() { fail @mistake("double quotes must hold at least one byte") }
  set
}

// Reads from the opening quote to the closing one, and returns the bytes between them.
fn Line.quoted(edit self, quote: u8) -> List<u8> {
  proved require quote is '\'' | '"' and @rest.first() == quote

  var bytes = List<u8>(), at = 1
  loop {
    invariant at <= @rest.size and every done in 0..at { @rest[done] is ' '..='~' }

    byte = @rest.get(at) else fail @mistake("a quote isn't closed")
    if byte == quote { break }

    // A character such as é is two bytes, which a rule would take one at a time and in any order.
    if byte is not ' '..='~' {
      fail @mistake("only printable ASCII can be quoted, so write \\x{byte.hex(2)} for that byte")
    }

    (value, size) = if byte == '\\' { @escape(at) } else { (byte, 1) }
    bytes.push(value)
    at += size
  }

  @advance(at + 1)
  bytes
}

// Returns the byte that an escape stands for, and the escape's size.
fn Line.escape(self, at: Size) -> (u8, Size) {
  match @rest[at + 1..] {
    ['n', ..] => ('\n', 2)
    ['r', ..] => ('\r', 2)
    ['t', ..] => ('\t', 2)
    [byte, ..] if byte is '\\' | '\'' | '"' => (byte, 2)
    ['x', high, low, ..] if hex_byte([high, low]) is some(byte) => (byte, 4)
    else => fail @mistake(`the escapes are \n \r \t \\ \' \" and \x with two hexadecimal digits`)
  }
}

fn hex_byte(digits: [u8]) -> u8? {
  [high, low] = digits else return none
  u8((try high.to_digit(16)) * 16 + (try low.to_digit(16)))
}
