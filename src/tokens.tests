// Reads a line of bytes, ranges and strings.
fn read_set(text: Str) -> ByteSet {
  var line = Line.new(1, text), set = ByteSet.empty()
  while line.bytes() is some(more) { set = set.union(more) }
  line.expect_done()
  set
}

fn outcome(text: Str) -> Text {
  spelling.of_set(read_set(text)) catch mistake { copy mistake.message }
}

test "bytes, ranges and strings" {
  expect outcome(`  'a' 0x30 .. '9'	0xFf # 'b'`) == "'0'..'9' 'a' 0xff"
  expect outcome(`"#'\"\x00" '\n'`) == `0x00 '\n' '"' '#' '\''`
}

test "every spelling reads back" (bytes: List<u8>, first: u8) {
  var set = ByteSet.of_range(first, first)
  expect read_set(spelling.of_byte(first)) == set
  for byte in bytes { set.add(byte) }
  expect read_set(spelling.of_set(set)) == set
  expect read_set(spelling.of_bytes(bytes + [first])) == set
}

test "a badly written byte is refused" {
  expect outcome("'a") == "a quote isn't closed"
  expect outcome(each("''", "'ab'")) == "single quotes must hold exactly one byte"
  expect outcome(`""`) == "double quotes must hold at least one byte"
  expect outcome(`"é"`) == `only printable ASCII can be quoted, so write \xc3 for that byte`
  expect outcome(each(`'\q'`, `'\x1'`, `'\`)).starts_with("the escapes are")
  expect outcome("0x100") == `expected 0x and two hexadecimal digits, but found "0x100"`
  expect outcome("'z'..'a'") == "the range 'z'..'a' runs backward"
  expect outcome("'a'..") == "expected the last byte of the range, but found the end of the line"
  expect outcome("97") == `expected the end of the line, but found "97"`
}

test "a name has just letters, digits and underscores" {
  byte = u8(each(0..256))
  can_start = "abcdefghijklmnopqrstuvwxyzABCDEFGHIJKLMNOPQRSTUVWXYZ_".bytes.has(byte)
  expect is_name([byte]) == can_start
  expect is_name(['a', byte]) == (can_start or "0123456789".bytes.has(byte))
}

test "only printable ASCII is quoted as itself, in reading and in writing" {
  byte = u8(each(0..256))
  is_plain = 0x20 <= byte <= 0x7e and byte != '\'' and byte != '\\'
  quoted: [u8] = ['\'', byte, '\'']
  var line = Line.new(1, quoted)
  if is_plain {
    expect line.bytes() == ByteSet.of_range(byte, byte)
  } else {
    expect line.bytes() fails _
  }

  expect (spelling.of_byte(byte).bytes == quoted) == is_plain
  expect (spelling.of_byte(byte) + spelling.of_bytes([byte])).bytes.all(
    shown => 0x20 <= shown <= 0x7e
  )
}

test "a keyword is a whole word" {
  var line = Line.new(1, "ending end->x")
  expect not line.eat_keyword("end") and line.name() == "ending"
  expect line.eat_keyword("end") and line.name() is none
  expect line.eat("->") and line.name() == "x" and line.is_done()
}
