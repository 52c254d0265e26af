// How bytes are written in the notation and in reports. Whatever the bytes are, the text is plain
// ASCII that's safe to print, and the notation reads it back.
import ./byte_sets { ByteSet }

// Writes a byte as 'a', '\n' or 0x80.
pub fn of_byte(byte: u8) -> Text {
  if plain_or_escaped(byte, '\'') is some(text) { "'{text}'" } else { "0x{byte.hex(2)}" }
}

// Writes bytes as "a\n\x80".
pub fn of_bytes(bytes: [u8]) -> Text {
  claim result.size <= 4 * bytes.size + 2

  var text = "\""
  for byte in bytes {
    text.add(plain_or_escaped(byte, '"') else "\\x{byte.hex(2)}")
  }

  text + "\""
}

// Writes a set as its bytes and ranges, such as '0'..'9' '_'.
pub fn of_set(set: ByteSet) -> Text {
  claim result.size <= 11 * 256

  parts = set.ranges().map(((low, high)) => of_range(low, high))
  proof joined_size(parts.map(part => part.bytes))
  parts.join(" ")
}

proof fn joined_size(parts: [[u8]]) {
  require every part in parts { part.size <= 10 }
  claim parts.join(" ").size <= 11 * parts.size

  if parts.size > 1 { joined_size(parts[..parts.size - 1]) }
}

fn of_range(low: u8, high: u8) -> Text {
  claim result.size <= 10

  match Int(high) - low {
    0 => of_byte(low)
    1 => "{of_byte(low)} {of_byte(high)}"
    else => "{of_byte(low)}..{of_byte(high)}"
  }
}

// Returns none for a byte that has to be written in hexadecimal.
fn plain_or_escaped(byte: u8, quote: u8) -> Text? {
  match byte {
    '\n' => `\n`
    '\r' => `\r`
    '\t' => `\t`
    _ if byte == quote or byte == '\\' => "\\{Char(byte)}"
    ' '..='~' => "{Char(byte)}"
    else => none
  }
}

expect `a'"\`.bytes.map(byte => of_byte(byte)) == [`'a'`, `'\''`, `'"'`, `'\\'`]
expect [u8(0), 9, 127, 255].map(byte => of_byte(byte)) == ["0x00", `'\t'`, "0x7f", "0xff"]
expect of_bytes("a'\"\\\r\né") == `"a'\"\\\r\n\xc3\xa9"`
expect of_set(ByteSet.of_range('b', 'c').complement()) == "0x00..'a' 'd'..0xff"
expect of_set(ByteSet.of_range('b', 'c').union(ByteSet.of_range(255, 255))) == "'b' 'c' 0xff"
