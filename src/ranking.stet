// Which inputs are easiest to read. Of several that show a difference, this decides which is shown.
import ./byte_sets { ByteSet }

// Whether a person can type all of an input.
pub fn is_text(input: [u8]) -> Bool { input.all(byte => byte is ' '..='~' | '\t' | '\n' | '\r') }

// The bytes of text, in the order that breaks ties between inputs.
const readable_bytes: [u8] = "abcdefghijklmnopqrstuvwxyzABCDEFGHIJKLMNOPQRSTUVWXYZ0123456789"
  + "!\"#$%&'()*+,-./:;<=>?@[\\]^_`\{|}~ \n\t\r"

// Searches choose from these. `is_text` checks what they find, so it has a definition of its own.
pub fn text_bytes() -> ByteSet {
  var bytes = ByteSet.empty()
  for byte in readable_bytes { bytes.add(byte) }
  bytes
}

// All of the bytes, in the order that breaks ties between inputs.
pub const ranked_bytes: List<u8> = rank_bytes()

fn rank_bytes() -> List<u8> {
  claim every byte: u8 { result.has(byte) }

  var ranked = copy readable_bytes
  for byte in 0..256 { ranked.push_unique(u8(byte)) }
  ranked
}

pub proof fn ranks_every_byte() {
  claim every byte: u8 { ranked_bytes.has(byte) }
}

pub fn rank_of(byte: u8) -> Int { ranked_bytes.find(byte) else panic("every byte has a rank") }

pub fn first_of(bytes: ByteSet) -> u8? {
  claim if result is some(first) { bytes.has(first) } else { bytes.is_empty() }

  proof ranks_every_byte()
  ranked_bytes.first_where(byte => bytes.has(byte))
}
