// Sets of bytes, and the classes of bytes that they can't tell apart.
import ./tables { ClassCount }

pub type ByteSet { words: [u64; 4] }

pub fn ByteSet.empty() -> ByteSet { ByteSet { words: [0; 4] } }

pub fn ByteSet.of_range(low: u8, high: u8) -> ByteSet {
  var set = ByteSet.empty()
  for byte in low..=high { set.add(byte) }
  set
}

pub fn ByteSet.add(edit self, byte: u8) { @words[byte / 64] |= u64(1) << (byte % 64) }

pub fn ByteSet.has(self, byte: u8) -> Bool { (@words[byte / 64] >> (byte % 64)) & 1 == 1 }

pub fn ByteSet.is_empty(self) -> Bool { @words == [0; 4] }

pub fn ByteSet.count(self) -> Int { @words.sum(word => word.count_ones()) }

pub fn ByteSet.union(self, other: ByteSet) -> ByteSet {
  var set = self
  for i in 0..4 { set.words[i] |= other.words[i] }
  set
}

pub fn ByteSet.intersection(self, other: ByteSet) -> ByteSet {
  var set = self
  for i in 0..4 { set.words[i] &= other.words[i] }
  set
}

pub fn ByteSet.complement(self) -> ByteSet {
  var set = self
  for edit word in set.words { word = ~word }
  set
}

// Visits the bytes in ascending order.
pub fn ByteSet.each(self, visit: fn(u8)) {
  for i, word in @words {
    var left = word
    while left != 0 {
      visit(u8(i * 64 + left.trailing_zeros()))
      left &= left - 1
    }
  }
}

// A division of the 256 bytes into classes, which are numbered in the order of their lowest bytes.
pub type Classes { pub readonly class_of: [u8; 256], pub readonly count: ClassCount }

// Starts with all of the bytes in one class.
pub fn Classes.new() -> Classes { Classes { class_of: [0; 256], count: 1 } }

// Divides the classes further, so that bytes stay together only if they have the same label.
pub fn Classes.split_by(edit self, label: fn(u8) -> Int) {
  var numbers = Map<(u8, Int), Bool>()
  for byte in u8(0)..=255 {
    @class_of[byte] = u8(numbers.position_or_insert((@class_of[byte], label(byte)), true))
  }

  @count = numbers.size
}

// Returns the lowest byte of each class.
pub fn Classes.lowest_bytes(self) -> ByteSet {
  var lowest = ByteSet.empty(), seen = 0
  for byte in u8(0)..=255 {
    if @class_of[byte] == seen {
      lowest.add(byte)
      seen += 1
    }
  }

  lowest
}
