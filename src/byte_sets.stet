// Sets of bytes, and the classes of bytes that they can't tell apart.
import ./tables { ClassCount, Table }

pub type ByteSet { words: [u64; 4] }

pub fn ByteSet.empty() -> ByteSet {
  claim every byte: u8 { not result.has(byte) }

  ByteSet { words: [0; 4] }
}

pub fn ByteSet.full() -> ByteSet { ByteSet.empty().complement() }

pub fn ByteSet.of_range(low: u8, high: u8) -> ByteSet {
  claim every byte: u8 { result.has(byte) == (low <= byte <= high) }

  var set = ByteSet.empty()
  for byte in low..=high { set.add(byte) }
  set
}

pub fn ByteSet.add(edit self, byte: u8) {
  claim every other: u8 { @has(other) == (other == byte or (old self).has(other)) }

  @words[byte / 64] |= u64(1) << (byte % 64)
}

pub fn ByteSet.has(self, byte: u8) -> Bool { (@words[byte / 64] >> (byte % 64)) & 1 == 1 }

pub fn ByteSet.is_empty(self) -> Bool {
  claim result == every byte: u8 { not @has(byte) }

  @words == [0; 4]
}

pub fn ByteSet.count(self) -> Int { @words.sum(word => word.count_ones()) }

pub fn ByteSet.union(self, other: ByteSet) -> ByteSet {
  claim every byte: u8 { result.has(byte) == (@has(byte) or other.has(byte)) }

  var set = self
  for i in 0..4 { set.words[i] |= other.words[i] }
  set
}

pub fn ByteSet.intersection(self, other: ByteSet) -> ByteSet {
  claim every byte: u8 { result.has(byte) == (@has(byte) and other.has(byte)) }

  var set = self
  for i in 0..4 { set.words[i] &= other.words[i] }
  set
}

pub fn ByteSet.without(self, other: ByteSet) -> ByteSet {
  claim every byte: u8 { result.has(byte) == (@has(byte) and not other.has(byte)) }

  @intersection(other.complement())
}

pub fn ByteSet.complement(self) -> ByteSet {
  claim every byte: u8 { result.has(byte) == not @has(byte) }

  var set = self
  for edit word in set.words { word = ~word }
  set
}

// Removes the lowest of the bytes in one quarter of the 256, and returns it. A loop that empties
// one quarter at a time can keep it in a register.
pub fn ByteSet.take_lowest(edit self, quarter: Int) -> u8? {
  require 0 <= quarter < 4
  claim if result is some(lowest) {
    (old self).has(lowest)
  } else {
    every byte: u8 {
      if @has(byte) { byte / 64 != quarter }
    }
  }

  claim every byte: u8 { @has(byte) == ((old self).has(byte) and result != byte) }
  claim if result is not none { @count() < (old self).count() }

  word = @words[quarter]
  if word == 0 { return none }
  @words[quarter] = word & (word - 1)
  u8(quarter * 64 + word.trailing_zeros())
}

// Visits the bytes in ascending order.
pub fn ByteSet.each(self, visit: fn(u8)) {
  var left = self
  for quarter in 0..4 {
    while left.take_lowest(quarter) is some(byte) {
      decreases left.count()

      visit(byte)
    }
  }
}

// Returns the first and last byte of each run, in ascending order.
pub fn ByteSet.ranges(self) -> List<(u8, u8)> {
  claim result.size <= @count()

  var ranges = List<(u8, u8)>(), left = self
  for quarter in 0..4 {
    invariant ranges.size + left.count() <= @count()

    while left.take_lowest(quarter) is some(byte) {
      decreases left.count()

      if edit ranges.last() is some(range) and Int(range.1) + 1 == byte {
        range.1 = byte
      } else {
        ranges.push((byte, byte))
      }
    }
  }

  ranges
}

// Returns the bytes in each of a table's classes.
pub fn by_class(source: Table) -> List<ByteSet> {
  claim result.size == source.class_count
  claim every class, set in result {
    every byte: u8 { set.has(byte) == (source.class_of[byte] == class) }
  }

  var sets = List.filled(source.class_count, ByteSet.empty())
  for byte, class in source.class_of {
    invariant every number, set in sets {
      every other: u8 {
        set.has(other) == (other < byte and source.class_of[other] == number)
      }
    }

    sets[class].add(u8(byte))
  }

  sets
}

// A division of the 256 bytes into classes, which are numbered in the order of their lowest bytes.
pub type Classes { pub readonly class_of: [u8; 256], pub readonly count: ClassCount }
  claim every byte in 0..256 { @class_of[byte] < @count and is_in_order(@class_of, byte) }
  claim if @count == 256 {
    every byte in 0..256 { @class_of[byte] == byte }
  }

// Whether the class before this byte's has a lower byte.
spec fn is_in_order(class_of: [u8; 256], byte: Int) -> Bool {
  require 0 <= byte < 256

  class_of[byte] == 0 or any lower in 0..byte { class_of[lower] == class_of[byte] - 1 }
}

// Starts with all of the bytes in one class.
pub fn Classes.new() -> Classes { Classes { class_of: [0; 256], count: 1 } }

// Divides the classes further, so that bytes stay together only if they have the same label.
pub fn Classes.split_by(edit self, label: fn(u8) -> Int) {
  claim every a: u8, b: u8 {
    (@class_of[a] == @class_of[b])
      == ((old @class_of)[a] == (old @class_of)[b] and label(a) == label(b))
  }

  var numbers = Map<(u8, Int), Bool>(), class_of = [u8(0); 256]
  for byte in 0..256 {
    invariant numbers.size <= byte and (byte == 0 or numbers.size > 0)
    invariant every done in 0..byte {
      class_of[done] < numbers.size
        and numbers.key_at(class_of[done]) == (@class_of[done], label(u8(done)))
    }

    invariant every class in 0..numbers.size {
      any done in 0..byte { class_of[done] == class }
    }

    invariant every done in 0..byte { is_in_order(class_of, done) }
    invariant if numbers.size == byte {
      every done in 0..byte { class_of[done] == done }
    }

    class = u8(numbers.position_or_insert((@class_of[byte], label(u8(byte))), true))
    prove class == 0 or any lower in 0..byte { class_of[lower] == class - 1 }
    class_of[byte] = class
    prove is_in_order(class_of, byte)
    prove every done in 0..byte { is_in_order(class_of, done) }
  }

  self = Classes { class_of, count: numbers.size }
}

// Returns the lowest byte of each class.
pub fn Classes.lowest_bytes(self) -> ByteSet {
  claim every byte: u8 {
    any lowest: u8 { result.has(lowest) and @class_of[lowest] == @class_of[byte] }
  }

  var lowest = ByteSet.empty(), seen = 0
  for byte in 0..256 {
    invariant seen >= 0 and every done in 0..byte { @class_of[done] < seen }
    invariant every class in 0..seen {
      any first: u8 { lowest.has(first) and @class_of[first] == class }
    }

    if @class_of[byte] == seen {
      lowest.add(u8(byte))
      seen += 1
    }
  }

  lowest
}
