fn set_of(bytes: [u8]) -> ByteSet {
  var set = ByteSet.empty()
  for byte in bytes { set.add(byte) }
  set
}

fn ByteSet.list(self) -> List<u8> {
  var bytes = List<u8>()
  @each(byte => bytes.push(byte))
  bytes
}

test "sets agree with plain lists" (a: List<u8>, b: List<u8>) {
  all = List.filled_by(256, i => u8(i))
  expect set_of(a).list() == all.filter(byte => a.has(byte))
  expect all.all(byte => set_of(a).has(byte) == a.has(byte))
  expect set_of(a).count() == Set.of(a).size
  expect set_of(a).is_empty() == a.is_empty()
  expect set_of(a).complement().list() == all.filter(byte => not a.has(byte))
  expect set_of(a).union(set_of(b)).list() == all.filter(byte => a.has(byte) or b.has(byte))
  expect set_of(a).intersection(set_of(b)).list() == all.filter(byte => a.has(byte) and b.has(byte))
}

test "a range has both of its ends" {
  expect ByteSet.of_range(62, 65).list() == [62, 63, 64, 65]
  expect ByteSet.of_range(0, 255).complement().is_empty()
}

test "classes are split by each set in turn" {
  var classes = Classes.new()
  for set in [ByteSet.of_range('a', 'z'), set_of("0ef")] {
    classes.split_by(byte => Int(set.has(byte)))
  }

  expect classes.count == 4
  expect classes.lowest_bytes().list() == [0, '0', 'a', 'e']
  expect " 0aefgz~".bytes.map(byte => classes.class_of[byte]) == [0, 1, 2, 3, 3, 2, 2, 0]
}

test "every byte can have a class of its own" {
  var classes = Classes.new()
  classes.split_by(byte => Int(byte))
  expect classes.count == 256 and classes.lowest_bytes().complement().is_empty()
}
