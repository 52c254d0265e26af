import ./notation

test "one table has a probe for each of its classes" {
  source = notation.parse("start a\nstate a\n'0'..'9' -> a\n0xfe 0xff -> a\nelse -> a")
  expect of_table(source) == ['a', '0', 0xfe]
}
