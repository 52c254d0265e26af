import ./model
import ./notation

test "a pair's mismatches hold just the events where the model's actions differ" (seed: u32) {
  (a, b) = model.wide_rewrite(seed)
  left = notation.parse(a.text())
  right = notation.parse(b.text())
  last = b.states.size - 1

  var expected = Map<(Text, Text), EventSet>()
  expected[(a.states[0].end, b.states[last].end)] = EventSet { has_end: true }
  for byte in u8(0)..=255 {
    actions = (a.move(0, byte).action, b.move(last, byte).action)
    expected.get_or_insert(actions, EventSet {}).bytes.add(byte)
  }

  expected.retain((actions, _) => actions.0 != actions.1)
  found = Pairing.new(left, right).mismatches(Pair { left: 0, right: State(last) })
  expect found.size == expected.size
  for change, given_for in found {
    actions = (left.action_names[change.left_action], right.action_names[change.right_action])
    expect expected.get(actions) == given_for
  }
}

test "a probe is the first of its group that's among the bytes" {
  left = notation.parse("start a\nstate a\n'0'..'9' -> a\nelse -> a")
  right = notation.parse("start a\nstate a\n'5'..'9' 0xff -> a\nelse -> a")
  pairing = Pairing.new(left, right)
  expect pairing.probes_among(ByteSet.of_range(0, 255)) == ['a', '0', '5', 0xff]
  expect pairing.probes_among(ByteSet.of_range('3', 'B')) == "A35".bytes
  expect pairing.probes_among(ByteSet.empty()) == []
}
