import random
import ./helpers { ring, table_of }
import ./model { Model }
import ./model_reviews { AcceptLine, Listed, ModelReview }
import ./notation

// Runs the real review, and expects the model's answer.
fn checked_review(a: Model, b: Model, lines: [AcceptLine]) -> ModelReview {
  left = notation.parse(a.text())
  right = notation.parse(b.text())
  found = review(left, right, accepting.parse(model_reviews.text(lines), left, right))
  listed = found.differences.map(difference => {
    change = difference.change
    var bytes = Set<u8>()
    difference.events.bytes.each(byte => { bytes.add(byte) })
    Listed {
      input: found.input_for(difference),
      states: (change.pair.left, change.pair.right),
      actions: (left.action_names[change.left_action], right.action_names[change.right_action]),
      bytes,
    }
  })

  expected = model_reviews.review(a, b, lines)
  expect ModelReview { listed, unused_lines: found.unused_lines } == expected
  expect found.is_equivalent == (model.first_difference(a, b) is none)
  expected
}

test "a review agrees with the model, whatever is accepted" (seed: u32, is_wide: Bool) {
  var rng = random.new(seed)
  (a, b) = model_reviews.changed_tables(seed, is_wide)
  _ = checked_review(a, b, model_reviews.random_lines(a, b, edit rng))
}

test "the random reviews are varied enough to mean something" {
  set_time_limit(120s)
  var seen = Set<Text>()
  for seed in u32(0)..40 {
    var rng = random.new(seed)
    (a, b) = model_reviews.changed_tables(seed, false)
    lines = model_reviews.random_lines(a, b, edit rng)
    before = checked_review(a, b, []).listed
    after = checked_review(a, b, lines)
    if before.is_empty() { seen.add("equivalent") }
    if not before.is_empty() and after.listed.is_empty() { seen.add("accepted") }
    if not before.is_empty() and not after.unused_lines.is_empty() { seen.add("unused") }
    if after.listed.size > 10 { seen.add("many") }
    if after.listed.any(one => one.input.size > 6) { seen.add("deep") }
    if after.listed.any(one => before.all(other => other.states != one.states)) {
      seen.add("uncovered")
    }
  }

  expect seen == Set<Text>.of(["equivalent", "accepted", "unused", "many", "deep", "uncovered"])
}

// Returns a table that behaves the same, and also counts the bytes in a ring of this size.
fn counting(plain: Model, period: Int) -> Model {
  size = plain.states.size
  states = List.filled_by(size * period, number => {
    var state = copy plain.states[number % size]
    shift = (number / size + 1) % period * size
    for _, edit move in state.rules { move.next += shift }
    state.otherwise.next += shift
    state
  })

  Model { start: plain.start, states }
}

test "a review agrees with the model when pairs outnumber states" (seed: u32) {
  var rng = random.new(seed)
  (first, second) = model_reviews.changed_tables(seed, false)
  (a, b) = (counting(first, 2), counting(second, 3))
  _ = checked_review(a, b, model_reviews.random_lines(first, second, edit rng))
}

// Gives `action` for a first byte of '!', and then counts bytes in a ring of states.
fn ring_after(action: Str, size: Int) -> Table {
  table_of("start top;state top;'!' -> s0 {action};else -> s0;" + ring(size, _ => ""))
}

test "a hundred million pairs that lead to no difference aren't visited" {
  found = review(ring_after("x", 10_007), ring_after("y", 10_009), AcceptFile.empty())
  expect found.differences.map(difference => found.input_for(difference)) == [['!']]
}
