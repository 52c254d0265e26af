// Lays rules out as a table's steps, with a row for each state and a column for each byte class.
import ./byte_sets { ByteSet, Classes }
import ./rules { Rule, covers, has_no_clash }
import ./tables { State, Step, no_action }

// Groups the bytes that none of the sets tells apart.
pub fn classes_of(sets: Set<ByteSet>) -> Classes {
  claim every at in 0..sets.size { has_whole_classes(sets.key_at(at), result) }

  var classes = Classes.new()
  for at in 0..sets.size {
    set = sets.key_at(at)
    if classes.count < 256 { classes.split_by(byte => Int(set.has(byte))) }
  }

  classes
}

spec fn has_whole_classes(set: ByteSet, classes: Classes) -> Bool {
  every a: u8, b: u8 {
    if classes.class_of[a] == classes.class_of[b] { set.has(a) == set.has(b) }
  }
}

// Returns the table's steps. `states` has the state that each mention stands for. Each state's
// rules cover every byte once, so this writes every step once.
pub fn lay_out(
  rules: [Rule],
  sets: Set<ByteSet>,
  classes: Classes,
  states: [State],
  state_count: Size,
) -> List<Step> {
  proved require has_no_clash(rules, sets)
  proved require every state in states { state < state_count }
  proved require every rule in rules {
    rule.state < state_count and rule.bytes < sets.size and rule.target.next < states.size
  }

  proved require every at in 0..sets.size { has_whole_classes(sets.key_at(at), classes) }

  claim result.size == state_count * classes.count
  claim every step in result {
    step.next < state_count
      and (step.action == no_action or any rule in rules { rule.target.action == step.action })
  }

  claim every rule in rules { is_laid_out(rule, sets, classes, states, result) }

  var steps = List.filled(state_count * classes.count, Step { next: 0, action: no_action })
  lowest_bytes = classes.lowest_bytes()
  for at, rule in rules {
    // A rule can't undo an earlier one, since they would have to share a class, and so a byte.
    invariant every done in 0..at { is_laid_out(rules[done], sets, classes, states, steps) }

    step = Step { next: states[rule.target.next], action: rule.target.action }
    fill_row(edit steps, rule.state, sets.key_at(rule.bytes), classes, lowest_bytes, step)
  }

  steps
}

spec fn is_laid_out(
  rule: Rule,
  sets: Set<ByteSet>,
  classes: Classes,
  states: [State],
  steps: [Step],
) -> Bool {
  rule.target.next < states.size and every byte: u8 {
    if covers(rule, sets, rule.state, byte) {
      steps.get(rule.state * classes.count + classes.class_of[byte])
        == Step { next: states[rule.target.next], action: rule.target.action }
    }
  }
}

// Gives a state this step for these bytes.
fn fill_row(
  edit steps: [Step],
  state: State,
  bytes: ByteSet,
  classes: Classes,
  lowest_bytes: ByteSet,
  step: Step,
) {
  proved require (state + 1) * classes.count <= steps.size
  proved require has_whole_classes(bytes, classes) and lowest_bytes == classes.lowest_bytes()
  spec first = state * classes.count
  claim every byte: u8 {
    at = first + classes.class_of[byte]
    steps[at] == if bytes.has(byte) { step } else { (old steps)[at] }
  }

  claim every at in 0..steps.size {
    steps[at] == (old steps)[at] or (first <= at < first + classes.count and steps[at] == step)
  }

  var left = bytes.intersection(lowest_bytes)
  spec wanted = left
  for quarter in 0..4 {
    while left.take_lowest(quarter) is some(byte) {
      decreases left.count()
      invariant every other: u8 {
        if left.has(other) { wanted.has(other) and other / 64 >= quarter }
      }

      invariant is_filled(old steps, steps, first, classes, wanted, left, step)

      steps[Int(state) * classes.count + classes.class_of[byte]] = step
    }
  }
}

// Whether the row at `first` has the step for each wanted byte that isn't left, and has changed
// only for wanted bytes.
spec fn is_filled(
  before: [Step],
  steps: [Step],
  first: Int,
  classes: Classes,
  wanted: ByteSet,
  left: ByteSet,
  step: Step,
) -> Bool {
  steps.size == before.size
    and (every byte: u8 {
      if wanted.has(byte) and not left.has(byte) {
        steps.get(first + classes.class_of[byte]) == step
      }
    })
    and every at in 0..steps.size {
      steps[at] == before[at]
        or (steps[at] == step
          and any byte: u8 { wanted.has(byte) and at == first + classes.class_of[byte] })
    }
}
