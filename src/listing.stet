// Writes a shrunk table in the notation, with comments that say what became of the source's states.
import ./byte_sets { ByteSet }
import ./shrinking { Shrunk }
import ./spelling
import ./tables { State, Step, Table, no_action }

pub fn of_shrunk(source: Table, shrunk: Shrunk) -> Text {
  smallest = shrunk.smallest
  var text = "", merged = List<Text>.filled(smallest.state_count(), "")
  for state, name in source.state_names {
    match shrunk.homes[state] {
      none => text.add("# No input reaches {name}.\n")
      some(home) => if name != smallest.state_names[home] { merged[home].add(" {name}") }
    }
  }

  class_bytes = byte_sets.by_class(smallest)
  text.add("start {smallest.state_names[smallest.start]}\n")
  for state, name in smallest.state_names {
    text.add("\nstate {name}")
    if not merged[state].is_empty() { text.add("  # Also stands for{merged[state]}.") }
    text.push('\n')
    add_rules(smallest, State(state), class_bytes, edit text)
  }

  text
}

// Writes one rule for each different step. The one with the most bytes is the `else`.
fn add_rules(source: Table, state: State, class_bytes: [ByteSet], edit text: Text) {
  var rules = Map<Step, ByteSet>()
  for class, step in source.row(state) {
    edit bytes = rules.get_or_insert(step, ByteSet.empty())
    bytes = bytes.union(class_bytes[class])
  }

  widest =
    rules.entry_list().max_by(rule => rule.value.count())?.key else panic("a row isn't empty")
  for step, bytes in rules {
    if step != widest { add_rule(source, spelling.of_set(bytes), step, edit text) }
  }

  add_rule(source, "else", widest, edit text)
  end_action = source.end_actions[state]
  if end_action != no_action { text.add("  end {source.action_names[end_action]}\n") }
}

fn add_rule(source: Table, bytes: Str, step: Step, edit text: Text) {
  text.add("  {bytes} -> {source.state_names[step.next]}")
  if step.action != no_action { text.add(" {source.action_names[step.action]}") }
  text.push('\n')
}
