// Looks up the line of a table's text that gives an action.
import ./byte_sets { ByteSet }
import ./rules { Rule }
import ./tables { Event, State }

// The rules are in the order of their states, and `end_lines` has a line for each state.
pub data Lines { rules: List<Rule>, used_sets: Set<ByteSet>, end_lines: List<Int> }

// Returns the line of the byte's rule. For the end, it's the state's `end` line, or failing that
// its `state` line.
pub fn Lines.number_for(self, state: State, event: Event) -> Int {
  byte = event else return @end_lines[state]
  first = @rules.partition_point(rule => rule.state < state)
  @rules[first..].first_where(rule => @used_sets.key_at(rule.bytes).has(byte))?.line
    else panic("a state has a rule for every byte")
}
