// A table's rules as they were read from its text, before they're laid out as steps.
import ./byte_sets { ByteSet }
import ./tables { Action, State }

// A state can be named before it's declared, so a rule knows the next one only by a number, which
// each name gets when it's first mentioned.
pub type MentionId = u32

// What comes after a rule's `->`.
pub data Target { next: MentionId, action: Action }

// Many rules are for the same bytes, so `bytes` is a position among the sets that any rule uses.
pub data Rule { state: State, bytes: u32, target: Target, line: Int }

pub spec fn covers(rule: Rule, sets: Set<ByteSet>, state: Int, byte: u8) -> Bool {
  rule.state == state and rule.bytes < sets.size and sets.key_at(rule.bytes).has(byte)
}

pub spec fn is_ruled(rules: [Rule], sets: Set<ByteSet>, state: Int, byte: u8) -> Bool {
  any at in 0..rules.size { covers(rules[at], sets, state, byte) }
}

pub spec fn has_no_clash(rules: [Rule], sets: Set<ByteSet>) -> Bool {
  every at, rule in rules {
    every earlier in 0..at {
      every byte: u8 {
        not (covers(rule, sets, rule.state, byte)
          and covers(rules[earlier], sets, rule.state, byte))
      }
    }
  }
}
