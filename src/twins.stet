// Finds the twins of two tables: the pairs of states that no input tells apart.
import ./joint { Joint }
import ./merging
import ./pairs { Pair, Pairing }
import ./tables { Event, State }

// Each state has a leader, which stands for all of those that behave like it. They're numbered as
// in a Joint.
pub type Twins { leaders: List<State>, left_count: Size }

pub fn Twins.find(pairing: Pairing) -> Twins {
  claim result.hide_nothing(pairing)

  both = Joint.new(pairing.left, pairing.right)
  blocks = merging.find_joint_blocks(both)
  var leader_of_block = List.filled(blocks.size, State(0))
  for state, block in blocks { leader_of_block[block] = State(state) }

  leaders = blocks.map(block => leader_of_block[block])
  if not all_act_as_leaders(both, leaders) { panic("merged states behave differently") }
  found = Twins { leaders, left_count: both.left.state_count() }
  prove every pair: Pair, event: Event { found.stay_twins(pairing, pair, event) } by {
    found.one_event(pairing, both, pair, event)
  }

  found
}

pub fn Twins.has(self, pair: Pair) -> Bool {
  @leaders.get(pair.left) is some(leader) and @leaders.get(@left_count + pair.right) == leader
}

// Merging has no proof, so this checks what it found.
fn all_act_as_leaders(both: Joint, leaders: [State]) -> Bool {
  leaders.size == both.state_count()
    and every state in 0..leaders.size { acts_as_leader(both, leaders, State(state)) }
}

fn acts_as_leader(both: Joint, leaders: [State], state: State) -> Bool {
  proved require state < leaders.size and leaders.size == both.state_count()

  leader = leaders[state]
  leader < leaders.size
    and both.end_action(state) == both.end_action(leader)
    and both.probes.all(byte => {
      a = both.step(state, byte)
      b = both.step(leader, byte)
      a.action == b.action and leaders[a.next] == leaders[b.next]
    })
}

// Whether twins give the same action for any event, and any byte takes them to twins.
pub spec fn Twins.hide_nothing(self, pairing: Pairing) -> Bool {
  every pair: Pair, event: Event { @stay_twins(pairing, pair, event) }
}

pub spec fn Twins.stay_twins(self, pairing: Pairing, pair: Pair, event: Event) -> Bool {
  if not (pairing.has(pair) and @has(pair)) { return true }
  if pairing.differs(pairing.change(pair, event)) { return false }
  if event is some(byte) { @has(pairing.next(pair, byte)) } else { true }
}

proof fn Twins.one_event(self, pairing: Pairing, both: Joint, pair: Pair, event: Event) {
  require both.left == pairing.left, both.right == pairing.right
  require all_act_as_leaders(both, @leaders), @left_count == both.left.state_count()
  claim @stay_twins(pairing, pair, event)

  if pairing.has(pair) and @has(pair) {
    right = State(@left_count + pair.right)
    prove acts_as_leader(both, @leaders, pair.left) and acts_as_leader(both, @leaders, right)
    if event is some(byte) {
      probe = both.probe_for(byte)
      a = both.step(pair.left, probe)
      b = both.step(right, probe)
      prove a.action == b.action and @leaders[a.next] == @leaders[b.next]
    }
  }
}
