// Finds the twins of two tables: the pairs of states that no input tells apart.
import ./joint { Joint }
import ./merging
import ./pairs { Pair, Pairing }
import ./tables { Event, State }

// Each state has a leader, which stands for all of those that behave like it. They're numbered as
// in a Joint.
pub type Twins { leaders: List<State>, left_count: Size }

pub fn Twins.find(pairing: Pairing) -> Twins {
  claim result.hide_nothing(pairing)

  joint = Joint.new(pairing)
  blocks = merging.find_joint_blocks(joint)
  var leader_of_block = List.filled(blocks.size, State(0))
  for state, block in blocks { leader_of_block[block] = State(state) }

  leaders = blocks.map(block => leader_of_block[block])
  if not all_act_as_leaders(joint, leaders) { panic("merged states behave differently") }
  found = Twins { leaders, left_count: pairing.left.state_count() }
  prove every pair: Pair, event: Event { found.stay_twins(pairing, pair, event) } by {
    found.one_event(pairing, joint, pair, event)
  }

  found
}

pub fn Twins.has(self, pair: Pair) -> Bool {
  @leaders.get(pair.left) is some(leader) and @leaders.get(@left_count + pair.right) == leader
}

// Merging has no proof, so this checks what it found.
fn all_act_as_leaders(joint: Joint, leaders: [State]) -> Bool {
  leaders.size == joint.state_count()
    and every state in 0..leaders.size { acts_as_leader(joint, leaders, State(state)) }
}

fn acts_as_leader(joint: Joint, leaders: [State], state: State) -> Bool {
  proved require state < leaders.size and leaders.size == joint.state_count()

  leader = leaders[state]
  leader < leaders.size
    and joint.end_action(state) == joint.end_action(leader)
    and joint.pairing.probes.all(byte => {
      a = joint.step(state, byte)
      b = joint.step(leader, byte)
      a.action == b.action and leaders[a.next] == leaders[b.next]
    })
}

// Whether twins give the same action for any event, and any byte takes them to twins.
pub spec fn Twins.hide_nothing(self, pairing: Pairing) -> Bool {
  every pair: Pair, event: Event { @stay_twins(pairing, pair, event) }
}

pub spec fn Twins.stay_twins(self, pairing: Pairing, pair: Pair, event: Event) -> Bool {
  if not (pairing.has(pair) and @has(pair)) { return true }
  if pairing.differs(pairing.change(pair, event)) { return false }
  if event is some(byte) { @has(pairing.next(pair, byte)) } else { true }
}

proof fn Twins.one_event(self, pairing: Pairing, joint: Joint, pair: Pair, event: Event) {
  require joint.pairing.left == pairing.left, joint.pairing.right == pairing.right
  require all_act_as_leaders(joint, @leaders), @left_count == joint.pairing.left.state_count()
  claim @stay_twins(pairing, pair, event)

  if pairing.has(pair) and @has(pair) {
    right = State(@left_count + pair.right)
    prove acts_as_leader(joint, @leaders, pair.left) and acts_as_leader(joint, @leaders, right)
    if event is some(byte) {
      probe = joint.pairing.probe_for(byte)
      a = joint.step(pair.left, probe)
      b = joint.step(right, probe)
      prove a.action == b.action and @leaders[a.next] == @leaders[b.next]
    }
  }
}
