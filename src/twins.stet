// Finds the twins of two tables: the pairs of states that no input tells apart.
import ./evidence
import ./joint { Joint }
import ./merging
import ./pairs { Pair }
import ./search { Link }
import ./tables { State, Table }

// Each state is linked to one that stands for all of those that behave like it.
pub type Twins { pub readonly both: Joint, links: List<Link> }
  claim evidence.links_hold(@both, @links)

pub spec fn are_twins(left: Table, right: Table, pair: Pair) -> Bool {
  pair.left < left.state_count() and pair.right < right.state_count() and every input: [u8] {
    left.actions_from(pair.left, input) == right.actions_from(pair.right, input)
  }
}

pub fn Twins.find(left: Table, right: Table) -> Twins {
  claim result.both.left == left and result.both.right == right

  both = Joint.new(left, right)
  blocks = merging.find_joint_blocks(both)
  var leaders = List.filled(blocks.size, State(0))
  for state, block in blocks { leaders[block] = State(state) }

  links = blocks.map(block => Link { parent: leaders[block], depth: 0 })
  if not evidence.shows_links_hold(both, links) { panic("merged states behave differently") }
  Twins { both, links }
}

pub fn Twins.has(self, pair: Pair) -> Bool {
  require pair.left < @both.left.state_count(), pair.right < @both.right.state_count()
  claim if result { are_twins(@both.left, @both.right, pair) }

  @links[pair.left].parent == @links[@both.left.state_count() + pair.right].parent
}
