// Finds the twins of two tables: the pairs of states that no input tells apart.
import ./evidence
import ./joint { Joint }
import ./merging
import ./pairs { Pair }
import ./search { Link }
import ./tables { State, Table }

// Each state is linked to one that stands for all of those that behave like it.
pub type Twins { both: Joint, links: List<Link> }

pub fn Twins.find(left: Table, right: Table) -> Twins {
  both = Joint.new(left, right)
  blocks = merging.find_joint_blocks(both)
  var leaders = List.filled(blocks.size, State(0))
  for state, block in blocks { leaders[block] = State(state) }

  links = blocks.map(block => Link { parent: leaders[block], depth: 0 })
  if not evidence.shows_links_hold(both, links) { panic("merged states behave differently") }
  Twins { both, links }
}

pub fn Twins.has(self, pair: Pair) -> Bool {
  @links[pair.left].parent == @links[@both.left.state_count() + pair.right].parent
}
