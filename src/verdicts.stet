// Decides whether two tables behave alike. No verdict leaves here until it's been checked.
import ./evidence
import ./joint { Joint }
import ./search
import ./tables { Table }

// A difference holds a shortest input that shows it.
pub type Verdict = equivalent | different(List<u8>)

pub spec fn behave_alike(left: Table, right: Table) -> Bool {
  every input: [u8] { left.actions(input) == right.actions(input) }
}

pub spec fn is_shortest_difference(left: Table, right: Table, input: [u8]) -> Bool {
  left.actions(input) != right.actions(input) and every other: [u8] {
    if other.size < input.size { left.actions(other) == right.actions(other) }
  }
}

pub fn compare(left: Table, right: Table) -> Verdict {
  claim if result is :equivalent { behave_alike(left, right) }
  claim if result is :different(input) { is_shortest_difference(left, right, input) }

  both = Joint.new(left, right)
  finding = search.explore(both)
  limit = finding.difference.map(input => Int(input.size))
  if not evidence.shows_agreement(both, finding.links, limit) {
    panic("the search's links don't show that the tables agree as far as it says")
  }

  input = finding.difference else return :equivalent
  if left.run(input) == right.run(input) { panic("the search's input shows no difference") }
  :different(input)
}
