// Decides whether two tables behave alike. No verdict leaves here until it's been checked.
import ./evidence
import ./joint { Joint }
import ./pairs { Pairing }
import ./ranking
import ./search
import ./tables { Table }

// A difference holds a shortest input that shows it.
pub type Verdict = equivalent | different(List<u8>)

pub spec fn behave_alike(left: Table, right: Table) -> Bool {
  every input: [u8] { left.actions(input) == right.actions(input) }
}

pub spec fn is_shortest_difference(left: Table, right: Table, input: [u8]) -> Bool {
  left.actions(input) != right.actions(input) and every other: [u8] {
    if other.size < input.size { left.actions(other) == right.actions(other) }
  }
}

pub fn compare(left: Table, right: Table) -> Verdict {
  claim if result is :equivalent { behave_alike(left, right) }
  claim if result is :different(input) { is_shortest_difference(left, right, input) }

  joint = Joint.new(Pairing.new(left, right))
  finding = search.explore(joint)
  limit = finding.difference.map(input => Int(input.size))
  if not evidence.shows_agreement(joint, finding.links, limit) {
    panic("the search's links don't show that the tables agree as far as it says")
  }

  input = finding.difference else return :equivalent
  if left.run(input) == right.run(input) { panic("the search's input shows no difference") }
  :different(input)
}

// Swaps the input that `compare` found for a text that's just as short, if any shows a difference.
pub fn prefer_text(left: Table, right: Table, found: [u8]) -> List<u8> {
  proved require is_shortest_difference(left, right, found)
  claim is_shortest_difference(left, right, result)
  claim result == found or (ranking.is_text(result) and not ranking.is_text(found))

  // It's the first of all the shortest inputs, so no other text comes before it.
  if ranking.is_text(found) { return found }
  text = search.text_difference(Joint.new(Pairing.new(left, right)), found.size) else return found
  if text.size > found.size or not ranking.is_text(text) or left.run(text) == right.run(text) {
    panic("the search's input isn't a shortest text that shows a difference")
  }

  text
}
