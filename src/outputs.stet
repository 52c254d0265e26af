// The smaller tables that the command hands out. Each is read back from its finished bytes and
// compared with its source first, so a bug in shrinking or writing can't let a wrong one out.
import ./listing
import ./notation
import ./packed
import ./shrinking { Shrunk }
import ./tables { Table }
import ./verdicts

pub spec fn is_faithful(source: Table, smaller: Table) -> Bool {
  verdicts.behave_alike(source, smaller) and smaller.state_count() <= source.state_count()
}

// Returns the smallest table that behaves like the source, in the notation.
pub fn shrunk_text(source: Table) -> Text {
  claim is_faithful(source, notation.parse(result))

  text = listing.of_shrunk(source, shrinking.shrink(source))
  read_back = notation.parse(text) catch e { panic("the shrunk table can't be read: {e.message}") }
  insist_on_faithful(source, read_back)
  text
}

// Returns the packed form of `shrunk`, which is what the source shrinks to.
pub fn packed_bytes(source: Table, shrunk: Shrunk) -> List<u8> {
  claim is_faithful(source, packed.decode(result))

  bytes = packed.encode(shrunk.smallest)
  read_back = packed.decode(bytes) catch e { panic("the packed table can't be read: {e.message}") }
  insist_on_faithful(source, read_back)
  bytes
}

fn insist_on_faithful(source: Table, smaller: Table) {
  claim is_faithful(source, smaller)

  if smaller.state_count() > source.state_count() { panic("the new table has more states") }
  if verdicts.compare(source, smaller) is :different(_) {
    panic("the new table behaves differently")
  }
}
