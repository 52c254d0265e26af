import ./helpers { Damage, check_damaged, check_long_words, mistake_from, table_of, unfold }
import ./outlines
import ./spelling
import ./tables { no_action }

// The tables number their states and actions differently.
const before = "start a\nstate a\nelse -> end x\nstate end\nelse -> a y"
const after = "start a\nstate stop\nelse -> a y\nstate a\nelse -> stop x"

fn read_file(text: [u8]) -> AcceptFile { parse(text, table_of(before), table_of(after)) }

fn mistake_in(text: Str) -> Text { mistake_from(() => read_file(unfold(text))) }

// In state a of both tables, x has become y.
const x_to_y = Change { pair: Pair { left: 0, right: 1 }, left_action: 1, right_action: 1 }

fn matched(text: Str, ruling: Ruling, change: Change) -> Text {
  found = read_file(unfold(text)).events_for(ruling, change)
  spelling.of_set(found.bytes) + if found.has_end { " end" } else { "" }
}

test "the lines that match a change add up, for each ruling" {
  text = "allow a a '1' -> x y;allow a * '3'..'5' -> x y;allow * a \"79\" 0x41 -> x y;"
    + "allow * * end -> x y;allow a a 'z' -> x y;stop a a '1' '2' -> x y"
  expect matched(text, :allow, x_to_y) == "'1' '3'..'5' '7' '9' 'A' 'z' end"
  expect matched(text, :stop, x_to_y) == "'1' '2'"
}

test "a line about another state or action doesn't match" {
  line = each(
    "allow end a '1' -> x y",
    "allow a stop '1' -> x y",
    "allow a a '1' -> y x",
    "allow a a '1' -> - y",
    "allow a a '1' -> x -",
  )
  expect matched(line, :allow, x_to_y) == ""
}

test "a dash is no action, and an action that a table lacks isn't" {
  dropped = Change { ..x_to_y, right_action: no_action }
  added = Change { ..x_to_y, left_action: no_action }
  expect matched("stop * * '1' -> x -;stop * * '2' -> x gone", :stop, dropped) == "'1'"
  expect matched("stop * * '1' -> - y;stop * * '2' -> gone y", :stop, added) == "'1'"
}

test "a state can be named like a keyword" {
  change = Change { ..x_to_y, pair: Pair { left: 1, right: 0 } }
  expect matched("stop end stop end -> x y", :stop, change) == " end"
}

test "blanks, comments, line endings and a byte-order mark are as in a table" {
  text = "\u{feff}# why\r;\r; \tallow\t* *'#'->x y# because\r;allow a a 'b' .. 'd' -> x y\r"
  expect matched(text, :allow, x_to_y) == "'#' 'b'..'d'"
  expect mistake_in(each("", "\u{feff}", ";;", "# nothing")) == "none"
  expect mistake_in(";# fine{each(outlines.line_breaks)}allow a a '1' -> x y")
    == "2: a comment can't hold a line break"
}

test mistake_in {
  "allowed a a '1' -> x y"   => "1: expected `allow` or `stop`, but found \"allowed\""
  "allow a '1' -> x y"       => "1: expected a state's name or `*`, but found \"'1'\""
  "allow stop a '1' -> x y"  => "1: there's no state named stop in the first table"
  "allow a end '1' -> x y"   => "1: there's no state named end in the second table"
  "stop a a -> x y"          => "1: expected a byte, a range, a string or `end`, but found \"->\""
  "stop a a hex -> x y"      => "1: expected a byte, a range, a string or `end`, but found \"hex\""
  "stop a a '1' end -> x y"  => "1: expected `->`, but found \"end\""
  "stop a a end '1' -> x y"  => "1: expected `->`, but found \"'1'\""
  "stop a a '2'..'1' -> x y" => "1: the range '2'..'1' runs backward"
  "stop a a '1' -> x"        => "1: expected an action's name or `-`, but found the end of the line"
  "stop a a '1' -> * y"      => "1: expected an action's name or `-`, but found \"*\""
  "stop a a '1' -> x y z"    => "1: expected the end of the line, but found \"z\""
  "stop a a '1' -> x x"      => "1: the two actions are the same"
  "stop a a '1' -> - -"      => "1: the two actions are the same"
  ";stop * * end -> z z;?"   => "2: the two actions are the same"
}

const sample = "allow a * '0'..'9' \"+-\" -> x -  # why\nstop * stop end -> - y\n"

test "wherever a long word is put, its message shows at most 80 bytes of it" {
  check_long_words(sample, read_file)
}

test "a damaged file is read or refused, and never panics" (edits: List<Damage>) {
  check_damaged(sample, edits, read_file)
}
