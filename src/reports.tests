import ./model { Model }
import ./notation
import ./shrinking

fn named(name: Str, take source: Table) -> Source { Source { name, table: source, lines: none } }

// Returns the line that says what a table does at this offset.
fn line_for(file_name: Str, plain: Model, input: [u8], at: Int) -> Text {
  action = plain.run(input)[at]
  given = if action == "" { "no action" } else { action[..] }
  "  {file_name}: state q{plain.state_after(input[..at])} gives {given}"
}

test "a report names the states and actions where the model's runs first part" {
  var places = Set<(Int, Bool)>()
  for seed in u32(0)..1500 {
    (a, b) = if seed % 10 == 0 { model.wide_rewrite(seed) } else { model.random_rewrite(seed) }
    input = model.first_difference(a, b) else continue
    var at = 0
    while a.run(input)[at] == b.run(input)[at] { at += 1 }

    size = if input.size == 1 { "1 byte" } else { "{input.size} bytes" }
    left = named("old", notation.parse(a.text()))
    report = difference(input, left, named("new", notation.parse(b.text())))
    expect report.lines() == [
      "different: a shortest input that shows it is {spelling.of_bytes(input)} ({size})",
      if at == input.size {
        "at its end:"
      } else {
        "on its last byte, {spelling.of_byte(input[at])}:"
      },
      line_for("old", a, input, at),
      line_for("new", b, input, at),
    ]
    places.add((input.size, at == input.size))
  }

  // The random tables part early and late, and in both ways.
  expect places.has_all(Set.of([(0, true), (1, false), (7, true), (7, false)]))
}

// Counts bytes up to its last state, which has these rules.
fn chain(size: Int, last_rules: Str) -> Table {
  var text = "start s0\n"
  for state in 0..size { text.add("state s{state}\nelse -> s{state + 1}\n") }
  notation.parse("{text}state s{size}\n{last_rules}")
}

test "a report follows a long input all the way, and shows all of it" {
  input = "a".repeat(1200) + "!"
  quiet = named("old", chain(1200, "else -> s0"))
  loud = named("new", chain(1200, "else -> s0\n'!' -> s0 bang"))
  expect difference(input, quiet, loud).lines() == [
    "different: a shortest input that shows it is \"{input}\" (1,201 bytes)",
    "on its last byte, '!':",
    "  old: state s1200 gives no action",
    "  new: state s1200 gives bang",
  ]
}

test "a file's name can't add a line to a report, or change the terminal" {
  report = difference(
    "",
    named("a\nequivalent", chain(0, "else -> s0")),
    named("\u{1b}[2J", chain(0, "else -> s0\nend x")),
  )
  expect report.lines().size == 4 and not report.has(0x1b)
}

test "an accept file's name can't add a line either" {
  text = unused("a\naccepted\u{1b}[2J", [1204])
  expect text.lines().size == 1 and not text.has(0x1b) and text.ends_with(":1204\n")
}

test "a summary of packing counts in the singular too" {
  expect packing(shrinking.shrink(chain(0, "else -> s0")), 17)
    == "packed 1 state into 1 (0 merged, 0 unreachable) and 1 byte class, in 17 bytes\n"
}
