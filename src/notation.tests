import random
import ./helpers { Damage, check_damaged, check_long_words, mistake_from, unfold }
import ./model
import ./outlines

const numbers = """
  # Finds numbers.
  set digit = '0'..'9'
  set hex = digit "abcdef"

  state number  # The start needn't come first.
    else -> text finish
    hex 0x5f -> number
    end finish

  start text
  state text
    digit -> number begin
    else->text
  """

fn Table.describe(self, state: State, byte: u8) -> Text {
  step = @step(state, byte)
  "{@state_names[step.next]}/{@action_names[step.action]}"
}

test "a table with every part of the notation" {
  read = parse(numbers)
  expect read.state_names == ["number", "text"] and read.start == 1
  expect "5a_g".bytes.map(byte => read.describe(0, byte))
    == ["number/", "number/", "number/", "text/finish"]
  expect "5a_g".bytes.map(byte => read.describe(1, byte))
    == ["number/begin", "text/", "text/", "text/"]
  expect read.end_actions.map(action => copy read.action_names[action]) == ["finish", ""]
  expect read.class_count == 3
}

test "however a table is written, each state and byte has the model's step" (seed: u32) {
  var rng = random.new(seed)
  plain = model.wide_model(edit rng)
  read = parse(outlines.of_model(plain, edit rng).write(edit rng).text)
  names = outlines.state_names[..plain.states.size]
  expect read.state_names.sorted() == names.sorted()
  expect read.state_names[read.start] == names[plain.start]
  for state, name in read.state_names {
    number = names.find(name) else panic("the names are the same")
    expect read.action_names[read.end_actions[state]] == plain.states[number].end
    for byte in u8(0)..=255 {
      move = plain.move(number, byte)
      expect read.describe(State(state), byte) == "{names[move.next]}/{move.action}"
    }
  }
}

test "a set's name adds to the bytes on either side of it" {
  bytes = each("'_' digit", "digit '_'", "digit line", "'_' digit '5'", "both")
  sets = "set digit = '0'..'9'\nset line = '_'\nset both = line digit"
  read = parse("{sets}\nstart a\nstate a\n{bytes} -> a word\nelse -> a")
  expect "_09a".bytes.map(byte => read.describe(0, byte)) == ["a/word", "a/word", "a/word", "a/"]
}

test "a file from a Windows editor reads the same" {
  expect parse(concat(["\u{feff}", numbers.replace("\n", "\r\n")])) == parse(numbers)
}

test "long names are kept whole" {
  long = "n".repeat(300)
  read = parse(
    "start {long}1\nstate {long}1\nelse -> {long}2 {long}1\nstate {long}2\nelse -> {long}1 {long}2"
  )
  expect read.describe(0, 0) == "{long}2/{long}1" and read.describe(1, 0) == "{long}1/{long}2"
}

test "keywords can name states and actions" {
  read = parse("start end\nstate end\nelse -> end start\nend end")
  expect read.describe(0, 0) == "end/start" and read.action_names[read.end_actions[0]] == "end"
}

fn mistake_in(text: Str) -> Text { mistake_from(() => parse(unfold(text))) }

test "a gap is refused" {
  expect mistake_in("") == "1: the table has no `start` line"
  expect mistake_in("start a") == "1: there's no state named a"
  expect mistake_in("start a;state a;else -> b") == "3: there's no state named b"
  expect mistake_in("start a;state a;0x00..0xff -> a;else -> b") == "4: there's no state named b"
  expect mistake_in("start a;state a;0x00..0xfe -> a") == "2: state a has no rule for 0xff"
  expect mistake_in("start a;state a;state b") == "2: state a has no rule for 0x00..0xff"
  expect mistake_in("start a;state a;else -> a;state dead;end x")
    == "4: state dead has no rule for 0x00..0xff"
  expect mistake_in("start a;state a;else -> a;state dead;'x' -> A;else -> A")
    == "5: there's no state named A"
  expect mistake_in("state a;else -> a") == "1: the table has no `start` line"
  expect mistake_in("state a;x -> a;set x = 'x'") == "2: no set named x comes before this"
}

test "a clash is refused" {
  expect mistake_in("state a;'a'..'f' -> a;'d'..'z' -> a")
    == "3: the state already has a rule for 'd'..'f'"
  expect mistake_in("state a;else -> a;else -> a") == "3: the state already has an `else`"
  expect mistake_in("state a;end x;end y") == "3: the state already has an `end`"
  expect mistake_in("state a;else -> a;state a") == "3: there's already a state named a"
  expect mistake_in("start a;start a") == "2: the table already has a `start`"
  expect mistake_in("set x = 'x';set x = 'y'") == "2: there's already a set named x"
  expect mistake_in("set end = 'x'") == "1: `end` is a keyword, so it can't name a set"
}

test "a gap or a clash on any one byte is refused" {
  byte = u8(each(0..256))
  others = spelling.of_set(ByteSet.of_range(byte, byte).complement()).replace(";", `\x3b`)
  spelled = "0x{byte.hex(2)}"
  expect mistake_in("start a;state a;{others} -> a")
    == "2: state a has no rule for {spelling.of_byte(byte)}"
  expect mistake_in("start a;state a;{others} -> a;{spelled} -> a") == "none"
  expect mistake_in("start a;state a;{spelled} -> a;{others} -> a;{spelled} -> a")
    == "5: the state already has a rule for {spelling.of_byte(byte)}"
}

// Returns the page's mistake, with the place of its line among this state's lines.
fn mistake_on(page: outlines.Page, state: Int) -> (Int?, Text) {
  _ = parse(page.text) catch mistake {
    return (page.line_numbers[state].find(mistake.line), copy mistake.message)
  }

  (none, "none")
}

test "each byte and end of a random table is traced to its line" (seed: u32) {
  var rng = random.new(seed)
  outline = outlines.of_model(model.wide_model(edit rng), edit rng)
  page = outline.write(edit rng)
  parsed = parse_with_lines(page.text)
  for number, entries in outline.states {
    written = page.line_numbers[number]
    var ruled = Map<u8, Int>(), else_line = 0, end_line = written[0]
    for at, entry in entries {
      match entry {
        :rule(bytes, _) => for byte in bytes { ruled[byte] = written[at + 1] }
        :otherwise(_) => else_line = written[at + 1]
        :end(_) => end_line = written[at + 1]
      }
    }

    state = State(try parsed.table.state_names.find(outlines.state_names[number]))
    expect parsed.lines.number_for(state, none) == end_line
    for byte in u8(0)..=255 {
      expect parsed.lines.number_for(state, byte) == (ruled.get(byte) else else_line)
    }
  }
}

test "a gap in any state of a random table is refused at that state" (seed: u32) {
  var rng = random.new(seed), outline = outlines.of_model(model.wide_model(edit rng), edit rng)
  state = rng.below(outline.states.size)
  lost = u8(rng.below(256))

  // This takes away the `else` as well, so its bytes are missing too.
  var entries = List<outlines.Entry>(), covered = ByteSet.empty()
  for entry in outline.states[state] {
    if entry is :end(_) { entries.push(entry) }
    :rule(bytes, move) = entry else continue
    kept = bytes.filter(byte => byte != lost)
    for byte in kept { covered.add(byte) }
    if not kept.is_empty() { entries.push(:rule(kept, move)) }
  }

  outline.states[state] = entries
  missing = spelling.of_set(covered.complement())
  expect mistake_on(outline.write(edit rng), state)
    == (0, "state {outlines.state_names[state]} has no rule for {missing}")
}

test "a clash in any state of a random table is refused at its later line" (seed: u32) {
  var rng = random.new(seed), outline = outlines.of_model(model.wide_model(edit rng), edit rng)
  state = rng.below(outline.states.size)
  edit entries = outline.states[state]
  first = rng.below(entries.size)

  // It's a clash even if the two lines agree.
  other = model.Move { next: rng.below(state + 1), action: "other" }
  (again, what): (outlines.Entry, Text) = match entries[first] {
    :rule(bytes, move) => {
      byte = bytes[rng.below(bytes.size)]
      rule = outlines.Entry.rule([byte], if rng.chance(0.5) { move } else { other })
      (rule, "a rule for {spelling.of_byte(byte)}")
    }
    :otherwise(move) => (:otherwise(if rng.chance(0.5) { move } else { other }), "an `else`")
    :end(action) => (:end(if rng.chance(0.5) { action } else { "other" }), "an `end`")
  }

  second = rng.between(0, entries.size)
  entries.insert(second, again)
  expect mistake_on(outline.write(edit rng), state)
    == (max(first + 1, second) + 1, "the state already has {what}")
}

test "a line break in any comment of a random table is refused at its line" (seed: u32) {
  var rng = random.new(seed)
  page = outlines.of_model(model.wide_model(edit rng), edit rng).write(edit rng)
  for line_break in outlines.line_breaks {
    (start, end) = rng.choice(page.comments) else return
    at = rng.between(start + 1, end)
    line = page.text[..at].count(byte => byte == '\n') + 1
    text = concat([page.text[..at], line_break, "end x", page.text[at..]])
    expect mistake_from(() => parse(text)) == "{line}: a comment can't hold a line break"
  }
}

test "a line break is refused anywhere in a table, except for a CR that ends its line" {
  line_break = each(outlines.line_breaks)
  for at in 0..=numbers.size {
    text = "{numbers[..at]}{line_break}{numbers[at..]}"
    if line_break == "\r" and (at == numbers.size or numbers[at] == '\n') {
      expect parse(text) == parse(numbers)
    } else {
      expect parse(text) fails _
    }
  }
}

test "only one CR ends a comment's line" {
  ending = each("\r", "\r\n")
  expect parse("{numbers} #{ending}") == parse(numbers)
  expect mistake_in("#{each(outlines.line_breaks)}{ending}")
    == "1: a comment can't hold a line break"
}

test "a comment can hold whatever differs from a line break by a byte" {
  line_break = each(outlines.line_breaks)
  plain = "start a\nstate a\nelse -> a #"
  for at in 0..line_break.size {
    for byte in u8(0)..=255 {
      var near = copy line_break.bytes
      near[at] = byte
      if byte == '\n' or outlines.line_breaks.any(other => near.contains(other)) { continue }
      expect parse(concat([plain, near])) == parse(plain)
    }
  }
}

test "no keyword can name a set" {
  word = each("start", "set", "state", "else", "end")
  expect mistake_in("set {word} = 'x'") == "1: `{word}` is a keyword, so it can't name a set"
}

test "a line that isn't in the notation is refused" {
  expect mistake_in("else -> a") == "1: expected `start`, `set` or `state`, but found \"else\""
  expect mistake_in("state 1") == `1: expected a state's name, but found "1"`
  expect mistake_in("set x 'x'") == "1: expected `=`, but found \"'x'\""
  expect mistake_in("state a;'a'") == "2: expected `->`, but found the end of the line"
  expect mistake_in("state a;-> a")
    == `2: expected a byte, a range, a string or a set's name, but found "->"`
  expect mistake_in("state a;end -> a") == `2: expected an action's name, but found "->"`
  expect mistake_in("state a;else -> a x y") == `2: expected the end of the line, but found "y"`
  expect mistake_in(each("start a b", "state a b"))
    == `1: expected the end of the line, but found "b"`
  expect mistake_in("state a;end x y") == `2: expected the end of the line, but found "y"`
  expect mistake_in("set x = 'x' -> a") == `1: expected the end of the line, but found "->"`
  expect mistake_in("set = 'x'") == `1: expected the set's name, but found "="`
  expect mistake_in("set x = x") == "1: no set named x comes before this"
  expect mistake_in("state a;else -> a\rend x")
    == `2: expected the end of the line, but found "\rend"`
}

test "each message shows a name whole up to 80 bytes, and cuts a longer one" {
  size = each(1, 79, 80, 81, 5000)
  name = "abcdefg".repeat(size)[..size]
  shown = if size <= 80 { "{name}" } else { "{name[..80]}..." }
  expect mistake_in("start {name}") == "1: there's no state named {shown}"
  expect mistake_in("state {name}") == "1: state {shown} has no rule for 0x00..0xff"
  expect mistake_in("state {name};else -> a;state {name}")
    == "3: there's already a state named {shown}"
  expect mistake_in("set {name} = 'x';set {name} = 'y'") == "2: there's already a set named {shown}"
  expect mistake_in("set x = {name}") == "1: no set named {shown} comes before this"
}

test "a word is cut at 80 of the table's bytes, however they're spelled" {
  (piece, spelled) = each(("9", "9"), ("\\", `\\`), ("\u{0}", `\x00`))
  found = "1: expected a state's name, but found"
  expect mistake_in("state {piece.repeat(80)} x") == "{found} \"{spelled.repeat(80)}\""
  expect mistake_in("state {piece.repeat(81)}") == "{found} \"{spelled.repeat(80)}\"..."
  expect mistake_in("state {piece.repeat(79)}é") == "{found} \"{spelled.repeat(79)}\\xc3\"..."
}

test "a list of bytes is never cut" {
  bytes = List.filled_by(256, byte => u8(byte))
  ruled = bytes.filter(byte => byte % 3 == 0).map(byte => spelling.of_byte(byte)).join(" ")
  missing = bytes.filter(byte => byte % 3 != 0).map(byte => spelling.of_byte(byte)).join(" ")
  name = "n".repeat(80)
  expect mistake_in("state {name}X;{ruled} -> a") == "1: state {name}... has no rule for {missing}"
  expect mistake_in("state a;{ruled} -> a;0x00..0xff -> a")
    == "3: the state already has a rule for {ruled}"
}

test "wherever a long word is put in a table, its message shows at most 80 bytes of it" {
  check_long_words(numbers, parse)
}

test "damaged text is read or refused, and never panics" (edits: List<Damage>) {
  check_damaged(numbers, edits, parse)
}
