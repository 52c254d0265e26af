// Runs the real main on a simulated machine. The tests here are about what the commands have in
// common, and each command's own are in commands/.
import server/scenarios {
  CommandResult, read_file, read_file_bytes, run_command, start_command, write_file,
}

pub const numbers: Str = embed "../examples/numbers.table"
const tuned: Str = embed "../examples/tuned.table"
const overtuned: Str = embed "../examples/overtuned.table"

// No input reaches one of its states, and two others behave alike.
pub const digits = """
  set digit = '0'..'9'
  start top
  state spare
    else -> top
  state top
    '0'..'4' -> low begin
    '5'..'9' -> high begin
    else -> top
  state high
    digit -> low
    else -> top emit
    end emit
  state low
    digit -> high
    else -> top emit
    end emit
  """

// Runs a test's commands on a machine that starts with these files.
pub fn with_tool(scene: fn()) {
  files = [
    ("numbers", numbers),
    ("tuned", tuned),
    ("overtuned", overtuned),
    ("digits", digits),
    ("gap", "start a\nstate a\n'a' -> a\n"),
    ("sample", "-1 2."),
  ]
  scenarios.run(main, autostart: false, files: files.map(x => (x.0, x.1.bytes)), scene)
}

pub fn prints(exit_code: Int, lines: [Str]) -> CommandResult {
  CommandResult { exit_code, stdout: lines.join("\n") + "\n" }
}

pub fn refuses(message: Str) -> CommandResult {
  CommandResult { exit_code: 2, stderr: "scantab: {message}\n" }
}

pub fn write_lines(name: Str, lines: [Str]) { write_file(name, lines.join("\n") + "\n") }

test "no command overwrites a table that it reads" with scenarios {
  with_tool(() => {
    command = each(
      "compare numbers overtuned",
      "compare overtuned numbers",
      "compare tuned numbers",
      "pack numbers",
    )
    expect run_command("{command} -o ./numbers")
      == refuses("./numbers: --out would overwrite a table that's being read")
    expect read_file("numbers") == numbers
  })
}

test "every command refuses a bad table, and prints and saves nothing" with scenarios {
  with_tool(() => {
    (contents, message) = each(
      ("".bytes, ":1: the table has no `start` line"),
      ("start a\nstate a\n0x00..0xfe -> a".bytes, ":2: state a has no rule for 0xff"),
      ("state a\n0x80 -> a\n0x80 -> a".bytes, ":3: the state already has a rule for 0x80"),
      ("start a\nstate a\nelse -> a #\rend x".bytes, ":3: a comment can't hold a line break"),
      ([u8(0x89)][..], ": can't read this packed table: it's cut short"),
    )
    write_file("bad", contents)
    for command in [
      "compare bad numbers -o saved",
      "compare numbers bad -o saved",
      "compare bad bad",
      "compare --all bad numbers -o saved",
      "compare --all numbers bad -o saved",
      "shrink bad",
      "pack bad -o saved",
      "trace bad sample",
    ] {
      expect run_command(command) == refuses("bad{message}")
    }

    expect read_file_bytes("saved") is none
  })
}

test "a clash with a named set is reported at its line" with scenarios {
  with_tool(() => {
    write_file("clash", "set d = '0'..'9'\nstart a\nstate a\nd -> a\n'7'..'A' -> a\nelse -> a\n")
    expect run_command("compare digits clash")
      == refuses("clash:5: the state already has a rule for '7'..'9'")
  })
}

test "a gap is reported ahead of an earlier state that's never declared" with scenarios {
  with_tool(() => {
    write_file("bad.table", "start a\nstate a\n  else -> typo\nstate b\n  \"x\" -> a\n")
    expect run_command("shrink bad.table")
      == refuses("bad.table:4: state b has no rule for 0x00..'w' 'y'..0xff")
  })
}

test "a comment can't hide a rule" with scenarios {
  with_tool(() => {
    write_file("old.table", "start s\nstate s\n  else -> s\n")
    write_file("new.table", "start s\nstate s  # no change\r  ';' -> s split\n  else -> s\n")
    expect run_command("compare old.table new.table")
      == refuses("new.table:2: a comment can't hold a line break")

    write_file("new.table", "start s\nstate s\n  else -> s\n  # at last\u{2028}  end finish\n")
    expect run_command("shrink new.table")
      == refuses("new.table:4: a comment can't hold a line break")

    // In UTF-8, Å ends as U+0085 does, and … starts as U+2028 does.
    write_file("new.table", "start s # Å …\tand \\r\r\nstate s #\r\n  else -> s # last\r")
    expect run_command("compare old.table new.table")
      == prints(0, ["equivalent: the actions match on every input, including at its end"])
  })
}

test "a mistake shows only the first 80 bytes of a word or a name" with scenarios {
  with_tool(() => {
    word = "9" + "1234567890".repeat(8)[..79]
    name = "n".repeat(80)
    expected = "1: expected `start`, `set` or `state`, but found"
    (contents, message) = each(
      ("{word}X\n", "{expected} \"{word}\"..."),
      ("\u{0}".repeat(1000), "{expected} \"{`\x00`.repeat(80)}\"..."),
      ("start s\nstate s\n  else -> {name}X\n", "3: there's no state named {name}..."),
    )
    file = each("bad.table", "f".repeat(100))
    write_file(file, contents)
    expect run_command("shrink {file}") == refuses("{file}:{message}")
  })
}

test "long names are whole in traces, verdicts, and shrunk and packed tables" with scenarios {
  with_tool(() => {
    name = "n".repeat(80)
    write_file("x", "start {name}S\nstate {name}S\nelse -> {name}S\nend {name}X\n")
    write_file("y", "start s\nstate s\nelse -> s\nend {name}Y\n")
    expect run_command("trace y", input: "ab")
      == prints(0, ["0 'a' s -> s", "1 'b' s -> s", "2 end s {name}Y"])
    expect run_command("trace x", input: "a")
      == prints(0, ["0 'a' {name}S -> {name}S", "1 end {name}S {name}X"])

    write_file("shrunk", run_command("shrink x").stdout)
    expect run_command("pack y -o packed").exit_code == 0
    expect run_command("compare shrunk packed").stdout
      .ends_with("  shrunk: state {name}S gives {name}X\n  packed: state packed_0 gives {name}Y\n")
  })
}

test "a bad table, file or option exits with 2" with scenarios {
  with_tool(() => {
    expect run_command("trace gap") == refuses("gap:2: state a has no rule for 0x00..'`' 'b'..0xff")
    expect run_command(each("trace x", "trace numbers x")) == refuses(`"x": no such file or folder`)
    no_size = run_command("trace numbers --chunk 0")
    expect no_size.exit_code == 2 and no_size.stderr.contains("must be at least 1")
  })
}

test "an option that's given twice is refused before anything is read or saved" with scenarios {
  with_tool(() => {
    (command, option) = each(
      ("compare numbers overtuned --accept missing --accept meant -o x", "--accept"),
      ("compare --accept=meant gap missing --accept meant", "--accept"),
      ("compare --all numbers overtuned --all -o x", "--all"),
      ("compare numbers overtuned -o x -ox", "--out"),
      ("pack numbers --out x --out y", "--out"),
      ("pack numbers --out x -o y", "--out"),
      ("pack -o x gap --out=y", "--out"),
      ("trace numbers sample --chunk 1 --chunk 2", "--chunk"),
      ("trace gap --chunk 2 --chunk=2", "--chunk"),
    )
    write_file("meant", "")
    expect run_command(command) == refuses("{option} was given twice (see --help)")
    expect read_file_bytes("x") is none and read_file_bytes("y") is none
  })
}

test "a file that's named like an option isn't a repeat of it" with scenarios {
  with_tool(() => {
    write_file("--all", numbers)
    expect run_command("compare --all -- --all --all") == run_command("compare numbers numbers")
    write_file("--all", "")
    expect run_command("compare numbers overtuned --all --accept=--all").exit_code == 1
  })
}

test "a reader that goes away ends the tool with 141" with scenarios {
  with_tool(() => {
    process = start_command(
      each(
        "trace numbers sample",
        "compare numbers overtuned",
        "compare --all numbers overtuned",
        "shrink tuned",
      )
    )
    process.close_output()
    expect process.wait_for_exit(1m) == 141
  })
}
