// Runs the real main on a simulated machine. The tests here are about what the commands have in
// common, and each command's own are in commands/.
import server/scenarios {
  CommandResult, read_file, read_file_bytes, run_command, start_command, write_file,
}

pub const numbers: Str = embed "../examples/numbers.table"
const tuned: Str = embed "../examples/tuned.table"
const overtuned: Str = embed "../examples/overtuned.table"
const signed: Str = embed "../examples/signed.table"
const signed_accept: Str = embed "../examples/signed.accept"

// Runs a test's commands on a machine that starts with these files.
pub fn with_tool(scene: fn()) {
  files = [
    ("numbers", numbers),
    ("tuned", tuned),
    ("overtuned", overtuned),
    ("gap", "start a\nstate a\n'a' -> a\n"),
    ("sample", "-1 2."),
  ]
  scenarios.run(main, autostart: false, files: files.map(x => (x.0, x.1.bytes)), scene)
}

pub fn prints(exit_code: Int, lines: [Str]) -> CommandResult {
  CommandResult { exit_code, stdout: lines.join("\n") + "\n" }
}

pub fn refuses(message: Str) -> CommandResult {
  CommandResult { exit_code: 2, stderr: "scantab: {message}\n" }
}

pub fn write_lines(name: Str, lines: [Str]) { write_file(name, lines.join("\n") + "\n") }

test "no command overwrites a table that it reads" with scenarios {
  with_tool(() => {
    command = each(
      "compare numbers overtuned",
      "compare overtuned numbers",
      "compare tuned numbers",
      "pack numbers",
    )
    expect run_command("{command} -o ./numbers")
      == refuses("./numbers: --out would overwrite a table that's being read")
    expect read_file("numbers") == numbers
  })
}

test "every command refuses a bad table, and prints and saves nothing" with scenarios {
  with_tool(() => {
    (contents, message) = each(
      ("".bytes, ":1: the table has no `start` line"),
      ("start a\nstate a\n0x00..0xfe -> a".bytes, ":2: state a has no rule for 0xff"),
      ("state a\n0x80 -> a\n0x80 -> a".bytes, ":3: the state already has a rule for 0x80"),
      ("start a\nstate a\nelse -> a #\rend x".bytes, ":3: a comment can't hold a line break"),
      ([u8(0x89)][..], ": can't read this packed table: it's cut short"),
    )
    write_file("bad", contents)
    for command in [
      "compare bad numbers -o saved",
      "compare numbers bad -o saved",
      "compare bad bad",
      "compare --all bad numbers -o saved",
      "compare --all numbers bad -o saved",
      "shrink bad",
      "pack bad -o saved",
      "trace bad sample",
    ] {
      expect run_command(command) == refuses("bad{message}")
    }

    expect read_file_bytes("saved") is none
  })
}

test "a gap is reported ahead of an earlier state that's never declared" with scenarios {
  with_tool(() => {
    write_file("bad.table", "start a\nstate a\n  else -> typo\nstate b\n  \"x\" -> a\n")
    expect run_command("shrink bad.table")
      == refuses("bad.table:4: state b has no rule for 0x00..'w' 'y'..0xff")
  })
}

test "a comment can't hide a rule" with scenarios {
  with_tool(() => {
    write_file("old.table", "start s\nstate s\n  else -> s\n")
    write_file("new.table", "start s\nstate s  # no change\r  ';' -> s split\n  else -> s\n")
    expect run_command("compare old.table new.table")
      == refuses("new.table:2: a comment can't hold a line break")

    write_file("new.table", "start s\nstate s\n  else -> s\n  # at last\u{2028}  end finish\n")
    expect run_command("shrink new.table")
      == refuses("new.table:4: a comment can't hold a line break")

    // In UTF-8, Å ends as U+0085 does, and … starts as U+2028 does.
    write_file("new.table", "start s # Å …\tand \\r\r\nstate s #\r\n  else -> s # last\r")
    expect run_command("compare old.table new.table")
      == prints(0, ["equivalent: the actions match on every input, including at its end"])
  })
}

test "a mistake shows only the first 80 bytes of a word or a name" with scenarios {
  with_tool(() => {
    digits = "9" + "1234567890".repeat(8)[..79]
    name = "n".repeat(80)
    expected = "1: expected `start`, `set` or `state`, but found"
    (contents, message) = each(
      ("{digits}X\n", "{expected} \"{digits}\"..."),
      ("\u{0}".repeat(1000), "{expected} \"{`\x00`.repeat(80)}\"..."),
      ("start s\nstate s\n  else -> {name}X\n", "3: there's no state named {name}..."),
    )
    file = each("bad.table", "f".repeat(100))
    write_file(file, contents)
    expect run_command("shrink {file}") == refuses("{file}:{message}")
  })
}

test "long names are whole in traces, verdicts, and shrunk and packed tables" with scenarios {
  with_tool(() => {
    name = "n".repeat(80)
    write_file("x", "start {name}S\nstate {name}S\nelse -> {name}S\nend {name}X\n")
    write_file("y", "start s\nstate s\nelse -> s\nend {name}Y\n")
    expect run_command("trace y", input: "ab")
      == prints(0, ["0 'a' s -> s", "1 'b' s -> s", "2 end s {name}Y"])
    expect run_command("trace x", input: "a")
      == prints(0, ["0 'a' {name}S -> {name}S", "1 end {name}S {name}X"])

    write_file("shrunk", run_command("shrink x").stdout)
    expect run_command("pack y -o packed").exit_code == 0
    expect run_command("compare shrunk packed").stdout
      .ends_with("  shrunk: state {name}S gives {name}X\n  packed: state packed_0 gives {name}Y\n")
  })
}

test "a bad table, file or option exits with 2" with scenarios {
  with_tool(() => {
    expect run_command("trace gap") == refuses("gap:2: state a has no rule for 0x00..'`' 'b'..0xff")
    expect run_command(each("trace x", "trace numbers x")) == refuses(`"x": no such file or folder`)
    no_size = run_command("trace numbers --chunk 0")
    expect no_size.exit_code == 2 and no_size.stderr.contains("must be at least 1")
  })
}

test "an option that's given twice is refused before anything is read or saved" with scenarios {
  with_tool(() => {
    (command, option) = each(
      ("compare numbers overtuned --accept missing --accept meant -o x", "--accept"),
      ("compare --accept=meant gap missing --accept meant", "--accept"),
      ("compare --all numbers overtuned --all -o x", "--all"),
      ("compare numbers overtuned -o x -ox", "--out"),
      ("pack numbers --out x --out y", "--out"),
      ("pack numbers --out x -o y", "--out"),
      ("pack -o x gap --out=y", "--out"),
      ("trace numbers sample --chunk 1 --chunk 2", "--chunk"),
      ("trace gap --chunk 2 --chunk=2", "--chunk"),
    )
    write_file("meant", "")
    expect run_command(command) == refuses("{option} was given twice (see --help)")
    expect read_file_bytes("x") is none and read_file_bytes("y") is none
  })
}

test "a file that's named like an option isn't a repeat of it" with scenarios {
  with_tool(() => {
    write_file("--all", numbers)
    expect run_command("compare --all -- --all --all") == run_command("compare numbers numbers")
    write_file("--all", "")
    expect run_command("compare numbers overtuned --all --accept=--all").exit_code == 1
  })
}

test "a reader that goes away ends the tool with 141" with scenarios {
  with_tool(() => {
    process = start_command(
      each(
        "trace numbers sample",
        "compare numbers overtuned",
        "compare --all numbers overtuned",
        "shrink tuned",
      )
    )
    process.close_output()
    expect process.wait_for_exit(1m) == 141
  })
}

const old_table = """
  start top
  state top
    '0'..'9' -> num begin
    ' ' -> top
    else -> dead error
  state num
    '0'..'9' -> num
    ' ' -> top emit
    else -> dead error
    end emit
  state dead
    else -> dead
  """

const new_table = """
  start top
  state top
    '0'..'9' -> num begin
    ' ' -> top
    '-' -> sign
    '+' -> top
    else -> dead error
  state sign
    '0'..'9' -> num begin
    else -> dead error
  state num
    '0'..'9' '_' 'A'..'F' -> num
    'e' -> num
    ' ' -> top emit
    else -> dead error
  state dead
    else -> dead
  """

// Adds a table and two changed versions of it to the machine's files.
fn with_changes(scene: fn()) {
  with_tool(() => {
    write_file("old.table", old_table)
    write_file("new.table", new_table)
    write_file("renamed.table", old_table.replace("begin", "open").replace("top emit", "top"))
    scene()
  })
}

test "--all lists each difference with its lines, shortest input first" with scenarios {
  with_changes(() => {
    expect run_command("compare --all old.table new.table") == prints(1, [
      `different: a shortest input that shows it is "0" (1 byte)`,
      "at its end:",
      "  old.table:10: state num gives emit",
      "  new.table:11: state num gives no action",
      "  allow num num end -> emit -",
      `different: a shortest input that shows it is "+" (1 byte)`,
      "on its last byte, '+':",
      "  old.table:5: state top gives error",
      "  new.table:6: state top gives no action",
      "  allow top top '+' '-' -> error -",
      `different: a shortest input that shows it is "0e" (2 bytes)`,
      "on its last byte, 'e':",
      "  old.table:9: state num gives error",
      "  new.table:13: state num gives no action",
      "  allow num num 'A'..'F' '_' 'e' -> error -",
      "3 differences",
    ])
  })
}

test "--all gives no line numbers for a packed table" with scenarios {
  with_changes(() => {
    expect run_command("pack old.table --out old.packed").exit_code == 0
    expect run_command("compare --all old.packed renamed.table") == prints(1, [
      `different: a shortest input that shows it is "0" (1 byte)`,
      "on its last byte, '0':",
      "  old.packed: state packed_0 gives begin",
      "  renamed.table:3: state top gives open",
      "  allow packed_0 top '0'..'9' -> begin open",
      "1 difference",
    ])
  })
}

test "--all gives equivalent tables the usual verdict, and saves nothing" with scenarios {
  with_tool(() => {
    expect run_command("compare --all numbers tuned -o sample")
      == run_command("compare numbers tuned")
    expect read_file("sample") == "-1 2."
  })
}

test "--all saves the first input, and counts with commas" with scenarios {
  with_tool(() => {
    var tree = "start s0\n"
    for state in 0..1204 {
      tree.add("state s{state}\n'a' -> s{(2 * state + 1) % 1204}\n")
      tree.add("else -> s{(2 * state + 2) % 1204}\nend x\n")
    }

    write_file("tree", tree)
    write_file("quiet", "start a\nstate a\nelse -> a")
    expect run_command("compare --all quiet tree -o sample").stdout
      .ends_with("\n1,204 differences\n")
    expect read_file("sample") == ""
  })
}

test "--accept lists a difference's other bytes, and saves the first input that's left"
    with scenarios {
  with_changes(() => {
    write_lines("meant", [
      "# Signs and exponents are new.",
      `stop top top "+-" -> error -`,
      "stop num * 'e' '_' -> error -",
      "allow num num end -> emit -",
      "allow dead sign '0'..'9' -> - begin",
    ])
    expect run_command("compare old.table new.table --accept meant --out shown") == prints(1, [
      `different: a shortest input that shows it is "0A" (2 bytes)`,
      "on its last byte, 'A':",
      "  old.table:9: state num gives error",
      "  new.table:12: state num gives no action",
      "  allow num num 'A'..'F' -> error -",
      "1 difference",
      "unused: meant:5",
    ])
    expect run_command("trace new.table shown")
      == prints(0, ["0 '0' top -> num begin", "1 'A' num -> num", "2 end num"])
  })
}

test "allow wins over stop, and a renamed action hides nothing behind it" with scenarios {
  with_changes(() => {
    write_lines("meant", ["stop top top '0' -> begin open", "allow * * 0x00..0xff -> begin open"])
    expect run_command("compare old.table renamed.table --accept meant") == prints(1, [
      `different: a shortest input that shows it is "0 " (2 bytes)`,
      "on its last byte, ' ':",
      "  old.table:8: state num gives emit",
      "  renamed.table:8: state num gives no action",
      "  allow num num ' ' -> emit -",
      "1 difference",
    ])
  })
}

test "--accept exits with 0 if every difference is meant, and saves nothing" with scenarios {
  with_changes(() => {
    write_lines("meant", [
      `stop * * "+-_e" 'A'..'F' -> error -`,
      "",
      "allow num num end -> emit -  # The caller flushes now.",
      "allow * * end -> gone -",
    ])
    expect run_command("compare old.table new.table --accept meant")
      == prints(0, ["accepted: every difference that was reached is meant", "unused: meant:4"])
    expect run_command("compare old.table new.table --accept meant -o sample").exit_code == 0
    expect read_file("sample") == "-1 2."
  })
}

test "an accept file's mistake is reported even for equivalent tables, after theirs"
    with scenarios {
  with_changes(() => {
    write_lines("meant", ["allow top top '+' -> error -", "stop top sign '-' -> error -"])
    expect run_command("compare old.table old.table --accept meant -o saved")
      == refuses("meant:2: there's no state named sign in the second table")
    expect read_file("saved") is none
    file = each("meant", "missing")
    expect run_command("compare old.table gap --accept {file}") == run_command("shrink gap")
  })
}

test "equivalent tables leave every line unused" with scenarios {
  with_changes(() => {
    write_lines("meant", ["allow * * 0x00..0xff -> error -", "", "stop num num end -> emit -"])
    expect run_command("compare old.table old.table --accept meant") == prints(0, [
      "equivalent: the actions match on every input, including at its end",
      "unused: meant:1",
      "unused: meant:3",
    ])
  })
}

test "an empty accept file is like --all, but a missing one is refused" with scenarios {
  with_changes(() => {
    write_file("meant", "")
    expect run_command("compare old.table new.table --accept meant")
      == run_command("compare old.table new.table --all")
    expect run_command("compare old.table new.table --accept x")
      == refuses(`"x": no such file or folder`)
  })
}

test "the end is compared after an allow, but not after a stop" with scenarios {
  with_changes(() => {
    write_file("a", "start s\nstate s\nelse -> s")
    write_file("b", "start s\nstate s\n'!' -> t x\nelse -> s\nstate t\nelse -> t\nend y")
    write_file("meant", "stop s s '!' -> - x")
    expect run_command("compare a b --accept meant")
      == prints(0, ["accepted: every difference that was reached is meant"])

    write_file("meant", "allow s s '!' -> - x")
    expect run_command("compare a b --accept meant") == prints(1, [
      `different: a shortest input that shows it is "!" (1 byte)`,
      "at its end:",
      "  a:2: state s gives no action",
      "  b:7: state t gives y",
      "  allow s t end -> - y",
      "1 difference",
    ])
  })
}

test "pasting the listed lines until none is left accepts the change, and uses them all"
    with scenarios {
  with_changes(() => {
    command = "compare {each("old.table new.table", "numbers overtuned")} --accept meant"
    var meant = ""
    write_file("meant", meant)
    while run_command(command) is CommandResult { exit_code: 1, stdout, .. } {
      for line in stdout.lines() {
        if not line.starts_with("  allow ") { continue }
        expect not meant.contains("{line}\n")
        meant.add("{line}\n")
      }

      write_file("meant", meant)
    }

    expect run_command(command)
      == prints(0, ["accepted: every difference that was reached is meant"])
  })
}

test "--out can't overwrite the accept file, or a table that's being reviewed" with scenarios {
  with_changes(() => {
    write_file("meant", "# none yet")
    (out, what) =
      each(("meant", "the accept file"), ("old.table", "a table"), ("new.table", "a table"))
    before = read_file(out)
    expect run_command("compare old.table new.table --accept meant -o ./{out}")
      == refuses("./{out}: --out would overwrite {what} that's being read")
    expect read_file(out) == before
  })
}

test "the review in README.md finds the lost line, and then accepts the mended table"
    with scenarios {
  with_tool(() => {
    write_file("signed", signed)
    write_file("meant", signed_accept)
    expect run_command("compare numbers signed --all").stdout.ends_with("\n2 differences\n")
    expect run_command("compare numbers signed --accept meant").stdout
      .ends_with("  allow fraction fraction end -> emit_float -\n1 difference\n")

    write_file("signed", signed.replace("state fraction\n", "state fraction\n  end emit_float\n"))
    expect run_command("compare numbers signed --accept meant")
      == prints(0, ["accepted: every difference that was reached is meant"])
  })
}
