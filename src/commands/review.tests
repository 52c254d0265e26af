// Runs `compare --all` and `compare --accept`.
import server/scenarios { CommandResult, read_file, run_command, write_file }
import ../main { prints, refuses, with_tool, write_lines }

const signed: Str = embed "../../examples/signed.table"
const mended: Str = embed "../../examples/mended.table"
const signed_accept: Str = embed "../../examples/signed.accept"

const old_table = """
  start top
  state top
    '0'..'9' -> num begin
    ' ' -> top
    else -> dead error
  state num
    '0'..'9' -> num
    ' ' -> top emit
    else -> dead error
    end emit
  state dead
    else -> dead
  """

const new_table = """
  start top
  state top
    '0'..'9' -> num begin
    ' ' -> top
    '-' -> sign
    '+' -> top
    else -> dead error
  state sign
    '0'..'9' -> num begin
    else -> dead error
  state num
    '0'..'9' '_' 'A'..'F' -> num
    'e' -> num
    ' ' -> top emit
    else -> dead error
  state dead
    else -> dead
  """

// Adds a table and two changed versions of it to the machine's files.
fn with_changes(scene: fn()) {
  with_tool(() => {
    write_file("old.table", old_table)
    write_file("new.table", new_table)
    write_file("renamed.table", old_table.replace("begin", "open").replace("top emit", "top"))
    scene()
  })
}

test "--all lists each difference with its lines, shortest input first" with scenarios {
  with_changes(() => {
    expect run_command("compare --all old.table new.table") == prints(1, [
      `different: a shortest input that shows it is "0" (1 byte)`,
      "at its end:",
      "  old.table:10: state num gives emit",
      "  new.table:11: state num gives no action",
      "  allow num num end -> emit -",
      `different: a shortest input that shows it is "+" (1 byte)`,
      "on its last byte, '+':",
      "  old.table:5: state top gives error",
      "  new.table:6: state top gives no action",
      "  allow top top '+' '-' -> error -",
      `different: a shortest input that shows it is "0e" (2 bytes)`,
      "on its last byte, 'e':",
      "  old.table:9: state num gives error",
      "  new.table:13: state num gives no action",
      "  allow num num 'A'..'F' '_' 'e' -> error -",
      "3 differences",
    ])
  })
}

test "--all gives no line numbers for a packed table" with scenarios {
  with_changes(() => {
    expect run_command("pack old.table --out old.packed").exit_code == 0
    expect run_command("compare --all old.packed renamed.table") == prints(1, [
      `different: a shortest input that shows it is "0" (1 byte)`,
      "on its last byte, '0':",
      "  old.packed: state packed_0 gives begin",
      "  renamed.table:3: state top gives open",
      "  allow packed_0 top '0'..'9' -> begin open",
      "1 difference",
    ])
  })
}

test "--all gives equivalent tables the usual verdict, and saves nothing" with scenarios {
  with_tool(() => {
    expect run_command("compare --all numbers tuned -o sample")
      == run_command("compare numbers tuned")
    expect read_file("sample") == "-1 2."
  })
}

test "--all saves the first input, and counts with commas" with scenarios {
  with_tool(() => {
    var tree = "start s0\n"
    for state in 0..1204 {
      tree.add("state s{state}\n'a' -> s{(2 * state + 1) % 1204}\n")
      tree.add("else -> s{(2 * state + 2) % 1204}\nend x\n")
    }

    write_file("tree", tree)
    write_file("quiet", "start a\nstate a\nelse -> a")
    expect run_command("compare --all quiet tree -o sample").stdout
      .ends_with("\n1,204 differences\n")
    expect read_file("sample") == ""
  })
}

test "--accept lists a difference's other bytes, and saves the first input that's left"
    with scenarios {
  with_changes(() => {
    write_lines("meant", [
      "# Signs and exponents are new.",
      `stop top top "+-" -> error -`,
      "stop num * 'e' '_' -> error -",
      "allow num num end -> emit -",
      "allow dead sign '0'..'9' -> - begin",
    ])
    expect run_command("compare old.table new.table --accept meant --out shown") == prints(1, [
      `different: a shortest input that shows it is "0A" (2 bytes)`,
      "on its last byte, 'A':",
      "  old.table:9: state num gives error",
      "  new.table:12: state num gives no action",
      "  allow num num 'A'..'F' -> error -",
      "1 difference",
      "unused: meant:5",
    ])
    expect run_command("trace new.table shown")
      == prints(0, ["0 '0' top -> num begin", "1 'A' num -> num", "2 end num"])
  })
}

test "allow wins over stop, and a renamed action hides nothing behind it" with scenarios {
  with_changes(() => {
    write_lines("meant", ["stop top top '0' -> begin open", "allow * * 0x00..0xff -> begin open"])
    expect run_command("compare old.table renamed.table --accept meant") == prints(1, [
      `different: a shortest input that shows it is "0 " (2 bytes)`,
      "on its last byte, ' ':",
      "  old.table:8: state num gives emit",
      "  renamed.table:8: state num gives no action",
      "  allow num num ' ' -> emit -",
      "1 difference",
    ])
  })
}

test "--accept exits with 0 if every difference is meant, and saves nothing" with scenarios {
  with_changes(() => {
    write_lines("meant", [
      `stop * * "+-_e" 'A'..'F' -> error -`,
      "",
      "allow num num end -> emit -  # The caller flushes now.",
      "allow * * end -> gone -",
    ])
    expect run_command("compare old.table new.table --accept meant")
      == prints(0, ["accepted: every difference that was reached is meant", "unused: meant:4"])
    expect run_command("compare old.table new.table --accept meant -o sample").exit_code == 0
    expect read_file("sample") == "-1 2."
  })
}

test "an accept file's mistake is reported even for equivalent tables, after theirs"
    with scenarios {
  with_changes(() => {
    write_lines("meant", ["allow top top '+' -> error -", "stop top sign '-' -> error -"])
    expect run_command("compare old.table old.table --accept meant -o saved")
      == refuses("meant:2: there's no state named sign in the second table")
    expect read_file("saved") is none
    file = each("meant", "missing")
    expect run_command("compare old.table gap --accept {file}") == run_command("shrink gap")
  })
}

test "equivalent tables leave every line unused" with scenarios {
  with_changes(() => {
    write_lines("meant", ["allow * * 0x00..0xff -> error -", "", "stop num num end -> emit -"])
    expect run_command("compare old.table old.table --accept meant") == prints(0, [
      "equivalent: the actions match on every input, including at its end",
      "unused: meant:1",
      "unused: meant:3",
    ])
  })
}

test "an empty accept file is like --all, but a missing one is refused" with scenarios {
  with_changes(() => {
    write_file("meant", "")
    expect run_command("compare old.table new.table --accept meant")
      == run_command("compare old.table new.table --all")
    expect run_command("compare old.table new.table --accept x")
      == refuses(`"x": no such file or folder`)
  })
}

test "the end is compared after an allow, but not after a stop" with scenarios {
  with_changes(() => {
    write_file("a", "start s\nstate s\nelse -> s")
    write_file("b", "start s\nstate s\n'!' -> t x\nelse -> s\nstate t\nelse -> t\nend y")
    write_file("meant", "stop s s '!' -> - x")
    expect run_command("compare a b --accept meant")
      == prints(0, ["accepted: every difference that was reached is meant"])

    write_file("meant", "allow s s '!' -> - x")
    expect run_command("compare a b --accept meant") == prints(1, [
      `different: a shortest input that shows it is "!" (1 byte)`,
      "at its end:",
      "  a:2: state s gives no action",
      "  b:7: state t gives y",
      "  allow s t end -> - y",
      "1 difference",
    ])
  })
}

test "pasting the listed lines until none is left accepts the change, and uses them all"
    with scenarios {
  with_changes(() => {
    command = "compare {each("old.table new.table", "numbers overtuned")} --accept meant"
    var meant = ""
    write_file("meant", meant)
    while run_command(command) is CommandResult { exit_code: 1, stdout, .. } {
      for line in stdout.lines() {
        if not line.starts_with("  allow ") { continue }
        expect not meant.contains("{line}\n")
        meant.add("{line}\n")
      }

      write_file("meant", meant)
    }

    expect run_command(command)
      == prints(0, ["accepted: every difference that was reached is meant"])
  })
}

test "--out can't overwrite the accept file, or a table that's being reviewed" with scenarios {
  with_changes(() => {
    write_file("meant", "# none yet")
    (out, what) =
      each(("meant", "the accept file"), ("old.table", "a table"), ("new.table", "a table"))
    before = read_file(out)
    expect run_command("compare old.table new.table --accept meant -o ./{out}")
      == refuses("./{out}: --out would overwrite {what} that's being read")
    expect read_file(out) == before
  })
}

test "the review in README.md finds the lost line, and then accepts the mended table"
    with scenarios {
  with_tool(() => {
    write_file("signed", signed)
    write_file("meant", signed_accept)
    expect run_command("compare numbers signed --all").stdout.ends_with("\n2 differences\n")
    expect run_command("compare numbers signed --accept meant").stdout
      .ends_with("  allow fraction fraction end -> emit_float -\n1 difference\n")

    write_file("mended", mended)
    expect run_command("compare numbers mended --accept meant")
      == prints(0, ["accepted: every difference that was reached is meant"])
  })
}
