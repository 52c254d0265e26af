// Runs `pack`, and the other commands on what it saves.
import server/scenarios {
  CommandResult, check_all_or_nothing, read_file_bytes, run_command, write_file,
}
import ../main { prints, refuses, with_tool, write_lines }

// Packing swaps the places of s1 and s2, since '0' is a lower byte than 'a'.
const generated = """
  start s0
  state s0
    'a' -> s1
    '0' -> s2
    else -> s0
  state s1
    else -> s1
    end emit
  state s2
    else -> s2
  """

// Adds two tables, as texts and packed, to the machine's files. The new one has lost s2's action.
fn with_lost_action(scene: fn()) {
  with_tool(() => {
    write_lines("old.table", [generated, "  end emit"])
    write_lines("new.table", [generated])
    expect run_command("pack old.table --out old.packed").exit_code == 0
    expect run_command("pack new.table --out new.packed").exit_code == 0
    scene()
  })
}

test "pack saves a table that the other commands read" with scenarios {
  with_tool(() => {
    expect run_command("pack tuned --out packed") == CommandResult {
      stderr: "packed 13 states into 10 (2 merged, 1 unreachable) and 8 byte classes, in 223 bytes\n",
    }

    expect run_command("compare packed numbers").exit_code == 0
    expect run_command("compare packed overtuned").exit_code == 1
    expect run_command("shrink packed").stdout.starts_with("start packed_0\n")
    expect run_command("trace packed sample --actions")
      == run_command("trace tuned sample --actions")
  })
}

test "equivalent tables pack to the same bytes" with scenarios {
  with_tool(() => {
    expect run_command("pack numbers -o a").exit_code == 0
    expect run_command("pack tuned -o b").exit_code == 0
    expect read_file_bytes("a") == read_file_bytes("b")
  })
}

test "a damaged packed table gets no verdict" with scenarios {
  with_tool(() => {
    expect run_command("pack numbers -o packed").exit_code == 0
    bytes = read_file_bytes("packed") else panic("it was just saved")
    write_file("packed", bytes[..100])
    expect run_command("compare numbers packed")
      == refuses("packed: can't read this packed table: its checksum doesn't match")
  })
}

test "whatever fails, a packed file is the old one or the new one" with scenarios {
  with_tool(() => {
    expect run_command("pack overtuned -o packed").exit_code == 0
    check_all_or_nothing("pack numbers -o packed", reads: ["shrink packed"])
  })
}

test "a line about a text's state doesn't accept a change to another once they're packed"
    with scenarios {
  with_lost_action(() => {
    write_lines("meant", ["allow s1 s1 end -> emit -"])
    expect run_command("compare old.table new.table --accept meant").exit_code == 1
    expect run_command("compare old.packed new.packed --accept meant")
      == refuses("meant:1: there's no state named s1 in the first table")
  })
}

test "every command names a packed table's states by their positions" with scenarios {
  with_lost_action(() => {
    write_lines("numbered", ["allow packed_1 packed_2 end -> emit -"])
    expect run_command("compare old.packed new.packed --accept numbered") == prints(1, [
      `different: a shortest input that shows it is "0" (1 byte)`,
      "at its end:",
      "  old.packed: state packed_1 gives emit",
      "  new.packed: state packed_1 gives no action",
      "  allow packed_1 packed_1 end -> emit -",
      "1 difference",
      "unused: numbered:1",
    ])
    expect run_command("trace new.packed", input: "a")
      == prints(0, ["0 'a' packed_0 -> packed_2", "1 end packed_2 emit"])
    expect run_command("shrink new.packed").stdout
      .ends_with("state packed_2\n  else -> packed_2\n  end emit\n")
  })
}

test "a packed table reads back as its source's smallest form" with scenarios {
  with_tool(() => {
    expect run_command("pack digits -o packed") == CommandResult {
      stderr: "packed 4 states into 2 (1 merged, 1 unreachable) and 2 byte classes, in 62 bytes\n",
    }

    expect run_command("shrink packed") == prints(0, [
      "start packed_0",
      "",
      "state packed_0",
      "  '0'..'9' -> packed_1 begin",
      "  else -> packed_0",
      "",
      "state packed_1",
      "  '0'..'9' -> packed_1",
      "  else -> packed_0 emit",
      "  end emit",
    ])
  })
}
