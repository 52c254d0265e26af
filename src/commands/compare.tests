// Runs plain `compare`.
import server/scenarios {
  check_all_or_nothing, read_file, read_file_bytes, run_command, start_command, write_file,
}
import ../main { digits, numbers, prints, refuses, with_tool }

const lexer = """
  start top
  state top
    'a'..'z' -> word
    '0'..'9' -> number
    else -> top
  state word
    0x00..0x08 -> bad
    ' ' -> top
    else -> word
  state number
    'a'..'z' -> bad
    ' ' -> top
    else -> number
  state bad
    else -> bad
    end error
  """

// Adds a table, and a version of it without some of its text, to the machine's files.
fn with_removal(whole: Str, removed: Str, scene: fn()) {
  with_tool(() => {
    write_file("old.table", whole)
    write_file("new.table", whole.replace(removed, ""))
    scene()
  })
}

test "compare exits with 0 for equivalent tables, and saves nothing" with scenarios {
  with_tool(() => {
    expect run_command("compare numbers tuned --out shown")
      == prints(0, ["equivalent: the actions match on every input, including at its end"])
    expect read_file("shown") is none
  })
}

test "compare exits with 1 for a difference, and can save its input" with scenarios {
  with_tool(() => {
    expect run_command("compare numbers overtuned --out shown") == prints(1, [
      `different: a shortest input that shows it is "0e++" (4 bytes)`,
      "on its last byte, '+':",
      "  numbers: state e_sign gives error",
      "  overtuned: state e gives no action",
    ])
    expect read_file("shown") == "0e++"
  })
}

test "compare says when the difference is at the end" with scenarios {
  with_tool(() => {
    write_file("lax", numbers.replace("end emit_integer", ""))
    expect run_command("compare lax numbers") == prints(1, [
      `different: a shortest input that shows it is "0" (1 byte)`,
      "at its end:",
      "  lax: state zero gives no action",
      "  numbers: state zero gives emit_integer",
    ])
  })
}

test "the empty input can show a difference, but isn't saved over a table" with scenarios {
  with_tool(() => {
    idle = digits.replace("state high", "  end idle\nstate high")
    write_file("idle", idle)
    expect run_command("pack digits -o packed").exit_code == 0
    expect run_command("compare packed idle") == prints(1, [
      `different: a shortest input that shows it is "" (0 bytes)`,
      "at its end:",
      "  packed: state packed_0 gives no action",
      "  idle: state top gives idle",
    ])
    expect run_command("compare digits idle --out ./idle")
      == refuses("./idle: --out would overwrite a table that's being read")
    expect read_file("idle") == idle
  })
}

test "the saved input is exactly its bytes, even if they aren't text or there are none"
    with scenarios {
  with_tool(() => {
    write_file("quiet", "start a\nstate a\nelse -> a")
    write_file("high", "start a\nstate a\n0xff -> b\nelse -> a\nstate b\n0x00 -> a x\nelse -> a")
    write_file("ends", "start a\nstate a\nelse -> a\nend x")
    expect run_command("compare quiet high -o shown").exit_code == 1
    expect read_file_bytes("shown") == [0xff, 0]
    expect run_command("compare quiet ends -o shown").exit_code == 1
    expect read_file("shown") == ""
  })
}

test "equivalent tables leave an old --out file alone" with scenarios {
  with_tool(() => {
    expect run_command("compare numbers tuned --out sample").exit_code == 0
    expect read_file("sample") == "-1 2."
  })
}

test "whatever fails, a saved input is the old one or the new one" with scenarios {
  with_tool(() => {
    check_all_or_nothing("compare numbers overtuned -o sample", reads: ["trace numbers sample"])
  })
}

test "--out may be the terminal that both streams go to" with scenarios {
  with_tool(() => {
    process = start_command("compare numbers overtuned --out /dev/stdout", has_terminal: true)
    expect process.wait_for_exit(1m) == 1
    expect process.terminal_output().starts_with("0e++different: ")
  })
}

test "compare shows and saves text in place of other bytes" with scenarios {
  with_removal(lexer, "end error", () => {
    expect run_command("compare old.table new.table --out shown") == prints(1, [
      `different: a shortest input that shows it is "0a" (2 bytes)`,
      "at its end:",
      "  old.table: state bad gives error",
      "  new.table: state bad gives no action",
    ])
    expect read_file("shown") == "0a"
    expect run_command("trace old.table shown")
      == prints(0, ["0 '0' top -> number", "1 'a' number -> bad", "2 end bad error"])
  })
}

test "compare prefers text for a packed table too" with scenarios {
  with_removal(lexer, "end error", () => {
    expect run_command("pack old.table --out old.packed").exit_code == 0
    expect run_command("compare new.table old.packed") == prints(1, [
      `different: a shortest input that shows it is "0a" (2 bytes)`,
      "at its end:",
      "  new.table: state bad gives no action",
      "  old.packed: state packed_3 gives error",
    ])
  })
}

test "--all and --accept don't prefer text" with scenarios {
  with_removal(lexer, "end error", () => {
    write_file("meant", "")
    option = each("--all", "--accept meant")
    expect run_command("compare old.table new.table {option} --out shown") == prints(1, [
      `different: a shortest input that shows it is "a\x00" (2 bytes)`,
      "at its end:",
      "  old.table:16: state bad gives error",
      "  new.table:14: state bad gives no action",
      "  allow bad bad end -> error -",
      "1 difference",
    ])
    expect read_file_bytes("shown") == ['a', 0]
  })
}

test "ties between texts go by dictionary order, and other control bytes aren't text"
    with scenarios {
  whole = """
    start s
    state s
      'a' -> p
      '\\r' '\\t' -> q
      else -> s
    state p
      0x0b 0x0c 0x1f 0x7f 0x80 -> t
      else -> s
    state q
      ' ' '~' -> t
      else -> s
    state t
      ';' -> s split
      else -> s
    """

  with_removal(whole, "';' -> s split", () => {
    expect run_command("compare old.table new.table") == prints(1, [
      `different: a shortest input that shows it is "\t~;" (3 bytes)`,
      "on its last byte, ';':",
      "  old.table: state t gives split",
      "  new.table: state t gives no action",
    ])
  })
}

test "the states and actions are those of the text that's shown" with scenarios {
  whole = """
    start s
    state s
      'a' -> word
      '\\r' -> cr
      else -> s
    state word
      0xff -> s error
      else -> s
    state cr
      '\\n' -> s newline
      else -> s
    """

  with_tool(() => {
    write_file("old.table", whole)
    write_file("new.table", whole.replace("0xff -> s error", "").replace("newline", ""))
    expect run_command("compare old.table new.table") == prints(1, [
      `different: a shortest input that shows it is "\r\n" (2 bytes)`,
      `on its last byte, '\n':`,
      "  old.table: state cr gives newline",
      "  new.table: state cr gives no action",
    ])
  })
}

test "if no text shows a difference, the first of the shortest inputs does" with scenarios {
  whole = """
    start s
    state s
      'a' -> p
      0x00 -> q
      else -> s
    state p
      0x7f -> t
      else -> s
    state q
      'b' -> t
      else -> s
    state t
      else -> s
      end open
    """

  with_removal(whole, "end open", () => {
    expect run_command("compare old.table new.table") == prints(1, [
      `different: a shortest input that shows it is "a\x7f" (2 bytes)`,
      "at its end:",
      "  old.table: state t gives open",
      "  new.table: state t gives no action",
    ])
  })
}

// A difference is always shown on a shortest input, even one that can't be typed.
test "a longer text doesn't replace a shortest input" with scenarios {
  with_removal(lexer.replace("else -> top", "0x00 -> bad\nelse -> top"), "end error", () => {
    expect run_command("compare old.table new.table --out shown") == prints(1, [
      `different: a shortest input that shows it is "\x00" (1 byte)`,
      "at its end:",
      "  old.table: state bad gives error",
      "  new.table: state bad gives no action",
    ])
    expect read_file_bytes("shown") == [0]
  })
}
